import ./fixtures { catalog_of, define, listed }

// Stereo is AP_00010002, and AP_00010003 adds a center to it. Tracks 1 and 2 are a stereo pair.
const standard: List<Text> = [
  "AC_00010001",
  "AC_00010002",
  "AC_00010003",
  "AC_00031001",
  "AP_00010002 AC_00010001 AC_00010002",
  "AP_00010003 AP_00010002 AC_00010003",
  "ATU_00000001 AC_00010001 AP_00010002",
  "ATU_00000002 AC_00010002 AP_00010002",
  "ATU_00000003 AC_00010003 AP_00010003",
  "ATU_00000004 AC_00010001 AP_00010002",
]

fn problems_in(definitions: [Str]) -> List<Text> {
  catalog = catalog_of(definitions.map(ids => define(ids)) + standard.map(ids => define(ids)))
  listed(problems(catalog, layouts(catalog, Nesting(catalog))))
}

test "objects whose tracks fill their packs" {
  expect problems_in([
    each(
      "AO_1001 AP_00010002 ATU_00000002 ATU_00000001",
      "AO_1001 AP_00010003 ATU_00000001 ATU_00000002 ATU_00000003",
      "AO_1001 AP_00010003 ATU_00000000 ATU_00000000 ATU_00000003",
      "AO_1001 AP_00010002 AP_00010002 ATU_00000001 ATU_00000002 ATU_00000004 ATU_00000000",
    ),
  ]).is_empty()
}

fn object_problem(references: Str) -> Text { problems_in(["AO_1001 {references}"]).join("; ") }

test object_problem {
  "AP_00010002 ATU_00000001"                           => "1 error: AO_1001 has no track for AC_00010002"
  "AP_00010002 ATU_00000000"                           => "1 error: AO_1001 has 1 silent track for 2 channels without a track"
  "ATU_00000000"                                       => "1 error: AO_1001 has 1 silent track for 0 channels without a track"
  "AP_00010002 ATU_00000001 ATU_00000002 ATU_00000001" => "1 error: AO_1001 lists ATU_00000001 twice"
  "AP_00010002 ATU_00000001 ATU_00000002 ATU_00000004" => "1 error: ATU_00000004 carries AC_00010001, for which the packs of AO_1001 have no place"
  "ATU_00000003"                                       => "1 error: ATU_00000003 carries AC_00010003, for which the packs of AO_1001 have no place"
}

test "a track's pack has to be one of its object's" {
  expect problems_in(["AO_1001 AP_00011001 ATU_00000001", "AP_00011001 AC_00010001"])
    == ["1 error: ATU_00000001 belongs to AP_00010002, for which AO_1001 has no place"]
}

test "a track has one pack, which holds its channel" {
  expect problems_in([
    "ATU_00000011 AC_00010003 AP_00010002",
    "ATU_00000012 AC_00010003",
    "ATU_00000013 AC_00010001 AP_00010002 AP_00010003",
  ])
    == [
      "1 error: ATU_00000011 carries AC_00010003, which isn't in its pack AP_00010002",
      "2 warning: ATU_00000012 names no pack",
      "3 error: ATU_00000013 names more than one pack",
    ]
}

test "a pack lists things of its own type, once each" {
  expect problems_in(["AP_00031001 AC_00031001 AC_00031001 AP_00010002"]) == [
    "1 error: AP_00031001 lists AC_00031001 twice",
    "1 error: AP_00031001 is of type Objects, but AP_00010002 is DirectSpeakers",
  ]
}

test "nothing is concluded from what's missing or circular" {
  expect object_problem(each("AP_00010002 ATU_00000001 ATU_00000099", "AP_00011009 ATU_00000001"))
    == ""
  expect problems_in(["AO_1001 AP_00011001 ATU_00000001", "AP_00011001 AP_00011001"]).is_empty()
  expect problems_in(["AO_1001 AP_00011001", "AP_00011001 AC_00011009"]).is_empty()
}

test "two tracks can't fill one place by naming a pack and one that's nested in it" {
  expect problems_in([
    "AO_1001 AP_00031001 AP_00031003 ATU_00000011 ATU_00000012",
    "AP_00031001 AP_00031002",
    "AP_00031002 AC_00031001",
    "AP_00031003 AC_00031001",
    "ATU_00000011 AC_00031001 AP_00031001",
    "ATU_00000012 AC_00031001 AP_00031002",
  ]) == ["1 error: ATU_00000012 belongs to AP_00031002, for which AO_1001 has no place"]
}

// Four packs that each hold the same channel, and may hold any later pack.
type Pack = Int where 0 <= it < 4

// For each place, the pack that the object names, and the one that some track names, if any.
type Places = List<(Pack, Pack?)> where 2 <= it.size <= 4

fn holds(nested: [(Pack, Pack)], outer: Int, inner: Int) -> Bool {
  outer == inner or nested.any(((a, b)) => a == outer and a < b and holds(nested, b, inner))
}

// Tries every way to give each track a place of its own.
fn can_place(nested: [(Pack, Pack)], tracks: [Pack?], free: [Pack]) -> Bool {
  if tracks.is_empty() { return true }
  for at, place in free {
    var rest = copy free
    _ = rest.remove(at)
    if holds(nested, place, tracks[0] else place) and can_place(nested, tracks[1..], rest) {
      return true
    }
  }

  false
}

test "an object passes just if each track can have a place of its own" (
  nested: List<(Pack, Pack)>,
  places: Places,
) {
  var lines = List.filled_by(4, pack => "AP_0003100{pack} AC_00031001"), object = "AO_1001"
  for (outer, inner) in Set.of(nested) {
    if outer < inner { lines[outer].add(" AP_0003100{inner}") }
  }

  for n, (named, own) in places {
    object.add(" AP_0003100{named} ATU_0000001{n}")
    lines.push("ATU_0000001{n} AC_00031001 {own.map(pack => "AP_0003100{pack}") else ""}")
  }

  lines.push(object)
  passes = problems_in(lines.map(line => line[..])).all(problem => problem.contains("warning"))
  expect passes == can_place(nested, places.map(place => place.1), places.map(place => place.0))
}
