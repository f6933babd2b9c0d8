import ./fixtures { catalog_of, define, define_all, listed }
import ./samples { front_centre, named, outcome, stereo }

// Stereo is AP_00010002, and AP_00010003 adds a center to it. Tracks 1 and 2 are a stereo pair.
const standard: List<Text> = [
  "AC_00010001",
  "AC_00010002",
  "AC_00010003",
  "AC_00031001",
  "AP_00010002 AC_00010001 AC_00010002",
  "AP_00010003 AP_00010002 AC_00010003",
  "ATU_00000001 AC_00010001 AP_00010002",
  "ATU_00000002 AC_00010002 AP_00010002",
  "ATU_00000003 AC_00010003 AP_00010003",
  "ATU_00000004 AC_00010001 AP_00010002",
]

fn problems_in(definitions: [Str]) -> List<Text> {
  catalog = catalog_of(define_all(definitions) + standard.map(ids => define(ids)))
  listed(problems(catalog, layouts(catalog, Nesting(catalog))))
}

test "objects whose tracks fill their packs" {
  expect problems_in([
    each(
      "AO_1001 AP_00010002 ATU_00000002 ATU_00000001",
      "AO_1001 AP_00010003 ATU_00000001 ATU_00000002 ATU_00000003",
      "AO_1001 AP_00010003 ATU_00000000 ATU_00000000 ATU_00000003",
      "AO_1001 AP_00010002 AP_00010002 ATU_00000001 ATU_00000002 ATU_00000004 ATU_00000000",
    ),
  ]).is_empty()
}

fn object_problem(references: Str) -> Text { problems_in(["AO_1001 {references}"]).join("; ") }

test object_problem {
  "AP_00010002 ATU_00000001"                           => "1 error: AO_1001 has no track for AC_00010002"
  "AP_00010002 ATU_00000000"                           => "1 error: AO_1001 has 1 silent track for 2 channels without a track"
  "ATU_00000000"                                       => "1 error: AO_1001 has 1 silent track for 0 channels without a track"
  "AP_00010002 ATU_00000001 ATU_00000002 ATU_00000001" => "1 error: AO_1001 lists ATU_00000001 twice"
  "AP_00010002 ATU_00000001 ATU_00000002 ATU_00000004" => "1 error: ATU_00000004 carries AC_00010001, for which the packs of AO_1001 have no place"
  "ATU_00000003"                                       => "1 error: ATU_00000003 carries AC_00010003, for which the packs of AO_1001 have no place"
}

test "a track's pack has to be one of its object's" {
  expect problems_in(["AO_1001 AP_00011001 ATU_00000001", "AP_00011001 AC_00010001"])
    == ["1 error: ATU_00000001 belongs to AP_00010002, for which AO_1001 has no place"]
}

test "a track has one pack, which holds its channel" {
  expect problems_in([
    "ATU_00000011 AC_00010003 AP_00010002",
    "ATU_00000012 AC_00010003",
    "ATU_00000013 AC_00010001 AP_00010002 AP_00010003",
  ])
    == [
      "1 error: ATU_00000011 carries AC_00010003, which isn't in its pack AP_00010002",
      "2 warning: ATU_00000012 names no pack",
      "3 error: ATU_00000013 names more than one pack",
    ]
}

test "a pack lists things of its own type, once each" {
  expect problems_in(["AP_00031001 AC_00031001 AC_00031001 AP_00010002"]) == [
    "1 error: AP_00031001 lists AC_00031001 twice",
    "1 error: AP_00031001 is of type Objects, but AP_00010002 is DirectSpeakers",
  ]
}

test "nothing is concluded from what's missing or circular" {
  expect object_problem(each("AP_00010002 ATU_00000001 ATU_00000099", "AP_00011009 ATU_00000001"))
    == ""
  expect problems_in(["AO_1001 AP_00011001 ATU_00000001", "AP_00011001 AP_00011001"]).is_empty()
  expect problems_in(["AO_1001 AP_00011001", "AP_00011001 AC_00011009"]).is_empty()
}

test "two tracks can't fill one place by naming a pack and one that's nested in it" {
  expect problems_in([
    "AO_1001 AP_00031001 AP_00031003 ATU_00000011 ATU_00000012",
    "AP_00031001 AP_00031002",
    "AP_00031002 AC_00031001",
    "AP_00031003 AC_00031001",
    "ATU_00000011 AC_00031001 AP_00031001",
    "ATU_00000012 AC_00031001 AP_00031002",
  ]) == ["1 error: ATU_00000012 belongs to AP_00031002, for which AO_1001 has no place"]
}

// AP_00011001 nests stereo, both directly and through AP_00010003, and a pack with another left.
// Track 11 is a left in the given pack.
fn nested_problem(pack: Str, tracks: Str) -> Text {
  problems_in([
    "AO_1001 AP_00011001 ATU_00000001 ATU_00000002 ATU_00000003 {tracks}",
    "AP_00011001 AP_00010002 AP_00010003 AP_00011002",
    "AP_00011002 AC_00010001",
    "ATU_00000011 AC_00010001 {pack}",
    "AP_00011003 AP_00011001",
  ]).join("; ")
}

test nested_problem {
  "AP_00011002", "ATU_00000011" => ""
  "AP_00011001", "ATU_00000011" => ""
  "AP_00011002", "ATU_00000000" => ""
  "AP_00011002", ""             => "1 error: AO_1001 has no track for AC_00010001"
  "AP_00010003", "ATU_00000011" => "1 error: ATU_00000011 belongs to AP_00010003, for which AO_1001 has no place"
  "AP_00011003", "ATU_00000011" => "1 error: ATU_00000011 belongs to AP_00011003, for which AO_1001 has no place"
}

// The listing of a left and a right track, in the packs that they name.
fn front_pair(left_pack: Str, right_pack: Str, object: Str) -> Text {
  """
    ATU_00000001
      channel    AC_00010001 "FrontLeft"
      carries    loudspeaker: M+030 at azimuth 30, elevation 0, distance 1
      pack       {left_pack}
      object     {object}

    ATU_00000002
      channel    AC_00010002 "FrontRight"
      carries    loudspeaker: M-030 at azimuth -30, elevation 0, distance 1
      pack       {right_pack}
      object     {object}

    """
}

test "a pack that's reached twice counts once, and silence fills the place that's left" {
  mix: List<Text> = [
    named("Bed", define("AO_1001 AP_00011001 ATU_00000001 ATU_00000002 ATU_00000000")),
    named("Bed", define("AP_00011001 AP_00010002 AP_00011002")),
    named("Front", define("AP_00011002 AP_00010002 AC_00010003")),
    define("ATU_00000001 AC_00010001 AP_00011001"),
    define("ATU_00000002 AC_00010002 AP_00010002"),
  ]
  tracks = front_pair(`AP_00011001 "Bed"`, `AP_00010002 "Stereo"`, `AO_1001 "Bed"`)
  expect outcome(mix, stereo() + [front_centre()])
    == (0, "{tracks}\n2 tracks, 0 errors, 0 warnings\n")
}

test "a track may not name a pack that contains its object's pack" {
  mix: List<Text> = [
    named("Music", define("AO_1001 AP_00010002 ATU_00000001 ATU_00000002")),
    named("Front", define("AP_00011002 AP_00010002 AC_00010003")),
    define("ATU_00000001 AC_00010001 AP_00011002"),
    define("ATU_00000002 AC_00010002 AP_00010002"),
  ]
  tracks = front_pair(`AP_00011002 "Front"`, `AP_00010002 "Stereo"`, `AO_1001 "Music"`)
  column = (try mix[0].find_bytes("<audioTrackUIDRef>")) + 1
  error = "error: ATU_00000001 belongs to AP_00011002, for which AO_1001 has no place"
  expect outcome(mix, stereo() + [front_centre()])
    == (1, "{tracks}\nmix.xml:2:{column}: {error}\n2 tracks, 1 error, 0 warnings\n")
}

test "a coded track only warns, and excuses its object's missing tracks" {
  mix: List<Text> = [
    named("Music", define("AO_1001 AP_00010002 ATU_00000001")),
    define("ATU_00000001 AT_00011001_01 AP_00010002"),
    define("AT_00011001_01 AS_00011001"),
    define("AS_00011001 AP_00010002", "formatLabel='0002'"),
  ]
  expected = """
    ATU_00000001
      channel    unresolved: AS_00011001 is a coded stream, whose channels aren't checked
      pack       AP_00010002 "Stereo"
      object     AO_1001 "Music"

    mix.xml:5:1: warning: AS_00011001 is a coded stream, whose channels aren't checked
    1 track, 0 errors, 1 warning

    """
  expect outcome(mix, stereo()) == (0, expected)
}

test "a channel that's listed twice, or isn't in its track's pack, gets just that error" {
  expect problems_in(["AO_1001 AP_00011001 ATU_00000000", "AP_00011001 AC_00010001 AC_00010001"])
    == ["2 error: AP_00011001 lists AC_00010001 twice"]
  expect problems_in([
    "AO_1001 AP_00010003 ATU_00000001 ATU_00000002 ATU_00000011",
    "ATU_00000011 AC_00010003 AP_00010002",
  ]) == ["2 error: ATU_00000011 carries AC_00010003, which isn't in its pack AP_00010002"]
}

// Four packs that each list one or both of two channels, and may hold any later pack.
type Pack = Int where 0 <= it < 4
type Channel = Int where 1 <= it <= 2
type OwnPacks = List<Pack> where 1 <= it.size <= 4
data ModelPacks { nested: List<(Pack, Pack)>, lacks: [Channel?; 4], named: OwnPacks }

// `outer` is the pack that the object names, and `pack` is the one that lists the channel.
data ModelPlace { outer: Pack, pack: Pack, channel: Channel }
data ModelTrack { pack: Pack?, channel: Channel }

fn ModelPacks.holds(self, outer: Int, inner: Int) -> Bool {
  outer == inner or @nested.any(((a, b)) => a == outer and a < b and @holds(b, inner))
}

fn ModelPacks.channels(self, pack: Pack) -> List<Channel> {
  both: List<Channel> = [1, 2]
  both.filter(channel => @lacks[pack] != channel)
}

fn ModelPacks.places(self) -> List<ModelPlace> {
  var places = List<ModelPlace>()
  for outer in @named {
    for pack in 0..4 {
      if not @holds(outer, pack) { continue }
      places.append(@channels(pack).map(channel => ModelPlace { outer, pack, channel }))
    }
  }

  places
}

fn ModelPacks.may_fill(self, track: ModelTrack, place: ModelPlace) -> Bool {
  pack = track.pack else place.pack
  track.channel == place.channel and @holds(place.outer, pack) and @holds(pack, place.pack)
}

// Tries every way to give each track a place of its own. A way has a bit for each place it takes.
fn ModelPacks.can_place(self, tracks: [ModelTrack]) -> Bool {
  var ways = Set.of([0])
  for track in tracks {
    var next = Set<Int>()
    for at, place in @places() {
      if not @may_fill(track, place) { continue }
      for taken in ways {
        if (taken & (1 << at)) == 0 { next.add(taken | (1 << at)) }
      }
    }

    ways = next
  }

  not ways.is_empty()
}

fn ModelPacks.passes_with(self, tracks: [ModelTrack], silent_tracks: Size) -> Bool {
  var lines = List<Text>()
  for pack in 0..4 {
    lines.push("AP_0001100{pack} {@channels(pack).map(n => "AC_0001000{n}").join(" ")}")
  }

  for (outer, inner) in Set.of(@nested) {
    if outer < inner { lines[outer].add(" AP_0001100{inner}") }
  }

  var object = "AO_1001 {@named.map(pack => "AP_0001100{pack}").join(" ")}"
  for n, ModelTrack { pack, channel } in tracks {
    uid = "ATU_000001{n.zero_pad(2)}"
    object.add(" {uid}")
    lines.push("{uid} AC_0001000{channel} {pack.map(own => "AP_0001100{own}") else ""}")
  }

  lines.push(object + " ATU_00000000".repeat(silent_tracks))
  problems_in(lines.map(line => line[..])).all(problem => problem.contains("warning"))
}

type Few = Int where 0 <= it <= 2

// The tracks start out right. Then some name other packs, a few are lost and one may be added.
test "an object passes just if its tracks and silence fill each place once" (
  drawn: ModelPacks,
  renamed: List<(u8, Pack?)>,
  lost: [u8?; 2],
  added: ModelTrack?,
  silent_tracks: Few?,
) {
  places = drawn.places()
  var tracks = places.map(place => ModelTrack { pack: place.pack, channel: place.channel })
  for (at, pack) in renamed { tracks[Int(at) % tracks.size].pack = pack }
  for at in lost {
    if tracks.size > 0 { _ = tracks.remove(Int(at else continue) % tracks.size) }
  }

  if added is some(track) { tracks.push(track) }

  silent = silent_tracks.map(count => Int(count)) else max(places.size - tracks.size, 0)
  fits = [1, 2].all(channel => drawn.can_place(tracks.filter(track => track.channel == channel)))
  expect drawn.passes_with(tracks, silent) == (fits and tracks.size + silent == places.size)
}
