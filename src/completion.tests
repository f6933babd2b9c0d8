// Tracks whose references are in a track table, run through every check.
import ./fixtures { check, define, define_all, printed, timed_channel }
import ./report { Report }
import ./validation { validate }

// Two channels, each with a pack, a stream and a track format.
fn formats() -> List<Text> {
  ["00031001", "00031002"].flat_map(n => [
    timed_channel("AC_{n}", "+"),
    define("AP_{n} AC_{n}"),
    define("AS_{n} AC_{n} AT_{n}_01"),
    define("AT_{n}_01"),
  ])
}

// Each problem as "FILE:LINE:COLUMN MESSAGE".
fn located(found: Report) -> List<Text> {
  found.problems.map(problem => {
    "{problem.at.source.name}:{problem.at.line}:{problem.at.column} {problem.message}"
  })
}

const full_uid = "ATU_00000001 AT_00031001_01 AP_00031001"
const full_row: Text = "1 ATU_00000001 AT_00031001_01 AP_00031001"

test "a row defines, completes or repeats a UID, in either file or both" {
  versions: List<List<Str>> = [[], ["ATU_00000001"], ["ATU_00000001 AP_00031001"], [full_uid]]
  users: List<Str> = if each(true, false) { ["AO_1001 AP_00031001 ATU_00000001"] } else { [] }
  found =
    check(define_all(users + each(versions)), define_all(each(versions)) + formats(), [full_row])
  expect found.problems.is_empty()
  expect found.tracks.map(track => track.channel) == [`AC_00031001 "ac_00031001"`]
  expect found.tracks[0].packs == [`AP_00031001 "ap_00031001"`]
}

test "a row that disagrees with the XML is an error at the audioTrackUID" {
  (row, message) = each(
    ("AT_00031002_01", "ATU_00000001 leads to both AT_00031001_01 and AT_00031002_01"),
    ("AC_00031002", "ATU_00000001 leads to both AC_00031001 and AC_00031002"),
    ("AC_00031001 AP_00031002", "ATU_00000001 names more than one pack"),
  )
  (uid, rows) = (define(full_uid), ["1 ATU_00000001 {row}"])
  expect located(check([uid], formats(), rows)) == ["mix:1:22 {message}"]
  expect located(check([], [uid] + formats(), rows)) == ["common:1:22 {message}"]
}

test "a UID that only rows define has its problems at the first, and the references of all" {
  rows: List<Text> = ["", "1 ATU_00000001 AC_00031001", "1 ATU_00000001 AC_00031002"]
  expect located(check([], formats(), rows)) == [
    "tracks:2:1 ATU_00000001 leads to both AC_00031001 and AC_00031002",
    "tracks:2:1 ATU_00000001 names no pack",
    "tracks:3:1 ATU_00000001 already has a row on line 2",
  ]
}

test "a row doesn't hide what's wrong in the XML" {
  expect located(check([define("{full_uid} AP_00031001")], formats(), [full_row]))
    == ["mix:1:22 ATU_00000001 names more than one pack"]

  found = check(define_all([full_uid, "ATU_00000001 AC_00031002"]), formats(), [full_row])
  expect located(found) == ["mix:2:1 ATU_00000001 is differently defined on line 1"]
  expect found.tracks[0].channel == "unresolved: ATU_00000001 has conflicting definitions"
}

test "a missing reference is reported once at each place where it's written" {
  row: Text = "1 ATU_00000001 AC_00031001 AP_00031009"
  missing = "ATU_00000001 refers to audioPackFormat AP_00031009, which isn't defined"
  expect located(check([define("ATU_00000001 AP_00031009")], formats(), [row, row])) == [
    "mix:1:57 {missing}",
    "tracks:1:28 {missing}",
    "tracks:2:1 ATU_00000001 already has a row on line 1",
    "tracks:2:28 {missing}",
  ]

  expect located(check(define_all(["ATU_00000001", "ATU_00000001"]), formats(), [row]))
    == ["mix:2:1 ATU_00000001 is already defined on line 1", "tracks:1:28 {missing}"]
}

test "broken XML is still the only problem" {
  expect validate("<a>", none, "no row".bytes).problems.map(problem => problem.at.source) == [:mix]
}

test "a UID carries the same, with the same problems, wherever its references are" {
  format = "{each("AC_0003100#", "AT_0003100#_01").replace("#", each("1", "2", "9"))}"
  pack = each("", "AP_00031001", "AP_00031009")
  other = each("", "AC_00031001")  // A second route, which is only ever in the XML.
  object = define("AO_1001 AP_00031001 ATU_00000001")
  in_xml = check([object, define("ATU_00000001 {format} {pack} {other}")] + formats())

  // The XML keeps some of the references, and the row always has the format.
  (kept, row) =
    each(("", "{format} {pack}"), (pack, format), ("{format} {pack}", "{format} {pack}"))
  uid: List<Text> = if each(true, false) or kept + other != "" {
    [define("ATU_00000001 {kept} {other}")]
  } else {
    []
  }

  rows: List<Text> = ["1 ATU_00000001 {row}"]
  in_row = if each(true, false) {
    check([object] + uid, formats(), rows)
  } else {
    check([object], uid + formats(), rows)
  }

  (one, two) = (in_xml.tracks[0], in_row.tracks[0])
  expect (one.channel, one.sound, one.packs) == (two.channel, two.sound, two.packs)
  expect Set.of(in_xml.problems.map(problem => problem.message))
    == Set.of(in_row.problems.map(problem => problem.message))
}

const garden_mix: [u8] = embed "../examples/garden.xml"
const garden_common: [u8] = embed "../examples/common.xml"
const garden_table: [u8] = embed "../examples/chna.txt"

test "a damaged table doesn't crash the program, or pass with a UID that has no number" (
  damage: List<(u8, u8?)>,
) {
  var rows = copy garden_table
  for (position, new_byte) in damage.first_items(3) {
    at = Int(position) % rows.size
    if new_byte is some(byte) { rows[at] = byte } else { _ = rows.remove(at) }
  }

  found = validate(garden_mix, garden_common, rows)
  expect found.exit_code() == 1 or not printed(found).contains("unresolved")
}
