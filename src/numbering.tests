import ./fixtures { define, file_of, listed, timed_channel }
import ./report { Report, validate }

// Each row is a number and a UID's last digit, as in "3:1".
fn check(mix: [Str], rows: Str, common: [Str] = []) -> Report {
  formats: List<Text> = [define("AP_00031001 AC_00031001"), timed_channel("AC_00031001", "+")]
  lines = rows.words().map(row => "{row.replace(":", " ATU_0000000")} AC_00031001 AP_00031001")
  validate(
    file_of(mix.map(ids => define(ids))),
    file_of(common.map(ids => define(ids)) + formats).bytes,
    lines.join("\n").bytes,
  )
}

fn numbers(found: Report) -> List<(Text, Number)> {
  found.tracks.map(track => (copy track.track.last_bytes(1), track.number))
}

test "UIDs are listed by number and then by ID, and those with no number come last" {
  found = check(["AO_1001 ATU_00000001", "ATU_00000003"], "10:4 1:2 9:6 9:5 1:2 65535:7")
  expect numbers(found) == [
    ("5", :track(9)),
    ("6", :track(9)),
    ("4", :track(10)),
    ("7", :track(65535)),
    ("1", :unresolved),
    ("2", :unresolved),
    ("3", :unresolved),
  ]
}

fn rowless(found: Report) -> List<Text> {
  listed(found.problems).filter(line => line.contains("no row"))
}

test "a UID with no row gets one error if it's defined, even by an empty table" {
  expect rowless(check(["AO_1001 ATU_00000001", "ATU_00000002", "ATU_00000002"], ""))
    == ["2 error: ATU_00000002 has no row in the track table"]
}

test "a common UID needs a row only if the mix uses it" {
  expect rowless(check(["AO_1001 ATU_00000002"], "", ["ATU_00000001", "ATU_00000002"]))
    == ["2 error: ATU_00000002 has no row in the track table"]
}

test "a UID with two meanings keeps the number of its one row" {
  expect numbers(check(["ATU_00000001", "ATU_00000001 AC_00031002"], "4:1")) == [("1", :track(4))]
}
