import ./fixtures { check, define, define_all, listed, row_formats, rows_of }
import ./report { Report }

fn numbers(found: Report) -> List<(Text, Number)> {
  found.tracks.map(track => (copy track.track.last_bytes(1), track.number))
}

test "UIDs are listed by number and then by ID, and those with no number come last" {
  mix = define_all(["AO_1001 ATU_00000001", "ATU_00000003"])
  found = check(mix, row_formats(), rows_of("10:4 1:2 9:6 9:5 1:2 65535:7"))
  expect numbers(found) == [
    ("5", :track(9)),
    ("6", :track(9)),
    ("4", :track(10)),
    ("7", :track(65535)),
    ("1", :unresolved),
    ("2", :unresolved),
    ("3", :unresolved),
  ]
}

fn rowless(found: Report) -> List<Text> {
  listed(found.problems).filter(line => line.contains("no row"))
}

test "a UID with no row gets one error if it's defined, even by an empty table" {
  mix = define_all(["AO_1001 ATU_00000001", "ATU_00000002", "ATU_00000002"])
  expect rowless(check(mix, row_formats(), rows_of("")))
    == ["2 error: ATU_00000002 has no row in the track table"]
}

test "a common UID needs a row only if the mix uses it" {
  common = define_all(["ATU_00000001", "ATU_00000002"]) + row_formats()
  expect rowless(check([define("AO_1001 ATU_00000002")], common, rows_of("")))
    == ["2 error: ATU_00000002 has no row in the track table"]
}

test "a UID with two meanings keeps the number of its one row" {
  mix = define_all(["ATU_00000001", "ATU_00000001 AC_00031002"])
  expect numbers(check(mix, row_formats(), rows_of("4:1"))) == [("1", :track(4))]
}
