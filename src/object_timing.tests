import ./fixtures { catalog_of, define, listed, timed_channel, timed_object }
import ./samples { flying_bee, named, outcome }

fn problems_in(lines: [Text]) -> List<Text> {
  catalog = catalog_of(lines)
  nesting = Nesting(catalog)
  found = catalog.definitions.flat_map(definition => definition.problems)
    + problems(catalog, nesting, packs.layouts(catalog, nesting), channel_timing.schedules(catalog))
  listed(found).map(line => line.replace("AB_00031001_0000000", "B"))
}

// The channel comes first, so that block B1 is on line 1.
fn fit(object_time: Str, block_times: Str) -> Text {
  problems_in([
    timed_channel("AC_00031001", block_times),
    define("AP_00031001 AP_00031002"),
    define("AP_00031002 AC_00031001"),
    timed_object("AO_1001 AP_00031001", object_time),
  ]).join("; ")
}

test fit {
  "5.0+2.0", "0.0+1.0 1.0+48000S48000" => ""
  "5.0+2.0", "+"                       => ""
  "5.0+", "0.0+99.0"                   => ""
  "5.0+2.0", "0.0+1.0 1.0+48001S48000" => "2 error: overrun of 1/48000 s: B2 ends at 00:00:02.00001S48000, but AO_1001 lasts 2 s"
  "+1.5", "0.0+2.0 2.0+1.0"            => "1 error: overrun of 0.5 s: B1 ends at 00:00:02.00000, but AO_1001 lasts 1.5 s (2 blocks overrun it)"
  "+2.0", "3.0+"                       => "1 error: overrun of 1 s: B1 starts at 00:00:03.00000, but AO_1001 lasts 2 s"
  "+2.0", "0.0+1.0 1.0+0.99999"        => "2 warning: gap of 0.00001 s from the end of B2 to the end of AO_1001"
  "+9.0", "0.0+9.0 1.0+1.0"            => ""
  "+9.0", "0.0+8.0 1.0+1.0"            => "1 warning: gap of 1 s from the end of B1 to the end of AO_1001"
}

test "a shared channel is checked against each of its objects" {
  expect problems_in([
    timed_channel("AC_00031001", "0.0+2.0"),
    define("ATU_00000001 AC_00031001"),
    timed_object("AO_1001 ATU_00000001", "+2.0"),
    timed_object("AO_1002 ATU_00000001", "+1.0"),
  ]) == ["1 error: overrun of 1 s: B1 ends at 00:00:02.00000, but AO_1002 lasts 1 s"]
}

test "an object with no duration ends with its programme" {
  expect problems_in([
    timed_channel("AC_00031001", "0.0+7.1"),
    define("ATU_00000001 AC_00031001"),
    timed_object("AO_1002 ATU_00000001", "3.0+"),
    timed_object("AO_1001 AO_1002", "1.0+"),
    define("ACO_1001 AO_1001"),
    define("APR_1001 ACO_1001", "start='01:00:00.0' end='01:00:10.0'"),
  ]) == ["1 error: overrun of 0.1 s: B1 ends at 00:00:07.10000, but AO_1002 lasts 7 s"]
}

test "an object lies within what contains it" {
  expect problems_in([
    timed_object("AO_1001 AO_1002 AO_1003 AO_1004", "1.0+2.0"),
    timed_object("AO_1002", "1.0+96000S48000"),
    timed_object("AO_1003", "0.5+3.0"),
    timed_object("AO_1004", "4.0+"),
    define("ACO_1001 AO_1001"),
    define("APR_1001 ACO_1001", "end='2.9'"),
    define("APR_1002 ACO_1001", "start='2.0' end='1.0'"),
  ]).sorted()
    == [
      "1 error: AO_1001 ends 0.1 s after the end of APR_1001, which contains it",
      "3 error: AO_1003 ends 0.5 s after the end of AO_1001, which contains it",
      "3 error: AO_1003 starts 0.5 s before AO_1001, which contains it",
      "4 error: AO_1004 starts 1 s after the end of AO_1001, which contains it",
      "7 error: APR_1002 ends before it starts",
    ]
}

test "an object that's too long for its group is reported at both ends, as are its gaps" {
  bee_time = "00:00:00.50000+00:00:04.00001S48000"
  mix: List<Text> = [
    named("Garden", timed_object("AO_1001 AO_1002", "00:00:01.00000+00:00:03.50000")),
    named("Bee", timed_object("AO_1002 AP_00031001 ATU_00000001", bee_time)),
    define("ATU_00000001 AC_00031001 AP_00031001"),
    named("Bee", define("AP_00031001 AC_00031001")),
    flying_bee((1, "0.25+1.75"), (2, "96000S48000+2.0")),
  ]
  expected = """
    ATU_00000001
      channel    AC_00031001 "Bee"
      carries    moving object, in 2 blocks: from azimuth 30, elevation 0, distance 1 to azimuth -30, elevation 0, distance 1
      pack       AP_00031001 "Bee"
      object     AO_1002 "Bee"
      inside     AO_1001 "Garden"

    mix.xml:3:1: error: AO_1002 starts 0.5 s before AO_1001, which contains it
    mix.xml:3:1: error: AO_1002 ends 1/48000 s after the end of AO_1001, which contains it
    mix.xml:7:1: warning: gap of 0.25 s before the first block, AB_00031001_00000001
    mix.xml:8:1: warning: gap of 1/48000 s from the end of AB_00031001_00000002 to the end of AO_1002
    1 track, 2 errors, 2 warnings

    """
  expect outcome(mix) == (1, expected)
}

test "a shared object has to fit the shortest of its programmes" {
  expect problems_in([
    timed_object("AO_1001", "+3.0"),
    define("ACO_1001 AO_1001"),
    define("APR_1001 ACO_1001", "end='4.0'"),
    define("APR_1002 ACO_1001", "end='2.0'"),
    define("APR_1003 ACO_1001"),
  ]) == ["1 error: AO_1001 ends 1 s after the end of APR_1002, which contains it"]
}

test "no times are inherited around a circle" {
  expect problems_in([
    timed_object("AO_1001 AO_1002", "+1.0"),
    timed_object("AO_1002 AO_1001", "2.0+"),
  ]).is_empty()
}

test "no overrun is too small to report" {
  zeros = "0".repeat(each(5, 6, 9, 40))
  expect fit("+1.0", "0.0+1.{zeros}1").starts_with("1 error: overrun of 0.{zeros}1 s: ")
}

test "a block with unknown times may fill the rest of its object" {
  expect not fit("+9.0", "0.0+1.0 x+8.0").contains("gap")
}

test "of two that end together, the same one is named whichever comes first" {
  (one, two) = each(("APR_1001", "APR_1002"), ("APR_1002", "APR_1001"))
  expect problems_in([
    timed_object("AO_1001", "+3.0"),
    define("ACO_1001 AO_1001"),
    define("{one} ACO_1001", "end='2.0'"),
    define("{two} ACO_1001", "end='2.0'"),
  ]) == ["1 error: AO_1001 ends 1 s after the end of APR_1001, which contains it"]
}

test "an object isn't held to a programme through a content with two meanings" {
  expect problems_in([
    timed_object("AO_1001", "+3.0"),
    define("ACO_1001 AO_1001"),
    define("ACO_1001 AO_1002"),
    define("APR_1001 ACO_1001", "end='2.0'"),
  ]).is_empty()
}

test "a timing error holds whichever meaning an ambiguous ID turns out to have" {
  lines: List<Text> = [
    define("APR_1001 ACO_1001", each("", "end='2.0'")),
    define("ACO_1001 AO_1001"),
    timed_object("AO_1001 AO_1002", each("+", "1.0+2.0")),
    timed_object("AO_1002 {each("AP_00031001", "ATU_00000001")}", each("+", "+3.0")),
    define("AP_00031001 AC_00031001"),
    define("ATU_00000001 AC_00031001"),
    timed_channel("AC_00031001", "0.0+4.0"),
  ]
  at = each(0..lines.size)

  // The second meaning holds nothing and has no times.
  id = [
    "APR_1001", "ACO_1001", "AO_1001", "AO_1002", "AP_00031001", "ATU_00000001", "AC_00031001",
  ][at]
  second = if id.starts_with("AC_") { timed_channel(id, "+") } else { define(id) }
  var swapped = copy lines
  swapped[at] = second

  for problem in problems_in(lines + [second]) {
    expect problems_in(lines).has(problem) and problems_in(swapped).has(problem)
  }
}
