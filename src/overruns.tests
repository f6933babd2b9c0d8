import ./fixtures { define, timed_channel, timed_object, timing_problems }

// The channel comes first, so that block B1 is on line 1.
fn fit(object_time: Str, block_times: Str) -> Text {
  timing_problems([
    timed_channel("AC_00031001", block_times),
    define("AP_00031001 AP_00031002"),
    define("AP_00031002 AC_00031001"),
    timed_object("AO_1001 AP_00031001", object_time),
  ]).join("; ")
}

test fit {
  "5.0+2.0", "0.0+1.0 1.0+48000S48000" => ""
  "5.0+2.0", "+"                       => ""
  "5.0+", "0.0+99.0"                   => ""
  "5.0+2.0", "0.0+1.0 1.0+48001S48000" => "2 error: overrun of 1/48000 s: B2 ends at 00:00:02.00001S48000, but AO_1001 lasts 2 s"
  "+1.5", "0.0+2.0 2.0+1.0"            => "1 error: overrun of 0.5 s: B1 ends at 00:00:02.00000, but AO_1001 lasts 1.5 s (2 blocks overrun it)"
  "+2.0", "3.0+"                       => "1 error: overrun of 1 s: B1 starts at 00:00:03.00000, but AO_1001 lasts 2 s"
  "+2.0", "0.0+1.0 1.0+0.99999"        => "2 warning: gap of 0.00001 s from the end of B2 to the end of AO_1001"
  "+9.0", "0.0+9.0 1.0+1.0"            => ""
  "+9.0", "0.0+8.0 1.0+1.0"            => "1 warning: gap of 1 s from the end of B1 to the end of AO_1001"
}

test "a shared channel is checked against each of its objects" {
  expect timing_problems([
    timed_channel("AC_00031001", "0.0+2.0"),
    define("ATU_00000001 AC_00031001"),
    timed_object("AO_1001 ATU_00000001", "+2.0"),
    timed_object("AO_1002 ATU_00000001", "+1.0"),
  ]) == ["1 error: overrun of 1 s: B1 ends at 00:00:02.00000, but AO_1002 lasts 1 s"]
}

test "an object with no duration ends with its programme" {
  expect timing_problems([
    timed_channel("AC_00031001", "0.0+7.1"),
    define("ATU_00000001 AC_00031001"),
    timed_object("AO_1002 ATU_00000001", "3.0+"),
    timed_object("AO_1001 AO_1002", "1.0+"),
    define("ACO_1001 AO_1001"),
    define("APR_1001 ACO_1001", "start='01:00:00.0' end='01:00:10.0'"),
  ]) == ["1 error: overrun of 0.1 s: B1 ends at 00:00:07.10000, but AO_1002 lasts 7 s"]
}

test "no overrun is too small to report" {
  zeros = "0".repeat(each(5, 6, 9, 40))
  expect fit("+1.0", "0.0+1.{zeros}1").starts_with("1 error: overrun of 0.{zeros}1 s: ")
}

test "a block with unknown times may fill the rest of its object" {
  expect not fit("+9.0", "0.0+1.0 x+8.0").contains("gap")
}

test "a timing error holds whichever meaning an ambiguous ID turns out to have" {
  lines: List<Text> = [
    define("APR_1001 ACO_1001", each("", "end='2.0'")),
    define("ACO_1001 AO_1001"),
    timed_object("AO_1001 AO_1002", each("+", "1.0+2.0")),
    timed_object("AO_1002 {each("AP_00031001", "ATU_00000001")}", each("+", "+3.0")),
    define("AP_00031001 AC_00031001"),
    define("ATU_00000001 AC_00031001"),
    timed_channel("AC_00031001", "0.0+4.0"),
  ]
  at = each(0..lines.size)

  // The second meaning holds nothing and has no times.
  id = [
    "APR_1001", "ACO_1001", "AO_1001", "AO_1002", "AP_00031001", "ATU_00000001", "AC_00031001",
  ][at]
  second = if id.starts_with("AC_") { timed_channel(id, "+") } else { define(id) }
  var swapped = copy lines
  swapped[at] = second

  for problem in timing_problems(lines + [second]) {
    expect timing_problems(lines).has(problem) and timing_problems(swapped).has(problem)
  }
}
