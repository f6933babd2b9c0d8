import ./fixtures { define, timed_object, timing_problems }
import ./samples { flying_bee, named, outcome }

test "an object lies within what contains it" {
  expect timing_problems([
    timed_object("AO_1001 AO_1002 AO_1003 AO_1004", "1.0+2.0"),
    timed_object("AO_1002", "1.0+96000S48000"),
    timed_object("AO_1003", "0.5+3.0"),
    timed_object("AO_1004", "4.0+"),
    define("ACO_1001 AO_1001"),
    define("APR_1001 ACO_1001", "end='2.9'"),
    define("APR_1002 ACO_1001", "start='2.0' end='1.0'"),
  ]).sorted()
    == [
      "1 error: AO_1001 ends 0.1 s after the end of APR_1001, which contains it",
      "3 error: AO_1003 ends 0.5 s after the end of AO_1001, which contains it",
      "3 error: AO_1003 starts 0.5 s before AO_1001, which contains it",
      "4 error: AO_1004 starts 1 s after the end of AO_1001, which contains it",
      "7 error: APR_1002 ends before it starts",
    ]
}

test "an object that's too long for its group is reported at both ends, as are its gaps" {
  bee_time = "00:00:00.50000+00:00:04.00001S48000"
  mix: List<Text> = [
    named("Garden", timed_object("AO_1001 AO_1002", "00:00:01.00000+00:00:03.50000")),
    named("Bee", timed_object("AO_1002 AP_00031001 ATU_00000001", bee_time)),
    define("ATU_00000001 AC_00031001 AP_00031001"),
    named("Bee", define("AP_00031001 AC_00031001")),
    flying_bee((1, "0.25+1.75"), (2, "96000S48000+2.0")),
  ]
  expected = """
    ATU_00000001
      channel    AC_00031001 "Bee"
      carries    moving object, in 2 blocks: from azimuth 30, elevation 0, distance 1 to azimuth -30, elevation 0, distance 1
      pack       AP_00031001 "Bee"
      object     AO_1002 "Bee"
      inside     AO_1001 "Garden"

    mix.xml:3:1: error: AO_1002 starts 0.5 s before AO_1001, which contains it
    mix.xml:3:1: error: AO_1002 ends 1/48000 s after the end of AO_1001, which contains it
    mix.xml:7:1: warning: gap of 0.25 s before the first block, AB_00031001_00000001
    mix.xml:8:1: warning: gap of 1/48000 s from the end of AB_00031001_00000002 to the end of AO_1002
    1 track, 2 errors, 2 warnings

    """
  expect outcome(mix) == (1, expected)
}

test "a shared object has to fit the shortest of its programmes" {
  expect timing_problems([
    timed_object("AO_1001", "+3.0"),
    define("ACO_1001 AO_1001"),
    define("APR_1001 ACO_1001", "end='4.0'"),
    define("APR_1002 ACO_1001", "end='2.0'"),
    define("APR_1003 ACO_1001"),
  ]) == ["1 error: AO_1001 ends 1 s after the end of APR_1002, which contains it"]
}

test "no times are inherited around a circle" {
  expect timing_problems([
    timed_object("AO_1001 AO_1002", "+1.0"),
    timed_object("AO_1002 AO_1001", "2.0+"),
  ]).is_empty()
}

test "of two that end together, the same one is named whichever comes first" {
  (one, two) = each(("APR_1001", "APR_1002"), ("APR_1002", "APR_1001"))
  expect timing_problems([
    timed_object("AO_1001", "+3.0"),
    define("ACO_1001 AO_1001"),
    define("{one} ACO_1001", "end='2.0'"),
    define("{two} ACO_1001", "end='2.0'"),
  ]) == ["1 error: AO_1001 ends 1 s after the end of APR_1001, which contains it"]
}

test "an object isn't held to a programme through a content with two meanings" {
  expect timing_problems([
    timed_object("AO_1001", "+3.0"),
    define("ACO_1001 AO_1001"),
    define("ACO_1001 AO_1002"),
    define("APR_1001 ACO_1001", "end='2.0'"),
  ]).is_empty()
}
