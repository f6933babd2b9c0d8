// Whole reports on mixes that have a track table.
import ./fixtures { define, timed_channel, timed_object }
import ./samples { formats, named, outcome, stereo }

test "UIDs that only the table defines are listed by number" {
  mix: List<Text> = [
    named("Film", define("APR_1001 ACO_1001")),
    named("All", define("ACO_1001 AO_1001 AO_1002")),
    named("Music", define("AO_1001 AP_00010002 ATU_00000002 ATU_00000003")),
    named("Bee", define("AO_1002 AP_00031001 ATU_0000000A")),
  ]
  rows: List<Text> = [
    "# track UID format pack\r",
    "10\tATU_00000002\tAT_00010001_01\tAP_00010002\r",
    "\r",
    "11 ATU_00000003   AT_00010002_01 AP_00010002\r",
    "2 ATU_0000000a AC_00031001_00 AP_00031001\r",
    "",
  ]
  expected = """
    ATU_0000000A
      track      2
      channel    AC_00031001 "Bee"
      carries    object: azimuth 30, elevation 0, distance 1
      pack       AP_00031001 "Bee"
      object     AO_1002 "Bee"
      content    ACO_1001 "All"
      programme  APR_1001 "Film"

    ATU_00000002
      track      10
      channel    AC_00010001 "FrontLeft"
      carries    loudspeaker: M+030 at azimuth 30, elevation 0, distance 1
      pack       AP_00010002 "Stereo"
      object     AO_1001 "Music"
      content    ACO_1001 "All"
      programme  APR_1001 "Film"

    ATU_00000003
      track      11
      channel    AC_00010002 "FrontRight"
      carries    loudspeaker: M-030 at azimuth -30, elevation 0, distance 1
      pack       AP_00010002 "Stereo"
      object     AO_1001 "Music"
      content    ACO_1001 "All"
      programme  APR_1001 "Film"

    3 tracks, 0 errors, 0 warnings

    """
  expect outcome(mix + formats([:bee]), stereo(), rows) == (0, expected)
}

test "a row may repeat or complete the XML, but not disagree with it" {
  mix: List<Text> = [
    named("Music", define("AO_1001 AP_00010002 ATU_00000001 ATU_00000002")),
    named("Bee", define("AO_1002 AP_00031001 ATU_00000003")),
    define("ATU_00000001 AC_00010001 AP_00010002"),
    define("ATU_00000002 AT_00010002_01 AP_00010002"),
    define("ATU_00000003"),
  ]
  rows: List<Text> = [
    "1 ATU_00000001 AT_00010001_01 AP_00010002",
    "2 ATU_00000002 AT_00010001_01 AP_00010002",
    "3 ATU_00000003 AC_00031001 AP_00031001",
  ]
  expected = """
    ATU_00000001
      track      1
      channel    AC_00010001 "FrontLeft"
      carries    loudspeaker: M+030 at azimuth 30, elevation 0, distance 1
      pack       AP_00010002 "Stereo"
      object     AO_1001 "Music"

    ATU_00000002
      track      2
      channel    unresolved: ATU_00000002 leads to both AT_00010001_01 and AT_00010002_01
      pack       AP_00010002 "Stereo"
      object     AO_1001 "Music"

    ATU_00000003
      track      3
      channel    AC_00031001 "Bee"
      carries    object: azimuth 30, elevation 0, distance 1
      pack       AP_00031001 "Bee"
      object     AO_1002 "Bee"

    mix.xml:5:1: error: ATU_00000002 leads to both AT_00010001_01 and AT_00010002_01
    3 tracks, 1 error, 0 warnings

    """
  expect outcome(mix + formats([:bee]), stereo(), rows) == (1, expected)
}

test "a UID with no row or with two has no number" {
  mix: List<Text> = [
    named("Bee", define("AO_1001 AP_00031001 ATU_00000001")),
    named("Car", define("AO_1002 AP_00031002 ATU_00000002")),
    named("Owl", define("AO_1003 AP_00031003 ATU_00000003")),
    define("ATU_00000002 AC_00031002 AP_00031002"),
  ]
  rows: List<Text> = [
    "1 ATU_00000001 AC_00031001 AP_00031001",
    "0 ATU_00000002 AC_00031002 AP_00031002",
    "65535 ATU_00000003 AC_00031003 AP_00031003",
    "65535 ATU_00000001 AC_00031001 AP_00031001",
    "4 ATU_00000000 AC_00031001 AP_00031001",
    "5 ATU_00000005 AP_00031001",
  ]
  expected = """
    ATU_00000003
      track      65535
      channel    AC_00031003 "Owl"
      carries    object: azimuth 110, elevation 0, distance 1
      pack       AP_00031003 "Owl"
      object     AO_1003 "Owl"

    ATU_00000001
      track      unresolved
      channel    AC_00031001 "Bee"
      carries    object: azimuth 30, elevation 0, distance 1
      pack       AP_00031001 "Bee"
      object     AO_1001 "Bee"

    ATU_00000002
      track      unresolved
      channel    AC_00031002 "Car"
      carries    object: azimuth -90, elevation 0, distance 1
      pack       AP_00031002 "Car"
      object     AO_1002 "Car"

    mix.xml:5:1: error: ATU_00000002 has no row in the track table
    chna.txt:2:1: error: a row should be NUMBER UID FORMAT [PACK]
    chna.txt:4:1: error: ATU_00000001 already has a row on line 1
    chna.txt:5:1: error: a row should be NUMBER UID FORMAT [PACK]
    chna.txt:6:1: error: a row should be NUMBER UID FORMAT [PACK]
    3 tracks, 5 errors, 0 warnings

    """
  expect outcome(mix + formats([:bee, :car, :owl]), rows: rows) == (1, expected)
}

test "a row's missing reference is at its ID, and its UID's warning at column 1" {
  rows: List<Text> = ["1 ATU_00000001 AT_00010001_01 AP_00010002", "12  ATU_00000002  AC_00031001"]
  expected = """
    ATU_00000001
      track      1
      channel    unresolved: AT_00010001_01 isn't defined
      pack       unresolved: AP_00010002 isn't defined

    ATU_00000002
      track      12
      channel    AC_00031001 "Bee"
      carries    object: azimuth 30, elevation 0, distance 1

    chna.txt:1:16: error: ATU_00000001 refers to audioTrackFormat AT_00010001_01, which isn't defined
    chna.txt:1:31: error: ATU_00000001 refers to audioPackFormat AP_00010002, which isn't defined
    chna.txt:2:1: warning: ATU_00000002 names no pack
    note: this mix cites common definitions, so give their file with --common
    2 tracks, 2 errors, 1 warning

    """
  expect outcome(formats([:bee]), rows: rows) == (1, expected)
}

test "UIDs may take turns on a track" {
  mix: List<Text> = [
    named("Film", define("APR_1001 ACO_1001", "start='01:00:00.00000' end='01:00:10.00000'")),
    named("All", define("ACO_1001 AO_1001 AO_1002 AO_1003 AO_1004")),
    named(
      "Bee in",
      timed_object("AO_1001 AP_00031001 ATU_00000001", "00:00:00.00000+00:00:01.00000"),
    ),
    named(
      "Bee out",
      timed_object("AO_1002 AP_00031001 ATU_00000001", "00:00:01.00000+00:00:01.50000"),
    ),
    named(
      "Car",
      timed_object("AO_1003 AP_00031002 ATU_00000002", "00:00:02.24000S48000+00:00:05.22050S44100"),
    ),
    named("Bee again", timed_object("AO_1004 AP_00031001 ATU_00000001", "00:00:08.00000+")),
  ]
  rows: List<Text> = [
    "3 ATU_00000002 AC_00031002 AP_00031002",
    "3 ATU_00000001 AC_00031001 AP_00031001",
  ]
  expected = """
    ATU_00000001
      track      3
      in use     00:00:00.00000 to 00:00:02.50000
      in use     00:00:08.00000 to 00:00:10.00000
      channel    AC_00031001 "Bee"
      carries    object: azimuth 30, elevation 0, distance 1
      pack       AP_00031001 "Bee"
      object     AO_1001 "Bee in"
      object     AO_1002 "Bee out"
      object     AO_1004 "Bee again"
      content    ACO_1001 "All"
      programme  APR_1001 "Film"

    ATU_00000002
      track      3
      in use     00:00:02.50000 to 00:00:08.00000
      channel    AC_00031002 "Car"
      carries    object: azimuth -90, elevation 0, distance 1
      pack       AP_00031002 "Car"
      object     AO_1003 "Car"
      content    ACO_1001 "All"
      programme  APR_1001 "Film"

    2 tracks, 0 errors, 0 warnings

    """
  expect outcome(mix + formats([:bee, :car]), rows: rows) == (0, expected)
}

test "a row that clashes gets one error, which names the first row that it clashes with" {
  mix: List<Text> = [
    named("Bee", timed_object("AO_1001 AP_00031001 ATU_00000001", "00:00:00.00000+00:00:02.50000")),
    named(
      "Car",
      timed_object("AO_1002 AP_00031002 ATU_00000002", "00:00:02.23999S48000+00:00:01.24001S48000"),
    ),
    named("Owl", timed_object("AO_1003 AP_00031003 ATU_00000003", "00:00:01.00000+00:00:02.00000")),
  ]
  rows: List<Text> = [
    "3 ATU_00000002 AC_00031002 AP_00031002",
    "3 ATU_00000001 AC_00031001 AP_00031001",
    "3 ATU_00000003 AC_00031003 AP_00031003",
  ]
  expected = """
    ATU_00000001
      track      3
      in use     00:00:00.00000 to 00:00:02.50000
      channel    AC_00031001 "Bee"
      carries    object: azimuth 30, elevation 0, distance 1
      pack       AP_00031001 "Bee"
      object     AO_1001 "Bee"

    ATU_00000002
      track      3
      in use     00:00:02.23999S48000 to 00:00:04.00000
      channel    AC_00031002 "Car"
      carries    object: azimuth -90, elevation 0, distance 1
      pack       AP_00031002 "Car"
      object     AO_1002 "Car"

    ATU_00000003
      track      3
      in use     00:00:01.00000 to 00:00:03.00000
      channel    AC_00031003 "Owl"
      carries    object: azimuth 110, elevation 0, distance 1
      pack       AP_00031003 "Owl"
      object     AO_1003 "Owl"

    chna.txt:2:1: error: overlap of 1/48000 s on track 3: ATU_00000002 and ATU_00000001 are both in use from 00:00:02.23999S48000
    chna.txt:3:1: error: overlap of 24001/48000 s on track 3: ATU_00000002 and ATU_00000003 are both in use from 00:00:02.23999S48000
    3 tracks, 2 errors, 0 warnings

    """
  expect outcome(mix + formats([:bee, :car, :owl]), rows: rows) == (1, expected)
}

test "alternative mixes may overlap, but a UID in no object is always in use" {
  mix: List<Text> = [
    named("Film", define("APR_1001 ACO_1001")),
    named("Dub", define("APR_1002 ACO_1002")),
    named("All", define("ACO_1001 AO_1001 AO_1003")),
    named("Other", define("ACO_1002 AO_1002")),
    named("Bee", define("AO_1001 AP_00031001 ATU_00000001")),
    named("Car", define("AO_1002 AP_00031002 ATU_00000002")),
    named("Owl", timed_object("AO_1003 AP_00031003 ATU_00000003", "00:00:08.00000+")),
  ]
  rows: List<Text> = [
    "1 ATU_00000001 AC_00031001 AP_00031001",
    "1 ATU_00000002 AC_00031002 AP_00031002",
    "2 ATU_00000003 AC_00031003 AP_00031003",
    "2 ATU_00000004 AC_00031001 AP_00031001",
  ]
  expected = """
    ATU_00000001
      track      1
      in use     00:00:00.00000 onward
      channel    AC_00031001 "Bee"
      carries    object: azimuth 30, elevation 0, distance 1
      pack       AP_00031001 "Bee"
      object     AO_1001 "Bee"
      content    ACO_1001 "All"
      programme  APR_1001 "Film"

    ATU_00000002
      track      1
      in use     00:00:00.00000 onward
      channel    AC_00031002 "Car"
      carries    object: azimuth -90, elevation 0, distance 1
      pack       AP_00031002 "Car"
      object     AO_1002 "Car"
      content    ACO_1002 "Other"
      programme  APR_1002 "Dub"

    ATU_00000003
      track      2
      in use     00:00:08.00000 onward
      channel    AC_00031003 "Owl"
      carries    object: azimuth 110, elevation 0, distance 1
      pack       AP_00031003 "Owl"
      object     AO_1003 "Owl"
      content    ACO_1001 "All"
      programme  APR_1001 "Film"

    ATU_00000004
      track      2
      in use     00:00:00.00000 onward
      channel    AC_00031001 "Bee"
      carries    object: azimuth 30, elevation 0, distance 1
      pack       AP_00031001 "Bee"

    mix.xml:15:1: warning: ATU_00000004 isn't in any audioObject
    chna.txt:4:1: error: endless overlap on track 2: ATU_00000003 and ATU_00000004 are both in use from 00:00:08.00000
    4 tracks, 1 error, 1 warning

    """
  expect outcome(mix + formats([:bee, :car, :owl]) + [define("ATU_00000004")], rows: rows)
    == (1, expected)
}

// A programme of 30 s holds `shared`. A second holds that too, and a car on the bee's track.
fn short_and_long(shared: Str, long_end: Str) -> List<Text> {
  [
    named("Short", define("APR_1001 ACO_1001", "start='00:00:00.00000' end='00:00:30.00000'")),
    named("Long", define("APR_1002 ACO_1002", "start='00:00:00.00000' {long_end}")),
    named("Short", define("ACO_1001 {shared}")),
    named("Long", define("ACO_1002 {shared} AO_1002")),
    named("Bee", define("AO_1001 AP_00031001 ATU_00000001")),
    named("Car", timed_object("AO_1002 AP_00031002 ATU_00000002", "00:00:40.00000+00:00:05.00000")),
  ]
}

const bee_and_car: List<Text> = [
  "1 ATU_00000001 AC_00031001 AP_00031001",
  "1 ATU_00000002 AC_00031002 AP_00031002",
]

const car_in_long = """
  ATU_00000002
    track      1
    in use     00:00:40.00000 to 00:00:45.00000
    channel    AC_00031002 "Car"
    carries    object: azimuth -90, elevation 0, distance 1
    pack       AP_00031002 "Car"
    object     AO_1002 "Car"
    content    ACO_1002 "Long"
    programme  APR_1002 "Long"
  """

test "an object with no duration keeps its track until its last programme ends" {
  mix = short_and_long("AO_1001", "end='00:01:00.00000'")
  expected = """
    ATU_00000001
      track      1
      in use     00:00:00.00000 to 00:01:00.00000
      channel    AC_00031001 "Bee"
      carries    object: azimuth 30, elevation 0, distance 1
      pack       AP_00031001 "Bee"
      object     AO_1001 "Bee"
      content    ACO_1001 "Short"
      content    ACO_1002 "Long"
      programme  APR_1001 "Short"
      programme  APR_1002 "Long"

    {car_in_long}

    chna.txt:2:1: error: overlap of 5 s on track 1: ATU_00000001 and ATU_00000002 are both in use from 00:00:40.00000
    2 tracks, 1 error, 0 warnings

    """
  expect outcome(mix + formats([:bee, :car]), rows: bee_and_car) == (1, expected)
}

test "it keeps its track onward if a programme has no end, but its blocks end with the first" {
  bee: List<Text> = [
    named("Bee", timed_channel("AC_00031001", "0.0+20.0 20.0+11.0")),
    named("Bee", define("AP_00031001 AC_00031001")),
  ]
  mix = bee + short_and_long("AO_1003", "") + [named("Garden", define("AO_1003 AO_1001"))]
  expected = """
    ATU_00000001
      track      1
      in use     00:00:00.00000 onward
      channel    AC_00031001 "Bee"
      carries    object, in 2 blocks: azimuth 0, elevation 0, distance 1
      pack       AP_00031001 "Bee"
      object     AO_1001 "Bee"
      inside     AO_1003 "Garden"
      content    ACO_1001 "Short"
      content    ACO_1002 "Long"
      programme  APR_1001 "Short"
      programme  APR_1002 "Long"

    {car_in_long}

    mix.xml:3:1: error: overrun of 1 s: AB_00031001_00000002 ends at 00:00:31.00000, but AO_1001 lasts 30 s
    chna.txt:2:1: error: overlap of 5 s on track 1: ATU_00000001 and ATU_00000002 are both in use from 00:00:40.00000
    2 tracks, 2 errors, 0 warnings

    """
  expect outcome(mix + formats([:car]), rows: bee_and_car) == (1, expected)
}

test "an enclosing object's stated end frees the track" {
  mix = short_and_long("AO_1003", "end='00:01:00.00000'")
    + [named("Garden", timed_object("AO_1003 AO_1001", "+00:00:25.00000"))]
  expected = """
    ATU_00000001
      track      1
      in use     00:00:00.00000 to 00:00:25.00000
      channel    AC_00031001 "Bee"
      carries    object: azimuth 30, elevation 0, distance 1
      pack       AP_00031001 "Bee"
      object     AO_1001 "Bee"
      inside     AO_1003 "Garden"
      content    ACO_1001 "Short"
      content    ACO_1002 "Long"
      programme  APR_1001 "Short"
      programme  APR_1002 "Long"

    {car_in_long}

    2 tracks, 0 errors, 0 warnings

    """
  expect outcome(mix + formats([:bee, :car]), rows: bee_and_car) == (0, expected)
}

test "a group's end doesn't free the track of an object that also plays outside it" {
  mix: List<Text> = [
    named("Short", define("APR_1001 ACO_1001", "start='00:00:00.00000' end='00:00:30.00000'")),
    named("Long", define("APR_1002 ACO_1002", "start='00:00:00.00000' end='00:01:00.00000'")),
    named("Short", define("ACO_1001 AO_1003")),
    named("Long", define("ACO_1002 AO_1001 AO_1002")),
    named("Bee", define("AO_1001 AP_00031001 ATU_00000001")),
    named("Car", timed_object("AO_1002 AP_00031002 ATU_00000002", "00:00:40.00000+00:00:05.00000")),
    named("Garden", timed_object("AO_1003 AO_1001", "00:00:00.00000+00:00:25.00000")),
  ]
  expected = """
    ATU_00000001
      track      1
      in use     00:00:00.00000 to 00:01:00.00000
      channel    AC_00031001 "Bee"
      carries    object: azimuth 30, elevation 0, distance 1
      pack       AP_00031001 "Bee"
      object     AO_1001 "Bee"
      inside     AO_1003 "Garden"
      content    ACO_1001 "Short"
      content    ACO_1002 "Long"
      programme  APR_1001 "Short"
      programme  APR_1002 "Long"

    {car_in_long}

    chna.txt:2:1: error: overlap of 5 s on track 1: ATU_00000001 and ATU_00000002 are both in use from 00:00:40.00000
    2 tracks, 1 error, 0 warnings

    """
  expect outcome(mix + formats([:bee, :car]), rows: bee_and_car) == (1, expected)
}

test "an object in two groups of one programme keeps its track until the later one ends" {
  mix: List<Text> = [
    named("Long", define("APR_1002 ACO_1002", "start='00:00:00.00000' end='00:01:00.00000'")),
    named("Long", define("ACO_1002 AO_1002 AO_1003 AO_1004")),
    named("Bee", define("AO_1001 AP_00031001 ATU_00000001")),
    named("Car", timed_object("AO_1002 AP_00031002 ATU_00000002", "00:00:40.00000+00:00:05.00000")),
    named("Garden", timed_object("AO_1003 AO_1001", "00:00:00.00000+00:00:25.00000")),
    named("Meadow", timed_object("AO_1004 AO_1001", "00:00:00.00000+00:00:40.00000")),
  ]
  expected = """
    ATU_00000001
      track      1
      in use     00:00:00.00000 to 00:00:40.00000
      channel    AC_00031001 "Bee"
      carries    object: azimuth 30, elevation 0, distance 1
      pack       AP_00031001 "Bee"
      object     AO_1001 "Bee"
      inside     AO_1003 "Garden"
      inside     AO_1004 "Meadow"
      content    ACO_1002 "Long"
      programme  APR_1002 "Long"

    {car_in_long}

    2 tracks, 0 errors, 0 warnings

    """
  expect outcome(mix + formats([:bee, :car]), rows: bee_and_car) == (0, expected)
}

test "a group's stated end counts even if its programme's end is unreadable" {
  mix: List<Text> = [
    named("Film", define("APR_1001 ACO_1001", "end='00:00:60.00000'")),
    named("All", define("ACO_1001 AO_1002 AO_1003")),
    named("Bee", define("AO_1001 AP_00031001 ATU_00000001")),
    named("Car", timed_object("AO_1002 AP_00031002 ATU_00000002", "00:00:23.00000+00:00:05.00000")),
    named("Garden", timed_object("AO_1003 AO_1001", "+00:00:25.00000")),
  ]
  expected = """
    ATU_00000001
      track      1
      in use     00:00:00.00000 to 00:00:25.00000
      channel    AC_00031001 "Bee"
      carries    object: azimuth 30, elevation 0, distance 1
      pack       AP_00031001 "Bee"
      object     AO_1001 "Bee"
      inside     AO_1003 "Garden"
      content    ACO_1001 "All"
      programme  APR_1001 "Film"

    ATU_00000002
      track      1
      in use     00:00:23.00000 to 00:00:28.00000
      channel    AC_00031002 "Car"
      carries    object: azimuth -90, elevation 0, distance 1
      pack       AP_00031002 "Car"
      object     AO_1002 "Car"
      content    ACO_1001 "All"
      programme  APR_1001 "Film"

    mix.xml:2:1: error: the end of APR_1001, "00:00:60.00000", isn't a time: minutes and seconds go up to 59
    chna.txt:2:1: error: overlap of 2 s on track 1: ATU_00000001 and ATU_00000002 are both in use from 00:00:23.00000
    2 tracks, 2 errors, 0 warnings

    """
  expect outcome(mix + formats([:bee, :car]), rows: bee_and_car) == (1, expected)
}

// An object with the first `count` tracks of a pack that nests a bed and a downmix.
fn bed_and_downmix(count: Size) -> (u8, Text) {
  rows: List<Text> = [
    "1 ATU_00000001 AC_00010001 AP_00010002",
    "2 ATU_00000002 AC_00010002 AP_00010002",
    "3 ATU_00000003 AC_00010001 AP_00011002",
    "4 ATU_00000004 AC_00010002 AP_00011002",
  ]
  uids = List.filled_by(count, n => "ATU_0000000{n + 1}")
  mix: List<Text> = [
    named("Beds", define("AO_1001 AP_00011001 {uids.join(" ")}")),
    named("Both", define("AP_00011001 AP_00010002 AP_00011002")),
    named("Downmix", define("AP_00011002 AC_00010001 AC_00010002")),
  ]
  outcome(mix, stereo(), rows[..count])
}

fn stereo_pair(first: Int, pack: Str) -> Text {
  """
    ATU_0000000{first}
      track      {first}
      channel    AC_00010001 "FrontLeft"
      carries    loudspeaker: M+030 at azimuth 30, elevation 0, distance 1
      pack       {pack}
      object     AO_1001 "Beds"

    ATU_0000000{first + 1}
      track      {first + 1}
      channel    AC_00010002 "FrontRight"
      carries    loudspeaker: M-030 at azimuth -30, elevation 0, distance 1
      pack       {pack}
      object     AO_1001 "Beds"

    """
}

test "a nested downmix needs its own tracks, though the bed has the same channels" {
  (bed, downmix) = (stereo_pair(1, `AP_00010002 "Stereo"`), stereo_pair(3, `AP_00011002 "Downmix"`))
  error = "mix.xml:2:1: error: AO_1001 has no track for AC_00010001, AC_00010002"
  expect bed_and_downmix(2) == (1, "{bed}\n{error}\n2 tracks, 1 error, 0 warnings\n")
  expect bed_and_downmix(4) == (0, "{bed}\n{downmix}\n4 tracks, 0 errors, 0 warnings\n")
}
