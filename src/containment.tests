import ./fixtures { check, define, spare_track, timed_channel, timed_object, timing_problems }
import ./samples { flying_bee, named, outcome }

test "an object lies within what contains it" {
  expect timing_problems([
    timed_object("AO_1001 AO_1002 AO_1003 AO_1004", "1.0+2.0"),
    timed_object("AO_1002", "1.0+96000S48000"),
    timed_object("AO_1003", "0.5+3.0"),
    timed_object("AO_1004", "4.0+"),
    define("ACO_1001 AO_1001"),
    define("APR_1001 ACO_1001", "end='2.9'"),
    define("APR_1002 ACO_1001", "start='2.0' end='1.0'"),
  ]).sorted()
    == [
      "1 error: AO_1001 ends 0.1 s after the end of APR_1001, which contains it",
      "3 error: AO_1003 ends 0.5 s after the end of AO_1001, which contains it",
      "3 error: AO_1003 starts 0.5 s before AO_1001, which contains it",
      "4 error: AO_1004 starts 1 s after the end of AO_1001, which contains it",
      "7 error: APR_1002 ends before it starts",
    ]
}

test "an object that's too long for its group is reported at both ends, as are its gaps" {
  bee_time = "00:00:00.50000+00:00:04.00001S48000"
  mix: List<Text> = [
    named("Garden", timed_object("AO_1001 AO_1002", "00:00:01.00000+00:00:03.50000")),
    named("Bee", timed_object("AO_1002 AP_00031001 ATU_00000001", bee_time)),
    define("ATU_00000001 AC_00031001 AP_00031001"),
    named("Bee", define("AP_00031001 AC_00031001")),
    flying_bee((1, "0.25+1.75"), (2, "96000S48000+2.0")),
  ]
  expected = """
    ATU_00000001
      channel    AC_00031001 "Bee"
      carries    moving object, in 2 blocks: from azimuth 30, elevation 0, distance 1 to azimuth -30, elevation 0, distance 1
      pack       AP_00031001 "Bee"
      object     AO_1002 "Bee"
      inside     AO_1001 "Garden"

    mix.xml:3:1: error: AO_1002 starts 0.5 s before AO_1001, which contains it
    mix.xml:3:1: error: AO_1002 ends 1/48000 s after the end of AO_1001, which contains it
    mix.xml:7:1: warning: gap of 0.25 s before the first block, AB_00031001_00000001
    mix.xml:8:1: warning: gap of 1/48000 s from the end of AB_00031001_00000002 to the end of AO_1002
    1 track, 2 errors, 2 warnings

    """
  expect outcome(mix) == (1, expected)
}

test "a shared object has to fit the shortest of its programmes" {
  expect timing_problems([
    timed_object("AO_1001", "+3.0"),
    define("ACO_1001 AO_1001"),
    define("APR_1001 ACO_1001", "end='4.0'"),
    define("APR_1002 ACO_1001", "end='2.0'"),
    define("APR_1003 ACO_1001"),
  ]) == ["1 error: AO_1001 ends 1 s after the end of APR_1002, which contains it"]
}

test "no times are inherited around a circle" {
  expect timing_problems([
    timed_object("AO_1001 AO_1002", "+1.0"),
    timed_object("AO_1002 AO_1001", "2.0+"),
  ]).is_empty()
}

test "of two that end together, the same one is named whichever comes first" {
  (one, two) = each(("APR_1001", "APR_1002"), ("APR_1002", "APR_1001"))
  expect timing_problems([
    timed_object("AO_1001", "+3.0"),
    define("ACO_1001 AO_1001"),
    define("{one} ACO_1001", "end='2.0'"),
    define("{two} ACO_1001", "end='2.0'"),
  ]) == ["1 error: AO_1001 ends 1 s after the end of APR_1001, which contains it"]
}

test "an object isn't held to a programme through a content with two meanings" {
  expect timing_problems([
    timed_object("AO_1001", "+3.0"),
    define("ACO_1001 AO_1001"),
    define("ACO_1001 AO_1002"),
    define("APR_1001 ACO_1001", "end='2.0'"),
  ]).is_empty()
}

type Ticks = Int where 0 <= it <= 8

// Four objects, each with one block. An object may be in any earlier one, and in either programme.
data ModelObject {
  start: Ticks?,
  duration: Ticks?,
  block_end: Ticks,
  is_in_object: [Bool; 3],
  is_in_programme: [Bool; 2],
}

// A tick is 10^-places seconds.
fn in_ticks(ticks: Int?, places: Size) -> Text { "{(ticks else return "") }S1{"0".repeat(places)}" }

fn nested_mix(objects: [ModelObject], programmes: [Ticks?], places: Size) -> List<Text> {
  var lines = List<Text>()
  for n, object in objects {
    inner = List
      .filled_by(objects.size, other => other)
      .filter(other => other > n and objects[other].is_in_object[n])
    time = "{in_ticks(object.start, places)}+{in_ticks(object.duration, places)}"
    nested = inner.map(other => "AO_100{other}").join(" ")
    lines.push(timed_object("AO_100{n} AP_0003100{n} ATU_00000000 {nested}", time))
    lines.push(timed_channel("AC_0003100{n}", "0.0+{in_ticks(object.block_end, places)}"))
    lines.push(define("AP_0003100{n} AC_0003100{n}"))
  }

  for n, length in programmes {
    held = List
      .filled_by(objects.size, other => other)
      .filter(other => objects[other].is_in_programme[n])
    if held.is_empty() { continue }
    lines.push(define("ACO_100{n} {held.map(other => "AO_100{other}").join(" ")}"))
    end = if length is some(ticks) { "end='{in_ticks(ticks + 3, places)}'" } else { "" }
    lines.push(define("APR_100{n} ACO_100{n}", "start='{in_ticks(3, places)}' {end}"))
  }

  lines + [spare_track()]
}

// Each finding as its line, its severity, its kind and its size in ticks.
fn nested_model(objects: [ModelObject], programmes: [Ticks?]) -> List<Text> {
  var found = List<Text>(), ends = List<Int?>()
  for n, object in objects {
    (line, start) = (3 * n + 1, object.start else 0)
    var limits = List<Int>()
    for outer in 0..n {
      if not object.is_in_object[outer] { continue }
      early = (objects[outer].start else 0) - start
      if early > 0 { found.push("{line} error starts {early}") }
      if ends[outer] is some(end) { limits.push(end) }
    }

    for outer, length in programmes {
      if object.is_in_programme[outer] and length is some(end) { limits.push(end) }
    }

    late = start + (object.duration else 0) - (limits.min() else 99)
    verb = if object.duration is none { "starts" } else { "ends" }
    if late > 0 { found.push("{line} error {verb} {late}") }

    ends.push(if object.duration is some(duration) { start + duration } else { limits.min() })
    length = (ends[n] else continue) - start
    excess = object.block_end - length
    if length >= 0 and excess > 0 { found.push("{line + 1} error overrun {excess}") }
    if excess < 0 { found.push("{line + 1} warning gap {-excess}") }
  }

  found
}

test "nested objects match a model, however small the times are" (
  objects: [ModelObject; 4],
  programmes: [Ticks?; 2],
  is_tiny: Bool,
) {
  places = if is_tiny { 30 } else { 2 }
  var found = List<Text>()
  for problem in check(nested_mix(objects, programmes, places)).problems {
    if problem.message.contains("isn't in any") { continue }
    words = problem.message.words().list()
    kind = if words[0].starts_with("AO_") { words[1] } else { words[0] }
    ticks = try (try words[2].strip_prefix("0.")).pad_end(places, '0').to_int()
    found.push("{problem.at.line} {problem.severity.name} {kind} {ticks}")
  }

  expect found.sorted() == nested_model(objects, programmes).sorted()
}
