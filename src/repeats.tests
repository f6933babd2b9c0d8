import ./fixtures { check, define, spare_track, timed_channel }
import ./problem { Location }
import ./report { Report }
import ./samples { flying_bee, mix_with_extras, named, outcome, stereo, still_channel }
import ./validation { validate }

// Where the report's problems are.
fn places(own: Text, common: [Text]) -> Text {
  found = check([own, spare_track()], common)
  found.problems.map(problem => "{problem.at.source.name}:{problem.at.line}").join(" ")
}

// A channel whose blocks are on lines 1 and 2, with this many misplaced blocks in each.
fn channel(strays: [Size; 2]) -> Text {
  text = timed_channel("AC_00031001", "0.0+1.0 1.0+1.0")
  lines = [0, 1].map(at => {
    text.lines()[at].replace("</audioB", "{"<audioBlockFormat/>".repeat(strays[at])}</audioB")
  })

  lines.join("\n")
}

fn with_strays(own: [Size; 2], common: [Size; 2]) -> Text {
  places(channel(own), [channel(common)])
}

test with_strays {
  [0, 0], [0, 0] => ""
  [0, 0], [1, 1] => "common:1 common:2"
  [1, 1], [1, 1] => "mix:1 mix:2"
  [0, 1], [1, 1] => "mix:2 common:1"
  [1, 0], [2, 0] => "mix:1 common:1"
}

test "an error in both copies is reported once, even if it names a line" {
  twice = channel([0, 0]).replace("_00000002", "_00000001")
  expect places(twice, ["", twice]) == "mix:2"
  expect places(channel([0, 0]), ["", twice]) == "common:3"
}

test "copies that each define a different block twice both get their error" {
  first_twice = channel([0, 0]).replace("_00000002", "_00000001")
  second_twice = channel([0, 0]).replace("_00000001", "_00000002")
  expect places(first_twice, [second_twice]) == "mix:2 common:2"
}

test "text that's quoted from a file can't make two errors count as one" {
  own = define("AO_1001 ATU_000000FF AP_000110FF", "start='x defined on line 1'")
  expect places(own, [own.replace("line 1", "line 2")]) == "mix:1 common:1"
}

test "a warning that only the common copy has isn't reported" {
  own = channel([0, 0])
  expect places(own, [own.replace("AB_00031001", "AB_00031002")]) == ""
}

test "repeating a definition doesn't hide that the common file has it twice" {
  own = channel([0, 0])
  expect places(own, [own, own]) == "common:3"
}

test "each copy's unknown names are reported, beside a new name and a second common copy" {
  pack = named("Bee", define("AP_00031001 AC_00031001"))
  bee = flying_bee((1, "0.0+1.0"), (1, "1.0+1.0"))
    .replace("-30", "30")
    .replace("rtime='0.0'", "rtime='0.0' take='3'")
  mix: List<Text> = [define("ATU_00000001 AC_00031001 AP_00031001"), pack, bee]
  expected = """
    ATU_00000001
      channel    AC_00031001 "Bee"
      carries    object, in 2 blocks: azimuth 30, elevation 0, distance 1
      pack       AP_00031001 "Bee"

    mix.xml:4:1: warning: AC_00031001 is named "Wasp" on line 2 of the common definitions
    mix.xml:5:1: warning: AB_00031001_00000001 has the unknown attribute take
    mix.xml:6:1: error: AB_00031001_00000001 is already defined on line 5
    common.xml:3:1: warning: AB_00031001_00000001 has the unknown attribute take
    common.xml:7:1: error: AP_00031001 is already defined on line 6
    1 track, 2 errors, 3 warnings

    """
  expect outcome(mix, [bee.replace("Bee", "Wasp"), pack, pack]) == (1, expected)
}

test "a mix that changes a common channel leaves just that channel's track unresolved" {
  mix: List<Text> = [
    named("Music", define("AO_1001 AP_00010002 ATU_00000001 ATU_00000002")),
    define("ATU_00000001 AC_00010001 AP_00010002"),
    define("ATU_00000002 AC_00010002 AP_00010002"),
    still_channel("00010001", "FrontLeft", 45, "<speakerLabel>M+030</speakerLabel>"),
  ]
  expected = """
    ATU_00000001
      channel    unresolved: AC_00010001 has conflicting definitions
      pack       AP_00010002 "Stereo"
      object     AO_1001 "Music"

    ATU_00000002
      channel    AC_00010002 "FrontRight"
      carries    loudspeaker: M-030 at azimuth -30, elevation 0, distance 1
      pack       AP_00010002 "Stereo"
      object     AO_1001 "Music"

    mix.xml:5:1: error: AC_00010001 is differently defined on line 3 of the common definitions
    2 tracks, 1 error, 0 warnings

    """
  expect outcome(mix, stereo()) == (1, expected)
}

test "an unused common definition isn't checked, even if it has no ID" {
  stray = "<audioBlockFormat/>"
  unused = each(define("AP_00010001", inside: stray), "<audioObject>{stray}</audioObject>")
  expect places("", [unused, "<remark/>", stray]) == "common:3"
}

fn errors_of(report: Report) -> List<Problem> {
  report.problems.filter(problem => problem.severity is :error)
}

test "wherever a fault is put, it gets the same errors in a common file that the mix repeats" {
  correct = mix_with_extras()
  tag_starts = List.filled_by(correct.size, at => at).filter(at => at > 0 and correct[at] == '<')
  at = each(tag_starts)
  fault = each(
    "<audioBlockFormat/>",
    "<group>{define("AO_1009")}</group>",
    "<audioChannelFormatIdRef>AC_00031001</audioChannelFormatIdRef>",
    "<position coordinate='azimuth' bound='max'>181</position>",
    define("AP_00031001 AC_00031001"),
  )

  faulty = "{correct[..at]}{fault}{correct[at..]}"
  (own, common) =
    (errors_of(validate(faulty, none, none)), errors_of(validate(correct, faulty.bytes, none)))

  // A block that's directly in a channel is read, so that the mix no longer repeats that channel.
  if own.any(error => error.message.ends_with("has no audioBlockFormatID")) {
    expect common[0].message.ends_with("is differently defined on line 1 of the common definitions")
  } else {
    expect common
      == own.map(error => Problem { ..error, at: Location { ..error.at, source: :common } })
  }
}
