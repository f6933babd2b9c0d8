import ./fixtures { check, define, spare_track, timed_channel }

// Where the report's problems are.
fn places(own: Text, common: [Text]) -> Text {
  found = check([own, spare_track()], common)
  found.problems.map(problem => "{problem.at.source.name}:{problem.at.line}").join(" ")
}

// A channel whose blocks are on lines 1 and 2, with this many misplaced blocks in each.
fn channel(strays: [Size; 2]) -> Text {
  text = timed_channel("AC_00031001", "0.0+1.0 1.0+1.0")
  lines = [0, 1].map(at => {
    text.lines()[at].replace("</audioB", "{"<audioBlockFormat/>".repeat(strays[at])}</audioB")
  })

  lines.join("\n")
}

fn with_strays(own: [Size; 2], common: [Size; 2]) -> Text {
  places(channel(own), [channel(common)])
}

test with_strays {
  [0, 0], [0, 0] => ""
  [0, 0], [1, 1] => "common:1 common:2"
  [1, 1], [1, 1] => "mix:1 mix:2"
  [0, 1], [1, 1] => "mix:2 common:1"
  [1, 0], [2, 0] => "mix:1 common:1"
}

test "an error in both copies is reported once, even if it names a line" {
  twice = channel([0, 0]).replace("_00000002", "_00000001")
  expect places(twice, ["", twice]) == "mix:2"
  expect places(channel([0, 0]), ["", twice]) == "common:3"
}

test "a warning that only the common copy has isn't reported" {
  own = channel([0, 0])
  expect places(own, [own.replace("AB_00031001", "AB_00031002")]) == ""
}

test "repeating a definition doesn't hide that the common file has it twice" {
  own = channel([0, 0])
  expect places(own, [own, own]) == "common:3"
}

test "an unused common definition isn't checked, even if it has no ID" {
  stray = "<audioBlockFormat/>"
  unused = each(define("AP_00010001", inside: stray), "<audioObject>{stray}</audioObject>")
  expect places("", [unused, "<remark/>", stray]) == "common:3"
}
