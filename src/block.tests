import ./document
import ./fixtures { block_id, define, define_block, file_of, listed, positions }

// Describes a channel whose blocks have these contents, and then lists its problems.
fn outcome(digits: Str, contents: [Text]) -> List<Text> {
  var blocks = ""
  for number, inside in contents {
    blocks.add(define_block(block_id(digits, number + 1), inside: inside))
  }

  channel = document.read(file_of([define("AC_{digits}", inside: blocks)]), :mix).definitions[0]
  [describe(channel.blocks, channel.format_type else panic("it has a label"))]
    + listed(channel.problems)
}

test "a loudspeaker has a label and a position" {
  label = "<speakerLabel>M+030</speakerLabel>"
  bound = "<position coordinate='azimuth' bound='max'>35</position>"
  expect outcome("00010001", [label + positions("azimuth=30.0 elevation=0") + bound])
    == ["loudspeaker: M+030 at azimuth 30, elevation 0, distance 1"]
  expect outcome("00010001", [label]) == [
    "loudspeaker: M+030 at an unknown position",
    "1 warning: AB_00010001_00000001 has a speakerLabel but no position",
  ]
}

test "an object is still or moving" {
  (left, right) = (
    positions("X=-1 Y=1") + "<cartesian>1</cartesian><gain>1</gain>",
    positions("azimuth=-30 elevation=0"),
  )
  expect outcome("00031001", [left, left]) == ["object, in 2 blocks: X -1, Y 1, Z 0"]
  expect outcome("00031001", [left, right])
    == ["moving object, in 2 blocks: from X -1, Y 1, Z 0 to azimuth -30, elevation 0, distance 1"]
}

test "a loudspeaker whose label changes is shown with both" {
  blocks = ["M+000", "M+030"].map(label => {
    "<speakerLabel>{label}</speakerLabel>{positions("azimuth=0 elevation=0")}"
  })

  [summary] = outcome("00010001", blocks) else panic("there are no problems")
  expect summary.contains("from M+000 at") and summary.contains("to M+030 at")
}

test "the room ends at -1 too, and the cartesian flag may be a word" {
  expect outcome("00031001", [positions("X=-2 Y=0") + "<cartesian>true</cartesian>"])[1..]
    == ["1 warning: AB_00031001_00000001 has X -2, outside the room's -1 to 1"]
}

test "the blocks of other types are left out" {
  expect outcome("00040001", ["<order>0</order>"]) == [
    "HOA audio, which isn't checked",
    "1 warning: AC_00040001 is of type HOA, whose own rules aren't checked",
  ]
}

fn problem_with(values: Str) -> Text {
  outcome("00031001", [positions(values)])[1..].join("; ").replace("AB_00031001_00000001", "B")
}

test problem_with {
  "azimuth=-180 elevation=90 distance=0" => ""
  "azimuth=180.1 elevation=0"            => "1 error: B has azimuth 180.1, outside -180 to 180"
  "azimuth=-181 elevation=0"             => "1 error: B has azimuth -181, outside -180 to 180"
  "azimuth=0 elevation=-91"              => "1 error: B has elevation -91, outside -90 to 90"
  "azimuth=0 elevation=0 distance=-1"    => "1 error: B has distance -1, which is negative"
  "azimuth=NaN elevation=0"              => `1 error: the azimuth of B, "NaN", isn't a number`
  "azimuth=0"                            => "1 error: B has no elevation"
  ""                                     => "1 error: B has no position"
  "azimuth=0 azimuth=1"                  => "1 error: B gives its azimuth twice"
  "azimuth=0 Y=1"                        => "1 error: B mixes polar and Cartesian coordinates"
  "x=0"                                  => `1 error: B has the unknown coordinate "x"`
  "X=2 Y=0"                              => "1 warning: B has X 2, outside the room's -1 to 1; 1 warning: the coordinates of B don't match its cartesian flag"
}

test "a channel needs blocks, each with an ID of its own" {
  expect outcome("00031001", [])
    == ["object with no blocks", "1 error: AC_00031001 has no audioBlockFormat"]

  blocks = ["", "AB_1", "AB_00031002_0000000a", "AB_00031002_0000000A"].map(id => {
    "\n{define_block(id, inside: positions("azimuth=0 elevation=0"))}"
  })

  channel =
    document.read(file_of([define("AC_00031001", inside: blocks.join(""))]), :mix).definitions[0]
  expect listed(channel.problems) == [
    "2 error: a block of AC_00031001 has no audioBlockFormatID",
    "3 error: the ID AB_1 should have the form AB_xxxxxxxx_xxxxxxxx, in hexadecimal",
    "4 warning: AB_00031002_0000000A isn't numbered after its channel AC_00031001",
    "5 warning: AB_00031002_0000000A isn't numbered after its channel AC_00031001",
    "5 error: AB_00031002_0000000A is already defined on line 4",
  ]
}
