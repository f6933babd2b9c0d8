// Ready-made mixes and definitions. They have readable names where tests compare a whole report.
import ./fixtures {
  block_id, check, define, define_block, file_of, positions, spare_track, timed, timed_channel,
}
import ./report { FileNames }

pub const example_mix: [u8] = embed "../examples/mix.xml"
pub const example_common: [u8] = embed "../examples/common.xml"

// Gives a definition a name in place of its ID in lower case.
pub fn named(name: Str, definition: Str) -> Text {
  id = definition.split('\'').get(1) else panic("a definition's first attribute is its ID")
  definition.replace(id.lower_ascii(), name)
}

// A channel with one block, which has no times.
pub fn still_channel(digits: Str, name: Str, azimuth: Int, label: Str = "") -> Text {
  inside = "{label}{positions("azimuth={azimuth} elevation=0")}"
  named(name, define("AC_{digits}", inside: define_block(block_id(digits, 1), inside: inside)))
}

pub fn stereo() -> List<Text> {
  [
    named("Stereo", define("AP_00010002 AC_00010001 AC_00010002")),
    still_channel("00010001", "FrontLeft", 30, "<speakerLabel>M+030</speakerLabel>"),
    named("FrontLeft", define("AS_00010001 AC_00010001 AT_00010001_01")),
    named("FrontLeft", define("AT_00010001_01 AS_00010001")),
    still_channel("00010002", "FrontRight", -30, "<speakerLabel>M-030</speakerLabel>"),
    named("FrontRight", define("AS_00010002 AC_00010002 AT_00010002_01")),
    named("FrontRight", define("AT_00010002_01 AS_00010002")),
  ]
}

pub fn front_centre() -> Text {
  still_channel("00010003", "FrontCentre", 0, "<speakerLabel>M+000</speakerLabel>")
}

pub table Sound | digits: Str | title: Str | azimuth: Int {
  bee           | "00031001"  | "Bee"      | 30
  car           | "00031002"  | "Car"      | -90
  owl           | "00031003"  | "Owl"      | 110
}

// A pack and a channel for each sound.
pub fn formats(sounds: [Sound]) -> List<Text> {
  sounds.flat_map(sound => [
    named(sound.title, define("AP_{sound.digits} AC_{sound.digits}")),
    still_channel(sound.digits, sound.title, sound.azimuth),
  ])
}

// The bee's channel, as it flies from left to right. Each of its two blocks is given as a number
// and a time, and has a line to itself.
pub fn flying_bee(first: (Int, Str), second: (Int, Str)) -> Text {
  blocks = [(first, 30), (second, -30)].map((((number, time), azimuth)) => {
    inside = positions("azimuth={azimuth} elevation=0")
    define_block(block_id("00031001", number), timed("rtime", time), inside)
  })

  named("Bee", define("AC_00031001", inside: "\n{blocks.join("\n")}\n"))
}

// A mix on one line that passes, and has each kind of element that the reader passes over.
pub fn mix_with_extras() -> Text {
  hoa_block = "<audioBlockFormat><order></order></audioBlockFormat>"
  lines = [
    define(
      "AO_1001 AP_00031001 ATU_00000000",
      inside: "<audioObjectInteraction><a></a></audioObjectInteraction>",
    ),
    define("AP_00031001 AC_00031001"),
    timed_channel("AC_00031001", "+").replace("</audioBlockF", "<gain>1</gain></audioBlockF"),
    define("AC_00041001", inside: hoa_block),
    "<tagList><tagGroup></tagGroup></tagList><note></note>",
    spare_track(),
  ]
  "<a><b></b>{file_of([lines.join("")])}<c></c></a>"
}

// The exit code and the report. Each file's definitions begin on line 2.
pub fn outcome(mix: List<Text>, common: List<Text>? = none, rows: [Text]? = none) -> (u8, Text) {
  found = check([""] + mix, common.map(lines => [""] + lines), rows)
  names = FileNames { mix: "mix.xml", common: "common.xml", tracks: "chna.txt" }
  (found.exit_code(), found.text(names, is_brief: false))
}
