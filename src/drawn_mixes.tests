// The types from which tests draw mixes, correct or not, that are split between the two files.
import ./fixtures { define, timed, timed_channel }

// The IDs are few, so that definitions often meet, clash and form circles.
pub type Number = Int where 1 <= it <= 2
pub type Numbers = List<Number> where it.size <= 2
pub type Home = mix | common | both

fn ids(pattern: Str, numbers: [Number]) -> Text {
  numbers.map(number => pattern.replace("#", "{number}")).join(" ")
}

pub type Format =
  | channel(Number, has_block: Bool)
  | pack(Number, channels: Numbers, packs: Numbers)
  | stream(Number, channels: Numbers, track_formats: Numbers)
  | track_format(Number, streams: Numbers)

pub fn Format.xml(self) -> Text {
  match self {
    :channel(n, has_block) => timed_channel("AC_0001000{n}", if has_block { "+" } else { "" })
    :pack(n, channels, inner) =>
      define("AP_0001000{n} {ids("AC_0001000#", channels)} {ids("AP_0001000#", inner)}")
    :stream(n, channels, formats) =>
      define("AS_0001000{n} {ids("AC_0001000#", channels)} {ids("AT_0001000#_01", formats)}")
    :track_format(n, streams) => define("AT_0001000{n}_01 {ids("AS_0001000#", streams)}")
  }
}

// A correct stereo pack. Its second track format is linked only from the stream's end.
pub const stereo_formats: List<Format> = [
  :pack(1, [1], [2]),
  :pack(2, [2], []),
  :channel(1, true),
  :channel(2, true),
  :stream(1, [1], []),
  :stream(2, [2], [2]),
  :track_format(1, [1]),
  :track_format(2, []),
]

pub const stereo_users: List<Text> = [
  "APR_1001 ACO_1001",
  "ACO_1001 AO_1001",
  "AO_1001 AP_00010001 ATU_00000001 ATU_00000002",
  "ATU_00000001 AT_00010001_01 AP_00010001",
  "ATU_00000002 AT_00010002_01 AP_00010002",
]

// Any definition, with any references, even those that its kind can't have.
pub table Level | id_pattern: Str {
  programme     | "APR_100#"
  content       | "ACO_100#"
  object        | "AO_100#"
  pack          | "AP_0001000#"
  channel       | "AC_0001000#"
  stream        | "AS_0001000#"
  track_format  | "AT_0001000#_01"
  track         | "ATU_0000000#"
}

pub type Time = none_given | short | long | unreadable

pub data AnyDefinition {
  id: (Level, Number),
  targets: List<(Level, Number)>,
  time: Time,
  home: Home,
}

pub fn AnyDefinition.xml(self) -> Text {
  words = ([@id] + @targets).map(((level, number)) => ids(level.id_pattern, [number]))
  time = match @time {
    :none_given => "+"
    :short => "0.0+1.0"
    :long => "1.0+2.0"
    :unreadable => "x+1.0"
  }

  if @id.0 is :channel {
    timed_channel(words[0], time)
  } else {
    define(words.join(" "), timed("start", time))
  }
}
