// Generated mixes, run through every check.
import tasks
import ./fixtures {
  check, define, file_of, listed, spare_track, timed, timed_channel, timed_object,
}
import ./problem { Location, Severity, Source }

// The IDs are few, so that definitions often meet, clash and form circles.
type Number = Int where 1 <= it <= 2
type Numbers = List<Number> where it.size <= 2
type Home = mix | common | both

fn ids(pattern: Str, numbers: [Number]) -> Text {
  numbers.map(number => pattern.replace("#", "{number}")).join(" ")
}

type Format =
  | channel(Number, has_block: Bool)
  | pack(Number, channels: Numbers, packs: Numbers)
  | stream(Number, channels: Numbers, track_formats: Numbers)
  | track_format(Number, streams: Numbers)

fn Format.xml(self) -> Text {
  match self {
    :channel(n, has_block) => timed_channel("AC_0001000{n}", if has_block { "+" } else { "" })
    :pack(n, channels, inner) =>
      define("AP_0001000{n} {ids("AC_0001000#", channels)} {ids("AP_0001000#", inner)}")
    :stream(n, channels, formats) =>
      define("AS_0001000{n} {ids("AC_0001000#", channels)} {ids("AT_0001000#_01", formats)}")
    :track_format(n, streams) => define("AT_0001000{n}_01 {ids("AS_0001000#", streams)}")
  }
}

// A correct stereo pack. Its second track format is linked only from the stream's end.
const stereo: List<Format> = [
  :pack(1, [1], [2]),
  :pack(2, [2], []),
  :channel(1, true),
  :channel(2, true),
  :stream(1, [1], []),
  :stream(2, [2], [2]),
  :track_format(1, [1]),
  :track_format(2, []),
]

const stereo_users: List<Text> = [
  "APR_1001 ACO_1001",
  "ACO_1001 AO_1001",
  "AO_1001 AP_00010001 ATU_00000001 ATU_00000002",
  "ATU_00000001 AT_00010001_01 AP_00010001",
  "ATU_00000002 AT_00010002_01 AP_00010002",
]

// Validates the formats where they're placed, and then with all of them in the mix.
fn split_and_local(formats: [(Format, Home)]) -> (Report, Report) {
  users = stereo_users.map(line => define(line))
  mix = formats.filter(((_, home)) => home is not :common).map(((format, _)) => format.xml())
  common = formats.filter(((_, home)) => home is not :mix).map(((format, _)) => format.xml())
  all = formats.map(((format, _)) => format.xml())
  (check(users + mix, common), check(all + users))
}

test "a correct mix passes wherever its formats are" (homes: [Home; 8]) {
  (split, local) = split_and_local(List.filled_by(8, at => (stereo[at], homes[at])))
  expect split == local and split.problems.is_empty()
  expect split.tracks.map(track => track.channel)
    == [`AC_00010001 "ac_00010001"`, `AC_00010002 "ac_00010002"`]
}

test "tracks carry the same wherever their formats are, even broken ones" (
  homes: [Home?; 8],
  extra: List<(Format, Home)>,
) {
  var formats = copy extra
  for at, home in homes {
    if home is some(kept) { formats.push((stereo[at], kept)) }
  }

  (split, local) = split_and_local(formats)
  expect split.tracks == local.tracks
  if split.tracks.any(track => track.channel.starts_with("unresolved")) {
    expect split.exit_code() == 1
  }
}

// Any definition, with any references, even those that its kind can't have.
table Level    | id_pattern: Str {
  programme    | "APR_100#"
  content      | "ACO_100#"
  object       | "AO_100#"
  pack         | "AP_0001000#"
  channel      | "AC_0001000#"
  stream       | "AS_0001000#"
  track_format | "AT_0001000#_01"
  track        | "ATU_0000000#"
}

type Time = none_given | short | long | unreadable
data AnyDefinition { id: (Level, Number), targets: List<(Level, Number)>, time: Time, home: Home }

fn AnyDefinition.xml(self) -> Text {
  words = ([@id] + @targets).map(((level, number)) => ids(level.id_pattern, [number]))
  time = match @time {
    :none_given => "+"
    :short => "0.0+1.0"
    :long => "1.0+2.0"
    :unreadable => "x+1.0"
  }

  if @id.0 is :channel {
    timed_channel(words[0], time)
  } else {
    define(words.join(" "), timed("start", time))
  }
}

// The definitions are added to a correct mix, from which some may be missing.
test "no definitions cause a panic, or leave a track unresolved without an error" (
  extra: List<AnyDefinition>,
  homes: [Home?; 8],
) {
  var housed = extra.map(definition => (definition.xml(), definition.home))
  for at, home in homes {
    if home is some(kept) { housed.push((stereo[at].xml(), kept)) }
  }

  mix = housed.filter(((_, home)) => home is not :common).map(((xml, _)) => xml)
  common = housed.filter(((_, home)) => home is not :mix).map(((xml, _)) => xml)
  report = check(stereo_users.map(line => define(line)) + mix, common)
  for track in report.tracks {
    if track.channel.starts_with("unresolved") and not track.channel.contains("coded stream") {
      expect report.exit_code() == 1
    }
  }
}

test "each problem is printed on a line of its own, with its place" (problems: List<Problem>) {
  text = Report { problems }.text("mix", "common", "tracks")
  lines = text.lines()
  expect lines.size == problems.size + 1
  for number, Problem { at, severity, message, .. } in problems {
    place = "{at.source.name}:{at.line}:{at.column}"
    expect lines[number] == "{place}: {severity.name}: {printf.replace_control_chars(message)}"
  }
}

// A correct mix, with one definition on each line and a second block on line 7.
fn moving_object() -> Text {
  file_of([
    define("APR_1001 ACO_1001", "end='9.0'"),
    define("ACO_1001 AO_1001"),
    define("AO_1001 AP_00031001 ATU_00000001", "duration='00:00:01.5'"),
    define("AP_00031001 AC_00031001"),
    define("ATU_00000001 AC_00031001 AP_00031001"),
    timed_channel("AC_00031001", "0.0+1.0 1.0+0.5"),
  ])
}

fn with_line(line: Str) -> Text {
  moving_object().replace("</audioFormatExtended>", "\n{line}</audioFormatExtended>")
}

// Each mix has one fault, which only one of the checks finds.
test "every check's error reaches the report and the exit code" {
  expect validate(moving_object(), none).problems.is_empty()

  (mix, error) = each(
    (with_line("<audioObject/>"), "8 error: this audioObject has no audioObjectID"),
    (moving_object().replace("01.5'", "01.5x'"), "3 error: the duration of AO_1001"),
    (with_line(define("ACO_1001 AO_1001")), "8 error: ACO_1001 is already defined"),
    (with_line(define("APR_1002 ACO_1002")), "8 error: APR_1002 refers to audioContent"),
    (with_line(define("AO_1002 AO_1002")), "8 error: circular nesting"),
    (with_line(define("APR_1002")), "8 error: APR_1002 has no contents"),
    (with_line(define("AS_00031001")), "8 error: AS_00031001 leads to no channel"),
    (with_line(define("AP_00011001 AC_00031001")), "8 error: AP_00011001 is of type"),
    (moving_object().replace("9.0", "1.0"), "3 error: AO_1001 ends 0.5 s after"),
    (moving_object().replace("'0.5'", "'0.6'"), "7 error: overrun of 0.1 s"),
    (moving_object().replace("duration='1.0'", "duration='0.9'"), "7 error: gap of 0.1 s"),
  )
  report = validate(mix, none)
  expect listed(report.problems).map(line => line.first_bytes(error.size)) == [error]
  expect report.exit_code() == 1
  expect report.text("mix", "").ends_with("\n1 track, 1 error, 0 warnings\n")
}

test "problems are in order of file, line and column" {
  common = file_of([define("AP_00010001 AC_00010001")])
  mix = file_of(["", define("AO_1001 AP_00010001 AP_00010002") + "<note/>"])
  expect validate(mix, common.bytes).problems.map(problem => problem.message.words().first())
    == ["the", "AO_1001", "note", "AP_00010001"]
}

test "only a missing common ID suggests the common file" {
  expect check([define("AO_1001 AP_00010002")]).needs_common_file
  expect not check([define("AO_1001 AP_00011002")]).needs_common_file
}

test "a common definition's own error counts only if the mix uses it" {
  common = file_of([timed_channel("AC_00031002", "+1.5x")])
  expect validate(moving_object(), common.bytes).problems.is_empty()

  report = validate(with_line(define("AP_00031002 AC_00031002")), common.bytes)
  expect report.problems.map(problem => (problem.at.source, problem.severity))
    == [(:common, :error)]
}

// The model counts time in whole twelfths of a second.
type Twelfths = Int where 0 <= it <= 8
type Notation = decimal_if_exact | samples | short
data ModelBlock { shift: Int?, length: Twelfths, notation: Notation } where (shift else 0) is -2..=2
type ModelBlocks = List<ModelBlock> where 1 <= it.size <= 9

fn written(twelfths: Int, notation: Notation) -> Text {
  whole = "00:00:{(twelfths / 12).zero_pad(2)}"
  match notation {
    :decimal_if_exact if twelfths % 3 == 0 => "{whole}.{(twelfths % 12 / 3 * 25).zero_pad(2)}000"
    :decimal_if_exact | :samples => "{whole}.{twelfths % 12 * 4000}S48000"
    :short => "{twelfths * 3675}S44100"
  }
}

// A size such as "0.25" or "4000/48000".
fn in_twelfths(size: Str) -> Int? {
  (count, rate) = size.cut('/')
  value = (try count.to_float()) * 12.0 / (try (rate else "1").to_float())
  if value == value.round() { value.to_int() } else { none }
}

test "timing errors match a model in whole numbers" (blocks: ModelBlocks, slack: Twelfths) {
  var times = List<Text>(), ends = List<Int>(), expected = List<(Int, Text, Int)>(), start = 0
  for block in blocks {
    start = max(start, (ends.last() else 0) + (block.shift else 0))
    if ends.max() is some(latest) and latest != start {
      expected.push(
        (ends.size + 1, if start > latest { "gap" } else { "overlap" }, (start - latest).abs())
      )
    }

    times.push("{written(start, block.notation)}+{written(block.length, :samples)}")
    ends.push(start + block.length)
  }

  length = max(ends[ends.size - 1] + slack - 4, 0)
  if ends.find_where(end => end > length) is some(at) {
    expected.push((at + 1, "overrun", ends[at] - length))
  }

  report = check([
    timed_channel("AC_00031001", times.join(" ")),
    define("AP_00031001 AC_00031001"),
    timed_object("AO_1001 AP_00031001 ATU_00000000", "7.0+{written(length, :short)}"),
    spare_track(),
  ])
  var found = List<(Int, Text, Int)>()
  for problem in report.problems.filter(each_one => each_one.severity is :error) {
    words = problem.message.words().list()
    found.push((problem.at.line, words[0], try in_twelfths(words[2])))
  }

  expect found.sorted() == expected.sorted()
  expect report.exit_code() == if expected.is_empty() { 0 } else { 1 }
}

// Four objects, each with one block. An object may be in any earlier one, and in either programme.
data ModelObject {
  start: Twelfths?,
  duration: Twelfths?,
  block_end: Twelfths,
  is_in_object: [Bool; 3],
  is_in_programme: [Bool; 2],
}

// A tick is 10^-places seconds.
fn in_ticks(ticks: Int?, places: Size) -> Text { "{(ticks else return "") }S1{"0".repeat(places)}" }

fn nested_mix(objects: [ModelObject], programmes: [Twelfths?], places: Size) -> Text {
  var lines = List<Text>()
  for n, object in objects {
    inner = List
      .filled_by(objects.size, other => other)
      .filter(other => other > n and objects[other].is_in_object[n])
    time = "{in_ticks(object.start, places)}+{in_ticks(object.duration, places)}"
    nested = inner.map(other => "AO_100{other}").join(" ")
    lines.push(timed_object("AO_100{n} AP_0003100{n} ATU_00000000 {nested}", time))
    lines.push(timed_channel("AC_0003100{n}", "0.0+{in_ticks(object.block_end, places)}"))
    lines.push(define("AP_0003100{n} AC_0003100{n}"))
  }

  for n, length in programmes {
    held = List
      .filled_by(objects.size, other => other)
      .filter(other => objects[other].is_in_programme[n])
    if held.is_empty() { continue }
    lines.push(define("ACO_100{n} {held.map(other => "AO_100{other}").join(" ")}"))
    end = if length is some(ticks) { "end='{in_ticks(ticks + 3, places)}'" } else { "" }
    lines.push(define("APR_100{n} ACO_100{n}", "start='{in_ticks(3, places)}' {end}"))
  }

  file_of(lines + [spare_track()])
}

// Each finding as its line, its severity, its kind and its size in ticks.
fn nested_model(objects: [ModelObject], programmes: [Twelfths?]) -> List<Text> {
  var found = List<Text>(), ends = List<Int?>()
  for n, object in objects {
    (line, start) = (3 * n + 1, object.start else 0)
    var limits = List<Int>()
    for outer in 0..n {
      if not object.is_in_object[outer] { continue }
      early = (objects[outer].start else 0) - start
      if early > 0 { found.push("{line} error starts {early}") }
      if ends[outer] is some(end) { limits.push(end) }
    }

    for outer, length in programmes {
      if object.is_in_programme[outer] and length is some(end) { limits.push(end) }
    }

    late = start + (object.duration else 0) - (limits.min() else 99)
    verb = if object.duration is none { "starts" } else { "ends" }
    if late > 0 { found.push("{line} error {verb} {late}") }

    ends.push(if object.duration is some(duration) { start + duration } else { limits.min() })
    length = (ends[n] else continue) - start
    excess = object.block_end - length
    if length >= 0 and excess > 0 { found.push("{line + 1} error overrun {excess}") }
    if excess < 0 { found.push("{line + 1} warning gap {-excess}") }
  }

  found
}

test "nested objects match a model, however small the times are" (
  objects: [ModelObject; 4],
  programmes: [Twelfths?; 2],
  is_tiny: Bool,
) {
  places = if is_tiny { 30 } else { 2 }
  var found = List<Text>()
  for problem in validate(nested_mix(objects, programmes, places), none).problems {
    if problem.message.contains("isn't in any") { continue }
    words = problem.message.words().list()
    kind = if words[0].starts_with("AO_") { words[1] } else { words[0] }
    ticks = try (try words[2].strip_prefix("0.")).pad_end(places, '0').to_int()
    found.push("{problem.at.line} {problem.severity.name} {kind} {ticks}")
  }

  expect found.sorted() == nested_model(objects, programmes).sorted()
}

const example_mix: [u8] = embed "../examples/mix.xml"
const example_common: [u8] = embed "../examples/common.xml"

test "whichever reference is misspelled, there's an error at its place" {
  var lines = example_mix.utf8_lossy().lines().map(line => "{line}")
  at = each(0..60)
  if at >= lines.size or not lines[at].contains("Ref>") { return }

  lines[at] = lines[at].replace("</", "9</")
  expect validate(lines.join("\n"), example_common).problems.any(problem => {
    (problem.at.line, problem.at.column) == (at + 1, 5)
      and problem.severity is :error
      and problem.message.ends_with("9, which isn't defined")
  })
}

test "damaged input doesn't crash or hang the program" (position: u16, new_byte: u8?) {
  var input = copy example_mix
  index = Int(position) % input.size
  if new_byte is some(byte) { input[index] = byte } else { input.truncate(index) }
  _ = tasks.isolated(
    limits: tasks.Limits { cpu: :total(5s), memory: 1 << 28 },
    () => validate(input, example_common).text("mix", "common").size,
  )
}

test "a PCM stream that names only a pack is an error, and isn't taken for a coded one" {
  report = check([
    define("ATU_00000001 AT_00031001_01 AP_00031001"),
    define("AT_00031001_01 AS_00031001"),
    define("AS_00031001 AP_00031001", "formatLabel='0001' formatDefinition='PCM'"),
    define("AP_00031001 AC_00031001"),
    timed_channel("AC_00031001", "+"),
  ])
  expect listed(report.problems) == ["3 error: AS_00031001 leads to no channel"]
}

// One PCM track, with every reference that a writer may put on the way to its channel.
const pcm_route: List<(Text, Text)> = [
  ("ATU_00000001", "AT_00031001_01"),
  ("ATU_00000001", "AC_00031001"),
  ("ATU_00000001", "AP_00031001"),
  ("AT_00031001_01", "AS_00031001"),
  ("AS_00031001", "AT_00031001_01"),
  ("AS_00031001", "AC_00031001"),
  ("AS_00031001", "AP_00031001"),
]

test "whichever references a PCM track loses, it passes only if its channel is shown" {
  format = each("formatLabel='0001'", "formatDefinition='PCM'")
  kept = pcm_route.filter(_ => each(true, false))
  lines = ["ATU_00000001", "AT_00031001_01", "AS_00031001"].map(id => {
    targets = kept.filter(((owner, _)) => owner == id).map(((_, target)) => target)
    define("{id} {targets.join(" ")}", if id.starts_with("AS_") { format } else { "" })
  })

  rest = [define("AP_00031001 AC_00031001"), timed_channel("AC_00031001", "+")]
  report = check([lines.join("\n"), rest.join("\n")])
  expect report.exit_code() == 1 or report.tracks[0].channel == `AC_00031001 "ac_00031001"`
  if kept.size == pcm_route.size { expect report.exit_code() == 0 }
}

// A mix on one line that passes, and has each kind of element that the reader passes over.
fn mix_with_extras() -> Text {
  hoa_block = "<audioBlockFormat><order></order></audioBlockFormat>"
  lines = [
    define(
      "AO_1001 AP_00031001 ATU_00000000",
      inside: "<audioObjectInteraction><a></a></audioObjectInteraction>",
    ),
    define("AP_00031001 AC_00031001"),
    timed_channel("AC_00031001", "+").replace("</audioBlockF", "<gain>1</gain></audioBlockF"),
    define("AC_00041001", inside: hoa_block),
    "<tagList><tagGroup></tagGroup></tagList><note></note>",
    spare_track(),
  ]
  "<a><b></b>{file_of([lines.join("")])}<c></c></a>"
}

// The element has no ID, so it's an error wherever it's read, too.
test "wherever a definition or a block is put, it isn't passed over in silence" {
  mix = mix_with_extras()
  expect validate(mix, none).exit_code() == 0

  tag_starts = List.filled_by(mix.size, at => at).filter(at => at > 0 and mix[at] == '<')
  at = each(tag_starts)
  element = each(
    "audioProgramme",
    "audioContent",
    "audioObject",
    "audioPackFormat",
    "audioChannelFormat",
    "audioStreamFormat",
    "audioTrackFormat",
    "audioTrackUID",
    "audioBlockFormat",
  )

  // The blocks of a type that isn't covered aren't read, and its channel has a warning for that.
  in_hoa = mix[..at].ends_with("'0004' >") or mix[..at].ends_with("</order></audioBlockFormat>")
  if element == "audioBlockFormat" and in_hoa { return }

  expect validate("{mix[..at]}<{element}/>{mix[at..]}", none).problems
    .any(problem => { problem.severity is :error and problem.at.column == at + 1 })
}

fn errors_in(report: Report) -> List<Problem> {
  report.problems.filter(problem => problem.severity is :error)
}

test "wherever a fault is put, it gets the same errors in a common file that the mix repeats" {
  correct = mix_with_extras()
  tag_starts = List.filled_by(correct.size, at => at).filter(at => at > 0 and correct[at] == '<')
  at = each(tag_starts)
  fault = each(
    "<audioBlockFormat/>",
    "<group>{define("AO_1009")}</group>",
    "<audioChannelFormatIdRef>AC_00031001</audioChannelFormatIdRef>",
    "<position coordinate='azimuth' bound='max'>181</position>",
    define("AP_00031001 AC_00031001"),
  )

  faulty = "{correct[..at]}{fault}{correct[at..]}"
  (own, common) = (errors_in(validate(faulty, none)), errors_in(validate(correct, faulty.bytes)))

  // A block that's directly in a channel is read, so that the mix no longer repeats that channel.
  if own.any(error => error.message.ends_with("has no audioBlockFormatID")) {
    expect common[0].message.ends_with("is differently defined on line 1 of the common definitions")
  } else {
    expect common
      == own.map(error => Problem { ..error, at: Location { ..error.at, source: :common } })
  }
}

// The model knows which problems are alike from how it made them. Only `id` and `second` don't
// count.
type Digit = Int where 1 <= it <= 3
data ModelProblem { source: Source, severity: Severity, size: Digit, id: Digit, second: Digit }

fn ModelProblem.message(self) -> Text {
  "gap of 0.{@size} s: AO_100{@id} ends at 00:00:0{@second}.00000, and no later"
}

fn ModelProblem.is_like(self, other: ModelProblem) -> Bool {
  @source == other.source and @severity == other.severity and @size == other.size
}

test "a brief report matches a model, and has the same totals" (drawn: List<ModelProblem>) {
  var problems = List<Problem>(), expected = List<Text>()
  for line, one in drawn {
    at = Location { source: one.source, line, column: 1 }
    problems.push(Problem { at, severity: one.severity, message: one.message() })
    if drawn[..line].any(other => one.is_like(other)) { continue }

    others = drawn[line + 1..].count(other => one.is_like(other))
    count = if others == 0 { "" } else { " (and {others} more like it)" }
    expected.push("{one.source.name}:{line}:1: {one.severity.name}: {one.message()}{count}")
  }

  found = Report { problems }
  expected.push(found.text("mix", "common", "tracks").lines()[drawn.size])
  expect found.text("mix", "common", "tracks", is_brief: true) == "{expected.join("\n")}\n"
}

test "--brief prints each missing reference and circle as the full report does" (
  drawn: List<AnyDefinition>,
) {
  mix = drawn.filter(one => one.home is not :common).map(one => one.xml())
  common = drawn.filter(one => one.home is not :mix).map(one => one.xml())
  rows = [1, 2].map(n => "{n} ATU_0000000{n} AC_0001000{n} AP_0001000{n}")
  found = check(mix, common, rows)

  brief = found.text("mix", "common", "tracks", is_brief: true)
  for line in found.text("mix", "common", "tracks").lines() {
    if [" refers to ", "empty reference", "circular nesting"].any(words => line.contains(words)) {
      expect brief.contains("\n{line}\n")
    }
  }
}
