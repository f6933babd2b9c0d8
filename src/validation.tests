import tasks
import ./drawn_mixes { AnyDefinition, Home, stereo_formats, stereo_users }
import ./fixtures { check, define, file_of, listed, printed, timed_channel }
import ./samples { example_common, example_mix }

// The definitions are added to a correct mix, from which some may be missing.
test "no definitions cause a panic, or leave a track unresolved without an error" (
  extra: List<AnyDefinition>,
  homes: [Home?; 8],
) {
  var housed = extra.map(definition => (definition.xml(), definition.home))
  for at, home in homes {
    if home is some(kept) { housed.push((stereo_formats[at].xml(), kept)) }
  }

  mix = housed.filter(((_, home)) => home is not :common).map(((xml, _)) => xml)
  common = housed.filter(((_, home)) => home is not :mix).map(((xml, _)) => xml)
  report = check(stereo_users.map(line => define(line)) + mix, common)
  for track in report.tracks {
    if track.channel.starts_with("unresolved") and not track.channel.contains("coded stream") {
      expect report.exit_code() == 1
    }
  }
}

// A correct mix, with one definition on each line and a second block on line 7.
fn moving_object() -> Text {
  file_of([
    define("APR_1001 ACO_1001", "end='9.0'"),
    define("ACO_1001 AO_1001"),
    define("AO_1001 AP_00031001 ATU_00000001", "duration='00:00:01.5'"),
    define("AP_00031001 AC_00031001"),
    define("ATU_00000001 AC_00031001 AP_00031001"),
    timed_channel("AC_00031001", "0.0+1.0 1.0+0.5"),
  ])
}

fn with_line(line: Str) -> Text {
  moving_object().replace("</audioFormatExtended>", "\n{line}</audioFormatExtended>")
}

// Each mix has one fault, which only one of the checks finds.
test "every check's error reaches the report and the exit code" {
  expect validate(moving_object(), none, none).problems.is_empty()

  (mix, error) = each(
    (with_line("<audioObject/>"), "8 error: this audioObject has no audioObjectID"),
    (moving_object().replace("01.5'", "01.5x'"), "3 error: the duration of AO_1001"),
    (with_line(define("ACO_1001 AO_1001")), "8 error: ACO_1001 is already defined"),
    (with_line(define("APR_1002 ACO_1002")), "8 error: APR_1002 refers to audioContent"),
    (with_line(define("AO_1002 AO_1002")), "8 error: circular nesting"),
    (with_line(define("APR_1002")), "8 error: APR_1002 has no contents"),
    (with_line(define("AS_00031001")), "8 error: AS_00031001 leads to no channel"),
    (with_line(define("AP_00011001 AC_00031001")), "8 error: AP_00011001 is of type"),
    (moving_object().replace("9.0", "1.0"), "3 error: AO_1001 ends 0.5 s after"),
    (moving_object().replace("'0.5'", "'0.6'"), "7 error: overrun of 0.1 s"),
    (moving_object().replace("duration='1.0'", "duration='0.9'"), "7 error: gap of 0.1 s"),
  )
  report = validate(mix, none, none)
  expect listed(report.problems).map(line => line.first_bytes(error.size)) == [error]
  expect report.exit_code() == 1
  expect printed(report).ends_with("\n1 track, 1 error, 0 warnings\n")
}

test "problems are in order of file, line and column" {
  common = file_of([define("AP_00010001 AC_00010001")])
  mix = file_of(["", define("AO_1001 AP_00010001 AP_00010002") + "<note/>"])
  expect validate(mix, common.bytes, none).problems.map(problem => problem.message.words().first())
    == ["the", "AO_1001", "note", "AP_00010001"]
}

test "only a missing common ID suggests the common file" {
  expect check([define("AO_1001 AP_00010002")]).needs_common_file
  expect not check([define("AO_1001 AP_00011002")]).needs_common_file
}

test "a common definition's own error counts only if the mix uses it" {
  common = file_of([timed_channel("AC_00031002", "+1.5x")])
  expect validate(moving_object(), common.bytes, none).problems.is_empty()

  report = validate(with_line(define("AP_00031002 AC_00031002")), common.bytes, none)
  expect report.problems.map(problem => (problem.at.source, problem.severity))
    == [(:common, :error)]
}

test "damaged input doesn't crash or hang the program" (position: u16, new_byte: u8?) {
  var input = copy example_mix
  index = Int(position) % input.size
  if new_byte is some(byte) { input[index] = byte } else { input.truncate(index) }
  _ = tasks.isolated(
    limits: tasks.Limits { cpu: :total(5s), memory: 1 << 28 },
    () => printed(validate(input, example_common, none)).size,
  )
}
