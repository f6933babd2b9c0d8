import ./fixtures { catalog_of, check, define, define_all, listed, timed_channel }

// Follows ATU_00000001 in a file that has these definitions and then two channels. Returns what it
// carries, and then the problems.
fn follow(definitions: [Str]) -> List<Text> {
  catalog = catalog_of(define_all(definitions) + [define("AC_00010001"), define("AC_00010002")])
  carried = channel_of(catalog, Key { kind: :track, id: "ATU_00000001" }).id catch cause {
    cause.describe()
  }

  [carried] + listed(problems(catalog))
}

const track = "ATU_00000001 AT_00010001_01"
const format = "AT_00010001_01 AS_00010001"
const stream = "AS_00010001 AC_00010001"

test "each way to reach a channel" {
  expect follow(["ATU_00000001 AC_00010002"]) == ["AC_00010002"]
  expect follow([track, format, stream]) == ["AC_00010001"]
  expect follow([track, format, "{stream} AT_00010001_01"]) == ["AC_00010001"]
  expect follow([track, "AT_00010001_01", "{stream} AT_00010001_01"]) == ["AC_00010001"]
  expect follow(["{track} AC_00010001", format, stream]) == ["AC_00010001"]
}

test "a missing link isn't guessed from the digits of the IDs" {
  expect follow([track, stream]) == ["AT_00010001_01 isn't defined"]
  expect follow([track, format]) == ["AS_00010001 isn't defined"]
  expect follow(["{track} AC_00010001"]) == ["AT_00010001_01 isn't defined"]
  expect follow(["ATU_00000001 AC_00010003"]) == ["AC_00010003 isn't defined"]
  expect follow([track, format, stream, "AS_00010001 AC_00010002"])
    == ["AS_00010001 has conflicting definitions"]
}

fn broken(line: Int, why: Str) -> List<Text> { [why, "{line} error: {why}"] }

test "a dead end or a fork is an error where it is" {
  expect follow(["ATU_00000001"]) == broken(1, "ATU_00000001 leads to no channel")
  expect follow([track, "AT_00010001_01", stream])
    == broken(2, "AT_00010001_01 leads to no stream format")
  expect follow([track, format, "AS_00010001"]) == broken(3, "AS_00010001 leads to no channel")
  expect follow(["{track} AC_00010002", format, stream])
    == broken(1, "ATU_00000001 leads to both AC_00010001 and AC_00010002")
  expect follow([track, format, stream, "AS_00010002 AC_00010002 AT_00010001_01"])
    == broken(2, "AT_00010001_01 leads to both AS_00010001 and AS_00010002")
}

test "a fork reads the same whichever branch comes first" {
  (one, two) = ("{stream} AT_00010001_01", "AS_00010002 AC_00010002 AT_00010001_01")
  expect follow([track, "AT_00010001_01", one, two]) == follow([track, "AT_00010001_01", two, one])
}

test "a stream that names a pack gets a warning" {
  coded = "AS_00010001 is a coded stream, whose channels aren't checked"
  expect follow([track, format, "AS_00010001 AP_00010002"]) == [coded, "3 warning: {coded}"]
  expect follow([track, format, "{stream} AP_00010002"])
    == ["AC_00010001", "3 warning: AS_00010001 should name a channel or a pack, and not both"]
}

test "a PCM stream that names only a pack is an error, and isn't taken for a coded one" {
  report = check([
    define("ATU_00000001 AT_00031001_01 AP_00031001"),
    define("AT_00031001_01 AS_00031001"),
    define("AS_00031001 AP_00031001", "formatLabel='0001' formatDefinition='PCM'"),
    define("AP_00031001 AC_00031001"),
    timed_channel("AC_00031001", "+"),
  ])
  expect listed(report.problems) == ["3 error: AS_00031001 leads to no channel"]
}

// One PCM track, with every reference that a writer may put on the way to its channel.
const pcm_route: List<(Text, Text)> = [
  ("ATU_00000001", "AT_00031001_01"),
  ("ATU_00000001", "AC_00031001"),
  ("ATU_00000001", "AP_00031001"),
  ("AT_00031001_01", "AS_00031001"),
  ("AS_00031001", "AT_00031001_01"),
  ("AS_00031001", "AC_00031001"),
  ("AS_00031001", "AP_00031001"),
]

test "whichever references a PCM track loses, it passes only if its channel is shown" {
  says_pcm = each("formatLabel='0001'", "formatDefinition='PCM'")
  kept = pcm_route.filter(_ => each(true, false))
  lines = ["ATU_00000001", "AT_00031001_01", "AS_00031001"].map(id => {
    targets = kept.filter(((owner, _)) => owner == id).map(((_, target)) => target)
    define("{id} {targets.join(" ")}", if id.starts_with("AS_") { says_pcm } else { "" })
  })

  rest = [define("AP_00031001 AC_00031001"), timed_channel("AC_00031001", "+")]
  report = check([lines.join("\n"), rest.join("\n")])
  expect report.exit_code() == 1 or report.tracks[0].channel == `AC_00031001 "ac_00031001"`
  if kept.size == pcm_route.size { expect report.exit_code() == 0 }
}
