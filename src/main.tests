// These tests run the real main on a simulated machine.
import server/scenarios { CommandResult, run_command, start_command, write_file }
import ./fixtures { define, file_of, spare_track, timed_channel }
import ./samples { example_common, example_mix }

const example_report: [u8] = embed "../examples/mix.txt"
const garden_mix: [u8] = embed "../examples/garden.xml"
const garden_table: [u8] = embed "../examples/chna.txt"
const garden_report: [u8] = embed "../examples/garden.txt"

fn with_tool(scene: fn()) { scenarios.run(main, autostart: false, scene) }

test "the example passes" with scenarios {
  with_tool(() => {
    write_file("mix.xml", example_mix)
    write_file("common.xml", example_common)
    expect run_command("mix.xml --common common.xml")
      == CommandResult { stdout: example_report.utf8_lossy() }
  })
}

test "the example with a track table passes" with scenarios {
  with_tool(() => {
    write_file("garden.xml", garden_mix)
    write_file("common.xml", example_common)
    write_file("chna.txt", garden_table)
    expect run_command("garden.xml --common common.xml --tracks chna.txt")
      == CommandResult { stdout: garden_report.utf8_lossy() }
  })
}

test "problems are listed in order, and an error gives exit code 1" with scenarios {
  with_tool(() => {
    write_file("mix.xml", file_of([define("APR_1001 ACO_1001"), "<note/>", spare_track()]))
    expect run_command("mix.xml") == CommandResult {
      exit_code: 1,
      stdout: """
        ATU_000000FF
          channel    AC_000110FF "ac_000110ff"
          carries    loudspeaker: azimuth 0, elevation 0, distance 1
          pack       AP_000110FF "ap_000110ff"

        mix.xml:1:97: error: APR_1001 refers to audioContent ACO_1001, which isn't defined
        mix.xml:2:1: warning: note isn't an ADM element, and is ignored
        1 track, 1 error, 1 warning

        """,
    }
  })
}

test "warnings alone give exit code 0" with scenarios {
  with_tool(() => {
    expect run_command("-", input: file_of(["<note/>", spare_track()])).exit_code == 0
  })
}

test "a name can't add a line to the report" with scenarios {
  object = define("AO_1001 ATU_00000001").replace("ao_1001", "a&#10;0 errors")
  with_tool(() => {
    expect run_command("-", input: file_of([object])).stdout
      .contains("  object     AO_1001 \"a\u{fffd}0 errors\"\n")
  })
}

test "common definitions come from a second file, which errors in them name" with scenarios {
  with_tool(() => {
    write_file("mix.xml", file_of([define("ATU_00000001 AT_00010001_01")]))
    write_file("common.xml", file_of([define("AT_00010001_01 AS_00010001")]))
    expect run_command("mix.xml").stdout.contains("give their file with --common")

    out = run_command("mix.xml --common common.xml").stdout
    expect out.contains("\ncommon.xml:1:115: error: AT_00010001_01 refers to audioStreamFormat")
    expect not out.contains("--common")

    write_file("common.xml", "<a>")
    expect run_command("mix.xml -c common.xml").stdout.starts_with("common.xml:1:4: error: ")
    expect run_command("mix.xml -c none.xml").exit_code == 2
  })
}

test "broken XML is an error with a location" with scenarios {
  with_tool(() => {
    result = run_command("-", input: "<a>\n  <b c>")
    expect result.exit_code == 1 and result.stdout.starts_with("-:2:7: error: expected =\n")
  })
}

test "a broken common file is the only problem, even with a bad row" with scenarios {
  unclosed = define("AP_00031001 AC_00031001").replace("</audioPackFormat>", "")
  with_tool(() => {
    write_file("mix.xml", file_of([define("AO_1001 AP_00010002 ATU_00000001 ATU_00000002")]))
    write_file("common.xml", file_of(["", unclosed, ""]))
    write_file("chna.txt", "not a row\n")
    expect run_command("mix.xml -c common.xml -t chna.txt -b") == CommandResult {
      exit_code: 1,
      stdout: """
        common.xml:3:1: error: expected </audioPackFormat>, to close the one on line 2
        0 tracks, 1 error, 0 warnings

        """,
    }
  })
}

test "a file that can't be read, or a wrong command line, gives exit code 2" with scenarios {
  with_tool(() => {
    expect run_command("x")
      == CommandResult { exit_code: 2, stderr: "admcheck: \"x\": no such file or folder\n" }
    expect run_command("").exit_code == 2
    expect run_command("--help").stdout.contains("usage")
  })
}

test "a reader that goes away ends the tool with 141" with scenarios {
  with_tool(() => {
    write_file("mix.xml", file_of([]))
    process = start_command("mix.xml")
    process.close_output()
    expect process.wait_for_exit(1m) == 141
  })
}

// A correct mix with one track. Its object is on line 4, and its block on line 8.
const bee = """
  <audioFormatExtended>
  <audioProgramme audioProgrammeID="APR_1001" audioProgrammeName="Film" start="00:00:00.00000" end="00:00:04.00000"><audioContentIDRef>ACO_1001</audioContentIDRef></audioProgramme>
  <audioContent audioContentID="ACO_1001" audioContentName="Effects"><audioObjectIDRef>AO_1001</audioObjectIDRef></audioContent>
  <audioObject audioObjectID="AO_1001" audioObjectName="Bee" start="00:00:00.00000" duration="00:00:04.00000"><audioPackFormatIDRef>AP_00031001</audioPackFormatIDRef><audioTrackUIDRef>ATU_00000001</audioTrackUIDRef></audioObject>
  <audioTrackUID UID="ATU_00000001"><audioChannelFormatIDRef>AC_00031001</audioChannelFormatIDRef><audioPackFormatIDRef>AP_00031001</audioPackFormatIDRef></audioTrackUID>
  <audioPackFormat audioPackFormatID="AP_00031001" audioPackFormatName="Bee" typeDefinition="Objects"><audioChannelFormatIDRef>AC_00031001</audioChannelFormatIDRef></audioPackFormat>
  <audioChannelFormat audioChannelFormatID="AC_00031001" audioChannelFormatName="Bee" typeDefinition="Objects">
  <audioBlockFormat audioBlockFormatID="AB_00031001_00000001" rtime="00:00:00.00000" duration="00:00:04.00000"><position coordinate="azimuth">30</position><position coordinate="elevation">0</position></audioBlockFormat>
  </audioChannelFormat>
  </audioFormatExtended>
  """

const bee_track = """
  ATU_00000001
    channel    AC_00031001 "Bee"
    carries    object: azimuth 30, elevation 0, distance 1
    pack       AP_00031001 "Bee"
    object     AO_1001 "Bee"
    content    ACO_1001 "Effects"
    programme  APR_1001 "Film"
  """

const programme_times = `start="00:00:00.00000" end="00:00:04.00000"`
const object_times = `start="00:00:00.00000" duration="00:00:04.00000"`
const block_times = `rtime="00:00:00.00000" duration="00:00:04.00000"`

// A file with lines `first` to `last` of the bee.
fn part_of_bee(first: Int, last: Int) -> Text {
  "<audioFormatExtended>\n{bee.lines()[first - 1..last].join("\n")}\n</audioFormatExtended>"
}

fn bee_report(exit_code: u8, lines: [Str]) -> CommandResult {
  CommandResult { exit_code, stdout: "{bee_track}\n\n{lines.join("\n")}\n" }
}

fn run_on(mix: Str) -> CommandResult {
  write_file("mix.xml", mix)
  run_command("mix.xml")
}

test "a misspelled duration can't hide an overrun" with scenarios {
  with_tool(() => {
    expect run_on(bee.replace(object_times, `start="00:00:00.00000" Duration="00:00:03.00000"`))
      == bee_report(1, [
        "mix.xml:4:1: error: AO_1001 has the unknown attribute Duration",
        "1 track, 1 error, 0 warnings",
      ])
  })
}

test "a misspelled block can't hide an overrun" with scenarios {
  block = bee.lines()[7]
    .replace("_00000001", "_00000002")
    .replace(block_times, `rtime="00:00:04.00000" duration="00:00:01.00000"`)
    .replace("audioBlockFormat ", "audioBlockformat ")
    .replace("audioBlockFormat>", "audioBlockformat>")
  with_tool(() => {
    expect run_on(bee.replace("</audioChannelFormat>", "{block}\n</audioChannelFormat>"))
      == bee_report(1, [
        "mix.xml:9:1: error: AC_00031001 has the unknown element audioBlockformat",
        "1 track, 1 error, 0 warnings",
      ])
  })
}

test "a time that belongs to another element is an error" with scenarios {
  mix = bee
    .replace(programme_times, `take="3" duration="00:00:03.00000"`)
    .replace(object_times, `end="00:00:02.00000"`)
    .replace(block_times, `START="00:00:01.00000"`)
  with_tool(() => {
    expect run_on(mix) == bee_report(1, [
      "mix.xml:2:1: warning: APR_1001 has the unknown attribute take",
      "mix.xml:2:1: error: APR_1001 has the unknown attribute duration",
      "mix.xml:4:1: error: AO_1001 has the unknown attribute end",
      "mix.xml:8:1: error: AB_00031001_00000001 has the unknown attribute START",
      "1 track, 3 errors, 1 warning",
    ])
  })
}

test "other unknown names only warn, and listed or prefixed ones don't" with scenarios {
  foreign = `xmlns="urn:metadata-schema:adm" xmlns:v="urn:vendor" v:Duration="1"`
  flags = `dialogue="0" importance="10" interact="0" disableDucking="0"`
  children = `<frequency typeDefinition="lowPass">120</frequency>` + "\n<note>keep</note>"
  mix = bee
    .replace(programme_times, "audioProgrammeLanguage='en' {programme_times} maxDuckingDepth='-6'")
    .replace(object_times, "{foreign} duraton='00:00:03.00000' {flags}")
    .replace(block_times, "{block_times} initializeBlock='0'")
    .replace("</audioChannelFormat>", "{children}\n</audioChannelFormat>")
  with_tool(() => {
    expect run_on(mix) == bee_report(0, [
      "mix.xml:4:1: warning: AO_1001 has the unknown attribute duraton",
      "mix.xml:10:1: warning: AC_00031001 has the unknown element note",
      "1 track, 0 errors, 2 warnings",
    ])
  })
}

test "names are checked in the common definitions that the mix uses" with scenarios {
  used = bee.lines()[5..9].join("\n").replace(`rtime="00:00:00`, `rTime="00:00:01`)
  with_tool(() => {
    write_file("mix.xml", part_of_bee(2, 5))
    write_file("common.xml", file_of(["", used, used.replace("00031001", "00031002")]))
    expect run_command("mix.xml --common common.xml") == bee_report(1, [
      "common.xml:4:1: error: AB_00031001_00000001 has the unknown attribute rTime",
      "1 track, 1 error, 0 warnings",
    ])
  })
}

test "swapping the two files is an error" with scenarios {
  with_tool(() => {
    write_file("mix.xml", part_of_bee(2, 5))
    write_file("common.xml", "<ituADM>\n  {part_of_bee(6, 9)}\n</ituADM>")
    expect run_command("mix.xml --common common.xml").exit_code == 0
    expect run_command("common.xml --common mix.xml") == CommandResult {
      exit_code: 1,
      stdout: "common.xml:2:3: error: the mix has no tracks\n0 tracks, 1 error, 0 warnings\n",
    }
  })
}

test "a mix with no tracks is an error, along with its others" with scenarios {
  with_tool(() => {
    expect run_on("<audioFormatExtended/>") == CommandResult {
      exit_code: 1,
      stdout: "mix.xml:1:1: error: the mix has no tracks\n0 tracks, 1 error, 0 warnings\n",
    }

    expect run_on(part_of_bee(2, 2)) == CommandResult {
      exit_code: 1,
      stdout: """
        mix.xml:1:1: error: the mix has no tracks
        mix.xml:2:115: error: APR_1001 refers to audioContent ACO_1001, which isn't defined
        0 tracks, 2 errors, 0 warnings

        """,
    }

    expect run_on("<a/>").stdout.lines() == [
      "mix.xml:1:1: error: this isn't ADM, since it has no audioFormatExtended",
      "0 tracks, 1 error, 0 warnings",
    ]
  })
}

test "a track table comes from a third file, whose problems come last" with scenarios {
  with_tool(() => {
    write_file("mix.xml", file_of(["", "", "<note/>"]))
    write_file("common.xml", file_of(["", define("AT_00010001_01")]))
    write_file("chna.txt", "x\n1 ATU_00000001 AT_00010001_01")
    result = run_command("mix.xml -c common.xml {each("-t", "--tracks")} chna.txt")
    expect result.exit_code == 1
      and result.stdout.lines().last_items(5) == [
        "mix.xml:3:1: warning: note isn't an ADM element, and is ignored",
        "common.xml:2:1: error: AT_00010001_01 leads to no stream format",
        "chna.txt:1:1: error: a row should be NUMBER UID FORMAT [PACK]",
        "chna.txt:2:1: warning: ATU_00000001 names no pack",
        "1 track, 2 errors, 2 warnings",
      ]
  })
}

test "a track table that can't be opened gives exit code 2" with scenarios {
  with_tool(() => {
    write_file("mix.xml", bee)
    expect run_command("mix.xml --tracks absent.txt") == CommandResult {
      exit_code: 2,
      stderr: "admcheck: \"absent.txt\": no such file or folder\n",
    }
  })
}

// The pack and the UID of the channel AC_0003100#, on one line.
fn track_for(digit: Int) -> Text {
  define("AP_0003100{digit} AC_0003100{digit}")
    + define("ATU_0000000{digit} AC_0003100{digit} AP_0003100{digit}")
}

// Runs the command with the option and without. All but the problems has to be the same.
fn expect_brief(command: Str, exit_code: u8, ending: [Str]) {
  full = run_command(command)
  listing = full.stdout.lines()
    .filter(line => not line.contains(": error: ") and not line.contains(": warning: "))
  expect full.exit_code == exit_code and listing.last() == ending.last()

  before = listing.filter(line => not ending.has(line))
  expect run_command("{each("-b", "--brief")} {command}")
    == CommandResult { exit_code, stdout: "{(before + ending).join("\n")}\n" }
}

test "a real gap stands out from those of rounded times" with scenarios {
  mix = file_of([
    "",
    timed_channel("AC_00031001", "0.0+0.33333 0.33334+0.33334 0.66667+0.33333 1.00001+1.0"),
    timed_channel("AC_00031002", "0.0+0.66667 0.66666+0.33334 1.5+0.5 2.00001+1.0"),
    track_for(1),
    track_for(2),
  ])
  problems: List<Str> = [
    "mix.xml:3:1: error: gap of 0.00001 s: AB_00031001_00000001 ends at 00:00:00.33333, and AB_00031001_00000002 starts at 00:00:00.33334",
    "mix.xml:4:1: error: overlap of 0.00001 s: AB_00031001_00000002 ends at 00:00:00.66668, and AB_00031001_00000003 starts at 00:00:00.66667",
    "mix.xml:5:1: error: gap of 0.00001 s: AB_00031001_00000003 ends at 00:00:01.00000, and AB_00031001_00000004 starts at 00:00:01.00001",
    "mix.xml:7:1: error: overlap of 0.00001 s: AB_00031002_00000001 ends at 00:00:00.66667, and AB_00031002_00000002 starts at 00:00:00.66666",
    "mix.xml:8:1: error: gap of 0.5 s: AB_00031002_00000002 ends at 00:00:01.00000, and AB_00031002_00000003 starts at 00:00:01.50000",
    "mix.xml:9:1: error: gap of 0.00001 s: AB_00031002_00000003 ends at 00:00:02.00000, and AB_00031002_00000004 starts at 00:00:02.00001",
  ]
  totals = "2 tracks, 6 errors, 0 warnings"
  with_tool(() => {
    expect run_on(mix).stdout.ends_with("\n\n{problems.join("\n")}\n{totals}\n")
    expect_brief("mix.xml", 1, [
      "{problems[0]} (and 2 more like it)",
      "{problems[1]} (and 1 more like it)",
      problems[4],
      totals,
    ])
  })
}

test "folded warnings still give exit code 0" with scenarios {
  lines = [1, 2, 3].flat_map(n => [
    define("AS_0003100{n} AC_0003100{n} AP_0003100{n}", "formatDefinition='PCM'"),
    define("AT_0003100{n}_01 AS_0003100{n}"),
    timed_channel("AC_0003100{n}", "+"),
    define("AP_0003100{n} AC_0003100{n}"),
    define("ATU_0000000{n} AT_0003100{n}_01 AP_0003100{n}"),
  ])
  with_tool(() => {
    write_file("mix.xml", file_of([""] + lines))
    expect_brief("mix.xml", 0, [
      "mix.xml:2:1: warning: AS_00031001 should name a channel or a pack, and not both (and 2 more like it)",
      "3 tracks, 0 errors, 3 warnings",
    ])
  })
}

test "gaps are alike however their times are written, but not across files" with scenarios {
  first_two = "0.0+1.0 48001S48000+1.0"
  own = timed_channel("AC_00031001", "{first_two} 192004S96000+47998S48000 132301S44100+1.0")
  with_tool(() => {
    write_file("mix.xml", file_of(["", own, track_for(1), track_for(2)]))
    write_file("common.xml", file_of(["", timed_channel("AC_00031002", first_two)]))
    expect_brief("mix.xml -c common.xml", 1, [
      "mix.xml:3:1: error: gap of 1/48000 s: AB_00031001_00000001 ends at 00:00:01.00000, and AB_00031001_00000002 starts at 00:00:01.00001S48000 (and 1 more like it)",
      "mix.xml:5:1: error: gap of 1/44100 s: AB_00031001_00000003 ends at 00:00:03.00000, and AB_00031001_00000004 starts at 00:00:03.00001S44100",
      "common.xml:3:1: error: gap of 1/48000 s: AB_00031002_00000001 ends at 00:00:01.00000, and AB_00031002_00000002 starts at 00:00:01.00001S48000",
      "2 tracks, 4 errors, 0 warnings",
    ])
  })
}

test "overlaps on different tracks aren't alike, and counts have commas" with scenarios {
  formats: List<Text> = [timed_channel("AC_00031001", "+"), define("AP_00031001 AC_00031001")]
  var rows = ""
  for at, number in [3, 3, 4, 4, 3] {
    rows.add("{number} ATU_0000000{at + 1} AC_00031001 AP_00031001\n")
  }

  with_tool(() => {
    write_file("mix.xml", file_of(formats))
    write_file("chna.txt", rows + "x\n".repeat(1001))
    expect_brief("mix.xml -t chna.txt", 1, [
      "chna.txt:2:1: error: endless overlap on track 3: ATU_00000001 and ATU_00000002 are both in use from 00:00:00.00000 (and 1 more like it)",
      "chna.txt:4:1: error: endless overlap on track 4: ATU_00000003 and ATU_00000004 are both in use from 00:00:00.00000",
      "chna.txt:6:1: error: a row should be NUMBER UID FORMAT [PACK] (and 1,000 more like it)",
      "5 tracks, 1,004 errors, 0 warnings",
    ])
  })
}

test "the note about common definitions follows the folded problems" with scenarios {
  uids = [1, 2].map(n => define("ATU_0000000{n} AC_0001000{n}"))
  with_tool(() => {
    write_file("mix.xml", file_of([""] + uids))
    expect_brief("mix.xml", 1, [
      "mix.xml:2:1: warning: ATU_00000001 names no pack (and 1 more like it)",
      "mix.xml:2:36: error: ATU_00000001 refers to audioChannelFormat AC_00010001, which isn't defined",
      "mix.xml:3:36: error: ATU_00000002 refers to audioChannelFormat AC_00010002, which isn't defined",
      "note: this mix cites common definitions, so give their file with --common",
      "2 tracks, 2 errors, 2 warnings",
    ])
  })
}

test "each mistyped UID keeps its line" with scenarios {
  mix = example_mix.utf8_lossy()
    .replace(">ATU_00000001<", ">ATU_00000011<")
    .replace(">ATU_00000003<", ">ATU_00000013<")
  with_tool(() => {
    write_file("mix.xml", mix)
    write_file("common.xml", example_common)
    expect_brief("mix.xml -c common.xml", 1, [
      "mix.xml:14:5: error: AO_1001 refers to audioTrackUID ATU_00000011, which isn't defined",
      "mix.xml:22:5: error: AO_1003 refers to audioTrackUID ATU_00000013, which isn't defined",
      "mix.xml:41:3: warning: ATU_00000001 isn't in any audioObject (and 1 more like it)",
      "5 tracks, 2 errors, 2 warnings",
    ])
  })
}

test "each circle keeps its line, as does each empty, wrong or row's reference" with scenarios {
  targets = ["AO_1002", "AO_1001", "AO_1004", "AO_1003", "", "", "ATU_00000001", "ATU_00000002"]
  objects = List.filled_by(8, n => {
    define("AO_100{n + 1}", inside: "<audioObjectIDRef>{targets[n]}</audioObjectIDRef>")
  })

  bed = define("AO_1009 ATU_00000001 ATU_00000002 AP_00010002")
  rows = [1, 2].map(n => "{n} ATU_0000000{n} AT_0001000{n}_01 AP_00010002\n")
  with_tool(() => {
    write_file("mix.xml", file_of([""] + objects + [bed]))
    write_file("chna.txt", rows.join(""))
    expect_brief("mix.xml -t chna.txt", 1, [
      "mix.xml:3:65: error: circular nesting: AO_1001 -> AO_1002 -> AO_1001",
      "mix.xml:5:65: error: circular nesting: AO_1003 -> AO_1004 -> AO_1003",
      "mix.xml:6:65: error: AO_1005 has an empty reference to an audioObject",
      "mix.xml:7:65: error: AO_1006 has an empty reference to an audioObject",
      "mix.xml:8:65: error: AO_1007 refers to audioObject ATU_00000001, but that's an audioTrackUID",
      "mix.xml:9:65: error: AO_1008 refers to audioObject ATU_00000002, but that's an audioTrackUID",
      "mix.xml:10:163: error: AO_1009 refers to audioPackFormat AP_00010002, which isn't defined",
      "chna.txt:1:16: error: ATU_00000001 refers to audioTrackFormat AT_00010001_01, which isn't defined",
      "chna.txt:1:31: error: ATU_00000001 refers to audioPackFormat AP_00010002, which isn't defined",
      "chna.txt:2:16: error: ATU_00000002 refers to audioTrackFormat AT_00010002_01, which isn't defined",
      "chna.txt:2:31: error: ATU_00000002 refers to audioPackFormat AP_00010002, which isn't defined",
      "note: this mix cites common definitions, so give their file with --common",
      "2 tracks, 11 errors, 0 warnings",
    ])
  })
}

test "a sample count with a point isn't read as seconds" with scenarios {
  mix = example_mix.utf8_lossy()
    .replace(`start="01:00:00.00000" end="01:00:10.00000"`, `end="144000.0S48000"`)
    .replace("00:00:01.32000S48000", "1.32000S48000")
  why = "isn't a time: expected hh:mm:ss.zzzzz, or hh:mm:ss.zzzzzSfffff for samples over a rate"
  with_tool(() => {
    write_file("mix.xml", mix)
    write_file("common.xml", example_common)
    expect run_command("mix.xml -c common.xml") == failed_example([
      "mix.xml:5:3: error: the end of APR_1001, \"144000.0S48000\", {why}",
      "mix.xml:36:5: error: the duration of AB_00031001_00000003, \"1.32000S48000\", {why}",
      "3 tracks, 2 errors, 0 warnings",
    ])
  })
}

// The example's listing, with another ending.
fn failed_example(ending: [Text]) -> CommandResult {
  stdout = example_report.utf8_lossy().replace("3 tracks, 0 errors, 0 warnings", ending.join("\n"))
  CommandResult { exit_code: 1, stdout }
}

test "the common file's errors count beside its definitions, and in repeated ones" with scenarios {
  var lines = example_common.utf8_lossy().lines().map(line => "{line}")
  copies = lines[4..16].join("\n")
  block =
    `<audioBlockFormat audioBlockFormatID="AB_00010001_00000002" rtime="20.0" duration="5.0"/>`
  lines[6].add("<audioChannelFormatIdRef>AC_00010003</audioChannelFormatIdRef>")
  lines[13].add(block)
  lines[15].add(block)
  lines[37].add("\n{define("AP_00010001", inside: block)}\n<remark/>")

  mix = example_mix.utf8_lossy().replace("<audioProgramme ", "{copies}\n<audioProgramme ")
  unread =
    "error: this audioBlockFormat isn't read, since it has to be directly in audioChannelFormat"
  with_tool(() => {
    write_file("mix.xml", mix)
    write_file("common.xml", lines.join("\n"))
    expect run_command("mix.xml -c common.xml") == failed_example([
      "common.xml:7:67: error: audioChannelFormatIdRef isn't a reference that audioPackFormat can have",
      "common.xml:14:53: {unread}",
      "common.xml:16:24: {unread}",
      "3 tracks, 3 errors, 0 warnings",
    ])
  })
}
