// These tests run the real main on a simulated machine.
import server/scenarios { CommandResult, run_command, start_command, write_file }
import ./fixtures { define, file_of }

const example_mix: [u8] = embed "../examples/mix.xml"
const example_common: [u8] = embed "../examples/common.xml"
const example_report: [u8] = embed "../examples/mix.txt"

fn with_tool(scene: fn()) { scenarios.run(main, autostart: false, scene) }

test "the example passes" with scenarios {
  with_tool(() => {
    write_file("mix.xml", example_mix)
    write_file("common.xml", example_common)
    expect run_command("mix.xml --common common.xml")
      == CommandResult { stdout: example_report.utf8_lossy() }
  })
}

test "problems are listed in order, and an error gives exit code 1" with scenarios {
  with_tool(() => {
    write_file("mix.xml", file_of([define("APR_1001 ACO_1001"), "<note/>"]))
    expect run_command("mix.xml") == CommandResult {
      exit_code: 1,
      stdout: """
        mix.xml:1:97: error: APR_1001 refers to audioContent ACO_1001, which isn't defined
        mix.xml:2:1: warning: note isn't an ADM element, and is ignored
        0 tracks, 1 error, 1 warning

        """,
    }
  })
}

test "warnings alone give exit code 0" with scenarios {
  with_tool(() => {
    expect run_command("-", input: file_of(["<note/>"])).exit_code == 0
  })
}

test "a name can't add a line to the report" with scenarios {
  object = define("AO_1001 ATU_00000001").replace("ao_1001", "a&#10;0 errors")
  with_tool(() => {
    expect run_command("-", input: file_of([object])).stdout
      .contains("  object     AO_1001 \"a\u{fffd}0 errors\"\n")
  })
}

test "common definitions come from a second file, which errors in them name" with scenarios {
  with_tool(() => {
    write_file("mix.xml", file_of([define("ATU_00000001 AT_00010001_01")]))
    write_file("common.xml", file_of([define("AT_00010001_01 AS_00010001")]))
    expect run_command("mix.xml").stdout.contains("give their file with --common")

    out = run_command("mix.xml --common common.xml").stdout
    expect out.contains("\ncommon.xml:1:115: error: AT_00010001_01 refers to audioStreamFormat")
    expect not out.contains("--common")

    write_file("common.xml", "<a>")
    expect run_command("mix.xml -c common.xml").stdout.starts_with("common.xml:1:4: error: ")
    expect run_command("mix.xml -c none.xml").exit_code == 2
  })
}

test "broken XML is an error with a location" with scenarios {
  with_tool(() => {
    result = run_command("-", input: "<a>\n  <b c>")
    expect result.exit_code == 1 and result.stdout.starts_with("-:2:7: error: expected =\n")
  })
}

test "a file that can't be read, or a wrong command line, gives exit code 2" with scenarios {
  with_tool(() => {
    expect run_command("x")
      == CommandResult { exit_code: 2, stderr: "admcheck: \"x\": no such file or folder\n" }
    expect run_command("").exit_code == 2
    expect run_command("--help").stdout.contains("usage")
  })
}

test "a reader that goes away ends the tool with 141" with scenarios {
  with_tool(() => {
    write_file("mix.xml", file_of([]))
    process = start_command("mix.xml")
    process.close_output()
    expect process.wait_for_exit(1m) == 141
  })
}
