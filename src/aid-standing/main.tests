// These tests run the real main on a simulated machine.
import server/scenarios { CommandResult, run_command, start_command }

const office: Str = embed "../../examples/office.json"
const office_report: Str = embed "../../examples/office.txt"

fn with_tool(scene: fn()) {
  scenarios.run(main, autostart: false, files: [("office.json", office)], scene)
}

test "the example is reported, from a file or standard input" with scenarios {
  with_tool(() => {
    expect run_command("office.json") == CommandResult { stdout: office_report }
    expect run_command("", input: office) == CommandResult { stdout: office_report }
    expect run_command("-", input: office) == CommandResult { stdout: office_report }
  })
}

test "a mistake in a later record exits with 1, and nobody is reported" with scenarios {
  with_tool(() => {
    expect run_command("", input: office.replace(`"bo"`, `""`)) == CommandResult {
      exit_code: 1,
      stderr: "aid-standing: \"students[1].id\": can't be blank\n",
    }

    term = `"Fall 2026", `
    stray = office.replace(term, term + `"resolved": [{"course": "ART", "grade": "A"}],`)
    expect run_command("", input: stray) == CommandResult {
      exit_code: 1,
      stderr: "aid-standing: student bo: term \"Fall 2026\" resolves ART, "
        + "which has no open incomplete\n",
    }
  })
}

test "a missing file exits with 2, and --help explains the command" with scenarios {
  with_tool(() => {
    expect run_command("x")
      == CommandResult { exit_code: 2, stderr: "aid-standing: \"x\": no such file or folder\n" }
    expect run_command("--help").stdout.contains("usage")
  })
}

test "a reader that goes away ends the tool with 141" with scenarios {
  with_tool(() => {
    process = start_command("office.json")
    process.close_output()
    expect process.wait_for_exit(1m) == 141
  })
}
