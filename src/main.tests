// These tests run the real main on a simulated machine.
import server/scenarios { CommandResult, run_command, start_command, write_file }

fn with_tool(scene: fn()) {
  scenarios.run(main, autostart: false, files: [("plan", "Beam 2410 mm\n")], scene)
}

test "it reads a file or standard input" with scenarios {
  with_tool(() => {
    expected = CommandResult { stdout: "Beam 7' 10 7/8\" [2410 mm]\n" }
    expect run_command("plan") == expected
    expect run_command("", input: "Beam 2410 mm\n") == expected
    expect run_command("-", input: "Beam 2410 mm\n") == expected
  })
}

test "the shop chooses its fraction, and whether to write feet" with scenarios {
  with_tool(() => {
    expect run_command("plan --fraction 4 --inches")
      == CommandResult { stdout: "Beam 95\" [2410 mm]\n" }
    refused = run_command("plan --fraction 10")
    expect refused.exit_code == 2
    expect refused.stderr.contains("has to be 1, 2, 4, 8, 16, 32 or 64")
  })
}

test "a number with no unit is converted only on request" with scenarios {
  with_tool(() => {
    expect run_command("", input: "254") == CommandResult { stdout: "254" }
    expect run_command("--assume-mm", input: "254") == CommandResult { stdout: "10\" [254]" }
  })
}

test "a warning goes to standard error, and the rest is still converted" with scenarios {
  with_tool(() => {
    expect run_command("", input: "254 mm\n2,400 m\n") == CommandResult {
      exit_code: 1,
      stdout: "10\" [254 mm]\n2,400 m\n",
      stderr: "tapemarks: line 2: 2,400 m: left as it is: the number could be read in more than one way\n",
    }
  })
}

test "input that can't be read gives no output" with scenarios {
  with_tool(() => {
    expect run_command("x")
      == CommandResult { exit_code: 2, stderr: "tapemarks: \"x\": no such file or folder\n" }
    write_file("latin1", [u8(0x33), 0xd7, 0x34])
    expect run_command("latin1")
      == CommandResult { exit_code: 2, stderr: "tapemarks: the plan isn't UTF-8 text\n" }
  })
}

test "lumber names come from the file that's given" with scenarios {
  with_tool(() => {
    write_file("names", "38x89 = 2x4\n")
    expect run_command("--lumber names", input: "38x89") == CommandResult { stdout: "2x4 [38x89]" }
    expect run_command("", input: "38x89").stdout == "38x89"
    write_file("names", "38x89 = 2x4\n38x89 = 2x6\n")
    expect run_command("plan --lumber names") == CommandResult {
      exit_code: 2,
      stderr: "tapemarks: names: line 2: this size already has a different name\n",
    }

    expect run_command("plan --lumber missing").exit_code == 2
  })
}

test "a reader that goes away ends the tool with 141" with scenarios {
  with_tool(() => {
    process = start_command("plan")
    process.close_output()
    expect process.wait_for_exit(1m) == 141
  })
}
