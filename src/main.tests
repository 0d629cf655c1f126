// Tests the command itself: its options, its files and its exit codes.
import server/scenarios { CommandResult, run_command, start_command, write_file }

// Runs the real main on a simulated machine.
pub fn with_tool(scene: fn()) {
  scenarios.run(main, autostart: false, files: [("plan", "Beam 2410 mm\n")], scene)
}

test "it reads a file or standard input" with scenarios {
  with_tool(() => {
    expected = CommandResult { stdout: "Beam 7' 10 7/8\" [2410 mm]\n" }
    expect run_command("plan") == expected
    expect run_command("", input: "Beam 2410 mm\n") == expected
    expect run_command("-", input: "Beam 2410 mm\n") == expected
  })
}

test "the shop chooses its fraction, and whether to write feet" with scenarios {
  with_tool(() => {
    expect run_command("plan --fraction 4 --inches")
      == CommandResult { stdout: "Beam 95\" [2410 mm]\n" }
    refused = run_command("plan --fraction 10")
    expect refused.exit_code == 2
    expect refused.stderr.contains("has to be 1, 2, 4, 8, 16, 32 or 64")
  })
}

test "limits keep their sides on a coarser tape" with scenarios {
  with_tool(() => {
    write_file("plan.txt", "Beam 2410 mm\nGuard at least 1070 mm\nRiser 190 mm max\n")
    stdout = """
      Beam 7' 10 7/8" [2410 mm]
      Guard at least 3' 6 1/4" [1070 mm, up]
      Riser 7 3/8" [190 mm, down] max

      """
    expect run_command("plan.txt -f 8") == CommandResult { stdout }
    refused = run_command("-f 10", input: "Post 900 mm\n")
    expect refused.exit_code == 2 and refused.stdout == "" and refused.stderr.contains("64")
  })
}

test "a number with no unit is converted only on request" with scenarios {
  with_tool(() => {
    expect run_command("", input: "254") == CommandResult { stdout: "254" }
    expect run_command("--assume-mm", input: "254") == CommandResult { stdout: "10\" [254]" }
  })
}

test "a warning goes to standard error, and the rest is still converted" with scenarios {
  with_tool(() => {
    expect run_command("", input: "254 mm\n2,400 m\n") == CommandResult {
      exit_code: 1,
      stdout: "10\" [254 mm]\n2,400 m\n",
      stderr: "tapemarks: line 2: 2,400 m: left as it is: the number could be read in more than one way\n",
    }
  })
}

test "a size that could be a count is left, and the warning says what to write" with scenarios {
  with_tool(() => {
    result = run_command("", input: "Span 2,400 m\nDeck 4 x 5 m\nPost 900 mm\n")
    expect result.stdout == "Span 2,400 m\nDeck 4 x 5 m\nPost 2' 11 7/16\" [900 mm]\n"
    expect result.exit_code == 1 and result.stderr.contains("write 4 @ 5 m for a count")
  })
}

test "a figure that needs a finer fraction is converted, and still gets a warning" with scenarios {
  with_tool(() => {
    result = run_command("", input: "Shim max 1 mm\nGap 5-6 mm\n")
    expect result.stdout == """
      Shim max 1/32" [1 mm, down]
      Gap 7/32" [5, up]-7/32" [6 mm, down]

      """
    expect result.exit_code == 1 and result.stderr.count("finer fraction") == 2
  })
}

test "input that can't be read gives no output" with scenarios {
  with_tool(() => {
    expect run_command("x")
      == CommandResult { exit_code: 2, stderr: "tapemarks: \"x\": no such file or folder\n" }
    write_file("latin1", [u8(0x33), 0xd7, 0x34])
    expect run_command("latin1")
      == CommandResult { exit_code: 2, stderr: "tapemarks: the plan isn't UTF-8 text\n" }
  })
}

test "lumber names come from the file that's given" with scenarios {
  with_tool(() => {
    write_file("names", "38x89 = 2x4\n")
    expect run_command("--lumber names", input: "38x89") == CommandResult { stdout: "2x4 [38x89]" }
    expect run_command("", input: "38x89").stdout == "38x89"
    write_file("names", "38x89 = 2x4\n38x89 = 2x6\n")
    expect run_command("plan --lumber names") == CommandResult {
      exit_code: 2,
      stderr: "tapemarks: names: line 2: this size already has a different name\n",
    }

    expect run_command("plan --lumber missing").exit_code == 2
  })
}

test "a lumber table names a size either way round, and no other size" with scenarios {
  with_tool(() => {
    write_file("names", "38x89 = 2x4\n")
    result = run_command("-l names", input: "45x90 x 2.4 m\n89 x 38 mm\n")
    expect result.stdout == "45x90 x 7' 10 1/2\" [2.4 m]\n2x4 [89 x 38 mm]\n"
    expect result.exit_code == 1 and result.stderr.contains("45x90")

    write_file("names", "38x89 = 2x4\n89x38 = 4x2\n")
    refused = run_command("-l names", input: "38x89\n")
    expect refused.exit_code == 2 and refused.stdout == "" and refused.stderr.contains("different")
  })
}

test "a reader that goes away ends the tool with 141" with scenarios {
  with_tool(() => {
    process = start_command("plan")
    process.close_output()
    expect process.wait_for_exit(1m) == 141
  })
}

test "a mistake in the stock table gives no output" with scenarios {
  with_tool(() => {
    write_file("stock.txt", "89 = 3 1/2\n140 = 3 1/2\n")
    input = "140 + 5 + 140 = 285 mm\n"
    result = run_command("--stock stock.txt", input: input)
    expect result.exit_code == 2
    expect result.stderr
      == "tapemarks: stock.txt: line 2: the two sizes are more than an inch apart\n"
    expect result.stdout == ""
  })
}

test "a stock table that can't be read gives no output" with scenarios {
  with_tool(() => {
    expect run_command("plan --stock x")
      == CommandResult { exit_code: 2, stderr: "tapemarks: \"x\": no such file or folder\n" }
  })
}
