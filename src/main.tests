// These tests run the real main on a simulated machine.
import server/scenarios { CommandResult, run_command, start_command, write_file }
import ./helpers { dead_end_stairs, drawing_of }

fn with_tool(commands: fn()) {
  scenarios.run(main, autostart: false, files: [("step.txt", "S . 2\n")], commands)
}

test "the scene comes from a file or from standard input" with scenarios {
  with_tool(() => {
    from_file = run_command("step.txt")
    expect from_file == CommandResult {
      stdout: """
        fetch
        walk 1,0
        place 2,0
        walk 0,0
        fetch
        place 1,0
        fetch
        walk 1,0
        place 2,0
        walk 0,0
        remove 1,0
        return

        """,
      stderr: "checked: blocks 2, scaffolding 1, steps walked 4, states 5\n",
    }

    expect run_command("", input: "S . 2") == from_file
    expect run_command("-", input: "S . 2") == from_file
  })
}

fn refusal(exit_code: u8, message: Str) -> CommandResult {
  CommandResult { exit_code, stderr: "climb: {message}\n" }
}

test "bad input exits with 2" with scenarios {
  with_tool(() => {
    expect run_command("x") == refusal(2, "\"x\": no such file or folder")
    expect run_command("", input: "S .\n1")
      == refusal(2, "line 2: this row isn't as long as the first")
    expect run_command("", input: "")
      == refusal(2, "the scene has no supply point: mark one column with S")
  })
}

test "a drawing may have comments, blank lines, tabs and CR LF" with scenarios {
  with_tool(() => {
    expect run_on("# a step\r\n\r\n  S\t1 # its end\r\n0   .") == CommandResult {
      stdout: "fetch\nplace 1,0\n",
      stderr: "checked: blocks 1, scaffolding 0, steps walked 0, states 2\n",
    }
  })
}

test "a column that's too high, or a row that's too long, exits with 2" with scenarios {
  with_tool(() => {
    expect run_on("S .\n\n. 256\n")
      == refusal(2, "line 3: expected a height from 0 to 255, a period or S")
    expect run_on("S{" .".repeat(64)}\n")
      == refusal(2, "line 1: a scene can have at most 64 rows of 64 columns")
  })
}

test "rows that end in a carriage return alone aren't run together" with scenarios {
  with_tool(() => {
    expect run_command("", input: each("S .\r. 2\r", "S . .\r3 . .\r", "S 1 # front\r1 2 # back\r"))
      == refusal(2, "line 1: a line has to end with LF or CR LF, and not CR alone")
  })
}

// Adds a comment, to make a text of just so many bytes.
fn padded(text: Str, size: Int) -> Text { "{text}#".pad_end(size, 'x') }

// The scene is given both as a file and on standard input, and has to get the same answer.
fn run_on(input: [u8]) -> CommandResult {
  write_file("scene.txt", input)
  result = run_command("scene.txt")
  expect run_command("", input: input) == result
  result
}

test "a scene may have 1,048,576 bytes, and no more" with scenarios {
  with_tool(() => {
    expect run_on(padded("S 1", 1_048_576)) == CommandResult {
      stdout: "fetch\nplace 1,0\n",
      stderr: "checked: blocks 1, scaffolding 0, steps walked 0, states 2\n",
    }

    expect run_on(padded("S 1", 1_048_577)) == refusal(2, "the scene is larger than 1 MB")
  })
}

test "an input that's too large is refused for that, whatever it holds" with scenarios {
  with_tool(() => {
    input = each(
      "\n".repeat(1_048_577),
      padded("S x\n1\n", 1_048_577),
      padded("S 1 # {"é".repeat(1000)}", 1_048_577 - 1000),  // pad_end counts characters
      padded("S 1", 1_048_575) + "\n1 1",                    // all but the last row would fit
    )
    expect run_on(input) == refusal(2, "the scene is larger than 1 MB")
  })
}

test "a tower's plan is in the drawing's own x,y" with scenarios {
  with_tool(() => {
    expect run_command("", input: "2\n.\nS\n").stdout
      == "fetch\nwalk 0,1\nplace 0,0\nwalk 0,2\nfetch\nplace 0,1\nfetch\nwalk 0,1\nplace 0,0\nwalk 0,2\nremove 0,1\nreturn\n"
  })
}

test "a scene that can't be built exits with 1" with scenarios {
  with_tool(() => {
    expect run_command("", input: "S . 3") == refusal(1, "this scene can't be built")
  })
}

test "running out of memory exits with 3, and doesn't call the scene impossible" with scenarios {
  set_time_limit(120s)
  with_tool(() => {
    result = run_command("--memory 1", input: "S . . .\n. . . .\n. . . .\n. . . 200")
    expect result.exit_code == 3 and result.stdout == ""
    expect result.stderr.starts_with("climb: gave up after ")
  })
}

test "needing to try scaffolding above 255 exits with 3, and not with a panic" with scenarios {
  with_tool(() => {
    result = run_command("", input: drawing_of(dead_end_stairs(255, 64, 10)))
    expect result.exit_code == 3 and result.stdout == ""
    expect result.stderr.ends_with(
      " states: there's no plan that keeps every column within 255 blocks\n"
    )
  })
}

test "the memory has to be in range" with scenarios {
  with_tool(() => {
    expect run_command("step.txt --memory {each(0, 65_537)}").exit_code == 2
  })
}

test "the seconds have to be a whole number from 1 to 86,400" with scenarios {
  with_tool(() => {
    expect run_command("--seconds {each(0, 86_401, -1)}", input: "S 1\n")
      == refusal(2, "--seconds must be 1 to 86400 (see --help)")
    expect run_command("--seconds {each("1.5", "1s")}", input: "S 1\n")
      == refusal(2, "--seconds has to be an integer (see --help)")
  })
}

test "a run that finishes in time has the answer that it would with any other limit"
    with scenarios {
  with_tool(() => {
    seconds = each(1, 86_400)
    expect run_command("--seconds {seconds}", input: "S . 2\n") == run_command("step.txt")
    expect run_command("--seconds {seconds}", input: "S 2\n")
      == refusal(1, "this scene can't be built")
  })
}

test "if memory runs out before time does, the message is about memory" with scenarios {
  set_time_limit(120s)
  with_tool(() => {
    expect run_command("--seconds 8 --memory 1", input: "S . . .\n. . . .\n. . 16 .\n. . . .\n")
      == refusal(3, "gave up after 26,214 states: try more --memory, or more bare ground for ramps")
  })
}

test "a plan that can't be written exits with 4" with scenarios {
  with_tool(() => {
    process = start_command("step.txt")
    process.close_output()
    expect process.wait_for_exit(1m) == 4
  })
}

test "a search has 60 seconds unless it's told otherwise" {
  expect Options { file: none, from: none }.seconds == 60
}

// Each drawing is given once on standard input, and has to get the same answer as from a file.
fn run_from(start: [u8], finished: [u8]) -> CommandResult {
  write_file("start.txt", start)
  write_file("scene.txt", finished)
  result = run_command("scene.txt --from start.txt")
  expect run_command("--from start.txt", input: finished) == result
  expect run_command("scene.txt --from -", input: start) == result
  result
}

test "a block that's to be cleared serves as a ramp first" with scenarios {
  with_tool(() => {
    expect run_from("S 1 1\n", "S . 2\n") == CommandResult {
      stdout: "fetch\nwalk 1,0\nplace 2,0\nwalk 0,0\nremove 1,0\nreturn\n",
      stderr: "checked: blocks 1, cleared 1, scaffolding 0, steps walked 2, states 3\n",
    }
  })
}

test "a stair is finished beside a rock that can't be climbed" with scenarios {
  with_tool(() => {
    expect run_from("# a half-built stair, and a rock\nS 1 2 2 200\n", "S 1 2 3 200\n")
      == CommandResult {
        stdout: "fetch\nwalk 1,0 2,0\nplace 3,0\nwalk 1,0 0,0\n",
        stderr: "checked: blocks 1, cleared 0, scaffolding 0, steps walked 4, states 2\n",
      }
  })
}

test "a structure is taken down" with scenarios {
  with_tool(() => {
    result = run_from("S 1 2\n", "S . .\n")
    expect result.stdout
      == "walk 1,0\nremove 2,0\nwalk 0,0\nreturn\nremove 1,0\nreturn\nwalk 1,0\nremove 2,0\nwalk 0,0\nreturn\n"
    expect result.stderr.starts_with(
      "checked: blocks 0, cleared 3, scaffolding 0, steps walked 4, "
    )
  })
}

test "a spare block goes straight to where it's needed" with scenarios {
  with_tool(() => {
    result = run_from(". 2 S\n1 2 1\n", "1 2 S\n. 2 1\n")
    expect result.stdout
      == "walk 2,1 1,1 0,1 0,0\nremove 0,1\nwalk 0,1\nplace 0,0\nwalk 0,0 1,0 1,1 2,1 2,0\n"
    expect result.stderr.starts_with(
      "checked: blocks 1, cleared 1, scaffolding 0, steps walked 10, "
    )
  })
}

test "drawings that are the same have an empty plan" with scenarios {
  with_tool(() => {
    expect run_from("S 9\n7 .\n", "S 9\n7 0\n") == CommandResult {
      stderr: "checked: blocks 0, cleared 0, scaffolding 0, steps walked 0, states 1\n",
    }
  })
}

test "a scene that needs a kept block out of the way exits with 1" with scenarios {
  with_tool(() => {
    expect run_from("S 1 .\n", "S 1 1\n") == refusal(1, "this scene can't be built from that start")
  })
}

test "a change with no bare ground to spare is planned as it's drawn" with scenarios {
  with_tool(() => {
    expect run_from("S . .\n1 3 3\n", "S . .\n1 2 3\n").stdout == """
      fetch
      walk 1,0
      place 2,0
      walk 0,0
      fetch
      place 1,0
      fetch
      walk 1,0 2,0
      place 1,0
      walk 1,0
      remove 1,1
      walk 1,1 0,1 0,0
      return
      walk 0,1 1,1 1,0 2,0
      remove 1,0
      walk 1,0 0,0
      return
      remove 1,0
      return
      walk 1,0
      remove 2,0
      walk 0,0
      return

      """
    expect run_from("S 1 .\n. . .\n", "S 1 1\n. . .\n").stdout
      == "fetch\nwalk 1,0 2,0 2,1\nplace 2,0\nwalk 2,0 1,0 0,0\n"
  })
}

test "spare ground behind a kept wall doesn't put off a refusal" with scenarios {
  with_tool(() => {
    wall = "S 3 . . . . . . . . .\n3 . . . . . . . . ."
    expect run_from("{wall} .\n", "{wall} 1\n")
      == refusal(1, "this scene can't be built from that start")
  })
}

test "a bare start gets the same plan as none" with scenarios {
  with_tool(() => {
    expect run_from("S . .", "S . 2") == CommandResult {
      stdout: run_command("step.txt").stdout,
      stderr: "checked: blocks 2, cleared 0, scaffolding 1, steps walked 4, states 5\n",
    }

    expect run_from("S . .", "S . 3") == refusal(1, "this scene can't be built from that start")
  })
}

test "a bad start exits with 2, unless the scene is reported first" with scenarios {
  with_tool(() => {
    expect run_from("S .\n1\n", "S .\n1 1\n")
      == refusal(2, "start: line 2: this row isn't as long as the first")
    expect run_from("", "S")
      == refusal(2, "start: the scene has no supply point: mark one column with S")
    expect run_command("step.txt --from x") == refusal(2, "start: \"x\": no such file or folder")
    expect run_from("S .\n1\n", "S S") == refusal(2, "line 1: there's already a supply point")
    expect run_command("y --from x") == refusal(2, "\"y\": no such file or folder")
  })
}

test "a start of another site exits with 2" with scenarios {
  with_tool(() => {
    expect run_from(each(". S .\n", "S .", "S\n.\n."), "S . 1\n")
      == refusal(2, "the start must have the same rows, columns and supply point as the scene")
  })
}

test "the start has a limit of 1 MB of its own" with scenarios {
  with_tool(() => {
    expect run_from(padded("S 1", 1_048_576), padded("S .", 1_048_576)).stdout
      == "remove 1,0\nreturn\n"
    expect run_from(padded("S 1", 1_048_577), "S .")
      == refusal(2, "start: the scene is larger than 1 MB")
  })
}

test "only one drawing can come from standard input" with scenarios {
  with_tool(() => {
    expect run_command(each("--from -", "- --from -"), input: "S 1")
      == refusal(2, "only one of the scene and the start can come from standard input")
  })
}

test "running out of memory from a start exits with 3" with scenarios {
  set_time_limit(120s)
  with_tool(() => {
    write_file("start.txt", "S . . .\n. . . .\n. . . .\n. . . 200")
    result = run_command(
      "--from start.txt --memory 1",
      input: "S . . .\n. . . .\n. . . .\n{each(0, 1)} . . .",
    )
    expect result.exit_code == 3 and result.stdout == ""
    expect result.stderr.ends_with(" states: try more --memory, or more bare ground for ramps\n")
  })
}

test "a tower that can't be taken down in the memory exits with 3" with scenarios {
  set_time_limit(120s)
  with_tool(() => {
    write_file("start.txt", "S . . .\n. . . .\n. . 16 .\n. . . .\n")
    expect run_command("--from start.txt --memory 1", input: "S . . .\n. . . .\n. . . .\n. . . .\n")
      == refusal(3, "gave up after 26,214 states: try more --memory, or more bare ground for ramps")
  })
}

test "the views are tried however soon memory fills" with scenarios {
  set_time_limit(120s)
  with_tool(() => {
    top_row = ". . . . . . . . . . S\n"
    write_file("start.txt", "{top_row}. . . . . . . . 3 3 1\n")
    result = run_command("--from start.txt --memory 1", input: "{top_row}. . . . . . . . 3 2 1\n")
    expect result.exit_code == 0 and result.stderr.starts_with("checked: blocks 0, cleared 1, ")
    expect result.stdout == """
      fetch
      walk 9,0
      place 8,0
      walk 10,0
      fetch
      place 9,0
      fetch
      walk 9,0 8,0
      place 9,0
      walk 9,0
      remove 9,1
      walk 9,1 10,1 10,0
      return
      walk 10,1 9,1 9,0 8,0
      remove 9,0
      walk 9,0 10,0
      return
      remove 9,0
      return
      walk 9,0
      remove 8,0
      walk 10,0
      return

      """
  })
}

test "--anyhow changes no answer that comes at once" with scenarios {
  with_tool(() => {
    expect run_command("--anyhow", input: "S . 2\n") == run_command("step.txt")
    expect run_command("--anyhow", input: "S 2\n") == refusal(1, "this scene can't be built")
    expect run_command("--anyhow", input: "S .\n. .\n")
      == CommandResult { stderr: "checked: blocks 0, scaffolding 0, steps walked 0, states 1\n" }
  })
}

test "--anyhow gives a rougher plan when memory runs out, from any bare start" with scenarios {
  set_time_limit(120s)
  with_tool(() => {
    write_file("scene.txt", ". . . .\n10 . 10 2\n9 . . .\n. . S .\n")
    expect run_command("scene.txt --memory 1").exit_code == 3
    rough = run_command("scene.txt --memory 1 --anyhow")
    expect rough.exit_code == 0
    expect rough.stderr == "checked: blocks 31, scaffolding 82, steps walked 1,696, states 196\n"

    bare = ". . . .\n. . . .\n. . . .\n. . S .\n"
    expect run_command("scene.txt --memory 1 --anyhow --from -", input: bare)
      == CommandResult { ..rough, stderr: rough.stderr.replace(" scaff", " cleared 0, scaff") }
  })
}

test "with no rougher plan, --anyhow gives up in the same words" with scenarios {
  set_time_limit(120s)
  with_tool(() => {
    tower = "S . . .\n. . . .\n. . 16 .\n. . . .\n"
    expect run_command("--anyhow --seconds 8 --memory 1", input: tower)
      == refusal(3, "gave up after 26,214 states: try more --memory, or more bare ground for ramps")
  })
}

test "--anyhow goes with --from" with scenarios {
  with_tool(() => {
    write_file("start.txt", "S 1 1\n")
    expect run_command("--anyhow --from start.txt", input: "S . 2\n") == CommandResult {
      stdout: "fetch\nwalk 1,0\nplace 2,0\nwalk 0,0\nremove 1,0\nreturn\n",
      stderr: "checked: blocks 1, cleared 1, scaffolding 0, steps walked 2, states 3\n",
    }

    write_file("scene.txt", "S\n.\n1\n")
    expect run_command("scene.txt --from - --anyhow", input: "S\n.\n.\n") == CommandResult {
      stdout: "fetch\nwalk 0,1\nplace 0,2\nwalk 0,0\n",
      stderr: "checked: blocks 1, cleared 0, scaffolding 0, steps walked 2, states 2\n",
    }
  })
}
