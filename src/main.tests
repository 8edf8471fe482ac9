// These tests run the real main on a simulated machine.
import server/scenarios { CommandResult, check_all_or_nothing, read_file, run_command, write_file }
import ./samples

const spec_job = "22 mm pipe, two meters north, up one, then a branch to the left 600 mm in 15"

fn with_tool(scene: fn()) {
  scenarios.run(main, autostart: false, files: [("job", spec_job)], () => {
    write_file("table", samples.shop_table)
    scene()
  })
}

fn refused(message: Str) -> CommandResult {
  CommandResult { exit_code: 2, stderr: "piperun: {message}\n" }
}

test "a job comes from a file or standard input, and is printed or saved" with scenarios {
  expected = sheet.render(samples.planned(spec_job), none)
  with_tool(() => {
    expect run_command("job -f table") == CommandResult { stdout: expected }
    expect run_command("-f table -o sheet", input: spec_job) == CommandResult {}
    expect read_file("sheet") == expected
  })
}

test "the corner can be chosen, or the drawing left out" with scenarios {
  fitted = samples.planned(spec_job)
  with_tool(() => {
    expect run_command("job -f table --view nw")
      == CommandResult { stdout: sheet.render(fitted, :nw) }
    expect run_command("job -f table --lists") == CommandResult { stdout: lists.as_text(fitted) }
  })
}

test "a short run is flagged, and the rest is still made" with scenarios {
  with_tool(() => {
    result = run_command("-f table", input: "up 1 m in 15, east 39 mm, up 1 m")
    expect result.exit_code == 1
    expect result.stderr
      == "piperun: Run 2 is too short: it's 39 mm, and its fittings need 40 mm.\n"
    expect result.stdout.contains("TOO SHORT")
  })
}

test "bad input is refused, and nothing is saved" with scenarios {
  with_tool(() => {
    expect run_command("-f table -o sheet", input: "up 1 m in 15\nsideways")
      == refused(`line 2 of the job: "sideways" has no meaning here`)
    expect run_command("job -f job -o sheet")
      == refused("line 1 of the table: there's no column called code")
    expect run_command("x -f table -o sheet") == refused(`"x": no such file or folder`)
    expect run_command("-f table -o sheet", input: [255]) == refused("the job isn't UTF-8 text")
    expect read_file("sheet") is none
  })
}

test "an input is never overwritten" with scenarios {
  with_tool(() => {
    expect run_command("job -f table -o job") == refused("--out is one of the inputs")
    expect run_command("job -f table -o ./table") == refused("--out is one of the inputs")
  })
}

test "output that can't be saved has its own exit code" with scenarios {
  with_tool(() => {
    expect run_command("job -f table -o nowhere/sheet").exit_code == 3
  })
}

test "whatever fails, the saved sheet is the old one or the new one" with scenarios {
  with_tool(() => {
    write_file("sheet", "yesterday's")
    check_all_or_nothing("job -f table -o sheet")
  })
}
