// These tests run the real main on a simulated machine.
import server/scenarios { CommandResult, check_all_or_nothing, read_file, run_command, write_file }
import ./samples { small_table, small_table_without }

const spec_job = "22 mm pipe, two meters north, up one, then a branch to the left 600 mm in 15"

fn with_tool(scene: fn()) {
  scenarios.run(main, autostart: false, files: [("job", spec_job)], () => {
    write_file("table", samples.shop_table)
    scene()
  })
}

const no_lengths: Text = small_table_without(["P22-3", "P22-2", "P15-3"])
const one_length: Text = small_table_without(["P22-2", "P15-3"])
const elbows_only = "code,kind,size,face,depth,length\nE22,elbow,22,28,16,\n"

fn lists_for(said: Str, options: Str = "", shop: Str = small_table) -> CommandResult {
  write_file("shop", shop)
  run_command("--fittings shop --lists {options}", input: "{said}\n")
}

fn printed(text: Str) -> CommandResult { CommandResult { stdout: "{text}\n" } }

fn refused(message: Str) -> CommandResult {
  CommandResult { exit_code: 2, stderr: "piperun: {message}\n" }
}

// --- Inputs and outputs

test "a job comes from a file or standard input, and is printed or saved" with scenarios {
  expected = sheet.render(plan.make(job.read(spec_job), samples.shop()), none)
  with_tool(() => {
    expect run_command("job -f table") == CommandResult { stdout: expected }
    expect run_command("-f table -o sheet", input: spec_job) == CommandResult {}
    expect read_file("sheet") == expected
  })
}

const kitchen: [u8] = embed "../examples/kitchen.txt"

// A thorough run damages both of these files, which have most of what their formats allow.
test "the example job is cut as it was worked out by hand" with scenarios {
  with_tool(() => {
    write_file("kitchen", kitchen)
    result = run_command("kitchen -f table --lists")
    expect result.exit_code == 0
    expect result.stdout.lines()[4..14].map(row => "{row.words().last() else ""}") == [
      "{500 - 16}",
      "{2000 - 16 - 16}",
      "{1000 - (16 + 24) - 9}",
      "{600 - 13 - 9}",
      "{450 - 9}",
      "{800 - 9 - 12}",
      "{1500 - 12 - 9}",
      "{1200 - 13}",
      "{900 - 9 - 10}",
      "{1400 - 12}",
    ]
    expect run_command("kitchen -f table -o sheet") == CommandResult {}
  })
}

const readme: [u8] = embed "../README.md"

test "the README shows the lists that its example prints" with scenarios {
  said = "22 mm pipe, two meters north, up one, then a branch to the left, 600 mm in 15"
  with_tool(() => {
    result = run_command("-f table --lists", input: "{said}\n")
    expect result.exit_code == 0
    shown = result.stdout.lines().map(line => if line.is_empty() { "\n" } else { "    {line}\n" })
    expect readme.contains("echo \"{said}\" |")
    expect readme.contains("It prints:\n\n{shown.join("")}\n")
  })
}

test "the corner can be chosen, or the drawing left out" with scenarios {
  fitted = plan.make(job.read(spec_job), samples.shop())
  with_tool(() => {
    expect run_command("job -f table --view nw")
      == CommandResult { stdout: sheet.render(fitted, :nw) }
    expect run_command("job -f table --lists") == CommandResult { stdout: lists.as_text(fitted) }
  })
}

test "bad input is refused, and nothing is saved" with scenarios {
  with_tool(() => {
    expect run_command("-f table -o sheet", input: "up 1 m in 15\nsideways")
      == refused(`line 2 of the job: "sideways" has no meaning here`)
    expect run_command("job -f job -o sheet")
      == refused("line 1 of the table: there's no column called code")
    expect run_command("x -f table -o sheet") == refused(`"x": no such file or folder`)
    expect run_command("-f table -o sheet", input: [255]) == refused("the job isn't UTF-8 text")
    expect read_file("sheet") is none
  })
}

test "an input is never overwritten" with scenarios {
  with_tool(() => {
    expect run_command("job -f table -o job") == refused("--out is one of the inputs")
    expect run_command("job -f table -o ./job") == refused("--out is one of the inputs")
    expect run_command("job -f table -o ./table") == refused("--out is one of the inputs")
    expect read_file("job") == spec_job
  })
}

test "output that can't be saved has its own exit code" with scenarios {
  with_tool(() => {
    expect run_command("job -f table -o nowhere/sheet").exit_code == 3
  })
}

test "a name for the output that's too long isn't blamed on the job" with scenarios {
  with_tool(() => {
    expect run_command("job -f table -o {"a".repeat(300)}").exit_code == 3
  })
}

test "a file that can't be reached exits with 3 as the output, and 2 as an input" with scenarios {
  path = each("nowhere/x", "job/x", "a".repeat(300), "locked/x")
  with_tool(() => {
    write_file("locked/x", spec_job)
    scenarios.main_host().edit_disk(disk => { disk.denied = ["locked", "locked/x"] })
    for result in [
      run_command("job -f table -o {path}"),
      run_command("-f table -o {path}", input: spec_job),
    ] {
      expect result.exit_code == 3
      expect result.stderr.starts_with("piperun: can't write the output: ")
    }

    write_file("sheet", "yesterday's")
    expect run_command("{path} -f table -o sheet").exit_code == 2
    expect run_command("job -f {path} -o sheet").exit_code == 2
  })
}

test "whatever fails, the saved sheet is the old one or the new one" with scenarios {
  with_tool(() => {
    write_file("sheet", "yesterday's")
    check_all_or_nothing("job -f table -o sheet")
  })
}

// --- Flags

test "a short run is flagged, and the rest is still made" with scenarios {
  with_tool(() => {
    result = run_command("-f table", input: "up 1 m in 15, east 39 mm, up 1 m")
    expect result.exit_code == 1
    expect result.stderr
      == "piperun: Run 2 is too short: it's 39 mm, and its fittings need 40 mm.\n"
    expect result.stdout.contains("TOO SHORT")
  })
}

test "a collision is flagged, and the sheet is still made" with scenarios {
  with_tool(() => {
    result = run_command("-f table", input: "north 2 m in 22, east 1, south 1, west 2")
    expect result.exit_code == 1
    expect result.stderr == "piperun: Run 4 collides with run 1.\n"
    expect result.stdout.contains("Run 4 collides with run 1.")
  })
}

test "a title keeps its #, and a run that collides is still cut" with scenarios {
  said = """
    job: Flat #3
    # from the meter
    22 mm pipe, north 2 m  # along the wall
    east one, south one, west two
    """
  with_tool(() => {
    result = lists_for(said, shop: one_length)
    expect result.exit_code == 1
    expect result.stderr == "piperun: Run 4 collides with run 1.\n"
    expect result.stdout == """
      Flat #3

      Cut list (mm)
      Run  Dia  Way    Stated  From    Enters  Allow  To      Enters  Allow   Cut
        1   22  north    2000  open         -      0  A: E22      16     12  1988
        2   22  east     1000  A: E22      16     12  B: E22      16     12   976
        3   22  south    1000  B: E22      16     12  C: E22      16     12   976
        4   22  west     2000  C: E22      16     12  open         -      0  1988

      Picking list
      Quantity  Code   Description
             3  E22    Copper elbow 22
             2  P22-3  Copper tube 22 x 3 m

      Cutting plan (mm)
      Pipe  Code   Length  Run   Cut  Left
         1  P22-3    3000    1  1988  1012
                             2   976    36
         2  P22-3    3000    4  1988  1012
                             3   976    36

      Run 4 collides with run 1.

      """
  })
}

// --- The table, and the choice of parts

test "a table may have semicolons, capitals, and its own columns in its own order" with scenarios {
  shop = """
    Kind;Shelf;Depth;Face;Size;Code;Length
    Elbow;A1;16x11;26x23;22x15;E22-15;

    Pipe;rack;;;15;P15-2;2000
    """
  with_tool(() => {
    expect lists_for("up 900 mm in 15, east 1.25 m in 22", shop: shop) == printed("""
      Pipe run sketch

      Cut list (mm)
      Run  Dia  Way   Stated  From       Enters  Allow  To         Enters  Allow   Cut
        1   15  up       900  open            -      0  A: E22-15      11     12   888
        2   22  east    1250  A: E22-15      16     10  open            -      0  1240

      Picking list
      Quantity  Code    Description
             1  E22-15  elbow 22x15
             1  P15-2   15 mm pipe, 2000 mm
       1240 mm  pipe    22 mm pipe, in 1 piece

      Cutting plan (mm)
      Pipe  Code   Length  Run  Cut  Left
         1  P15-2    2000    1  888  1112
      """)
  })
}

test "a pipe's length in meters refuses the table" with scenarios {
  with_tool(() => {
    expect lists_for("22 mm pipe, north 2 m", shop: "{elbows_only}P22-3,pipe,22,,,3\n")
      == refused("line 3 of the table: a pipe's length must be at least 500 mm, and not 3")
  })
}

test "a run isn't flagged for the sake of a bulkier bush" with scenarios {
  with_tool(() => {
    write_file(
      "bushes",
      """
        code,kind,size,face,depth
        E35,elbow,35,23,7
        A,bush,35x28,41,20
        B,bush,35x28,33,9
        C,bush,28x22,11,5
        """,
    )
    expect run_command("-f bushes --lists", input: "north 1 m in 35, up 55 mm in 22") == printed("""
      Pipe run sketch

      Cut list (mm)
      Run  Dia  Way    Stated  From            Enters  Allow  To      Enters  Allow  Cut
        1   35  north    1000  open                 -      0  A: E35       7     16  984
        2   22  up         55  A: E35 + B + C       5     46  open         -      0    9

      Picking list
      Quantity  Code  Description
             1  B     bush 35x28
             1  C     bush 28x22
             1  E35   elbow 35
          9 mm  pipe  22 mm pipe, in 1 piece
        984 mm  pipe  35 mm pipe, in 1 piece
      """)
  })
}

test "an elbow isn't turned around to save a short run" with scenarios {
  with_tool(() => {
    write_file("lopsided", "code,kind,size,face,depth\nE,elbow,22,40x20,10\n")
    result = run_command("-f lopsided --lists", input: "north 30 mm in 22, up 1 m")
    expect result.exit_code == 1
    expect result.stderr
      == "piperun: Run 1 is too short: it's 30 mm, and its fittings need 40 mm.\n"
  })
}

// --- Lengths and diameters

test "lengths are said in words, and runs in line get a coupling or a reducer" with scenarios {
  said = "22 mm pipe, north two and a half meters, straight on twelve hundred mil, reduce to 15, straight on 80 cm, up a meter and a half, left half a meter"
  with_tool(() => {
    expect lists_for(said, shop: one_length) == printed("""
      Pipe run sketch

      Cut list (mm)
      Run  Dia  Way    Stated  From       Enters  Allow  To         Enters  Allow   Cut
        1   22  north    2500  open            -      0  A: C22         16      1  2499
        2   22  north    1200  A: C22         16      1  B: R22-15      16      3  1196
        3   15  north     800  B: R22-15      11      3  C: E15         11      9   788
        4   15  up       1500  C: E15         11      9  D: E15         11      9  1482
        5   15  west      500  D: E15         11      9  open            -      0   491

      Picking list
      Quantity  Code    Description
             1  C22     Copper coupling 22
             2  E15     Copper elbow 15
             2  P22-3   Copper tube 22 x 3 m
             1  R22-15  Copper reducing coupling 22 x 15
       2761 mm  pipe    15 mm pipe, in 3 pieces

      Cutting plan (mm)
      Pipe  Code   Length  Run   Cut  Left
         1  P22-3    3000    1  2499   501
         2  P22-3    3000    2  1196  1804
      """)
  })
}

test "a small bare number after centimeters is refused" with scenarios {
  with_tool(() => {
    expect lists_for("22 mm pipe, north 2 m, up 30 cm, east 3")
      == refused("line 1 of the job: say the unit of 3: m, cm or mm")
  })
}

test "a diameter isn't swapped with the length after it" with scenarios {
  with_tool(() => {
    expect lists_for("22 mm diameter 2 m north") == refused(
      `line 1 of the job: the number before "diameter" could be the diameter: say "22 mm pipe" or "in 22"`
    )
  })
}

test "a branch's length, and a half meter, aren't taken for the run before" with scenarios {
  with_tool(() => {
    expect lists_for("22 mm pipe, east 1 m to a 2 m branch up, north 1 m and a half meter west")
      == printed("""
        Pipe run sketch

        Cut list (mm)
        Run  Dia  Way    Stated  From    Enters  Allow  To      Enters  Allow   Cut
          1   22  east     1000  open         -      0  A: T22      16     13   987
          2   22  up       2000  A: T22      16     13  B: E22      16     12  1975
          3   22  north    1000  B: E22      16     12  C: E22      16     12   976
          4   22  west      500  C: E22      16     12  open         -      0   488

        Picking list
        Quantity  Code   Description
               2  E22    Copper elbow 22
               1  P22-2  Copper tube 22 x 2 m
               1  P22-3  Copper tube 22 x 3 m
               1  T22    Copper tee 22

        Cutting plan (mm)
        Pipe  Code   Length  Run   Cut  Left
           1  P22-3    3000    2  1975  1025
                               1   987    38
           2  P22-2    2000    3   976  1024
                               4   488   536
        """)
  })
}

test "a diameter that no run takes is refused" with scenarios {
  next = each("up 1 m in 22", "branch left 1 m in 22")
  with_tool(() => {
    expect lists_for("north 2 m in 22, reduce to 15, {next}") == refused(
      "line 1 of the job: a diameter of 15 mm was given on line 1, but no run has taken it"
    )
  })
}

test "the main's diameter waits at the tee for a branch with its own" with scenarios {
  with_tool(() => {
    expect lists_for(
      "north 2 m in 22, reduce to 15, branch left 1 m in 22, back, north 1 m, increase to 22, up 500 mm",
      shop: no_lengths,
    )
      == printed("""
        Pipe run sketch

        Cut list (mm)
        Run  Dia  Way    Stated  From             Enters  Allow  To         Enters  Allow   Cut
          1   22  north    2000  open                  -      0  A: T22         16     13  1987
          2   22  west     1000  A: T22               16     13  open            -      0   987
          3   15  north    1000  A: T22 + B22-15      11     34  B: E22-15      11     12   954
          4   22  up        500  B: E22-15            16     10  open            -      0   490

        Picking list
        Quantity  Code    Description
               1  B22-15  Copper fitting reducer 22 x 15
               1  E22-15  Copper reducing elbow 22 x 15
               1  T22     Copper tee 22
          954 mm  pipe    15 mm pipe, in 1 piece
         3464 mm  pipe    22 mm pipe, in 3 pieces
        """)
  })
}

test "reduce doesn't enlarge the pipe" with scenarios {
  with_tool(() => {
    expect lists_for("north 2 m in 15, reduce to 22, up 1 m") == refused(
      `line 1 of the job: "reduce to 22" would make the 15 mm pipe larger: if that's meant, say "change to 22"`
    )
  })
}

// --- Where a tee goes

test "a run to a tee has the tee at its far end" with scenarios {
  with_tool(() => {
    expect lists_for(
      "22 mm pipe, north 2 m, east 1 m to a tee, then up 500 mm in 15",
      shop: no_lengths,
    )
      == printed("""
        Pipe run sketch

        Cut list (mm)
        Run  Dia  Way    Stated  From          Enters  Allow  To            Enters  Allow   Cut
          1   22  north    2000  open               -      0  A: E22            16     12  1988
          2   22  east     1000  A: E22            16     12  B: T22-22-15      16      9   979
          3   15  up        500  B: T22-22-15      11     13  open               -      0   487

        Picking list
        Quantity  Code       Description
               1  E22        Copper elbow 22
               1  T22-22-15  Copper reducing tee 22 x 22 x 15
          487 mm  pipe       15 mm pipe, in 1 piece
         2967 mm  pipe       22 mm pipe, in 2 pieces
        """)
  })
}

test "the first run can lead to a tee" with scenarios {
  with_tool(() => {
    expect lists_for(
      "22 mm pipe, two meters north to a tee, left 30 cm, up 20, back to the tee, right 1.5 m",
      shop: no_lengths,
    )
      == printed("""
        Pipe run sketch

        Cut list (mm)
        Run  Dia  Way    Stated  From    Enters  Allow  To      Enters  Allow   Cut
          1   22  north    2000  open         -      0  A: T22      16     13  1987
          2   22  west      300  A: T22      16     13  B: E22      16     12   275
          3   22  up        200  B: E22      16     12  open         -      0   188
          4   22  east     1500  A: T22      16     13  open         -      0  1487

        Picking list
        Quantity  Code  Description
               1  E22   Copper elbow 22
               1  T22   Copper tee 22
         3937 mm  pipe  22 mm pipe, in 4 pieces
        """)
  })
}

test "a tee that could be at either end of a run is refused" with scenarios {
  with_tool(() => {
    expect lists_for("22 mm pipe, north 2 m, east 1 m tee, up 1 m") == refused(
      `line 1 of the job: a tee could be at either end of this run: say "east 1 m to a tee" for the far end, or "a tee, east 1 m" for the start`
    )
    expect lists_for("22 mm pipe, north 2 m, east to a tee, 1 m, up 1 m") == refused(
      `line 1 of the job: a run needs its direction and its length before "to a tee", as in "east 1 m to a tee"`
    )
  })
}

test "a tee and its branch are one tee" with scenarios {
  with_tool(() => {
    expect lists_for(
      "22 mm pipe, north 2 m to a tee, branch left 600 mm, back, straight on 1 m to a tee, then the 15 mm branch right 400 mm",
      shop: no_lengths,
    )
      == printed("""
        Pipe run sketch

        Cut list (mm)
        Run  Dia  Way    Stated  From          Enters  Allow  To            Enters  Allow   Cut
          1   22  north    2000  open               -      0  A: T22            16     13  1987
          2   22  west      600  A: T22            16     13  open               -      0   587
          3   22  north    1000  A: T22            16     13  B: T22-22-15      16      9   978
          4   15  east      400  B: T22-22-15      11     13  open               -      0   387

        Picking list
        Quantity  Code       Description
               1  T22        Copper tee 22
               1  T22-22-15  Copper reducing tee 22 x 22 x 15
          387 mm  pipe       15 mm pipe, in 1 piece
         3552 mm  pipe       22 mm pipe, in 3 pieces
        """)
  })
}

// --- A tee's size

test "a size before branch is the diameter" with scenarios {
  with_tool(() => {
    expect lists_for(
      "22 mm pipe, north 2 m, then a 15 mm branch to the left, 600 mm, back, straight on 1 m",
      shop: no_lengths,
    )
      == printed("""
        Pipe run sketch

        Cut list (mm)
        Run  Dia  Way    Stated  From          Enters  Allow  To            Enters  Allow   Cut
          1   22  north    2000  open               -      0  A: T22-22-15      16      9  1991
          2   15  west      600  A: T22-22-15      11     13  open               -      0   587
          3   22  north    1000  A: T22-22-15      16      9  open               -      0   991

        Picking list
        Quantity  Code       Description
               1  T22-22-15  Copper reducing tee 22 x 22 x 15
          587 mm  pipe       15 mm pipe, in 1 piece
         2982 mm  pipe       22 mm pipe, in 2 pieces
        """)
  })
}

test "a run can lead to a tee of a given size, and meters are still a length" with scenarios {
  with_tool(() => {
    expect lists_for(
      "22 mm pipe, up 1 m to a 15 mm tee, east 400 mm, back, up 800 mm, a 2 m branch north",
      shop: no_lengths,
    )
      == printed("""
        Pipe run sketch

        Cut list (mm)
        Run  Dia  Way    Stated  From          Enters  Allow  To            Enters  Allow   Cut
          1   22  up       1000  open               -      0  A: T22-22-15      16      9   991
          2   15  east      400  A: T22-22-15      11     13  open               -      0   387
          3   22  up        800  A: T22-22-15      16      9  B: T22            16     13   778
          4   22  north    2000  B: T22            16     13  open               -      0  1987

        Picking list
        Quantity  Code       Description
               1  T22        Copper tee 22
               1  T22-22-15  Copper reducing tee 22 x 22 x 15
          387 mm  pipe       15 mm pipe, in 1 piece
         3756 mm  pipe       22 mm pipe, in 3 pieces
        """)
  })
}

test "a branch that has only a size and a direction is refused" with scenarios {
  with_tool(() => {
    expect lists_for("22 mm pipe, north 2 m, then a 15 mm branch to the left") == refused(
      `line 1 of the job: a run has a direction, but no length (15 mm is the branch's diameter: add a length, as in "a 15 mm tee, left 1 m")`
    )
  })
}

test "a tee's size doesn't reduce the main" with scenarios {
  said = each(
    "22 mm pipe, north 2 m to a 15 mm tee, left 1 m, back, off the 15 mm tee, straight on 1 m",
    "22 mm pipe, north 2 m, a 15 mm tee, straight on 1 m, back, left 1 m",
  )

  with_tool(() => {
    expect lists_for(said) == refused(
      `line 1 of the job: 15 mm was said of a tee or a branch, but this run goes straight on: leave the size out, or to resize the main, say "straight on 1 m in 15"`
    )
  })
}

test "a size that a comma parts from its tee is the run's own" with scenarios {
  said = "22 mm pipe, north 2 m, a tee, in 15, straight on 1 m, back, left 600 mm"
  with_tool(() => {
    expect lists_for(said, shop: one_length) == printed("""
      Pipe run sketch

      Cut list (mm)
      Run  Dia  Way    Stated  From             Enters  Allow  To      Enters  Allow   Cut
        1   22  north    2000  open                  -      0  A: T22      16     13  1987
        2   15  north    1000  A: T22 + B22-15      11     34  open         -      0   966
        3   22  west      600  A: T22               16     13  open         -      0   587

      Picking list
      Quantity  Code    Description
             1  B22-15  Copper fitting reducer 22 x 15
             1  P22-3   Copper tube 22 x 3 m
             1  T22     Copper tee 22
        966 mm  pipe    15 mm pipe, in 1 piece

      Cutting plan (mm)
      Pipe  Code   Length  Run   Cut  Left
         1  P22-3    3000    1  1987  1013
                             3   587   426
      """)
  })
}

test "both ends of a tee take the size that was said of it, if the main arrives by its side"
    with scenarios {
  said = "22 mm pipe, north 2 m, a branch in 15 and a half meter left, back, off the 15 mm tee, right 400 mm"
  with_tool(() => {
    expect lists_for(said, shop: one_length) == printed("""
      Pipe run sketch

      Cut list (mm)
      Run  Dia  Way    Stated  From             Enters  Allow  To      Enters  Allow   Cut
        1   22  north    2000  open                  -      0  A: T22      16     13  1987
        2   15  west      500  A: T22 + B22-15      11     34  open         -      0   466
        3   15  east      400  A: T22 + B22-15      11     34  open         -      0   366

      Picking list
      Quantity  Code    Description
             2  B22-15  Copper fitting reducer 22 x 15
             1  P22-3   Copper tube 22 x 3 m
             1  T22     Copper tee 22
        832 mm  pipe    15 mm pipe, in 2 pieces

      Cutting plan (mm)
      Pipe  Code   Length  Run   Cut  Left
         1  P22-3    3000    1  1987  1013
      """)
  })
}

// --- "The tee"

test "speaking of a tee that's already there doesn't make another" with scenarios {
  said = each(
    "22 mm pipe, north 2 m, branch left 1 m, then on the branch, up 1 m",
    "22 mm pipe, north 2 m, branch left 1 m in 15, go to the tee, north 1 m",
  )

  with_tool(() => {
    expect lists_for(said) == refused(
      `line 1 of the job: the job already has a tee, so "the tee" or "the branch" is unclear: say "a branch" for a new one, "back" to return, or just the next run to carry on`
    )
  })
}

test "the tee can still be the first, end a run or follow back" with scenarios {
  with_tool(() => {
    expect lists_for(
      "22 mm pipe, north 2 m, the branch left 1 m, up 1 m to the tee, east 500 mm in 15, back, off the tee, up 400 mm",
      shop: no_lengths,
    )
      == printed("""
        Pipe run sketch

        Cut list (mm)
        Run  Dia  Way    Stated  From          Enters  Allow  To            Enters  Allow   Cut
          1   22  north    2000  open               -      0  A: T22            16     13  1987
          2   22  west     1000  A: T22            16     13  B: E22            16     12   975
          3   22  up       1000  B: E22            16     12  C: T22-22-15      16      9   979
          4   15  east      500  C: T22-22-15      11     13  open               -      0   487
          5   22  up        400  C: T22-22-15      16      9  open               -      0   391

        Picking list
        Quantity  Code       Description
               1  E22        Copper elbow 22
               1  T22        Copper tee 22
               1  T22-22-15  Copper reducing tee 22 x 22 x 15
          487 mm  pipe       15 mm pipe, in 1 piece
         4332 mm  pipe       22 mm pipe, in 4 pieces
        """)
  })
}

test "back goes to the right tee after back, off the tee" with scenarios {
  said = """
    22 mm pipe, north 2 m
    a 15 mm branch up 1 m, branch east 1 m, branch north 1 m
    back, {each("off the tee", "on the branch")}, east 1 m
    back, back, straight on 1 m
    """
  with_tool(() => {
    expect lists_for(said) == printed("""
      Pipe run sketch

      Cut list (mm)
      Run  Dia  Way    Stated  From          Enters  Allow  To            Enters  Allow   Cut
        1   22  north    2000  open               -      0  A: T22-22-15      16      9  1991
        2   15  up       1000  A: T22-22-15      11     13  B: T15            11      9   978
        3   15  east     1000  B: T15            11      9  C: T15            11      9   982
        4   15  north    1000  C: T15            11      9  open               -      0   991
        5   15  east     1000  C: T15            11      9  open               -      0   991
        6   22  north    1000  A: T22-22-15      16      9  open               -      0   991

      Picking list
      Quantity  Code       Description
             2  P15-3      15 mm pipe, 3000 mm
             1  P22-3      Copper tube 22 x 3 m
             2  T15        Copper tee 15
             1  T22-22-15  Copper reducing tee 22 x 22 x 15

      Cutting plan (mm)
      Pipe  Code   Length  Run   Cut  Left
         1  P15-3    3000    4   991  2009
                             5   991  1018
                             3   982    36
         2  P15-3    3000    2   978  2022
         3  P22-3    3000    1  1991  1009
                             6   991    18
      """)
  })
}

test "back to the main is still read after back, off the tee" with scenarios {
  said = "22 mm pipe, north 2 m, branch left 1 m, back, off the tee, north 1 m, branch left 600 mm in 15, back to the main, north 500 mm"
  with_tool(() => {
    expect lists_for(said) == printed("""
      Pipe run sketch

      Cut list (mm)
      Run  Dia  Way    Stated  From          Enters  Allow  To            Enters  Allow   Cut
        1   22  north    2000  open               -      0  A: T22            16     13  1987
        2   22  west     1000  A: T22            16     13  open               -      0   987
        3   22  north    1000  A: T22            16     13  B: T22-22-15      16      9   978
        4   15  west      600  B: T22-22-15      11     13  open               -      0   587
        5   22  north     500  B: T22-22-15      16      9  open               -      0   491

      Picking list
      Quantity  Code       Description
             1  P15-3      15 mm pipe, 3000 mm
             1  P22-2      Copper tube 22 x 2 m
             1  P22-3      Copper tube 22 x 3 m
             1  T22        Copper tee 22
             1  T22-22-15  Copper reducing tee 22 x 22 x 15

      Cutting plan (mm)
      Pipe  Code   Length  Run   Cut  Left
         1  P15-3    3000    4   587  2413
         2  P22-3    3000    1  1987  1013
                             2   987    26
         3  P22-2    2000    3   978  1022
                             5   491   531
      """)
  })
}

test "the tee after back is refused if no run follows" with scenarios {
  with_tool(() => {
    expect lists_for("22 mm pipe, north 2 m, branch left 1 m, back, off the tee")
      == refused("line 1 of the job: a branch needs a direction and a length")
  })
}

// --- The cutting plan

test "pieces share lengths, and a shorter length is pulled where it will do" with scenarios {
  with_tool(() => {
    expect lists_for(
      "22 mm pipe, north 1.8 m, up 1.6 m, east 1.6 m, a 15 mm branch down 900 mm, back, east 1.3 m, north 800 mm"
    )
      == printed("""
        Pipe run sketch

        Cut list (mm)
        Run  Dia  Way    Stated  From          Enters  Allow  To            Enters  Allow   Cut
          1   22  north    1800  open               -      0  A: E22            16     12  1788
          2   22  up       1600  A: E22            16     12  B: E22            16     12  1576
          3   22  east     1600  B: E22            16     12  C: T22-22-15      16      9  1579
          4   15  down      900  C: T22-22-15      11     13  open               -      0   887
          5   22  east     1300  C: T22-22-15      16      9  D: E22            16     12  1279
          6   22  north     800  D: E22            16     12  open               -      0   788

        Picking list
        Quantity  Code       Description
               3  E22        Copper elbow 22
               1  P15-3      15 mm pipe, 3000 mm
               1  P22-2      Copper tube 22 x 2 m
               2  P22-3      Copper tube 22 x 3 m
               1  T22-22-15  Copper reducing tee 22 x 22 x 15

        Cutting plan (mm)
        Pipe  Code   Length  Run   Cut  Left
           1  P15-3    3000    4   887  2113
           2  P22-3    3000    1  1788  1212
                               6   788   424
           3  P22-3    3000    3  1579  1421
                               5  1279   142
           4  P22-2    2000    2  1576   424
        """)
  })
}

test "a short run takes no pipe, and a diameter with no lengths keeps its total" with scenarios {
  shop = small_table_without(["P15-3"])
  with_tool(() => {
    result =
      lists_for("22 mm pipe, north 2 m, up 50 mm, east 1 m, a 15 mm branch down 4 m", shop: shop)
    expect result.exit_code == 1
    expect result.stderr
      == "piperun: Run 2 is too short: it's 50 mm, and its fittings need 56 mm.\n"
    expect result.stdout == """
      Pipe run sketch

      Cut list (mm)
      Run  Dia  Way    Stated  From          Enters  Allow  To            Enters  Allow        Cut
        1   22  north    2000  open               -      0  A: E22            16     12       1988
        2   22  up         50  A: E22            16     12  B: E22            16     12  TOO SHORT
        3   22  east     1000  B: E22            16     12  C: T22-22-15      16      9        979
        4   15  down     4000  C: T22-22-15      11     13  open               -      0       3987

      Picking list
      Quantity  Code       Description
             2  E22        Copper elbow 22
             1  P22-3      Copper tube 22 x 3 m
             1  T22-22-15  Copper reducing tee 22 x 22 x 15
       3987 mm  pipe       15 mm pipe, in 1 piece
             -  pipe       22 mm pipe, without 1 run too short to cut

      Cutting plan (mm)
      Pipe  Code   Length  Run   Cut  Left
         1  P22-3    3000    1  1988  1012
                             3   979    33

      Run 2 is too short: it's 50 mm, and its fittings need 56 mm.

      """
  })
}

test "the saw takes room between the pieces of a length" with scenarios {
  with_tool(() => {
    expect lists_for("22 mm pipe, north 1511 mm, up 1523 mm, east 1024 mm, up 1011 mm", "--saw 2")
      == printed("""
        Pipe run sketch

        Cut list (mm)
        Run  Dia  Way    Stated  From    Enters  Allow  To      Enters  Allow   Cut
          1   22  north    1511  open         -      0  A: E22      16     12  1499
          2   22  up       1523  A: E22      16     12  B: E22      16     12  1499
          3   22  east     1024  B: E22      16     12  C: E22      16     12  1000
          4   22  up       1011  C: E22      16     12  open         -      0   999

        Picking list
        Quantity  Code   Description
               3  E22    Copper elbow 22
               2  P22-3  Copper tube 22 x 3 m

        Cutting plan (mm)
        Pipe  Code   Length  Run   Cut  Left
           1  P22-3    3000    1  1499  1499
                               2  1499     0
           2  P22-3    3000    3  1000  1998
                               4   999   997
        """)
  })
}

test "the saw is from 0 to 10, and never changes the cut list" with scenarios {
  said = "22 mm pipe, up 1 m, north 7 m"
  with_tool(() => {
    plain = lists_for(said)
    expect lists_for(said, "--saw 0") == plain
    widest = lists_for(said, "--saw 10")
    expect widest.exit_code == 0 and widest.stdout != plain.stdout
    expect widest.stdout.cut_text("Picking list").0 == plain.stdout.cut_text("Picking list").0
    for bad in ["--saw 11", "--saw -1", "--saw 2.5", "--saw 2mm", "--saw=", "--saw"] {
      result = lists_for(said, bad)
      expect result.exit_code == 2 and result.stdout == "" and result.stderr.contains("--saw")
    }
  })
}

// --- Long runs

test "a long run is split, and its joints get couplings" with scenarios {
  with_tool(() => {
    expect lists_for("22 mm pipe, up 1 m, north 7 m, east 500 mm") == printed("""
      Pipe run sketch

      Cut list (mm)
      Run  Dia  Way    Stated  From    Enters  Allow  To      Enters  Allow   Cut
        1   22  up       1000  open         -      0  A: E22      16     12   988
       2a   22  north    3013  A: E22      16     12  C: C22      16      1  3000
       2b   22  north    3002  C: C22      16      1  D: C22      16      1  3000
       2c   22  north     985  D: C22      16      1  B: E22      16     12   972
        3   22  east      500  B: E22      16     12  open         -      0   488

      Picking list
      Quantity  Code   Description
             2  C22    Copper coupling 22
             2  E22    Copper elbow 22
             3  P22-3  Copper tube 22 x 3 m

      Cutting plan (mm)
      Pipe  Code   Length  Run   Cut  Left
         1  P22-3    3000   2a  3000     0
         2  P22-3    3000   2b  3000     0
         3  P22-3    3000    1   988  2012
                            2c   972  1040
                             3   488   552
      """)
  })
}

test "the piece before the last gives up enough for it" with scenarios {
  with_tool(() => {
    expect lists_for("22 mm pipe, north 3012 mm, east 3013 mm") == printed("""
      Pipe run sketch

      Cut list (mm)
      Run  Dia  Way    Stated  From    Enters  Allow  To      Enters  Allow   Cut
        1   22  north    3012  open         -      0  A: E22      16     12  3000
       2a   22  east     2912  A: E22      16     12  B: C22      16      1  2899
       2b   22  east      101  B: C22      16      1  open         -      0   100

      Picking list
      Quantity  Code   Description
             1  C22    Copper coupling 22
             1  E22    Copper elbow 22
             2  P22-3  Copper tube 22 x 3 m

      Cutting plan (mm)
      Pipe  Code   Length  Run   Cut  Left
         1  P22-3    3000    1  3000     0
         2  P22-3    3000   2a  2899   101
                            2b   100     1
      """)
  })
}

test "a joint is bushed down if the table has no coupling of its size" with scenarios {
  with_tool(() => {
    expect lists_for("north 4 m in 15", shop: small_table_without(["R22-15"])) == printed("""
      Pipe run sketch

      Cut list (mm)
      Run  Dia  Way    Stated  From             Enters  Allow  To               Enters  Allow   Cut
       1a   15  north    3022  open                  -      0  A: C22 + B22-15      11     22  3000
       1b   15  north     978  A: C22 + B22-15      11     22  open                  -      0   956

      Picking list
      Quantity  Code    Description
             2  B22-15  Copper fitting reducer 22 x 15
             1  C22     Copper coupling 22
             2  P15-3   15 mm pipe, 3000 mm

      Cutting plan (mm)
      Pipe  Code   Length  Run   Cut  Left
         1  P15-3    3000   1a  3000     0
         2  P15-3    3000   1b   956  2044
      """)
  })
}

test "a long run is refused if the table has no coupling" with scenarios {
  shop = "{elbows_only}P22-3,pipe,22,,,3000\nP22-2,pipe,22,,,2000\n"
  with_tool(() => {
    expect lists_for("22 mm pipe, up 1 m, north 4 m", shop: shop) == refused(
      "line 1 of the job: run 2 is too long for one 3000 mm length, and the table has no coupling for 22 mm, even with bushes"
    )
  })
}

// --- Trim

test "each open end is sawn longer, and the plan goes by Sawn" with scenarios {
  with_tool(() => {
    expect lists_for(
      "22 mm pipe, north 1.2 m, up 800 mm, a 15 mm branch east 600 mm, back, up 500 mm",
      "--trim 50",
    )
      == printed("""
        Pipe run sketch

        Cut list (mm)
        Run  Dia  Way    Stated  From          Enters  Allow  To            Enters  Allow   Cut  Trim  Sawn
          1   22  north    1200  open               -      0  A: E22            16     12  1188    50  1238
          2   22  up        800  A: E22            16     12  B: T22-22-15      16      9   779     0   779
          3   15  east      600  B: T22-22-15      11     13  open               -      0   587    50   637
          4   22  up        500  B: T22-22-15      16      9  open               -      0   491    50   541

        Picking list
        Quantity  Code       Description
               1  E22        Copper elbow 22
               1  P15-3      15 mm pipe, 3000 mm
               1  P22-3      Copper tube 22 x 3 m
               1  T22-22-15  Copper reducing tee 22 x 22 x 15

        Cutting plan (mm)
        Pipe  Code   Length  Run  Sawn  Left
           1  P15-3    3000    3   637  2363
           2  P22-3    3000    1  1238  1762
                               2   779   983
                               4   541   442
        """)
  })
}

test "a piece that's open at both ends gets the trim twice, and may take a longer length"
    with scenarios {
  with_tool(() => {
    expect lists_for("north 1950 mm in 22", "--trim 30") == printed("""
      Pipe run sketch

      Cut list (mm)
      Run  Dia  Way    Stated  From  Enters  Allow  To    Enters  Allow   Cut  Trim  Sawn
        1   22  north    1950  open       -      0  open       -      0  1950    60  2010

      Picking list
      Quantity  Code   Description
             1  P22-3  Copper tube 22 x 3 m

      Cutting plan (mm)
      Pipe  Code   Length  Run  Sawn  Left
         1  P22-3    3000    1  2010   990
      """)
  })
}

test "a tee's unused outlet gets no trim" with scenarios {
  with_tool(() => {
    expect lists_for(
      "22 mm pipe, north 600 mm, up 750 mm, a 15 mm branch east 400 mm",
      "--trim 300",
    )
      == printed("""
        Pipe run sketch

        Cut list (mm)
        Run  Dia  Way    Stated  From          Enters  Allow  To            Enters  Allow  Cut  Trim  Sawn
          1   22  north     600  open               -      0  A: E22            16     12  588   300   888
          2   22  up        750  A: E22            16     12  B: T22-22-15      16      9  729     0   729
          3   15  east      400  B: T22-22-15      11     13  open               -      0  387   300   687

        Picking list
        Quantity  Code       Description
               1  E22        Copper elbow 22
               1  P15-3      15 mm pipe, 3000 mm
               1  P22-2      Copper tube 22 x 2 m
               1  T22-22-15  Copper reducing tee 22 x 22 x 15

        Cutting plan (mm)
        Pipe  Code   Length  Run  Sawn  Left
           1  P15-3    3000    3   687  2313
           2  P22-2    2000    1   888  1112
                               2   729   383
        """)
  })
}

test "the pieces are ordered by Sawn, and Left falls by it and the saw" with scenarios {
  with_tool(() => {
    expect lists_for("22 mm pipe, north 960 mm, up 1 m, east 970 mm", "--trim 56 --saw 3")
      == printed("""
        Pipe run sketch

        Cut list (mm)
        Run  Dia  Way    Stated  From    Enters  Allow  To      Enters  Allow  Cut  Trim  Sawn
          1   22  north     960  open         -      0  A: E22      16     12  948    56  1004
          2   22  up       1000  A: E22      16     12  B: E22      16     12  976     0   976
          3   22  east      970  B: E22      16     12  open         -      0  958    56  1014

        Picking list
        Quantity  Code   Description
               2  E22    Copper elbow 22
               1  P22-3  Copper tube 22 x 3 m

        Cutting plan (mm)
        Pipe  Code   Length  Run  Sawn  Left
           1  P22-3    3000    3  1014  1983
                               1  1004   976
                               2   976     0
        """)
  })
}

test "a short run gets no trim, and a diameter with no lengths totals its Sawn" with scenarios {
  shop = small_table_without(["P15-3"])
  with_tool(() => {
    result = lists_for(
      "22 mm pipe, north 1 m, a 15 mm branch up 700 mm, east 400 mm, back, north 20 mm",
      "--trim 40",
      shop,
    )
    expect result.exit_code == 1
    expect result.stderr
      == "piperun: Run 4 is too short: it's 20 mm, and its fittings need 25 mm.\n"
    expect result.stdout == """
      Pipe run sketch

      Cut list (mm)
      Run  Dia  Way    Stated  From          Enters  Allow  To            Enters  Allow        Cut  Trim  Sawn
        1   22  north    1000  open               -      0  A: T22-22-15      16      9        991    40  1031
        2   15  up        700  A: T22-22-15      11     13  B: E15            11      9        678     0   678
        3   15  east      400  B: E15            11      9  open               -      0        391    40   431
        4   22  north      20  A: T22-22-15      16      9  open               -      0  TOO SHORT     -     -

      Picking list
      Quantity  Code       Description
             1  E15        Copper elbow 15
             1  P22-2      Copper tube 22 x 2 m
             1  T22-22-15  Copper reducing tee 22 x 22 x 15
       1109 mm  pipe       15 mm pipe, in 2 pieces
             -  pipe       22 mm pipe, without 1 run too short to cut

      Cutting plan (mm)
      Pipe  Code   Length  Run  Sawn  Left
         1  P22-2    2000    1  1031   969

      Run 4 is too short: it's 20 mm, and its fittings need 25 mm.

      """
  })
}

test "a trim of 0 adds no columns" with scenarios {
  with_tool(() => {
    expect lists_for("north 1950 mm in 22", "--trim 0") == printed("""
      Pipe run sketch

      Cut list (mm)
      Run  Dia  Way    Stated  From  Enters  Allow  To    Enters  Allow   Cut
        1   22  north    1950  open       -      0  open       -      0  1950

      Picking list
      Quantity  Code   Description
             1  P22-2  Copper tube 22 x 2 m

      Cutting plan (mm)
      Pipe  Code   Length  Run   Cut  Left
         1  P22-2    2000    1  1950    50
      """)
  })
}

test "the trim is whole millimeters from 0 to 300" with scenarios {
  with_tool(() => {
    for bad in ["--trim 301", "--trim -1", "--trim 2.5", "--trim 50mm", "--trim=", "--trim"] {
      result = lists_for("north 1 m in 22", bad)
      expect result.exit_code == 2 and result.stdout == "" and result.stderr.contains("--trim")
    }
  })
}

// --- Trim on long runs

test "a split run only gets trim on the piece at its open end" with scenarios {
  with_tool(() => {
    expect lists_for("22 mm pipe, up 1 m, north 4 m", "--trim 75") == printed("""
      Pipe run sketch

      Cut list (mm)
      Run  Dia  Way    Stated  From    Enters  Allow  To      Enters  Allow   Cut  Trim  Sawn
        1   22  up       1000  open         -      0  A: E22      16     12   988    75  1063
       2a   22  north    3013  A: E22      16     12  B: C22      16      1  3000     0  3000
       2b   22  north     987  B: C22      16      1  open         -      0   986    75  1061

      Picking list
      Quantity  Code   Description
             1  C22    Copper coupling 22
             1  E22    Copper elbow 22
             2  P22-3  Copper tube 22 x 3 m

      Cutting plan (mm)
      Pipe  Code   Length  Run  Sawn  Left
         1  P22-3    3000   2a  3000     0
         2  P22-3    3000    1  1063  1937
                            2b  1061   876
      """)
  })
}

test "a joint is moved, so that the first piece has room for its trim" with scenarios {
  with_tool(() => {
    expect lists_for("22 mm pipe, north 4 m, up 1 m", "--trim 50") == printed("""
      Pipe run sketch

      Cut list (mm)
      Run  Dia  Way    Stated  From    Enters  Allow  To      Enters  Allow   Cut  Trim  Sawn
       1a   22  north    2951  open         -      0  B: C22      16      1  2950    50  3000
       1b   22  north    1049  B: C22      16      1  A: E22      16     12  1036     0  1036
        2   22  up       1000  A: E22      16     12  open         -      0   988    50  1038

      Picking list
      Quantity  Code   Description
             1  C22    Copper coupling 22
             1  E22    Copper elbow 22
             2  P22-3  Copper tube 22 x 3 m

      Cutting plan (mm)
      Pipe  Code   Length  Run  Sawn  Left
         1  P22-3    3000   1a  3000     0
         2  P22-3    3000    2  1038  1962
                            1b  1036   926
      """)
  })
}

test "a run is split if it only outgrows the stock with its trim" with scenarios {
  with_tool(() => {
    expect lists_for("22 mm pipe, up 1 m, north 3 m", "--trim 50") == printed("""
      Pipe run sketch

      Cut list (mm)
      Run  Dia  Way    Stated  From    Enters  Allow  To      Enters  Allow   Cut  Trim  Sawn
        1   22  up       1000  open         -      0  A: E22      16     12   988    50  1038
       2a   22  north    2899  A: E22      16     12  B: C22      16      1  2886     0  2886
       2b   22  north     101  B: C22      16      1  open         -      0   100    50   150

      Picking list
      Quantity  Code   Description
             1  C22    Copper coupling 22
             1  E22    Copper elbow 22
             1  P22-2  Copper tube 22 x 2 m
             1  P22-3  Copper tube 22 x 3 m

      Cutting plan (mm)
      Pipe  Code   Length  Run  Sawn  Left
         1  P22-3    3000   2a  2886   114
         2  P22-2    2000    1  1038   962
                            2b   150   812
      """)
  })
}

test "a joint is added, so that the last piece has room for its trim" with scenarios {
  with_tool(() => {
    expect lists_for("north 5950 mm in 22", "--trim 50") == printed("""
      Pipe run sketch

      Cut list (mm)
      Run  Dia  Way    Stated  From    Enters  Allow  To      Enters  Allow   Cut  Trim  Sawn
       1a   22  north    2951  open         -      0  A: C22      16      1  2950    50  3000
       1b   22  north    2898  A: C22      16      1  B: C22      16      1  2896     0  2896
       1c   22  north     101  B: C22      16      1  open         -      0   100    50   150

      Picking list
      Quantity  Code   Description
             2  C22    Copper coupling 22
             1  P22-2  Copper tube 22 x 2 m
             2  P22-3  Copper tube 22 x 3 m

      Cutting plan (mm)
      Pipe  Code   Length  Run  Sawn  Left
         1  P22-3    3000   1a  3000     0
         2  P22-3    3000   1b  2896   104
         3  P22-2    2000   1c   150  1850
      """)
  })
}

test "a run that only needs a coupling for its trim is refused if the table has none"
    with scenarios {
  shop = "{elbows_only}P22-3,pipe,22,,,3000\n"
  with_tool(() => {
    expect lists_for("22 mm pipe, up 1 m, north 3 m", "--trim 13", shop) == refused(
      "line 1 of the job: run 2 is too long for one 3000 mm length with its trim, and the table has no coupling for 22 mm, even with bushes"
    )
  })
}
