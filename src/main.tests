// These tests run the real main on a simulated machine. So do those in command/, which has a file
// for each topic.
import server/scenarios { CommandResult, run_command, start_command }
import ./command/panels { small, small_report }

pub fn with_tool(scene: fn()) {
  scenarios.run(main, autostart: false, files: [("small.csv", small)], scene)
}

pub fn refusal(exit_code: u8, message: Str) -> CommandResult {
  CommandResult { exit_code, stderr: "tastetest: {message}\n" }
}

test "a panel is read from a file or from standard input" with scenarios {
  with_tool(() => {
    expected = CommandResult { stdout: small_report }
    expect run_command("small.csv") == expected
    expect run_command("", input: small) == expected
    expect run_command("-", input: small) == expected
  })
}

// A thorough run damages this too, so it has each part of the format.
test "a spreadsheet's export gets a whole report" with scenarios {
  rows = [
    "\u{feff}Recipe,\"hot, \"\"dry\"\"\",TASTER",
    "old,-1.5,Zoë",
    " new ,\"2e1\",ZOË",
    "",
    "NEW,+.5,\"Bo\nB\"",
    "old,0,\"Bo\nB\"",
    ",,",
  ]

  // Both tasters found the new recipe hotter, so only flipping both or neither is as extreme.
  expected = """
    2 tasters, 2 recipes, 1 attribute
    Exact: all 4 arrangements were counted.

    attribute      old     new  count      p  adj. count  adj. p  holds up
    hot, "dry"  -0.750  10.250      2  0.500           2   0.500  no

    Differences that hold up at 0.05, allowing for 1 attribute: 0
    No difference could hold up with fewer than 6 tasters.

    """
  with_tool(() => {
    expect run_command("", input: rows.join("\r\n")) == CommandResult { stdout: expected }
  })
}

test "a name keeps its first spelling, in any order of rows" with scenarios {
  input = "\u{feff}Recipe,sweet,TASTER,salty\r\nOld,3,Zoë,5\r\n new ,5,Bo,6\r\n\r\n"
    + "NEW,6.5,ZOË,4\r\nold,2,Cy,5\r\nold,4, bo ,4\r\nnew,6,Cy,5\r\n,,,\r\n"
  expected = """
    3 tasters, 2 recipes, 2 attributes
    Exact: all 8 arrangements were counted.

    attribute    Old    new  count      p  adj. count  adj. p  holds up
    sweet      3.000  5.833      2  0.250           2   0.250  no
    salty       4.67   5.00      8   1.00           8    1.00  no

    Differences that hold up at 0.05, allowing for 2 attributes: 0
    No difference could hold up with fewer than 6 tasters.

    """
  with_tool(() => {
    expect run_command("-", input) == CommandResult { stdout: expected }
  })
}

test "ties in tenths count, and a flat attribute has a p-value of 1" with scenarios {
  input = """
    taster,recipe,flat,sweet,bitter
    Ann,old,5,0.1,0
    Ann,new,5,0,10
    Bo,old,5,0.2,0
    Bo,new,5,0,20
    Cy,old,5,0,30
    Cy,new,5,0.3,0
    Di,old,5,1,0
    Di,new,5,0,100

    """
  expected = """
    4 tasters, 2 recipes, 3 attributes
    Exact: all 16 arrangements were counted.

    attribute    old    new  count      p  adj. count  adj. p  holds up
    sweet      0.325  0.075     10  0.625          10   0.625  no
    bitter      7.50  32.50     10  0.625          10   0.625  no
    flat        5.00   5.00     16   1.00          16    1.00  no

    Differences that hold up at 0.05, allowing for 3 attributes: 0
    No difference could hold up with fewer than 6 tasters.

    """
  with_tool(() => {
    expect run_command("--threads 7", input) == CommandResult { stdout: expected }
  })
}

test "a difference holds up if its adjusted p-value is at most alpha" with scenarios {
  with_tool(() => {
    expect run_command("small.csv --alpha 0.015625").stdout.ends_with("3 attributes: 1\n")
    expect run_command("small.csv --alpha 0.015624").stdout
      .ends_with("3 attributes: 0\nNo difference could hold up with fewer than 8 tasters.\n")
    for alpha in ["0", "1", "5", "-0.1", "low"] {
      expect run_command("small.csv --alpha {alpha}").exit_code == 2
    }
  })
}

test "the report is the same at any thread count" with scenarios {
  with_tool(() => {
    for count in [1, 3, 128, 256] {
      expect run_command("small.csv --threads {count}") == CommandResult { stdout: small_report }
    }

    expect run_command("small.csv --threads 0").exit_code == 2
  })
}

test "a reader that goes away ends the tool with 141" with scenarios {
  with_tool(() => {
    process = start_command("small.csv")
    process.close_output()
    expect process.wait_for_exit(1m) == 141
  })
}

test "each default that --help words by hand is the real one" with scenarios {
  with_tool(() => {
    help = run_command("--help").stdout
    for core_count in 2..=16 {
      expect help.contains("if not {threads.default_count(core_count) / core_count} for each core")
    }

    expect help.contains("over ten billion")
    expect method.choose(:automatic, 10.pow(10), 1) is :exact(_)
    expect method.choose(:automatic, 10.pow(10) + 1, 1) is :sampled(_, _)
  })
}
