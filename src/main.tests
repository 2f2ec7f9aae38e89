// These tests run the real main on a simulated machine.
import server/scenarios { CommandResult, run_command, start_command }

const setup = """
  box 60x40x80 wall 20 polyurethane at 5 cell 20
  ice hard 60x40x20 40 g at -20
  ice sweating 60x40x20 40 g at 0
  carton measles 40x40x20 15 g at 5 freezes 0 warm 8
  air 06:00 25
  air 07:30 30
  open 06:30 for 1 min

  """

const frozen = "layout hard\nput hard at 0,0,0\nput measles at 0,0,20\n"
const bare = "layout no ice\nput measles at 0,0,0\n"
const sandwich = """
  layout sandwich
  put sweating at 0,0,0
  put measles at 0,0,20
  put sweating at 0,0,40

  """

fn with_tool(scene: fn()) {
  bad = setup + frozen + bare
  good = bad + sandwich
  scenarios.run(main, autostart: false, files: [("good", good.bytes), ("bad", bad.bytes)], scene)
}

test "ranks the layouts, and exits with 0 if one is safe" with scenarios {
  with_tool(() => {
    expect run_command("good") == CommandResult { stdout: good_report }
    expect run_command("", input: setup + frozen + bare + sandwich).stdout == good_report
  })
}

test "--all shows a thermometer for every layout, best first" with scenarios {
  with_tool(() => {
    report = run_command("good --all").stdout
    expect report.starts_with(good_report)
    expect report.lines().filter(line => line.starts_with("To check") or line.starts_with("No med"))
      == [
        `To check "sandwich":`,
        "No medicine comes nearer to being too warm than there.",
        `To check "no ice":`,
        "No medicine gets too warm sooner than there.",
        `To check "hard":`,
        "No medicine freezes sooner than there.",
      ]
  })
}

test "on a frosty morning, the thermometer watches for freezing" with scenarios {
  frosty = setup.replace("06:00 25", "06:00 -1").replace("07:30 30", "07:30 0")
  with_tool(() => {
    result = run_command("", input: frosty + bare)
    expect result.exit_code == 0
    expect result.stdout.contains("nearer to freezing") and result.stdout.contains("The box loses")
  })
}

test "a thin carton on hard ice doesn't get its thermometer on top" with scenarios {
  with_tool(() => {
    report = run_command("", input: setup + frozen).stdout
    expect report.lines().filter(line => line.starts_with("Put a") or line.starts_with("That's"))
      == [
        "Put a thermometer just inside measles, at its front right edge.",
        "That's 30 mm from the left wall, 10 mm from the front and 30 mm above the floor.",
      ]
  })
}

test "if hard ice freezes two medicines, the verdict says so of both" with scenarios {
  insulin = "carton insulin 20x40x20 8 g at 5 freezes 0 warm 8\n"
  with_tool(() => {
    report = run_command("", input: setup + insulin + frozen + "put insulin at 40,0,20\n").stdout
    expect report.contains("measles FREEZES at") and report.contains("insulin FREEZES at")
  })
}

fn case_text(file: Str) -> Text {
  (_, bytes) = cases.first_where(((name, _)) => name == file) else panic("it's in test/cases")
  bytes.utf8_lossy()
}

// Runs test/cases/NAME.plan, and compares the report with NAME.out.
fn expect_saved_report(name: Str, options: Str, exit_code: Int = 0) {
  with_tool(() => {
    expect run_command(options, input: case_text("{name}.plan"))
      == CommandResult { exit_code, stdout: case_text("{name}.out") }
  })
}

test "frost is judged at a carton's faces, whatever they touch" with scenarios {
  (name, options, exit_code) = each(
    ("cold-ice", "--all", 1),
    ("padded-ice", "--all", 0),
    ("at-freezing-point", "", 0),
    ("cold-carton", "--all", 0),
    ("winter-night", "", 1),
    ("many-harms", "", 1),
  )

  expect_saved_report(name, options, exit_code)
}

test "frost is judged where ice meets only a carton's edge or corner" with scenarios {
  expect_saved_report(each("edge-frost", "corner-swap"), "--all")
}

test "frost is judged where an open lid exposes a carton" with scenarios {
  expect_saved_report(each("lid-frost", "short-look"), "--all")
}

test "of two layouts whose margins tie, the one that nearly freezes comes last" with scenarios {
  expect_saved_report("warm-tie", "--all")
}

test "a full tie goes to the one with more ice, and then to the plan's order" with scenarios {
  expect_saved_report("ice-tie", "")
}

test "of two layouts that both freeze, the one that's safe for longer comes first" with scenarios {
  expect_saved_report("both-freeze", "", exit_code: 1)
}

test "a pack of water that freezes takes the ice left over 100%" with scenarios {
  expect_saved_report("water-freezes", "")
}

test "the frosty air that takes a carton's place can freeze its neighbor" with scenarios {
  expect_saved_report("frosty-gap", "", exit_code: 1)
}

test "a plan's file may have comments and Windows line endings" with scenarios {
  with_tool(() => {
    scenarios.write_file("monday.plan", case_text("windows-file.plan"))
    expect run_command("monday.plan") == CommandResult { stdout: case_text("windows-file.out") }
  })
}

test "equal packs are drawn equal" with scenarios { expect_saved_report("equal-packs", "--all") }

test "medicines are handed over, and ice is swapped, at stops" with scenarios {
  set_time_limit(120s)
  (name, options, exit_code) = each(
    ("night-swap", "--all", 0),
    ("early-take", "", 0),
    ("swap-and-take", "--all", 0),
    ("mirrored-take", "", 1),
    ("turn-about", "", 0),
    ("later-air", "--all", 0),
    ("earlier-air", "--all", 0),
  )

  expect_saved_report(name, options, exit_code)
}

test "--priority adds a medicine's own safe time, and ranks by it" with scenarios {
  (name, options, exit_code) = each(
    ("priority-first", "--priority insulin", 1),
    ("priority-guides", "--priority measles --all", 1),
    ("priority-ties", "--priority insulin", 0),
    ("priority-take", "--priority insulin", 1),
    ("priority-frost", "--priority insulin", 1),
  )

  expect_saved_report(name, options, exit_code)
}

test "--priority doesn't recommend freezing one medicine to save another" with scenarios {
  insulin = "carton insulin 20x40x20 8 g at 5 freezes -30 warm 8\n"
  layouts = frozen + "put insulin at 40,0,20\n" + bare + "put insulin at 40,0,0\n"
  with_tool(() => {
    result = run_command("--priority insulin", input: setup + insulin + layouts)
    expect result.exit_code == 1 and result.stdout.contains(`To check "no ice":`)
    expect result.stdout.lines()[2..6] == [
      "   Layout  insulin safe  Safe for   Coldest  Warmest  Ice left  Verdict",
      "1  no ice        0 h 12    0 h 12    5.0 °C  24.4 °C         -  measles too warm at 06:12",
      "                                                                insulin too warm at 06:12",
      "2  hard          1 h 25    0 h 00  -18.4 °C   8.3 °C       93%  measles FREEZES at 06:00",
    ]
  })
}

test "--priority needs a carton that's carried, in a plan with no mistake" with scenarios {
  name = each("polio", "pack")
  given = case_text("priority-{name}.plan")
  with_tool(() => {
    expect run_command("--priority {name}", input: given)
      == CommandResult { exit_code: 2, stderr: "coolbox: no layout has a carton called {name}\n" }
    expect run_command("--priority {name}", input: given + "layout empty") == CommandResult {
      exit_code: 2,
      stderr: "coolbox: line {given.lines().size + 1}: this layout has no cartons\n",
    }
  })
}

test "a stop that can't be made is refused, with its line" with scenarios {
  (name, from, to, message) = each(
    (
      "night-swap",
      "25:00 sweating for sweating",
      "25:02 sweating for sweating",
      "line 21: the lid is shut at 01:02 on day 2; a stop needs an open line that covers it",
    ),
    (
      "swap-and-take",
      " fill wadding",
      "",
      `line 25: this leaves nothing under cold in "cold ice on hexa"; use fill to put a spacer there`,
    ),
    (
      "early-take",
      "layout",
      "open 08:00 for 1 min\ntake 08:00 tablets\nlayout",
      "line 10: this leaves no carton in the box",
    ),
  )

  with_tool(() => {
    expect run_command("", input: case_text("{name}.plan").replace(from, to))
      == CommandResult { exit_code: 2, stderr: "coolbox: {message}\n" }
  })
}

test "a layout that can't be packed or compared is refused, with its line" with scenarios {
  given = case_text("side-by-side.plan")
  (input, message) = each(
    (
      given + "layout leaves the insulin\nput pack at 0,0,0\nput measles at 0,0,20\n",
      "line 11: this layout doesn't have the same cartons as the first",
    ),
    (given + "put pack at 50,0,30\n", "line 11: pack overlaps measles"),
    (
      given.replace("pack 60x60x20", "pack 60x60x23"),
      "line 2: 23 mm isn't a whole number of 10 mm cells; round it, or use smaller cells",
    ),
  )

  with_tool(() => {
    expect run_command("", input: input)
      == CommandResult { exit_code: 2, stderr: "coolbox: {message}\n" }
  })
}

test "a thermometer that comes out on the hour is read once then" with scenarios {
  on_the_hour = case_text("early-take.plan").replace("06:20", "07:00")
  with_tool(() => {
    lines = run_command("", input: on_the_hour).stdout.lines().map(line => copy line)
    at = lines.find("It comes out with measles at 07:00.") else panic("measles gets too warm")
    expect lines[at - 2].ends_with("It should read:") and lines[at - 1].starts_with("  07:00 ")
  })
}

test "a box can gain heat at stops, and end with no ice to count" with scenarios {
  water = "ice water 60x40x20 40 g at 4\n"
  with_tool(() => {
    report =
      run_command("", input: setup + water + sandwich + "swap 06:30 sweating for water").stdout
    expect report.contains("and gains ") and report.lines()[3].words().has("-")
  })
}

test "warns, and exits with 1, if no layout is safe" with scenarios {
  with_tool(() => {
    result = run_command("bad")
    expect result.exit_code == 1
    expect result.stdout.contains("\nNo layout keeps every medicine safe until 07:30.\n")
  })
}

test "exits with 2, and prints no report, if the plan can't be used" with scenarios {
  with_tool(() => {
    expect run_command("x")
      == CommandResult { exit_code: 2, stderr: "coolbox: \"x\": no such file or folder\n" }
    expect run_command("", input: setup)
      == CommandResult { exit_code: 2, stderr: "coolbox: the plan has no layouts\n" }
    expect run_command("", input: setup + "layout a\nput hard at 20,0,0") == CommandResult {
      exit_code: 2,
      stderr: "coolbox: line 9: hard doesn't fit in the box there\n",
    }

    scenarios.write_file("latin", [u8(0xb0)])
    expect run_command("latin")
      == CommandResult { exit_code: 2, stderr: "coolbox: the plan isn't UTF-8 text\n" }
  })
}

test "a reader that goes away ends the tool with 141" with scenarios {
  with_tool(() => {
    process = start_command("good")
    process.close_output()
    expect process.wait_for_exit(1m) == 141
  })
}

const good_report: Str = embed "../test/small.out"
const cases = embed "../test/cases/"
