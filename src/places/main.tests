// These tests run the real main on a simulated machine.
import server/scenarios { CommandResult, run_command, write_file }

const classes = "class,capacity,priority,reserved\nArt,1,local,\n"
const learners = "learner,groups,choices\nAnn,local,Art\nBob,,Art\n"

fn with_tool(scene: fn()) {
  scenarios.run(main, autostart: false, files: [("c.csv", classes), ("l.csv", learners)], scene)
}

fn refusal(exit_code: u8, message: Str) -> CommandResult {
  CommandResult { exit_code, stderr: "places: {message}\n" }
}

test "assign prints a row for each learner, with the seed's lottery" with scenarios {
  header = "learner,lottery,class,choice,place,reserved for\n"
  with_tool(() => {
    expect run_command("assign c.csv l.csv --seed spring")
      == CommandResult { stdout: header + "Ann,2,Art,1,open,\nBob,1,,,,\n" }
    expect run_command("assign c.csv l.csv --seed autumn")
      == CommandResult { stdout: header + "Ann,1,Art,1,open,\nBob,2,,,,\n" }
  })
}

test "explain covers everyone, or one learner" with scenarios {
  ann = "Ann, lottery number 2\n  You have a place in Art, your choice 1. It's an open place.\n"
  bob = """
    Bob, lottery number 1
      You didn't get a place.
      Choice 1, Art, is full. You have no priority group there.
        1 open place went to 1 learner with higher priority.

    """
  with_tool(() => {
    expect run_command("explain c.csv l.csv --seed spring")
      == CommandResult { stdout: "{ann}\n{bob}" }
    expect run_command("explain c.csv l.csv --seed spring --learner Bob")
      == CommandResult { stdout: bob }
    expect run_command("explain c.csv l.csv --seed spring --learner Cy")
      == refusal(1, `there's no learner named "Cy"`)
  })
}

test "a mistake in a file exits with 1, and prints no result" with scenarios {
  with_tool(() => {
    expect run_command("assign l.csv c.csv --seed spring")
      == refusal(1, `l.csv: line 1: there's no column named "class"`)
    write_file("l.csv", learners + "Cy,Art\n")
    expect run_command("assign c.csv l.csv --seed spring")
      == refusal(1, "l.csv: a row has a different number of cells than the header, on line 4")
    write_file("l.csv", learners + "Cy,,Yoga\n")
    expect run_command("assign c.csv l.csv --seed spring")
      == refusal(1, `"Cy" chose "Yoga", which isn't a class`)
  })
}

test "a missing file or seed exits with 2" with scenarios {
  with_tool(() => {
    expect run_command("assign c.csv x.csv --seed spring")
      == refusal(2, `"x.csv": no such file or folder`)
    expect run_command("assign c.csv l.csv").exit_code == 2
    expect run_command("assign c.csv l.csv --seed=").exit_code == 2
  })
}

test "a group that may be misspelled gets a warning, and the run goes on" with scenarios {
  with_tool(() => {
    write_file("l.csv", "learner,groups,choices\nAnn,Local,Art\n")
    expect run_command("assign c.csv l.csv --seed spring") == CommandResult {
      stdout: "learner,lottery,class,choice,place,reserved for\nAnn,1,Art,1,open,\n",
      stderr: "places: warning: no learner is in the group \"local\"\n"
        + "places: warning: no class names the group \"Local\"\n",
    }
  })
}

// On a terminal, this name would move up a line and rub out Ann's row.
test "a name can't change what the registrar sees of other rows" with scenarios {
  with_tool(() => {
    write_file("l.csv", "learner,groups,choices\nAnn,local,Art\n\u{1b}[A\u{1b}[2KBob,,Art\n")
    rows = run_command("assign c.csv l.csv --seed spring").stdout
    expect rows.lines()[2].starts_with("\u{fffd}[A\u{fffd}[2KBob,")
  })
}

// Runs both commands with `mark` in the name of each learner, class and group, and then provokes
// the refusals that quote a name. Returns all that was printed.
fn printed_with(mark: Char) -> Text {
  var printed = ""
  with_tool(() => {
    marked_classes =
      "class,capacity,priority,reserved\n\"A{mark}a\",1,\"g{mark}g\",\"g{mark}g=1\"\n"
    applying = "\"g{mark}g; stray{mark}g\",\"A{mark}a\"\n"
    marked_learners = "learner,groups,choices\n\"B{mark}b\",{applying}\"C{mark}c\",{applying}"
    for (more_classes, more_learners, exit_code) in [
      (Text(), Text(), u8(0)),
      (Text(), "\"D{mark}d\",,\"no{mark}class\"\n", u8(1)),
      ("Yoga,1,,\"no{mark}number\"\n", Text(), u8(1)),
    ] {
      write_file("c.csv", marked_classes + more_classes)
      write_file("l.csv", marked_learners + more_learners)
      for command in ["assign", "explain"] {
        ran = run_command("{command} c.csv l.csv --seed spring")
        expect ran.exit_code == exit_code
        printed += ran.stdout + ran.stderr.replace("\t", " ")  // A message may keep its tabs.
      }
    }
  })

  printed
}

test "no name adds a line or a control character to anything that's printed" with scenarios {
  mark = Char.of(u32(each(each(0..0x20), each(0x7f..0xa0), each(0x2028..0x202f))))
    else panic("these are all characters")
  printed = printed_with(mark)
  expect printed.chars.all(c => c == '\n' or not c.is_unsafe_to_print())
  expect printed.count("\n") == printed_with('x').count("\n")
}

test "a learner is found by their name as the file has it, spaces and all" with scenarios {
  name = "{each("", " ", "\t", "\u{a0}")}Ann Lee{each("", " ", "\t", "\u{a0}")}"
  with_tool(() => {
    write_file("l.csv", "learner,groups,choices\n{name},local,\n")
    expect run_command("explain c.csv l.csv --seed spring --learner '{name}'")
      == CommandResult { stdout: "Ann Lee, lottery number 1\n  You chose no classes.\n" }
  })
}
