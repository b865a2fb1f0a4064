// The command's options and exit codes. These tests run the real main on a simulated machine, as do
// those of each other subject in this folder.
import server/scenarios { CommandResult, run_command }
import ./harness { Round, class_header, first_results, learner_header, one_place, refusal }

pub fn with_tool(scene: fn()) { scenarios.run(main, autostart: false, scene: scene) }

test "assign prints a row for each learner, with the seed's lottery" with scenarios {
  with_tool(() => {
    expect one_place.run("assign")
      == CommandResult { stdout: first_results(["Ann,2,Art,1,open,", "Bob,1,,,,"]) }
    expect Round { ..one_place, seed: "autumn" }.run("assign")
      == CommandResult { stdout: first_results(["Ann,1,Art,1,open,", "Bob,2,,,,"]) }
  })
}

test "explain covers everyone, or one learner" with scenarios {
  ann = "Ann, lottery number 2\n  You have a place in Art, your choice 1. It's an open place.\n"
  bob = """
    Bob, lottery number 1
      You didn't get a place.
      Choice 1, Art, is full. You have no priority group there.
        1 open place went to 1 learner with higher priority.

    """
  with_tool(() => {
    expect one_place.run("explain") == CommandResult { stdout: "{ann}\n{bob}" }
    expect one_place.run("explain --learner Bob") == CommandResult { stdout: bob }
    expect one_place.run("explain --learner Cy") == refusal(1, `there's no learner named "Cy"`)
  })
}

test "a mistake in a file exits with 1, and prints no result" with scenarios {
  with_tool(() => {
    one_place.write_files()
    expect run_command("assign l.csv c.csv --seed spring")
      == refusal(1, `l.csv: line 1: there's no column named "class"`)
    expect Round { ..one_place, learners: one_place.learners + "Cy,Art\n" }.run("assign")
      == refusal(1, "l.csv: a row has a different number of cells than the header, on line 4")
    expect Round { ..one_place, learners: one_place.learners + "Cy,,Yoga\n" }.run("assign")
      == refusal(1, `"Cy" chose "Yoga", which isn't a class`)
  })
}

test "a missing file or seed exits with 2" with scenarios {
  with_tool(() => {
    one_place.write_files()
    expect run_command("assign c.csv x.csv --seed spring")
      == refusal(2, `"x.csv": no such file or folder`)
    expect run_command("assign c.csv l.csv").exit_code == 2
    expect run_command("assign c.csv l.csv --seed=").exit_code == 2
  })
}

test "a learner is found by their name as the file has it, spaces and all" with scenarios {
  name = "{each("", " ", "\t", "\u{a0}")}Ann Lee{each("", " ", "\t", "\u{a0}")}"
  round = Round { ..one_place, learners: learner_header + "{name},local,\n" }
  with_tool(() => {
    expect round.run("explain --learner '{name}'")
      == CommandResult { stdout: "Ann Lee, lottery number 1\n  You chose no classes.\n" }
  })
}

test "of several mistakes, an unread list is named first, then a ragged row, then a cell"
    with scenarios {
  round = Round {
    classes: class_header + "Art\u{200e},1,,\nArt\u{200f},1,,\nYoga,ten,,\n",
    learners: learner_header,
  }

  bad_cell = refusal(1, "c.csv: line 4: the capacity must be a whole number, 0 or more")
  with_tool(() => {
    expect round.run("assign") == bad_cell
    expect run_command("assign c.csv l.csv --seed summer --after x.csv") == bad_cell
    expect run_command("assign c.csv x.csv --seed spring")
      == refusal(2, `"x.csv": no such file or folder`)
    expect Round { ..round, classes: round.classes + "Dance,1\n" }.run("assign")
      == refusal(1, "c.csv: a row has a different number of cells than the header, on line 5")
  })
}
