// These tests run the real main on a simulated machine.
import csv
import random
import server/scenarios { CommandResult, run_command, write_file }
import ../samples { Term, later_terms, random_term }

const classes = "class,capacity,priority,reserved\nArt,1,local,\n"
const learners = "learner,groups,choices\nAnn,local,Art\nBob,,Art\n"

fn with_tool(scene: fn()) {
  scenarios.run(main, autostart: false, files: [("c.csv", classes), ("l.csv", learners)], scene)
}

fn refusal(exit_code: u8, message: Str) -> CommandResult {
  CommandResult { exit_code, stderr: "places: {message}\n" }
}

test "assign prints a row for each learner, with the seed's lottery" with scenarios {
  header = "learner,lottery,class,choice,place,reserved for\n"
  with_tool(() => {
    expect run_command("assign c.csv l.csv --seed spring")
      == CommandResult { stdout: header + "Ann,2,Art,1,open,\nBob,1,,,,\n" }
    expect run_command("assign c.csv l.csv --seed autumn")
      == CommandResult { stdout: header + "Ann,1,Art,1,open,\nBob,2,,,,\n" }
  })
}

test "explain covers everyone, or one learner" with scenarios {
  ann = "Ann, lottery number 2\n  You have a place in Art, your choice 1. It's an open place.\n"
  bob = """
    Bob, lottery number 1
      You didn't get a place.
      Choice 1, Art, is full. You have no priority group there.
        1 open place went to 1 learner with higher priority.

    """
  with_tool(() => {
    expect run_command("explain c.csv l.csv --seed spring")
      == CommandResult { stdout: "{ann}\n{bob}" }
    expect run_command("explain c.csv l.csv --seed spring --learner Bob")
      == CommandResult { stdout: bob }
    expect run_command("explain c.csv l.csv --seed spring --learner Cy")
      == refusal(1, `there's no learner named "Cy"`)
  })
}

test "a mistake in a file exits with 1, and prints no result" with scenarios {
  with_tool(() => {
    expect run_command("assign l.csv c.csv --seed spring")
      == refusal(1, `l.csv: line 1: there's no column named "class"`)
    write_file("l.csv", learners + "Cy,Art\n")
    expect run_command("assign c.csv l.csv --seed spring")
      == refusal(1, "l.csv: a row has a different number of cells than the header, on line 4")
    write_file("l.csv", learners + "Cy,,Yoga\n")
    expect run_command("assign c.csv l.csv --seed spring")
      == refusal(1, `"Cy" chose "Yoga", which isn't a class`)
  })
}

test "a missing file or seed exits with 2" with scenarios {
  with_tool(() => {
    expect run_command("assign c.csv x.csv --seed spring")
      == refusal(2, `"x.csv": no such file or folder`)
    expect run_command("assign c.csv l.csv").exit_code == 2
    expect run_command("assign c.csv l.csv --seed=").exit_code == 2
  })
}

test "a group that may be misspelled gets a warning, and the run goes on" with scenarios {
  with_tool(() => {
    write_file("l.csv", "learner,groups,choices\nAnn,Local,Art\n")
    expect run_command("assign c.csv l.csv --seed spring") == CommandResult {
      stdout: "learner,lottery,class,choice,place,reserved for\nAnn,1,Art,1,open,\n",
      stderr: "places: warning: no learner is in the group \"local\"\n"
        + "places: warning: no class names the group \"Local\"\n"
        + "places: warning: the groups \"Local\" and \"local\" differ only in case\n",
    }
  })
}

// On a terminal, this name would move up a line and rub out Ann's row.
test "a name can't change what the registrar sees of other rows" with scenarios {
  with_tool(() => {
    write_file("l.csv", "learner,groups,choices\nAnn,local,Art\n\u{1b}[A\u{1b}[2KBob,,Art\n")
    rows = run_command("assign c.csv l.csv --seed spring").stdout
    expect rows.lines()[2].starts_with("\u{fffd}[A\u{fffd}[2KBob,")
  })
}

// Runs both commands with `mark` in the name of each learner, class and group, and then provokes
// the refusals that quote a name. Returns all that was printed.
fn printed_with(mark: Char) -> Text {
  var printed = ""
  with_tool(() => {
    marked_classes =
      "class,capacity,priority,reserved\n\"A{mark}a\",1,\"g{mark}g\",\"g{mark}g=1\"\n"
    applying = "\"g{mark}g; stray{mark}g\",\"A{mark}a\"\n"
    marked_learners = "learner,groups,choices\n\"B{mark}b\",{applying}\"C{mark}c\",{applying}"
    for (more_classes, more_learners, exit_code) in [
      (Text(), Text(), u8(0)),
      (Text(), "\"D{mark}d\",,\"no{mark}class\"\n", u8(1)),
      ("Yoga,1,,\"no{mark}number\"\n", Text(), u8(1)),
    ] {
      write_file("c.csv", marked_classes + more_classes)
      write_file("l.csv", marked_learners + more_learners)
      for command in ["assign", "explain"] {
        ran = run_command("{command} c.csv l.csv --seed spring")
        expect ran.exit_code == exit_code
        printed += ran.stdout + ran.stderr.replace("\t", " ")  // A message may keep its tabs.
      }
    }
  })

  printed
}

test "no name adds a line or a control character to anything that's printed" with scenarios {
  mark = Char.of(u32(each(each(0..0x20), each(0x7f..0xa0), each(0x2028..0x202f))))
    else panic("these are all characters")
  printed = printed_with(mark)
  expect printed.chars.all(c => c == '\n' or not c.is_unsafe_to_print())
  expect printed.count("\n") == printed_with('x').count("\n")
}

test "a learner is found by their name as the file has it, spaces and all" with scenarios {
  name = "{each("", " ", "\t", "\u{a0}")}Ann Lee{each("", " ", "\t", "\u{a0}")}"
  with_tool(() => {
    write_file("l.csv", "learner,groups,choices\n{name},local,\n")
    expect run_command("explain c.csv l.csv --seed spring --learner '{name}'")
      == CommandResult { stdout: "Ann Lee, lottery number 1\n  You chose no classes.\n" }
  })
}

// The later rounds below start from the lists in example/, and their results with the seed spring.
const spring_classes =
  "class,capacity,priority,reserved\nArt,3,returning,carers=1; out of work=1\nYoga,1,,\n"

const spring_learners = """
  learner,groups,choices
  Ann,,Art; Yoga
  Bob,,Art; Yoga
  Cy,out of work,Yoga; Art
  Dee,returning,Art
  Zoë,out of work,Art

  """
const spring_results = """
  learner,lottery,class,choice,place,reserved for
  Ann,2,Yoga,2,open,
  Bob,1,Art,1,released,
  Cy,3,Art,2,reserved,out of work
  Dee,5,Art,1,open,
  Zoë,4,,,,

  """
const later_header = "learner,lottery,class,choice,place,reserved for,was,change"

data Round {
  classes: Text = spring_classes,
  learners: Text = spring_learners,
  results: Text = spring_results,
  seed: Text = "summer",
}

fn Round.run(self, command: Str) -> CommandResult {
  write_file("c.csv", @classes)
  write_file("l.csv", @learners)
  write_file("r.csv", @results)
  run_command("{command} c.csv l.csv --seed {@seed} --after r.csv")
}

fn Round.printed(self, command: Str) -> Text {
  ran = @run(command)
  expect ran.exit_code == 0
  ran.stdout
}

fn Round.expect_rows(self, rows: [Str]) {
  expect @printed("assign") == "{later_header}\n{rows.join("\n")}\n"
}

fn Round.expect_told(self, learner: Str, lines: [Str]) {
  expect @printed("explain --learner {learner}") == "{lines.join("\n")}\n"
}

test "one withdrawal moves three others" with scenarios {
  round = Round { learners: spring_learners.replace("Bob,,Art; Yoga", "Bob,,") }
  with_tool(() => {
    round.expect_rows([
      "Ann,2,Art,1,released,,Yoga,moved",
      "Bob,1,,,,,Art,left",
      "Cy,3,Yoga,1,open,,Art,moved",
      "Dee,5,Art,1,open,,Art,",
      "Zoë,4,Art,1,reserved,out of work,,placed",
    ])
    round.expect_told("Bob", [
      "Bob, lottery number 1",
      "  You chose no classes.",
      "  Before this round you had a place in Art.",
    ])
    expect round.run("assign").stderr == "places: warning: no learner is in the group \"carers\"\n"
  })
}

test "a late member takes nobody's place" with scenarios {
  round = Round { learners: spring_learners + "Eve,carers; returning,Art\n" }
  with_tool(() => {
    round.expect_rows([
      "Ann,2,Yoga,2,open,,Yoga,",
      "Bob,1,Art,1,released,,Art,",
      "Cy,3,Art,2,reserved,out of work,Art,",
      "Dee,5,Art,1,open,,Art,",
      "Zoë,4,,,,,,",
      "Eve,6,,,,,,new",
    ])
    round.expect_told("Eve", [
      "Eve, lottery number 6",
      "  You didn't get a place.",
      `  Choice 1, Art, is full. Your priority group there is "returning".`,
      "    3 places were kept by learners who already had them.",
    ])
  })
}

test "a freed place goes first to an unfilled reserve, and a third round follows" with scenarios {
  second = Round {
    learners: spring_learners.replace("Dee,returning,Art", "Dee,returning,") + "Eve,carers,Art\n",
  }

  with_tool(() => {
    second.expect_rows([
      "Ann,2,Yoga,2,open,,Yoga,",
      "Bob,1,Art,1,open,,Art,",
      "Cy,3,Art,2,reserved,out of work,Art,",
      "Dee,5,,,,,Art,left",
      "Zoë,4,,,,,,",
      "Eve,6,Art,1,reserved,carers,,new",
    ])
    second.expect_told("Zoë", [
      "Zoë, lottery number 4",
      "  You didn't get a place.",
      "  Choice 1, Art, is full. You have no priority group there.",
      "    2 places were kept by learners who already had them.",
      "    1 reserved place went to members of groups that you aren't in.",
    ])

    third = Round {
      classes: spring_classes.replace("Art,3", "Art,4"),
      learners: second.learners + "Gus,returning,Art\nFay,returning,Art\n",
      results: second.printed("assign"),
      seed: "autumn",
    }

    third.expect_rows([
      "Ann,2,Yoga,2,open,,Yoga,",
      "Bob,1,Art,1,open,,Art,",
      "Cy,3,Art,2,reserved,out of work,Art,",
      "Dee,5,,,,,,",
      "Zoë,4,,,,,,",
      "Eve,6,Art,1,reserved,carers,Art,",
      "Gus,8,,,,,,new",
      "Fay,7,Art,1,open,,,new",
    ])
    third.expect_told("Gus", [
      "Gus, lottery number 8",
      "  You didn't get a place.",
      `  Choice 1, Art, is full. Your priority group there is "returning".`,
      "    3 places were kept by learners who already had them.",
      "    1 open place went to 1 learner with equal priority and a lower lottery number.",
    ])
  })
}

test "two learners change places" with scenarios {
  round = Round { learners: spring_learners.replace("Bob,,Art; Yoga", "Bob,,Yoga; Art") }
  with_tool(() => round.expect_rows([
    "Ann,2,Art,1,released,,Yoga,moved",
    "Bob,1,Yoga,1,open,,Art,moved",
    "Cy,3,Art,2,reserved,out of work,Art,",
    "Dee,5,Art,1,open,,Art,",
    "Zoë,4,,,,,,",
  ]))
}

test "ranking a class lower keeps it, and dropping it doesn't" with scenarios {
  lower = Round {
    learners: spring_learners.replace("Dee,returning,Art", "Dee,returning,Yoga; Art"),
  }

  dropped = Round { learners: spring_learners.replace("Dee,returning,Art", "Dee,returning,Yoga") }
  with_tool(() => {
    lower.expect_rows([
      "Ann,2,Yoga,2,open,,Yoga,",
      "Bob,1,Art,1,released,,Art,",
      "Cy,3,Art,2,reserved,out of work,Art,",
      "Dee,5,Art,2,open,,Art,",
      "Zoë,4,,,,,,",
    ])
    dropped.expect_rows([
      "Ann,2,Art,1,released,,Yoga,moved",
      "Bob,1,Art,1,open,,Art,",
      "Cy,3,Yoga,1,open,,Art,moved",
      "Dee,5,,,,,Art,left",
      "Zoë,4,Art,1,reserved,out of work,,placed",
    ])
    dropped.expect_told("Dee", [
      "Dee, lottery number 5",
      "  You didn't get a place.",
      "  Before this round you had a place in Art.",
      "  Choice 1, Yoga, is full. You have no priority group there.",
      "    1 open place went to 1 learner with equal priority and a lower lottery number.",
    ])
  })
}

test "a learner whose name was altered for printing keeps their place" with scenarios {
  one_class = "class,capacity,priority,reserved\nArt,1,,\n"
  jo = "learner,groups,choices\n-Jo,,Art\n"
  with_tool(() => {
    write_file("c.csv", one_class)
    write_file("l.csv", jo)
    results = run_command("assign c.csv l.csv --seed spring").stdout
    expect csv.rows(results, ',')[1][0] == "'-Jo"
    printed = Round { classes: one_class, learners: jo + "Kim,,Art\n", results }.printed("assign")
    expect csv.rows(printed, ',')[1..].map(row => row.join(","))
      == ["'-Jo,1,Art,1,open,,Art,", "Kim,2,,,,,,new"]
  })
}

test "results that don't fit the lists exit with 1, and print no result" with scenarios {
  command = each("assign", "explain")
  with_tool(() => {
    expect Round { learners: spring_learners.replace("Bob,,Art; Yoga\n", "") }.run(command)
      == refusal(
        1,
        `"Bob" is in the earlier results, but isn't a learner. `
          + "To withdraw them, list them with no choices",
      )
    expect Round {
      classes: spring_classes.replace("Yoga", "Pilates"),
      learners: spring_learners.replace("Yoga", "Pilates"),
    }.run(command) == refusal(1, `"Yoga" is in the earlier results, but isn't a class`)

    expect Round { classes: spring_classes.replace("Art,3", "Art,2") }.run(command)
      == refusal(1, `"Art" has fewer places than learners who may keep one`)
    expect Round { results: spring_results.replace("Dee,5", "Dee,6") }.run(command)
      == refusal(1, `the earlier lottery number of "Dee" isn't from 1 to 5`)
    expect Round { results: spring_results + "Ann,6,,,,\n" }.run(command)
      == refusal(1, `"Ann" is in the earlier results twice`)
    expect Round { results: spring_learners }.run(command)
      == refusal(1, `r.csv: line 1: there's no column named "lottery"`)
  })
}

test "results with no rows make everyone new, and missing ones exit with 2" with scenarios {
  with_tool(() => {
    expect run_command("assign c.csv l.csv --seed spring --after x.csv")
      == refusal(2, `"x.csv": no such file or folder`)
    Round { classes, learners, results: later_header, seed: "spring" }.expect_rows([
      "Ann,2,Art,1,open,,,new", "Bob,1,,,,,,new",
    ])
  })
}

test "an earlier name can't add a line or a control character to what's printed" with scenarios {
  mark = each("\n", "\r", "\u{1b}", "\u{9b}", "\u{202e}")
  round = Round {
    classes: "class,capacity,priority,reserved\n\"A{mark}a\",1,,\n",
    learners: "learner,groups,choices\nAnn,,\n",
    results: "learner,lottery,class\nAnn,1,A\u{fffd}a\n",
  }

  with_tool(() => {
    round.expect_rows(["Ann,1,,,,,A\u{fffd}a,left"])
    expect round.printed("explain").ends_with(" you had a place in A\u{fffd}a.\n")
    message = Round { ..round, results: "{round.results}\"B{mark}b\",2,\n" }.run("assign").stderr
    expect message.starts_with(`places: "B`) and not message.trim_suffix("\n").contains(mark)
  })
}

// Returns the spring classes with the column `only for`.
fn only_for(art: Str = "", yoga: Str = "") -> Text {
  "class,capacity,priority,reserved,only for\n"
    + "Art,3,returning,carers=1; out of work=1,{art}\nYoga,1,,,{yoga}\n"
}

fn first_round(
  command: Str,
  class_sheet: Str,
  learner_sheet: Str = spring_learners,
) -> CommandResult {
  write_file("c.csv", class_sheet)
  write_file("l.csv", learner_sheet)
  run_command("{command} c.csv l.csv --seed spring")
}

fn first_results(rows: [Str]) -> Text {
  "learner,lottery,class,choice,place,reserved for\n{rows.join("\n")}\n"
}

const no_carers = "places: warning: no learner is in the group \"carers\"\n"

test "a better lottery number doesn't help with a condition" with scenarios {
  sheet = only_for(yoga: "out of work")
  with_tool(() => {
    expect first_round("assign", sheet).stdout == first_results([
      "Ann,2,,,,",
      "Bob,1,Art,1,released,",
      "Cy,3,Yoga,1,open,",
      "Dee,5,Art,1,open,",
      "Zoë,4,Art,1,reserved,out of work",
    ])
    expect first_round("explain --learner Ann", sheet).stdout.lines() == [
      "Ann, lottery number 2",
      "  You didn't get a place.",
      "  Choice 1, Art, is full. You have no priority group there.",
      "    1 open place and 1 released place went to 1 learner with higher priority and 1 learner "
        + "with equal priority and a lower lottery number.",
      "    1 reserved place went to members of groups that you aren't in.",
      `  Choice 2, Yoga, is only for members of "out of work".`,
    ]
  })
}

test "a condition leaves seats empty, even a reserved one" with scenarios {
  sheet = only_for(art: "returning")
  with_tool(() => {
    expect first_round("assign", sheet).stdout == first_results([
      "Ann,2,,,,", "Bob,1,Yoga,2,open,", "Cy,3,,,,", "Dee,5,Art,1,open,", "Zoë,4,,,,",
    ])
    expect first_round("explain --learner Zoë", sheet).stdout.lines() == [
      "Zoë, lottery number 4",
      "  You didn't get a place.",
      `  Choice 1, Art, is only for members of "returning".`,
    ]
  })
}

test "either group of a condition will do" with scenarios {
  sheet = only_for(art: "returning; out of work")
  with_tool(() => {
    expect first_round("assign", sheet).stdout == first_results([
      "Ann,2,,,,",
      "Bob,1,Yoga,2,open,",
      "Cy,3,Art,2,reserved,out of work",
      "Dee,5,Art,1,open,",
      "Zoë,4,Art,1,released,",
    ])
    expect first_round("explain --learner Bob", sheet).stdout.lines() == [
      "Bob, lottery number 1",
      "  You have a place in Yoga, your choice 2. It's an open place.",
      `  Choice 1, Art, is only for members of "returning" or "out of work".`,
    ]
  })
}

test "a later round admits a learner who now meets the condition, and no other" with scenarios {
  sheet = only_for(art: "returning")
  with_tool(() => {
    round = Round {
      classes: sheet,
      learners: spring_learners.replace("Zoë,out of work", "Zoë,out of work; returning")
        + "Eve,carers,Art\n",
      results: first_round("assign", sheet).stdout,
    }

    round.expect_rows([
      "Ann,2,,,,,,",
      "Bob,1,Yoga,2,open,,Yoga,",
      "Cy,3,,,,,,",
      "Dee,5,Art,1,open,,Art,",
      "Zoë,4,Art,1,reserved,out of work,,placed",
      "Eve,6,,,,,,new",
    ])
    round.expect_told("Eve", [
      "Eve, lottery number 6",
      "  You didn't get a place.",
      `  Choice 1, Art, is only for members of "returning".`,
    ])
  })
}

test "a place is kept without meeting a new condition, until the class is dropped" with scenarios {
  kept = Round { classes: only_for(art: "returning") }
  dropped = Round { ..kept, learners: spring_learners.replace("Bob,,Art; Yoga", "Bob,,Yoga") }
  with_tool(() => {
    kept.expect_rows([
      "Ann,2,Yoga,2,open,,Yoga,",
      "Bob,1,Art,1,released,,Art,",
      "Cy,3,Art,2,reserved,out of work,Art,",
      "Dee,5,Art,1,open,,Art,",
      "Zoë,4,,,,,,",
    ])
    dropped.expect_rows([
      "Ann,2,Yoga,2,open,,Yoga,",
      "Bob,1,,,,,Art,left",
      "Cy,3,Art,2,reserved,out of work,Art,",
      "Dee,5,Art,1,open,,Art,",
      "Zoë,4,,,,,,",
    ])
  })
}

test "a condition's group gets a warning only while nobody is in it" with scenarios {
  sheet = only_for(yoga: "over 60")
  with_tool(() => {
    expect first_round("assign", sheet) == CommandResult {
      stdout: spring_results.replace("Ann,2,Yoga,2,open,", "Ann,2,,,,"),
      stderr: no_carers + "places: warning: no learner is in the group \"over 60\"\n",
    }

    expect first_round("assign", sheet, spring_learners.replace("Ann,,", "Ann,over 60,"))
      == CommandResult { stdout: spring_results, stderr: no_carers }
  })
}

test "an empty column of conditions changes nothing" with scenarios {
  command = each("assign", "explain")
  with_tool(() => {
    expect first_round("assign", only_for())
      == CommandResult { stdout: spring_results, stderr: no_carers }
    expect first_round(command, only_for()) == first_round(command, spring_classes)
    expect Round { classes: only_for() }.run(command) == Round {}.run(command)
  })
}

test "a condition's group or heading can't be repeated" with scenarios {
  command = each("assign", "explain")
  with_tool(() => {
    expect first_round(command, only_for(art: "returning; returning"))
      == refusal(1, `"Art" lists the "only for" group "returning" twice`)
    expect first_round(command, only_for(",", ",").replace("only for", "only for,only for"))
      == refusal(1, "c.csv: two columns have the same name, on line 1")
  })
}

test "a condition's group can't add a line or a control character to what's printed"
    with scenarios {
  mark = each("\n", "\r", "\u{1b}", "\u{9b}", "\u{202e}")
  with_tool(() => {
    told = first_round("explain --learner Zoë", only_for(art: "\"a{mark}b\"")).stdout
    expect told.ends_with(" is only for members of \"a\u{fffd}b\".\n")
    message = first_round("assign", only_for(art: "\"a{mark}b;a{mark}b\"")).stderr
    expect message.starts_with(`places: "Art"`) and not message.trim_suffix("\n").contains(mark)
  })
}

fn warnings(messages: [Str]) -> Text {
  messages.map(message => "places: warning: {message}\n").join("")
}

// Returns a class for the over-60s, with its condition under this heading.
fn gentle(heading: Str = "only for") -> Text {
  "class,capacity,priority,reserved,{heading}\nGentle,2,over 60,,over 60\n"
}

const gentle_learners = "learner,groups,choices\nAnn,,Gentle\nBob,over 60,Gentle\n"
const both_in_gentle = first_results(["Ann,2,Gentle,1,open,", "Bob,1,Gentle,1,open,"])

fn ignored(heading: Str) -> Text {
  warnings(["there's no column \"only for\", and the column \"{heading}\" is ignored"])
}

test "a misspelled heading for the conditions gets a warning" with scenarios {
  heading = each("only_for", "Only four", "")
  with_tool(() => {
    expect first_round("assign", gentle(heading), gentle_learners)
      == CommandResult { stdout: both_in_gentle, stderr: ignored(heading) }
    expect first_round("explain", gentle(heading), gentle_learners).stderr == ignored(heading)
    expect first_round("assign", gentle(), gentle_learners)
      == CommandResult { stdout: first_results(["Ann,2,,,,", "Bob,1,Gentle,1,open,"]) }
  })
}

test "only the classes' filled columns get a warning, until there's an `only for`" with scenarios {
  rooms = "class,capacity,priority,reserved,room,tutor\nGentle,2,over 60,,B4,\n"
  settled = "class,capacity,priority,reserved,room,tutor,only for\nGentle,2,over 60,,B4,,\n"
  phones = "learner,groups,choices,phone\nAnn,,Gentle,555\nBob,over 60,Gentle,556\n"
  learner_sheet = each(gentle_learners, phones)
  with_tool(() => {
    expect first_round("assign", rooms, learner_sheet)
      == CommandResult { stdout: both_in_gentle, stderr: ignored("room") }
    expect first_round("assign", settled, learner_sheet) == CommandResult { stdout: both_in_gentle }
  })
}

test "no filled column is dropped in silence while the conditions may be missing" with scenarios {
  headings: List<Text> = ["", "Room", "Room", "only  for", "ONLY-FOR", "Réservé", "groups"]
  blanks: List<Text> = ["", " ", "\u{a0}", `""`]
  var rng = random.new(each(0..60))
  var columns: List<List<Text>> = [
    ["Class", "Art", "Yoga"],
    ["capacity", "1", "1"],
    [" priority", "local", ""],
    ["reserved", "", ""],
  ]
  has_conditions = rng.below(4) == 0
  if has_conditions { columns.push([" Only For", "", ""]) }
  rng.shuffle(edit columns)

  var expected = List<Text>()
  for _ in 0..rng.below(5) {
    heading = headings[rng.below(headings.size)]
    var column: List<Text> = [" {heading}\u{a0}"]
    for _ in 0..2 { column.push(blanks[rng.below(blanks.size)]) }
    if rng.below(3) > 0 {
      column[1 + rng.below(2)] = if rng.below(2) == 0 { "local" } else { ";" }
      if not has_conditions { expected.push(ignored(heading)) }
    }

    columns.insert(rng.below(columns.size + 1), column)
  }

  sheet = List.filled_by(3, row => columns.map(column => column[row]).join(",")).join("\n")
  command = each("assign", "explain")
  with_tool(() => {
    plain = first_round(command, classes + "Yoga,1,,\n", learners)
    ran = first_round(command, sheet, learners)
    expect ran.exit_code == 0 and ran.stdout == plain.stdout
    expect ran.stderr.lines().map(line => "{line}\n").sorted() == expected.sorted()
  })
}

fn unmet(learner: Str, class: Str) -> Text {
  warnings(["\"{learner}\" keeps a place in \"{class}\", but doesn't meet its condition"])
}

// Ann got in while the heading was misspelled. It has been mended, and Cy has applied.
const mended = Round {
  classes: gentle(),
  learners: gentle_learners + "Cy,over 60,Gentle\n",
  results: both_in_gentle,
}

test "assign names a keeper who doesn't meet the condition, and explain doesn't" with scenarios {
  with_tool(() => {
    mended.expect_rows([
      "Ann,2,Gentle,1,open,,Gentle,", "Bob,1,Gentle,1,open,,Gentle,", "Cy,3,,,,,,new",
    ])
    expect mended.run("assign").stderr == unmet("Ann", "Gentle")
    expect mended.run("explain").stderr == ""
  })
}

test "a learner who moves on from such a place gets no warning" with scenarios {
  round = Round {
    ..mended,
    classes: mended.classes + "Art,1,,,\n",
    learners: mended.learners.replace("Ann,,Gentle", "Ann,,Art; Gentle"),
  }

  with_tool(() => {
    round.expect_rows([
      "Ann,2,Art,1,open,,Gentle,moved", "Bob,1,Gentle,1,open,,Gentle,", "Cy,3,Gentle,1,open,,,new",
    ])
    expect round.run("assign").stderr == ""
  })
}

fn round_of(term: Term) -> Round {
  var round = Round {
    classes: "class,capacity,priority,reserved,only for\n",
    learners: "learner,groups,choices\n",
    results: "learner,lottery,class\n",
  }

  for class in term.classes {
    reserved = class.reserves.map(reserve => "{reserve.group}={reserve.places}")
    lists = [class.priority, reserved, class.only_for].map(items => items.join(";"))
    round.classes.add("{class.name},{class.capacity},{lists.join(",")}\n")
  }

  for learner in term.learners {
    round.learners.add("{learner.name},{learner.groups.join(";")},{learner.choices.join(";")}\n")
  }

  for past in term.earlier {
    round.results.add("{past.learner},{past.lottery_number},{past.class else ""}\n")
  }

  round
}

test "assign names just those who end in a class that isn't for them" with scenarios {
  var named = 0
  with_tool(() => {
    for term in later_terms(List.filled_by(100, seed => random_term(seed))) {
      ran = round_of(term).run("assign")
      var expected = Text()
      for at, row in csv.rows(ran.stdout, ',')[1..] {
        class = term.classes.first_where(class => class.name == row[2]) else continue
        is_member = term.learners[at].groups.any(group => class.only_for.has(group))
        if class.only_for.is_empty() or is_member { continue }
        expect row[6] == class.name
        expected += unmet(row[0], class.name)
        named += 1
      }

      about_groups = round_of(term).run("explain").stderr
      expect not about_groups.contains("keeps a place")
      expect ran.stderr == about_groups + expected
    }
  })

  expect named >= 20
}

fn with_spellings(command: Str, one: Str, other: Str, bobs_group: Str = "") -> CommandResult {
  first_round(
    command,
    "class,capacity,priority,reserved\nArt,1,,{one}=1\nYoga,1,,{other}=1\n",
    "learner,groups,choices\nAnn,{one},Yoga\nBob,{bobs_group},Yoga\nCy,{other},Art\n",
  )
}

test "groups that differ only in case get one warning, and stay apart" with scenarios {
  command = each("assign", "explain")
  with_tool(() => {
    expect with_spellings("assign", "out of work", "Out of work").stdout
      == first_results(["Ann,2,,,,", "Bob,1,Yoga,1,released,", "Cy,3,Art,1,released,"])
    expect with_spellings(command, "out of work", "Out of work").stderr
      == warnings([`the groups "Out of work" and "out of work" differ only in case`])
    expect with_spellings(command, "émigré", "Émigré").stderr
      == warnings([`the groups "Émigré" and "émigré" differ only in case`])
    expect with_spellings(command, "out of work", "Out of work", "OUT OF WORK").stderr == warnings([
      `no class names the group "OUT OF WORK"`,
      `the groups "OUT OF WORK" and "Out of work" and "out of work" differ only in case`,
    ])
  })
}

test "every set of spellings gets one warning, wherever they are in the lists" with scenarios {
  // Each row is one group. The rows, and the spellings in each, are in order of their code points.
  groups: List<List<Text>> = [
    ["CARERS", "Carers", "carers"],
    ["Emigre", "emigre"],
    ["GROSS", "Groß", "groß"],
    ["YAŞLI", "Yaşlı", "yaşlı"],
    ["işçi", "İŞÇİ", "İşçi"],
    ["ÉMIGRÉ", "Émigré", "émigré"],
    ["ΝΈΟΣ", "Νέος", "νέος"],
    ["ПЕНСИЯ", "Пенсия", "пенсия"],
    ["𐐀𐐁", "𐐀𐐩", "𐐨𐐩"],
  ]
  var rng = random.new(each(0..60)), used = List<Text>(), expected = List<Text>()
  for spellings in groups {
    chosen = spellings.filter(_ => rng.below(2) == 0)
    used += chosen
    if chosen.size > 1 {
      expected.push("places: warning: the groups \"{chosen.join(`" and "`)}\" differ only in case")
    }
  }

  // A spelling may be in any of four cells: a priority, a reserve, a condition or a learner's.
  rng.shuffle(edit used)
  var cells = List.filled(4, List<Text>())
  for group in used {
    for _ in 0..=rng.below(3) { cells[rng.below(4)].push_unique(group) }
  }

  cells[1] = cells[1].map(group => "{group}=0")
  lists = cells.map(cell => cell.join(";"))
  command = each("assign", "explain")
  with_tool(() => {
    ran = first_round(
      command,
      "class,capacity,priority,reserved,only for\nArt,1,{lists[..3].join(",")}\n",
      "learner,groups,choices\nAnn,{lists[3]},Art\n",
    )
    expect ran.exit_code == 0
    about_case = ran.stderr.lines().filter(line => not line.starts_with("places: warning: no "))
    expect about_case.map(line => copy line).sorted() == expected.sorted()
  })
}

const just_art = "class,capacity,priority,reserved\nArt,1,,\n"

test "two learners or classes that would print alike are refused in every round" with scenarios {
  command = each("assign", "explain")
  anns = "learner,groups,choices\nAnn Lee\u{200e},,Art\nAnn Lee\u{200f},,Art\n"
  arts = just_art + "Art\u{200e},1,,\nArt\u{200f},1,,\n"
  two_anns = refusal(1, "l.csv: line 3: this name and line 2's would both print as \"Ann Lee�\"")
  two_arts = refusal(1, "c.csv: line 4: this name and line 3's would both print as \"Art�\"")
  with_tool(() => {
    expect first_round(command, just_art, anns) == two_anns
    expect first_round(command, arts, learners) == two_arts
    expect Round { classes: just_art, learners: anns, results: later_header }.run(command)
      == two_anns
    expect Round { classes: arts, learners, results: later_header }.run(command) == two_arts
    expect first_round("assign", just_art, anns.replace("\u{200f}", ""))
      == CommandResult { stdout: first_results(["Ann Lee�,2,,,,", "Ann Lee,1,Art,1,open,"]) }
  })
}

fn sheet_of(rows: [List<Text>]) -> Text {
  var writer = csv.Writer.for_programs(',')
  for row in rows { writer.write_row(row) }
  writer.take_text()
}

// Returns a few different names, which often differ only in what's altered for printing.
fn close_names(edit rng: random.Rng) -> List<Text> {
  starts: List<Text> = ["A", "a", "=A", "'=A", "7", "'7", "''7"]
  ends: List<Text> = ["", "\u{200b}", "\u{200e}", "\u{202e}", "\u{1b}", "\u{fffd}", "\tb", "\nb"]
  first = rng.below(starts.size - 1)
  Set.of(List.filled_by(3, _ => starts[first + rng.below(2)] + ends[rng.below(ends.size)])).keys()
}

fn print_alike(names: [Text]) -> Bool {
  shown = names.map(name => name.chars.map(c => if c.is_unsafe_to_print() { '�' } else { c }))
  Set.of(shown).size < names.size
}

test "lists are refused if names print alike, or else the next round finds each" with scenarios {
  var rng = random.new(each(0..150))
  class_names = close_names(edit rng)
  names = close_names(edit rng)
  var class_rows: List<List<Text>> = [["class", "capacity", "priority", "reserved"]]
  var learner_rows: List<List<Text>> = [["learner", "groups", "choices"]]
  for name in class_names { class_rows.push([name, "1", "", ""]) }
  for name in names { learner_rows.push([name, "", class_names.join(";")]) }
  round = Round { classes: sheet_of(class_rows), learners: sheet_of(learner_rows) }
  with_tool(() => {
    first = first_round("assign", round.classes, round.learners)
    if print_alike(class_names) or print_alike(names) {
      expect first.exit_code == 1 and first.stdout == ""
      return
    }

    expect first.exit_code == 0
    second = Round { ..round, results: first.stdout }.printed("assign")
    expect csv.rows(second, ',')[1..]
      == csv.rows(first.stdout, ',')[1..].map(row => row + [row[2], ""])
  })
}

const dance = Round {
  classes: "class,capacity,priority,reserved\n'80s Dance,1,,\n",
  learners: "learner,groups,choices\nAnn,,'80s Dance\n'007,,\n007,,\n=1+1,,\n'=1+1,,\n",
  results: first_results([
    "Ann,1,'80s Dance,1,open,",
    "'007,3,,,,",
    "007,2,,,,",
    "'=1+1,5,,,,",
    "''=1+1,4,,,,",
  ]),
}

test "an apostrophe is only doubled before a formula" with scenarios {
  with_tool(() => {
    printed = first_round("assign", dance.classes, dance.learners).stdout
    expect printed.replace("\"", "") == dance.results
  })
}

test "a later round finds a name by its right spelling, or by the doubled one" with scenarios {
  doubled = dance.results.replace("'80s", "''80s").replace("'007", "''007")
  round = Round { ..dance, results: each(dance.results, doubled) }
  with_tool(() => {
    expect round.printed("assign").replace("\"", "").lines() == [
      later_header,
      "Ann,1,'80s Dance,1,open,,'80s Dance,",
      "'007,3,,,,,,",
      "007,2,,,,,,",
      "'=1+1,5,,,,,,",
      "''=1+1,4,,,,,,",
    ]
  })
}

test "a name that has left the lists isn't taken for one without its apostrophe" with scenarios {
  renamed = Round {
    ..dance,
    classes: dance.classes.replace("'80s", "80s"),
    learners: dance.learners.replace("'80s", "80s"),
  }

  with_tool(() => {
    expect renamed.run("assign")
      == refusal(1, `"'80s Dance" is in the earlier results, but isn't a class`)
  })
}

test "a warning about a column, a keeper or a spelling is one line, whatever it quotes"
    with scenarios {
  mark = each("\n", "\r", "\u{1b}", "\u{9b}", "\u{202e}")
  keeper = Round {
    ..mended,
    learners: mended.learners.replace("Ann", "\"A{mark}n\""),
    results: mended.results.replace("Ann", "A�n"),
  }

  with_tool(() => {
    for ran in [
      first_round("assign", gentle("\"only{mark}for\""), gentle_learners),
      keeper.run("assign"),
      first_round(
        "assign",
        just_art + "Yoga,1,\"a{mark}a;A{mark}a\",\n",
        "learner,groups,choices\nAnn,\"a{mark}a;A{mark}a\",\n",
      ),
    ] {
      expect ran.exit_code == 0 and ran.stderr.starts_with("places: warning: ")
      expect not ran.stderr.trim_suffix("\n").chars.any(c => c.is_unsafe_to_print())
    }
  })
}
