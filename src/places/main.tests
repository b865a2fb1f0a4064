// These tests run the real main on a simulated machine.
import csv
import random
import server/scenarios { CommandResult, run_command }
import ../samples { later_terms, random_term }
import ./harness {
  Round, both_in_gentle, class_header, class_header_with, earlier_header, first_results, gentle,
  just_art, later_headings, later_results, learner_header, one_place, only_for, refusal, round_of,
  spring_classes, spring_learners, spring_results, warnings,
}

fn with_tool(scene: fn()) { scenarios.run(main, autostart: false, scene: scene) }

test "assign prints a row for each learner, with the seed's lottery" with scenarios {
  with_tool(() => {
    expect one_place.run("assign")
      == CommandResult { stdout: first_results(["Ann,2,Art,1,open,", "Bob,1,,,,"]) }
    expect Round { ..one_place, seed: "autumn" }.run("assign")
      == CommandResult { stdout: first_results(["Ann,1,Art,1,open,", "Bob,2,,,,"]) }
  })
}

test "explain covers everyone, or one learner" with scenarios {
  ann = "Ann, lottery number 2\n  You have a place in Art, your choice 1. It's an open place.\n"
  bob = """
    Bob, lottery number 1
      You didn't get a place.
      Choice 1, Art, is full. You have no priority group there.
        1 open place went to 1 learner with higher priority.

    """
  with_tool(() => {
    expect one_place.run("explain") == CommandResult { stdout: "{ann}\n{bob}" }
    expect one_place.run("explain --learner Bob") == CommandResult { stdout: bob }
    expect one_place.run("explain --learner Cy") == refusal(1, `there's no learner named "Cy"`)
  })
}

test "a mistake in a file exits with 1, and prints no result" with scenarios {
  with_tool(() => {
    one_place.write_files()
    expect run_command("assign l.csv c.csv --seed spring")
      == refusal(1, `l.csv: line 1: there's no column named "class"`)
    expect Round { ..one_place, learners: one_place.learners + "Cy,Art\n" }.run("assign")
      == refusal(1, "l.csv: a row has a different number of cells than the header, on line 4")
    expect Round { ..one_place, learners: one_place.learners + "Cy,,Yoga\n" }.run("assign")
      == refusal(1, `"Cy" chose "Yoga", which isn't a class`)
  })
}

test "a missing file or seed exits with 2" with scenarios {
  with_tool(() => {
    one_place.write_files()
    expect run_command("assign c.csv x.csv --seed spring")
      == refusal(2, `"x.csv": no such file or folder`)
    expect run_command("assign c.csv l.csv").exit_code == 2
    expect run_command("assign c.csv l.csv --seed=").exit_code == 2
  })
}

test "a group that may be misspelled gets a warning, and the run goes on" with scenarios {
  round = Round { ..one_place, learners: learner_header + "Ann,Local,Art\n" }
  with_tool(() => {
    expect round.run("assign") == CommandResult {
      stdout: first_results(["Ann,1,Art,1,open,"]),
      stderr: warnings([
        `no learner is in the group "local"`,
        `no class names the group "Local"`,
        `the groups "Local" and "local" differ only in case`,
      ]),
    }
  })
}

// On a terminal, this name would move up a line and rub out Ann's row.
test "a name can't change what the registrar sees of other rows" with scenarios {
  learners = one_place.learners.replace("Bob", "\u{1b}[A\u{1b}[2KBob")
  with_tool(() => {
    rows = Round { ..one_place, learners }.printed("assign")
    expect rows.lines()[2].starts_with("\u{fffd}[A\u{fffd}[2KBob,")
  })
}

// Runs both commands with `mark` in the name of each learner, class and group, and then provokes
// the refusals that quote a name. Returns all that was printed.
fn printed_with(mark: Char) -> Text {
  var printed = ""
  with_tool(() => {
    marked_classes = class_header + "\"A{mark}a\",1,\"g{mark}g\",\"g{mark}g=1\"\n"
    applying = "\"g{mark}g; stray{mark}g\",\"A{mark}a\"\n"
    marked_learners = learner_header + "\"B{mark}b\",{applying}\"C{mark}c\",{applying}"
    for (more_classes, more_learners, exit_code) in [
      (Text(), Text(), u8(0)),
      (Text(), "\"D{mark}d\",,\"no{mark}class\"\n", u8(1)),
      ("Yoga,1,,\"no{mark}number\"\n", Text(), u8(1)),
    ] {
      round = Round {
        classes: marked_classes + more_classes,
        learners: marked_learners + more_learners,
      }

      for command in ["assign", "explain"] {
        ran = round.run(command)
        expect ran.exit_code == exit_code
        printed += ran.stdout + ran.stderr.replace("\t", " ")  // A message may keep its tabs.
      }
    }
  })

  printed
}

test "no name adds a line or a control character to anything that's printed" with scenarios {
  mark = Char.of(u32(each(each(0..0x20), each(0x7f..0xa0), each(0x2028..0x202f))))
    else panic("these are all characters")
  printed = printed_with(mark)
  expect printed.chars.all(c => c == '\n' or not c.is_unsafe_to_print())
  expect printed.count("\n") == printed_with('x').count("\n")
}

test "a learner is found by their name as the file has it, spaces and all" with scenarios {
  name = "{each("", " ", "\t", "\u{a0}")}Ann Lee{each("", " ", "\t", "\u{a0}")}"
  round = Round { ..one_place, learners: learner_header + "{name},local,\n" }
  with_tool(() => {
    expect round.run("explain --learner '{name}'")
      == CommandResult { stdout: "Ann Lee, lottery number 1\n  You chose no classes.\n" }
  })
}

test "one withdrawal moves three others" with scenarios {
  round =
    Round { learners: spring_learners.replace("Bob,,Art; Yoga", "Bob,,") }.after(spring_results)
  with_tool(() => {
    round.expect_rows([
      "Ann,2,Art,1,released,,Yoga,moved",
      "Bob,1,,,,,Art,left",
      "Cy,3,Yoga,1,open,,Art,moved",
      "Dee,5,Art,1,open,,Art,",
      "Zoë,4,Art,1,reserved,out of work,,placed",
    ])
    round.expect_told("Bob", [
      "Bob, lottery number 1",
      "  You chose no classes.",
      "  Before this round you had a place in Art.",
    ])
    expect round.run("assign").stderr == warnings([`no learner is in the group "carers"`])
  })
}

test "a late member takes nobody's place" with scenarios {
  round = Round { learners: spring_learners + "Eve,carers; returning,Art\n" }.after(spring_results)
  with_tool(() => {
    round.expect_rows([
      "Ann,2,Yoga,2,open,,Yoga,",
      "Bob,1,Art,1,released,,Art,",
      "Cy,3,Art,2,reserved,out of work,Art,",
      "Dee,5,Art,1,open,,Art,",
      "Zoë,4,,,,,,",
      "Eve,6,,,,,,new",
    ])
    round.expect_told("Eve", [
      "Eve, lottery number 6",
      "  You didn't get a place.",
      `  Choice 1, Art, is full. Your priority group there is "returning".`,
      "    3 places were kept by learners who already had them.",
    ])
  })
}

test "a freed place goes first to an unfilled reserve, and a third round follows" with scenarios {
  second = Round {
    learners: spring_learners.replace("Dee,returning,Art", "Dee,returning,") + "Eve,carers,Art\n",
  }.after(spring_results)

  with_tool(() => {
    second.expect_rows([
      "Ann,2,Yoga,2,open,,Yoga,",
      "Bob,1,Art,1,open,,Art,",
      "Cy,3,Art,2,reserved,out of work,Art,",
      "Dee,5,,,,,Art,left",
      "Zoë,4,,,,,,",
      "Eve,6,Art,1,reserved,carers,,new",
    ])
    second.expect_told("Zoë", [
      "Zoë, lottery number 4",
      "  You didn't get a place.",
      "  Choice 1, Art, is full. You have no priority group there.",
      "    2 places were kept by learners who already had them.",
      "    1 reserved place went to members of groups that you aren't in.",
    ])

    third = Round {
      classes: spring_classes.replace("Art,3", "Art,4"),
      learners: second.learners + "Gus,returning,Art\nFay,returning,Art\n",
    }.after(second.printed("assign"), seed: "autumn")

    third.expect_rows([
      "Ann,2,Yoga,2,open,,Yoga,",
      "Bob,1,Art,1,open,,Art,",
      "Cy,3,Art,2,reserved,out of work,Art,",
      "Dee,5,,,,,,",
      "Zoë,4,,,,,,",
      "Eve,6,Art,1,reserved,carers,Art,",
      "Gus,8,,,,,,new",
      "Fay,7,Art,1,open,,,new",
    ])
    third.expect_told("Gus", [
      "Gus, lottery number 8",
      "  You didn't get a place.",
      `  Choice 1, Art, is full. Your priority group there is "returning".`,
      "    3 places were kept by learners who already had them.",
      "    1 open place went to 1 learner with equal priority and a lower lottery number.",
    ])
  })
}

test "two learners change places" with scenarios {
  round = Round { learners: spring_learners.replace("Bob,,Art; Yoga", "Bob,,Yoga; Art") }.after(
    spring_results
  )
  with_tool(() => round.expect_rows([
    "Ann,2,Art,1,released,,Yoga,moved",
    "Bob,1,Yoga,1,open,,Art,moved",
    "Cy,3,Art,2,reserved,out of work,Art,",
    "Dee,5,Art,1,open,,Art,",
    "Zoë,4,,,,,,",
  ]))
}

test "ranking a class lower keeps it, and dropping it doesn't" with scenarios {
  lower = Round {
    learners: spring_learners.replace("Dee,returning,Art", "Dee,returning,Yoga; Art"),
  }.after(spring_results)

  dropped = Round {
    learners: spring_learners.replace("Dee,returning,Art", "Dee,returning,Yoga"),
  }.after(spring_results)

  with_tool(() => {
    lower.expect_rows([
      "Ann,2,Yoga,2,open,,Yoga,",
      "Bob,1,Art,1,released,,Art,",
      "Cy,3,Art,2,reserved,out of work,Art,",
      "Dee,5,Art,2,open,,Art,",
      "Zoë,4,,,,,,",
    ])
    dropped.expect_rows([
      "Ann,2,Art,1,released,,Yoga,moved",
      "Bob,1,Art,1,open,,Art,",
      "Cy,3,Yoga,1,open,,Art,moved",
      "Dee,5,,,,,Art,left",
      "Zoë,4,Art,1,reserved,out of work,,placed",
    ])
    dropped.expect_told("Dee", [
      "Dee, lottery number 5",
      "  You didn't get a place.",
      "  Before this round you had a place in Art.",
      "  Choice 1, Yoga, is full. You have no priority group there.",
      "    1 open place went to 1 learner with equal priority and a lower lottery number.",
    ])
  })
}

test "a learner whose name was altered for printing keeps their place" with scenarios {
  first = Round { classes: just_art, learners: learner_header + "-Jo,,Art\n" }
  with_tool(() => {
    results = first.printed("assign")
    expect csv.rows(results, ',')[1][0] == "'-Jo"
    second = Round { ..first, learners: first.learners + "Kim,,Art\n" }.after(results)
    expect csv.rows(second.printed("assign"), ',')[1..].map(row => row.join(","))
      == ["'-Jo,1,Art,1,open,,Art,", "Kim,2,,,,,,new"]
  })
}

test "results that don't fit the lists exit with 1, and print no result" with scenarios {
  command = each("assign", "explain")
  without_bob = Round { learners: spring_learners.replace("Bob,,Art; Yoga\n", "") }
  smaller = Round { classes: spring_classes.replace("Art,3", "Art,2") }
  renamed = Round {
    classes: spring_classes.replace("Yoga", "Pilates"),
    learners: spring_learners.replace("Yoga", "Pilates"),
  }

  with_tool(() => {
    expect without_bob.after(spring_results).run(command) == refusal(
      1,
      `"Bob" is in the earlier results, but isn't a learner. `
        + "To withdraw them, list them with no choices",
    )
    expect renamed.after(spring_results).run(command)
      == refusal(1, `"Yoga" is in the earlier results, but isn't a class`)
    expect smaller.after(spring_results).run(command)
      == refusal(1, `"Art" has fewer places than learners who may keep one`)
    expect Round {}.after(spring_results.replace("Dee,5", "Dee,6")).run(command)
      == refusal(1, `the earlier lottery number of "Dee" isn't from 1 to 5`)
    expect Round {}.after(spring_results + "Ann,6,,,,\n").run(command)
      == refusal(1, `"Ann" is in the earlier results twice`)
    expect Round {}.after(spring_learners).run(command)
      == refusal(1, `r.csv: line 1: there's no column named "lottery"`)
  })
}

test "results with no rows make everyone new, and missing ones exit with 2" with scenarios {
  with_tool(() => {
    one_place.write_files()
    expect run_command("assign c.csv l.csv --seed spring --after x.csv")
      == refusal(2, `"x.csv": no such file or folder`)
    one_place.after(later_headings, seed: "spring")
      .expect_rows(["Ann,2,Art,1,open,,,new", "Bob,1,,,,,,new"])
  })
}

// These break a line, start a command to a terminal, or reverse the text that follows.
const marks = ["\n", "\r", "\u{1b}", "\u{9b}", "\u{202e}"]

test "an earlier name can't add a line or a control character to what's printed" with scenarios {
  mark = each(marks)
  lists = Round {
    classes: class_header + "\"A{mark}a\",1,,\n",
    learners: learner_header + "Ann,,\n",
  }

  results = earlier_header + "Ann,1,A\u{fffd}a\n"
  with_tool(() => {
    lists.after(results).expect_rows(["Ann,1,,,,,A\u{fffd}a,left"])
    expect lists.after(results).printed("explain").ends_with(" you had a place in A\u{fffd}a.\n")
    message = lists.after("{results}\"B{mark}b\",2,\n").run("assign").stderr
    expect message.starts_with(`places: "B`) and not message.trim_suffix("\n").contains(mark)
  })
}

test "a better lottery number doesn't help with a condition" with scenarios {
  round = Round { classes: only_for(yoga: "out of work") }
  with_tool(() => {
    round.expect_rows([
      "Ann,2,,,,",
      "Bob,1,Art,1,released,",
      "Cy,3,Yoga,1,open,",
      "Dee,5,Art,1,open,",
      "Zoë,4,Art,1,reserved,out of work",
    ])
    round.expect_told("Ann", [
      "Ann, lottery number 2",
      "  You didn't get a place.",
      "  Choice 1, Art, is full. You have no priority group there.",
      "    1 open place and 1 released place went to 1 learner with higher priority and 1 learner "
        + "with equal priority and a lower lottery number.",
      "    1 reserved place went to members of groups that you aren't in.",
      `  Choice 2, Yoga, is only for members of "out of work".`,
    ])
  })
}

test "a condition leaves seats empty, even a reserved one" with scenarios {
  round = Round { classes: only_for(art: "returning") }
  with_tool(() => {
    round.expect_rows([
      "Ann,2,,,,", "Bob,1,Yoga,2,open,", "Cy,3,,,,", "Dee,5,Art,1,open,", "Zoë,4,,,,",
    ])
    round.expect_told("Zoë", [
      "Zoë, lottery number 4",
      "  You didn't get a place.",
      `  Choice 1, Art, is only for members of "returning".`,
    ])
  })
}

test "either group of a condition will do" with scenarios {
  round = Round { classes: only_for(art: "returning; out of work") }
  with_tool(() => {
    round.expect_rows([
      "Ann,2,,,,",
      "Bob,1,Yoga,2,open,",
      "Cy,3,Art,2,reserved,out of work",
      "Dee,5,Art,1,open,",
      "Zoë,4,Art,1,released,",
    ])
    round.expect_told("Bob", [
      "Bob, lottery number 1",
      "  You have a place in Yoga, your choice 2. It's an open place.",
      `  Choice 1, Art, is only for members of "returning" or "out of work".`,
    ])
  })
}

test "a later round admits a learner who now meets the condition, and no other" with scenarios {
  first = Round { classes: only_for(art: "returning") }
  with_tool(() => {
    round = Round {
      ..first,
      learners: spring_learners.replace("Zoë,out of work", "Zoë,out of work; returning")
        + "Eve,carers,Art\n",
    }.after(first.printed("assign"))

    round.expect_rows([
      "Ann,2,,,,,,",
      "Bob,1,Yoga,2,open,,Yoga,",
      "Cy,3,,,,,,",
      "Dee,5,Art,1,open,,Art,",
      "Zoë,4,Art,1,reserved,out of work,,placed",
      "Eve,6,,,,,,new",
    ])
    round.expect_told("Eve", [
      "Eve, lottery number 6",
      "  You didn't get a place.",
      `  Choice 1, Art, is only for members of "returning".`,
    ])
  })
}

test "a place is kept without meeting a new condition, until the class is dropped" with scenarios {
  kept = Round { classes: only_for(art: "returning") }.after(spring_results)
  dropped = Round { ..kept, learners: spring_learners.replace("Bob,,Art; Yoga", "Bob,,Yoga") }
  with_tool(() => {
    kept.expect_rows([
      "Ann,2,Yoga,2,open,,Yoga,",
      "Bob,1,Art,1,released,,Art,",
      "Cy,3,Art,2,reserved,out of work,Art,",
      "Dee,5,Art,1,open,,Art,",
      "Zoë,4,,,,,,",
    ])
    dropped.expect_rows([
      "Ann,2,Yoga,2,open,,Yoga,",
      "Bob,1,,,,,Art,left",
      "Cy,3,Art,2,reserved,out of work,Art,",
      "Dee,5,Art,1,open,,Art,",
      "Zoë,4,,,,,,",
    ])
  })
}

test "a condition's group gets a warning only while nobody is in it" with scenarios {
  round = Round { classes: only_for(yoga: "over 60") }
  with_tool(() => {
    expect round.run("assign") == CommandResult {
      stdout: spring_results.replace("Ann,2,Yoga,2,open,", "Ann,2,,,,"),
      stderr: warnings([
        `no learner is in the group "carers"`,
        `no learner is in the group "over 60"`,
      ]),
    }

    expect Round { ..round, learners: spring_learners.replace("Ann,,", "Ann,over 60,") }.run(
      "assign"
    )
      == CommandResult {
        stdout: spring_results,
        stderr: warnings([`no learner is in the group "carers"`]),
      }
  })
}

test "an empty column of conditions changes nothing" with scenarios {
  command = each("assign", "explain")
  round = Round { classes: only_for() }
  with_tool(() => {
    expect round.run("assign") == CommandResult {
      stdout: spring_results,
      stderr: warnings([`no learner is in the group "carers"`]),
    }

    expect round.run(command) == Round {}.run(command)
    expect round.after(spring_results).run(command) == Round {}.after(spring_results).run(command)
  })
}

test "a condition's group or heading can't be repeated" with scenarios {
  command = each("assign", "explain")
  with_tool(() => {
    expect Round { classes: only_for(art: "returning; returning") }.run(command)
      == refusal(1, `"Art" lists the "only for" group "returning" twice`)
    expect Round { classes: only_for(",", ",").replace("only for", "only for,only for") }.run(
      command
    ) == refusal(1, "c.csv: two columns have the same name, on line 1")
  })
}

test "a condition's group can't add a line or a control character to what's printed"
    with scenarios {
  mark = each(marks)
  with_tool(() => {
    told = Round { classes: only_for(art: "\"a{mark}b\"") }.run("explain --learner Zoë").stdout
    expect told.ends_with(" is only for members of \"a\u{fffd}b\".\n")
    message = Round { classes: only_for(art: "\"a{mark}b;a{mark}b\"") }.run("assign").stderr
    expect message.starts_with(`places: "Art"`) and not message.trim_suffix("\n").contains(mark)
  })
}

fn ignored(heading: Str) -> Text {
  "there's no column \"only for\", and the column \"{heading}\" is ignored"
}

test "a misspelled heading for the conditions gets a warning" with scenarios {
  heading = each("only_for", "Only four", "")
  with_tool(() => {
    expect gentle(heading).run("assign")
      == CommandResult { stdout: both_in_gentle, stderr: warnings([ignored(heading)]) }
    expect gentle(heading).run("explain").stderr == warnings([ignored(heading)])
    expect gentle().run("assign")
      == CommandResult { stdout: first_results(["Ann,2,,,,", "Bob,1,Gentle,1,open,"]) }
  })
}

test "only the classes' filled columns get a warning, until there's an `only for`" with scenarios {
  rooms = class_header_with("room,tutor") + "Gentle,2,over 60,,B4,\n"
  settled = class_header_with("room,tutor,only for") + "Gentle,2,over 60,,B4,,\n"
  phones = "learner,groups,choices,phone\nAnn,,Gentle,555\nBob,over 60,Gentle,556\n"
  learners = each(gentle().learners, phones)
  with_tool(() => {
    expect Round { classes: rooms, learners }.run("assign")
      == CommandResult { stdout: both_in_gentle, stderr: warnings([ignored("room")]) }
    expect Round { classes: settled, learners }.run("assign")
      == CommandResult { stdout: both_in_gentle }
  })
}

test "no filled column is dropped in silence while the conditions may be missing" with scenarios {
  headings: List<Text> = ["", "Room", "Room", "only  for", "ONLY-FOR", "Réservé", "groups"]
  blanks: List<Text> = ["", " ", "\u{a0}", `""`]
  var rng = random.new(each(0..60))
  var columns: List<List<Text>> = [
    ["Class", "Art", "Yoga"],
    ["capacity", "1", "1"],
    [" priority", "local", ""],
    ["reserved", "", ""],
  ]
  has_conditions = rng.below(4) == 0
  if has_conditions { columns.push([" Only For", "", ""]) }
  rng.shuffle(edit columns)

  var expected = List<Text>()
  for _ in 0..rng.below(5) {
    heading = headings[rng.below(headings.size)]
    var column: List<Text> = [" {heading}\u{a0}"]
    for _ in 0..2 { column.push(blanks[rng.below(blanks.size)]) }
    if rng.below(3) > 0 {
      column[1 + rng.below(2)] = if rng.below(2) == 0 { "local" } else { ";" }
      if not has_conditions { expected.push(ignored(heading)) }
    }

    columns.insert(rng.below(columns.size + 1), column)
  }

  sheet = List.filled_by(3, row => columns.map(column => column[row]).join(",")).join("\n")
  command = each("assign", "explain")
  with_tool(() => {
    plain = Round { ..one_place, classes: one_place.classes + "Yoga,1,,\n" }.run(command)
    ran = Round { ..one_place, classes: sheet }.run(command)
    expect ran.exit_code == 0 and ran.stdout == plain.stdout
    expect ran.stderr.lines().sorted() == warnings(expected).lines().sorted()
  })
}

fn unmet(learner: Str, class: Str) -> Text {
  "\"{learner}\" keeps a place in \"{class}\", but doesn't meet its condition"
}

// Ann got in while the heading was misspelled. It has been mended, and Cy has applied.
const mended =
  Round { ..gentle(), learners: gentle().learners + "Cy,over 60,Gentle\n" }.after(both_in_gentle)

test "assign names a keeper who doesn't meet the condition, and explain doesn't" with scenarios {
  with_tool(() => {
    mended.expect_rows([
      "Ann,2,Gentle,1,open,,Gentle,", "Bob,1,Gentle,1,open,,Gentle,", "Cy,3,,,,,,new",
    ])
    expect mended.run("assign").stderr == warnings([unmet("Ann", "Gentle")])
    expect mended.run("explain").stderr == ""
  })
}

test "a learner who moves on from such a place gets no warning" with scenarios {
  round = Round {
    ..mended,
    classes: mended.classes + "Art,1,,,\n",
    learners: mended.learners.replace("Ann,,Gentle", "Ann,,Art; Gentle"),
  }

  with_tool(() => {
    round.expect_rows([
      "Ann,2,Art,1,open,,Gentle,moved", "Bob,1,Gentle,1,open,,Gentle,", "Cy,3,Gentle,1,open,,,new",
    ])
    expect round.run("assign").stderr == ""
  })
}

test "assign names just those who end in a class that isn't for them" with scenarios {
  var named = 0
  with_tool(() => {
    for term in later_terms(List.filled_by(100, seed => random_term(seed))) {
      ran = round_of(term).run("assign")
      var expected = List<Text>()
      for at, row in csv.rows(ran.stdout, ',')[1..] {
        class = term.classes.first_where(class => class.name == row[2]) else continue
        is_member = term.learners[at].groups.any(group => class.only_for.has(group))
        if class.only_for.is_empty() or is_member { continue }
        expect row[6] == class.name
        expected.push(unmet(row[0], class.name))
        named += 1
      }

      about_groups = round_of(term).run("explain").stderr
      expect not about_groups.contains("keeps a place")
      expect ran.stderr == about_groups + warnings(expected)
    }
  })

  expect named >= 20
}

fn with_spellings(one: Str, other: Str, bobs_group: Str = "") -> Round {
  Round {
    classes: class_header + "Art,1,,{one}=1\nYoga,1,,{other}=1\n",
    learners: learner_header + "Ann,{one},Yoga\nBob,{bobs_group},Yoga\nCy,{other},Art\n",
  }
}

test "groups that differ only in case get one warning, and stay apart" with scenarios {
  command = each("assign", "explain")
  with_tool(() => {
    with_spellings("out of work", "Out of work")
      .expect_rows(["Ann,2,,,,", "Bob,1,Yoga,1,released,", "Cy,3,Art,1,released,"])
    expect with_spellings("out of work", "Out of work").run(command).stderr
      == warnings([`the groups "Out of work" and "out of work" differ only in case`])
    expect with_spellings("émigré", "Émigré").run(command).stderr
      == warnings([`the groups "Émigré" and "émigré" differ only in case`])
    expect with_spellings("out of work", "Out of work", "OUT OF WORK").run(command).stderr
      == warnings([
        `no class names the group "OUT OF WORK"`,
        `the groups "OUT OF WORK" and "Out of work" and "out of work" differ only in case`,
      ])
  })
}

test "every set of spellings gets one warning, wherever they are in the lists" with scenarios {
  // Each row is one group. The rows, and the spellings in each, are in order of their code points.
  groups: List<List<Text>> = [
    ["CARERS", "Carers", "carers"],
    ["Emigre", "emigre"],
    ["GROSS", "Groß", "groß"],
    ["YAŞLI", "Yaşlı", "yaşlı"],
    ["işçi", "İŞÇİ", "İşçi"],
    ["ÉMIGRÉ", "Émigré", "émigré"],
    ["ΝΈΟΣ", "Νέος", "νέος"],
    ["ПЕНСИЯ", "Пенсия", "пенсия"],
    ["𐐀𐐁", "𐐀𐐩", "𐐨𐐩"],
  ]
  var rng = random.new(each(0..60)), used = List<Text>(), expected = List<Text>()
  for spellings in groups {
    chosen = spellings.filter(_ => rng.below(2) == 0)
    used += chosen
    if chosen.size > 1 {
      expected.push("the groups \"{chosen.join(`" and "`)}\" differ only in case")
    }
  }

  // A spelling may be in any of four cells: a priority, a reserve, a condition or a learner's.
  rng.shuffle(edit used)
  var cells = List.filled(4, List<Text>())
  for group in used {
    for _ in 0..=rng.below(3) { cells[rng.below(4)].push_unique(group) }
  }

  cells[1] = cells[1].map(group => "{group}=0")
  lists = cells.map(cell => cell.join(";"))
  command = each("assign", "explain")
  with_tool(() => {
    ran = Round {
      classes: class_header_with("only for") + "Art,1,{lists[..3].join(",")}\n",
      learners: learner_header + "Ann,{lists[3]},Art\n",
    }.run(command)

    expect ran.exit_code == 0
    about_case = ran.stderr.lines().filter(line => not line.starts_with("places: warning: no "))
    expect about_case.sorted() == warnings(expected).lines().sorted()
  })
}

test "two learners or classes that would print alike are refused in every round" with scenarios {
  command = each("assign", "explain")
  anns = Round {
    classes: just_art,
    learners: learner_header + "Ann Lee\u{200e},,Art\nAnn Lee\u{200f},,Art\n",
  }

  arts = Round { ..one_place, classes: just_art + "Art\u{200e},1,,\nArt\u{200f},1,,\n" }
  two_anns = refusal(1, "l.csv: line 3: this name and line 2's would both print as \"Ann Lee�\"")
  two_arts = refusal(1, "c.csv: line 4: this name and line 3's would both print as \"Art�\"")
  with_tool(() => {
    expect anns.run(command) == two_anns
    expect arts.run(command) == two_arts
    expect anns.after(later_headings).run(command) == two_anns
    expect arts.after(later_headings).run(command) == two_arts
    expect Round { ..anns, learners: anns.learners.replace("\u{200f}", "") }.run("assign")
      == CommandResult { stdout: first_results(["Ann Lee�,2,,,,", "Ann Lee,1,Art,1,open,"]) }
  })
}

fn sheet_of(rows: [List<Text>]) -> Text {
  var writer = csv.Writer.for_programs(',')
  for row in rows { writer.write_row(row) }
  writer.take_text()
}

// Returns a few different names, which often differ only in what's altered for printing.
fn close_names(edit rng: random.Rng) -> List<Text> {
  starts: List<Text> = ["A", "a", "=A", "'=A", "7", "'7", "''7"]
  ends: List<Text> = ["", "\u{200b}", "\u{200e}", "\u{202e}", "\u{1b}", "\u{fffd}", "\tb", "\nb"]
  first = rng.below(starts.size - 1)
  Set.of(List.filled_by(3, _ => starts[first + rng.below(2)] + ends[rng.below(ends.size)])).keys()
}

fn print_alike(names: [Text]) -> Bool {
  shown = names.map(name => name.chars.map(c => if c.is_unsafe_to_print() { '�' } else { c }))
  Set.of(shown).size < names.size
}

test "lists are refused if names print alike, or else the next round finds each" with scenarios {
  var rng = random.new(each(0..150))
  class_names = close_names(edit rng)
  names = close_names(edit rng)
  var class_rows: List<List<Text>> = [["class", "capacity", "priority", "reserved"]]
  var learner_rows: List<List<Text>> = [["learner", "groups", "choices"]]
  for name in class_names { class_rows.push([name, "1", "", ""]) }
  for name in names { learner_rows.push([name, "", class_names.join(";")]) }
  round = Round { classes: sheet_of(class_rows), learners: sheet_of(learner_rows) }
  with_tool(() => {
    first = round.run("assign")
    if print_alike(class_names) or print_alike(names) {
      expect first.exit_code == 1 and first.stdout == ""
      return
    }

    expect first.exit_code == 0
    second = round.after(first.stdout).printed("assign")
    expect csv.rows(second, ',')[1..]
      == csv.rows(first.stdout, ',')[1..].map(row => row + [row[2], ""])
  })
}

const dance = Round {
  classes: class_header + "'80s Dance,1,,\n",
  learners: learner_header + "Ann,,'80s Dance\n'007,,\n007,,\n=1+1,,\n'=1+1,,\n",
}

const dance_results = first_results([
  "Ann,1,'80s Dance,1,open,",
  "'007,3,,,,",
  "007,2,,,,",
  "'=1+1,5,,,,",
  "''=1+1,4,,,,",
])

test "an apostrophe is only doubled before a formula" with scenarios {
  with_tool(() => {
    printed = dance.printed("assign")
    expect printed.replace("\"", "") == dance_results
  })
}

test "a later round finds a name by its right spelling, or by the doubled one" with scenarios {
  doubled = dance_results.replace("'80s", "''80s").replace("'007", "''007")
  round = dance.after(each(dance_results, doubled))
  with_tool(() => {
    expect round.printed("assign").replace("\"", "") == later_results([
      "Ann,1,'80s Dance,1,open,,'80s Dance,",
      "'007,3,,,,,,",
      "007,2,,,,,,",
      "'=1+1,5,,,,,,",
      "''=1+1,4,,,,,,",
    ])
  })
}

test "a name that has left the lists isn't taken for one without its apostrophe" with scenarios {
  renamed = Round {
    classes: dance.classes.replace("'80s", "80s"),
    learners: dance.learners.replace("'80s", "80s"),
  }.after(dance_results)

  with_tool(() => {
    expect renamed.run("assign")
      == refusal(1, `"'80s Dance" is in the earlier results, but isn't a class`)
  })
}

test "a warning about a column, a keeper or a spelling is one line, whatever it quotes"
    with scenarios {
  mark = each(marks)
  column = gentle("\"only{mark}for\"")
  keeper = Round {
    ..gentle(),
    learners: gentle().learners.replace("Ann", "\"A{mark}n\"") + "Cy,over 60,Gentle\n",
  }.after(both_in_gentle.replace("Ann", "A�n"))

  spellings = Round {
    classes: just_art + "Yoga,1,\"a{mark}a;A{mark}a\",\n",
    learners: learner_header + "Ann,\"a{mark}a;A{mark}a\",\n",
  }

  with_tool(() => {
    for round in [column, keeper, spellings] {
      ran = round.run("assign")
      expect ran.exit_code == 0 and ran.stderr.starts_with("places: warning: ")
      expect not ran.stderr.trim_suffix("\n").chars.any(c => c.is_unsafe_to_print())
    }
  })
}
