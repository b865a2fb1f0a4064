// Classes that are only for certain groups, through the command. warnings.tests has their warnings.
import server/scenarios { CommandResult }
import ./harness {
  Round, class_header_with, earlier_header, learner_header, lines_of, only_for, refusal,
  spring_learners, spring_results, warnings,
}
import ./main { with_tool }

test "a better lottery number doesn't help with a condition" with scenarios {
  round = Round { classes: only_for(yoga: "out of work") }
  with_tool(() => {
    round.expect_rows([
      "Ann,2,,,,",
      "Bob,1,Art,1,released,",
      "Cy,3,Yoga,1,open,",
      "Dee,5,Art,1,open,",
      "Zoë,4,Art,1,reserved,out of work",
    ])
    round.expect_told("Ann", [
      "Ann, lottery number 2",
      "  You didn't get a place.",
      "  Choice 1, Art, is full. You have no priority group there.",
      "    1 open place and 1 released place went to 1 learner with higher priority and 1 learner "
        + "with equal priority and a lower lottery number.",
      "    1 reserved place went to members of groups that you aren't in.",
      `  Choice 2, Yoga, is only for members of "out of work".`,
    ])
  })
}

test "a condition leaves seats empty, even a reserved one" with scenarios {
  round = Round { classes: only_for(art: "returning") }
  with_tool(() => {
    round.expect_rows([
      "Ann,2,,,,", "Bob,1,Yoga,2,open,", "Cy,3,,,,", "Dee,5,Art,1,open,", "Zoë,4,,,,",
    ])
    round.expect_told("Zoë", [
      "Zoë, lottery number 4",
      "  You didn't get a place.",
      `  Choice 1, Art, is only for members of "returning".`,
    ])
  })
}

test "either group of a condition will do" with scenarios {
  round = Round { classes: only_for(art: "returning; out of work") }
  with_tool(() => {
    round.expect_rows([
      "Ann,2,,,,",
      "Bob,1,Yoga,2,open,",
      "Cy,3,Art,2,reserved,out of work",
      "Dee,5,Art,1,open,",
      "Zoë,4,Art,1,released,",
    ])
    round.expect_told("Bob", [
      "Bob, lottery number 1",
      "  You have a place in Yoga, your choice 2. It's an open place.",
      `  Choice 1, Art, is only for members of "returning" or "out of work".`,
    ])
  })
}

test "a later round admits a learner who now meets the condition, and no other" with scenarios {
  first = Round { classes: only_for(art: "returning") }
  with_tool(() => {
    round = Round {
      ..first,
      learners: spring_learners.replace("Zoë,out of work", "Zoë,out of work; returning")
        + "Eve,carers,Art\n",
    }.after(first.printed("assign"))

    round.expect_rows([
      "Ann,2,,,,,,",
      "Bob,1,Yoga,2,open,,Yoga,",
      "Cy,3,,,,,,",
      "Dee,5,Art,1,open,,Art,",
      "Zoë,4,Art,1,reserved,out of work,,placed",
      "Eve,6,,,,,,new",
    ])
    round.expect_told("Eve", [
      "Eve, lottery number 6",
      "  You didn't get a place.",
      `  Choice 1, Art, is only for members of "returning".`,
    ])
  })
}

test "a place is kept without meeting a new condition, until the class is dropped" with scenarios {
  kept = Round { classes: only_for(art: "returning") }.after(spring_results)
  dropped = Round { ..kept, learners: spring_learners.replace("Bob,,Art; Yoga", "Bob,,Yoga") }
  with_tool(() => {
    kept.expect_rows([
      "Ann,2,Yoga,2,open,,Yoga,",
      "Bob,1,Art,1,released,,Art,",
      "Cy,3,Art,2,reserved,out of work,Art,",
      "Dee,5,Art,1,open,,Art,",
      "Zoë,4,,,,,,",
    ])
    dropped.expect_rows([
      "Ann,2,Yoga,2,open,,Yoga,",
      "Bob,1,,,,,Art,left",
      "Cy,3,Art,2,reserved,out of work,Art,",
      "Dee,5,Art,1,open,,Art,",
      "Zoë,4,,,,,,",
    ])
  })
}

test "an empty column of conditions changes nothing" with scenarios {
  command = each("assign", "explain")
  round = Round { classes: only_for() }
  with_tool(() => {
    expect round.run("assign") == CommandResult {
      stdout: spring_results,
      stderr: warnings([`no learner is in the group "carers"`]),
    }

    expect round.run(command) == Round {}.run(command)
    expect round.after(spring_results).run(command) == Round {}.after(spring_results).run(command)
  })
}

test "a condition's group or heading can't be repeated" with scenarios {
  command = each("assign", "explain")
  with_tool(() => {
    expect Round { classes: only_for(art: "returning; returning") }.run(command)
      == refusal(1, `"Art" lists the "only for" group "returning" twice`)
    expect Round { classes: only_for(",", ",").replace("only for", "only for,only for") }.run(
      command
    ) == refusal(1, "c.csv: two columns have the same name, on line 1")
  })
}

test "a keeper is told of a class with no places, one that's for others, and a full one"
    with scenarios {
  round = Round {
    classes: class_header_with("only for")
      + "Art,0,,,\nGentle,0,,,over 60\nYoga,1,,,over 60\nDance,1,,,\n",
    learners: learner_header + "Ann,,Art; Gentle; Dance; Yoga\nBob,over 60,Dance\n",
  }.after(earlier_header + "Ann,2,Yoga\nBob,1,Dance\n")

  told = lines_of([
    "Ann, lottery number 2",
    "  You have a place in Yoga, your choice 4. It's an open place.",
    "  Choice 1, Art, has no places.",
    `  Choice 2, Gentle, is only for members of "over 60".`,
    "  Choice 3, Dance, is full. You have no priority group there.",
    "    1 place was kept by a learner who already had it.",
  ])
  with_tool(() => {
    expect round.run("explain --learner Ann") == CommandResult { stdout: told }
  })
}
