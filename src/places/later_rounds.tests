// Later rounds, through the command.
import server/scenarios { run_command }
import ./harness {
  Round, later_headings, one_place, refusal, spring_classes, spring_learners, spring_results,
  warnings,
}
import ./main { with_tool }

test "one withdrawal moves three others" with scenarios {
  round =
    Round { learners: spring_learners.replace("Bob,,Art; Yoga", "Bob,,") }.after(spring_results)
  with_tool(() => {
    round.expect_rows([
      "Ann,2,Art,1,released,,Yoga,moved",
      "Bob,1,,,,,Art,left",
      "Cy,3,Yoga,1,open,,Art,moved",
      "Dee,5,Art,1,open,,Art,",
      "Zoë,4,Art,1,reserved,out of work,,placed",
    ])
    round.expect_told("Bob", [
      "Bob, lottery number 1",
      "  You chose no classes.",
      "  Before this round you had a place in Art.",
    ])
    expect round.run("assign").stderr == warnings([`no learner is in the group "carers"`])
  })
}

test "a late member takes nobody's place" with scenarios {
  round = Round { learners: spring_learners + "Eve,carers; returning,Art\n" }.after(spring_results)
  with_tool(() => {
    round.expect_rows([
      "Ann,2,Yoga,2,open,,Yoga,",
      "Bob,1,Art,1,released,,Art,",
      "Cy,3,Art,2,reserved,out of work,Art,",
      "Dee,5,Art,1,open,,Art,",
      "Zoë,4,,,,,,",
      "Eve,6,,,,,,new",
    ])
    round.expect_told("Eve", [
      "Eve, lottery number 6",
      "  You didn't get a place.",
      `  Choice 1, Art, is full. Your priority group there is "returning".`,
      "    3 places were kept by learners who already had them.",
    ])
  })
}

test "a freed place goes first to an unfilled reserve, and a third round follows" with scenarios {
  second = Round {
    learners: spring_learners.replace("Dee,returning,Art", "Dee,returning,") + "Eve,carers,Art\n",
  }.after(spring_results)

  with_tool(() => {
    second.expect_rows([
      "Ann,2,Yoga,2,open,,Yoga,",
      "Bob,1,Art,1,open,,Art,",
      "Cy,3,Art,2,reserved,out of work,Art,",
      "Dee,5,,,,,Art,left",
      "Zoë,4,,,,,,",
      "Eve,6,Art,1,reserved,carers,,new",
    ])
    second.expect_told("Zoë", [
      "Zoë, lottery number 4",
      "  You didn't get a place.",
      "  Choice 1, Art, is full. You have no priority group there.",
      "    2 places were kept by learners who already had them.",
      "    1 reserved place went to members of groups that you aren't in.",
    ])

    third = Round {
      classes: spring_classes.replace("Art,3", "Art,4"),
      learners: second.learners + "Gus,returning,Art\nFay,returning,Art\n",
    }.after(second.printed("assign"), seed: "autumn")

    third.expect_rows([
      "Ann,2,Yoga,2,open,,Yoga,",
      "Bob,1,Art,1,open,,Art,",
      "Cy,3,Art,2,reserved,out of work,Art,",
      "Dee,5,,,,,,",
      "Zoë,4,,,,,,",
      "Eve,6,Art,1,reserved,carers,Art,",
      "Gus,8,,,,,,new",
      "Fay,7,Art,1,open,,,new",
    ])
    third.expect_told("Gus", [
      "Gus, lottery number 8",
      "  You didn't get a place.",
      `  Choice 1, Art, is full. Your priority group there is "returning".`,
      "    3 places were kept by learners who already had them.",
      "    1 open place went to 1 learner with equal priority and a lower lottery number.",
    ])
  })
}

test "two learners change places" with scenarios {
  round = Round { learners: spring_learners.replace("Bob,,Art; Yoga", "Bob,,Yoga; Art") }.after(
    spring_results
  )
  with_tool(() => round.expect_rows([
    "Ann,2,Art,1,released,,Yoga,moved",
    "Bob,1,Yoga,1,open,,Art,moved",
    "Cy,3,Art,2,reserved,out of work,Art,",
    "Dee,5,Art,1,open,,Art,",
    "Zoë,4,,,,,,",
  ]))
}

test "ranking a class lower keeps it, and dropping it doesn't" with scenarios {
  lower = Round {
    learners: spring_learners.replace("Dee,returning,Art", "Dee,returning,Yoga; Art"),
  }.after(spring_results)

  dropped = Round {
    learners: spring_learners.replace("Dee,returning,Art", "Dee,returning,Yoga"),
  }.after(spring_results)

  with_tool(() => {
    lower.expect_rows([
      "Ann,2,Yoga,2,open,,Yoga,",
      "Bob,1,Art,1,released,,Art,",
      "Cy,3,Art,2,reserved,out of work,Art,",
      "Dee,5,Art,2,open,,Art,",
      "Zoë,4,,,,,,",
    ])
    dropped.expect_rows([
      "Ann,2,Art,1,released,,Yoga,moved",
      "Bob,1,Art,1,open,,Art,",
      "Cy,3,Yoga,1,open,,Art,moved",
      "Dee,5,,,,,Art,left",
      "Zoë,4,Art,1,reserved,out of work,,placed",
    ])
    dropped.expect_told("Dee", [
      "Dee, lottery number 5",
      "  You didn't get a place.",
      "  Before this round you had a place in Art.",
      "  Choice 1, Yoga, is full. You have no priority group there.",
      "    1 open place went to 1 learner with equal priority and a lower lottery number.",
    ])
  })
}

test "results that don't fit the lists exit with 1, and print no result" with scenarios {
  command = each("assign", "explain")
  without_bob = Round { learners: spring_learners.replace("Bob,,Art; Yoga\n", "") }
  smaller = Round { classes: spring_classes.replace("Art,3", "Art,2") }
  renamed = Round {
    classes: spring_classes.replace("Yoga", "Pilates"),
    learners: spring_learners.replace("Yoga", "Pilates"),
  }

  with_tool(() => {
    expect without_bob.after(spring_results).run(command) == refusal(
      1,
      `"Bob" is in the earlier results, but isn't a learner. `
        + "To withdraw them, list them with no choices",
    )
    expect renamed.after(spring_results).run(command)
      == refusal(1, `"Yoga" is in the earlier results, but isn't a class`)
    expect smaller.after(spring_results).run(command)
      == refusal(1, `"Art" has fewer places than learners who may keep one`)
    expect Round {}.after(spring_results.replace("Dee,5", "Dee,6")).run(command)
      == refusal(1, `the earlier lottery number of "Dee" isn't from 1 to 5`)
    expect Round {}.after(spring_results + "Ann,6,,,,\n").run(command)
      == refusal(1, `"Ann" is in the earlier results twice`)
    expect Round {}.after(spring_learners).run(command)
      == refusal(1, `r.csv: line 1: there's no column named "lottery"`)
  })
}

test "results with no rows make everyone new, and missing ones exit with 2" with scenarios {
  with_tool(() => {
    one_place.write_files()
    expect run_command("assign c.csv l.csv --seed spring --after x.csv")
      == refusal(2, `"x.csv": no such file or folder`)
    one_place.after(later_headings, seed: "spring")
      .expect_rows(["Ann,2,Art,1,open,,,new", "Bob,1,,,,,,new"])
  })
}
