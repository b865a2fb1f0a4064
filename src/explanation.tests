import ./enrollment { Class, Learner }
import ./matcher
import ./samples { spring_term }

fn spring_explanation(row: Int) -> Text {
  term = spring_term()
  explain(matcher.assign(term.classes, term.learners, term.seed)[row])
}

test "a first choice needs only the kind of place" {
  expect spring_explanation(1).lines() == [
    "Bob, lottery number 1",
    "  You have a place in Art, your choice 1. It's a reserved place that no member took, "
      + "so it was released to everyone.",
  ]
}

test "a later choice comes with the reason for missing the earlier one" {
  expect spring_explanation(2) == """
    Cy, lottery number 3
      You have a place in Art, your choice 2. It's reserved for the group "out of work".
      Choice 1, Yoga, is full. You have no priority group there.
        1 open place went to 1 learner with equal priority and a lower lottery number.

    """
}

test "places reserved for other groups are accounted for" {
  expect spring_explanation(0).lines()[1]
    == "  You have a place in Yoga, your choice 2. It's an open place."
  expect spring_explanation(0)
    .ends_with("\n    1 reserved place went to members of groups that you aren't in.\n")
}

test "a member is told who has the reserved places, and who has the rest" {
  expect spring_explanation(4).lines() == [
    "Zoë, lottery number 4",
    "  You didn't get a place.",
    "  Choice 1, Art, is full. You have no priority group there.",
    "    1 place reserved for \"out of work\" went to 1 member with equal priority and a lower "
      + "lottery number.",
    "    1 open place and 1 released place went to 1 learner with higher priority and 1 learner "
      + "with equal priority and a lower lottery number.",
  ]
}

test "a priority group is named, and a class with no places isn't called full" {
  classes = [
    Class { name: "Art", capacity: 0 },
    Class { name: "Yoga", capacity: 2, priority: ["returning", "local"] },
  ]
  learners = [("Ann", "local"), ("Bob", "returning"), ("Cy", "returning")].map(((name, group)) => {
    Learner { name, groups: [group], choices: ["Art", "Yoga"] }
  })

  expect explain(matcher.assign(classes, learners, "spring")[0]) == """
    Ann, lottery number 2
      You didn't get a place.
      Choice 1, Art, has no places.
      Choice 2, Yoga, is full. Your priority group there is "local".
        2 open places went to 2 learners with higher priority.

    """
}

test "a learner may choose nothing, and a name can't add lines" {
  outcomes = matcher.assign([], [Learner { name: "Ann\nBob", choices: [] }], "spring")
  expect explain(outcomes[0]) == "Ann\u{fffd}Bob, lottery number 1\n  You chose no classes.\n"
}
