import ./enrollment { Class, Learner }
import ./matcher
import ./reasons { OwnReserve }
import ./samples { later_terms, mixed_terms, spring_term, summer_term }

fn spring_explanation(row: Int) -> Text {
  term = spring_term()
  explain(matcher.assign(term.classes, term.learners, term.seed)[row])
}

test "a first choice needs only the kind of place" {
  expect spring_explanation(1).lines() == [
    "Bob, lottery number 1",
    "  You have a place in Art, your choice 1. It's a reserved place that no member took, "
      + "so it was released to everyone.",
  ]
}

test "a later choice comes with the reason for missing the earlier one" {
  expect spring_explanation(2) == """
    Cy, lottery number 3
      You have a place in Art, your choice 2. It's reserved for the group "out of work".
      Choice 1, Yoga, is full. You have no priority group there.
        1 open place went to 1 learner with equal priority and a lower lottery number.

    """
}

test "places reserved for other groups are accounted for" {
  expect spring_explanation(0).lines()[1]
    == "  You have a place in Yoga, your choice 2. It's an open place."
  expect spring_explanation(0)
    .ends_with("\n    1 reserved place went to members of groups that you aren't in.\n")
}

test "a member is told who has the reserved places, and who has the rest" {
  expect spring_explanation(4).lines() == [
    "Zoë, lottery number 4",
    "  You didn't get a place.",
    "  Choice 1, Art, is full. You have no priority group there.",
    "    1 place reserved for \"out of work\" went to 1 member with equal priority and a lower "
      + "lottery number.",
    "    1 open place and 1 released place went to 1 learner with higher priority and 1 learner "
      + "with equal priority and a lower lottery number.",
  ]
}

test "a priority group is named, and a class with no places isn't called full" {
  classes = [
    Class { name: "Art", capacity: 0 },
    Class { name: "Yoga", capacity: 2, priority: ["returning", "local"] },
  ]
  learners = [("Ann", "local"), ("Bob", "returning"), ("Cy", "returning")].map(((name, group)) => {
    Learner { name, groups: [group], choices: ["Art", "Yoga"] }
  })

  expect explain(matcher.assign(classes, learners, "spring")[0]) == """
    Ann, lottery number 2
      You didn't get a place.
      Choice 1, Art, has no places.
      Choice 2, Yoga, is full. Your priority group there is "local".
        2 open places went to 2 learners with higher priority.

    """
}

test "a learner may choose nothing, and a name can't add lines" {
  outcomes = matcher.assign([], [Learner { name: "Ann\nBob", choices: [] }], "spring")
  expect explain(outcomes[0]) == "Ann\u{fffd}Bob, lottery number 1\n  You chose no classes.\n"
}

test "each number is told in its own place" {
  miss = Miss {
    class: "Art",
    priority_group: "local",
    own_reserves: [
      OwnReserve { group: "carers", places: 5, rivals: Rivals { by_priority: 2, by_lottery: 3 } },
      OwnReserve {
        group: "out of work",
        places: 4,
        rivals: Rivals { by_priority: 4, by_lottery: 0 },
      },
    ],
    open_places: 6,
    released_places: 9,
    rivals: Rivals { by_priority: 7, by_lottery: 8 },
    other_reserved_places: 10,
  }

  outcome = Outcome { learner: "Ann", lottery_number: 99, placement: none, misses: [miss] }
  expect explain(outcome).lines()[2..] == [
    `  Choice 1, Art, is full. Your priority group there is "local".`,
    `    5 places reserved for "carers" went to 2 members with higher priority and 3 members with `
      + "equal priority and a lower lottery number.",
    `    4 places reserved for "out of work" went to 4 members with higher priority.`,
    "    6 open places and 9 released places went to 7 learners with higher priority and 8 "
      + "learners with equal priority and a lower lottery number.",
    "    10 reserved places went to members of groups that you aren't in.",
  ]
}

test "a learner who no longer has their earlier class is reminded of it" {
  var term = summer_term()
  term.learners[1].choices = []
  told = matcher.assign(term.classes, term.learners, term.seed, term.earlier).map(explain)
  expect told[0].lines()[2..] == ["  Before this round you had a place in Yoga."]
  expect told[1].lines()[1..]
    == ["  You chose no classes.", "  Before this round you had a place in Art."]
  expect told.map(text => text.contains("Before")) == [true, true, true, false, false]
}

test "kept places come first, and the other lines leave them out" {
  var term = summer_term()
  term.learners[1].choices = []
  term.learners.push(Learner { name: "Eve", choices: ["Art"] })
  outcomes = matcher.assign(term.classes, term.learners, term.seed, term.earlier)
  expect explain(outcomes[5]).lines()[2..] == [
    "  Choice 1, Art, is full. You have no priority group there.",
    "    1 place was kept by a learner who already had it.",
    "    1 released place went to 1 learner with equal priority and a lower lottery number.",
    "    1 reserved place went to members of groups that you aren't in.",
  ]
}

fn sum_of_numbers(text: Str) -> Int { text.words().filter_map(word => word.to_int()).sum() }

// A group's name is in quotes, so a number in it isn't a word of its own.
test "the words account for every place in each missed class, unless it's for others" {
  for term in mixed_terms(300) + later_terms(mixed_terms(100)) {
    for outcome in matcher.assign(term.classes, term.learners, term.seed, term.earlier) {
      parts = explain(outcome).split_text("\n  Choice ").list()[1..]
      expect parts.size == outcome.misses.size
      for at, miss in outcome.misses {
        class =
          term.classes.first_where(class => class.name == miss.class) else panic("it was chosen")
        lines = parts[at].lines()
        if not miss.only_for.is_empty() {
          groups = class.only_for.join(`" or "`)
          expect lines == ["{at + 1}, {class.name}, is only for members of \"{groups}\"."]
          continue
        }

        verdict = if class.capacity == 0 { "has no places." } else { "is full." }
        expect lines[0].starts_with("{at + 1}, {class.name}, {verdict}")

        var total = 0
        for line in lines[1..] {
          (places, holders) = line.cut_text(" went to ")
          total += sum_of_numbers(places)
          expect sum_of_numbers(places) > 0
          if not line.contains(" kept by ") and holders != "members of groups that you aren't in." {
            expect sum_of_numbers(holders else "") == sum_of_numbers(places)
          }
        }

        expect total == class.capacity
      }
    }
  }
}

test "a class that's for others gets one line, whether it's full, empty or has no places" {
  art = Class { name: "Art", capacity: each(0, 1, 5), priority: ["new"], only_for: ["b", "c", "a"] }
  learners = [
    Learner { name: "Ann", groups: ["new"], choices: ["Art", "Yoga"] },
    Learner { name: "Bob", groups: ["a"], choices: each(["Art"], []) },
  ]
  outcomes = matcher.assign([art, Class { name: "Yoga", capacity: 1 }], learners, "spring")
  expect explain(outcomes[0]).lines()[1..] == [
    "  You have a place in Yoga, your choice 2. It's an open place.",
    `  Choice 1, Art, is only for members of "b" or "c" or "a".`,
  ]
  expect not explain(outcomes[1]).contains("only for")
}
