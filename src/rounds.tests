import ./enrollment { Enrollment }
import ./samples { Term, summer_term }

fn enrolled(term: Term) -> Enrollment {
  Enrollment(term.classes, term.learners, term.seed, term.earlier)
}

fn problem_with(term: Term) -> Text {
  _ = enrolled(term) catch problem { return "{problem}" }
  "none"
}

test "everyone keeps their number, whatever the seed" (seed: Text) {
  expect enrolled(Term { ..summer_term(), seed }).tickets == [1, 0, 2, 4, 3]
}

// By sha256sum, the order with this seed is Ann, Zoë, Cy, Dee, Bob.
test "late applicants take the next numbers, in the order of their hashes" {
  earlier = [
    EarlierResult { learner: "Cy", lottery_number: 2 },
    EarlierResult { learner: "Bob", lottery_number: 1, class: "Art" },
  ]
  entrants = enrolled(Term { ..summer_term(), seed: "autumn", earlier }).entrants
  expect entrants.map(entrant => entrant.name) == ["Bob", "Cy", "Ann", "Zoë", "Dee"]
  expect entrants.map(entrant => entrant.earlier) == [earlier[1], earlier[0], none, none, none]
}

test "an earlier learner or class has to be in the lists" {
  var term = summer_term()
  term.learners[1].name = "bob"
  expect problem_with(term)
    == `"Bob" is in the earlier results, but isn't a learner. `
      + "To withdraw them, list them with no choices"

  term = summer_term()
  term.earlier[0].class = "Pilates"
  term.learners[0].choices = []
  expect problem_with(term) == `"Pilates" is in the earlier results, but isn't a class`
}

test "a learner can't have two earlier results" {
  var term = summer_term()
  term.earlier.push(EarlierResult { learner: "Ann", lottery_number: each(2, 6) })
  expect problem_with(term) == `"Ann" is in the earlier results twice`
}

test "the earlier numbers have to run from 1, with no gaps or repeats" {
  var term = summer_term()
  term.earlier[3].lottery_number = each(Int.min_value(), -1, 0, 6, Int.max_value())
  expect problem_with(term) == `the earlier lottery number of "Dee" isn't from 1 to 5`
  term.earlier[3].lottery_number = 2
  expect problem_with(term) == `"Ann" and "Dee" have the same earlier lottery number`
}

test "a class needs a place for each learner who had one and still lists it" {
  var term = summer_term()
  term.classes[0].capacity = 2
  refusal = `"Art" has fewer places than learners who may keep one`
  expect problem_with(term) == refusal

  // Cy would move to Yoga now, but still counts.
  term.classes[1].capacity = 5
  expect problem_with(term) == refusal
  term.learners[2].choices = ["Yoga"]
  expect problem_with(term) == "none"
}
