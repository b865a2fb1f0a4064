import ../samples { mixed_terms, spring_term, summer_term }
import ./harness { earlier_header, spring_results }

pub fn results_error(rows: Str) -> Text {
  _ = read_results(earlier_header + rows, [], []) catch e { return "{e}" }
  "none"
}

test "outcomes are written a row for each learner" {
  term = spring_term()
  expect write_outcomes(places.assign(term.classes, term.learners, term.seed)) == spring_results
}

test "each row has its own outcome's lottery number, class, choice and place" {
  for term in mixed_terms(200) {
    outcomes = places.assign(term.classes, term.learners, term.seed)
    expect write_outcomes(outcomes).lines()[1..].map(line => copy line) == outcomes.map(outcome => {
      start = "{outcome.learner},{outcome.lottery_number}"
      got = outcome.placement else return "{start},,,,"
      kind: Text = match got.place {
        :open => "open,"
        :released => "released,"
        :reserved(group) => "reserved,{group}"
      }

      "{start},{got.class},{got.choice},{kind}"
    })
  }
}

test "a later round's rows say what each learner had, and what changed" {
  var term = summer_term()
  term.learners[1].choices = []
  term.learners.push(Learner { name: "Eve", choices: [] })
  outcomes = places.assign_after(term.earlier, term.classes, term.learners, term.seed)
  written = write_outcomes(outcomes, is_later_round: true)
  expect written.lines().map(line => line.split(',').list()[6..].join(","))
    == ["was,change", "Yoga,moved", "Art,left", "Art,moved", "Art,", ",placed", ",new"]
  expect read_results(written, term.classes, term.learners) == places.results_of(outcomes)
}

test "a lottery number must be a whole number" {
  expect results_error("Ann,{each("", "-1", "1.0", "one", "99999999999999999999")},\n")
    == `line 2: the lottery number of "Ann" must be a whole number, 1 or more`
}
