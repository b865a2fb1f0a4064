// The library's entry point: shares out a term's places, and says what each learner got and why.
import ./enrollment { Class, Enrollment, Learner }
import ./matching { Matching }
import ./promises
import ./reasons { Miss }
import ./roll { Applicant, Roll }

pub data Outcome {
  learner: Text,
  lottery_number: Int,  // Number 1 is the luckiest.
  placement: Placement?,
  misses: List<Miss>,  // One for each choice that they would rather have had, favorite first.
}

pub data Placement {
  class: Text,
  choice: Int,  // 1 for the learner's first choice.
  place: Place,
}

// A released place is a reserved one that no member took.
pub type Place = open | released | reserved(group: Text)

// Returns an outcome for each learner, in the order given. `seed` decides the lottery.
pub fn assign(classes: [Class], learners: [Learner], seed: Str) -> List<Outcome> {
  // Valid lists are always accepted, and no others are.
  claim succeeds == promises.are_valid(classes, learners)

  // Nobody is left out, and nobody is put in a class that they didn't ask for.
  claim if succeeds { result.size == learners.size }
  claim if succeeds {
    every row, outcome in result {
      if outcome.placement is some(placement) { learners[row].choices.has(placement.class) }
    }
  }

  claim if succeeds { promises.follows_lottery(learners, seed, result) }

  // Each learner is told the class that they have in the matching, which is proved to be fair, and
  // the lottery number that broke its ties.
  claim if succeeds {
    entered = Enrollment(classes, learners, seed)
    every row, ticket in entered.tickets {
      result[row].reports(learners[row], matching.run(entered).missed[ticket])
        and result[row].lottery_number == ticket + 1
    }
  }

  enrollment = Enrollment(classes, learners, seed)
  matched = matching.run(enrollment)
  var places = List<Place?>.filled(learners.size, none)
  for at, roll in matched.rolls { record_places(classes[at], roll, edit places) }
  enrollment.tickets.map(ticket => outcome_of(enrollment, matched, ticket, places[ticket]))
}

// The outcome says that the learner missed this many of their choices, and got the next if any.
pub spec fn Outcome.reports(self, learner: Learner, missed: Int) -> Bool {
  @learner == learner.name
    and @misses.size == missed <= learner.choices.size
    and (every at, miss in @misses { miss.class == learner.choices[at] })
    and match @placement {
      some(got) => got.choice == missed + 1 and learner.choices.get(missed) == got.class
      none => missed == learner.choices.size
    }
}

fn outcome_of(enrollment: Enrollment, matched: Matching, ticket: Size, place: Place?) -> Outcome {
  claim result.lottery_number == ticket + 1
  claim every learner: Learner {
    if enrollment.entrants[ticket].stands_for(learner, enrollment.classes) {
      result.reports(learner, matched.missed[ticket])
    }
  }

  entrant = enrollment.entrants[ticket]
  missed = matched.missed[ticket]
  placement = entrant.choices.get(missed).map(at => Placement {
    class: enrollment.classes[at].name,
    choice: missed + 1,
    place: place else panic("a learner has a seat in the first choice that they didn't miss"),
  })

  misses = entrant.choices[..missed].map(at => {
    class = enrollment.classes[at]
    Miss(class, matched.rolls[at], Applicant(class, entrant.groups, ticket))
  })

  Outcome { learner: entrant.name, lottery_number: ticket + 1, placement, misses }
}

// Notes which kind of place each ticket in the class holds. The strongest holders of general seats
// have the open places, and the rest have the released ones.
fn record_places(class: Class, roll: Roll, edit places: [Place?]) {
  var open_left = class.open_places()
  for seat in roll.seats.sorted_by(seat => seat.holder.standing) {
    edit place = places[seat.holder.standing.ticket]
    if seat.reserve is some(reserve) {
      place = :reserved(class.reserves[reserve].group)
    } else if open_left > 0 {
      place = :open
      open_left -= 1
    } else {
      place = :released
    }
  }
}
