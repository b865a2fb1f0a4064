// The library's entry point: shares out a term's places, and says what each learner got and why.
import ./enrollment { Class, Enrollment, Learner }
import ./matching
import ./reasons { Miss }
import ./roll { Applicant, Roll }

pub data Outcome {
  learner: Text,
  lottery_number: Int,  // Number 1 is the luckiest.
  placement: Placement?,
  misses: List<Miss>,  // One for each choice that they would rather have had, favorite first.
}

pub data Placement {
  class: Text,
  choice: Int,  // 1 for the learner's first choice.
  place: Place,
}

// A released place is a reserved one that no member took.
pub type Place = open | released | reserved(group: Text)

// Returns an outcome for each learner, in the order given. `seed` decides the lottery.
pub fn assign(classes: [Class], learners: [Learner], seed: Str) -> List<Outcome> {
  enrollment = Enrollment(classes, learners, seed)
  matched = matching.run(enrollment)

  var places = List<Place?>.filled(learners.size, none)
  for at, roll in matched.rolls { record_places(classes[at], roll, edit places) }

  var outcomes = List<(Size, Outcome)>()
  for ticket, entrant in enrollment.entrants {
    learner = learners[entrant.row]
    missed = matched.missed[ticket]
    placement = places[ticket].map(place => {
      Placement { class: learner.choices[missed], choice: missed + 1, place }
    })

    misses = entrant.choices[..missed].map(at => {
      Miss(classes[at], matched.rolls[at], Applicant(classes[at], learner.groups, ticket))
    })

    outcome = Outcome { learner: learner.name, lottery_number: ticket + 1, placement, misses }
    outcomes.push((entrant.row, outcome))
  }

  outcomes.sort_by_int(((row, _)) => row)
  var in_order = List<Outcome>()
  for (_, outcome) in take outcomes { in_order.push(outcome) }  // `map` would copy them all.
  in_order
}

// Notes which kind of place each ticket in the class holds. The strongest holders of general seats
// have the open places, and the rest have the released ones.
fn record_places(class: Class, roll: Roll, edit places: [Place?]) {
  var open_left = class.open_places()
  for seat in roll.seats.sorted_by(seat => seat.holder.standing) {
    edit place = places[seat.holder.standing.ticket]
    if seat.reserve is some(reserve) {
      place = :reserved(class.reserves[reserve].group)
    } else if open_left > 0 {
      place = :open
      open_left -= 1
    } else {
      place = :released
    }
  }
}
