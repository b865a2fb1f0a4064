// Shares out a term's places, and says what each learner got and why.
import ./enrollment { Class, Enrollment, Learner }
import ./matching { Matching }
import ./promises { Candidate }
import ./proofs/counting
import ./reasons { Miss, Rivals, Shares }
import ./roll { Roll, Seat, Standing, held_in, last_keeper, weakest_standing }
import ./rounds { EarlierResult }

part proofs/matcher, proofs/refusals, proofs/reserves

pub data Outcome {
  learner: Text,
  lottery_number: Int,  // Number 1 is the luckiest.
  placement: Placement?,
  misses: List<Miss>,  // One for each choice that they would rather have had, favorite first.
  earlier: EarlierResult? = none,  // This is none in a first round, and for a late applicant.
}

pub data Placement {
  class: Text,
  choice: Int,  // 1 for the learner's first choice.
  place: Place,
}

// A released place is a reserved one that no member took.
pub type Place = open | released | reserved(group: Text)

// Returns an outcome for each learner, in the order given. `seed` decides the lottery. A first
// round has no `earlier` results.
pub fn assign(
  classes: [Class],
  learners: [Learner],
  seed: Str,
  earlier: [EarlierResult] = [],
) -> List<Outcome> {
  // Valid lists are always accepted, and no others are.
  claim succeeds
    == (promises.are_valid(classes, learners) and promises.can_follow(earlier, classes, learners))
  claim never panics
  claim terminates

  // Nobody is left out, and nobody is put in a class that they didn't ask for.
  claim if succeeds { promises.recalls(earlier, learners, result) }
  claim if succeeds {
    every row, outcome in result { promises.follows_choices(learners[row], outcome) }
  }

  claim if succeeds { promises.follows_lottery(learners, seed, result) }
  claim if succeeds { promises.leaves_nobody_worse_off(earlier, learners, result) }

  // Every class is shared out fairly, and those who missed it are told the true reasons.
  claim if succeeds {
    every class in classes { promises.all_hold_in(class, learners, result) }
  }

  // Each learner is told the class that they have in the matching, and the lottery number that
  // broke its ties.
  claim if succeeds {
    entered = Enrollment(classes, learners, seed, earlier)
    every row, ticket in entered.tickets {
      result[row].reports(learners[row], matching.run(entered).missed[ticket])
        and result[row].lottery_number == ticket + 1
    }
  }

  enrollment = Enrollment(classes, learners, seed, earlier)
  matched = matching.run(enrollment)

  // Being a keeper gets a learner into a class, but has no say in their kind of place.
  rolls = List.filled_by(
    classes.size,
    at => matching.reseated(enrollment, classes[at], matched.rolls[at]),
  )
  places = find_places(enrollment, rolls, proof_only(matched))
  proof all_have_places(enrollment, matched, rolls, places)
  shares = List.filled_by(
    rolls.size,
    at => shares_of(enrollment, enrollment.classes[at], rolls[at], places),
  )
  outcomes = enrollment.tickets.map(
    ticket => outcome_of(enrollment, matched, shares, ticket, places[ticket])
  )
  spec run = Run { learners, enrollment, matched, rolls, places, shares, outcomes }
  proof promises_hold(run)
  proof keeps_earlier_places(run, earlier)
  outcomes
}

// Returns what the next round needs to know of these outcomes.
pub fn results_of(outcomes: [Outcome]) -> List<EarlierResult> {
  outcomes.map(outcome => EarlierResult {
    learner: outcome.learner,
    lottery_number: outcome.lottery_number,
    class: outcome.placement?.class,
  })
}

// The outcome says that the learner missed this many of their choices, and got the next if any.
internal spec fn Outcome.reports(self, learner: Learner, missed: Int) -> Bool {
  promises.follows_choices(learner, self) and @misses.size == missed
}

fn outcome_of(
  enrollment: Enrollment,
  matched: Matching,
  shares: [Shares],
  ticket: Size,
  place: Place?,
) -> Outcome {
  proved require ticket < enrollment.entrants.size and matched.is_sound(enrollment)
  proved require shares.size == enrollment.classes.size and every at, share in shares {
    every seat in share.seats {
      if seat.reserve is some(held) { held < enrollment.classes[at].reserves.size }
    }
  }

  claim result.lottery_number == ticket + 1 and result.explains_misses(enrollment, shares, ticket)
  claim result.earlier == enrollment.entrants[ticket].earlier
  claim if result.placement is some(got) { place == got.place }
  claim every learner: Learner {
    if enrollment.entrants[ticket].stands_for(learner, enrollment.classes) {
      result.reports(learner, matched.missed[ticket])
    }
  }

  entrant = enrollment.entrants[ticket]
  missed = matched.missed[ticket]
  placement = entrant.choices.get(missed).map(at => Placement {
    class: enrollment.classes[at].name,
    choice: missed + 1,
    place: place else panic("a learner has a seat in the first choice that they didn't miss"),
  })

  misses = entrant.choices[..missed].map(at => {
    Miss(enrollment.classes[at], shares[at], entrant.groups, ticket)
  })

  Outcome {
    learner: entrant.name,
    lottery_number: ticket + 1,
    placement,
    misses,
    earlier: entrant.earlier,
  }
}

// `places` has the kind of place that each ticket holds.
fn shares_of(enrollment: Enrollment, class: Class, roll: Roll, places: [Place?]) -> Shares {
  proved require every seat in roll.seats {
    ticket_of(seat) < places.size == enrollment.entrants.size
  }

  claim are_shares_of(enrollment, class, roll.seats, places, result)

  seats = roll.seats.filter(seat => not enrollment.entrants[seat.holder.standing.ticket].had(class))
  Shares {
    kept_places: roll.seats.size - seats.size,
    open_places: seats.count(seat => places[seat.holder.standing.ticket] is some(:open)),
    released_places: seats.count(seat => places[seat.holder.standing.ticket] is some(:released)),
    seats,
  }
}

// Returns the kind of place that each ticket holds.
fn find_places(
  enrollment: Enrollment,
  rolls: [Roll],
  matched: ProofOnly<Matching>,
) -> List<Place?> {
  proved require are_reseated(enrollment, matched, rolls)
  claim result.size == enrollment.entrants.size
  claim every at, roll in rolls { names_places(enrollment.classes[at], roll.seats, result) }

  var places = List<Place?>.filled(enrollment.entrants.size, none)
  for at, roll in rolls {
    invariant every done in 0..at {
      names_places(enrollment.classes[done], rolls[done].seats, places)
    }

    spec before = places
    proof seats_its_own(enrollment, matched, rolls, at)
    record_places(enrollment.classes[at], roll, edit places)
    prove every done in 0..at {
      names_places(enrollment.classes[done], rolls[done].seats, places)
    } by {
      seats_its_own(enrollment, matched, rolls, done)
      keeps_names(enrollment.classes[done], rolls[done].seats, before, places)
    }
  }

  places
}

// Notes which kind of place each ticket in the class holds. The strongest holders of general seats
// have the open places, and the rest have the released ones.
fn record_places(class: Class, roll: Roll, edit places: [Place?]) {
  proved require promises.is_valid_class(class) and roll.belongs_to(class)
  proved require every seat in roll.seats { ticket_of(seat) < places.size }
  claim names_places(class, roll.seats, places)
  claim every ticket, place in places {
    place == (old places)[ticket] or any seat in roll.seats { ticket_of(seat) == ticket }
  }

  var open_left = class.open_places()
  queue = roll.seats.sorted_by(seat => seat.holder.standing)
  prove queue.all_distinct(ticket_of)
  for done, seat in queue {
    invariant places.size == (old places).size
    invariant every i in 0..done { is_kind_of(class, queue[i], place_of(queue[i], places)) }
    invariant open_left
      == max(0, promises.unreserved(class) - queue[..done].count(other => other.reserve is none))
    invariant queue[..done].count(other => place_of(other, places) is some(:open))
      == promises.unreserved(class) - open_left
    invariant every i in 0..done {
      if place_of(queue[i], places) is some(:released) {
        open_left == 0
          and every later in i..done { place_of(queue[later], places) is not some(:open) }
      }
    }

    invariant every ticket, place in places {
      place == (old places)[ticket] or any other in roll.seats { ticket_of(other) == ticket }
    }

    edit place = places[seat.holder.standing.ticket]
    if seat.reserve is some(reserve) {
      place = :reserved(class.reserves[reserve].group)
    } else if open_left > 0 {
      place = :open
      open_left -= 1
    } else {
      place = :released
    }
  }
}
