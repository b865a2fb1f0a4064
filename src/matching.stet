// Matches learners to classes by deferred acceptance. Each learner applies to their choices in
// turn, and one who loses a place to a stronger applicant carries on down their own list. Nothing
// is final until nobody has anywhere left to apply. In a later round everyone starts again from
// their first choice, and one who gets as far as their earlier class is a keeper, whom it never
// refuses.
import ./enrollment { Class, Enrollment }
import ./promises { meets_condition, was_in }
import ./proofs/counting
import ./roll { Applicant, Roll, Seat, Standing, held_by, held_in, tier_of, weakest_standing }

part proofs/matching, proofs/reseating

pub data Matching {
  rolls: List<Roll>,  // One for each class.

  // How many of their choices each ticket missed. They hold a place in the next, if there is one.
  missed: List<Size>,
}

pub fn run(enrollment: Enrollment) -> Matching {
  claim never panics
  claim terminates

  // Callers rely on promises.stet. These two are here because the proof of `matcher.assign` starts
  // from them, in `are_reseated`.
  claim result.is_sound(enrollment)
  claim gives_one_class_at_most(enrollment, result)

  var matched = Matching {
    rolls: enrollment.classes.map(class => Roll(class)),
    missed: List.filled(enrollment.entrants.size, Size(0)),
  }

  for newcomer in 0..enrollment.entrants.size {
    invariant matched.is_sound(enrollment) and matched.seats_all(enrollment, newcomer, none)

    var ticket: Size = newcomer
    loop {
      // Only one learner at a time is between classes.
      invariant matched.is_sound(enrollment) and matched.seats_all(enrollment, newcomer + 1, ticket)

      // Each time round, somebody misses one more choice.
      decreases choices_left(enrollment, matched)

      ticket = matched.apply(enrollment, ticket, proof_only(newcomer + 1)) else break
    }
  }

  matched
}

// Has a learner with no place apply to their next choice, if they have one. Returns the learner who
// is left without a place by that. The first `started` tickets have joined the matching so far.
fn Matching.apply(
  edit self,
  enrollment: Enrollment,
  ticket: Size,
  started: ProofOnly<Size>,
) -> Size? {
  proved require ticket < started <= enrollment.entrants.size
  proved require @is_sound(enrollment) and @seats_all(enrollment, started, ticket)
  claim @is_sound(enrollment) and @seats_all(enrollment, started, result)
  claim if result is some(loser) {
    loser < started and 0 <= choices_left(enrollment, self) < choices_left(enrollment, old self)
  }

  entrant = enrollment.entrants[ticket]
  class = try entrant.choices.get(@missed[ticket])
  is_keeper = entrant.had(enrollment.classes[class])

  // Nobody loses the place that they were given, so a keeper needn't meet the condition.
  if not is_keeper and not enrollment.classes[class].is_for(entrant.groups) {
    @missed[ticket] += 1
    return ticket
  }

  applicant = Applicant(enrollment.classes[class], entrant.groups, ticket, is_keeper)
  proof has_room_to_keep(enrollment, self, started, ticket, enrollment.classes[class], class)
  loser = try @rolls[class].consider(applicant)
  @missed[loser.standing.ticket] += 1
  loser.standing.ticket
}

// Returns the same holders, in the seats that they'd have if none of them were a keeper. They're
// seated in lottery order, so the result doesn't depend on how they got in.
pub fn reseated(enrollment: Enrollment, class: Class, roll: Roll) -> Roll {
  proved require promises.is_valid_class(class) and is_roll_of(enrollment, class, roll)
  claim is_reseating(enrollment, class, roll, result)

  if not roll.seats.any(seat => seat.holder.standing.is_keeper()) { return roll }

  queue = roll.seats.sorted_by(seat => seat.holder.standing.ticket)
  applicants = queue.map(seat => {
    ticket = seat.holder.standing.ticket
    Applicant(class, enrollment.entrants[ticket].groups, ticket)
  })

  fresh = Roll.holding(class, applicants)
  prove are_alike(queue, fresh.seats)
  prove every standing: Standing {
    if roll.has_no_weaker_general(standing) { keeps_cut(roll, fresh, standing) }
  } by {
    reseating_keeps_cut(roll, queue, fresh, standing)
  }

  fresh
}
