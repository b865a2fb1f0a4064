// Why working out the kinds of place afresh can't make a refusal unfair. Take a standing that no
// holder of a general seat is weaker than. The reserves that refuse it are full, and neither their
// holders nor those of the general seats qualify for any other reserve. Both seatings fill as many
// reserved places as can be filled, so both have to put everyone else in the other reserves.
part of matching

pub spec fn is_reseating(enrollment: Enrollment, class: Class, roll: Roll, fresh: Roll) -> Bool {
  fresh.belongs_to(class)
    and fresh.seats.size == roll.seats.size
    and (every seat in fresh.seats {
      enrollment.entrants.get(seat.holder.standing.ticket) is some(entrant)
        and seat.holder.is_from(class, entrant.groups, is_keeper: false)
        and any before in roll.seats { is_same_learner(before, seat) }
    })
    and (every before in roll.seats {
      any seat in fresh.seats { is_same_learner(before, seat) }
    })
    and every standing: Standing {
      if roll.has_no_weaker_general(standing) { keeps_cut(roll, fresh, standing) }
    }
}

pub spec fn is_same_learner(one: Seat, other: Seat) -> Bool {
  one.holder.standing.ticket == other.holder.standing.ticket
}

// The reserves that refused `standing` are still full, and those in the others are still in them.
pub spec fn keeps_cut(roll: Roll, fresh: Roll, standing: Standing) -> Bool {
  (every at, quota in roll.quotas {
    if roll.reserve_refuses(at, standing) { held_in(fresh.seats, at) == quota }
  })
    and every seat in fresh.seats {
      if not is_spared(roll, standing, seat.reserve) {
        any before in roll.seats {
          is_same_learner(before, seat) and not is_spared(roll, standing, before.reserve)
        }
      }
    }
}

// A reserve is shut if it refuses `standing`, and otherwise it's spared. A general seat has none
// for its reserve, which is neither.
spec fn is_shut(roll: Roll, standing: Standing, reserve: Size?) -> Bool {
  reserve is some(at) and roll.reserve_refuses(at, standing)
}

pub spec fn is_spared(roll: Roll, standing: Standing, reserve: Size?) -> Bool {
  reserve is some(at) and not roll.reserve_refuses(at, standing)
}

// Each position has the same learner, who qualifies for the same reserves.
spec fn are_alike(seats: [Seat], others: [Seat]) -> Bool {
  seats.size == others.size and every at, seat in seats {
    is_same_learner(seat, others[at])
      and (every own in seat.holder.reserves { others[at].holder.reserves.has(own) })
      and every own in others[at].holder.reserves { seat.holder.reserves.has(own) }
  }
}

// These are the roll's seats, in some order.
spec fn are_seats_of(seats: [Seat], roll: Roll) -> Bool {
  (every seat in seats { roll.seats.has(seat) })
    and every at in 0..roll.quotas.size { held_in(seats, at) == held_in(roll.seats, at) }
}

// Another seating of the same learners does no better than a settled roll's, in either sort of
// reserve.
proof fn does_no_better(
  roll: Roll,
  seats: [Seat],
  other: Roll,
  others: [Seat],
  standing: Standing,
) {
  require roll.is_settled(), roll.has_no_weaker_general(standing), other.quotas == roll.quotas
  require are_seats_of(seats, roll), are_seats_of(others, other), are_alike(seats, others)

  spec own = seats.map(seat => seat.reserve)
  spec theirs = others.map(seat => seat.reserve)
  claim every at, reserve in theirs {
    if is_spared(roll, standing, reserve) { is_spared(roll, standing, own[at]) }
  }

  claim every reserve in theirs {
    if is_shut(roll, standing, reserve) { theirs.count_of(reserve) <= own.count_of(reserve) }
  }

  claim theirs.count(reserve => is_shut(roll, standing, reserve))
    <= own.count(reserve => is_shut(roll, standing, reserve))
  claim theirs.count(reserve => is_spared(roll, standing, reserve))
    <= own.count(reserve => is_spared(roll, standing, reserve))

  prove every at, reserve in theirs {
    if is_spared(roll, standing, reserve) { is_spared(roll, standing, own[at]) }
  }

  counting.no_more_chosen(own, theirs, reserve => is_shut(roll, standing, reserve))
}

proof fn reserves_split(roll: Roll, standing: Standing, reserves: [Size?]) {
  claim reserves.count(reserve => reserve is not none)
    == reserves.count(reserve => is_shut(roll, standing, reserve))
      + reserves.count(reserve => is_spared(roll, standing, reserve))
}

proof fn reseating_keeps_cut(roll: Roll, queue: [Seat], fresh: Roll, standing: Standing) {
  require roll.is_settled(),
    fresh.is_settled(),
    fresh.quotas == roll.quotas,
    roll.has_no_weaker_general(standing)
  require are_seats_of(queue, roll), are_alike(queue, fresh.seats)
  claim keeps_cut(roll, fresh, standing)

  was = queue.map(seat => seat.reserve)
  now = fresh.seats.map(seat => seat.reserve)
  weakest = weakest_standing()
  does_no_better(fresh, fresh.seats, roll, queue, weakest)
  reserves_split(fresh, weakest, was)
  reserves_split(fresh, weakest, now)

  // The fresh seating fills as many reserved places, so it can't fall short in either sort.
  prove was.count(reserve => reserve is not none) <= now.count(reserve => reserve is not none)

  does_no_better(roll, queue, fresh, fresh.seats, standing)
  counting.no_leavers(was, now, reserve => is_spared(roll, standing, reserve))
  prove every at, quota in roll.quotas {
    if roll.reserve_refuses(at, standing) { held_in(fresh.seats, at) == quota }
  } by {
    counting.none_is_rarer(was, now, reserve => is_shut(roll, standing, reserve), Size(at))
    prove was.count_of(Size(at)) == held_in(queue, at)
      and now.count_of(Size(at)) == held_in(fresh.seats, at)
  }
}
