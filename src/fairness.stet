// What it means for a matching to be fair, in the spec's words. `matching.run` is proved to give
// one. These rules only read the matcher's records, and share none of its code. promises.stet says
// the same and more of the outcomes that callers see.
import ./enrollment { Class, Enrollment }
import ./matching { Matching }
import ./promises
import ./roll { Seat }

// Each learner has one seat in the first choice that they didn't miss, and no seat anywhere else.
pub spec fn gives_one_class_at_most(enrollment: Enrollment, matched: Matching) -> Bool {
  matched.missed.size == enrollment.entrants.size and every ticket, entrant in enrollment.entrants {
    matched.missed[ticket] <= entrant.choices.size and every class, roll in matched.rolls {
      roll.seats.count(seat => seat.holder.standing.ticket == ticket)
        == Int(entrant.choices.get(matched.missed[ticket]) is some(choice) and choice == class)
    }
  }
}

// No class or reserve is overfilled, and only members have a reserve's places.
pub spec fn is_within_limits(enrollment: Enrollment, class: Class, seats: [Seat]) -> Bool {
  seats.size <= class.capacity
    and (every at, reserve in class.reserves { members_seated(seats, at) <= reserve.places })
    and every seat in seats {
      qualifies(enrollment, class, seat.holder.standing.ticket, seat)
    }
}

// This has to hold of every class that a learner preferred to their result, if they meet its
// condition.
pub spec fn is_fairly_refused(
  enrollment: Enrollment,
  class: Class,
  seats: [Seat],
  ticket: Int,
) -> Bool {
  // It isn't their earlier class, and no seat is empty.
  not was_in(enrollment, ticket, class)
    and seats.size == class.capacity
    // None of the places that were reserved for them was released, except to keepers.
    and (every at, reserve in class.reserves {
      if is_in(enrollment, ticket, reserve.group) {
        members_seated(seats, at) == reserve.places
          or leaves_only_reserves(enrollment, class, seats)
      }
    })
    // Nobody with a weaker claim has a place that they qualified for, unless they kept it.
    and every seat in seats {
      if qualifies(enrollment, class, ticket, seat)
          and not was_in(enrollment, seat.holder.standing.ticket, class) {
        not has_stronger_claim(enrollment, class, ticket, seat.holder.standing.ticket)
      }
    }
}

// The class has keepers, and they hold all of its open and released places.
pub spec fn leaves_only_reserves(enrollment: Enrollment, class: Class, seats: [Seat]) -> Bool {
  (any seat in seats { was_in(enrollment, seat.holder.standing.ticket, class) })
    and every seat in seats {
      if seat.reserve is none { was_in(enrollment, seat.holder.standing.ticket, class) }
    }
}

pub spec fn was_in(enrollment: Enrollment, ticket: Int, class: Class) -> Bool {
  enrollment.entrants.get(ticket) is some(entrant) and promises.was_in(class, entrant.earlier)
}

// Every learner qualifies for an open or a released place, and only members for a reserved one.
pub spec fn qualifies(enrollment: Enrollment, class: Class, ticket: Int, seat: Seat) -> Bool {
  0 <= ticket < enrollment.entrants.size
    and if seat.reserve is some(at) {
      at < class.reserves.size and is_in(enrollment, ticket, class.reserves[at].group)
    }
}

pub spec fn has_stronger_claim(enrollment: Enrollment, class: Class, one: Int, other: Int) -> Bool {
  has_priority(enrollment, class, one, other)
    or (not has_priority(enrollment, class, other, one) and one < other)
}

// One learner is in a priority group, and the other is in neither that group nor any above it.
pub spec fn has_priority(enrollment: Enrollment, class: Class, one: Int, other: Int) -> Bool {
  any at, group in class.priority {
    is_in(enrollment, one, group)
      and every above in 0..=at { not is_in(enrollment, other, class.priority[above]) }
  }
}

pub spec fn is_in(enrollment: Enrollment, ticket: Int, group: Text) -> Bool {
  0 <= ticket < enrollment.entrants.size and enrollment.entrants[ticket].groups.has(group)
}

pub spec fn members_seated(seats: [Seat], reserve: Int) -> Int {
  seats.count(seat => seat.reserve is some(held) and held == reserve)
}
