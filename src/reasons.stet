// Why a learner missed a class: it's only for others, or else who has each kind of place there. It
// gives numbers and never names, since the reasons are shown to the learner, and being in a group
// may be private.
import ./enrollment { Class }
import ./matching
import ./promises
import ./roll { Applicant, Roll, Seat, Standing, held_in, tier_of }

part proofs/reasons

pub data Miss {
  class: Text,

  // The groups that the class is only for, if the learner is in none of them. That's then the whole
  // reason, and the fields below are empty or 0.
  only_for: List<Text> = [],
  priority_group: Text?,  // The learner's best priority group in this class.

  // Places that stayed with those who had them before this round. The other numbers leave them out.
  kept_places: Size = 0,
  own_reserves: List<OwnReserve>,
  open_places: Size,
  released_places: Size,
  rivals: Rivals,               // Those who have the open and released places.
  other_reserved_places: Size,  // Places held by members of groups that the learner isn't in.
}

// Reserved places that the learner qualified for.
pub data OwnReserve { group: Text, places: Size, rivals: Rivals }

// How many of the learners who have some places came first for each reason.
pub data Rivals { by_priority: Size, by_lottery: Size }

// How a class's places ended up. Nobody could compete for the kept ones, so the rest leaves them
// out.
internal data Shares {
  kept_places: Size,
  open_places: Size,
  released_places: Size,
  seats: List<Seat>,
}

// The class refused the learner who has these groups and this ticket.
internal fn Miss.new(class: Class, shares: Shares, groups: [Text], ticket: Size) -> Miss {
  proved require promises.is_valid_class(class)
  proved require every seat in shares.seats {
    if seat.reserve is some(at) { at < class.reserves.size }
  }

  claim result.class == class.name and result.explains(class, shares, groups, ticket)

  if not class.is_for(groups) { return Miss.by_condition(class) }

  applicant = Applicant(class, groups, ticket)
  var own_reserves = List<OwnReserve>(), other_reserved_places = 0
  for at, reserve in class.reserves {
    invariant other_reserved_places == shares.seats.count(
      seat => is_reserved_below(seat, at) and is_in_other_reserve(seat, class, groups)
    )
    invariant own_reserves.sum(own => own.places) + other_reserved_places
      == shares.seats.count(seat => is_reserved_below(seat, at))
    invariant own_reserves.all_distinct(own => own.group)
    invariant every own in own_reserves {
      any done in 0..at { own.counts_seats(class, done, shares.seats, groups, ticket) }
    }

    proof one_more_reserve(class, shares.seats, groups, at)
    taken = shares.seats.count(seat => seat.reserve == at)
    if not applicant.reserves.has(at) {
      other_reserved_places += taken
    } else if taken > 0 {
      rivals = Rivals(shares.seats, at, applicant.standing)
      own_reserves.push(OwnReserve { group: reserve.group, places: taken, rivals })
    }
  }

  proof all_reserves(class, shares.seats, groups)
  Miss {
    class: class.name,
    priority_group: class.priority.get(applicant.standing.tier),
    kept_places: shares.kept_places,
    own_reserves,
    open_places: shares.open_places,
    released_places: shares.released_places,
    rivals: Rivals(shares.seats, none, applicant.standing),
    other_reserved_places,
  }
}

fn Miss.by_condition(class: Class) -> Miss {
  Miss {
    class: class.name,
    only_for: class.only_for,
    priority_group: none,
    own_reserves: [],
    open_places: 0,
    released_places: 0,
    rivals: Rivals { by_priority: 0, by_lottery: 0 },
    other_reserved_places: 0,
  }
}

// Counts those ahead of `standing` in a reserve, or for none, in the general seats.
fn Rivals.new(seats: [Seat], reserve: Size?, standing: Standing) -> Rivals {
  claim result.counts_seats(seats, reserve, standing)

  var rivals = Rivals { by_priority: 0, by_lottery: 0 }
  for seat in seats {
    if seat.reserve != reserve { continue }
    if seat.holder.standing.tier < standing.tier {
      rivals.by_priority += 1
    } else if seat.holder.standing < standing {
      rivals.by_lottery += 1
    }
  }

  rivals
}
