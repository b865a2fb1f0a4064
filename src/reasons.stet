// Why a learner missed a class: who has each kind of place there. It gives numbers and never names,
// since the reasons are shown to the learner, and being in a group may be private.
import ./enrollment { Class }
import ./matching
import ./promises
import ./roll { Applicant, Roll, Seat, Standing, held_in, tier_of }

part proofs/reasons

pub data Miss {
  class: Text,
  priority_group: Text?,  // The learner's best priority group in this class.
  own_reserves: List<OwnReserve>,
  open_places: Size,
  released_places: Size,
  rivals: Rivals,               // Those who have the open and released places.
  other_reserved_places: Size,  // Places held by members of groups that the learner isn't in.
}

// Reserved places that the learner qualified for.
pub data OwnReserve { group: Text, places: Size, rivals: Rivals }

// How many of the learners who have some places came first for each reason.
pub data Rivals { by_priority: Size, by_lottery: Size }

// `roll` is the class's final one, which refused the learner who has these groups and this ticket.
internal fn Miss.new(class: Class, roll: Roll, groups: [Text], ticket: Size) -> Miss {
  proved require promises.is_valid_class(class) and roll.belongs_to(class)
  proved require matching.refuses(class, roll, groups, ticket)
  claim result.class == class.name and result.counts_seats(class, roll.seats, groups, ticket)

  applicant = Applicant(class, groups, ticket)
  var own_reserves = List<OwnReserve>(), released_places = 0, other_reserved_places = 0
  for at, reserve in class.reserves {
    invariant released_places
      == class.reserves[..at].sum(done => done.places)
        - roll.seats.count(seat => is_reserved_below(seat, at))
    invariant other_reserved_places == roll.seats.count(
      seat => is_reserved_below(seat, at) and is_for_others(seat, class, groups)
    )
    invariant own_reserves.sum(own => own.places) + released_places + other_reserved_places
      == class.reserves[..at].sum(done => done.places)
    invariant own_reserves.all_distinct(own => own.group)
    invariant every own in own_reserves {
      any done in 0..at { own.counts_seats(class, done, roll.seats, groups, ticket) }
    }

    proof one_more_reserve(class, roll.seats, groups, at)
    taken = roll.taken(at)
    released_places += reserve.places - taken
    if not applicant.reserves.has(at) {
      other_reserved_places += taken
    } else if reserve.places > 0 {
      rivals = Rivals(roll, at, applicant.standing)
      own_reserves.push(OwnReserve { group: reserve.group, places: reserve.places, rivals })
    }
  }

  proof all_reserves(class, roll, groups)
  Miss {
    class: class.name,
    priority_group: class.priority.get(applicant.standing.tier),
    own_reserves,
    open_places: class.open_places(),
    released_places,
    rivals: Rivals(roll, none, applicant.standing),
    other_reserved_places,
  }
}

// Counts those ahead of `standing` in a reserve, or for none, in the general seats.
fn Rivals.new(roll: Roll, reserve: Size?, standing: Standing) -> Rivals {
  claim result.counts_seats(roll.seats, reserve, standing)

  var rivals = Rivals { by_priority: 0, by_lottery: 0 }
  for seat in roll.seats {
    if seat.reserve != reserve { continue }
    if seat.holder.standing.tier < standing.tier {
      rivals.by_priority += 1
    } else if seat.holder.standing < standing {
      rivals.by_lottery += 1
    }
  }

  rivals
}
