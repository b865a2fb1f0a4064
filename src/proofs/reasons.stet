// What the numbers in a Miss say about the seats of its class.
part of reasons

internal spec fn Miss.explains(
  self,
  class: Class,
  shares: Shares,
  groups: [Text],
  ticket: Size,
) -> Bool {
  if promises.meets_condition(groups, class) {
    @counts_seats(class, shares, groups, ticket)
  } else {
    promises.gives_only_condition(self, class)
  }
}

internal spec fn Miss.counts_seats(
  self,
  class: Class,
  shares: Shares,
  groups: [Text],
  ticket: Size,
) -> Bool {
  seats = shares.seats
  @only_for.is_empty()
    and @priority_group == class.priority.first_where(group => groups.has(group))
    and @kept_places == shares.kept_places
    and @open_places == shares.open_places
    and @released_places == shares.released_places
    and @other_reserved_places == seats.count(seat => is_in_other_reserve(seat, class, groups))
    and seats.count(seat => seat.reserve is none)
        + @own_reserves.sum(own => own.places)
        + @other_reserved_places
      == seats.size
    and @rivals.counts_seats(seats, none, Standing { tier: tier_of(class, groups), ticket })
    and @own_reserves.all_distinct(own => own.group)
    and every own in @own_reserves {
      any at in 0..class.reserves.size { own.counts_seats(class, at, seats, groups, ticket) }
    }
}

// This describes the class's reserve at `at`.
internal spec fn OwnReserve.counts_seats(
  self,
  class: Class,
  at: Int,
  seats: [Seat],
  groups: [Text],
  ticket: Size,
) -> Bool {
  0 <= at < class.reserves.size
    and @group == class.reserves[at].group
    and groups.has(@group)
    and 0 < @places == held_in(seats, at)
    and Size.of(at) is some(reserve)
    and @rivals.counts_seats(seats, reserve, Standing { tier: tier_of(class, groups), ticket })
}

internal spec fn Rivals.counts_seats(
  self,
  seats: [Seat],
  reserve: Size?,
  standing: Standing,
) -> Bool {
  @by_priority
      == seats.count(seat => seat.reserve == reserve and seat.holder.standing.tier < standing.tier)
    and @by_lottery == seats.count(
      seat => seat.reserve == reserve
        and seat.holder.standing.tier == standing.tier
        and seat.holder.standing.ticket < standing.ticket
    )
}

pub spec fn is_in_other_reserve(seat: Seat, class: Class, groups: [Text]) -> Bool {
  seat.reserve is some(at) and at < class.reserves.size and not groups.has(class.reserves[at].group)
}

spec fn is_reserved_below(seat: Seat, end: Int) -> Bool { seat.reserve is some(at) and at < end }

proof fn one_more_reserve(class: Class, seats: [Seat], groups: [Text], at: Int) {
  require 0 <= at < class.reserves.size
  claim seats.count(seat => is_reserved_below(seat, at + 1))
    == seats.count(seat => is_reserved_below(seat, at)) + held_in(seats, at)
  claim seats.count(
    seat => is_reserved_below(seat, at + 1) and is_in_other_reserve(seat, class, groups)
  )
    == seats.count(seat => is_reserved_below(seat, at) and is_in_other_reserve(seat, class, groups))
      + if groups.has(class.reserves[at].group) { 0 } else { held_in(seats, at) }
}

proof fn all_reserves(class: Class, seats: [Seat], groups: [Text]) {
  require every seat in seats {
    if seat.reserve is some(at) { at < class.reserves.size }
  }

  spec end = class.reserves.size
  claim seats.count(seat => is_reserved_below(seat, end))
      + seats.count(seat => seat.reserve is none)
    == seats.size
  claim seats.count(
    seat => is_reserved_below(seat, end) and is_in_other_reserve(seat, class, groups)
  ) == seats.count(seat => is_in_other_reserve(seat, class, groups))
}
