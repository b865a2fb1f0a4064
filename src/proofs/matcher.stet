// Why the promises hold of the outcomes, given that the matching is sound.
part of matcher

spec fn ticket_of(seat: Seat) -> Int { seat.holder.standing.ticket }

spec fn standing_of(class: Class, groups: [Text], ticket: Size) -> Standing {
  Standing { tier: roll.tier_of(class, groups), ticket }
}

spec fn place_of(seat: Seat, places: [Place?]) -> Place? { places.get(ticket_of(seat)) else none }

// `places` has the right kind of place for each of these seats, under its holder's ticket.
spec fn names_places(class: Class, seats: [Seat], places: [Place?]) -> Bool {
  (every seat in seats { is_kind_of(class, seat, place_of(seat, places)) })
    and seats.count(seat => place_of(seat, places) is some(:open))
      == min(promises.unreserved(class), seats.count(seat => seat.reserve is none))
    and every seat in seats {
      every other in seats {
        if place_of(seat, places) is some(:open) and place_of(other, places) is some(:released) {
          seat.holder.standing < other.holder.standing
        }
      }
    }
}

spec fn is_kind_of(class: Class, seat: Seat, place: Place?) -> Bool {
  match seat.reserve {
    some(at) => at < class.reserves.size
      and place is some(:reserved(group))
      and group == class.reserves[at].group
    none => place is some(:open | :released)
  }
}

proof fn keeps_names(class: Class, seats: [Seat], before: [Place?], after: [Place?]) {
  require names_places(class, seats, before)
  require every seat in seats { place_of(seat, after) == place_of(seat, before) }
  claim names_places(class, seats, after)
}

// The ticket's first choice that they didn't miss is the class at `at`.
spec fn ends_in(enrollment: Enrollment, matched: Matching, ticket: Int, at: Int) -> Bool {
  0 <= ticket < enrollment.entrants.size
    and ticket < matched.missed.size
    and enrollment.entrants[ticket].choices.get(matched.missed[ticket]) is some(choice)
    and choice == at
}

// `rolls` has the matching's holders, with their kinds of place worked out afresh.
spec fn are_reseated(enrollment: Enrollment, matched: Matching, rolls: [Roll]) -> Bool {
  matched.is_sound(enrollment)
    and matching.gives_one_class_at_most(enrollment, matched)
    and rolls.size == matched.rolls.size
    and every at, roll in rolls {
      matching.is_reseating(enrollment, enrollment.classes[at], matched.rolls[at], roll)
    }
}

// A class has one seat for each learner who ends in it, and no others.
proof fn seats_its_own(enrollment: Enrollment, matched: Matching, rolls: [Roll], at: Int) {
  require are_reseated(enrollment, matched, rolls), 0 <= at < rolls.size

  spec seats = rolls[at].seats
  claim seats.all_distinct(ticket_of)
  claim every seat in seats { ends_in(enrollment, matched, ticket_of(seat), at) }
  claim every ticket in 0..enrollment.entrants.size {
    if ends_in(enrollment, matched, ticket, at) {
      any seat in seats { ticket_of(seat) == ticket }
    }
  }
}

proof fn all_have_places(
  enrollment: Enrollment,
  matched: Matching,
  rolls: [Roll],
  places: [Place?],
) {
  require are_reseated(enrollment, matched, rolls), places.size == enrollment.entrants.size
  require every at, roll in rolls { names_places(enrollment.classes[at], roll.seats, places) }
  claim every ticket, entrant in enrollment.entrants {
    if matched.missed[ticket] < entrant.choices.size { places[ticket] is not none }
  } by {
    seats_its_own(enrollment, matched, rolls, entrant.choices[matched.missed[ticket]])
  }
}

// The seat's holder is a keeper.
spec fn is_kept(enrollment: Enrollment, class: Class, seat: Seat) -> Bool {
  enrollment.entrants.get(ticket_of(seat)) is some(entrant)
    and promises.was_in(class, entrant.earlier)
}

// `shares` has the seats that weren't kept, and counts their kinds.
spec fn are_shares_of(
  enrollment: Enrollment,
  class: Class,
  seats: [Seat],
  places: [Place?],
  shares: Shares,
) -> Bool {
  shares.seats == seats.filter(seat => not is_kept(enrollment, class, seat))
    and shares.kept_places + shares.seats.size == seats.size
    and shares.open_places == shares.seats.count(seat => place_of(seat, places) is some(:open))
    and shares.released_places
      == shares.seats.count(seat => place_of(seat, places) is some(:released))
}

// Each miss counts the seats of its class, or else gives its condition.
spec fn Outcome.explains_misses(
  self,
  enrollment: Enrollment,
  shares: [Shares],
  ticket: Size,
) -> Bool {
  ticket < enrollment.entrants.size and every choice, miss in @misses {
    entrant = enrollment.entrants[ticket]
    entrant.choices.get(choice) is some(at)
      and at < enrollment.classes.size == shares.size
      and miss.explains(enrollment.classes[at], shares[at], entrant.groups, ticket)
  }
}

// All that a call of `assign` works out.
spec data Run {
  learners: List<Learner>,
  enrollment: Enrollment,
  matched: Matching,
  rolls: List<Roll>,
  places: List<Place?>,
  shares: List<Shares>,
  outcomes: List<Outcome>,
}

// This gathers what each stage claims.
spec fn Run.is_complete(self) -> Bool {
  classes = @enrollment.classes
  tickets = @enrollment.tickets
  promises.are_valid(classes, @learners)
    and are_reseated(@enrollment, @matched, @rolls)
    and @shares.size == @rolls.size
    and (every at, roll in @rolls {
      are_shares_of(@enrollment, classes[at], roll.seats, @places, @shares[at])
    })
    and @learners.size
      == tickets.size
      == @enrollment.entrants.size
      == @places.size
      == @outcomes.size
    and tickets.all_distinct(ticket => ticket)
    and (every ticket in 0..tickets.size { tickets.has(ticket) })
    and (every at, roll in @rolls { names_places(classes[at], roll.seats, @places) })
    and every row, ticket in tickets {
      ticket < tickets.size
        and @enrollment.entrants[ticket].stands_for(@learners[row], classes)
        and @outcomes[row].reports(@learners[row], @matched.missed[ticket])
        and @outcomes[row].lottery_number == ticket + 1
        and @outcomes[row].explains_misses(@enrollment, @shares, ticket)
        and @outcomes[row].earlier == @enrollment.entrants[ticket].earlier
        and if @outcomes[row].placement is some(got) { @places[ticket] == got.place }
    }
}

spec fn row_of(seat: Seat, all: [Candidate]) -> Int {
  all.find_where(one => one.lottery_number == ticket_of(seat) + 1) else -1
}

// The candidates who have a place are the holders of these seats, one each.
spec fn shows_seats(class: Class, seats: [Seat], places: [Place?], all: [Candidate]) -> Bool {
  names_places(class, seats, places)
    and shows_holders(class, seats, places, all, with_keepers: true)
    and all.all_distinct(one => one.lottery_number)
    and every one in all {
      if one.is_keeper { one.place is not none }
    }
}

// These are the seats of all the holders, or of all but the keepers.
spec fn shows_holders(
  class: Class,
  seats: [Seat],
  places: [Place?],
  all: [Candidate],
  with_keepers: Bool,
) -> Bool {
  seats.all_distinct(ticket_of)
    and (every seat in seats {
      row = row_of(seat, all)
      0 <= row < all.size
        and (with_keepers or not all[row].is_keeper)
        and is_kind_of(class, seat, all[row].place)
        and all[row].lottery_number == ticket_of(seat) + 1
        and all[row].place == place_of(seat, places)
        and seat.holder.is_from(class, all[row].groups, is_keeper: false)
    })
    and every row, one in all {
      if one.place is not none and (with_keepers or not one.is_keeper) {
        any seat in seats { row_of(seat, all) == row }
      }
    }
}

proof fn outcomes_show_seats(run: Run, at: Int) {
  require run.is_complete(), 0 <= at < run.enrollment.classes.size

  spec class = run.enrollment.classes[at]
  spec all = promises.candidates(class, run.learners, run.outcomes)
  spec seats = run.rolls[at].seats
  claim shows_seats(class, seats, run.places, all)
  claim every seat in seats {
    all[row_of(seat, all)].is_keeper == is_kept(run.enrollment, class, seat)
      and all[row_of(seat, all)].groups == run.enrollment.entrants[ticket_of(seat)].groups
  }

  seats_its_own(run.enrollment, run.matched, run.rolls, at)
  prove all.size == run.learners.size
  prove every row, ticket in run.enrollment.tickets {
    all[row].lottery_number == ticket + 1
      and all[row].groups == run.enrollment.entrants[ticket].groups
  }

  prove every row, ticket in run.enrollment.tickets {
    all[row].place
      == if ends_in(run.enrollment, run.matched, ticket, at) { run.places[ticket] } else { none }
  }

  prove every seat in seats {
    0 <= row_of(seat, all) < all.size
      and run.enrollment.tickets[row_of(seat, all)] == ticket_of(seat)
  } by {
    prove run.enrollment.tickets.has(seat.holder.standing.ticket)
  }
}

// `shares` has the seats of those who aren't keepers, and its totals are the outcomes'.
spec fn shows_shares(class: Class, shares: Shares, places: [Place?], all: [Candidate]) -> Bool {
  shows_holders(class, shares.seats, places, all, with_keepers: false)
    and shares.kept_places == all.count(one => one.is_keeper)
    and shares.kept_places + shares.seats.size == all.count(one => one.place is not none)
    and shares.open_places == all.count(one => not one.is_keeper and one.place is some(:open))
    and shares.released_places
      == all.count(one => not one.is_keeper and one.place is some(:released))
    and shares.open_places + shares.released_places
      == shares.seats.count(seat => seat.reserve is none)
}

proof fn outcomes_show_shares(
  enrollment: Enrollment,
  class: Class,
  seats: [Seat],
  places: [Place?],
  shares: Shares,
  all: [Candidate],
) {
  require promises.is_valid_class(class),
    shows_seats(class, seats, places, all),
    are_shares_of(enrollment, class, seats, places, shares)
  require every seat in seats {
    all[row_of(seat, all)].is_keeper == is_kept(enrollment, class, seat)
  }

  claim shows_shares(class, shares, places, all)

  prove shows_holders(class, shares.seats, places, all, with_keepers: false)
  prove all.count(one => one.place is not none)
    == all.count(one => one.is_keeper)
      + all.count(one => not one.is_keeper and one.place is not none)

  prove shares.open_places + shares.released_places
    == shares.seats.count(seat => seat.reserve is none)

  totals_agree(class, seats, places, all)
  count_holders(shares.seats, all, _ => true, one => not one.is_keeper and one.place is not none)
  count_holders(
    shares.seats,
    all,
    seat => place_of(seat, places) is some(:open),
    one => not one.is_keeper and one.place is some(:open),
  )
  count_holders(
    shares.seats,
    all,
    seat => place_of(seat, places) is some(:released),
    one => not one.is_keeper and one.place is some(:released),
  )
}

// Counting the candidates who have some kind of place is the same as counting their seats.
proof fn count_holders(
  seats: [Seat],
  all: [Candidate],
  of_seat: fn(Seat) -> Bool,
  of_holder: fn(Candidate) -> Bool,
) {
  require seats.all_distinct(ticket_of)
  require every seat in seats {
    row = row_of(seat, all)
    0 <= row < all.size and of_seat(seat) == of_holder(all[row])
  }

  require every row, one in all {
    if of_holder(one) {
      any seat in seats { row_of(seat, all) == row }
    }
  }

  claim all.count(of_holder) == seats.count(of_seat)

  counting.same_count(seats, all, seat => row_of(seat, all), of_seat, of_holder)
}

// The outcomes' totals for each kind of place are the seats'.
proof fn totals_agree(class: Class, seats: [Seat], places: [Place?], all: [Candidate]) {
  require promises.is_valid_class(class), shows_seats(class, seats, places, all)
  claim all.count(one => one.place is not none) == seats.size
  claim all.count(one => one.place is some(:open))
    == min(promises.unreserved(class), seats.count(seat => seat.reserve is none))
  claim all.count(one => one.place is some(:open)) + all.count(one => one.place is some(:released))
      == seats.count(seat => seat.reserve is none) by {
    count_holders(seats, all, seat => seat.reserve is none, one => one.sits_in(none))
  }

  claim every at, reserve in class.reserves {
    all.count(one => one.uses_reserve(reserve.group)) == held_in(seats, at)
  } by {
    count_holders(
      seats,
      all,
      seat => seat.reserve is some(held) and held == at,
      one => one.uses_reserve(reserve.group),
    )
  }

  count_holders(seats, all, _ => true, one => one.place is not none)
  count_holders(
    seats,
    all,
    seat => place_of(seat, places) is some(:open),
    one => one.place is some(:open),
  )
}

// Standings put learners in the order that the promises do.
proof fn standings_agree(class: Class, one: Candidate, other: Candidate) {
  claim one.has_priority_over(other, class)
    == (roll.tier_of(class, one.groups) < roll.tier_of(class, other.groups))
  claim other.has_priority_over(one, class)
    == (roll.tier_of(class, other.groups) < roll.tier_of(class, one.groups))
}

proof fn seats_respect_limits(class: Class, roll: Roll, places: [Place?], all: [Candidate]) {
  require promises.is_valid_class(class),
    roll.belongs_to(class),
    shows_seats(class, roll.seats, places, all)
  claim promises.respects_limits(class, all)
  claim promises.releases_last(class, all)

  totals_agree(class, roll.seats, places, all)
  prove every one in all {
    every other in all {
      if one.place is some(:released) and other.place is some(:open) {
        other.comes_before(one, class)
      }
    }
  }
}

// `reserve` is the position of the reserve for `group`, or both are none.
proof fn rivals_are_true(
  class: Class,
  seats: [Seat],
  places: [Place?],
  all: [Candidate],
  refused: Candidate,
  standing: Standing,
  rivals: Rivals,
  reserve: Size?,
  group: Text?,
) {
  require promises.is_valid_class(class),
    shows_holders(class, seats, places, all, with_keepers: false)
  require standing.tier == roll.tier_of(class, refused.groups),
    standing.ticket + 1 == refused.lottery_number
  require if reserve is some(at) {
    at < class.reserves.size and group == class.reserves[at].group
  } else {
    group is none
  }

  require rivals.counts_seats(seats, reserve, standing)
  require every one in all {
    if one.won_place_in(group) { one.comes_before(refused, class) }
  }

  claim promises.are_true_rivals(rivals, group, refused, class, all)
  claim rivals.by_priority + rivals.by_lottery == seats.count(seat => seat.reserve == reserve)
  claim all.count(one => one.won_place_in(group)) == seats.count(seat => seat.reserve == reserve)

  prove every seat in seats {
    holder = all[row_of(seat, all)]
    holder.won_place_in(group) == (seat.reserve == reserve)
      and holder.has_priority_over(refused, class) == (seat.holder.standing.tier < standing.tier)
      and refused.has_priority_over(holder, class) == (standing.tier < seat.holder.standing.tier)
  }

  prove every seat in seats {
    if seat.reserve == reserve { seat.holder.standing < standing }
  }

  count_holders(
    seats,
    all,
    seat => seat.reserve == reserve and seat.holder.standing.tier < standing.tier,
    one => one.won_place_in(group) and one.has_priority_over(refused, class),
  )
  count_holders(
    seats,
    all,
    seat => seat.reserve == reserve
      and seat.holder.standing.tier == standing.tier
      and seat.holder.standing.ticket < standing.ticket,
    one => one.won_place_in(group) and one.wins_tie_with(refused, class),
  )
}

proof fn reason_is_true(
  class: Class,
  shares: Shares,
  places: [Place?],
  all: [Candidate],
  refused: Candidate,
  standing: Standing,
  miss: Miss,
) {
  require promises.is_valid_class(class), shows_shares(class, shares, places, all)
  require promises.is_fairly_refused(refused, class, all)
  require standing == standing_of(class, refused.groups, standing.ticket),
    standing.ticket + 1 == refused.lottery_number
  require miss.counts_seats(class, shares, refused.groups, standing.ticket)
  claim promises.is_true_reason(miss, refused, class, all)
  claim promises.accounts_for_every_place(miss, class)

  seats = shares.seats
  count_holders(
    seats,
    all,
    seat => reasons.is_in_other_reserve(seat, class, refused.groups),
    one => not one.is_keeper
      and one.place is some(:reserved(group))
      and not refused.groups.has(group),
  )
  rivals_are_true(class, seats, places, all, refused, standing, miss.rivals, none, none)
  prove every own in miss.own_reserves {
    every at in 0..class.reserves.size {
      if own.counts_seats(class, at, seats, refused.groups, standing.ticket) {
        promises.are_true_rivals(own.rivals, own.group, refused, class, all)
          and own.rivals.by_priority + own.rivals.by_lottery == own.places
          and own.places == all.count(one => one.won_place_in(own.group))
      }
    }
  } by {
    rivals_are_true(class, seats, places, all, refused, standing, own.rivals, Size(at), own.group)
  }
}

proof fn reasons_are_true(run: Run, at: Int) {
  require run.is_complete(), 0 <= at < run.enrollment.classes.size

  spec class = run.enrollment.classes[at]
  spec all = promises.candidates(class, run.learners, run.outcomes)

  require promises.is_stable(class, all), shows_shares(class, run.shares[at], run.places, all)

  claim promises.gives_true_reasons(class, all, run.outcomes)

  prove every row, ticket in run.enrollment.tickets {
    every choice, miss in run.outcomes[row].misses {
      if miss.class == class.name and promises.meets_condition(all[row].groups, class) {
        promises.is_true_reason(miss, all[row], class, all)
          and promises.accounts_for_every_place(miss, class)
      }
    }
  } by {
    prove run.enrollment.entrants[ticket].choices[choice] == at
    reason_is_true(
      class,
      run.shares[at],
      run.places,
      all,
      all[row],
      standing_of(class, all[row].groups, ticket),
      miss,
    )
  }
}

proof fn promises_hold(run: Run) {
  require run.is_complete()
  claim every at, class in run.enrollment.classes {
    promises.all_hold_in(class, run.learners, run.outcomes)
  } by {
    promises_hold_in(run, at)
  }
}

proof fn promises_hold_in(run: Run, at: Int) {
  require run.is_complete(), 0 <= at < run.enrollment.classes.size

  spec class = run.enrollment.classes[at]
  claim promises.all_hold_in(class, run.learners, run.outcomes)

  all = promises.candidates(class, run.learners, run.outcomes)
  held = run.rolls[at]
  outcomes_show_seats(run, at)
  outcomes_show_refusals(run, at)
  seats_respect_limits(class, held, run.places, all)
  prove every one in all {
    if one.missed { promises.is_fairly_refused(one, class, all) }
  } by {
    refusal_is_fair(class, run.matched.rolls[at], all, one)
  }

  no_plan_is_better(class, run.matched.rolls[at], held, run.places, all)
  outcomes_show_shares(run.enrollment, class, held.seats, run.places, run.shares[at], all)
  reasons_are_true(run, at)
}

// A learner only gets past a choice by missing it, and nobody misses their earlier class.
proof fn keeps_earlier_places(run: Run, earlier: [EarlierResult]) {
  require run.is_complete(), promises.recalls(earlier, run.learners, run.outcomes)
  require earlier.all_distinct(past => past.learner)
  claim promises.leaves_nobody_worse_off(earlier, run.learners, run.outcomes)
}
