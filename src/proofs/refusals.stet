// What a refusal by the matching's roll says about the outcomes, whose kinds of place come from
// the reseated roll.
part of matcher

// The class has a reserve for this group, which refuses `standing`. This is reseating.stet's
// `is_shut` for outcomes and plans, which name a reserve by its group and not by its position.
spec fn is_group_shut(class: Class, roll: Roll, standing: Standing, planned: Text?) -> Bool {
  planned is some(group) and any at, reserve in class.reserves {
    reserve.group == group and roll.reserve_refuses(at, standing)
  }
}

// Every reserve that the candidate qualifies for refuses `standing`.
spec fn is_confined(class: Class, roll: Roll, standing: Standing, one: Candidate) -> Bool {
  every at, reserve in class.reserves {
    if one.groups.has(reserve.group) { roll.reserve_refuses(at, standing) }
  }
}

spec fn group_used(one: Candidate) -> Text? {
  if one.place is some(:reserved(group)) { group } else { none }
}

spec fn own_standing(class: Class, one: Candidate) -> Standing {
  standing_of(class, one.groups, Size.of(one.lottery_number - 1) else 0)
}

// This is reseating.stet's `is_spared`, by group: the group's reserve doesn't refuse `standing`.
spec fn is_group_spared(class: Class, roll: Roll, standing: Standing, planned: Text?) -> Bool {
  planned is not none and not is_group_shut(class, roll, standing, planned)
}

spec fn are_shut_full(class: Class, roll: Roll, standing: Standing, all: [Candidate]) -> Bool {
  every at, reserve in class.reserves {
    if roll.reserve_refuses(at, standing) {
      all.count(one => one.uses_reserve(reserve.group)) == reserve.places
    }
  }
}

// The reserves that refuse `standing` are full. Whoever is in one, or has no reserved place,
// qualifies for no other, and is a keeper or no weaker.
spec fn is_cut(class: Class, roll: Roll, standing: Standing, all: [Candidate]) -> Bool {
  are_shut_full(class, roll, standing, all) and every one in all {
    if one.place is not none and not is_group_spared(class, roll, standing, group_used(one)) {
      is_confined(class, roll, standing, one)
        and (one.is_keeper or own_standing(class, one) <= standing)
    }
  }
}

spec fn is_refused(class: Class, roll: Roll, all: [Candidate], refused: Candidate) -> Bool {
  standing = own_standing(class, refused)
  refused.place is none
    and all.count(one => one.place is not none) == class.capacity
    and is_cut(class, roll, standing, all)
    and (is_confined(class, roll, standing, refused)
      or (promises.is_crowded_out(refused, class, all) and is_cut(class, roll, last_keeper(), all)))
}

// Nobody who missed the class is in it, and the matching's roll refuses them all.
spec fn shows_refusals(class: Class, roll: Roll, all: [Candidate]) -> Bool {
  promises.is_valid_class(class)
    and all.all_distinct(one => one.lottery_number)
    and (every one in all {
      one.lottery_number == own_standing(class, one).ticket + 1
        and if one.is_keeper { one.place is not none }
    })
    and is_cut(class, roll, weakest_standing(), all)
    and every one in all {
      if one.missed { is_refused(class, roll, all, one) }
    }
}

// `roll` is the matching's, `fresh` is its reseating, and the outcomes show the latter's seats.
spec fn shows_reseating(
  enrollment: Enrollment,
  class: Class,
  roll: Roll,
  fresh: Roll,
  places: [Place?],
  all: [Candidate],
) -> Bool {
  promises.is_valid_class(class)
    and matching.is_roll_of(enrollment, class, roll)
    and matching.is_reseating(enrollment, class, roll, fresh)
    and shows_seats(class, fresh.seats, places, all)
    and every seat in fresh.seats {
      all[row_of(seat, all)].is_keeper == is_kept(enrollment, class, seat)
        and all[row_of(seat, all)].groups == enrollment.entrants[ticket_of(seat)].groups
    }
}

proof fn outcomes_show_cut(
  enrollment: Enrollment,
  class: Class,
  roll: Roll,
  fresh: Roll,
  places: [Place?],
  all: [Candidate],
  standing: Standing,
) {
  require shows_reseating(enrollment, class, roll, fresh, places, all),
    roll.has_no_weaker_general(standing)
  claim is_cut(class, roll, standing, all)

  totals_agree(class, fresh.seats, places, all)
  prove matching.keeps_cut(roll, fresh, standing)
  prove every seat in roll.seats {
    if not matching.is_spared(roll, standing, seat.reserve) {
      seat.holder.standing <= standing and roll.all_refuse(seat.holder.reserves, standing)
    }
  }

  prove every seat in fresh.seats {
    is_group_spared(class, roll, standing, group_used(all[row_of(seat, all)]))
      == matching.is_spared(roll, standing, seat.reserve)
  }

  prove every seat in fresh.seats {
    holder = all[row_of(seat, all)]
    if not matching.is_spared(roll, standing, seat.reserve) {
      is_confined(class, roll, standing, holder)
        and (holder.is_keeper or own_standing(class, holder) <= standing)
    }
  }
}

proof fn outcomes_show_crowding(
  enrollment: Enrollment,
  class: Class,
  roll: Roll,
  fresh: Roll,
  places: [Place?],
  all: [Candidate],
  refused: Candidate,
) {
  require shows_reseating(enrollment, class, roll, fresh, places, all),
    roll.crowds_out(own_standing(class, refused))
  require refused.place is none,
    refused.lottery_number == own_standing(class, refused).ticket + 1,
    any one in all { one == refused }
  claim promises.is_crowded_out(refused, class, all) and is_cut(class, roll, last_keeper(), all)

  outcomes_show_cut(enrollment, class, roll, fresh, places, all, last_keeper())
  prove any seat in fresh.seats { all[row_of(seat, all)].is_keeper }
  prove every seat in fresh.seats {
    holder = all[row_of(seat, all)]
    holder.is_keeper or holder.comes_before(refused, class)
  } by {
    standings_agree(class, all[row_of(seat, all)], refused)
    prove all[row_of(seat, all)].is_keeper or seat.holder.standing <= own_standing(class, refused)
  }
}

proof fn outcomes_show_refusals(run: Run, at: Int) {
  require run.is_complete(), 0 <= at < run.enrollment.classes.size

  spec class = run.enrollment.classes[at]
  spec all = promises.candidates(class, run.learners, run.outcomes)
  spec roll = run.matched.rolls[at]
  claim shows_refusals(class, roll, all)

  fresh = run.rolls[at]
  outcomes_show_seats(run, at)
  totals_agree(class, fresh.seats, run.places, all)
  outcomes_show_cut(run.enrollment, class, roll, fresh, run.places, all, weakest_standing())
  prove every row, ticket in run.enrollment.tickets {
    every choice, miss in run.outcomes[row].misses {
      if miss.class == class.name {
        run.enrollment.entrants[ticket].choices[choice] == at and all[row].place is none
      }
    }
  }

  prove every one in all { one.lottery_number == own_standing(class, one).ticket + 1 }
  prove every one in all {
    if one.missed {
      one.place is none
        and matching.refuses(class, roll, one.groups, own_standing(class, one).ticket)
    }
  }

  prove every one in all {
    if one.missed { is_refused(class, roll, all, one) }
  } by {
    outcomes_show_cut(run.enrollment, class, roll, fresh, run.places, all, own_standing(class, one))
    if roll.crowds_out(own_standing(class, one)) {
      outcomes_show_crowding(run.enrollment, class, roll, fresh, run.places, all, one)
    }
  }
}

// Whoever has a place outside the reserves that would still take the refused learner came first.
proof fn cut_comes_first(class: Class, roll: Roll, all: [Candidate], refused: Candidate) {
  require shows_refusals(class, roll, all), refused.missed, any one in all { one == refused }
  claim every one in all {
    if one.place is not none
        and not one.is_keeper
        and not is_group_spared(class, roll, own_standing(class, refused), group_used(one)) {
      one.comes_before(refused, class)
    }
  }
}

proof fn refusal_is_fair(class: Class, roll: Roll, all: [Candidate], refused: Candidate) {
  require shows_refusals(class, roll, all), promises.respects_limits(class, all)
  require refused.missed, any one in all { one == refused }
  claim promises.is_fairly_refused(refused, class, all)

  cut_comes_first(class, roll, all, refused)
}
