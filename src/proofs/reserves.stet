// Why no plan uses a class's reserved places better than the matching does. The reserves that
// refuse a learner are full of keepers and stronger members who qualify for no others, so there's
// no room in them.
part of matcher

// The reserves that refuse `standing` are full, so no plan puts more in them.
proof fn shut_reserves(
  class: Class,
  roll: Roll,
  all: [Candidate],
  standing: Standing,
  plan: [Text?],
) {
  require are_shut_full(class, roll, standing, all), promises.is_plan(plan, class, all)

  spec used = all.map(one => group_used(one))
  claim every planned in plan {
    if is_group_shut(class, roll, standing, planned) {
      plan.count_of(planned) <= used.count_of(planned)
    }
  }

  prove every reserve in class.reserves {
    used.count_of(reserve.group) == all.count(one => one.uses_reserve(reserve.group))
  }
}

proof fn counts_split(class: Class, roll: Roll, standing: Standing, plan: [Text?]) {
  claim plan.count(group => group is not none)
    == plan.count(group => is_group_shut(class, roll, standing, group))
      + plan.count(group => is_group_spared(class, roll, standing, group))
}

// So a plan can only gain in the other reserves.
proof fn gains_only_in_spared(
  class: Class,
  roll: Roll,
  all: [Candidate],
  standing: Standing,
  plan: [Text?],
) {
  require are_shut_full(class, roll, standing, all), promises.is_plan(plan, class, all)

  spec used = all.map(one => group_used(one))
  claim plan.count(planned => planned is not none)
      - all.count(one => one.place is some(:reserved(_)))
    <= plan.count(group => is_group_spared(class, roll, standing, group))
      - used.count(group => is_group_spared(class, roll, standing, group))

  shut_reserves(class, roll, all, standing, plan)
  counting.no_more_chosen(used, plan, group => is_group_shut(class, roll, standing, group))

  // Each total is made up of the shut reserves and the spared ones.
  counts_split(class, roll, standing, plan)
  counts_split(class, roll, standing, used)
}

// Every place that the keepers leave is in a reserve that they don't fill, so a plan that has room
// for them can't put more there.
proof fn keepers_leave_no_more(class: Class, roll: Roll, all: [Candidate], plan: [Text?]) {
  require is_cut(class, roll, last_keeper(), all), promises.is_plan(plan, class, all)
  require all.count(one => one.place is not none) == class.capacity,
    every one in all {
      if one.is_keeper { one.place is not none }
    }

  spec used = all.map(one => group_used(one))
  claim plan.count(group => is_group_spared(class, roll, last_keeper(), group))
    <= used.count(group => is_group_spared(class, roll, last_keeper(), group))

  prove every row, one in all {
    if one.is_keeper {
      if is_group_spared(class, roll, last_keeper(), plan[row]) {
        is_group_spared(class, roll, last_keeper(), used[row])
      }
    } else {
      is_group_spared(class, roll, last_keeper(), used[row]) == (one.place is not none)
    }
  }

  prove every end in 0..=all.size {
    plan[..end].count(group => is_group_spared(class, roll, last_keeper(), group))
        + all[..end].count(one => one.place is not none)
      <= used[..end].count(group => is_group_spared(class, roll, last_keeper(), group))
        + promises.places_needed(plan, all, end)
  }
}

proof fn no_plan_fills_more(class: Class, roll: Roll, all: [Candidate], plan: [Text?]) {
  require shows_refusals(class, roll, all), promises.is_plan(plan, class, all)
  claim plan.count(planned => planned is not none)
    <= all.count(one => one.place is some(:reserved(_)))

  used = all.map(one => group_used(one))
  weakest = weakest_standing()
  if any one in all {
    one.missed and not is_confined(class, roll, own_standing(class, one), one)
  } {
    keepers_leave_no_more(class, roll, all, plan)
    gains_only_in_spared(class, roll, all, last_keeper(), plan)
  } else {
    // Every reserve that has refused anyone refuses the weakest possible standing. Whoever could
    // use one of the other reserves is in one already.
    prove every row, planned in plan {
      if is_group_spared(class, roll, weakest, planned) {
        not is_confined(class, roll, weakest, all[row])
          and is_group_spared(class, roll, weakest, used[row])
      }
    }

    prove plan.count(group => is_group_spared(class, roll, weakest, group))
      <= used.count(group => is_group_spared(class, roll, weakest, group))
    gains_only_in_spared(class, roll, all, weakest, plan)
  }
}

proof fn no_exchange_fills_as_many(
  class: Class,
  roll: Roll,
  all: [Candidate],
  plan: [Text?],
  weaker: Int,
  stronger: Int,
) {
  require shows_refusals(class, roll, all), promises.is_exchange(plan, weaker, stronger, class, all)
  claim plan.count(planned => planned is not none)
    < all.count(one => one.place is some(:reserved(_)))

  used = all.map(one => group_used(one))
  standing = own_standing(class, all[stronger])
  prove not all[weaker].comes_before(all[stronger], class)
  cut_comes_first(class, roll, all, all[stronger])
  prove every row, planned in plan {
    if is_group_spared(class, roll, standing, planned) {
      not is_confined(class, roll, standing, all[row])
        and is_group_spared(class, roll, standing, used[row])
    }
  }

  if plan.count(group => is_group_spared(class, roll, standing, group))
      >= used.count(group => is_group_spared(class, roll, standing, group)) {
    counting.no_leavers(used, plan, group => is_group_spared(class, roll, standing, group))
  }

  gains_only_in_spared(class, roll, all, standing, plan)
}

// A plan can only seat a member whom all their reserves refuse by leaving out a holder of one that
// refuses them.
proof fn displaces_holder(
  class: Class,
  roll: Roll,
  all: [Candidate],
  standing: Standing,
  plan: [Text?],
  row: Int,
) {
  require are_shut_full(class, roll, standing, all), promises.is_plan(plan, class, all)
  require every one in all {
    if is_group_shut(class, roll, standing, group_used(one)) {
      is_confined(class, roll, standing, one)
    }
  }

  require 0 <= row < all.size,
    plan[row] is not none,
    group_used(all[row]) is none,
    is_confined(class, roll, standing, all[row])
  claim any other, holder in all {
    is_group_shut(class, roll, standing, group_used(holder)) and plan[other] is none
  }

  used = all.map(one => group_used(one))
  shut_reserves(class, roll, all, standing, plan)

  // If the plan seated all those holders, they'd fill the reserves that the member needs.
  if every other, group in used {
    if is_group_shut(class, roll, standing, group) { plan[other] is not none }
  } {
    counting.no_newcomers(used, plan, group => is_group_shut(class, roll, standing, group))
  }
}

// For a member who is in the class, this goes by the reseated roll, where keepers have no
// advantage.
proof fn no_plan_fits_in_holder(
  class: Class,
  fresh: Roll,
  places: [Place?],
  all: [Candidate],
  plan: [Text?],
  row: Int,
) {
  require promises.is_valid_class(class),
    fresh.belongs_to(class),
    shows_seats(class, fresh.seats, places, all),
    promises.is_plan(plan, class, all)
  require 0 <= row < all.size, plan[row] is not none, all[row].place is some(:open | :released)
  claim any other, holder in all {
    holder.place is some(:reserved(_))
      and plan[other] is none
      and holder.comes_before(all[row], class)
  }

  member = all[row]
  standing = own_standing(class, member)
  totals_agree(class, fresh.seats, places, all)
  prove member.lottery_number == standing.ticket + 1 and is_confined(class, fresh, standing, member)
  prove every seat in fresh.seats {
    holder = all[row_of(seat, all)]
    if is_group_shut(class, fresh, standing, group_used(holder)) {
      seat.reserve is some(held)
        and fresh.reserve_refuses(held, standing)
        and is_confined(class, fresh, standing, holder)
        and holder.comes_before(member, class)
    }
  } by {
    standings_agree(class, all[row_of(seat, all)], member)
  }

  displaces_holder(class, fresh, all, standing, plan, row)
}

// A plan that has room for the keepers, and lets one more learner into a full class, leaves out
// somebody else.
proof fn leaves_out_holder(class: Class, all: [Candidate], plan: [Text?], row: Int) {
  require promises.is_plan(plan, class, all),
    all.count(one => one.place is not none) == class.capacity
  require 0 <= row < all.size, plan[row] is not none, all[row].place is none
  claim any other, holder in all {
    holder.place is not none and not holder.is_keeper and plan[other] is none
  }

  if every other, holder in all {
    holder.place is none or holder.is_keeper or plan[other] is not none
  } {
    prove every end in 0..=all.size {
      all[..end].count(one => one.place is not none) + Int(row < end)
        <= promises.places_needed(plan, all, end)
    }
  }
}

proof fn no_plan_fits_in_refused(
  class: Class,
  roll: Roll,
  all: [Candidate],
  plan: [Text?],
  row: Int,
) {
  require shows_refusals(class, roll, all), promises.is_plan(plan, class, all)
  require 0 <= row < all.size, plan[row] is not none, all[row].missed
  claim any other, holder in all {
    holder.place is some(:reserved(_))
      and plan[other] is none
      and (holder.is_keeper or holder.comes_before(all[row], class))
  }

  standing = own_standing(class, all[row])
  if is_confined(class, roll, standing, all[row]) {
    cut_comes_first(class, roll, all, all[row])
    displaces_holder(class, roll, all, standing, plan, row)
  } else {
    leaves_out_holder(class, all, plan, row)
  }
}

proof fn no_plan_is_better(
  class: Class,
  roll: Roll,
  fresh: Roll,
  places: [Place?],
  all: [Candidate],
) {
  require shows_refusals(class, roll, all),
    fresh.belongs_to(class),
    shows_seats(class, fresh.seats, places, all)
  claim promises.fills_most_reserved_places(class, all)
  claim promises.fits_in_strongest_members(class, all)
  claim promises.passes_over_only_for_reserves(class, all)

  prove every plan: List<Text?> {
    if promises.is_plan(plan, class, all) {
      plan.count(planned => planned is not none)
        <= all.count(one => one.place is some(:reserved(_)))
    }
  } by {
    no_plan_fills_more(class, roll, all, plan)
  }

  prove every plan: List<Text?> {
    every row, member in all {
      if promises.is_plan(plan, class, all)
          and plan[row] is not none
          and group_used(member) is none {
        any other, holder in all {
          holder.place is some(:reserved(_))
            and plan[other] is none
            and (holder.comes_before(member, class) or (member.missed and holder.is_keeper))
        }
      }
    }
  } by {
    if member.missed {
      no_plan_fits_in_refused(class, roll, all, plan, row)
    } else {
      no_plan_fits_in_holder(class, fresh, places, all, plan, row)
    }
  }

  prove every plan: List<Text?> {
    every weaker in 0..all.size {
      every stronger in 0..all.size {
        if promises.is_exchange(plan, weaker, stronger, class, all) {
          plan.count(planned => planned is not none)
            < all.count(one => one.place is some(:reserved(_)))
        }
      }
    }
  } by {
    no_exchange_fills_as_many(class, roll, all, plan, weaker, stronger)
  }
}
