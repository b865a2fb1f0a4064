// Why no plan uses a class's reserved places better than the matching does. The reserves that
// refuse a learner are full of stronger members who qualify for no others, so there's no room in
// them.
part of matcher

// The class has a reserve for this group, which refuses `standing`.
spec fn is_shut(class: Class, roll: Roll, standing: Standing, planned: Text?) -> Bool {
  planned is some(group) and any at, reserve in class.reserves {
    reserve.group == group and roll.reserve_refuses(at, standing)
  }
}

// Every reserve that the candidate qualifies for refuses `standing`.
spec fn is_confined(class: Class, roll: Roll, standing: Standing, one: Candidate) -> Bool {
  every at, reserve in class.reserves {
    if one.groups.has(reserve.group) { roll.reserve_refuses(at, standing) }
  }
}

spec fn group_used(one: Candidate) -> Text? {
  if one.place is some(:reserved(group)) { group } else { none }
}

spec fn own_standing(class: Class, one: Candidate) -> Standing {
  standing_of(class, one.groups, Size.of(one.lottery_number - 1) else 0)
}

// The reserves that refuse `standing` hold only stronger members, who can't leave them. They're
// full, so no plan puts more in them.
proof fn shut_reserves(
  class: Class,
  roll: Roll,
  places: [Place?],
  all: [Candidate],
  standing: Standing,
  plan: [Text?],
) {
  require shows_roll(class, roll, places, all), promises.is_plan(plan, class, all)

  spec used = all.map(one => group_used(one))
  claim every one in all {
    if is_shut(class, roll, standing, group_used(one)) {
      is_confined(class, roll, standing, one) and own_standing(class, one) < standing
    }
  }

  claim every planned in plan {
    if is_shut(class, roll, standing, planned) { plan.count_of(planned) <= used.count_of(planned) }
  }

  totals_agree(class, roll.seats, places, all)
  prove every reserve in class.reserves {
    used.count_of(reserve.group) == all.count(one => one.uses_reserve(reserve.group))
  }

  prove every seat in roll.seats {
    holder = all[row_of(seat, all)]
    if is_shut(class, roll, standing, group_used(holder)) {
      seat.reserve is some(held)
        and roll.reserve_refuses(held, standing)
        and is_confined(class, roll, standing, holder)
        and own_standing(class, holder) < standing
    }
  }
}

// Whoever wants the class and has no reserved place was refused by all of their reserves.
proof fn unreserved_are_confined(class: Class, roll: Roll, places: [Place?], all: [Candidate]) {
  require shows_roll(class, roll, places, all)
  claim every one in all {
    if (one.place is not none or one.missed) and group_used(one) is none {
      one.lottery_number == own_standing(class, one).ticket + 1
        and is_confined(class, roll, own_standing(class, one), one)
    }
  }
}

proof fn counts_split(class: Class, roll: Roll, standing: Standing, plan: [Text?]) {
  claim plan.count(group => group is not none)
    == plan.count(group => is_shut(class, roll, standing, group))
      + plan.count(group => group is not none and not is_shut(class, roll, standing, group))
}

proof fn no_plan_fills_more(
  class: Class,
  roll: Roll,
  places: [Place?],
  all: [Candidate],
  plan: [Text?],
) {
  require shows_roll(class, roll, places, all), promises.is_plan(plan, class, all)
  claim plan.count(planned => planned is not none)
    <= all.count(one => one.place is some(:reserved(_)))

  // Every reserve that has refused anyone refuses the weakest possible standing. Whoever could use
  // one of the other reserves is in one already.
  weakest = Standing { tier: 1 << 56, ticket: 1 << 56 }
  used = all.map(one => group_used(one))
  shut_reserves(class, roll, places, all, weakest, plan)
  unreserved_are_confined(class, roll, places, all)
  prove every row, planned in plan {
    if planned is not none and not is_shut(class, roll, weakest, planned) {
      not is_confined(class, roll, weakest, all[row])
        and used[row] is not none
        and not is_shut(class, roll, weakest, used[row])
    }
  }

  counting.no_more_chosen(used, plan, group => is_shut(class, roll, weakest, group))
  prove plan.count(group => group is not none and not is_shut(class, roll, weakest, group))
    <= used.count(group => group is not none and not is_shut(class, roll, weakest, group))
  counts_split(class, roll, weakest, plan)
  counts_split(class, roll, weakest, used)
}

proof fn no_plan_fits_in(
  class: Class,
  roll: Roll,
  places: [Place?],
  all: [Candidate],
  plan: [Text?],
  row: Int,
) {
  require shows_roll(class, roll, places, all), promises.is_plan(plan, class, all)
  require 0 <= row < all.size, plan[row] is not none, group_used(all[row]) is none
  claim any other, holder in all {
    holder.place is some(:reserved(_))
      and plan[other] is none
      and holder.comes_before(all[row], class)
  }

  member = all[row]
  standing = own_standing(class, member)
  used = all.map(one => group_used(one))
  shut_reserves(class, roll, places, all, standing, plan)
  unreserved_are_confined(class, roll, places, all)
  prove every one in all {
    if is_shut(class, roll, standing, group_used(one)) { one.comes_before(member, class) }
  } by {
    standings_agree(class, one, member)
  }

  // If the plan seated all those holders, they'd fill the reserves that the member needs.
  if every other, group in used {
    if is_shut(class, roll, standing, group) { plan[other] is not none }
  } {
    counting.no_newcomers(used, plan, group => is_shut(class, roll, standing, group))
  }
}

proof fn no_plan_is_better(class: Class, roll: Roll, places: [Place?], all: [Candidate]) {
  require shows_roll(class, roll, places, all)
  claim promises.fills_most_reserved_places(class, all)
  claim promises.fits_in_strongest_members(class, all)

  prove every plan: List<Text?> {
    if promises.is_plan(plan, class, all) {
      plan.count(planned => planned is not none)
        <= all.count(one => one.place is some(:reserved(_)))
    }
  } by {
    no_plan_fills_more(class, roll, places, all, plan)
  }

  prove every plan: List<Text?> {
    every row, member in all {
      if promises.is_plan(plan, class, all)
          and plan[row] is not none
          and group_used(member) is none {
        any other, holder in all {
          holder.place is some(:reserved(_))
            and plan[other] is none
            and holder.comes_before(member, class)
        }
      }
    }
  } by {
    no_plan_fits_in(class, roll, places, all, plan, row)
  }
}
