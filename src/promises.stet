// What the functions in places.stet promise the registrar. These rules read only the lists that
// they're given and the outcomes that they return, and share none of their code.
import sha256
import ./advisories { UnmetCondition }
import ./enrollment { Class, Learner, Reserve }
import ./matcher { Outcome, Place }
import ./reasons { Miss, Rivals }
import ./rounds { EarlierResult }

part proofs/promises

// The lists have none of the mistakes that NOTES.md says are refused.
pub spec fn are_valid(classes: [Class], learners: [Learner]) -> Bool {
  classes.all_distinct(class => class.name)
    and learners.all_distinct(learner => learner.name)
    and (every class in classes { is_valid_class(class) })
    and every learner in learners { is_valid_learner(learner, classes) }
}

pub spec fn is_valid_class(class: Class) -> Bool {
  not class.name.is_blank()
    and class.priority.all_distinct(group => group)
    and class.reserves.all_distinct(reserve => reserve.group)
    and class.only_for.all_distinct(group => group)
    and class.reserves.sum(reserve => reserve.places) <= class.capacity
}

pub spec fn is_valid_learner(learner: Learner, classes: [Class]) -> Bool {
  not learner.name.is_blank()
    and learner.choices.all_distinct(choice => choice)
    and every choice in learner.choices {
      any class in classes { class.name == choice }
    }
}

pub spec fn meets_condition(groups: [Text], class: Class) -> Bool {
  class.only_for.is_empty() or any group in class.only_for { groups.has(group) }
}

// The earlier results have none of the mistakes that NOTES.md says a later round refuses.
pub spec fn can_follow(earlier: [EarlierResult], classes: [Class], learners: [Learner]) -> Bool {
  are_results_of(earlier, classes, learners) and every class in classes {
    learners.count(learner => may_keep(learner, class, result_of(learner, earlier)))
      <= class.capacity
  }
}

pub spec fn are_results_of(
  earlier: [EarlierResult],
  classes: [Class],
  learners: [Learner],
) -> Bool {
  are_numbered(earlier) and earlier.all_distinct(past => past.learner) and every past in earlier {
    (any learner in learners { learner.name == past.learner })
      and if past.class is some(had) {
        any class in classes { class.name == had }
      }
  }
}

pub spec fn are_numbered(earlier: [EarlierResult]) -> Bool {
  earlier.all_distinct(past => past.lottery_number)
    and every past in earlier { 1 <= past.lottery_number <= earlier.size }
}

pub spec fn result_of(learner: Learner, earlier: [EarlierResult]) -> EarlierResult? {
  earlier.first_where(past => past.learner == learner.name)
}

pub spec fn may_keep(learner: Learner, class: Class, earlier: EarlierResult?) -> Bool {
  was_in(class, earlier) and learner.choices.has(class.name)
}

pub spec fn was_in(class: Class, earlier: EarlierResult?) -> Bool {
  earlier is some(past) and past.class is some(had) and had == class.name
}

// Each outcome repeats its learner's earlier result, if they have one. The rules below go by that.
pub spec fn recalls(earlier: [EarlierResult], learners: [Learner], outcomes: [Outcome]) -> Bool {
  outcomes.size == learners.size
    and every row, outcome in outcomes { outcome.earlier == result_of(learners[row], earlier) }
}

// Whoever still lists their earlier class has it, or one that they now rank higher.
pub spec fn leaves_nobody_worse_off(
  earlier: [EarlierResult],
  learners: [Learner],
  outcomes: [Outcome],
) -> Bool {
  outcomes.size == learners.size and every past in earlier {
    every row, learner in learners {
      every rank, choice in learner.choices {
        if learner.name == past.learner and past.class == choice {
          outcomes[row].placement is some(got)
            and any better in 0..=rank { learner.choices[better] == got.class }
        }
      }
    }
  }
}

// The learners are numbered from 1, with no repeats. Those who had a number keep it, and the rest
// follow them in the order of their hashes.
pub spec fn follows_lottery(learners: [Learner], seed: Str, outcomes: [Outcome]) -> Bool {
  outcomes.size == learners.size
    and outcomes.all_distinct(outcome => outcome.lottery_number)
    and (every outcome in outcomes { 1 <= outcome.lottery_number <= learners.size })
    and (every outcome in outcomes {
      if outcome.earlier is some(past) { outcome.lottery_number == past.lottery_number }
    })
    and every one, first in outcomes {
      every other, second in outcomes {
        if first.earlier is none and first.lottery_number < second.lottery_number {
          second.earlier is none
            and lottery_hash(seed, learners[one].name) <= lottery_hash(seed, learners[other].name)
        }
      }
    }
}

pub spec fn lottery_hash(seed: Str, name: Str) -> [u8; 32] {
  sha256.sha256_of(seed.bytes + [':'] + name.bytes)
}

// The outcome lists the learner's choices in order, as far as the one that they got or else to the
// end. So its misses are exactly the classes that they'd rather have had.
pub spec fn follows_choices(learner: Learner, outcome: Outcome) -> Bool {
  missed = outcome.misses.size
  outcome.learner == learner.name
    and missed <= learner.choices.size
    and (every at, miss in outcome.misses { miss.class == learner.choices[at] })
    and match outcome.placement {
      some(got) => got.choice == missed + 1 and learner.choices.get(missed) == got.class
      none => missed == learner.choices.size
    }
}

// What the lists and the outcomes say of one learner, as far as it concerns one class.
pub spec data Candidate {
  groups: List<Text>,
  lottery_number: Int,
  place: Place?,            // Their kind of place, if they're in this class.
  missed: Bool,             // They'd rather have had this class, and meet its condition.
  is_keeper: Bool = false,  // They're in this class, and were before this round.
}

// Returns every learner, in the order given, whether or not they chose the class.
pub spec fn candidates(class: Class, learners: [Learner], outcomes: [Outcome]) -> [Candidate] {
  range_list(0, min(learners.size, outcomes.size))
    .map(row => candidate(class, learners[row], outcomes[row]))
}

pub spec fn candidate(class: Class, learner: Learner, outcome: Outcome) -> Candidate {
  Candidate {
    groups: learner.groups,
    lottery_number: outcome.lottery_number,
    place: if outcome.placement is some(got) and got.class == class.name {
      got.place
    } else {
      none
    },
    missed: meets_condition(learner.groups, class)
      and any miss in outcome.misses { miss.class == class.name },
    is_keeper: was_in(class, outcome.earlier)
      and outcome.placement is some(got)
      and got.class == class.name,
  }
}

// All that's promised of one class. It goes by the kind of place that each outcome reports.
pub spec fn all_hold_in(class: Class, learners: [Learner], outcomes: [Outcome]) -> Bool {
  all = candidates(class, learners, outcomes)
  respects_limits(class, all)
    and respects_condition(class, all)
    and releases_last(class, all)
    and is_stable(class, all)
    and fills_most_reserved_places(class, all)
    and fits_in_strongest_members(class, all)
    and passes_over_only_for_reserves(class, all)
    and gives_true_reasons(class, all, outcomes)
}

// Neither the class nor any kind of place is overfilled, and only members have reserved places.
pub spec fn respects_limits(class: Class, all: [Candidate]) -> Bool {
  all.count(one => one.place is not none) <= class.capacity
    and all.count(one => one.place is some(:open)) <= unreserved(class)
    and (every reserve in class.reserves {
      all.count(one => one.uses_reserve(reserve.group)) <= reserve.places
    })
    and every one in all {
      if one.place is some(:reserved(group)) {
        one.groups.has(group) and any reserve in class.reserves { reserve.group == group }
      }
    }
}

// Whoever has a place meets the class's condition, unless they've kept it from the last round.
pub spec fn respects_condition(class: Class, all: [Candidate]) -> Bool {
  every one in all {
    if one.place is not none { meets_condition(one.groups, class) or one.is_keeper }
  }
}

// The list names everyone who has a place in a class whose condition they don't meet, with that
// class, and nobody else.
pub spec fn names_unmet_conditions(
  list: [UnmetCondition],
  classes: [Class],
  learners: [Learner],
  outcomes: [Outcome],
) -> Bool {
  outcomes.size == learners.size
    and (every row, outcome in outcomes {
      every class in classes {
        if lacks_condition(learners[row], outcome, class) {
          any entry in list {
            entry.learner == learners[row].name and entry.class == class.name
          }
        }
      }
    })
    and every entry in list {
      any row, outcome in outcomes {
        entry.learner == learners[row].name and any class in classes {
          entry.class == class.name and lacks_condition(learners[row], outcome, class)
        }
      }
    }
}

pub spec fn lacks_condition(learner: Learner, outcome: Outcome, class: Class) -> Bool {
  outcome.placement is some(got)
    and got.class == class.name
    and not meets_condition(learner.groups, class)
}

// A place is only called released if the open ones are all held, and by stronger learners.
pub spec fn releases_last(class: Class, all: [Candidate]) -> Bool {
  every one in all {
    if one.place is some(:released) {
      all.count(other => other.place is some(:open)) == unreserved(class) and every other in all {
        if other.place is some(:open) { other.comes_before(one, class) }
      }
    }
  }
}

pub spec fn is_stable(class: Class, all: [Candidate]) -> Bool {
  every one in all {
    if one.missed { is_fairly_refused(one, class, all) }
  }
}

pub spec fn is_fairly_refused(refused: Candidate, class: Class, all: [Candidate]) -> Bool {
  // No seat is empty.
  all.count(one => one.place is not none) == class.capacity
    // None of the places that were reserved for them was released, unless keepers left no room.
    and (is_crowded_out(refused, class, all) or every reserve in class.reserves {
      if refused.groups.has(reserve.group) {
        all.count(one => one.uses_reserve(reserve.group)) == reserve.places
      }
    })
    // Each place that they qualified for was kept, or went to someone with a stronger claim.
    and every one in all {
      if one.place is some(place) and refused.qualifies_for(place) {
        one.is_keeper or one.comes_before(refused, class)
      }
    }
}

// The class has keepers, and each of its other places went to a stronger member, in a reserve.
pub spec fn is_crowded_out(refused: Candidate, class: Class, all: [Candidate]) -> Bool {
  (any one in all { one.is_keeper }) and every one in all {
    if one.place is some(place) and not one.is_keeper {
      place is :reserved(_) and one.comes_before(refused, class)
    }
  }
}

// A plan is any other way to share out a class's reserved places among the members who have the
// class or would rather have had it. It gives the group whose place each candidate would use, if
// any. It has to leave room for the keepers, which with no keepers it always does.
pub spec fn is_plan(plan: [Text?], class: Class, all: [Candidate]) -> Bool {
  plan.size == all.size
    and places_needed(plan, all, all.size) <= class.capacity
    and (every reserve in class.reserves { plan.count_of(reserve.group) <= reserve.places })
    and every row, planned in plan {
      if planned is some(group) {
        (all[row].place is not none or all[row].missed)
          and all[row].groups.has(group)
          and any reserve in class.reserves { reserve.group == group }
      }
    }
}

// Counts the keepers and those in the plan, among the first `end` candidates.
pub spec fn places_needed(plan: [Text?], all: [Candidate], end: Int) -> Int {
  range_list(0, end)
    .count(row => all.get(row) is some(one) and (one.is_keeper or plan.get(row) is some(some(_))))
}

// However learners were moved between reserves, no fewer places would be released.
pub spec fn fills_most_reserved_places(class: Class, all: [Candidate]) -> Bool {
  every plan: List<Text?> {
    if is_plan(plan, class, all) {
      plan.count(planned => planned is not none)
        <= all.count(one => one.place is some(:reserved(_)))
    }
  }
}

// A member who has no reserved place could only be given one by taking one from somebody stronger,
// or if they missed the class, from a keeper.
pub spec fn fits_in_strongest_members(class: Class, all: [Candidate]) -> Bool {
  every plan: List<Text?> {
    every row, member in all {
      if is_plan(plan, class, all)
          and plan[row] is not none
          and member.place is not some(:reserved(_)) {
        any other, holder in all {
          holder.place is some(:reserved(_))
            and plan[other] is none
            and (holder.comes_before(member, class) or (member.missed and holder.is_keeper))
        }
      }
    }
  }
}

// Apart from keepers, a learner only gets in ahead of a stronger one by letting one more reserved
// place be filled. If the two were exchanged, every plan would fill fewer.
pub spec fn passes_over_only_for_reserves(class: Class, all: [Candidate]) -> Bool {
  every plan: List<Text?> {
    every weaker in 0..all.size {
      every stronger in 0..all.size {
        if is_exchange(plan, weaker, stronger, class, all) {
          plan.count(planned => planned is not none)
            < all.count(one => one.place is some(:reserved(_)))
        }
      }
    }
  }
}

// The plan is for the class as it would be if one holder gave way to a stronger learner who missed
// it.
pub spec fn is_exchange(
  plan: [Text?],
  weaker: Int,
  stronger: Int,
  class: Class,
  all: [Candidate],
) -> Bool {
  is_plan(plan, class, all)
    and 0 <= weaker < all.size
    and 0 <= stronger < all.size
    and all[weaker].place is not none
    and not all[weaker].is_keeper
    and all[stronger].missed
    and all[stronger].comes_before(all[weaker], class)
    and every row, planned in plan {
      if planned is not none {
        row == stronger or (row != weaker and all[row].place is not none)
      }
    }
}

// Each reason that a learner is given for missing this class agrees with everyone's outcomes.
// They're told that it's only for others just if they don't meet its condition.
pub spec fn gives_true_reasons(class: Class, all: [Candidate], outcomes: [Outcome]) -> Bool {
  all.size == outcomes.size and every row, outcome in outcomes {
    every miss in outcome.misses {
      if miss.class == class.name {
        if meets_condition(all[row].groups, class) {
          is_true_reason(miss, all[row], class, all) and accounts_for_every_place(miss, class)
        } else {
          gives_only_condition(miss, class)
        }
      }
    }
  }
}

pub spec fn gives_only_condition(miss: Miss, class: Class) -> Bool {
  miss.only_for == class.only_for
    and miss.priority_group is none
    and miss.own_reserves.is_empty()
    and miss.kept_places == miss.open_places == miss.released_places == 0
    and miss.other_reserved_places == miss.rivals.by_priority == miss.rivals.by_lottery == 0
}

pub spec fn is_true_reason(miss: Miss, refused: Candidate, class: Class, all: [Candidate]) -> Bool {
  miss.only_for.is_empty()
    and miss.priority_group == class.priority.first_where(group => refused.groups.has(group))
    and miss.kept_places == all.count(one => one.is_keeper)
    and miss.open_places == all.count(one => not one.is_keeper and one.place is some(:open))
    and miss.released_places == all.count(one => not one.is_keeper and one.place is some(:released))
    and miss.other_reserved_places == all.count(
      one => not one.is_keeper
        and one.place is some(:reserved(group))
        and not refused.groups.has(group)
    )
    and are_true_rivals(miss.rivals, none, refused, class, all)
    and miss.own_reserves.all_distinct(own => own.group)
    and every own in miss.own_reserves {
      refused.groups.has(own.group)
        and 0 < own.places == all.count(one => one.won_place_in(own.group))
        and are_true_rivals(own.rivals, own.group, refused, class, all)
    }
}

// Everyone who is counted holds such a place, and came first for the reason that's given. These are
// the places reserved for `group`, or for none, the open and released ones. Kept places are left
// out.
pub spec fn are_true_rivals(
  rivals: Rivals,
  group: Text?,
  refused: Candidate,
  class: Class,
  all: [Candidate],
) -> Bool {
  rivals.by_priority
      == all.count(one => one.won_place_in(group) and one.has_priority_over(refused, class))
    and rivals.by_lottery
      == all.count(one => one.won_place_in(group) and one.wins_tie_with(refused, class))
}

// The places add up to the capacity, and a rival is counted for each that the learner qualified
// for and that wasn't kept.
pub spec fn accounts_for_every_place(miss: Miss, class: Class) -> Bool {
  general = miss.open_places + miss.released_places
  miss.kept_places + general + miss.own_reserves.sum(own => own.places) + miss.other_reserved_places
      == class.capacity
    and miss.rivals.by_priority + miss.rivals.by_lottery == general
    and every own in miss.own_reserves {
      own.rivals.by_priority + own.rivals.by_lottery == own.places
    }
}

pub spec fn Candidate.won_place_in(self, group: Text?) -> Bool {
  not @is_keeper and @sits_in(group)
}

pub spec fn Candidate.sits_in(self, group: Text?) -> Bool {
  if group is some(name) { @uses_reserve(name) } else { @place is some(:open | :released) }
}

pub spec fn Candidate.qualifies_for(self, place: Place) -> Bool {
  match place {
    :open | :released => true
    :reserved(group) => @groups.has(group)
  }
}

pub spec fn unreserved(class: Class) -> Int {
  class.capacity - class.reserves.sum(reserve => reserve.places)
}

pub spec fn Candidate.uses_reserve(self, group: Text) -> Bool {
  @place is some(:reserved(held)) and held == group
}

pub spec fn Candidate.comes_before(self, other: Candidate, class: Class) -> Bool {
  @has_priority_over(other, class) or @wins_tie_with(other, class)
}

// They're in a priority group, and the other is in neither that group nor any above it.
pub spec fn Candidate.has_priority_over(self, other: Candidate, class: Class) -> Bool {
  any at, group in class.priority {
    @groups.has(group) and every above in 0..=at { not other.groups.has(class.priority[above]) }
  }
}

pub spec fn Candidate.wins_tie_with(self, other: Candidate, class: Class) -> Bool {
  not @has_priority_over(other, class)
    and not other.has_priority_over(self, class)
    and @lottery_number < other.lottery_number
}
