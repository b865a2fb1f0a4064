// A check on the promises themselves. If a slip in `is_plan` ruled out every plan, the three rules
// about plans would hold of any outcomes, and still be proved.
part of promises

// Ann is in both groups, and has the carers' place. So Bob, who is only a carer, is refused, while
// the other place is released to Cy. That's stable, but moving Ann would have let Bob in.
pub proof fn a_needless_release_is_ruled_out(class: Class) {
  require class.capacity == 2, class.priority.is_empty()
  require class.reserves
    == [Reserve { group: "carers", places: 1 }, Reserve { group: "local", places: 1 }]

  spec ann = Candidate {
    groups: ["carers", "local"],
    lottery_number: 1,
    place: :reserved("carers"),
    missed: false,
  }

  spec bob = Candidate { groups: ["carers"], lottery_number: 3, place: none, missed: true }
  spec cy = Candidate { groups: [], lottery_number: 2, place: :released, missed: false }
  claim is_stable(class, [ann, bob, cy])
  claim not fills_most_reserved_places(class, [ann, bob, cy])
  claim not fits_in_strongest_members(class, [ann, bob, cy])

  better: List<Text?> = ["local", "carers", none]
  prove is_plan(better, class, [ann, bob, cy])
}

// Ann kept her place, and could fill the carers' reserve. So Cy, who is a carer too, had no first
// call on the other place, and shouldn't have it ahead of Bob.
pub proof fn a_needless_first_call_is_ruled_out(class: Class) {
  require class.capacity == 2, class.priority.is_empty()
  require class.reserves == [Reserve { group: "carers", places: 1 }]

  spec ann = Candidate {
    groups: ["carers"],
    lottery_number: 3,
    place: :open,
    missed: false,
    is_keeper: true,
  }

  spec bob = Candidate { groups: [], lottery_number: 1, place: none, missed: true }
  spec cy = Candidate {
    groups: ["carers"],
    lottery_number: 2,
    place: :reserved("carers"),
    missed: false,
  }

  claim is_stable(class, [ann, bob, cy])
  claim not passes_over_only_for_reserves(class, [ann, bob, cy])

  as_good: List<Text?> = ["carers", none, none]
  prove is_exchange(as_good, 2, 1, class, [ann, bob, cy])
}

// With no keepers, `is_plan` rules out no plan for lack of room, since the reserves' own limits
// keep it within the capacity.
pub proof fn room_is_only_needed_for_keepers(plan: [Text?], class: Class, all: [Candidate]) {
  require is_valid_class(class), plan.size == all.size, every one in all { not one.is_keeper }
  require every reserve in class.reserves { plan.count_of(reserve.group) <= reserve.places }
  require every planned in plan { planned is none or is_among(planned, class.reserves) }
  claim places_needed(plan, all, all.size) <= class.capacity

  fits_reserves(plan, class.reserves)
}

spec fn is_among(planned: Text?, reserves: [Reserve]) -> Bool {
  any reserve in reserves { planned == reserve.group }
}

proof fn fits_reserves(plan: [Text?], reserves: [Reserve]) {
  require every reserve in reserves { plan.count_of(reserve.group) <= reserve.places }
  decreases reserves.size
  claim plan.count(planned => is_among(planned, reserves))
    <= reserves.sum(reserve => reserve.places)

  if reserves.size > 0 { fits_reserves(plan, reserves[1..]) }
}
