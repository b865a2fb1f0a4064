// A check on the promises themselves. If a slip in `is_plan` ruled out every plan, the two rules
// about plans would hold of any outcomes, and still be proved.
part of promises

// Ann is in both groups, and has the carers' place. So Bob, who is only a carer, is refused, while
// the other place is released to Cy. That's stable, but moving Ann would have let Bob in.
pub proof fn a_needless_release_is_ruled_out(class: Class) {
  require class.capacity == 2, class.priority.is_empty()
  require class.reserves
    == [Reserve { group: "carers", places: 1 }, Reserve { group: "local", places: 1 }]

  spec ann = Candidate {
    groups: ["carers", "local"],
    lottery_number: 1,
    place: :reserved("carers"),
    missed: false,
  }

  spec bob = Candidate { groups: ["carers"], lottery_number: 3, place: none, missed: true }
  spec cy = Candidate { groups: [], lottery_number: 2, place: :released, missed: false }
  claim is_stable(class, [ann, bob, cy])
  claim not fills_most_reserved_places(class, [ann, bob, cy])
  claim not fits_in_strongest_members(class, [ann, bob, cy])

  better: List<Text?> = ["local", "carers", none]
  prove is_plan(better, class, [ann, bob, cy])
}
