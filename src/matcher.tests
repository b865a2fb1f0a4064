import random
import ./enrollment { Problem }
import ./model
import ./reasons { OwnReserve, Rivals }
import ./samples {
  Term, later_terms, mixed_terms, plus_conditions, random_term, repeated, some_of, spring_term,
  summer_term,
}

fn outcomes_of(term: Term) -> List<Outcome> {
  assign(term.classes, term.learners, term.seed, term.earlier)
}

test "each learner is told their class and kind of place, in the order given" {
  outcomes = outcomes_of(spring_term())
  expect outcomes.map(outcome => outcome.learner) == ["Ann", "Bob", "Cy", "Dee", "Zoë"]
  expect outcomes.map(outcome => outcome.lottery_number) == [2, 1, 3, 5, 4]
  expect outcomes.map(outcome => outcome.placement) == [
    Placement { class: "Yoga", choice: 2, place: :open },
    Placement { class: "Art", choice: 1, place: :released },
    Placement { class: "Art", choice: 2, place: :reserved("out of work") },
    Placement { class: "Art", choice: 1, place: :open },
    none,
  ]
}

test "a mistake in the input gives no result" {
  expect assign([], spring_term().learners, "spring") fails Problem.unknown_choice(_, "Art")
}

// The checks below work from names and outcomes alone, in the spec's words.
data Holder { learner: Learner, lottery_number: Int, place: Place, is_keeper: Bool }

fn earlier_class(term: Term, learner: Learner) -> Text? {
  (try term.earlier.first_where(past => past.learner == learner.name)).class
}

fn holders_of(class: Class, term: Term, outcomes: [Outcome]) -> List<Holder> {
  var holders = List<Holder>()
  for row, outcome in outcomes {
    if outcome.placement is some(placement) and placement.class == class.name {
      learner = term.learners[row]
      holders.push(Holder {
        learner,
        lottery_number: outcome.lottery_number,
        place: placement.place,
        is_keeper: earlier_class(term, learner) == class.name,
      })
    }
  }

  holders
}

fn preferred_choices(learner: Learner, outcome: Outcome) -> List<Text> {
  placement = outcome.placement else return learner.choices
  learner.choices[..placement.choice - 1]
}

fn meets_condition(learner: Learner, class: Class) -> Bool {
  class.only_for.is_empty() or learner.groups.any(group => class.only_for.has(group))
}

// They'd rather have had the class than their result, and it's for them.
fn has_claim(learner: Learner, outcome: Outcome, class: Class) -> Bool {
  preferred_choices(learner, outcome).has(class.name) and meets_condition(learner, class)
}

fn tier_of(learner: Learner, class: Class) -> Int {
  for at, group in class.priority {
    if learner.groups.has(group) { return at }
  }

  class.priority.size
}

fn expect_nothing_overfilled(class: Class, holders: [Holder]) {
  expect holders.size <= class.capacity
  var open = Int(class.capacity)
  for reserve in class.reserves {
    members = holders.filter(holder => holder.place == :reserved(reserve.group))
    expect members.size <= reserve.places
    expect members.all(member => member.learner.groups.has(reserve.group))
    open -= reserve.places
  }

  open_taken = holders.count(holder => holder.place == :open)
  expect open_taken <= open
  if holders.any(holder => holder.place == :released) { expect open_taken == open }
}

fn expect_fairly_refused(learner: Learner, lottery_number: Int, class: Class, holders: [Holder]) {
  expect holders.size == class.capacity
  others = holders.filter(holder => not holder.is_keeper)
  for holder in others {
    if holder.place is :reserved(group) and not learner.groups.has(group) { continue }
    expect (tier_of(holder.learner, class), holder.lottery_number)
      < (tier_of(learner, class), lottery_number)
  }

  // Keepers may leave too few places for the members, who then compete for those by priority.
  if others.size < holders.size and others.all(holder => {
    holder.place is :reserved(_)
      and (tier_of(holder.learner, class), holder.lottery_number)
        < (tier_of(learner, class), lottery_number)
  }) {
    return
  }

  for reserve in class.reserves {
    if not learner.groups.has(reserve.group) { continue }
    expect holders.count(holder => holder.place == :reserved(reserve.group)) == reserve.places
  }
}

test "the outcomes are stable, and nothing is overfilled" {
  for term in mixed_terms(2000) + later_terms(mixed_terms(500)) {
    outcomes = outcomes_of(term)
    for class in term.classes {
      holders = holders_of(class, term, outcomes)
      expect_nothing_overfilled(class, holders)
      for row, learner in term.learners {
        outcome = outcomes[row]
        if outcome.placement is some(got) { expect learner.choices[got.choice - 1] == got.class }
        if has_claim(learner, outcome, class) {
          expect_fairly_refused(learner, outcome.lottery_number, class, holders)
        }
      }
    }
  }
}

fn rivals_among(holders: [Holder], learner: Learner, class: Class) -> Rivals {
  tier = tier_of(learner, class)
  Rivals {
    by_priority: holders.count(holder => tier_of(holder.learner, class) < tier),
    by_lottery: holders.count(holder => tier_of(holder.learner, class) == tier),
  }
}

fn expected_miss(learner: Learner, class: Class, everyone: [Holder]) -> Miss {
  if not meets_condition(learner, class) {
    return Miss {
      class: class.name,
      only_for: class.only_for,
      priority_group: none,
      own_reserves: [],
      open_places: 0,
      released_places: 0,
      rivals: Rivals { by_priority: 0, by_lottery: 0 },
      other_reserved_places: 0,
    }
  }

  holders = everyone.filter(holder => not holder.is_keeper)
  own = class.reserves.filter(reserve => {
    learner.groups.has(reserve.group)
      and holders.any(holder => holder.place == :reserved(reserve.group))
  })

  general = holders.filter(holder => holder.place is :open | :released)
  Miss {
    class: class.name,
    priority_group: class.priority.first_where(group => learner.groups.has(group)),
    kept_places: everyone.count(holder => holder.is_keeper),
    own_reserves: own.map(reserve => {
      members = holders.filter(holder => holder.place == :reserved(reserve.group))
      rivals = rivals_among(members, learner, class)
      OwnReserve { group: reserve.group, places: members.size, rivals }
    }),
    open_places: holders.count(holder => holder.place is :open),
    released_places: holders.count(holder => holder.place is :released),
    rivals: rivals_among(general, learner, class),
    other_reserved_places: holders.count(holder => {
      holder.place is :reserved(group) and not learner.groups.has(group)
    }),
  }
}

test "each better choice has a reason, which agrees with the other learners' outcomes" {
  for term in mixed_terms(1000) + later_terms(mixed_terms(300)) {
    outcomes = outcomes_of(term)
    for row, learner in term.learners {
      expect outcomes[row].misses == preferred_choices(learner, outcomes[row]).map(name => {
        class = term.classes.first_where(class => class.name == name) else panic("it was chosen")
        expected_miss(learner, class, holders_of(class, term, outcomes))
      })
    }
  }
}

test "the order of the lists doesn't matter" {
  var rng = random.new(0)
  for term in mixed_terms(500) + later_terms(mixed_terms(150)) {
    outcomes = outcomes_of(term)
    backward = Term { ..term, classes: term.classes.reversed(), learners: term.learners.reversed() }
    expect outcomes_of(backward).reversed() == outcomes

    var shuffled = copy term
    rng.shuffle(edit shuffled.classes)
    rng.shuffle(edit shuffled.learners)
    rng.shuffle(edit shuffled.earlier)
    for edit learner in shuffled.learners { rng.shuffle(edit learner.groups) }
    expect outcomes_of(shuffled).sorted_by(outcome => outcome.lottery_number)
      == outcomes.sorted_by(outcome => outcome.lottery_number)
  }
}

fn seated(placement: Placement) -> model.Seated {
  kind: model.Kind = match placement.place {
    :open => :open
    :released => :released
    :reserved(_) => :reserved
  }

  model.Seated { class: placement.class, kind }
}

fn expect_as_modeled(term: Term) {
  outcomes = outcomes_of(term)
  drawn = List.filled_by(outcomes.size, row => row).sorted_by(row => outcomes[row].lottery_number)
  learners = drawn.map(row => term.learners[row])
  expect drawn.map(row => outcomes[row].placement.map(seated))
    == model.assign(term.classes, learners, learners.map(learner => earlier_class(term, learner)))
}

test "the outcomes match a plain model's" {
  for term in plus_conditions(List.filled_by(2000, seed => random_term(seed))) {
    expect_as_modeled(term)
  }
}

test "a later round's outcomes match the model's" {
  for term in later_terms(List.filled_by(1500, seed => random_term(seed))) {
    expect_as_modeled(term)
  }
}

test "the order of a class's reserves changes nobody's class or kind of place" {
  var rng = random.new(0)
  for term in mixed_terms(1000) + later_terms(mixed_terms(200)) {
    var shuffled = copy term
    for edit class in shuffled.classes { rng.shuffle(edit class.reserves) }
    expect outcomes_of(shuffled).map(outcome => outcome.placement.map(seated))
      == outcomes_of(term).map(outcome => outcome.placement.map(seated))
  }
}

// The model tries every seating, which is too slow for a tangled term. This goes by Hall's theorem:
// members can all be seated unless some set of reserves has fewer places than there are members who
// qualify for nothing else. A set is a mask, with a bit for each reserve.
fn first_who_fit(class: Class, queue: [Learner]) -> List<Bool> {
  var room = List.filled(1 << class.reserves.size, 0), fits = List<Bool>()
  for set, edit places in room {
    for at, reserve in class.reserves { places += reserve.places * ((set >> at) & 1) }
  }

  for learner in queue {
    var own = 0
    for at, reserve in class.reserves { own += Int(learner.groups.has(reserve.group)) << at }
    sets = List.filled_by(room.size, set => set).filter(set => set & own == own)
    can_fit = sets.all(set => room[set] > 0)
    if can_fit {
      for set in sets { room[set] -= 1 }
    }

    fits.push(can_fit)
  }

  fits
}

test "reserved places go to the strongest members who can be fitted in" {
  for term in mixed_terms(2000) {
    outcomes = outcomes_of(term)
    for class in term.classes {
      got = outcomes.map(outcome => outcome.placement?.class == class.name)
      queue = List
        .filled_by(outcomes.size, row => row)
        .filter(row => got[row] or has_claim(term.learners[row], outcomes[row], class))
        .sorted_by(row => (tier_of(term.learners[row], class), outcomes[row].lottery_number))
      expect queue.map(row => got[row] and outcomes[row].placement?.place is some(:reserved(_)))
        == first_who_fit(class, queue.map(row => term.learners[row]))
    }
  }
}

// Returns how far down their true list a learner's result is.
fn disappointment(outcome: Outcome, true_choices: [Text]) -> Int {
  placement = outcome.placement else return true_choices.size
  true_choices.find(placement.class) else true_choices.size
}

test "nobody gains by giving a false ranking, or by hiding a group" {
  firsts = List.filled_by(300, seed => random_term(seed))
  for seed, term in plus_conditions(firsts) + later_terms(firsts[..75]) {
    honest = outcomes_of(term)
    var rng = random.new(seed)
    for row, learner in term.learners {
      var altered = copy term
      altered.learners[row].choices = some_of(term.classes.map(class => class.name), edit rng)
      altered.learners[row].groups = some_of(learner.groups, edit rng)
      outcomes = outcomes_of(altered) catch :too_many_keepers(class) {
        // The false ranking brought back a class that they'd dropped, and that has since shrunk.
        expect earlier_class(term, learner) == class and not learner.choices.has(class)
        continue
      }

      expect disappointment(outcomes[row], learner.choices)
        >= disappointment(honest[row], learner.choices)
    }
  }
}

test "nobody who still lists their earlier class ends with a worse one, or none" {
  for term in later_terms(mixed_terms(500)) {
    outcomes = outcomes_of(term)
    for row, learner in term.learners {
      if earlier_class(term, learner) is some(had) and learner.choices.find(had) is some(rank) {
        expect disappointment(outcomes[row], learner.choices) <= rank
      }
    }
  }
}

test "a later round with unchanged lists changes nobody's class or number" {
  for term in mixed_terms(1000) + later_terms(mixed_terms(500)) {
    again = repeated(term)
    expect results_of(outcomes_of(again)) == again.earlier
  }
}

test "a new condition takes nobody's place, but whoever gives theirs up can't come back" {
  var term = summer_term()
  term.classes[0].only_for = ["returning"]
  expect results_of(outcomes_of(term)) == term.earlier

  term.learners[1].choices = []
  term = repeated(term)
  term.learners[1].choices = ["Art"]
  outcomes = outcomes_of(term)
  expect outcomes.map(outcome => outcome.placement?.class) == ["Yoga", none, "Art", "Art", none]
  expect outcomes[1].misses.map(miss => miss.only_for) == [["returning"]]
}

// This is what the registrar used to do by hand.
test "a condition gives the places that striking out those choices would, and no others" {
  for term in mixed_terms(1000) + later_terms(mixed_terms(200)) {
    if term.classes.all(class => class.only_for.is_empty()) { continue }
    var by_hand = copy term
    for edit class in by_hand.classes {
      for edit learner in by_hand.learners {
        if not meets_condition(learner, class) and earlier_class(term, learner) != class.name {
          learner.choices.retain(choice => choice != class.name)
        }
      }

      class.only_for = []
    }

    expected = outcomes_of(by_hand)
    for row, outcome in outcomes_of(term) {
      expect outcome.placement?.class == expected[row].placement?.class
      expect outcome.placement?.place == expected[row].placement?.place
      expect outcome.misses.filter(miss => miss.only_for.is_empty()) == expected[row].misses
    }
  }
}
