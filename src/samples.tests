// Terms for tests to share.
import random
import ./enrollment { Class, Learner, Reserve }
import ./matcher
import ./rounds { EarlierResult }

pub data Term {
  classes: List<Class>,
  learners: List<Learner>,
  seed: Text,
  earlier: List<EarlierResult> = [],
}

// Art has an open place, and one each for carers and for people out of work. The lottery's order is
// Bob, Ann, Cy, Zoë, Dee.
pub fn spring_term() -> Term {
  reserves = [Reserve { group: "carers", places: 1 }, Reserve { group: "out of work", places: 1 }]
  Term {
    classes: [
      Class { name: "Art", capacity: 3, priority: ["returning"], reserves },
      Class { name: "Yoga", capacity: 1 },
    ],
    learners: [
      Learner { name: "Ann", choices: ["Art", "Yoga"] },
      Learner { name: "Bob", choices: ["Art", "Yoga"] },
      Learner { name: "Cy", groups: ["out of work"], choices: ["Yoga", "Art"] },
      Learner { name: "Dee", groups: ["returning"], choices: ["Art"] },
      Learner { name: "Zoë", groups: ["out of work"], choices: ["Art"] },
    ],
    seed: "spring",
  }
}

// The round after the spring one, with the same lists.
pub fn summer_term() -> Term {
  earlier = [
    EarlierResult { learner: "Ann", lottery_number: 2, class: "Yoga" },
    EarlierResult { learner: "Bob", lottery_number: 1, class: "Art" },
    EarlierResult { learner: "Cy", lottery_number: 3, class: "Art" },
    EarlierResult { learner: "Dee", lottery_number: 5, class: "Art" },
    EarlierResult { learner: "Zoë", lottery_number: 4 },
  ]
  Term { ..spring_term(), seed: "summer", earlier }
}

// Returns a small, crowded term. It has few groups, so ties and overlapping reserves are common.
pub fn random_term(seed: Int) -> Term {
  var rng = random.new(seed)
  groups: List<Text> = ["a", "b", "c", "d"]
  class_names = List.filled_by(1 + rng.below(3), at => "class {at}")

  var classes = List<Class>()
  for name in class_names {
    var reserves = List<Reserve>()
    for group in some_of(groups, edit rng) {
      reserves.push(Reserve { group, places: rng.below(3) })
    }

    capacity = reserves.sum(reserve => reserve.places) + rng.below(3)
    classes.push(Class { name, capacity, priority: some_of(groups, edit rng), reserves })
  }

  var learners = List<Learner>()
  for at in 0..rng.below(20) {
    learners.push(Learner {
      name: "learner {at}",
      groups: some_of(groups[..3], edit rng),
      choices: some_of(class_names, edit rng),
    })
  }

  Term { classes, learners, seed: "{seed}" }
}

// Returns a larger term, with up to eight reserves in a class and five places in each. Most
// learners are in two neighboring groups, so letting one in can take a long chain of moves between
// reserves.
fn tangled_term(seed: Int) -> Term {
  var rng = random.new(seed)
  groups = List.filled_by(4 + rng.below(5), at => "group {at}")
  class_names = List.filled_by(1 + rng.below(2), at => "class {at}")
  most_places = 1 + rng.below(5)

  var classes = List<Class>()
  for name in class_names {
    var reserves = List<Reserve>()
    for group in groups {
      reserves.push(Reserve { group, places: 1 + rng.below(most_places) })
    }

    rng.shuffle(edit reserves)
    capacity = reserves.sum(reserve => reserve.places) + rng.below(3)
    classes.push(Class { name, capacity, priority: some_of(groups, edit rng), reserves })
  }

  var learners = List<Learner>()
  for at in 0..classes.sum(class => class.capacity) * 3 / 2 {
    // The first groups are the most crowded, so the last ones often have places to release.
    first = min(rng.below(groups.size), rng.below(groups.size))
    var own = copy groups[first..].first_items([0, 1, 2, 2, 2, 2][rng.below(6)])
    if rng.below(10) == 0 { own.push(groups[rng.below(groups.size)]) }
    var choices = copy class_names
    rng.shuffle(edit choices)
    learners.push(Learner { name: "learner {at}", groups: own, choices })
  }

  Term { classes, learners, seed: "{seed}" }
}

// Returns `count` small terms and a tenth as many tangled ones, and then some with conditions.
pub fn mixed_terms(count: Size) -> List<Term> {
  plus_conditions(
    List.filled_by(count, seed => random_term(seed))
      + List.filled_by(count / 10, seed => tangled_term(seed))
  )
}

// Returns these terms, and then about a quarter of them again, with new conditions on their
// classes. In a later round, some of those who had a place won't meet its condition.
pub fn plus_conditions(terms: [Term]) -> List<Term> {
  var rng = random.new(1), all = copy terms
  for term in terms {
    if rng.below(4) > 0 { continue }
    groups = Set.of(term.learners.flat_map(learner => learner.groups)).keys() + ["nobody's"]
    var limited = copy term
    for edit class in limited.classes { class.only_for = some_of(groups, edit rng).first_items(3) }
    all.push(limited)
  }

  all
}

// Returns the round after this one, with the same lists and another seed.
pub fn repeated(term: Term) -> Term {
  outcomes = matcher.assign(term.classes, term.learners, term.seed, term.earlier)
  Term { ..term, seed: "after {term.seed}", earlier: matcher.results_of(outcomes) }
}

// Returns the round after this one. Learners withdraw, change their choices or groups, and apply
// late, while classes change their size, priorities and reserves.
fn changed(term: Term, edit rng: random.Rng) -> Term {
  var next = repeated(term)
  class_names = term.classes.map(class => class.name)
  groups = Set.of(term.learners.flat_map(learner => learner.groups)).keys()
  for edit learner in next.learners {
    match rng.below(10) {
      0 => learner.choices = []
      1 => learner.choices = some_of(class_names, edit rng)
      2 => rng.shuffle(edit learner.choices)
      3 => learner.groups = some_of(groups, edit rng).first_items(2)
      else => {}
    }
  }

  for _ in 0..rng.below(8) {
    next.learners.push(Learner {
      name: "learner {next.learners.size}",
      groups: some_of(groups, edit rng).first_items(2),
      choices: some_of(class_names, edit rng),
    })
  }

  for edit class in next.classes {
    if rng.below(2) == 0 { continue }
    class.priority = some_of(groups, edit rng)
    for edit reserve in class.reserves {
      reserve.places = max(0, reserve.places + rng.below(3) - 1)
    }

    var keepers = 0
    for row, past in next.earlier {
      keepers += Int(past.class == class.name and next.learners[row].choices.has(class.name))
    }

    class.capacity = max(keepers, class.reserves.sum(reserve => reserve.places)) + rng.below(3)
  }

  next
}

// Returns a second and a third round for each of these first ones, and some whose conditions have
// just changed.
pub fn later_terms(firsts: [Term]) -> List<Term> {
  var rng = random.new(0), terms = List<Term>()
  for first in firsts {
    second = changed(first, edit rng)
    terms += [second, changed(second, edit rng)]
  }

  plus_conditions(terms)
}

// Returns some of the names, in a random order.
pub fn some_of(names: [Text], edit rng: random.Rng) -> List<Text> {
  var chosen = copy names
  rng.shuffle(edit chosen)
  chosen.truncate(rng.below(names.size + 1))
  chosen
}
