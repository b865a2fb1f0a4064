// What a later round takes over from the one before it: each learner's lottery number and class.
import ./enrollment { Class, Learner, Problem }
import ./lottery

// What one learner was told in the last round.
pub data EarlierResult { learner: Text, lottery_number: Int, class: Text? = none }

// Returns each learner's earlier result, or none for a late applicant. The classes and the learners
// must have passed their own checks.
pub fn find_results(
  earlier: [EarlierResult],
  classes: [Class],
  learners: [Learner],
) -> List<EarlierResult?> {
  class_names = Set.of(classes.map(class => class.name))
  names = Set.of(learners.map(learner => learner.name))
  var positions = Map<Text, Size>()
  for at, past in earlier {
    if not names.has(past.learner) { fail Problem.unknown_earlier_learner(past.learner) }
    if positions.has(past.learner) { fail Problem.repeated_earlier_learner(past.learner) }
    if past.class is some(class) and not class_names.has(class) {
      fail Problem.unknown_earlier_class(class)
    }

    positions[past.learner] = at
  }

  check_numbers(earlier)
  learners.map(learner => positions.get(learner.name).map(at => earlier[at]))
}

fn check_numbers(earlier: [EarlierResult]) {
  var owners = Map<Int, Size>()
  for at, past in earlier {
    if not (1 <= past.lottery_number <= earlier.size) {
      fail Problem.number_out_of_range(past.learner, earlier.size)
    }

    if owners.get(past.lottery_number) is some(other) {
      fail Problem.shared_number(earlier[other].learner, past.learner)
    }

    owners[past.lottery_number] = at
  }
}

// Refuses a class that couldn't hold all who may keep a place in it. `results` has one for each
// learner.
pub fn check_room(classes: [Class], learners: [Learner], results: [EarlierResult?]) {
  var keepers = Map<Text, Int>()
  for row, found in results {
    if found is some(past) and past.class is some(class) and learners[row].choices.has(class) {
      keepers.increment(class)
    }
  }

  for class in classes {
    if (keepers.get(class.name) else 0) > class.capacity {
      fail Problem.too_many_keepers(class.name)
    }
  }
}

// Returns the positions of `names` in lottery order. Those who have a result keep its number, and
// the late applicants are drawn for the numbers after the first `taken`.
pub fn lottery_order(
  names: [Text],
  results: [EarlierResult?],
  taken: Size,
  seed: Str,
) -> List<Size> {
  var order = List.filled(taken, Size(0))
  for row, found in results {
    if found is some(past) { order[past.lottery_number - 1] = row }
  }

  order + lottery.draw(names, seed).filter(row => results[row] is none)
}
