// What a later round takes over from the one before it: each learner's lottery number and class.
import ./enrollment { Class, Learner, Problem }
import ./lottery
import ./promises { lottery_hash }
import ./proofs/counting

part proofs/rounds

// What one learner was told in the last round.
pub data EarlierResult { learner: Text, lottery_number: Int, class: Text? = none }

// Returns each learner's earlier result, or none for a late applicant. The classes and the learners
// must have passed their own checks.
pub fn find_results(
  earlier: [EarlierResult],
  classes: [Class],
  learners: [Learner],
) -> List<EarlierResult?> {
  claim succeeds == promises.are_results_of(earlier, classes, learners)
  claim if succeeds {
    result.size == learners.size
      and every row, learner in learners { result[row] == promises.result_of(learner, earlier) }
  }

  class_names = Set.of(classes.map(class => class.name))
  names = Set.of(learners.map(learner => learner.name))
  var positions = Map<Text, Size>()
  for at, past in earlier {
    invariant every name, found in positions { found < at and earlier[found].learner == name }
    invariant every done in 0..at {
      positions.get(earlier[done].learner) == done
        and names.has(earlier[done].learner)
        and if earlier[done].class is some(class) { class_names.has(class) }
    }

    if not names.has(past.learner) { fail Problem.unknown_earlier_learner(past.learner) }
    if positions.has(past.learner) { fail Problem.repeated_earlier_learner(past.learner) }
    if past.class is some(class) and not class_names.has(class) {
      fail Problem.unknown_earlier_class(class)
    }

    positions[past.learner] = at
  }

  check_numbers(earlier)
  learners.map(learner => positions.get(learner.name).map(at => earlier[at]))
}

fn check_numbers(earlier: [EarlierResult]) {
  claim succeeds == promises.are_numbered(earlier)

  var owners = Map<Int, Size>()
  for at, past in earlier {
    invariant every number, found in owners {
      found < at and earlier[found].lottery_number == number
    }

    invariant every done in 0..at {
      1 <= earlier[done].lottery_number <= earlier.size
        and owners.get(earlier[done].lottery_number) == done
    }

    if not (1 <= past.lottery_number <= earlier.size) {
      fail Problem.number_out_of_range(past.learner, earlier.size)
    }

    if owners.get(past.lottery_number) is some(other) {
      fail Problem.shared_number(earlier[other].learner, past.learner)
    }

    owners[past.lottery_number] = at
  }
}

// Refuses a class that couldn't hold all who may keep a place in it. `results` has one for each
// learner.
pub fn check_room(
  classes: [Class],
  learners: [Learner],
  results: [EarlierResult?],
  earlier: ProofOnly<List<EarlierResult>>,
) {
  proved require results.size == learners.size
    and every row, learner in learners { results[row] == promises.result_of(learner, earlier) }
  claim succeeds == every class in classes {
    learners.count(
      learner => promises.may_keep(learner, class, promises.result_of(learner, earlier))
    ) <= class.capacity
  }

  var keepers = Map<Text, Int>()
  for row, found in results {
    invariant every class in classes {
      (keepers.get(class.name) else 0) == learners[..row].count(
        learner => promises.may_keep(learner, class, promises.result_of(learner, earlier))
      )
    }

    if found is some(past) and past.class is some(class) and learners[row].choices.has(class) {
      keepers.increment(class)
    }
  }

  for class in classes {
    if (keepers.get(class.name) else 0) > class.capacity {
      fail Problem.too_many_keepers(class.name)
    }
  }
}

// Returns the positions of `names` in lottery order. Those who have a result keep its number, and
// the late applicants are drawn for the numbers after the first `taken`.
pub fn lottery_order(
  names: [Text],
  results: [EarlierResult?],
  taken: Size,
  seed: Str,
) -> List<Size> {
  proved require results.size == names.size and hold_first_numbers(results, taken)
  claim result.size == names.size and result.all_distinct(row => row)
  claim every row in result { row < names.size }
  claim every row in 0..names.size { result.has(row) }
  claim every ticket, row in result {
    if results[row] is some(past) { past.lottery_number == ticket + 1 } else { ticket >= taken }
  }

  claim every later in taken..result.size {
    every sooner in taken..later {
      lottery_hash(seed, names[result[sooner]]) <= lottery_hash(seed, names[result[later]])
    }
  }

  var order = List.filled(taken, Size(0))
  for row, found in results {
    invariant every done in 0..row {
      if results[done] is some(past) { order[past.lottery_number - 1] == done }
    }

    if found is some(past) { order[past.lottery_number - 1] = row }
  }

  prove every ticket, row in order { row < names.size and number_in(results[row]) == ticket + 1 }
  late = lottery.draw(names, seed).filter(row => results[row] is none)
  prove late.all_distinct(row => row)
  proof counting.lists_each_once(order + late, names.size)
  order + late
}
