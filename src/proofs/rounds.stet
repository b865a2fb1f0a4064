// Why the earlier numbers fill the start of the lottery, with no gaps.
part of rounds

// Each number from 1 to `taken` is in just one of the results, which have no others.
pub spec fn hold_first_numbers(results: [EarlierResult?], taken: Int) -> Bool {
  (every number in 1..=taken {
    any found in results { number_in(found) == number }
  })
    and every row, found in results {
      if found is some(past) {
        1 <= past.lottery_number <= taken and every other, second in results {
          if number_in(second) == past.lottery_number { other == row }
        }
      }
    }
}

spec fn number_in(found: EarlierResult?) -> Int {
  if found is some(past) { past.lottery_number } else { 0 }
}

pub proof fn results_hold_first_numbers(
  earlier: [EarlierResult],
  classes: [Class],
  learners: [Learner],
  results: [EarlierResult?],
) {
  require promises.are_results_of(earlier, classes, learners),
    learners.all_distinct(learner => learner.name)
  require results.size == learners.size,
    every row, learner in learners { results[row] == promises.result_of(learner, earlier) }
  claim hold_first_numbers(results, earlier.size)

  pigeonhole_in_range(earlier, past => past.lottery_number, 1, earlier.size + 1)
}
