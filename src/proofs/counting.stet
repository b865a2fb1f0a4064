// Lemmas about counting, which have nothing to do with classes.

// `at` says where each item of `part` is in `whole`. Nothing else in `whole` passes the test.
pub proof fn same_count<T: Exact, U: Exact>(
  part: [T],
  whole: [U],
  at: fn(T) -> Int,
  in_part: fn(T) -> Bool,
  in_whole: fn(U) -> Bool,
) {
  require part.all_distinct(at)
  require every item in part {
    0 <= at(item) < whole.size and in_part(item) == in_whole(whole[at(item)])
  }

  require every i, other in whole {
    if in_whole(other) {
      any item in part { at(item) == i }
    }
  }

  claim part.count(in_part) == whole.count(in_whole)

  count_of_prefix(part, whole, at, in_part, in_whole, whole.size)
}

proof fn count_of_prefix<T: Exact, U: Exact>(
  part: [T],
  whole: [U],
  at: fn(T) -> Int,
  in_part: fn(T) -> Bool,
  in_whole: fn(U) -> Bool,
  end: Int,
) {
  require part.all_distinct(at), 0 <= end <= whole.size
  require every item in part {
    0 <= at(item) < whole.size and in_part(item) == in_whole(whole[at(item)])
  }

  require every i, other in whole {
    if in_whole(other) {
      any item in part { at(item) == i }
    }
  }

  decreases end
  claim part.count(item => in_part(item) and at(item) < end) == whole[..end].count(in_whole)

  if end > 0 {
    count_of_prefix(part, whole, at, in_part, in_whole, end - 1)
    if part.find_where(item => at(item) == end - 1) is some(found) {
      count_differs_at(
        part,
        found,
        item => in_part(item) and at(item) < end,
        item => in_part(item) and at(item) < end - 1,
      )
    } else {
      count_same(
        part,
        item => in_part(item) and at(item) < end,
        item => in_part(item) and at(item) < end - 1,
      )
    }
  }
}

// The wide test passes all that the narrow one does, and the item at `at` too.
pub proof fn fewer<T: Exact>(items: [T], at: Int, narrow: fn(T) -> Bool, wide: fn(T) -> Bool) {
  require every item in items {
    if narrow(item) { wide(item) }
  }

  require 0 <= at < items.size, wide(items[at]), not narrow(items[at])
  claim items.count(narrow) < items.count(wide)
}
