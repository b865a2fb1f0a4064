// Lemmas about counting, which have nothing to do with classes.

// `at` says where each item of `part` is in `whole`. Nothing else in `whole` passes the test.
pub proof fn same_count<T: Exact, U: Exact>(
  part: [T],
  whole: [U],
  at: fn(T) -> Int,
  in_part: fn(T) -> Bool,
  in_whole: fn(U) -> Bool,
) {
  require part.all_distinct(at)
  require every item in part {
    0 <= at(item) < whole.size and in_part(item) == in_whole(whole[at(item)])
  }

  require every i, other in whole {
    if in_whole(other) {
      any item in part { at(item) == i }
    }
  }

  claim part.count(in_part) == whole.count(in_whole)

  count_of_prefix(part, whole, at, in_part, in_whole, whole.size)
}

proof fn count_of_prefix<T: Exact, U: Exact>(
  part: [T],
  whole: [U],
  at: fn(T) -> Int,
  in_part: fn(T) -> Bool,
  in_whole: fn(U) -> Bool,
  end: Int,
) {
  require part.all_distinct(at), 0 <= end <= whole.size
  require every item in part {
    0 <= at(item) < whole.size and in_part(item) == in_whole(whole[at(item)])
  }

  require every i, other in whole {
    if in_whole(other) {
      any item in part { at(item) == i }
    }
  }

  decreases end
  claim part.count(item => in_part(item) and at(item) < end) == whole[..end].count(in_whole)

  if end > 0 { count_of_prefix(part, whole, at, in_part, in_whole, end - 1) }
}

// If no chosen value is commoner in `after`, then nor are they all together.
pub proof fn no_more_chosen<T: Exact>(before: [T], after: [T], is_chosen: fn(T) -> Bool) {
  require every value in after {
    if is_chosen(value) { after.count_of(value) <= before.count_of(value) }
  }

  claim after.count(is_chosen) <= before.count(is_chosen)

  values = after.filter(is_chosen)
  no_more_among(before, after, values)
}

proof fn no_more_among<T: Exact>(before: [T], after: [T], values: [T]) {
  require every value in values { after.count_of(value) <= before.count_of(value) }
  decreases values.size
  claim after.count(item => is_among(item, values)) <= before.count(item => is_among(item, values))

  if values.size > 0 {
    no_more_among(before, after, values[1..])
    one_more_value(before, values)
  }
}

proof fn one_more_value<T: Exact>(items: [T], values: [T]) {
  require values.size > 0
  claim items.count(item => is_among(item, values))
    == items.count(item => is_among(item, values[1..]))
      + if is_among(values[0], values[1..]) { 0 } else { items.count_of(values[0]) }
}

spec fn is_among<T: Exact>(item: T, values: [T]) -> Bool {
  any value in values { identical(value, item) }
}

// If no chosen value is commoner in `after`, and every position that had one still does, there's no
// room for another.
pub proof fn no_newcomers<T: Exact>(before: [T], after: [T], is_chosen: fn(T) -> Bool) {
  require after.size == before.size
  require every value in after {
    if is_chosen(value) { after.count_of(value) <= before.count_of(value) }
  }

  require every at, value in before {
    if is_chosen(value) { is_chosen(after[at]) }
  }

  claim every at, value in after {
    if is_chosen(value) { is_chosen(before[at]) }
  } by {
    no_more_chosen(before, after, is_chosen)
    prove before[..at].count(is_chosen) <= after[..at].count(is_chosen)
    prove before[at + 1..].count(is_chosen) <= after[at + 1..].count(is_chosen)
  }
}

// A list that has each number below `end` just once, and no others, is that long.
pub proof fn lists_each_once(numbers: [Size], end: Size) {
  require numbers.all_distinct(number => number), every number in numbers { number < end }
  require every number in 0..end { numbers.has(number) }
  claim numbers.size == end

  pigeonhole_in_range(numbers, number => Int(number), 0, end)
  pigeonhole(range_list(0, end), number => number, numbers.map(number => Int(number)))
}

// Each of these positions has an item that passes the test.
pub proof fn counts_each<T: Exact>(positions: [Size], items: [T], passes: fn(T) -> Bool) {
  require positions.all_distinct(at => at)
  require every at in positions { at < items.size and passes(items[at]) }
  claim positions.size <= items.count(passes)

  prove every end in 0..=items.size {
    positions.count(at => at < end) <= items[..end].count(passes)
  }
}

// If no position gains a chosen value, and there are no fewer of them, no position loses one.
pub proof fn no_leavers<T: Exact>(before: [T], after: [T], is_chosen: fn(T) -> Bool) {
  require after.size == before.size, before.count(is_chosen) <= after.count(is_chosen)
  require every at, value in after {
    if is_chosen(value) { is_chosen(before[at]) }
  }

  claim every at, value in before {
    if is_chosen(value) { is_chosen(after[at]) }
  }
}

// If no chosen value is commoner in `after`, and together they're no rarer, then none is rarer.
pub proof fn none_is_rarer<T: Exact>(before: [T], after: [T], is_chosen: fn(T) -> Bool, one: T) {
  require every value in after {
    if is_chosen(value) { after.count_of(value) <= before.count_of(value) }
  }

  require before.count(is_chosen) <= after.count(is_chosen), is_chosen(one)
  claim before.count_of(one) <= after.count_of(one)

  no_more_chosen(before, after, value => is_chosen(value) and not identical(value, one))
  prove before.count(is_chosen)
    == before.count(value => is_chosen(value) and not identical(value, one)) + before.count_of(one)
}
