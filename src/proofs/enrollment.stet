// Why the entrants have as much room to keep their places as the learners did.
part of enrollment

// Putting the learners in lottery order doesn't change how many may keep a place in a class.
proof fn same_keepers(
  classes: [Class],
  learners: [Learner],
  earlier: [EarlierResult],
  order: [Size],
  entrants: [Entrant],
  class: Class,
  at: Int,
) {
  require classes.all_distinct(one => one.name), 0 <= at < classes.size, class == classes[at]
  require order.size == entrants.size,
    order.all_distinct(row => row),
    every row in 0..learners.size { order.has(row) }
  require every ticket, row in order {
    row < learners.size
      and entrants[ticket].stands_for(learners[row], classes)
      and entrants[ticket].earlier == promises.result_of(learners[row], earlier)
  }

  claim entrants.count(entrant => entrant.may_keep(class, at)) == learners.count(
    learner => promises.may_keep(learner, class, promises.result_of(learner, earlier))
  )

  prove every ticket, row in order {
    entrants[ticket].may_keep(class, at)
      == promises.may_keep(learners[row], class, promises.result_of(learners[row], earlier))
  }

  counting.same_count(
    order,
    learners,
    row => row,
    row => learners.get(row) is some(learner)
      and promises.may_keep(learner, class, promises.result_of(learner, earlier)),
    learner => promises.may_keep(learner, class, promises.result_of(learner, earlier)),
  )
}
