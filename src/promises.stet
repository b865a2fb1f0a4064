// What `matcher.assign` promises the registrar. These rules read only the lists that it's given and
// the outcomes that it returns, and share none of its code.
import ./enrollment { Class, Learner }

// The lists have none of the mistakes that NOTES.md says are refused.
pub spec fn are_valid(classes: [Class], learners: [Learner]) -> Bool {
  classes.all_distinct(class => class.name)
    and learners.all_distinct(learner => learner.name)
    and (every class in classes { is_valid_class(class) })
    and every learner in learners { is_valid_learner(learner, classes) }
}

pub spec fn is_valid_class(class: Class) -> Bool {
  not class.name.is_blank()
    and class.priority.all_distinct(group => group)
    and class.reserves.all_distinct(reserve => reserve.group)
    and class.reserves.sum(reserve => reserve.places) <= class.capacity
}

pub spec fn is_valid_learner(learner: Learner, classes: [Class]) -> Bool {
  not learner.name.is_blank()
    and learner.choices.all_distinct(choice => choice)
    and every choice in learner.choices {
      any class in classes { class.name == choice }
    }
}
