// What `matcher.assign` promises the registrar. These rules read only the lists that it's given and
// the outcomes that it returns, and share none of its code.
import sha256
import ./enrollment { Class, Learner }
import ./matcher { Outcome }

// The lists have none of the mistakes that NOTES.md says are refused.
pub spec fn are_valid(classes: [Class], learners: [Learner]) -> Bool {
  classes.all_distinct(class => class.name)
    and learners.all_distinct(learner => learner.name)
    and (every class in classes { is_valid_class(class) })
    and every learner in learners { is_valid_learner(learner, classes) }
}

pub spec fn is_valid_class(class: Class) -> Bool {
  not class.name.is_blank()
    and class.priority.all_distinct(group => group)
    and class.reserves.all_distinct(reserve => reserve.group)
    and class.reserves.sum(reserve => reserve.places) <= class.capacity
}

pub spec fn is_valid_learner(learner: Learner, classes: [Class]) -> Bool {
  not learner.name.is_blank()
    and learner.choices.all_distinct(choice => choice)
    and every choice in learner.choices {
      any class in classes { class.name == choice }
    }
}

// The learners are numbered from 1, with no repeats, in the order of their hashes.
pub spec fn follows_lottery(learners: [Learner], seed: Str, outcomes: [Outcome]) -> Bool {
  outcomes.size == learners.size
    and outcomes.all_distinct(outcome => outcome.lottery_number)
    and (every outcome in outcomes { 1 <= outcome.lottery_number <= learners.size })
    and every one, first in outcomes {
      every other, second in outcomes {
        if first.lottery_number < second.lottery_number {
          lottery_hash(seed, learners[one].name) <= lottery_hash(seed, learners[other].name)
        }
      }
    }
}

pub spec fn lottery_hash(seed: Str, name: Str) -> [u8; 32] {
  sha256.sha256_of(seed.bytes + [':'] + name.bytes)
}
