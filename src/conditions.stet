// Finds the learners who have a place in a class whose condition they don't meet.
import ./enrollment { Class, Learner }
import ./matcher { Outcome }
import ./promises

pub data UnmetCondition { learner: Text, class: Text }

pub fn unmet(classes: [Class], learners: [Learner], outcomes: [Outcome]) -> List<UnmetCondition> {
  require outcomes.size == learners.size
  require every row, outcome in outcomes { outcome.learner == learners[row].name }
  claim if classes.all_distinct(class => class.name) {
    promises.names_unmet_conditions(result, classes, learners, outcomes)
  }

  positions = Map.of(List.filled_by(classes.size, at => at), at => (classes[at].name, at))
  var found = List<UnmetCondition>()
  for row, outcome in outcomes {
    got = outcome.placement else continue
    at = positions.get(got.class) else panic("the outcomes are for these classes")
    if not classes[at].is_for(learners[row].groups) {
      found.push(UnmetCondition { learner: outcome.learner, class: got.class })
    }
  }

  found
}
