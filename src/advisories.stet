// Finds what the registrar should be warned of. Nothing here refuses a list or changes an outcome.
import unicode
import ./enrollment { Class, Learner }
import ./matcher { Outcome }
import ./promises

// Groups that only one side names, or that differ only in case. That's allowed, but it's also how a
// misspelled group looks, and that would silently cost its members their claim.
pub data StrayGroups {
  without_members: List<Text>,
  without_classes: List<Text>,
  differing_in_case: List<List<Text>> = [],  // Each has two or more spellings, by code point.
}

pub fn stray_groups(classes: [Class], learners: [Learner]) -> StrayGroups {
  var wanted = Set<Text>(), held = Set<Text>()
  for class in classes {
    wanted.extend(class.priority)
    for reserve in class.reserves { _ = wanted.add(reserve.group) }
    wanted.extend(class.only_for)
  }

  for learner in learners { held.extend(learner.groups) }

  spellings = wanted.union(held).keys().sorted().group_by(group => without_case(group))
  StrayGroups {
    without_members: wanted.difference(held).keys(),
    without_classes: held.difference(wanted).keys(),
    differing_in_case: spellings.values().filter(alike => alike.size > 1),
  }
}

// Turkish pairs ı with I and i with İ, which Unicode's folding leaves out. So all four count as
// one.
fn without_case(group: Str) -> Text {
  unicode.fold_full(group).replace("ı", "i").replace("i\u{307}", "i")
}

// A learner who has a place in a class whose condition they don't meet.
pub data UnmetCondition { learner: Text, class: Text }

pub fn unmet_conditions(
  classes: [Class],
  learners: [Learner],
  outcomes: [Outcome],
) -> List<UnmetCondition> {
  require outcomes.size == learners.size
  require every row, outcome in outcomes { outcome.learner == learners[row].name }
  claim if classes.all_distinct(class => class.name) {
    promises.names_unmet_conditions(result, classes, learners, outcomes)
  }

  positions = Map.of(List.filled_by(classes.size, at => at), at => (classes[at].name, at))
  var found = List<UnmetCondition>()
  for row, outcome in outcomes {
    got = outcome.placement else continue
    at = positions.get(got.class) else panic("the outcomes are for these classes")
    if not classes[at].is_for(learners[row].groups) {
      found.push(UnmetCondition { learner: outcome.learner, class: got.class })
    }
  }

  found
}
