// Shares out the places in evening classes, and explains each learner's result.
pub module

import ./src/advisories
import ./src/enrollment
import ./src/explanation
import ./src/matcher
import ./src/promises
import ./src/reasons
import ./src/rounds

pub type Class = enrollment.Class
pub type Reserve = enrollment.Reserve
pub type Learner = enrollment.Learner
pub type EarlierResult = rounds.EarlierResult
pub type Problem = enrollment.Problem

pub type Outcome = matcher.Outcome
pub type Placement = matcher.Placement
pub type Place = matcher.Place
pub type Miss = reasons.Miss
pub type OwnReserve = reasons.OwnReserve
pub type Rivals = reasons.Rivals

pub type StrayGroups = advisories.StrayGroups
pub type UnmetCondition = advisories.UnmetCondition

// Returns an outcome for each learner, in the order given. `seed` decides the lottery.
pub fn assign(classes: [Class], learners: [Learner], seed: Str) -> List<Outcome> fails Problem {
  claim succeeds == promises.are_valid(classes, learners)
  claim never panics
  claim terminates
  claim if succeeds {
    every outcome in result { outcome.earlier is none }
  }

  claim if succeeds { promises.follows_lottery(learners, seed, result) }
  claim if succeeds {
    every row, outcome in result { promises.follows_choices(learners[row], outcome) }
  }

  claim if succeeds {
    every class in classes { promises.all_hold_in(class, learners, result) }
  }

  matcher.assign(classes, learners, seed)
}

// Runs a later round, in which nobody loses the place that they were given. `earlier` is what
// everyone was told in the last round, and a learner who isn't in it is a late applicant. `seed`
// decides only the late applicants' lottery numbers.
pub fn assign_after(
  earlier: [EarlierResult],
  classes: [Class],
  learners: [Learner],
  seed: Str,
) -> List<Outcome> fails Problem {
  claim succeeds
    == (promises.are_valid(classes, learners) and promises.can_follow(earlier, classes, learners))
  claim never panics
  claim terminates
  claim if succeeds { promises.leaves_nobody_worse_off(earlier, learners, result) }
  claim if succeeds { promises.recalls(earlier, learners, result) }
  claim if succeeds { promises.follows_lottery(learners, seed, result) }
  claim if succeeds {
    every row, outcome in result { promises.follows_choices(learners[row], outcome) }
  }

  claim if succeeds {
    every class in classes { promises.all_hold_in(class, learners, result) }
  }

  matcher.assign(classes, learners, seed, earlier)
}

// Returns what `assign_after` needs to know of a round's outcomes.
pub fn results_of(outcomes: [Outcome]) -> List<EarlierResult> { matcher.results_of(outcomes) }

// Puts an outcome into a few lines for the learner to read, each of which ends with a line break.
pub fn explain(outcome: Outcome) -> Text { explanation.explain(outcome) }

// Lists the learners who keep a place without meeting its class's condition, in the order given.
// That's allowed, so show them to the registrar. `outcomes` is what a round returned for these
// lists.
pub fn unmet_conditions(
  classes: [Class],
  learners: [Learner],
  outcomes: [Outcome],
) -> List<UnmetCondition> {
  claim if classes.all_distinct(class => class.name) {
    promises.names_unmet_conditions(result, classes, learners, outcomes)
  }

  advisories.unmet_conditions(classes, learners, outcomes)
}

// Finds the groups that only the classes name, or only the learners, and those that differ only in
// case. `assign` allows them all, so show them to the registrar: a misspelled group would silently
// cost its members their claim.
pub fn stray_groups(classes: [Class], learners: [Learner]) -> StrayGroups {
  advisories.stray_groups(classes, learners)
}
