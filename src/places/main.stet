// The `places` command, which runs the matcher on CSV files.
import cli
import io
import places { Class, EarlierResult, Learner, Outcome, StrayGroups, explain, stray_groups }
import system
import unicode
import ./lists
import ./results

// Shares out the places in evening classes.
type Command =
  | assign(Inputs)          // print each learner's class, as CSV
  | explain(ExplainInputs)  // say why each learner got their result

data Inputs {
  classes: cli.File,   // CSV with the columns class, capacity, priority, reserved and [only for]
  learners: cli.File,  // CSV with the columns learner, groups and choices
  seed: Seed,          // any text, which decides the lottery
  after: cli.File?,    // what assign printed in the last round, to run a later one
}

data ExplainInputs {
  inputs: Inputs,
  learner: Text?,  // explain only this learner's result
}

// An empty seed is usually a shell variable that wasn't set.
type Seed = Text where not it.is_empty(), "can't be empty"

Command is cli.Cli

Inputs is cli.Cli {
  classes as "CLASSES", learners as "LEARNERS", seed as "--seed TEXT", after as "--after RESULTS"
}

ExplainInputs is cli.Cli { learner as "--learner NAME" }

// The ways that a run can fail. Each one holds the message for the user.
type Failure = invalid(Text) | read_failed(Text) | write_failed(Text)

fn read_text(file: cli.File) -> Text {
  io.read_text(file.path()) catch e { fail Failure.read_failed("{e}") }
}

data Assignment { classes: List<Class>, learners: List<Learner>, outcomes: List<Outcome> }

fn assignment_for(inputs: Inputs) -> Assignment {
  class_sheet = read_text(inputs.classes)
  learner_sheet = read_text(inputs.learners)
  lists.ClassSheet { classes, suspect_headings } = lists.read_classes(class_sheet) catch e {
    fail Failure.invalid("{inputs.classes}: {e}")
  }

  learners = lists.read_learners(learner_sheet) catch e {
    fail Failure.invalid("{inputs.learners}: {e}")
  }

  var earlier = List<EarlierResult>()
  if inputs.after is some(file) {
    result_sheet = read_text(file)
    earlier = results.read_results(result_sheet, classes, learners) catch e {
      fail Failure.invalid("{file}: {e}")
    }
  }

  // A first round is one that comes after no results.
  outcomes = places.assign_after(earlier, classes, learners, inputs.seed) catch problem {
    fail Failure.invalid("{problem}")
  }

  for heading in suspect_headings {
    warn("there's no column \"only for\", and the column \"{heading}\" is ignored")
  }

  warn_about(stray_groups(classes, learners))
  Assignment { classes, learners, outcomes }
}

fn warn_about(strays: StrayGroups) {
  for group in strays.without_members { warn("no learner is in the group \"{group}\"") }
  for group in strays.without_classes { warn("no class names the group \"{group}\"") }
  for spellings in strays.differing_in_case {
    groups = spellings.map(group => "\"{group}\"").join(" and ")
    warn("the groups {groups} differ only in case")
  }
}

// Only `assign` does this, since what `explain` prints goes to other learners.
fn warn_about_keepers(assignment: Assignment) {
  Assignment { classes, learners, outcomes } = assignment
  for kept in places.unmet_conditions(classes, learners, outcomes) {
    warn("\"{kept.learner}\" keeps a place in \"{kept.class}\", but doesn't meet its condition")
  }
}

fn warn(message: Str) { Log.line("places: warning: {system.unquoted_line(message)}") }

fn explanations(outcomes: [Outcome], learner: Text?) -> Text {
  typed = learner else return outcomes.map(explain).join("\n")
  name = unicode.trim(typed)
  found = outcomes.first_where(outcome => outcome.learner == name)
    else fail Failure.invalid("there's no learner named \"{name}\"")
  explain(found)
}

fn run(command: Command) {
  output = match command {
    :assign(inputs) => {
      assignment = assignment_for(inputs)
      warn_about_keepers(assignment)
      results.write_outcomes(assignment.outcomes, is_later_round: inputs.after is not none)
    }
    :explain(request) => explanations(assignment_for(request.inputs).outcomes, request.learner)
  }

  io.with_stdout(printer => printer(output)) catch e {
    fail Failure.write_failed("the output is incomplete: {e}")
  }
}

// Prints the message on standard error, with any control characters escaped, and returns the code.
fn report_error(exit_code: u8, message: Str) -> u8 {
  io.report(exit_code, "places: {system.unquoted_line(message)}")
}

fn main() -> u8 {
  command = cli.read<Command>("places") catch e { return cli.report(e) }
  run(command) catch failure {
    return match failure {
      :invalid(message) => report_error(1, message)
      :read_failed(message) => report_error(2, message)
      :write_failed(message) => report_error(3, message)
    }
  }

  0
}
