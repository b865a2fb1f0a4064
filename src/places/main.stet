// The `places` command, which runs the matcher on CSV files.
import cli
import io
import places { Class, EarlierResult, Learner, Outcome, explain }
import system
import unicode
import ./lists
import ./results
import ./warnings

// Shares out the places in evening classes.
type Command =
  | assign(Inputs)          // print each learner's class, as CSV
  | explain(ExplainInputs)  // say why each learner got their result

data Inputs {
  classes: cli.File,   // CSV with the columns class, capacity, priority, reserved and [only for]
  learners: cli.File,  // CSV with the columns learner, groups and choices
  seed: Seed,          // any text, which decides the lottery
  after: cli.File?,    // what assign printed in the last round, to run a later one
}

data ExplainInputs {
  inputs: Inputs,
  learner: Text?,  // explain only this learner's result
}

// An empty seed is usually a shell variable that wasn't set.
type Seed = Text where not it.is_empty(), "can't be empty"

Command is cli.Cli

Inputs is cli.Cli {
  classes as "CLASSES", learners as "LEARNERS", seed as "--seed TEXT", after as "--after RESULTS"
}

ExplainInputs is cli.Cli { learner as "--learner NAME" }

// The ways that a run can fail. Each one holds the message for the user.
type Failure = invalid(Text) | read_failed(Text) | write_failed(Text)

fn read_text(file: cli.File) -> Text {
  io.read_text(file.path()) catch e { fail Failure.read_failed("{e}") }
}

// All that the files say.
data Contents {
  classes: List<Class>,
  suspect_headings: List<Text>,
  learners: List<Learner>,
  earlier: List<EarlierResult>,  // A first round is one that comes after no results.
}

fn read_files(inputs: Inputs) -> Contents {
  class_sheet = read_text(inputs.classes)
  learner_sheet = read_text(inputs.learners)
  lists.ClassSheet { classes, suspect_headings } = lists.read_classes(class_sheet) catch e {
    fail Failure.invalid("{inputs.classes}: {e}")
  }

  learners = lists.read_learners(learner_sheet) catch e {
    fail Failure.invalid("{inputs.learners}: {e}")
  }

  var earlier = List<EarlierResult>()
  if inputs.after is some(file) {
    result_sheet = read_text(file)
    earlier = results.read_results(result_sheet, classes, learners) catch e {
      fail Failure.invalid("{file}: {e}")
    }
  }

  Contents { classes, suspect_headings, learners, earlier }
}

fn warn(message: Str) { Log.line("places: warning: {system.unquoted_line(message)}") }

fn explanations(outcomes: [Outcome], learner: Text?) -> Text {
  typed = learner else return outcomes.map(explain).join("\n")
  name = unicode.trim(typed)
  found = outcomes.first_where(outcome => outcome.learner == name)
    else fail Failure.invalid("there's no learner named \"{name}\"")
  explain(found)
}

fn run(command: Command) {
  inputs = match command {
    :assign(given) => given
    :explain(request) => request.inputs
  }

  Contents { classes, suspect_headings, learners, earlier } = read_files(inputs)
  outcomes = places.assign_after(earlier, classes, learners, inputs.seed) catch problem {
    fail Failure.invalid("{problem}")
  }

  // Only `assign` names keepers, since what `explain` prints goes to other learners.
  keepers = if command is :assign(_) {
    places.unmet_conditions(classes, learners, outcomes)
  } else {
    []
  }

  strays = places.stray_groups(classes, learners)
  for message in warnings.messages(suspect_headings, strays, keepers) { warn(message) }

  output = match command {
    :assign(_) => results.write_outcomes(outcomes, is_later_round: inputs.after is not none)
    :explain(request) => explanations(outcomes, request.learner)
  }

  io.with_stdout(printer => printer(output)) catch e {
    fail Failure.write_failed("the output is incomplete: {e}")
  }
}

// Prints the message on standard error, with any control characters escaped, and returns the code.
fn report_error(exit_code: u8, message: Str) -> u8 {
  io.report(exit_code, "places: {system.unquoted_line(message)}")
}

fn main() -> u8 {
  command = cli.read<Command>("places") catch e { return cli.report(e) }
  run(command) catch failure {
    return match failure {
      :invalid(message) => report_error(1, message)
      :read_failed(message) => report_error(2, message)
      :write_failed(message) => report_error(3, message)
    }
  }

  0
}
