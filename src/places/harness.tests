// What the command's tests share: the files of a round, and what's expected of a run.
import server/scenarios { CommandResult, run_command, write_file }
import ../samples { Term }

pub const class_header = "class,capacity,priority,reserved\n"
pub const learner_header = "learner,groups,choices\n"

// These are the only columns of RESULTS that are read.
pub const earlier_header = "learner,lottery,class\n"

// Returns the classes' header with further headings.
pub fn class_header_with(headings: Str) -> Text { class_header.replace("\n", ",{headings}\n") }

const result_headings = "learner,lottery,class,choice,place,reserved for"
pub const later_headings = "{result_headings},was,change"

pub fn lines_of(lines: [Str]) -> Text { lines.map(line => "{line}\n").join("") }

pub fn first_results(rows: [Str]) -> Text { "{result_headings}\n{lines_of(rows)}" }

pub fn later_results(rows: [Str]) -> Text { "{later_headings}\n{lines_of(rows)}" }

pub fn warnings(messages: [Text]) -> Text {
  messages.map(message => "places: warning: {message}\n").join("")
}

pub fn refusal(exit_code: u8, message: Str) -> CommandResult {
  CommandResult { exit_code, stderr: "places: {message}\n" }
}

// These are the lists in example/, and their results with the seed spring.
pub const spring_classes = class_header + "Art,3,returning,carers=1; out of work=1\nYoga,1,,\n"

pub const spring_learners = learner_header + lines_of([
  "Ann,,Art; Yoga",
  "Bob,,Art; Yoga",
  "Cy,out of work,Yoga; Art",
  "Dee,returning,Art",
  "Zoë,out of work,Art",
])

pub const spring_results = first_results([
  "Ann,2,Yoga,2,open,",
  "Bob,1,Art,1,released,",
  "Cy,3,Art,2,reserved,out of work",
  "Dee,5,Art,1,open,",
  "Zoë,4,,,,",
])

// Returns the spring classes with the column `only for`.
pub fn only_for(art: Str = "", yoga: Str = "") -> Text {
  class_header_with("only for") + "Art,3,returning,carers=1; out of work=1,{art}\nYoga,1,,,{yoga}\n"
}

pub const just_art = class_header + "Art,1,,\n"

// The files and the seed that the command is given. A first round has no results.
pub data Round {
  classes: Text = spring_classes,
  learners: Text = spring_learners,
  results: Text? = none,
  seed: Text = "spring",
}

// Returns a later round with the same lists.
pub fn Round.after(self, results: Str, seed: Str = "summer") -> Round {
  Round { ..self, results, seed }
}

pub fn Round.write_files(self) {
  write_file("c.csv", @classes)
  write_file("l.csv", @learners)
  if @results is some(results) { write_file("r.csv", results) }
}

// Call this inside `with_tool`, which is in main.tests.
pub fn Round.run(self, command: Str) -> CommandResult {
  @write_files()
  after = if @results is none { "" } else { " --after r.csv" }
  run_command("{command} c.csv l.csv --seed {@seed}{after}")
}

pub fn Round.printed(self, command: Str) -> Text {
  ran = @run(command)
  expect ran.exit_code == 0
  ran.stdout
}

pub fn Round.expect_rows(self, rows: [Str]) {
  expected = if @results is none { first_results(rows) } else { later_results(rows) }
  expect @printed("assign") == expected
}

pub fn Round.expect_told(self, learner: Str, lines: [Str]) {
  expect @printed("explain --learner {learner}") == lines_of(lines)
}

// Ann and Bob both want Art's one place, and Ann has priority. These lists get no warning.
pub const one_place = Round {
  classes: class_header + "Art,1,local,\n",
  learners: learner_header + "Ann,local,Art\nBob,,Art\n",
}

// Ann and Bob both want a class for the over-60s, whose condition is under this heading.
pub fn gentle(heading: Str = "only for") -> Round {
  Round {
    classes: class_header_with(heading) + "Gentle,2,over 60,,over 60\n",
    learners: learner_header + "Ann,,Gentle\nBob,over 60,Gentle\n",
  }
}

// Ann gets in too if that heading is misspelled.
pub const both_in_gentle = first_results(["Ann,2,Gentle,1,open,", "Bob,1,Gentle,1,open,"])

// Writes a term as the files of a later round. The classes have spaces for the reader to trim.
pub fn round_of(term: Term) -> Round {
  var classes = class_header_with("only for")
  var learners = copy learner_header, results = copy earlier_header
  for class in term.classes {
    reserved = class.reserves.map(reserve => "{reserve.group}={reserve.places}")
    lists = [class.priority, reserved, class.only_for].map(items => items.join("; "))
    classes.add(" {class.name} , {class.capacity} ,{lists.join(",")}\n")
  }

  for learner in term.learners {
    learners.add("{learner.name},{learner.groups.join(";")},{learner.choices.join(";")}\n")
  }

  for past in term.earlier {
    results.add("{past.learner},{past.lottery_number},{past.class else ""}\n")
  }

  Round { classes, learners }.after(results)
}
