// Reads classes and learners from CSV, and writes outcomes as CSV.
import csv
import places { Class, Learner, Outcome, Reserve }
import printf
import unicode

// Every column is required, even if it's empty, so that a misspelled heading can't drop a reserve.
data ClassRow { class: Text, capacity: Text, priority: Text, reserved: Text }
data LearnerRow { learner: Text, groups: Text, choices: Text }

ClassRow is csv.Csv
LearnerRow is csv.Csv

pub data BadCell { line: Int, message: Text }

pub BadCell is Shown {
  fn text(self) -> Text { "line {@line}: {@message}" }
}

pub fn read_classes(text: Str) -> List<Class> {
  var classes = List<Class>()
  for (line, row) in read_rows<ClassRow>(text, ["class", "capacity", "priority", "reserved"]) {
    // Nobody could choose such a class, since a semicolon separates their choices.
    if row.class.has(';') {
      fail BadCell { line, message: "a class's name can't have a semicolon" }
    }

    capacity = read_count(row.capacity)
      else fail BadCell { line, message: "the capacity must be a whole number, 0 or more" }

    var reserves = List<Reserve>()
    for item in read_list(row.reserved) {
      message = "write a reserve as GROUP=PLACES, and not \"{item}\""
      reserves.push(read_reserve(item) else fail BadCell { line, message })
    }

    name = unicode.trim(row.class)
    classes.push(Class { name, capacity, priority: read_list(row.priority), reserves })
  }

  classes
}

pub fn read_learners(text: Str) -> List<Learner> {
  read_rows<LearnerRow>(text, ["learner", "groups", "choices"]).map(((_, row)) => Learner {
    name: unicode.trim(row.learner),
    groups: read_list(row.groups),
    choices: read_list(row.choices),
  })
}

// Returns each row that isn't empty, with the number of its line.
fn read_rows<Row: csv.Csv + Owned>(text: Str, columns: [Str]) -> List<(Int, Row)> {
  var reader = csv.named_reader(text, ','), rows = List<(Int, Row)>()
  reader.rename_columns(name => unicode.trim(name).lower_ascii())
  for column in columns {
    if not reader.names.has(column) {
      fail BadCell { line: 1, message: "there's no column named \"{column}\"" }
    }
  }

  while reader.next() {
    if reader.row.all(cell => cell.is_blank()) { continue }
    rows.push((reader.line, reader.decode<Row>()))
  }

  rows
}

fn read_list(cell: Str) -> List<Text> {
  cell.split(';').map(item => copy unicode.trim(item)).filter(item => not item.is_empty())
}

fn read_count(text: Str) -> Size? { Size.of(try unicode.trim(text).parse_digits(10)) }

// This cuts at the first =, so that "a=1, b=2" is refused and isn't read as one group's reserve.
fn read_reserve(item: Str) -> Reserve? {
  (before, after) = item.cut('=')
  group = unicode.trim(before)
  if group.is_empty() { return none }
  Reserve { group, places: try read_count(try after) }
}

pub fn write_outcomes(outcomes: [Outcome]) -> Text {
  // The registrar will open this in a spreadsheet, which mustn't run a name as a formula.
  var writer = csv.Writer.for_people(',', line_ending: :lf)
  writer.write_row(["learner", "lottery", "class", "choice", "place", "reserved for"])
  for outcome in outcomes {
    var cells: List<Text> = [outcome.learner, "{outcome.lottery_number}"]
    if outcome.placement is some(placement) {
      cells += [placement.class, "{placement.choice}"]
      cells += match placement.place {
        :open => ["open", ""]
        :released => ["released", ""]
        :reserved(group) => ["reserved", group]
      }
    } else {
      cells.grow_by(4, "")
    }

    // Learners type their own names, so one could otherwise rewrite other rows on a terminal.
    writer.write_row(cells.map(cell => printf.replace_control_chars(cell)))
  }

  writer.take_text()
}
