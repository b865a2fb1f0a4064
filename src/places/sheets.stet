// Reads classes and learners from CSV, and writes outcomes as CSV.
import csv
import places { Class, Learner, Outcome, Reserve }
import printf
import unicode

pub data BadCell { line: Int, message: Text }

pub BadCell is Shown {
  fn text(self) -> Text { "line {@line}: {@message}" }
}

pub fn read_classes(text: Str) -> List<Class> {
  var classes = List<Class>()
  for (line, cells) in read_rows(text, ["class", "capacity", "priority", "reserved"]) {
    [name, size, priority, reserved] = cells else panic("a row has a cell for each column")

    // Nobody could choose such a class, since a semicolon separates their choices.
    if name.has(';') {
      fail BadCell { line, message: "a class's name can't have a semicolon" }
    }

    capacity = read_count(size)
      else fail BadCell { line, message: "the capacity must be a whole number, 0 or more" }

    var reserves = List<Reserve>()
    for item in read_list(reserved) {
      message = "write a reserve as GROUP=PLACES, and not \"{item}\""
      reserves.push(read_reserve(item) else fail BadCell { line, message })
    }

    classes.push(Class { name, capacity, priority: read_list(priority), reserves })
  }

  classes
}

pub fn read_learners(text: Str) -> List<Learner> {
  read_rows(text, ["learner", "groups", "choices"]).map(((_, cells)) => {
    [name, groups, choices] = cells else panic("a row has a cell for each column")
    Learner { name, groups: read_list(groups), choices: read_list(choices) }
  })
}

// Returns the number of each row's line, and its trimmed cells in these columns. This doesn't use
// csv.named_reader, which refuses some empty rows, and a repeated heading on any other column.
fn read_rows(text: Str, columns: [Str]) -> List<(Int, List<Text>)> {
  var reader = csv.reader(text, ','), rows = List<(Int, List<Text>)>()
  if not next_row(edit reader) { fail BadCell { line: 1, message: "there are no headings" } }
  headings = reader.row.map(heading => unicode.trim(heading).lower_ascii())
  positions = columns.map(column => find_column(column, headings, reader.line))

  while next_row(edit reader) {
    if reader.row.size != headings.size {
      fail csv.ParseError { line: reader.line, kind: :wrong_cell_count }
    }

    rows.push((reader.line, positions.map(at => copy unicode.trim(reader.row[at]))))
  }

  rows
}

// Moves to the next row that isn't empty, or returns false if there's none.
fn next_row(edit reader: csv.Reader) -> Bool {
  while reader.next() {
    if reader.row.any(cell => not cell.is_blank()) { return true }
  }

  false
}

// Every column is required, even if it's empty, so that a misspelled heading can't drop a reserve.
fn find_column(column: Str, headings: [Text], line: Size) -> Size {
  if headings.count(heading => heading == column) > 1 {
    fail csv.ParseError { line, kind: :duplicate_column }
  }

  headings.find(column) else fail BadCell { line, message: "there's no column named \"{column}\"" }
}

fn read_list(cell: Str) -> List<Text> {
  cell.split(';').map(item => copy unicode.trim(item)).filter(item => not item.is_empty())
}

fn read_count(text: Str) -> Size? { Size.of(try unicode.trim(text).parse_digits(10)) }

// This cuts at the first =, so that "a=1, b=2" is refused and isn't read as one group's reserve.
fn read_reserve(item: Str) -> Reserve? {
  (before, after) = item.cut('=')
  group = unicode.trim(before)
  if group.is_empty() { return none }
  Reserve { group, places: try read_count(try after) }
}

pub fn write_outcomes(outcomes: [Outcome]) -> Text {
  // The registrar will open this in a spreadsheet, which mustn't run a name as a formula.
  var writer = csv.Writer.for_people(',', line_ending: :lf)
  writer.write_row(["learner", "lottery", "class", "choice", "place", "reserved for"])
  for outcome in outcomes {
    var cells: List<Text> = [outcome.learner, "{outcome.lottery_number}"]
    if outcome.placement is some(placement) {
      cells += [placement.class, "{placement.choice}"]
      cells += match placement.place {
        :open => ["open", ""]
        :released => ["released", ""]
        :reserved(group) => ["reserved", group]
      }
    } else {
      cells.grow_by(4, "")
    }

    // Learners type their own names, so one could otherwise rewrite other rows on a terminal.
    writer.write_row(cells.map(cell => printf.replace_control_chars(cell)))
  }

  writer.take_text()
}
