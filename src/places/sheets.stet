// Reads classes, learners and earlier results from CSV, and writes outcomes as CSV.
import csv
import places { Class, EarlierResult, Learner, Outcome, Reserve }
import unicode
import ./spelling

pub data BadCell { line: Int, message: Text }

pub BadCell is Shown {
  fn text(self) -> Text { "line {@line}: {@message}" }
}

pub data ClassSheet {
  classes: List<Class>,
  suspect_headings: List<Text>,  // Any of these may be a misspelled "only for".
}

pub fn read_classes(text: Str) -> ClassSheet {
  var classes = List<Class>()
  sheet = read_sheet(text, ["class", "capacity", "priority", "reserved"], optional: ["only for"])
  for row in sheet.rows {
    line = row.line
    name = sheet.cell(row, "class")

    // Nobody could choose such a class, since a semicolon separates their choices.
    if name.has(';') {
      fail BadCell { line, message: "a class's name can't have a semicolon" }
    }

    capacity = read_count(sheet.cell(row, "capacity"))
      else fail BadCell { line, message: "the capacity must be a whole number, 0 or more" }

    var reserves = List<Reserve>()
    for item in read_list(sheet.cell(row, "reserved")) {
      message = "write a reserve as GROUP=PLACES, and not \"{item}\""
      reserves.push(read_reserve(item) else fail BadCell { line, message })
    }

    classes.push(Class {
      name,
      capacity,
      priority: read_list(sheet.cell(row, "priority")),
      reserves,
      only_for: read_list(sheet.cell(row, "only for")),
    })
  }

  check_names(sheet, "class")
  ClassSheet { classes, suspect_headings: find_suspect_headings(sheet) }
}

// "only for" is the one column that may be left out, so a misspelling of it can't be refused.
fn find_suspect_headings(sheet: Sheet) -> List<Text> {
  if sheet.has_column("only for") { return [] }
  sheet.ignored.filter(column => column.is_filled).map(column => column.heading)
}

pub fn read_learners(text: Str) -> List<Learner> {
  sheet = read_sheet(text, ["learner", "groups", "choices"])
  check_names(sheet, "learner")
  sheet.rows.map(row => Learner {
    name: sheet.cell(row, "learner"),
    groups: read_list(sheet.cell(row, "groups")),
    choices: read_list(sheet.cell(row, "choices")),
  })
}

// Reads what `write_outcomes` wrote in the last round, with the names as these lists have them.
// They come from `read_classes` and `read_learners`, so no two of their names print alike.
pub fn read_results(text: Str, classes: [Class], learners: [Learner]) -> List<EarlierResult> {
  class_names = spelling.Names(classes.map(class => class.name))
  learner_names = spelling.Names(learners.map(learner => learner.name))
  sheet = read_sheet(text, ["learner", "lottery", "class"])
  var results = List<EarlierResult>()
  for row in sheet.rows {
    learner = learner_names.original(sheet.cell(row, "learner"))
    lottery_number = read_count(sheet.cell(row, "lottery")) else fail BadCell {
      line: row.line,
      message: "the lottery number of \"{learner}\" must be a whole number, 1 or more",
    }

    had = sheet.cell(row, "class")
    class: Text? = if had.is_empty() { none } else { class_names.original(had) }
    results.push(EarlierResult { learner, lottery_number, class })
  }

  results
}

// Refuses two names that would print alike, since neither the registrar nor a later round could
// tell them apart. A repeated name is left for the library to refuse.
fn check_names(sheet: Sheet, column: Str) {
  var firsts = Map<Text, Size>()
  for at, row in sheet.rows {
    name = sheet.cell(row, column)
    first = sheet.rows[firsts.get_or_insert(spelling.shown(name), at)]
    if sheet.cell(first, column) != name {
      printed = spelling.printed(name)
      message = "this name and line {first.line}'s would both print as \"{printed}\""
      fail BadCell { line: row.line, message }
    }
  }
}

pub type Sheet {
  columns: List<Column>,                      // Those that were asked for.
  pub readonly ignored: List<IgnoredColumn>,  // The others, from left to right.
  pub readonly rows: List<Row>,               // Those that aren't empty.
}

// An optional column that the file leaves out has no position.
data Column { name: Text, position: Size? }

pub data IgnoredColumn {
  heading: Text,  // As it's written, but trimmed.
  position: Size,
  is_filled: Bool = false,  // Some row has something in it.
}

// A row has a cell for each column that was asked for.
pub type Row { pub readonly line: Int, cells: List<Text> }

pub fn Sheet.has_column(self, name: Str) -> Bool {
  @columns.any(column => column.name == name and column.position is not none)
}

// Returns a row's trimmed cell in the named column, which is empty if the file leaves that out.
pub fn Sheet.cell(self, row: Row, name: Str) -> Str {
  at = @columns.find_where(column => column.name == name) else panic("the column was asked for")
  row.cells[at]
}

// Give the columns' names in lower case. This doesn't use csv.named_reader, which refuses some
// empty rows, and a repeated heading on an ignored column.
pub fn read_sheet(text: Str, required: [Str], optional: [Str] = []) -> Sheet {
  var reader = csv.reader(text, ',')
  if not next_row(edit reader) { fail BadCell { line: 1, message: "there are no headings" } }
  written = reader.row.map(heading => copy unicode.trim(heading))
  headings = written.map(heading => heading.lower_ascii())
  var columns = List<Column>()
  for name in required {
    columns.push(Column { name, position: require_column(name, headings, reader.line) })
  }

  for name in optional {
    columns.push(Column { name, position: find_column(name, headings, reader.line) })
  }

  var ignored = other_columns(written, columns), rows = List<Row>()
  while next_row(edit reader) {
    if reader.row.size != headings.size {
      fail csv.ParseError { line: reader.line, kind: :wrong_cell_count }
    }

    cells = columns.map(column => {
      at = column.position else return Text()
      copy unicode.trim(reader.row[at])
    })

    rows.push(Row { line: reader.line, cells })
    for edit column in ignored {
      column.is_filled = column.is_filled or not reader.row[column.position].is_blank()
    }
  }

  Sheet { columns, ignored, rows }
}

fn other_columns(headings: [Text], columns: [Column]) -> List<IgnoredColumn> {
  var others = List<IgnoredColumn>()
  for position, heading in headings {
    if not columns.any(column => column.position == position) {
      others.push(IgnoredColumn { heading, position })
    }
  }

  others
}

// Moves to the next row that isn't empty, or returns false if there's none.
fn next_row(edit reader: csv.Reader) -> Bool {
  while reader.next() {
    if reader.row.any(cell => not cell.is_blank()) { return true }
  }

  false
}

// A column is required even if it's empty, so that a misspelled heading can't drop a reserve.
fn require_column(column: Str, headings: [Text], line: Size) -> Size {
  find_column(column, headings, line)
    else fail BadCell { line, message: "there's no column named \"{column}\"" }
}

fn find_column(column: Str, headings: [Text], line: Size) -> Size? {
  if headings.count(heading => heading == column) > 1 {
    fail csv.ParseError { line, kind: :duplicate_column }
  }

  headings.find(column)
}

fn read_list(cell: Str) -> List<Text> {
  cell.split(';').map(item => copy unicode.trim(item)).filter(item => not item.is_empty())
}

fn read_count(text: Str) -> Size? { Size.of(try unicode.trim(text).parse_digits(10)) }

// This cuts at the first =, so that "a=1, b=2" is refused and isn't read as one group's reserve.
fn read_reserve(item: Str) -> Reserve? {
  (before, after) = item.cut('=')
  group = unicode.trim(before)
  if group.is_empty() { return none }
  Reserve { group, places: try read_count(try after) }
}

pub fn write_outcomes(outcomes: [Outcome], is_later_round: Bool = false) -> Text {
  var writer = spelling.Writer()
  var headings: List<Text> = ["learner", "lottery", "class", "choice", "place", "reserved for"]
  if is_later_round { headings += ["was", "change"] }
  writer.write_row(headings)
  for outcome in outcomes {
    var cells: List<Text> = [outcome.learner, "{outcome.lottery_number}"]
    if outcome.placement is some(placement) {
      cells += [placement.class, "{placement.choice}"]
      cells += match placement.place {
        :open => ["open", ""]
        :released => ["released", ""]
        :reserved(group) => ["reserved", group]
      }
    } else {
      cells.grow_by(4, "")
    }

    if is_later_round {
      cells += [outcome.earlier?.class else "", change_in(outcome)]
    }

    writer.write_row(cells)
  }

  writer.take_text()
}

fn change_in(outcome: Outcome) -> Text {
  past = outcome.earlier else return "new"
  match (past.class, outcome.placement?.class) {
    (none, none) => ""
    (none, some(_)) => "placed"
    (some(_), none) => "left"
    (some(was), some(now)) => if was == now { "" } else { "moved" }
  }
}
