// Reads classes, learners and earlier results from CSV, and writes outcomes as CSV.
import csv
import places { Class, EarlierResult, Learner, Outcome, Reserve }
import unicode
import ./spelling

pub data BadCell { line: Int, message: Text }

pub BadCell is Shown {
  fn text(self) -> Text { "line {@line}: {@message}" }
}

pub data ClassSheet {
  classes: List<Class>,
  suspect_headings: List<Text>,  // Any of these may be a misspelled "only for".
}

pub fn read_classes(text: Str) -> ClassSheet {
  var classes = List<Class>()
  sheet = read_sheet(text, ["class", "capacity", "priority", "reserved"], optional: ["only for"])
  for (line, cells) in sheet.rows {
    [name, size, priority, reserved, only_for] =
      cells else panic("a row has a cell for each column")

    // Nobody could choose such a class, since a semicolon separates their choices.
    if name.has(';') {
      fail BadCell { line, message: "a class's name can't have a semicolon" }
    }

    capacity = read_count(size)
      else fail BadCell { line, message: "the capacity must be a whole number, 0 or more" }

    var reserves = List<Reserve>()
    for item in read_list(reserved) {
      message = "write a reserve as GROUP=PLACES, and not \"{item}\""
      reserves.push(read_reserve(item) else fail BadCell { line, message })
    }

    classes.push(Class {
      name,
      capacity,
      priority: read_list(priority),
      reserves,
      only_for: read_list(only_for),
    })
  }

  check_names(sheet)
  ClassSheet { classes, suspect_headings: sheet.suspect_headings }
}

pub fn read_learners(text: Str) -> List<Learner> {
  sheet = read_sheet(text, ["learner", "groups", "choices"])
  check_names(sheet)
  sheet.rows.map(((_, cells)) => {
    [name, groups, choices] = cells else panic("a row has a cell for each column")
    Learner { name, groups: read_list(groups), choices: read_list(choices) }
  })
}

// Reads what `write_outcomes` wrote in the last round, with the names as these lists have them.
// They come from `read_classes` and `read_learners`, so no two of their names print alike.
pub fn read_results(text: Str, classes: [Class], learners: [Learner]) -> List<EarlierResult> {
  class_names = spelling.Names(classes.map(class => class.name))
  learner_names = spelling.Names(learners.map(learner => learner.name))
  var results = List<EarlierResult>()
  for (line, cells) in read_sheet(text, ["learner", "lottery", "class"]).rows {
    [name, number, had] = cells else panic("a row has a cell for each column")
    learner = learner_names.original(name)
    lottery_number = read_count(number) else fail BadCell {
      line,
      message: "the lottery number of \"{learner}\" must be a whole number, 1 or more",
    }

    class: Text? = if had.is_empty() { none } else { class_names.original(had) }
    results.push(EarlierResult { learner, lottery_number, class })
  }

  results
}

// Refuses two names that would print alike, since neither the registrar nor a later round could
// tell them apart. Each is its row's first cell. A repeated name is left for the library to refuse.
fn check_names(sheet: Sheet) {
  var firsts = Map<Text, Size>()
  for at, (line, cells) in sheet.rows {
    (first_line, first_cells) = sheet.rows[firsts.get_or_insert(spelling.shown(cells[0]), at)]
    if first_cells[0] != cells[0] {
      printed = spelling.printed(cells[0])
      message = "this name and line {first_line}'s would both print as \"{printed}\""
      fail BadCell { line, message }
    }
  }
}

data Sheet {
  rows: List<(Int, List<Text>)>,  // The number of each row's line, and its trimmed cells.

  // If an optional column is left out, these head the ignored columns that have something in them.
  suspect_headings: List<Text>,
}

// Reads the cells in the `required` columns and then the `optional` ones, which read as empty if
// they're left out. This doesn't use csv.named_reader, which refuses some empty rows, and a
// repeated heading on any other column.
fn read_sheet(text: Str, required: [Str], optional: [Str] = []) -> Sheet {
  var reader = csv.reader(text, ','), rows = List<(Int, List<Text>)>()
  if not next_row(edit reader) { fail BadCell { line: 1, message: "there are no headings" } }
  written = reader.row.map(heading => copy unicode.trim(heading))
  headings = written.map(heading => heading.lower_ascii())
  var positions = List<Size?>()
  for column in required {
    positions.push(require_column(column, headings, reader.line))
  }

  for column in optional { positions.push(find_column(column, headings, reader.line)) }

  var is_suspect = List.filled(headings.size, false)
  while next_row(edit reader) {
    if reader.row.size != headings.size {
      fail csv.ParseError { line: reader.line, kind: :wrong_cell_count }
    }

    cells = positions.map(found => {
      at = found else return Text()
      copy unicode.trim(reader.row[at])
    })

    rows.push((reader.line, cells))
    if positions.has(none) {
      for at, cell in reader.row {
        if not positions.has(at) and not cell.is_blank() { is_suspect[at] = true }
      }
    }
  }

  var suspect_headings = List<Text>()
  for at, heading in written {
    if is_suspect[at] { suspect_headings.push(heading) }
  }

  Sheet { rows, suspect_headings }
}

// Moves to the next row that isn't empty, or returns false if there's none.
fn next_row(edit reader: csv.Reader) -> Bool {
  while reader.next() {
    if reader.row.any(cell => not cell.is_blank()) { return true }
  }

  false
}

// A column is required even if it's empty, so that a misspelled heading can't drop a reserve.
fn require_column(column: Str, headings: [Text], line: Size) -> Size {
  find_column(column, headings, line)
    else fail BadCell { line, message: "there's no column named \"{column}\"" }
}

fn find_column(column: Str, headings: [Text], line: Size) -> Size? {
  if headings.count(heading => heading == column) > 1 {
    fail csv.ParseError { line, kind: :duplicate_column }
  }

  headings.find(column)
}

fn read_list(cell: Str) -> List<Text> {
  cell.split(';').map(item => copy unicode.trim(item)).filter(item => not item.is_empty())
}

fn read_count(text: Str) -> Size? { Size.of(try unicode.trim(text).parse_digits(10)) }

// This cuts at the first =, so that "a=1, b=2" is refused and isn't read as one group's reserve.
fn read_reserve(item: Str) -> Reserve? {
  (before, after) = item.cut('=')
  group = unicode.trim(before)
  if group.is_empty() { return none }
  Reserve { group, places: try read_count(try after) }
}

pub fn write_outcomes(outcomes: [Outcome], is_later_round: Bool = false) -> Text {
  var writer = spelling.Writer()
  var headings: List<Text> = ["learner", "lottery", "class", "choice", "place", "reserved for"]
  if is_later_round { headings += ["was", "change"] }
  writer.write_row(headings)
  for outcome in outcomes {
    var cells: List<Text> = [outcome.learner, "{outcome.lottery_number}"]
    if outcome.placement is some(placement) {
      cells += [placement.class, "{placement.choice}"]
      cells += match placement.place {
        :open => ["open", ""]
        :released => ["released", ""]
        :reserved(group) => ["reserved", group]
      }
    } else {
      cells.grow_by(4, "")
    }

    if is_later_round {
      cells += [outcome.earlier?.class else "", change_in(outcome)]
    }

    writer.write_row(cells)
  }

  writer.take_text()
}

fn change_in(outcome: Outcome) -> Text {
  past = outcome.earlier else return "new"
  match (past.class, outcome.placement?.class) {
    (none, none) => ""
    (none, some(_)) => "placed"
    (some(_), none) => "left"
    (some(was), some(now)) => if was == now { "" } else { "moved" }
  }
}
