// Reads the classes and the learners from their sheets.
import places { Class, Learner, Reserve }
import unicode
import ./sheets { BadCell, Sheet, read_count, read_sheet }
import ./spelling

pub data ClassSheet {
  classes: List<Class>,
  suspect_headings: List<Text>,  // Any of these may be a misspelled "only for".
}

pub fn read_classes(text: Str) -> ClassSheet {
  var classes = List<Class>()
  sheet = read_sheet(text, ["class", "capacity", "priority", "reserved"], optional: ["only for"])
  for row in sheet.rows {
    line = row.line
    name = sheet.cell(row, "class")

    // Nobody could choose such a class, since a semicolon separates their choices.
    if name.has(';') {
      fail BadCell { line, message: "a class's name can't have a semicolon" }
    }

    capacity = read_count(sheet.cell(row, "capacity"))
      else fail BadCell { line, message: "the capacity must be a whole number, 0 or more" }

    var reserves = List<Reserve>()
    for item in read_list(sheet.cell(row, "reserved")) {
      message = "write a reserve as GROUP=PLACES, and not \"{item}\""
      reserves.push(read_reserve(item) else fail BadCell { line, message })
    }

    classes.push(Class {
      name,
      capacity,
      priority: read_list(sheet.cell(row, "priority")),
      reserves,
      only_for: read_list(sheet.cell(row, "only for")),
    })
  }

  check_names(sheet, "class")
  ClassSheet { classes, suspect_headings: find_suspect_headings(sheet) }
}

// "only for" is the one column that may be left out, so a misspelling of it can't be refused.
fn find_suspect_headings(sheet: Sheet) -> List<Text> {
  if sheet.has_column("only for") { return [] }
  sheet.ignored.filter(column => column.is_filled).map(column => column.heading)
}

pub fn read_learners(text: Str) -> List<Learner> {
  sheet = read_sheet(text, ["learner", "groups", "choices"])
  check_names(sheet, "learner")
  sheet.rows.map(row => Learner {
    name: sheet.cell(row, "learner"),
    groups: read_list(sheet.cell(row, "groups")),
    choices: read_list(sheet.cell(row, "choices")),
  })
}

// Refuses two names that would print alike, since neither the registrar nor a later round could
// tell them apart. A repeated name is left for the library to refuse.
fn check_names(sheet: Sheet, column: Str) {
  var firsts = Map<Text, Size>()
  for at, row in sheet.rows {
    name = sheet.cell(row, column)
    first = sheet.rows[firsts.get_or_insert(spelling.without_controls(name), at)]
    if sheet.cell(first, column) != name {
      printed = spelling.cell_text(name)
      message = "this name and line {first.line}'s would both print as \"{printed}\""
      fail BadCell { line: row.line, message }
    }
  }
}

fn read_list(cell: Str) -> List<Text> {
  cell.split(';').map(item => copy unicode.trim(item)).filter(item => not item.is_empty())
}

// This cuts at the first =, so that "a=1, b=2" is refused and isn't read as one group's reserve.
fn read_reserve(item: Str) -> Reserve? {
  (before, after) = item.cut('=')
  group = unicode.trim(before)
  if group.is_empty() { return none }
  Reserve { group, places: try read_count(try after) }
}
