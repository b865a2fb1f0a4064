// Reads the named columns of a CSV file. lists.stet and results.stet say what their cells mean.
import csv
import unicode

pub data BadCell { line: Int, message: Text }

pub BadCell is Shown {
  fn text(self) -> Text { "line {@line}: {@message}" }
}

pub type Sheet {
  columns: List<Column>,                      // Those that were asked for.
  pub readonly ignored: List<IgnoredColumn>,  // The others, from left to right.
  pub readonly rows: List<Row>,               // Those that aren't empty.
}

// An optional column that the file leaves out has no position.
data Column { name: Text, position: Size? }

pub data IgnoredColumn {
  heading: Text,  // As it's written, but trimmed.
  position: Size,
  is_filled: Bool = false,  // Some row has something in it.
}

// A row has a cell for each column that was asked for.
pub type Row { pub readonly line: Int, cells: List<Text> }

pub fn Sheet.has_column(self, name: Str) -> Bool {
  @columns.any(column => column.name == name and column.position is not none)
}

// Returns a row's trimmed cell in the named column, which is empty if the file leaves that out.
pub fn Sheet.cell(self, row: Row, name: Str) -> Str {
  at = @columns.find_where(column => column.name == name) else panic("the column was asked for")
  row.cells[at]
}

// Give the columns' names in lower case. This doesn't use csv.named_reader, which refuses some
// empty rows, and a repeated heading on an ignored column.
pub fn read_sheet(text: Str, required: [Str], optional: [Str] = []) -> Sheet {
  var reader = csv.reader(text, ',')
  if not next_row(edit reader) { fail BadCell { line: 1, message: "there are no headings" } }
  written = reader.row.map(heading => copy unicode.trim(heading))
  headings = written.map(heading => heading.lower_ascii())
  var columns = List<Column>()
  for name in required {
    columns.push(Column { name, position: require_column(name, headings, reader.line) })
  }

  for name in optional {
    columns.push(Column { name, position: find_column(name, headings, reader.line) })
  }

  var ignored = other_columns(written, columns), rows = List<Row>()
  while next_row(edit reader) {
    if reader.row.size != headings.size {
      fail csv.ParseError { line: reader.line, kind: :wrong_cell_count }
    }

    cells = columns.map(column => {
      at = column.position else return Text()
      copy unicode.trim(reader.row[at])
    })

    rows.push(Row { line: reader.line, cells })
    for edit column in ignored {
      column.is_filled = column.is_filled or not reader.row[column.position].is_blank()
    }
  }

  Sheet { columns, ignored, rows }
}

fn other_columns(headings: [Text], columns: [Column]) -> List<IgnoredColumn> {
  var others = List<IgnoredColumn>()
  for position, heading in headings {
    if not columns.any(column => column.position == position) {
      others.push(IgnoredColumn { heading, position })
    }
  }

  others
}

// Moves to the next row that isn't empty, or returns false if there's none.
fn next_row(edit reader: csv.Reader) -> Bool {
  while reader.next() {
    if reader.row.any(cell => not cell.is_blank()) { return true }
  }

  false
}

// A column is required even if it's empty, so that a misspelled heading can't drop a reserve.
fn require_column(column: Str, headings: [Text], line: Size) -> Size {
  find_column(column, headings, line)
    else fail BadCell { line, message: "there's no column named \"{column}\"" }
}

fn find_column(column: Str, headings: [Text], line: Size) -> Size? {
  if headings.count(heading => heading == column) > 1 {
    fail csv.ParseError { line, kind: :duplicate_column }
  }

  headings.find(column)
}

pub fn read_count(text: Str) -> Size? { Size.of(try unicode.trim(text).parse_digits(10)) }
