// How a name is spelled in a cell of `assign`'s CSV, and found again from that cell.
//
// The registrar will open the file in a spreadsheet, which mustn't run a name as a formula. So
// csv's writer for people marks each formula with a '. But it also marks text that isn't one, such
// as '007 and sep=, and has no setting to stop that. So such text is hidden from it behind a
// shield, which is taken out afterward.
import csv
import printf

const shield = "\u{1}"  // No cell has this, since control characters are replaced first.

// Writes rows of CSV, with a ' only to disarm a formula or to keep a name apart from a disarmed
// one.
pub type Writer { rows: csv.Writer }

pub fn Writer.new() -> Writer {
  Writer { rows: csv.Writer.for_people(',', line_ending: :lf) }
}

pub fn Writer.write_row(edit self, cells: [Text]) {
  @rows.write_row(cells.map(cell => shielded(cell)))
}

pub fn Writer.take_text(edit self) -> Text { @rows.take_text().replace(shield, "") }

// Returns the cell that a Writer writes for this name.
pub fn cell_text(name: Str) -> Text { escaped_by_csv(shielded(name)).replace(shield, "") }

// Learners type their own names, so one could otherwise rewrite other rows on a terminal. Two names
// are printed alike just if this is the same for both.
pub fn without_controls(name: Str) -> Text { printf.replace_control_chars(name) }

// A list's names, each under its text without control characters.
pub type Names { originals: Map<Text, Text> }

pub fn Names.new(names: [Text]) -> Names {
  Names { originals: Map.of(names, name => (without_controls(name), name)) }
}

// Returns the name that this cell stands for. One that isn't in the list is left for the library to
// refuse.
pub fn Names.original(self, cell: Str) -> Text {
  // This undoes what a Writer does.
  unmarked = csv.unescape_formula(shielded(cell)).replace(shield, "")
  if @originals.get(unmarked) is some(name) { return name }

  // A file that the registrar has kept may have all of csv's marks, as in ''007.
  former = csv.unescape_formula(cell)
  if escaped_by_csv(former) == cell and @originals.get(former) is some(name) { return name }

  // A spreadsheet or the registrar may have dropped the mark that was added. The cell is then the
  // name itself, such as '=1+1, whose own ' the first lookup took for a mark.
  @originals.get(cell) else unmarked
}

// Returns the name without control characters, with a shield inside any "sep=", and before leading
// apostrophes that no formula follows.
fn shielded(name: Str) -> Text {
  var text = without_controls(name)
  if text.has('=') {
    text = text.replace("p=", "p{shield}=").replace("P=", "P{shield}=")
  }

  if text.starts_with("'") and not escaped_by_csv(text.trim_start_chars("'")).starts_with("'") {
    text.insert(0, shield)
  }

  text
}

// Returns the text with the marks that csv's writer for people gives it.
fn escaped_by_csv(text: Str) -> Text {
  var writer = csv.Writer.for_people(',')
  writer.write_row([text])
  rows = csv.rows(writer.take_text(), ',') catch _ { panic("csv reads what it wrote") }
  rows[0][0]
}
