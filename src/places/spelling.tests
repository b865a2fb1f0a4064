// Odd names, through the sheets and the command: how they're written, how they're found again, and
// when two are refused for printing alike.
import places { Class, EarlierResult, Learner, Outcome }
import random
import unicode
import server/scenarios { CommandResult }
import ./harness {
  Round, class_header, earlier_header, first_results, just_art, later_headings, later_results,
  learner_header, one_place, refusal,
}
import ./lists { class_error, read_learners }
import ./main { with_tool }
import ./results { read_results, write_outcomes }
import ./sheets { BadCell }

test "a name can't run as a formula" {
  outcome = Outcome { learner: "=1+1", lottery_number: 1, placement: none, misses: [] }
  expect write_outcomes([outcome]).contains("'=1+1")
}

// Returns every name of up to four of these pieces.
fn names_from(pieces: [Str]) -> List<Text> {
  var names = List<Text>(), shorter: List<Text> = [""]
  for _ in 0..4 {
    shorter = shorter.flat_map(start => pieces.map(piece => start + piece))
    names += shorter
  }

  names
}

// Returns the cell that's written for this name, which has to be the same in every column.
fn cell_for(name: Str) -> Text {
  outcome = Outcome {
    learner: name,
    lottery_number: 1,
    placement: places.Placement { class: name, choice: 1, place: :reserved(name) },
    misses: [],
    earlier: EarlierResult { learner: name, lottery_number: 1, class: name },
  }

  row = csv.rows(write_outcomes([outcome], is_later_round: true), ',')[1]
  expect row == [row[0], "1", row[0], "1", "reserved", row[0], row[0], ""]
  row[0]
}

// A spreadsheet may start a cell after a comma or a semicolon too, and skip the quotes there.
fn with_marks_by_hand(name: Str) -> Text {
  var cell = "", may_start = true
  for (at, c) in unicode.char_indices(name) {
    next = name[at..].trim_start_chars("'")
    if may_start and ["=", "＠", "-"].any(sign => next.starts_with(sign)) { cell.add("'") }
    cell.push_char(c)
    may_start = c is ',' | ';' or (may_start and c == '"')
  }

  cell
}

test "a mark is added just before a formula, or before one that has marks already" {
  for name in names_from(["'", "=", "＠", "-a", ",", ";", "\"", "7", "true", "Sep="]) {
    expect cell_for(name) == with_marks_by_hand(name)
  }
}

test "a signed number isn't a formula, so neither it nor its apostrophe gets a mark" {
  name = each("", "'", "''", "a,'") + each("-5", "+1.5", "+44 20 7946")
  expect cell_for(name) == name
}

const dance = Round {
  classes: class_header + "'80s Dance,1,,\n",
  learners: learner_header + "Ann,,'80s Dance\n'007,,\n007,,\n=1+1,,\n'=1+1,,\n",
}

const dance_results = first_results([
  "Ann,1,'80s Dance,1,open,",
  "'007,3,,,,",
  "007,2,,,,",
  "'=1+1,5,,,,",
  "''=1+1,4,,,,",
])

test "an apostrophe is only doubled before a formula" with scenarios {
  with_tool(() => {
    printed = dance.printed("assign")
    expect printed.replace("\"", "") == dance_results
  })
}

// Gives each name to a class and to its one learner, and reads their results back.
fn expect_found_again(names: [Text]) {
  classes = names.map(name => Class { name, capacity: 1 })
  learners = names.map(name => Learner { name, choices: [name] })
  outcomes = places.assign(classes, learners, "spring")
  written = write_outcomes(outcomes, is_later_round: each(false, true))
  expect read_results(written, classes, learners) == places.results_of(outcomes)
}

test "a name that was altered for printing still finds its learner or class" (typed: Text) {
  name = unicode.trim(typed)
  if not name.is_empty() { expect_found_again([name]) }
}

test "names that differ only in the marks of a formula are told apart" {
  names = names_from(["'", "=", "-", "+", "@", ",", ";", "\"", " ", "1", "a", "\t"])
  expect_found_again(names.filter(name => unicode.trim(name) == name))
}

test "a name is found if a spreadsheet has dropped its mark" {
  expect read_results(earlier_header + "-Jo,1,\n", [], [Learner { name: "-Jo", choices: [] }])
    == [EarlierResult { learner: "-Jo", lottery_number: 1 }]
}

fn learner_found(cell: Str, names: [Text]) -> Text {
  text = earlier_header + "\"{cell.replace("\"", "\"\"")}\",1,\n"
  read_results(text, [], names.map(name => Learner { name, choices: [] }))[0].learner
}

test "a cell finds the name that's printed that way, or else one that was, or is spelled so" {
  for name in names_from(["'", "=", "-", ",", "\"", "7", "a", "sep="]) {
    var writer = csv.Writer.for_people(',')
    writer.write_row([name])
    before = csv.rows(writer.take_text(), ',')[0][0]
    expect learner_found(before, [name]) == name
    expect learner_found(name, [name]) == name

    longer = "'{name}"
    for each_name in [name, longer] {
      expect learner_found(cell_for(each_name), [name, longer]) == each_name
    }

    // A name that isn't in the list is handed on as it's spelled, for the library to refuse.
    if cell_for(longer) != before { expect learner_found(cell_for(longer), [name]) == longer }
  }
}

test "a learner whose name was altered for printing keeps their place" with scenarios {
  first = Round { classes: just_art, learners: learner_header + "-Jo,,Art\n" }
  with_tool(() => {
    results = first.printed("assign")
    expect csv.rows(results, ',')[1][0] == "'-Jo"
    second = Round { ..first, learners: first.learners + "Kim,,Art\n" }.after(results)
    expect csv.rows(second.printed("assign"), ',')[1..].map(row => row.join(","))
      == ["'-Jo,1,Art,1,open,,Art,", "Kim,2,,,,,,new"]
  })
}

test "a later round finds a name by its right spelling, or by the doubled one" with scenarios {
  doubled = dance_results.replace("'80s", "''80s").replace("'007", "''007")
  round = dance.after(each(dance_results, doubled))
  with_tool(() => {
    expect round.printed("assign").replace("\"", "") == later_results([
      "Ann,1,'80s Dance,1,open,,'80s Dance,",
      "'007,3,,,,,,",
      "007,2,,,,,,",
      "'=1+1,5,,,,,,",
      "''=1+1,4,,,,,,",
    ])
  })
}

test "an older file's spelling is taken for the name that's now printed that way" with scenarios {
  round = Round { classes: just_art, learners: learner_header + "'007,,Art\n''007,,Art\n" }
  with_tool(() => {
    round.expect_rows([`"'007","1","Art","1","open",""`, `"''007","2","","","",""`])
    expect round.after(earlier_header + "''007,1,Art\n'''007,2,\n").run("assign")
      == refusal(1, `"''007" is in the earlier results twice`)
  })
}

test "a name that has left the lists isn't taken for one without its apostrophe" with scenarios {
  renamed = Round {
    classes: dance.classes.replace("'80s", "80s"),
    learners: dance.learners.replace("'80s", "80s"),
  }.after(dance_results)

  with_tool(() => {
    expect renamed.run("assign")
      == refusal(1, `"'80s Dance" is in the earlier results, but isn't a class`)
  })
}

test "a printed name that could be either of two is refused, but a repeated one is read" {
  other = each("=A\nb", "=A\u{fffd}b")
  message = "line 3: this name and line 2's would both print as \"'=A\u{fffd}b\""
  expect class_error(class_header + "=A\tb,1,,\n\"{other}\",1,,\n") == message
  expect read_learners(learner_header + "=A\tb,,\n\"{other}\",,\n") fails BadCell { line: 3, .. }

  expect class_error(class_header + "A\tb,1,,\nA\tb,1,,\n") == "none"
}

test "two learners or classes that would print alike are refused in every round" with scenarios {
  command = each("assign", "explain")
  anns = Round {
    classes: just_art,
    learners: learner_header + "Ann Lee\u{200e},,Art\nAnn Lee\u{200f},,Art\n",
  }

  arts = Round { ..one_place, classes: just_art + "Art\u{200e},1,,\nArt\u{200f},1,,\n" }
  two_anns = refusal(1, "l.csv: line 3: this name and line 2's would both print as \"Ann Lee�\"")
  two_arts = refusal(1, "c.csv: line 4: this name and line 3's would both print as \"Art�\"")
  with_tool(() => {
    expect anns.run(command) == two_anns
    expect arts.run(command) == two_arts
    expect anns.after(later_headings).run(command) == two_anns
    expect arts.after(later_headings).run(command) == two_arts
    expect Round { ..anns, learners: anns.learners.replace("\u{200f}", "") }.run("assign")
      == CommandResult { stdout: first_results(["Ann Lee�,2,,,,", "Ann Lee,1,Art,1,open,"]) }
  })
}

test "names that print alike are found in any column, with their own lines" with scenarios {
  learners = "choices,groups,learner\n\nArt,,Ann\u{200e}\nArt,,Bob\nArt,,Ann\u{200f}\n"
  with_tool(() => {
    expect Round { classes: just_art, learners }.run("assign")
      == refusal(1, `l.csv: line 5: this name and line 3's would both print as "Ann�"`)
  })
}

fn sheet_of(rows: [List<Text>]) -> Text {
  var writer = csv.Writer.for_programs(',')
  for row in rows { writer.write_row(row) }
  writer.take_text()
}

// Returns a few different names, which often differ only in what's altered for printing.
fn close_names(edit rng: random.Rng) -> List<Text> {
  starts: List<Text> = ["A", "a", "=A", "'=A", "7", "'7", "''7"]
  ends: List<Text> = ["", "\u{200b}", "\u{200e}", "\u{202e}", "\u{1b}", "\u{fffd}", "\tb", "\nb"]
  first = rng.below(starts.size - 1)
  Set.of(List.filled_by(3, _ => starts[first + rng.below(2)] + ends[rng.below(ends.size)])).keys()
}

fn print_alike(names: [Text]) -> Bool {
  shown = names.map(name => name.chars.map(c => if c.is_unsafe_to_print() { '�' } else { c }))
  Set.of(shown).size < names.size
}

test "lists are refused if names print alike, or else the next round finds each" with scenarios {
  var rng = random.new(each(0..150))
  class_names = close_names(edit rng)
  names = close_names(edit rng)
  var class_rows: List<List<Text>> = [["class", "capacity", "priority", "reserved"]]
  var learner_rows: List<List<Text>> = [["learner", "groups", "choices"]]
  for name in class_names { class_rows.push([name, "1", "", ""]) }
  for name in names { learner_rows.push([name, "", class_names.join(";")]) }
  round = Round { classes: sheet_of(class_rows), learners: sheet_of(learner_rows) }
  with_tool(() => {
    first = round.run("assign")
    if print_alike(class_names) or print_alike(names) {
      expect first.exit_code == 1 and first.stdout == ""
      return
    }

    expect first.exit_code == 0
    second = round.after(first.stdout).printed("assign")
    expect csv.rows(second, ',')[1..]
      == csv.rows(first.stdout, ',')[1..].map(row => row + [row[2], ""])
  })
}
