import random
import ../samples { mixed_terms, spring_term, summer_term }
import ./harness { class_header, earlier_header, learner_header, round_of, spring_results }

pub fn class_error(text: Str) -> Text {
  _ = read_classes(text) catch e { return "{e}" }
  "none"
}

fn results_error(rows: Str) -> Text {
  _ = read_results(earlier_header + rows, [], []) catch e { return "{e}" }
  "none"
}

test "classes are read with their priority groups and reserves" {
  expect read_classes(
    class_header + "Art,3,returning,carers=1; out of work = 1\nYoga,1,,\n"
  ).classes == spring_term().classes
}

test "a term reads back as it was written, with every list in its order" {
  for term in mixed_terms(200) {
    round = round_of(term)
    expect read_classes(round.classes).classes == term.classes
    expect read_learners(round.learners) == term.learners
  }
}

test "a sheet may have other columns, capitals, spaces and empty rows" {
  text =
    "\u{feff}Choices, Learner ,Phone,Groups\r\n\"Art, advanced; Yoga;\", Ann ,555,a;b\r\n,,,\r\n"
  expect read_learners(text)
    == [Learner { name: "Ann", groups: ["a", "b"], choices: ["Art, advanced", "Yoga"] }]
}

test "a missing column is refused, even with no rows" {
  expect class_error("class,capacity,priority,reserve\n")
    == `line 1: there's no column named "reserved"`
  expect read_learners("") fails BadCell { line: 1, .. }
}

test "a capacity must be a whole number" {
  capacity = each("", "-1", "2.5", "ten", "99999999999999999999", "9000000000000000000")
  expect class_error(class_header + "Art,1,,\nYoga,{capacity},,\n")
    == "line 3: the capacity must be a whole number, 0 or more"
}

test "a reserve needs a group and a number" {
  reserve = each("carers", "carers=", "=1", "carers=-1", "carers=1 local=1")
  expect class_error(class_header + "Art,1,,{reserve}\n")
    == "line 2: write a reserve as GROUP=PLACES, and not \"{reserve}\""
}

test "a class that nobody could choose is refused" {
  expect class_error(class_header + "Art; advanced,1,,\n")
    == "line 2: a class's name can't have a semicolon"
}

test "any text is read or refused, with no panic" (text: Text) {
  _ = class_error(class_header + text)
  _ = read_learners(learner_header + text) catch _ { [] }
  _ = results_error(text)
}

test "outcomes are written a row for each learner" {
  term = spring_term()
  expect write_outcomes(places.assign(term.classes, term.learners, term.seed)) == spring_results
}

test "each row has its own outcome's lottery number, class, choice and place" {
  for term in mixed_terms(200) {
    outcomes = places.assign(term.classes, term.learners, term.seed)
    expect write_outcomes(outcomes).lines()[1..].map(line => copy line) == outcomes.map(outcome => {
      start = "{outcome.learner},{outcome.lottery_number}"
      got = outcome.placement else return "{start},,,,"
      kind: Text = match got.place {
        :open => "open,"
        :released => "released,"
        :reserved(group) => "reserved,{group}"
      }

      "{start},{got.class},{got.choice},{kind}"
    })
  }
}

test "an empty row is ignored above the headings, and when it's short" {
  text = each(",,\nlearner,groups,choices\nAnn,,Art\n", learner_header + "Ann,,Art\n \n")
  expect read_learners(text) == [Learner { name: "Ann", choices: ["Art"] }]
}

test "other columns may share a heading" {
  expect read_learners("learner,Phone,groups,choices,Phone\nAnn,555,,Art,556\n")
    == [Learner { name: "Ann", choices: ["Art"] }]
}

test "a missing column is reported on the line of the headings" {
  expect class_error("\n\nclass,capacity,priority\n")
    == `line 3: there's no column named "reserved"`
}

// Writes the rows with other columns among theirs, in any order, and with empty rows anywhere.
fn cluttered(rows: [List<Text>], edit rng: random.Rng) -> Text {
  others: List<Text> = ["", " ", "note", "Note", "phone"]
  blanks: List<Text> = ["", " ", "\t", "\u{a0}", `""`]
  var order = List.filled_by(rows[0].size + rng.below(4), at => at)
  rng.shuffle(edit order)

  var lines = List<Text>()
  for row in rows {
    var cells = copy row
    while cells.size < order.size { cells.push(others[rng.below(others.size)]) }
    lines.push(order.map(at => cells[at]).join(","))
  }

  for _ in 0..rng.below(4) {
    empty_row = List.filled(1 + rng.below(order.size + 2), blanks[rng.below(blanks.size)])
    lines.insert(rng.below(lines.size + 1), empty_row.join(","))
  }

  lines.join(if rng.below(2) == 0 { "\n" } else { "\r\n" })
}

test "other columns and empty rows never change what's read" (seed: Int) {
  var rng = random.new(seed)
  classes: List<List<Text>> = [
    ["Class", "capacity", " priority", "RESERVED"],
    ["Art", "3", "returning", "carers=1; out of work=1"],
    ["Yoga", "1", "", ""],
  ]
  var learners: List<List<Text>> = [["learner", "Groups ", "choices"]]
  for learner in spring_term().learners {
    learners.push([learner.name, learner.groups.join(";"), learner.choices.join(";")])
  }

  expect read_classes(cluttered(classes, edit rng)).classes == spring_term().classes
  expect read_learners(cluttered(learners, edit rng)) == spring_term().learners

  term = summer_term()
  var results: List<List<Text>> = [["Learner", " lottery", "CLASS"]]
  for past in term.earlier {
    results.push([past.learner, " {past.lottery_number}", past.class else ""])
  }

  expect read_results(cluttered(results, edit rng), term.classes, term.learners) == term.earlier
}

// Reading any of these could silently drop someone's choice.
test "a repeated column that's needed is refused, and so is a row of the wrong length" {
  expect read_learners(
    "learner,groups,choices,{each("choices", " Choices")}\nAnn,,Art,Yoga\n"
  ) fails csv.ParseError { line: 1, kind: :duplicate_column }
  expect read_learners(
    learner_header + "{each("Ann,,Art,Yoga", "Ann,Art")}\n"
  ) fails csv.ParseError { line: 2, kind: :wrong_cell_count }
}

test "a later round's rows say what each learner had, and what changed" {
  var term = summer_term()
  term.learners[1].choices = []
  term.learners.push(Learner { name: "Eve", choices: [] })
  outcomes = places.assign_after(term.earlier, term.classes, term.learners, term.seed)
  written = write_outcomes(outcomes, is_later_round: true)
  expect written.lines().map(line => line.split(',').list()[6..].join(","))
    == ["was,change", "Yoga,moved", "Art,left", "Art,moved", "Art,", ",placed", ",new"]
  expect read_results(written, term.classes, term.learners) == places.results_of(outcomes)
}

test "a lottery number must be a whole number" {
  expect results_error("Ann,{each("", "-1", "1.0", "one", "99999999999999999999")},\n")
    == `line 2: the lottery number of "Ann" must be a whole number, 1 or more`
}

test "a condition is read like the other columns" (seed: Int) {
  var rng = random.new(seed)
  rows: List<List<Text>> = [
    ["class", "capacity", "priority", "reserved", each("only for", " Only For ")],
    ["Art", "1", "", "", " over 60 ;; a=b;"],
    ["Yoga", "1", "", "", each("", " ; ")],
  ]
  expect read_classes(cluttered(rows, edit rng)).classes == [
    Class { name: "Art", capacity: 1, only_for: ["over 60", "a=b"] },
    Class { name: "Yoga", capacity: 1 },
  ]
}
