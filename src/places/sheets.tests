// What all three files have in common, through their own readers.
import places { Class, Learner }
import random
import ../samples { spring_term, summer_term }
import ./harness { class_header, learner_header }
import ./lists { class_error, read_classes, read_learners }
import ./results { read_results, results_error }

test "a sheet may have other columns, capitals, spaces and empty rows" {
  text =
    "\u{feff}Choices, Learner ,Phone,Groups\r\n\"Art, advanced; Yoga;\", Ann ,555,a;b\r\n,,,\r\n"
  expect read_learners(text)
    == [Learner { name: "Ann", groups: ["a", "b"], choices: ["Art, advanced", "Yoga"] }]
}

test "a missing column is refused, even with no rows" {
  expect class_error("class,capacity,priority,reserve\n")
    == `line 1: there's no column named "reserved"`
  expect read_learners("") fails BadCell { line: 1, .. }
}

test "any text is read or refused, with no panic" (text: Text) {
  _ = class_error(class_header + text)
  _ = read_learners(learner_header + text) catch _ { [] }
  _ = results_error(text)
}

test "an empty row is ignored above the headings, and when it's short" {
  text = each(",,\nlearner,groups,choices\nAnn,,Art\n", learner_header + "Ann,,Art\n \n")
  expect read_learners(text) == [Learner { name: "Ann", choices: ["Art"] }]
}

test "other columns may share a heading" {
  expect read_learners("learner,Phone,groups,choices,Phone\nAnn,555,,Art,556\n")
    == [Learner { name: "Ann", choices: ["Art"] }]
}

test "a missing column is reported on the line of the headings" {
  expect class_error("\n\nclass,capacity,priority\n")
    == `line 3: there's no column named "reserved"`
}

// Writes the rows with other columns among theirs, in any order, and with empty rows anywhere.
fn cluttered(rows: [List<Text>], edit rng: random.Rng) -> Text {
  others: List<Text> = ["", " ", "note", "Note", "phone"]
  blanks: List<Text> = ["", " ", "\t", "\u{a0}", `""`]
  var order = List.filled_by(rows[0].size + rng.below(4), at => at)
  rng.shuffle(edit order)

  var lines = List<Text>()
  for row in rows {
    var cells = copy row
    while cells.size < order.size { cells.push(others[rng.below(others.size)]) }
    lines.push(order.map(at => cells[at]).join(","))
  }

  for _ in 0..rng.below(4) {
    empty_row = List.filled(1 + rng.below(order.size + 2), blanks[rng.below(blanks.size)])
    lines.insert(rng.below(lines.size + 1), empty_row.join(","))
  }

  lines.join(if rng.below(2) == 0 { "\n" } else { "\r\n" })
}

test "other columns and empty rows never change what's read" (seed: Int) {
  var rng = random.new(seed)
  classes: List<List<Text>> = [
    ["Class", "capacity", " priority", "RESERVED"],
    ["Art", "3", "returning", "carers=1; out of work=1"],
    ["Yoga", "1", "", ""],
  ]
  var learners: List<List<Text>> = [["learner", "Groups ", "choices"]]
  for learner in spring_term().learners {
    learners.push([learner.name, learner.groups.join(";"), learner.choices.join(";")])
  }

  expect read_classes(cluttered(classes, edit rng)).classes == spring_term().classes
  expect read_learners(cluttered(learners, edit rng)) == spring_term().learners

  term = summer_term()
  var results: List<List<Text>> = [["Learner", " lottery", "CLASS"]]
  for past in term.earlier {
    results.push([past.learner, " {past.lottery_number}", past.class else ""])
  }

  expect read_results(cluttered(results, edit rng), term.classes, term.learners) == term.earlier
}

// Reading any of these could silently drop someone's choice.
test "a repeated column that's needed is refused, and so is a row of the wrong length" {
  expect read_learners(
    "learner,groups,choices,{each("choices", " Choices")}\nAnn,,Art,Yoga\n"
  ) fails csv.ParseError { line: 1, kind: :duplicate_column }
  expect read_learners(
    learner_header + "{each("Ann,,Art,Yoga", "Ann,Art")}\n"
  ) fails csv.ParseError { line: 2, kind: :wrong_cell_count }
}

test "a condition is read like the other columns" (seed: Int) {
  var rng = random.new(seed)
  rows: List<List<Text>> = [
    ["class", "capacity", "priority", "reserved", each("only for", " Only For ")],
    ["Art", "1", "", "", " over 60 ;; a=b;"],
    ["Yoga", "1", "", "", each("", " ; ")],
  ]
  expect read_classes(cluttered(rows, edit rng)).classes == [
    Class { name: "Art", capacity: 1, only_for: ["over 60", "a=b"] },
    Class { name: "Yoga", capacity: 1 },
  ]
}
