// Writes a round's outcomes as CSV, and reads that back as the next round's earlier results.
import places { Class, EarlierResult, Learner, Outcome }
import ./sheets { BadCell, read_count, read_sheet }
import ./spelling

pub fn write_outcomes(outcomes: [Outcome], is_later_round: Bool = false) -> Text {
  var writer = spelling.Writer()
  var headings: List<Text> = ["learner", "lottery", "class", "choice", "place", "reserved for"]
  if is_later_round { headings += ["was", "change"] }
  writer.write_row(headings)
  for outcome in outcomes {
    var cells: List<Text> = [outcome.learner, "{outcome.lottery_number}"]
    if outcome.placement is some(placement) {
      cells += [placement.class, "{placement.choice}"]
      cells += match placement.place {
        :open => ["open", ""]
        :released => ["released", ""]
        :reserved(group) => ["reserved", group]
      }
    } else {
      cells.grow_by(4, "")
    }

    if is_later_round {
      cells += [outcome.earlier?.class else "", change_in(outcome)]
    }

    writer.write_row(cells)
  }

  writer.take_text()
}

fn change_in(outcome: Outcome) -> Text {
  past = outcome.earlier else return "new"
  match (past.class, outcome.placement?.class) {
    (none, none) => ""
    (none, some(_)) => "placed"
    (some(_), none) => "left"
    (some(was), some(now)) => if was == now { "" } else { "moved" }
  }
}

// Reads what `write_outcomes` wrote in the last round, with the names as these lists have them.
// They come from lists.stet, so no two of their names print alike.
pub fn read_results(text: Str, classes: [Class], learners: [Learner]) -> List<EarlierResult> {
  class_names = spelling.Names(classes.map(class => class.name))
  learner_names = spelling.Names(learners.map(learner => learner.name))
  sheet = read_sheet(text, ["learner", "lottery", "class"])
  var results = List<EarlierResult>()
  for row in sheet.rows {
    learner = learner_names.original(sheet.cell(row, "learner"))
    lottery_number = read_count(sheet.cell(row, "lottery")) else fail BadCell {
      line: row.line,
      message: "the lottery number of \"{learner}\" must be a whole number, 1 or more",
    }

    had = sheet.cell(row, "class")
    class: Text? = if had.is_empty() { none } else { class_names.original(had) }
    results.push(EarlierResult { learner, lottery_number, class })
  }

  results
}
