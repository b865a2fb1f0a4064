// Nothing in the files can add a line to what the command prints, or send commands to a terminal.
import server/scenarios
import ./harness {
  Round, both_in_gentle, class_header, earlier_header, gentle, just_art, learner_header, one_place,
  only_for,
}
import ./main { with_tool }

// On a terminal, this name would move up a line and rub out Ann's row.
test "a name can't change what the registrar sees of other rows" with scenarios {
  learners = one_place.learners.replace("Bob", "\u{1b}[A\u{1b}[2KBob")
  with_tool(() => {
    rows = Round { ..one_place, learners }.printed("assign")
    expect rows.lines()[2].starts_with("\u{fffd}[A\u{fffd}[2KBob,")
  })
}

// Runs both commands with `mark` in the name of each learner, class and group, and then provokes
// the refusals that quote a name. Returns all that was printed.
fn printed_with(mark: Char) -> Text {
  var printed = ""
  with_tool(() => {
    marked_classes = class_header + "\"A{mark}a\",1,\"g{mark}g\",\"g{mark}g=1\"\n"
    applying = "\"g{mark}g; stray{mark}g\",\"A{mark}a\"\n"
    marked_learners = learner_header + "\"B{mark}b\",{applying}\"C{mark}c\",{applying}"
    for (more_classes, more_learners, exit_code) in [
      (Text(), Text(), u8(0)),
      (Text(), "\"D{mark}d\",,\"no{mark}class\"\n", u8(1)),
      ("Yoga,1,,\"no{mark}number\"\n", Text(), u8(1)),
    ] {
      round = Round {
        classes: marked_classes + more_classes,
        learners: marked_learners + more_learners,
      }

      for command in ["assign", "explain"] {
        ran = round.run(command)
        expect ran.exit_code == exit_code
        printed += ran.stdout + ran.stderr.replace("\t", " ")  // A message may keep its tabs.
      }
    }
  })

  printed
}

test "no name adds a line or a control character to anything that's printed" with scenarios {
  mark = Char.of(u32(each(each(0..0x20), each(0x7f..0xa0), each(0x2028..0x202f))))
    else panic("these are all characters")
  printed = printed_with(mark)
  expect printed.chars.all(c => c == '\n' or not c.is_unsafe_to_print())
  expect printed.count("\n") == printed_with('x').count("\n")
}

// These break a line, start a command to a terminal, or reverse the text that follows.
const marks = ["\n", "\r", "\u{1b}", "\u{9b}", "\u{202e}"]

test "an earlier name can't add a line or a control character to what's printed" with scenarios {
  mark = each(marks)
  lists = Round {
    classes: class_header + "\"A{mark}a\",1,,\n",
    learners: learner_header + "Ann,,\n",
  }

  results = earlier_header + "Ann,1,A\u{fffd}a\n"
  with_tool(() => {
    lists.after(results).expect_rows(["Ann,1,,,,,A\u{fffd}a,left"])
    expect lists.after(results).printed("explain").ends_with(" you had a place in A\u{fffd}a.\n")
    message = lists.after("{results}\"B{mark}b\",2,\n").run("assign").stderr
    expect message.starts_with(`places: "B`) and not message.trim_suffix("\n").contains(mark)
  })
}

test "a condition's group can't add a line or a control character to what's printed"
    with scenarios {
  mark = each(marks)
  with_tool(() => {
    told = Round { classes: only_for(art: "\"a{mark}b\"") }.run("explain --learner Zoë").stdout
    expect told.ends_with(" is only for members of \"a\u{fffd}b\".\n")
    message = Round { classes: only_for(art: "\"a{mark}b;a{mark}b\"") }.run("assign").stderr
    expect message.starts_with(`places: "Art"`) and not message.trim_suffix("\n").contains(mark)
  })
}

test "a warning about a column, a keeper or a spelling is one line, whatever it quotes"
    with scenarios {
  mark = each(marks)
  column = gentle("\"only{mark}for\"")
  keeper = Round {
    ..gentle(),
    learners: gentle().learners.replace("Ann", "\"A{mark}n\"") + "Cy,over 60,Gentle\n",
  }.after(both_in_gentle.replace("Ann", "A�n"))

  spellings = Round {
    classes: just_art + "Yoga,1,\"a{mark}a;A{mark}a\",\n",
    learners: learner_header + "Ann,\"a{mark}a;A{mark}a\",\n",
  }

  with_tool(() => {
    for round in [column, keeper, spellings] {
      ran = round.run("assign")
      expect ran.exit_code == 0 and ran.stderr.starts_with("places: warning: ")
      expect not ran.stderr.trim_suffix("\n").chars.any(c => c.is_unsafe_to_print())
    }
  })
}
