// The warnings about ignored columns, groups and keepers, through the command.
import csv
import random
import server/scenarios { CommandResult }
import ../samples { later_terms, random_term }
import ./harness {
  Round, both_in_gentle, class_header, class_header_with, earlier_header, first_results, gentle,
  later_results, learner_header, one_place, only_for, refusal, round_of, spring_learners,
  spring_results, warnings,
}
import ./main { with_tool }

fn ignored(heading: Str) -> Text {
  "there's no column \"only for\", and the column \"{heading}\" is ignored"
}

test "a misspelled heading for the conditions gets a warning" with scenarios {
  heading = each("only_for", "Only four", "")
  with_tool(() => {
    expect gentle(heading).run("assign")
      == CommandResult { stdout: both_in_gentle, stderr: warnings([ignored(heading)]) }
    expect gentle(heading).run("explain").stderr == warnings([ignored(heading)])
    expect gentle().run("assign")
      == CommandResult { stdout: first_results(["Ann,2,,,,", "Bob,1,Gentle,1,open,"]) }
  })
}

test "only the classes' filled columns get a warning, until there's an `only for`" with scenarios {
  rooms = class_header_with("room,tutor") + "Gentle,2,over 60,,B4,\n"
  settled = class_header_with("room,tutor,only for") + "Gentle,2,over 60,,B4,,\n"
  phones = "learner,groups,choices,phone\nAnn,,Gentle,555\nBob,over 60,Gentle,556\n"
  learners = each(gentle().learners, phones)
  with_tool(() => {
    expect Round { classes: rooms, learners }.run("assign")
      == CommandResult { stdout: both_in_gentle, stderr: warnings([ignored("room")]) }
    expect Round { classes: settled, learners }.run("assign")
      == CommandResult { stdout: both_in_gentle }
  })
}

test "no filled column is dropped in silence while the conditions may be missing" with scenarios {
  headings: List<Text> = ["", "Room", "Room", "only  for", "ONLY-FOR", "Réservé", "groups"]
  blanks: List<Text> = ["", " ", "\u{a0}", `""`]
  var rng = random.new(each(0..60))
  var columns: List<List<Text>> = [
    ["Class", "Art", "Yoga"],
    ["capacity", "1", "1"],
    [" priority", "local", ""],
    ["reserved", "", ""],
  ]
  has_conditions = rng.below(4) == 0
  if has_conditions { columns.push([" Only For", "", ""]) }
  rng.shuffle(edit columns)

  var expected = List<Text>()
  for _ in 0..rng.below(5) {
    heading = headings[rng.below(headings.size)]
    var column: List<Text> = [" {heading}\u{a0}"]
    for _ in 0..2 { column.push(blanks[rng.below(blanks.size)]) }
    if rng.below(3) > 0 {
      column[1 + rng.below(2)] = if rng.below(2) == 0 { "local" } else { ";" }
      if not has_conditions { expected.push(ignored(heading)) }
    }

    columns.insert(rng.below(columns.size + 1), column)
  }

  sheet = List.filled_by(3, row => columns.map(column => column[row]).join(",")).join("\n")
  command = each("assign", "explain")
  with_tool(() => {
    plain = Round { ..one_place, classes: one_place.classes + "Yoga,1,,\n" }.run(command)
    ran = Round { ..one_place, classes: sheet }.run(command)
    expect ran.exit_code == 0 and ran.stdout == plain.stdout
    expect ran.stderr.lines().sorted() == warnings(expected).lines().sorted()
  })
}

test "a group that may be misspelled gets a warning, and the run goes on" with scenarios {
  round = Round { ..one_place, learners: learner_header + "Ann,Local,Art\n" }
  with_tool(() => {
    expect round.run("assign") == CommandResult {
      stdout: first_results(["Ann,1,Art,1,open,"]),
      stderr: warnings([
        `no learner is in the group "local"`,
        `no class names the group "Local"`,
        `the groups "Local" and "local" differ only in case`,
      ]),
    }
  })
}

test "a condition's group gets a warning only while nobody is in it" with scenarios {
  round = Round { classes: only_for(yoga: "over 60") }
  with_tool(() => {
    expect round.run("assign") == CommandResult {
      stdout: spring_results.replace("Ann,2,Yoga,2,open,", "Ann,2,,,,"),
      stderr: warnings([
        `no learner is in the group "carers"`,
        `no learner is in the group "over 60"`,
      ]),
    }

    expect Round { ..round, learners: spring_learners.replace("Ann,,", "Ann,over 60,") }.run(
      "assign"
    )
      == CommandResult {
        stdout: spring_results,
        stderr: warnings([`no learner is in the group "carers"`]),
      }
  })
}

fn with_spellings(one: Str, other: Str, bobs_group: Str = "") -> Round {
  Round {
    classes: class_header + "Art,1,,{one}=1\nYoga,1,,{other}=1\n",
    learners: learner_header + "Ann,{one},Yoga\nBob,{bobs_group},Yoga\nCy,{other},Art\n",
  }
}

test "groups that differ only in case get one warning, and stay apart" with scenarios {
  command = each("assign", "explain")
  with_tool(() => {
    with_spellings("out of work", "Out of work")
      .expect_rows(["Ann,2,,,,", "Bob,1,Yoga,1,released,", "Cy,3,Art,1,released,"])
    expect with_spellings("out of work", "Out of work").run(command).stderr
      == warnings([`the groups "Out of work" and "out of work" differ only in case`])
    expect with_spellings("émigré", "Émigré").run(command).stderr
      == warnings([`the groups "Émigré" and "émigré" differ only in case`])
    expect with_spellings("out of work", "Out of work", "OUT OF WORK").run(command).stderr
      == warnings([
        `no class names the group "OUT OF WORK"`,
        `the groups "OUT OF WORK" and "Out of work" and "out of work" differ only in case`,
      ])
  })
}

test "every set of spellings gets one warning, wherever they are in the lists" with scenarios {
  // Each row is one group. The rows, and the spellings in each, are in order of their code points.
  groups: List<List<Text>> = [
    ["CARERS", "Carers", "carers"],
    ["Emigre", "emigre"],
    ["GROSS", "Groß", "groß"],
    ["YAŞLI", "Yaşlı", "yaşlı"],
    ["işçi", "İŞÇİ", "İşçi"],
    ["ÉMIGRÉ", "Émigré", "émigré"],
    ["ΝΈΟΣ", "Νέος", "νέος"],
    ["ПЕНСИЯ", "Пенсия", "пенсия"],
    ["𐐀𐐁", "𐐀𐐩", "𐐨𐐩"],
  ]
  var rng = random.new(each(0..60)), used = List<Text>(), expected = List<Text>()
  for spellings in groups {
    chosen = spellings.filter(_ => rng.below(2) == 0)
    used += chosen
    if chosen.size > 1 {
      expected.push("the groups \"{chosen.join(`" and "`)}\" differ only in case")
    }
  }

  // A spelling may be in any of four cells: a priority, a reserve, a condition or a learner's.
  rng.shuffle(edit used)
  var cells = List.filled(4, List<Text>())
  for group in used {
    for _ in 0..=rng.below(3) { cells[rng.below(4)].push_unique(group) }
  }

  cells[1] = cells[1].map(group => "{group}=0")
  lists = cells.map(cell => cell.join(";"))
  command = each("assign", "explain")
  with_tool(() => {
    ran = Round {
      classes: class_header_with("only for") + "Art,1,{lists[..3].join(",")}\n",
      learners: learner_header + "Ann,{lists[3]},Art\n",
    }.run(command)

    expect ran.exit_code == 0
    about_case = ran.stderr.lines().filter(line => not line.starts_with("places: warning: no "))
    expect about_case.sorted() == warnings(expected).lines().sorted()
  })
}

fn unmet(learner: Str, class: Str) -> Text {
  "\"{learner}\" keeps a place in \"{class}\", but doesn't meet its condition"
}

// Ann got in while the heading was misspelled. It has been mended, and Cy has applied.
const mended =
  Round { ..gentle(), learners: gentle().learners + "Cy,over 60,Gentle\n" }.after(both_in_gentle)

test "assign names a keeper who doesn't meet the condition, and explain doesn't" with scenarios {
  with_tool(() => {
    mended.expect_rows([
      "Ann,2,Gentle,1,open,,Gentle,", "Bob,1,Gentle,1,open,,Gentle,", "Cy,3,,,,,,new",
    ])
    expect mended.run("assign").stderr == warnings([unmet("Ann", "Gentle")])
    expect mended.run("explain").stderr == ""
  })
}

test "keepers are named in the learners' order, as the lists spell them" with scenarios {
  round = Round {
    classes: class_header_with("only for") + "=Art,2,,,over 60\n",
    learners: learner_header + "-Jo,,=Art\nAnn,,=Art\nBob,over 60,=Art\n",
  }.after(earlier_header + "Ann,1,'=Art\n'-Jo,2,'=Art\n")

  with_tool(() => {
    expect round.run("assign") == CommandResult {
      stdout: later_results([
        `"'-Jo","2","'=Art","1","open","","'=Art",""`,
        `"Ann","1","'=Art","1","open","","'=Art",""`,
        "Bob,3,,,,,,new",
      ]),
      stderr: warnings([unmet("-Jo", "=Art"), unmet("Ann", "=Art")]),
    }
  })
}

test "a learner who moves on from such a place gets no warning" with scenarios {
  round = Round {
    ..mended,
    classes: mended.classes + "Art,1,,,\n",
    learners: mended.learners.replace("Ann,,Gentle", "Ann,,Art; Gentle"),
  }

  with_tool(() => {
    round.expect_rows([
      "Ann,2,Art,1,open,,Gentle,moved", "Bob,1,Gentle,1,open,,Gentle,", "Cy,3,Gentle,1,open,,,new",
    ])
    expect round.run("assign").stderr == ""
  })
}

test "assign names just those who end in a class that isn't for them" with scenarios {
  var named = 0
  with_tool(() => {
    for term in later_terms(List.filled_by(100, seed => random_term(seed))) {
      ran = round_of(term).run("assign")
      var expected = List<Text>()
      for at, row in csv.rows(ran.stdout, ',')[1..] {
        class = term.classes.first_where(class => class.name == row[2]) else continue
        is_member = term.learners[at].groups.any(group => class.only_for.has(group))
        if class.only_for.is_empty() or is_member { continue }
        expect row[6] == class.name
        expected.push(unmet(row[0], class.name))
        named += 1
      }

      about_groups = round_of(term).run("explain").stderr
      expect not about_groups.contains("keeps a place")
      expect ran.stderr == about_groups + warnings(expected)
    }
  })

  expect named >= 20
}

const misspelled = Round {
  classes: class_header_with("room") + "Art,1,local,,B4\n",
  learners: learner_header + "Ann,Local,Art\nBob,,Art\n",
}

const about_misspelled = warnings([
  ignored("room"),
  `no learner is in the group "local"`,
  `no class names the group "Local"`,
  `the groups "Local" and "local" differ only in case`,
])

test "the warnings about columns come before those about groups" with scenarios {
  with_tool(() => {
    expect misspelled.run("assign") == CommandResult {
      stdout: first_results(["Ann,2,,,,", "Bob,1,Art,1,open,"]),
      stderr: about_misspelled,
    }
  })
}

test "an unknown learner is refused after the warnings, and refused lists get none" with scenarios {
  with_tool(() => {
    unknown = refusal(1, `there's no learner named "Cy"`)
    expect misspelled.run("explain --learner Cy")
      == CommandResult { ..unknown, stderr: about_misspelled + unknown.stderr }
    expect Round { ..misspelled, learners: misspelled.learners + "Cy,,Yoga\n" }.run("assign")
      == refusal(1, `"Cy" chose "Yoga", which isn't a class`)
  })
}
