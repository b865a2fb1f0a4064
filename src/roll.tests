// Has learners apply in the order given, each with a ticket and groups. Returns the tickets of
// those who are turned away, in order.
fn turned_away(class: Class, applicants: [(Size, List<Text>)]) -> List<Size> {
  var roll = Roll(class), tickets = List<Size>()
  for (ticket, groups) in applicants {
    if roll.consider(Applicant(class, groups, ticket)) is some(loser) {
      tickets.push(loser.standing.ticket)
    }
  }

  tickets
}

const art = Class { name: "Art", capacity: 2, priority: ["returning", "local"] }

test "a learner stands in the best priority group that they're in" {
  expect Applicant(art, ["local", "returning"], 7).standing == Standing { tier: 0, ticket: 7 }
  expect Applicant(art, ["carer", "local"], 7).standing.tier == 1
  expect Applicant(art, ["carer"], 7).standing.tier == 2
}

test "nobody is turned away while there's room" {
  expect turned_away(art, [(0, []), (1, [])]) == []
}

test "priority comes before the lottery, and the lottery breaks ties" {
  expect turned_away(art, [(0, []), (2, ["local"]), (3, ["returning"]), (1, ["local"]), (4, [])])
    == [0, 2, 4]
}

test "a class with no places turns everyone away" {
  expect turned_away(Class { ..art, capacity: 0 }, [(0, ["returning"])]) == [0]
}
