import ./enrollment { Reserve }

// Has learners apply in the order given, each with a ticket and groups. Returns the tickets of
// those who are turned away, in order. `keepers` are the tickets that had a place before.
fn turned_away(class: Class, applicants: [(Size, List<Text>)], keepers: [Size] = []) -> List<Size> {
  var roll = Roll(class), tickets = List<Size>()
  for (ticket, groups) in applicants {
    if roll.consider(Applicant(class, groups, ticket, keepers.has(ticket))) is some(loser) {
      tickets.push(loser.standing.ticket)
    }
  }

  tickets
}

const art = Class { name: "Art", capacity: 2, priority: ["returning", "local"] }

test "a learner stands in the best priority group that they're in" {
  expect Applicant(art, ["local", "returning"], 7).standing == Standing { tier: 0, ticket: 7 }
  expect Applicant(art, ["carer", "local"], 7).standing.tier == 1
  expect Applicant(art, ["carer"], 7).standing.tier == 2
}

test "nobody is turned away while there's room" {
  expect turned_away(art, [(0, []), (1, [])]) == []
}

test "priority comes before the lottery, and the lottery breaks ties" {
  expect turned_away(art, [(0, []), (2, ["local"]), (3, ["returning"]), (1, ["local"]), (4, [])])
    == [0, 2, 4]
}

test "a class with no places turns everyone away" {
  expect turned_away(Class { ..art, capacity: 0 }, [(0, ["returning"])]) == [0]
}

// Returns a class with one reserved place for each of these groups.
fn reserving(groups: [Text], capacity: Size) -> Class {
  Class { ..art, capacity, reserves: groups.map(group => Reserve { group, places: 1 }) }
}

test "a member has first call on a reserved place, whatever their priority" {
  expect turned_away(reserving(["carer"], 1), [(0, ["returning"]), (1, ["carer"])]) == [0]
  expect turned_away(reserving(["carer"], 1), [(1, ["carer"]), (0, ["returning"])]) == [0]
}

test "members compete for a reserved place by priority" {
  expect turned_away(reserving(["carer"], 1), [(0, ["carer"]), (1, ["carer", "local"])]) == [0]
}

test "a reserved place that no member takes goes to the strongest of the rest" {
  expect turned_away(reserving(["carer"], 2), [(0, []), (1, []), (2, ["local"])]) == [1]
}

test "reserved places fill before open ones" {
  expect turned_away(reserving(["carer"], 2), [(0, ["carer"]), (1, []), (2, ["carer"])]) == [2]
}

test "a member who loses a reserved place still competes for an open one" {
  expect turned_away(reserving(["carer"], 2), [(1, ["carer"]), (2, []), (0, ["carer"])]) == [2]
}

test "a learner in two groups changes reserves to let another member in" {
  class = reserving(each(["carer", "jobless"], ["jobless", "carer"]), 2)
  expect turned_away(class, [(0, []), (1, ["carer", "jobless"]), (2, ["carer"])]) == [0]
}

test "several learners change reserves, to displace the weakest member" {
  class = reserving(["a", "b", "c"], 3)
  expect turned_away(class, [(0, ["a", "b"]), (1, ["b", "c"]), (3, ["c"]), (2, ["a"])]) == [3]
}

test "a learner in two groups uses only one place" {
  expect turned_away(reserving(["a", "b"], 2), [(0, []), (1, ["a", "b"]), (2, [])]) == [2]
}

test "a chain of moves can run through every reserve, to the only free place" {
  groups = List.filled_by(40, at => "group {at}")
  var applicants: List<(Size, List<Text>)> = [(0, [])]
  for at in 1..40 { applicants.push((at, copy groups[at - 1..=at])) }
  applicants += [(40, [groups[0]]), (41, [groups[0]])]
  expect turned_away(reserving(groups, 40), applicants) == [0, 41]
}

test "a reserve that has refused someone still gives up a member who can move elsewhere" {
  applicants: List<(Size, List<Text>)> = [(2, ["a"]), (3, ["a"]), (0, []), (1, ["a", "b"])]
  expect turned_away(reserving(["a", "b"], 2), applicants) == [3, 0]
}

test "a keeper comes before every priority group" {
  expect turned_away(art, [(0, ["returning"]), (1, ["returning"]), (2, [])], keepers: [2]) == [1]
}

test "a keeper holds on to a released place that a member wants" {
  class = reserving(["carer"], 1)
  expect turned_away(class, [(1, []), (0, ["carer"])], keepers: [1]) == [0]
  expect turned_away(class, [(0, ["carer"]), (1, [])], keepers: [1]) == [0]
}

test "a keeper who is a member fills the reserve, so another member has no first call" {
  applicants: List<(Size, List<Text>)> = [(0, []), (1, ["carer"]), (2, ["carer"])]
  expect turned_away(reserving(["carer"], 2), applicants, keepers: [2]) == [1]
}

test "a keeper changes reserves to let a member in" {
  applicants: List<(Size, List<Text>)> = [(2, ["a", "b"]), (0, []), (1, ["a"])]
  expect turned_away(reserving(["a", "b"], 2), applicants, keepers: [2]) == [0]
}

test "members of different groups compete for the places that keepers leave" {
  applicants: List<(Size, List<Text>)> = [
    (3, ["a"]),
    (4, ["a"]),
    (2, ["b"]),
    (9, []),
    (5, ["a"]),
    (0, []),
    (1, ["a"]),
  ]
  expect turned_away(reserving(["a", "b"], 2), applicants, keepers: [9]) == [4, 3, 5, 0, 2]
}
