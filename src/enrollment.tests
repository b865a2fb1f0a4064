pub const art = Class { name: "Art", capacity: 2 }
pub const ann = Learner { name: "Ann", choices: ["Art"] }

fn problem_with(classes: [Class], learners: [Learner] = []) -> Text {
  _ = Enrollment(classes, learners, "spring") catch problem { return "{problem}" }
  "none"
}

pub fn art_reserving(reserves: [(Str, Size)]) -> Class {
  Class { ..art, reserves: reserves.map(((group, places)) => Reserve { group, places }) }
}

test "learners are put in lottery order, with their choices looked up" {
  bob = Learner { name: "Bob", groups: ["carer"], choices: ["Yoga", "Art"] }
  enrollment = Enrollment([art, Class { name: "Yoga", capacity: 0 }], [ann, bob], "spring")
  expect enrollment.entrants == [
    Entrant { name: "Bob", groups: ["carer"], choices: [1, 0] },
    Entrant { name: "Ann", groups: [], choices: [0] },
  ]
  expect enrollment.tickets == [1, 0]
}

test "empty lists, and a class that's all reserved, are accepted" {
  expect problem_with([]) == "none"
  expect problem_with([], [Learner { ..ann, choices: [] }]) == "none"
  expect problem_with([art_reserving([("a", 1), ("b", 1), ("c", 0)])], [ann]) == "none"
}

test "a mistake in a class is refused" {
  expect problem_with([Class { ..art, name: " " }]) == "a class has no name"
  expect problem_with([art, art]) == `two classes are named "Art"`
  expect problem_with([Class { ..art, priority: ["a", "b", "a"] }])
    == `"Art" lists the priority group "a" twice`
  expect problem_with([art_reserving([("a", 1), ("a", 1)])])
    == `"Art" reserves places for "a" twice`
  expect problem_with([Class { ..art, only_for: ["a", "b", "a"] }])
    == `"Art" lists the "only for" group "a" twice`
  expect problem_with([art_reserving([("a", 1), ("b", 2)])])
    == `"Art" reserves more places than it has`
}

test "huge reserves don't overflow" {
  most = 1 << 56
  reserves = List.filled_by(300, at => Reserve { group: "{at}", places: most })
  expect problem_with([Class { ..art, capacity: most, reserves }])
    == `"Art" reserves more places than it has`
}

test "a mistake in a learner is refused" {
  expect problem_with([art], [Learner { ..ann, name: "" }]) == "a learner has no name"
  expect problem_with([art], [ann, ann]) == `two learners are named "Ann"`
  expect problem_with([art], [Learner { ..ann, choices: ["Art", "art"] }])
    == `"Ann" chose "art", which isn't a class`
  expect problem_with([art], [Learner { ..ann, choices: ["Art", "Art"] }])
    == `"Ann" chose "Art" twice`
}

test "a group in a condition may also have priority, and a reserve" {
  class = Class { ..art_reserving([("a", 1)]), priority: ["a"], only_for: ["a"] }
  expect problem_with([class], [ann]) == "none"
}
