import ./enrollment { Class, Learner, Reserve }

// Returns the names in each class. With this seed, the lottery's order is Bob, Ann, Cy, Dee.
fn class_lists(classes: [Class], learners: [Learner]) -> List<Text> {
  enrollment = Enrollment(classes, learners, "spring")
  run(enrollment).rolls.map(roll => {
    roll.seats.map(seat => enrollment.entrants[seat.holder.standing.ticket].name).sorted().join(" ")
  })
}

fn learner(name: Str, choices: List<Text>, groups: List<Text> = []) -> Learner {
  Learner { name, groups, choices }
}

test "the lottery's loser gets their next choice, or nothing" {
  classes = [Class { name: "Art", capacity: 1 }, Class { name: "Yoga", capacity: 5 }]
  learners = [learner("Ann", ["Art", "Yoga"]), learner("Bob", ["Art"]), learner("Cy", ["Art"])]
  expect class_lists(classes, learners) == ["Bob", "Ann"]
}

test "ranking a class second doesn't weaken a claim to it" {
  classes = [
    Class { name: "Art", capacity: 1, priority: ["local"] },
    Class { name: "Yoga", capacity: 1 },
  ]
  learners = [
    learner("Ann", ["Yoga"]),
    learner("Bob", ["Art", "Yoga"]),
    learner("Cy", ["Art"], ["local"]),
  ]
  expect class_lists(classes, learners) == ["Cy", "Bob"]
}

test "of two stable results, the learners get the one that they prefer" {
  classes = [
    Class { name: "Art", capacity: 1, priority: ["painter"] },
    Class { name: "Yoga", capacity: 1, priority: ["yogi"] },
  ]
  learners = [
    learner("Ann", ["Yoga", "Art"], ["painter"]),
    learner("Bob", ["Art", "Yoga"], ["yogi"]),
  ]
  expect class_lists(classes, learners) == ["Bob", "Ann"]
}

const art_for_carers = Class {
  name: "Art",
  capacity: 1,
  reserves: [Reserve { group: "carer", places: 1 }],
}

test "a released place goes to a learner who could have had a second choice" {
  classes = [art_for_carers, Class { name: "Yoga", capacity: 5 }]
  learners = [learner("Ann", ["Art"]), learner("Bob", ["Art", "Yoga"])]
  expect class_lists(classes, learners) == ["Bob", ""]
}

test "a place isn't released if a member needs it as a later choice" {
  classes = [art_for_carers, Class { name: "Yoga", capacity: 1 }]
  learners = [
    learner("Ann", ["Art"]),
    learner("Bob", ["Yoga"]),
    learner("Cy", ["Yoga", "Art"], ["carer"]),
  ]
  expect class_lists(classes, learners) == ["Cy", "Bob"]
}

test "a learner who doesn't meet a condition goes on, and leaves even their reserve empty" {
  classes = [Class { ..art_for_carers, only_for: ["local"] }, Class { name: "Yoga", capacity: 5 }]
  expect class_lists(classes, [learner("Ann", ["Art", "Yoga"], ["carer"])]) == ["", "Ann"]
}

test "any of a condition's groups will do, and none gives priority" {
  classes = [Class { name: "Art", capacity: 1, only_for: ["local", "carer"] }]
  learners = [
    learner("Ann", ["Art"], ["carer"]),
    learner("Bob", ["Art"]),
    learner("Cy", ["Art"], ["local", "carer"]),
  ]
  expect class_lists(classes, learners) == ["Ann"]
}
