import ./rounds { EarlierResult }

test "a keeper who doesn't meet the condition is listed, unless they move on" {
  classes = [
    Class { name: "Gentle", capacity: 2, priority: ["over 60"], only_for: ["over 60"] },
    Class { name: "Art", capacity: 1 },
  ]
  var learners = [
    Learner { name: "Ann", choices: ["Gentle"] },
    Learner { name: "Bob", groups: ["over 60"], choices: ["Gentle"] },
    Learner { name: "Cy", groups: ["over 60"], choices: ["Gentle"] },
  ]
  earlier = [
    EarlierResult { learner: "Ann", lottery_number: 2, class: "Gentle" },
    EarlierResult { learner: "Bob", lottery_number: 1, class: "Gentle" },
  ]
  expect unmet(classes, learners, matcher.assign(classes, learners, "summer", earlier))
    == [UnmetCondition { learner: "Ann", class: "Gentle" }]

  learners[0].choices = ["Art", "Gentle"]
  expect unmet(classes, learners, matcher.assign(classes, learners, "summer", earlier)).is_empty()
}
