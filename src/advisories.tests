import ./enrollment { ann, art, art_reserving }
import ./rounds { EarlierResult }

test "a group that only one side names is found, once" {
  class = Class { ..art_reserving([("carers", 1), ("local", 1)]), priority: ["new", "carers"] }
  member = Learner { ..ann, groups: ["carer", "local", "carer"] }
  expect stray_groups([class], [member])
    == StrayGroups { without_members: ["new", "carers"], without_classes: ["carer"] }
}

test "a class names the groups in its condition too" {
  class = Class { ..art, only_for: ["over 60", "local"] }
  expect stray_groups([class], [Learner { ..ann, groups: ["local", "over 65"] }])
    == StrayGroups { without_members: ["over 60"], without_classes: ["over 65"] }
}

test "groups that differ only in case are found, even if each has a class and a member" {
  groups: List<Text> = ["local", "carers", "LOCAL", "locals", "Local", "Carers"]
  expect stray_groups([Class { ..art, priority: groups }], [Learner { ..ann, groups }])
    == StrayGroups {
      without_members: [],
      without_classes: [],
      differing_in_case: [["Carers", "carers"], ["LOCAL", "Local", "local"]],
    }
}

test "a keeper who doesn't meet the condition is listed, unless they move on" {
  classes = [
    Class { name: "Gentle", capacity: 2, priority: ["over 60"], only_for: ["over 60"] },
    Class { name: "Art", capacity: 1 },
  ]
  var learners = [
    Learner { name: "Ann", choices: ["Gentle"] },
    Learner { name: "Bob", groups: ["over 60"], choices: ["Gentle"] },
    Learner { name: "Cy", groups: ["over 60"], choices: ["Gentle"] },
  ]
  earlier = [
    EarlierResult { learner: "Ann", lottery_number: 2, class: "Gentle" },
    EarlierResult { learner: "Bob", lottery_number: 1, class: "Gentle" },
  ]
  expect unmet_conditions(classes, learners, matcher.assign(classes, learners, "summer", earlier))
    == [UnmetCondition { learner: "Ann", class: "Gentle" }]

  learners[0].choices = ["Art", "Gentle"]
  expect unmet_conditions(classes, learners, matcher.assign(classes, learners, "summer", earlier))
    .is_empty()
}
