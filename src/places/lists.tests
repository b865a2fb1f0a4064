import ../samples { mixed_terms, spring_term }
import ./harness { class_header, round_of }

pub fn class_error(text: Str) -> Text {
  _ = read_classes(text) catch e { return "{e}" }
  "none"
}

test "classes are read with their priority groups and reserves" {
  expect read_classes(
    class_header + "Art,3,returning,carers=1; out of work = 1\nYoga,1,,\n"
  ).classes == spring_term().classes
}

test "a term reads back as it was written, with every list in its order" {
  for term in mixed_terms(200) {
    round = round_of(term)
    expect read_classes(round.classes).classes == term.classes
    expect read_learners(round.learners) == term.learners
  }
}

test "a capacity must be a whole number" {
  capacity = each("", "-1", "2.5", "ten", "99999999999999999999", "9000000000000000000")
  expect class_error(class_header + "Art,1,,\nYoga,{capacity},,\n")
    == "line 3: the capacity must be a whole number, 0 or more"
}

test "a reserve needs a group and a number" {
  reserve = each("carers", "carers=", "=1", "carers=-1", "carers=1 local=1")
  expect class_error(class_header + "Art,1,,{reserve}\n")
    == "line 2: write a reserve as GROUP=PLACES, and not \"{reserve}\""
}

test "a class that nobody could choose is refused" {
  expect class_error(class_header + "Art; advanced,1,,\n")
    == "line 2: a class's name can't have a semicolon"
}
