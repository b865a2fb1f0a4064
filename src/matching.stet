// Matches learners to classes by deferred acceptance. Each learner applies to their choices in
// turn, and one who loses a place to a stronger applicant carries on down their own list. Nothing
// is final until nobody has anywhere left to apply.
import ./enrollment { Enrollment }
import ./roll { Applicant, Roll }

pub data Matching {
  rolls: List<Roll>,  // One for each class.

  // How many of their choices each ticket missed. They hold a place in the next, if there is one.
  missed: List<Size>,
}

pub fn run(enrollment: Enrollment) -> Matching {
  var rolls = enrollment.classes.map(class => Roll(class))
  var missed = List.filled(enrollment.entrants.size, Size(0))
  for newcomer in 0..enrollment.entrants.size {
    var ticket: Size = newcomer
    while enrollment.entrants[ticket].choices.get(missed[ticket]) is some(class) {
      applicant = Applicant(enrollment.classes[class], enrollment.entrants[ticket].groups, ticket)
      loser = rolls[class].consider(applicant) else break
      ticket = loser.standing.ticket
      missed[ticket] += 1
    }
  }

  Matching { rolls, missed }
}
