// What stays true while the matching runs, and why that makes its result fair.
part of matching

// Every roll belongs to its class, and every choice that a learner missed still refuses them.
pub spec fn Matching.is_sound(self, enrollment: Enrollment) -> Bool {
  @rolls.size == enrollment.classes.size
    and @missed.size == enrollment.entrants.size
    and (every at, roll in @rolls { is_roll_of(enrollment, enrollment.classes[at], roll) })
    and every ticket, entrant in enrollment.entrants {
      @missed[ticket] <= entrant.choices.size and every choice in 0..@missed[ticket] {
        at = entrant.choices[choice]
        at < @rolls.size and refuses(enrollment.classes[at], @rolls[at], entrant.groups, ticket)
      }
    }
}

// Of the first `started` tickets, all but `waiting` sit in their next choice. No others sit at all.
spec fn Matching.seats_all(self, enrollment: Enrollment, started: Int, waiting: Size?) -> Bool {
  @missed.size == enrollment.entrants.size and every ticket, entrant in enrollment.entrants {
    every at, roll in @rolls {
      held_by(roll.seats, ticket) == Int(
        ticket < started
          and not (waiting is some(other) and other == ticket)
          and entrant.choices.get(@missed[ticket]) is some(choice)
          and choice == at
      )
    }
  }
}

spec fn is_roll_of(enrollment: Enrollment, class: Class, roll: Roll) -> Bool {
  roll.belongs_to(class)
    and every seat in roll.seats { is_application(enrollment, class, seat.holder) }
}

spec fn is_application(enrollment: Enrollment, class: Class, applicant: Applicant) -> Bool {
  ticket = applicant.standing.ticket
  ticket < enrollment.entrants.size and applicant.is_from(class, enrollment.entrants[ticket].groups)
}

pub spec fn refuses(class: Class, roll: Roll, groups: [Text], ticket: Size) -> Bool {
  standing = Standing { tier: tier_of(class, groups), ticket }
  roll.general_refuses(standing) and every at, reserve in class.reserves {
    if groups.has(reserve.group) { roll.reserve_refuses(at, standing) }
  }
}

proof fn sound_is_fair(enrollment: Enrollment, matched: Matching) {
  require matched.is_sound(enrollment)
  claim every at, class in enrollment.classes {
    fairness.is_within_limits(enrollment, class, matched.rolls[at].seats)
  }

  claim every ticket, entrant in enrollment.entrants {
    every at in entrant.choices[..matched.missed[ticket]] {
      fairness.is_fairly_refused(
        enrollment,
        enrollment.classes[at],
        matched.rolls[at].seats,
        ticket,
      )
    }
  }
}

spec fn choices_left(enrollment: Enrollment, matched: Matching) -> Int {
  enrollment.entrants.sum(entrant => entrant.choices.size) - matched.missed.sum()
}
