// What stays true while the matching runs. proofs/matcher.stet derives the promises from it.
part of matching

// Every roll belongs to its class, and every choice that a learner missed still refuses them, or
// is only for others.
pub spec fn Matching.is_sound(self, enrollment: Enrollment) -> Bool {
  @rolls.size == enrollment.classes.size
    and @missed.size == enrollment.entrants.size
    and (every at, roll in @rolls { is_roll_of(enrollment, enrollment.classes[at], roll) })
    and every ticket, entrant in enrollment.entrants {
      @missed[ticket] <= entrant.choices.size and every choice in 0..@missed[ticket] {
        at = entrant.choices[choice]
        at < @rolls.size
          and not was_in(enrollment.classes[at], entrant.earlier)
          and if meets_condition(entrant.groups, enrollment.classes[at]) {
            refuses(enrollment.classes[at], @rolls[at], entrant.groups, ticket)
          }
      }
    }
}

// Each learner has one seat in the first choice that they didn't miss, and no seat anywhere else.
pub spec fn gives_one_class_at_most(enrollment: Enrollment, matched: Matching) -> Bool {
  matched.missed.size == enrollment.entrants.size and every ticket, entrant in enrollment.entrants {
    matched.missed[ticket] <= entrant.choices.size and every class, roll in matched.rolls {
      roll.seats.count(seat => seat.holder.standing.ticket == ticket)
        == Int(entrant.choices.get(matched.missed[ticket]) is some(choice) and choice == class)
    }
  }
}

// Of the first `started` tickets, all but `waiting` sit in their next choice. No others sit at all.
spec fn Matching.seats_all(self, enrollment: Enrollment, started: Int, waiting: Size?) -> Bool {
  @missed.size == enrollment.entrants.size and every ticket, entrant in enrollment.entrants {
    every at, roll in @rolls {
      held_by(roll.seats, ticket) == Int(
        ticket < started
          and not (waiting is some(other) and other == ticket)
          and entrant.choices.get(@missed[ticket]) is some(choice)
          and choice == at
      )
    }
  }
}

pub spec fn is_roll_of(enrollment: Enrollment, class: Class, roll: Roll) -> Bool {
  roll.belongs_to(class)
    and every seat in roll.seats { is_application(enrollment, class, seat.holder) }
}

spec fn is_application(enrollment: Enrollment, class: Class, applicant: Applicant) -> Bool {
  ticket = applicant.standing.ticket
  enrollment.entrants.get(ticket) is some(entrant)
    and applicant.is_from(class, entrant.groups, was_in(class, entrant.earlier))
    and (meets_condition(entrant.groups, class) or was_in(class, entrant.earlier))
}

pub spec fn refuses(class: Class, roll: Roll, groups: [Text], ticket: Size) -> Bool {
  standing = Standing { tier: tier_of(class, groups), ticket }
  roll.general_refuses(standing)
    and (roll.crowds_out(standing) or every at, reserve in class.reserves {
      if groups.has(reserve.group) { roll.reserve_refuses(at, standing) }
    })
}

// A learner who is about to apply to their earlier class is one of those that it has room for.
proof fn has_room_to_keep(
  enrollment: Enrollment,
  matched: Matching,
  started: Int,
  ticket: Size,
  class: Class,
  at: Size,
) {
  require matched.is_sound(enrollment), matched.seats_all(enrollment, started, ticket)
  require ticket < enrollment.entrants.size,
    at < enrollment.classes.size,
    class == enrollment.classes[at]

  spec seats = matched.rolls[at].seats
  claim if enrollment.entrants[ticket].may_keep(class, at) {
    seats.count(seat => seat.holder.standing.is_keeper()) < class.capacity
  }

  if enrollment.entrants[ticket].may_keep(class, at) {
    keepers = seats
      .filter(seat => seat.holder.standing.is_keeper())
      .map(seat => seat.holder.standing.ticket)

    prove keepers.all_distinct(keeper => keeper)
    counting.counts_each(
      keepers + [ticket],
      enrollment.entrants,
      entrant => entrant.may_keep(class, at),
    )
  }
}

spec fn choices_left(enrollment: Enrollment, matched: Matching) -> Int {
  enrollment.entrants.sum(entrant => entrant.choices.size) - matched.missed.sum()
}
