// Terms and lemmas that only the proofs in roll.stet use.
part of roll

pub spec fn is_among(applicant: Applicant, seats: [Seat], newcomer: Applicant) -> Bool {
  applicant == newcomer or any seat in seats { seat.holder == applicant }
}

pub spec fn keeps_refusals(before: Roll, after: Roll) -> Bool {
  every reserve, cutoff in before.cutoffs {
    if cutoff is some(refused) { after.reserve_refuses(reserve, refused) }
  }
}

// Only the kinds of seat, and the cutoffs, may differ.
spec fn has_same_holders(before: Roll, after: Roll) -> Bool {
  after.capacity == before.capacity
    and after.quotas == before.quotas
    and after.seats.size == before.seats.size
    and every at, seat in after.seats { seat.holder == before.seats[at].holder }
}

proof fn same_holders_same_counts(before: Roll, after: Roll, ticket: Int) {
  require has_same_holders(before, after)
  claim held_by(after.seats, ticket) == held_by(before.seats, ticket)
}

// A reserve is full, and none of its holders is weaker than the seeker.
spec fn Roll.is_closed(self, reserve: Int, seeker: Int) -> Bool {
  0 <= reserve < @quotas.size
    and 0 <= seeker < @seats.size
    and held_in(@seats, reserve) == @quotas[reserve]
    and every seat in @seats {
      if seat.reserve is some(held) and held == reserve {
        seat.holder.standing <= @seats[seeker].holder.standing
      }
    }
}

spec fn Roll.has_no_opening(self, seeker: Int) -> Bool {
  0 <= seeker < @seats.size and every reserve in @seats[seeker].holder.reserves {
    @reserve_refuses(reserve, @seats[seeker].holder.standing) or @is_closed(reserve, seeker)
  }
}

// Only the seeker moves, or a holder of a reserved place who is no weaker.
spec fn Roll.may_move(self, seat: Int, seeker: Int) -> Bool {
  0 <= seat < @seats.size
    and 0 <= seeker < @seats.size
    and (seat == seeker or @seats[seat].reserve is not none)
    and @seats[seat].holder.standing <= @seats[seeker].holder.standing
}

spec fn Roll.are_movers(self, movers: [Size?], seeker: Int) -> Bool {
  movers.size == @quotas.size and every reserve, mover in movers {
    if mover is some(seat) {
      @may_move(seat, seeker)
        and (any own in @seats[seat].holder.reserves { own == reserve })
        and not @reserve_refuses(reserve, @seats[seat].holder.standing)
    }
  }
}

spec fn Roll.are_all_closed(self, movers: [Size?], seeker: Int) -> Bool {
  every reserve, mover in movers {
    if mover is not none { @is_closed(reserve, seeker) }
  }
}

spec fn Roll.were_tried(self, reserves: [Size], movers: [Size?], seeker: Int) -> Bool {
  0 <= seeker < @seats.size and every reserve in reserves {
    reserve < movers.size
      and (movers[reserve] is not none or @reserve_refuses(reserve, @seats[seeker].holder.standing))
  }
}

spec fn Roll.is_opening(self, opening: Opening, seeker: Int) -> Bool {
  0 <= seeker < @seats.size
    and opening.reserve < @quotas.size
    and @are_movers(opening.movers, seeker)
    and match opening.displaced {
      none => held_in(@seats, opening.reserve) < @quotas[opening.reserve]
      some(seat) => seat < @seats.size
        and @seats[seat].reserve == opening.reserve
        and @seats[seeker].holder.standing < @seats[seat].holder.standing
    }
}
