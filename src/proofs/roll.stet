// Terms and lemmas about rolls, which only the proofs use.
part of roll

// Nobody is weaker than this. So it's refused by just the reserves that have refused anyone.
pub spec fn weakest_standing() -> Standing { Standing { tier: largest_size, ticket: largest_size } }

// No keeper is weaker than this, and everyone else is.
pub spec fn last_keeper() -> Standing { Standing { tier: keeper_tier, ticket: largest_size } }

pub spec fn is_among(applicant: Applicant, seats: [Seat], newcomer: Applicant) -> Bool {
  applicant == newcomer or any seat in seats { seat.holder == applicant }
}

pub spec fn keeps_refusals(before: Roll, after: Roll) -> Bool {
  every reserve, cutoff in before.cutoffs {
    if cutoff is some(refused) { after.reserve_refuses(reserve, refused) }
  }
}

// Only the kinds of seat, and the cutoffs, may differ.
spec fn has_same_holders(before: Roll, after: Roll) -> Bool {
  after.capacity == before.capacity
    and after.quotas == before.quotas
    and after.seats.size == before.seats.size
    and every at, seat in after.seats { seat.holder == before.seats[at].holder }
}

// A reserve is full, and none of its holders is weaker than the seeker.
spec fn Roll.is_closed(self, reserve: Int, seeker: Int) -> Bool {
  0 <= reserve < @quotas.size
    and 0 <= seeker < @seats.size
    and held_in(@seats, reserve) == @quotas[reserve]
    and every seat in @seats {
      if seat.reserve is some(held) and held == reserve {
        seat.holder.standing <= @seats[seeker].holder.standing
      }
    }
}

// The search tried every reserve of the seeker's, and of each holder in a reserve that it looked
// in.
spec fn Roll.has_no_opening(self, movers: [Size?], seeker: Int) -> Bool {
  movers.size == @quotas.size and @are_all_closed(movers, seeker) and every at, seat in @seats {
    if at == seeker or is_reached(seat, movers) {
      @were_tried(seat.holder.reserves, movers, seeker)
    }
  }
}

spec fn is_reached(seat: Seat, movers: [Size?]) -> Bool {
  seat.reserve is some(held) and held < movers.size and movers[held] is not none
}

spec fn Roll.are_queued(self, movers: [Size?], queue: [Size]) -> Bool {
  every at, seat in @seats {
    if is_reached(seat, movers) { queue.has(at) }
  }
}

// Only the seeker moves, or a holder of a reserved place who is no weaker.
spec fn Roll.may_move(self, seat: Int, seeker: Int) -> Bool {
  0 <= seat < @seats.size
    and 0 <= seeker < @seats.size
    and (seat == seeker or @seats[seat].reserve is not none)
    and @seats[seat].holder.standing <= @seats[seeker].holder.standing
}

spec fn Roll.are_movers(self, movers: [Size?], seeker: Int) -> Bool {
  movers.size == @quotas.size and every reserve, mover in movers {
    if mover is some(seat) {
      @may_move(seat, seeker)
        and (any own in @seats[seat].holder.reserves { own == reserve })
        and not @reserve_refuses(reserve, @seats[seat].holder.standing)
    }
  }
}

// Each mover is the seeker, or leaves a reserve that the search reached earlier. So a chain of
// moves never goes round in a circle.
spec fn Roll.lead_back(self, movers: [Size?], ranks: [Size], seeker: Int) -> Bool {
  ranks.size == movers.size and every reserve, mover in movers {
    if mover is some(seat) { @leads_back(seat, ranks[reserve], movers, ranks, seeker) }
  }
}

spec fn Roll.leads_back(
  self,
  seat: Int,
  rank: Int,
  movers: [Size?],
  ranks: [Size],
  seeker: Int,
) -> Bool {
  0 <= seat < @seats.size
    and (seat == seeker
      or (@seats[seat].reserve is some(left)
        and left < movers.size == ranks.size
        and movers[left] is not none
        and ranks[left] < rank))
}

spec fn Roll.are_all_closed(self, movers: [Size?], seeker: Int) -> Bool {
  every reserve, mover in movers {
    if mover is not none { @is_closed(reserve, seeker) }
  }
}

spec fn Roll.were_tried(self, reserves: [Size], movers: [Size?], seeker: Int) -> Bool {
  0 <= seeker < @seats.size and every reserve in reserves {
    reserve < movers.size
      and (movers[reserve] is not none or @reserve_refuses(reserve, @seats[seeker].holder.standing))
  }
}

spec fn Roll.is_opening(self, opening: Opening, seeker: Int) -> Bool {
  0 <= seeker < @seats.size
    and opening.reserve < @quotas.size
    and @are_movers(opening.movers, seeker)
    and opening.movers[opening.reserve] is not none
    and @lead_back(opening.movers, opening.ranks, seeker)
    and match opening.displaced {
      none => held_in(@seats, opening.reserve) < @quotas[opening.reserve]
      some(seat) => seat < @seats.size
        and @seats[seat].reserve == opening.reserve
        and @seats[seeker].holder.standing < @seats[seat].holder.standing
    }
}

// A cutoff has only changed to `standing`, and then none of that reserve's holders can leave the
// reserves that refuse it.
spec fn seals_new_cutoffs(before: Roll, after: Roll, standing: Standing) -> Bool {
  after.cutoffs.size == before.cutoffs.size and every reserve, cutoff in after.cutoffs {
    if cutoff != before.cutoffs[reserve] {
      cutoff == standing and every seat in after.seats {
        if seat.reserve == reserve { after.all_refuse(seat.holder.reserves, standing) }
      }
    }
  }
}

// A newcomer who could move out of a sealed set of reserves may enter it, but has left it again by
// the time that nobody is seeking a place. `seeker` is the last seat that sought one, and `last` is
// its standing.
proof fn stays_sealed(before: Roll, after: Roll, seeker: Int, last: Standing) {
  require has_same_holders(before, after), keeps_refusals(before, after), before.is_sealed()
  require 0 <= seeker < after.seats.size, last == after.seats[seeker].holder.standing
  require seals_new_cutoffs(before, after, last)
  require every at, seat in after.seats {
    if seat.reserve is none {
      if at == seeker {
        after.reserves_refuse(seat.holder)
      } else {
        before.seats[at].reserve is none
      }
    }
  }

  claim after.is_sealed()

  // Reserves that already refused the seeker didn't hold them, so they've lost nobody.
  prove every seat in after.seats {
    if seat.reserve is some(held)
        and before.cutoffs[held] is some(refused)
        and (refused <= last or after.seats[seeker].reserve is not none) {
      before.all_refuse(seat.holder.reserves, refused)
    }
  } by {
    if seat.reserve is some(held) and before.cutoffs[held] is some(refused) {
      keeps_holders(before, after, reserve => before.reserve_refuses(reserve, refused))
    }
  }

  prove every seat in after.seats {
    if seat.reserve is some(held) and after.reserve_refuses(held, last) {
      after.all_refuse(seat.holder.reserves, last)
    }
  }

  // Nor have those that still don't refuse the seeker, since the search never came near their
  // holders.
  prove every seat in after.seats {
    if after.seats[seeker].reserve is none
        and seat.reserve is some(held)
        and before.cutoffs[held] is some(refused)
        and not after.reserve_refuses(held, last) {
      before.all_refuse(seat.holder.reserves, refused)
    }
  } by {
    if seat.reserve is some(held) and before.cutoffs[held] is some(refused) {
      keeps_holders(
        before,
        after,
        reserve => before.reserve_refuses(reserve, refused)
          and not after.reserve_refuses(reserve, last),
      )
    }
  }
}

// If some full reserves have lost no holder between them, they've gained none.
proof fn keeps_holders(before: Roll, after: Roll, is_chosen: fn(Size) -> Bool) {
  require has_same_holders(before, after)
  require every reserve in 0..before.cutoffs.size {
    if is_chosen(Size(reserve)) { before.cutoffs[reserve] is not none }
  }

  require every at, seat in before.seats {
    if seat.reserve is some(held) and is_chosen(held) {
      after.seats[at].reserve is some(now) and is_chosen(now)
    }
  }

  claim every at, seat in after.seats {
    if seat.reserve is some(now) and is_chosen(now) {
      before.seats[at].reserve is some(held) and is_chosen(held)
    }
  }

  was = before.seats.map(seat => seat.reserve)
  now = after.seats.map(seat => seat.reserve)

  counting.no_newcomers(was, now, reserve => reserve is some(at) and is_chosen(at))
}

spec fn weaker_than(seats: [Seat], at: Int) -> Int {
  own = seats.get(at) else return 0
  standing = own.holder.standing
  seats.count(seat => standing < seat.holder.standing)
}

proof fn fewer_weaker(seats: [Seat], one: Int, other: Int) {
  require 0 <= one < seats.size, 0 <= other < seats.size
  require seats[one].holder.standing < seats[other].holder.standing
  claim weaker_than(seats, other) < weaker_than(seats, one)
}

// The reserves alone can't overfill a class.
proof fn has_general_seat(roll: Roll) {
  require roll.seats.size > roll.capacity
  claim any seat in roll.seats { seat.reserve is none }

  reserves_fit(roll, roll.quotas.size)
}

// The first reserves have no more holders than places.
proof fn reserves_fit(roll: Roll, end: Int) {
  require 0 <= end <= roll.quotas.size
  decreases end
  claim roll.seats.count(seat => seat.reserve is some(held) and held < end)
    <= roll.quotas[..end].sum()

  if end > 0 { reserves_fit(roll, end - 1) }
}

spec fn is_newly_general(before: [Seat], after: [Seat], at: Int) -> Bool {
  0 <= at < after.size
    and after[at].reserve is none
    and (at >= before.size or before[at].reserve is not none)
}
