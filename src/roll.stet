// Who holds the places of one class while the matching runs. A place is only held until someone
// with a stronger claim to it applies.
import ./enrollment { Class }
import ./proofs/counting

part proofs/roll

// Where a learner stands in one class's queue. The lower of two standings is the stronger.
pub data Standing {
  // The position of their best priority group, or the number of groups if they've none.
  tier: Tier,
  ticket: Size,  // Their position in the lottery, which also says who they are.
}

Standing is Ordered

// A keeper had a place in the class before this round, and stands above every priority group.
pub const keeper_tier = -1

// This is the top of Size's range. Every ticket is a Size, and so is every tier but a keeper's.
const largest_size = 1 << 56

pub type Tier = Int where keeper_tier <= it <= largest_size

pub fn Standing.is_keeper(self) -> Bool { @tier == keeper_tier }

pub data Applicant {
  standing: Standing,
  reserves: List<Size>,  // The positions of the class's reserves that they qualify for.
}

pub fn Applicant.new(
  class: Class,
  groups: [Text],
  ticket: Size,
  is_keeper: Bool = false,
) -> Applicant {
  claim result.standing.ticket == ticket and result.is_from(class, groups, is_keeper)

  tier = class.priority.find_where(group => groups.has(group)) else class.priority.size
  var reserves = List<Size>()
  for at, reserve in class.reserves {
    if groups.has(reserve.group) { reserves.push(at) }
  }

  Applicant {
    standing: Standing { tier: if is_keeper { keeper_tier } else { tier }, ticket },
    reserves,
  }
}

// This is how a learner who is in these groups applies to the class.
pub spec fn Applicant.is_from(self, class: Class, groups: [Text], is_keeper: Bool) -> Bool {
  @standing.tier == (if is_keeper { keeper_tier } else { tier_of(class, groups) })
    and (every own in @reserves {
      own < class.reserves.size and groups.has(class.reserves[own].group)
    })
    and every at, reserve in class.reserves {
      if groups.has(reserve.group) { @reserves.has(at) }
    }
}

pub spec fn tier_of(class: Class, groups: [Text]) -> Size {
  class.priority.find_where(group => groups.has(group)) else class.priority.size
}

// A seat with no reserve is a general one, which anyone may hold. All of the capacity that members
// aren't using is general, so a reserved place is released as long as no member takes it.
pub data Seat { holder: Applicant, reserve: Size? = none }

pub type Roll {
  pub readonly capacity: Size,
  pub readonly quotas: List<Size>,      // How many places each reserve has.
  pub readonly seats: List<Seat> = [],  // Only the places that are held, in no special order.

  // The strongest learner that each reserve has refused to make room for, whether for them or for
  // someone who would have moved to let them in. It never takes anyone weaker after that.
  cutoffs: List<Standing?>,
}
  claim @cutoffs.size == @quotas.size and @quotas.sum() <= @capacity
  claim every seat in @seats {
    every reserve in seat.holder.reserves { reserve < @quotas.size }
  }
  claim @seats.all_distinct(seat => seat.holder.standing.ticket)
  claim every seat in @seats { is_entitled(seat, @cutoffs) }
  claim every reserve, quota in @quotas { held_in(@seats, reserve) <= quota }

  // A reserve that has refused anyone is full.
  claim every reserve, cutoff in @cutoffs {
    if cutoff is not none { held_in(@seats, reserve) == @quotas[reserve] }
  }

// The holder of a reserved place is a member, and is stronger than anyone who was refused it.
pub spec fn is_entitled(seat: Seat, cutoffs: [Standing?]) -> Bool {
  if seat.reserve is some(reserve) {
    reserve < cutoffs.size
      and seat.holder.reserves.has(reserve)
      and if cutoffs[reserve] is some(refused) { seat.holder.standing < refused }
  }
}

pub spec fn held_in(seats: [Seat], reserve: Int) -> Int {
  seats.count(seat => seat.reserve is some(held) and held == reserve)
}

pub spec fn held_by(seats: [Seat], ticket: Int) -> Int {
  seats.count(seat => seat.holder.standing.ticket == ticket)
}

// The class is full, and no general seat has a weaker holder than this.
pub spec fn Roll.general_refuses(self, standing: Standing) -> Bool {
  @seats.size == @capacity and @has_no_weaker_general(standing)
}

pub spec fn Roll.has_no_weaker_general(self, standing: Standing) -> Bool {
  every seat in @seats {
    if seat.reserve is none { seat.holder.standing <= standing }
  }
}

// The class is full, with no weaker holder than this, and keepers have all of the general seats. So
// there's no room even if a reserve has some.
pub spec fn Roll.crowds_out(self, standing: Standing) -> Bool {
  @seats.size == @capacity
    and (any seat in @seats { seat.holder.standing.is_keeper() })
    and every seat in @seats {
      seat.holder.standing <= standing
        and if seat.reserve is none { seat.holder.standing.is_keeper() }
    }
}

pub spec fn Roll.reserve_refuses(self, reserve: Int, standing: Standing) -> Bool {
  0 <= reserve < @cutoffs.size and @cutoffs[reserve] is some(refused) and refused <= standing
}

pub spec fn Roll.reserves_refuse(self, applicant: Applicant) -> Bool {
  @all_refuse(applicant.reserves, applicant.standing)
}

pub spec fn Roll.all_refuse(self, reserves: [Size], standing: Standing) -> Bool {
  every reserve in reserves { @reserve_refuses(reserve, standing) }
}

// If a reserve has refused someone, so has every reserve that one of its holders could move to.
// They're all full, so no chain of moves could make room for that learner.
pub spec fn Roll.is_sealed(self) -> Bool {
  every seat in @seats {
    if seat.reserve is some(held) and held < @cutoffs.size and @cutoffs[held] is some(refused) {
      @all_refuse(seat.holder.reserves, refused)
    }
  }
}

// This holds between one applicant and the next.
pub spec fn Roll.is_settled(self) -> Bool { @seats.size <= @capacity and @is_well_seated() }

// Nobody in a general seat could have a reserved one.
pub spec fn Roll.is_well_seated(self) -> Bool {
  @is_sealed() and every seat in @seats {
    if seat.reserve is none { @reserves_refuse(seat.holder) }
  }
}

pub spec fn Roll.belongs_to(self, class: Class) -> Bool {
  @is_settled()
    and @capacity == class.capacity
    and @quotas.size == class.reserves.size
    and every at, reserve in class.reserves { @quotas[at] == reserve.places }
}

pub fn Roll.new(class: Class) -> Roll {
  proved require class.reserves.sum(reserve => reserve.places) <= class.capacity
  claim result.seats.is_empty() and result.capacity == class.capacity
  claim result.quotas == class.reserves.map(reserve => reserve.places)

  Roll {
    capacity: class.capacity,
    quotas: class.reserves.map(reserve => reserve.places),
    cutoffs: List<Standing?>.filled(class.reserves.size, none),
  }
}

// Returns a roll that holds just these applicants, who must all fit.
pub fn Roll.holding(class: Class, applicants: [Applicant]) -> Roll {
  proved require class.reserves.sum(reserve => reserve.places) <= class.capacity
  proved require applicants.size <= class.capacity
    and applicants.all_distinct(applicant => applicant.standing.ticket)
  proved require every applicant in applicants {
    every reserve in applicant.reserves { reserve < class.reserves.size }
  }

  claim result.belongs_to(class) and result.seats.size == applicants.size
  claim every at, seat in result.seats { seat.holder == applicants[at] }

  var roll = Roll(class)
  for done, applicant in applicants {
    invariant roll.belongs_to(class) and roll.seats.size == done
    invariant every at, seat in roll.seats { seat.holder == applicants[at] }

    roll.admit(applicant)
  }

  roll
}

// Considers one more applicant. If the class was already full, returns the one who has to go, who
// may be the newcomer. The class must have a place for each keeper.
pub fn Roll.consider(edit self, take applicant: Applicant) -> Applicant? {
  proved require @is_settled() and held_by(@seats, applicant.standing.ticket) == 0
  proved require every reserve in applicant.reserves { reserve < @quotas.size }
  proved require if applicant.standing.is_keeper() {
    @seats.count(seat => seat.holder.standing.is_keeper()) < @capacity
  }

  claim never panics
  claim terminates
  claim @is_settled() and @capacity == old @capacity and @quotas == old @quotas

  // The newcomer is the only one to join, and whoever is returned is the only one to leave.
  claim every seat in @seats { is_among(seat.holder, old @seats, old applicant) }
  claim if result is some(loser) { is_among(loser, old @seats, old applicant) }
  claim every ticket: Size {
    held_by(@seats, ticket) + Int(result is some(loser) and loser.standing.ticket == ticket)
      == held_by(old @seats, ticket) + Int((old applicant).standing.ticket == ticket)
  }

  // The loser has no claim to any place, and nobody who had none before has one now.
  claim if result is some(loser) {
    not loser.standing.is_keeper()
      and @general_refuses(loser.standing)
      and (@reserves_refuse(loser) or @crowds_out(loser.standing))
  }

  claim every standing: Standing {
    if not standing.is_keeper() and (old self).general_refuses(standing) {
      @general_refuses(standing)
    }
  }

  claim every standing: Standing {
    if not standing.is_keeper() and (old self).crowds_out(standing) { @crowds_out(standing) }
  }

  claim every reserve, cutoff in old @cutoffs {
    if cutoff is some(refused) { @reserve_refuses(reserve, refused) or @crowds_out(refused) }
  }

  @admit(applicant)
  if @seats.size <= @capacity { return none }

  proof has_general_seat(self)
  weakest = @weakest_in(none) else panic("a class reserves no more places than it has")
  if @standing(weakest).is_keeper() { return @remove_weakest() }
  @seats.swap_remove(weakest).holder
}

// Seats one more applicant, even if that overfills the class.
fn Roll.admit(edit self, take applicant: Applicant) {
  proved require @is_well_seated() and held_by(@seats, applicant.standing.ticket) == 0
  proved require every reserve in applicant.reserves { reserve < @quotas.size }
  claim never panics
  claim terminates
  claim @is_well_seated() and @capacity == old @capacity and @quotas == old @quotas
  claim keeps_refusals(old self, self)
  claim @seats.size == old @seats.size + 1 and @seats[@seats.size - 1].holder == old applicant
  claim every at, seat in old @seats { @seats[at].holder == seat.holder }
  claim every ticket: Size {
    held_by(@seats, ticket)
      == held_by(old @seats, ticket) + Int((old applicant).standing.ticket == ticket)
  }

  // At most one holder is new to the general seats, and they're no stronger than the newcomer.
  claim every at in 0..@seats.size {
    if is_newly_general(old @seats, @seats, at) {
      (old applicant).standing <= @standing(at) and every other in 0..@seats.size {
        if is_newly_general(old @seats, @seats, other) { other == at }
      }
    }
  }

  var seeker: Size = @seats.size
  @seats.push(Seat { holder: applicant })
  spec joined = self
  loop {
    invariant has_same_holders(joined, self) and @cutoffs == joined.cutoffs

    // The seeker has a general seat, and is the newcomer or someone weaker.
    invariant seeker < @seats.size and @seats[seeker].reserve is none
    invariant @standing(@seats.size - 1) <= @standing(seeker)

    // Only the seeker is new to the general seats. So if they're weaker than someone who was
    // refused before, it's they who go.
    invariant every at, seat in @seats {
      if seat.reserve is none and at != seeker {
        at < @seats.size - 1 and joined.seats[at].reserve is none
      }
    }

    // Each seeker is weaker than the one who displaced them.
    decreases weaker_than(joined.seats, seeker)

    spec last = seeker
    seeker = @seek_reserved_place(seeker) else break
    proof fewer_weaker(joined.seats, last, seeker)
  }

  proof stays_sealed(joined, self, seeker, @standing(seeker))
}

// Keepers hold every general seat, so a member has to go, and their place stays released.
fn Roll.remove_weakest(edit self) -> Applicant {
  proved require @is_well_seated() and @seats.size == @capacity + 1
  proved require (any seat in @seats { seat.reserve is none })
    and any seat in @seats { not seat.holder.standing.is_keeper() }
  proved require every seat in @seats {
    if seat.reserve is none { seat.holder.standing.is_keeper() }
  }

  claim @is_settled() and @capacity == old @capacity and @quotas == old @quotas
  claim not result.standing.is_keeper() and @crowds_out(result.standing)
  claim any seat in old @seats { seat.holder == result }
  claim every seat in @seats {
    seat.holder.standing < result.standing and any before in old @seats { before == seat }
  }

  claim every ticket: Size {
    held_by(@seats, ticket) + Int(result.standing.ticket == ticket) == held_by(old @seats, ticket)
  }

  claim every reserve, cutoff in old @cutoffs {
    if cutoff is some(refused) {
      @reserve_refuses(reserve, refused) or result.standing < refused
    }
  }

  weakest = @seats.find_max_by(seat => seat.holder.standing) else panic("the class is overfilled")
  loser = @seats.swap_remove(weakest).holder

  // Those who were refused after this member may have been refused for want of their place, which
  // is now free. They still can't get in, since everyone who is left is stronger.
  for edit cutoff in @cutoffs {
    if not is_cut_off(loser.standing, cutoff) { cutoff = none }
  }

  loser
}

// Gives the holder of a general seat a reserved place, if one is free or has a weaker holder.
// Returns the seat of that weaker holder, which is now a general one.
fn Roll.seek_reserved_place(edit self, seeker: Size) -> Size? {
  proved require seeker < @seats.size and @seats[seeker].reserve is none
  claim has_same_holders(old self, self) and keeps_refusals(old self, self)
  claim seals_new_cutoffs(old self, self, @seats[seeker].holder.standing)
  claim if result is some(seat) {
    seat < @seats.size
      and @seats[seat].reserve is none
      and @cutoffs == old @cutoffs
      and @standing(seeker) < @standing(seat)
  }

  claim every at, seat in @seats {
    if seat.reserve is none and result != at {
      (old self).seats[at].reserve is none
        and if at == seeker { result is none and @reserves_refuse(seat.holder) }
    }
  }

  match @find_opening(seeker) {
    :found(opening) => {
      @take_opening(opening, proof_only(seeker))
      opening.displaced
    }
    :exhausted(movers) => {
      @refuse_reserved_place(seeker, movers)
      none
    }
  }
}

// A search that finds nothing has a mover for each reserve that it looked in.
type Search = found(Opening) | exhausted(movers: List<Size?>)

// A reserved place that a seeker can use, either directly or by having others change reserves.
data Opening {
  reserve: Size,
  displaced: Size?,  // The seat that has the place now, or none if it's free.
  movers: List<Size?>,  // For each reserve on the way there, the seat that would move into it.
  ranks: ProofOnly<List<Size>>,  // How far the search had got when it reached each reserve.
}

// Looks in the seeker's own reserves, then in the other reserves that their holders qualify for,
// and so on. Without that, a learner in two groups could block one reserve while the other's place
// was released, and the result would depend on the order in which the reserves were listed.
fn Roll.find_opening(self, seeker: Size) -> Search {
  proved require seeker < @seats.size
  claim never panics
  claim terminates
  claim match result {
    :found(opening) => @is_opening(opening, seeker)
    :exhausted(movers) => @has_no_opening(movers, seeker)
  }

  var movers = List<Size?>.filled(@quotas.size, none)
  var queue: List<Size> = [seeker], next: Size = 0
  spec var ranks = List.filled(@quotas.size, Size(0))
  while next < queue.size {
    // The search starts from the seeker.
    invariant queue.size > 0 and queue[0] == seeker
    invariant every seat in queue { @may_move(seat, seeker) }
    invariant @are_movers(movers, seeker) and @are_all_closed(movers, seeker)

    // Every holder of a reserve that was reached gets a turn.
    invariant next <= queue.size and @are_queued(movers, queue)

    // Whoever has had their turn has had all their reserves tried.
    invariant every done in 0..next {
      @were_tried(@seats[queue[done]].holder.reserves, movers, seeker)
    }

    // The queue only grows when a new reserve is reached.
    decreases (movers.count(mover => mover is none), queue.size - next)

    mover = queue[next]
    spec unreached = movers.count(other => other is none)
    spec queued = queue.size
    for at, reserve in @seats[mover].holder.reserves {
      invariant @lead_back(movers, ranks, seeker)
        and every i, seat in queue { @leads_back(seat, i, movers, ranks, seeker) }
      invariant movers.count(other => other is none) + Int(queue.size != queued) <= unreached
      invariant queue[next] == mover and @are_queued(movers, queue)
      invariant every seat in queue { @may_move(seat, seeker) }
      invariant every done in 0..next {
        @were_tried(@seats[queue[done]].holder.reserves, movers, seeker)
      }

      invariant @were_tried(@seats[mover].holder.reserves[..at], movers, seeker)

      if movers[reserve] is not none or is_cut_off(@standing(mover), @cutoffs[reserve]) { continue }
      movers[reserve] = mover
      spec ranks[reserve] = next
      if @taken(reserve) < @quotas[reserve] {
        return :found(Opening { reserve, displaced: none, movers, ranks: proof_only(ranks) })
      }

      if @weakest_in(reserve) is some(weakest) and @standing(seeker) < @standing(weakest) {
        return :found(Opening { reserve, displaced: weakest, movers, ranks: proof_only(ranks) })
      }

      queue.append(@seats_in(reserve))
    }

    next += 1
  }

  :exhausted(movers)
}

// Fills the opening with its mover, then the place that the mover left, and so on back to the
// seeker.
fn Roll.take_opening(edit self, opening: Opening, seeker: ProofOnly<Size>) {
  proved require seeker < @seats.size and @seats[seeker].reserve is none
  proved require @is_opening(opening, seeker)
  claim never panics
  claim terminates
  claim has_same_holders(old self, self) and @cutoffs == old @cutoffs
  claim every at, seat in @seats {
    (seat.reserve is none)
      == (opening.displaced == at or (at != seeker and (old self).seats[at].reserve is none))
  }

  if opening.displaced is some(seat) { @seats[seat].reserve = none }
  var free = opening.reserve
  loop {
    invariant every at, seat in @seats {
      (seat.reserve is none) == (opening.displaced == at or (old self).seats[at].reserve is none)
    }

    // The free place is as good as taken.
    invariant every reserve, quota in @quotas {
      held = held_in(@seats, reserve) + Int(reserve == free)
      held <= quota and if @cutoffs[reserve] is not none { held == quota }
    }

    // Those who have yet to move are still where the search found them.
    invariant free < @quotas.size and opening.movers[free] is not none
    invariant every reserve, mover in opening.movers {
      if mover is some(seat) and opening.ranks[reserve] <= opening.ranks[free] {
        @seats[seat].reserve == (old self).seats[seat].reserve
      }
    }

    decreases opening.ranks[free]

    mover = opening.movers[free] else panic("each reserve on the way has a mover")
    left = @seats[mover].reserve
    spec before = @seats
    @seats[mover].reserve = free

    // A move fills the free place, and frees the one that was left.
    prove every reserve in 0..@quotas.size {
      held_in(@seats, reserve)
        == held_in(before, reserve)
          + Int(reserve == free)
          - Int(left is some(held) and held == reserve)
    }

    free = left else return
  }
}

// Cuts the seeker off from every reserve that the search looked in.
fn Roll.refuse_reserved_place(edit self, seeker: Size, movers: [Size?]) {
  proved require seeker < @seats.size and @seats[seeker].reserve is none
  proved require @has_no_opening(movers, seeker)
  claim seals_new_cutoffs(old self, self, @seats[seeker].holder.standing)
  claim keeps_refusals(old self, self) and @reserves_refuse(@seats[seeker].holder)

  standing = @standing(seeker)
  for reserve, mover in movers {
    if mover is not none and not is_cut_off(standing, @cutoffs[reserve]) {
      @cutoffs[reserve] = standing
    }
  }
}

fn is_cut_off(standing: Standing, cutoff: Standing?) -> Bool {
  cutoff is some(refused) and refused <= standing
}

// Returns how many of a reserve's places its members hold.
fn Roll.taken(self, reserve: Size) -> Size {
  claim result == held_in(@seats, reserve)

  @seats.count(seat => seat.reserve == reserve)
}

fn Roll.standing(self, seat: Size) -> Standing { @seats[seat].holder.standing }

fn Roll.seats_in(self, reserve: Size) -> List<Size> {
  claim every at in result { at < @seats.size and @seats[at].reserve == reserve }
  claim every at, seat in @seats {
    if seat.reserve == reserve { result.has(at) }
  }

  var found = List<Size>()
  for at, seat in @seats {
    if seat.reserve == reserve { found.push(at) }
  }

  found
}

// Returns the seat with the weakest holder in a reserve, or for none, among the general seats.
fn Roll.weakest_in(self, reserve: Size?) -> Size? {
  claim if result is some(at) { at < @seats.size and @seats[at].reserve == reserve }
  claim every seat in @seats {
    if seat.reserve == reserve {
      result is some(at) and seat.holder.standing <= @seats[at].holder.standing
    }
  }

  var weakest: Size? = none
  for at, seat in @seats {
    if seat.reserve != reserve { continue }
    if weakest is some(other) and seat.holder.standing <= @standing(other) { continue }
    weakest = at
  }

  weakest
}
