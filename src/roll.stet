// Who holds the places of one class while the matching runs. A place is only held until someone
// with a stronger claim to it applies.
import ./enrollment { Class }

// Where a learner stands in one class's queue. The lower of two standings is the stronger.
pub data Standing {
  // The position of their best priority group, or the number of groups if they've none.
  tier: Size,
  ticket: Size,  // Their position in the lottery, which also says who they are.
}

Standing is Ordered

pub data Applicant {
  standing: Standing,
  reserves: List<Size>,  // The positions of the class's reserves that they qualify for.
}

pub fn Applicant.new(class: Class, groups: [Text], ticket: Size) -> Applicant {
  tier = class.priority.find_where(group => groups.has(group)) else class.priority.size
  var reserves = List<Size>()
  for at, reserve in class.reserves {
    if groups.has(reserve.group) { reserves.push(at) }
  }

  Applicant { standing: Standing { tier, ticket }, reserves }
}

// A seat with no reserve is a general one, which anyone may hold. All of the capacity that members
// aren't using is general, so a reserved place is released as long as no member takes it.
pub data Seat { holder: Applicant, reserve: Size? = none }

pub type Roll {
  pub readonly capacity: Size,
  pub readonly quotas: List<Size>,      // How many places each reserve has.
  pub readonly seats: List<Seat> = [],  // Only the places that are held, in no special order.

  // The strongest member that each reserve has refused. It never takes anyone weaker after that.
  cutoffs: List<Standing?>,
}

pub fn Roll.new(class: Class) -> Roll {
  Roll {
    capacity: class.capacity,
    quotas: class.reserves.map(reserve => reserve.places),
    cutoffs: List<Standing?>.filled(class.reserves.size, none),
  }
}

// Considers one more applicant. If the class was already full, returns the one who has to go, who
// may be the newcomer.
pub fn Roll.consider(edit self, take applicant: Applicant) -> Applicant? {
  var seeker: Size = @seats.size
  @seats.push(Seat { holder: applicant })
  while @seek_reserved_place(seeker) is some(displaced) { seeker = displaced }
  if @seats.size <= @capacity { return none }

  weakest = @weakest_in(none) else panic("a class reserves no more places than it has")
  @seats.swap_remove(weakest).holder
}

// Gives the holder of a general seat a reserved place, if one is free or has a weaker holder.
// Returns the seat of that weaker holder, which is now a general one.
fn Roll.seek_reserved_place(edit self, seeker: Size) -> Size? {
  opening = @find_opening(seeker) else {
    @refuse_reserved_place(seeker)
    return none
  }

  if opening.displaced is some(seat) { @seats[seat].reserve = none }
  @move_into(opening.reserve, opening.movers)
  opening.displaced
}

// A reserved place that a seeker can use, either directly or by having others change reserves.
data Opening {
  reserve: Size,
  displaced: Size?,     // The seat that has the place now, or none if it's free.
  movers: List<Size?>,  // For each reserve on the way there, the seat that would move into it.
}

// Looks in the seeker's own reserves, then in the other reserves that their holders qualify for,
// and so on. Without that, a learner in two groups could block one reserve while the other's place
// was released, and the result would depend on the order in which the reserves were listed.
fn Roll.find_opening(self, seeker: Size) -> Opening? {
  var movers = List<Size?>.filled(@quotas.size, none)
  var queue: List<Size> = [seeker], next: Size = 0
  while next < queue.size {
    mover = queue[next]
    for reserve in @seats[mover].holder.reserves {
      if movers[reserve] is not none or is_cut_off(@standing(mover), @cutoffs[reserve]) { continue }
      movers[reserve] = mover
      if @taken(reserve) < @quotas[reserve] { return Opening { reserve, displaced: none, movers } }
      if @weakest_in(reserve) is some(weakest) and @standing(seeker) < @standing(weakest) {
        return Opening { reserve, displaced: weakest, movers }
      }

      queue.append(@seats_in(reserve))
    }

    next += 1
  }

  none
}

// Fills a free reserved place with its mover, then the place that the mover left, and so on back to
// the seeker.
fn Roll.move_into(edit self, reserve: Size, movers: [Size?]) {
  var free = reserve
  loop {
    mover = movers[free] else panic("each reserve on the way has a mover")
    left = @seats[mover].reserve
    @seats[mover].reserve = free
    free = left else return
  }
}

fn Roll.refuse_reserved_place(edit self, seeker: Size) {
  standing = @standing(seeker)
  for reserve in @seats[seeker].holder.reserves {
    if not is_cut_off(standing, @cutoffs[reserve]) { @cutoffs[reserve] = standing }
  }
}

fn is_cut_off(standing: Standing, cutoff: Standing?) -> Bool {
  cutoff is some(refused) and refused <= standing
}

// Returns how many of a reserve's places its members hold.
pub fn Roll.taken(self, reserve: Size) -> Size { @seats.count(seat => seat.reserve == reserve) }

fn Roll.standing(self, seat: Size) -> Standing { @seats[seat].holder.standing }

fn Roll.seats_in(self, reserve: Size) -> List<Size> {
  var found = List<Size>()
  for at, seat in @seats {
    if seat.reserve == reserve { found.push(at) }
  }

  found
}

// Returns the seat with the weakest holder in a reserve, or for none, among the general seats.
fn Roll.weakest_in(self, reserve: Size?) -> Size? {
  var weakest: Size? = none
  for at, seat in @seats {
    if seat.reserve != reserve { continue }
    if weakest is some(other) and seat.holder.standing <= @standing(other) { continue }
    weakest = at
  }

  weakest
}
