// Who holds the places of one class while the matching runs. A place is only held until someone
// with a stronger claim to it applies.
import ./enrollment { Class }

// Where a learner stands in one class's queue. The lower of two standings is the stronger.
pub data Standing {
  // The position of their best priority group, or the number of groups if they've none.
  tier: Size,
  ticket: Size,  // Their position in the lottery, which also says who they are.
}

Standing is Ordered

pub data Applicant {
  standing: Standing,
  reserves: List<Size>,  // The positions of the class's reserves that they qualify for.
}

pub fn Applicant.new(class: Class, groups: [Text], ticket: Size) -> Applicant {
  tier = class.priority.find_where(group => groups.has(group)) else class.priority.size
  var reserves = List<Size>()
  for at, reserve in class.reserves {
    if groups.has(reserve.group) { reserves.push(at) }
  }

  Applicant { standing: Standing { tier, ticket }, reserves }
}

// A seat with no reserve is a general one, which anyone may hold. All of the capacity that members
// aren't using is general, so a reserved place is released as long as no member takes it.
pub data Seat { holder: Applicant, reserve: Size? = none }

pub type Roll {
  pub readonly capacity: Size,
  pub readonly quotas: List<Size>,      // How many places each reserve has.
  pub readonly seats: List<Seat> = [],  // Only the places that are held, in no special order.
}

pub fn Roll.new(class: Class) -> Roll {
  Roll { capacity: class.capacity, quotas: class.reserves.map(reserve => reserve.places) }
}

// Considers one more applicant. If the class was already full, returns the one who has to go, who
// may be the newcomer.
pub fn Roll.consider(edit self, take applicant: Applicant) -> Applicant? {
  var seeker: Size = @seats.size
  @seats.push(Seat { holder: applicant })
  while @seek_reserved_place(seeker) is some(displaced) { seeker = displaced }
  if @seats.size <= @capacity { return none }

  weakest = @weakest_in(none) else panic("a class reserves no more places than it has")
  @seats.swap_remove(weakest).holder
}

// Gives the holder of a general seat a reserved place, if one is free or has a weaker holder.
// Returns the seat of that weaker holder, which is now a general one.
fn Roll.seek_reserved_place(edit self, seeker: Size) -> Size? {
  for reserve in copy @seats[seeker].holder.reserves {
    if @taken(reserve) < @quotas[reserve] {
      @seats[seeker].reserve = reserve
      return none
    }

    if @weakest_in(reserve) is some(weakest) and @standing(seeker) < @standing(weakest) {
      @seats[weakest].reserve = none
      @seats[seeker].reserve = reserve
      return weakest
    }
  }

  none
}

// Returns how many of a reserve's places its members hold.
pub fn Roll.taken(self, reserve: Size) -> Size { @seats.count(seat => seat.reserve == reserve) }

fn Roll.standing(self, seat: Size) -> Standing { @seats[seat].holder.standing }

// Returns the seat with the weakest holder in a reserve, or for none, among the general seats.
fn Roll.weakest_in(self, reserve: Size?) -> Size? {
  var weakest: Size? = none
  for at, seat in @seats {
    if seat.reserve != reserve { continue }
    if weakest is some(other) and seat.holder.standing <= @standing(other) { continue }
    weakest = at
  }

  weakest
}
