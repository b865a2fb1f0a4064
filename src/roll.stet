// Who holds the places of one class while the matching runs. A place is only held until someone
// with a stronger claim to it applies.
import ./enrollment { Class }

// Where a learner stands in one class's queue. The lower of two standings is the stronger.
pub data Standing {
  // The position of their best priority group, or the number of groups if they've none.
  tier: Size,
  ticket: Size,  // Their position in the lottery, which also says who they are.
}

Standing is Ordered

pub data Applicant { standing: Standing }

pub fn Applicant.new(class: Class, groups: [Text], ticket: Size) -> Applicant {
  tier = class.priority.find_where(group => groups.has(group)) else class.priority.size
  Applicant { standing: Standing { tier, ticket } }
}

pub data Seat { holder: Applicant }

pub type Roll {
  pub readonly capacity: Size,
  pub readonly seats: List<Seat> = [],  // Only the places that are held, in no special order.
}

pub fn Roll.new(class: Class) -> Roll { Roll { capacity: class.capacity } }

// Considers one more applicant. If the class was already full, returns the one who has to go, who
// may be the newcomer.
pub fn Roll.consider(edit self, take applicant: Applicant) -> Applicant? {
  @seats.push(Seat { holder: applicant })
  if @seats.size <= @capacity { return none }

  weakest = @seats.find_max_by(seat => seat.holder.standing) else panic("a seat was just added")
  @seats.swap_remove(weakest).holder
}
