// A slow, plain version of the matcher, written from the rules in NOTES.md. It works in rounds,
// decides each class afresh every time, and tries every way of seating members in reserves.
import ./enrollment { Class, Learner, Reserve }

pub type Kind = open | released | reserved
pub data Seated { class: Text, kind: Kind }

// The learners are in lottery order, and `had` has each one's earlier class. Returns where each one
// ends up.
pub fn assign(classes: [Class], learners: [Learner], had: [Text?]) -> List<Seated?> {
  var lists = learners.map(learner => copy learner.choices)
  loop {
    var seated = List<Seated?>.filled(learners.size, none)
    for class in classes {
      everyone = List.filled_by(learners.size, at => at)
      applying = everyone
        .filter(at => lists[at].first() == class.name)
        .filter(at => had[at] == class.name or meets_condition(learners[at], class))
      queue = applying.sorted_by(at => (tier(learners[at], class), at))
      is_in = let_in(class, queue.map(at => learners[at]), queue.map(at => had[at] == class.name))
      holders = queue.filter(at => queue.find(at) is some(place) and is_in[place])
      for place, kind in share_out(class, holders.map(at => learners[at])) {
        seated[holders[place]] = kind.map(found => Seated { class: class.name, kind: found })
      }
    }

    var is_settled = true
    for at, edit list in lists {
      if seated[at] is none and not list.is_empty() {
        _ = list.remove(0)
        is_settled = false
      }
    }

    if is_settled { return seated }
  }
}

fn meets_condition(learner: Learner, class: Class) -> Bool {
  class.only_for.is_empty() or Set.of(class.only_for).has_any(Set.of(learner.groups))
}

fn tier(learner: Learner, class: Class) -> Int {
  learner.groups.filter_map(group => class.priority.find(group)).min() else class.priority.size
}

// Keepers stay. The other places go first to those who let one more reserved place be filled, and
// then to the rest.
fn let_in(class: Class, queue: [Learner], is_keeper: [Bool]) -> List<Bool> {
  var is_in = copy is_keeper, members = List<Learner>()
  for at, learner in queue {
    if is_keeper[at] and can_all_sit(members + [learner], class.reserves) { members.push(learner) }
  }

  for at, learner in queue {
    if is_in[at] or is_in.count(one => one) == class.capacity { continue }
    if can_all_sit(members + [learner], class.reserves) {
      members.push(learner)
      is_in[at] = true
    }
  }

  for at in 0..queue.size {
    if is_in.count(one => one) < class.capacity { is_in[at] = true }
  }

  is_in
}

// Goes down the queue three times: for reserved places, then open ones, then released ones.
fn share_out(class: Class, queue: [Learner]) -> List<Kind?> {
  var kinds = List<Kind?>.filled(queue.size, none), members = List<Learner>()
  for at, learner in queue {
    if can_all_sit(members + [learner], class.reserves) {
      members.push(learner)
      kinds[at] = :reserved
    }
  }

  reserved = class.reserves.sum(reserve => reserve.places)
  rest = [(Kind.open, class.capacity - reserved), (Kind.released, reserved - members.size)]
  for (kind, places) in rest {
    for _ in 0..places {
      if kinds.find_where(given => given is none) is some(at) { kinds[at] = kind }
    }
  }

  kinds
}

fn can_all_sit(members: [Learner], reserves: [Reserve]) -> Bool {
  first = members.first() else return true
  for at, reserve in reserves {
    if reserve.places == 0 or not first.groups.has(reserve.group) { continue }
    var left = copy reserves
    left[at].places -= 1
    if can_all_sit(members[1..], left) { return true }
  }

  false
}
