// A term's classes and learners, and the checks that they pass before any place is given out.
import ./promises
import ./proofs/counting
import ./rounds { EarlierResult }

part proofs/enrollment

pub data Class {
  name: Text,
  capacity: Size,
  priority: List<Text> = [],     // Groups, strongest first. Learners in none of them come last.
  reserves: List<Reserve> = [],  // These places are part of the capacity.
  only_for: List<Text> = [],     // A learner has to be in one of these groups, if there are any.
}

// This is the rule of entry: a learner who is in these groups meets the class's condition, if it
// has one.
internal fn Class.is_for(self, groups: [Text]) -> Bool {
  claim result == promises.meets_condition(groups, self)

  @only_for.is_empty() or @only_for.any(group => groups.has(group))
}

// Some of a class's places, on which the members of one group have first call.
pub data Reserve { group: Text, places: Size }

pub data Learner {
  name: Text,  // This identifies the learner, so it may be a student number.
  groups: List<Text> = [],
  choices: List<Text>,  // Names of classes, favorite first.
}

// Each of these could only be put right by a guess, and a wrong guess would cost someone a place.
pub type Problem =
  | unnamed_class
  | unnamed_learner
  | repeated_class(class: Text)
  | repeated_learner(learner: Text)
  | repeated_priority(class: Text, group: Text)
  | repeated_reserve(class: Text, group: Text)
  | repeated_condition(class: Text, group: Text)
  | too_many_reserved(class: Text)
  | unknown_choice(learner: Text, class: Text)
  | repeated_choice(learner: Text, class: Text)
  | unknown_earlier_learner(learner: Text)
  | unknown_earlier_class(class: Text)
  | repeated_earlier_learner(learner: Text)
  | number_out_of_range(learner: Text, highest: Size)
  | shared_number(learner: Text, other: Text)
  | too_many_keepers(class: Text)

pub Problem is Shown {
  fn text(self) -> Text {
    match self {
      :unnamed_class => "a class has no name"
      :unnamed_learner => "a learner has no name"
      :repeated_class(class) => "two classes are named \"{class}\""
      :repeated_learner(learner) => "two learners are named \"{learner}\""
      :repeated_priority(class, group) => "\"{class}\" lists the priority group \"{group}\" twice"
      :repeated_reserve(class, group) => "\"{class}\" reserves places for \"{group}\" twice"
      :repeated_condition(class, group) =>
        "\"{class}\" lists the \"only for\" group \"{group}\" twice"
      :too_many_reserved(class) => "\"{class}\" reserves more places than it has"
      :unknown_choice(learner, class) => "\"{learner}\" chose \"{class}\", which isn't a class"
      :repeated_choice(learner, class) => "\"{learner}\" chose \"{class}\" twice"
      :unknown_earlier_learner(learner) => "\"{learner}\" is in the earlier results, but isn't a "
        + "learner. To withdraw them, list them with no choices"
      :unknown_earlier_class(class) => "\"{class}\" is in the earlier results, but isn't a class"
      :repeated_earlier_learner(learner) => "\"{learner}\" is in the earlier results twice"
      :number_out_of_range(learner, highest) =>
        "the earlier lottery number of \"{learner}\" isn't from 1 to {highest}"
      :shared_number(learner, other) =>
        "\"{learner}\" and \"{other}\" have the same earlier lottery number"
      :too_many_keepers(class) => "\"{class}\" has fewer places than learners who may keep one"
    }
  }
}

// A learner whose choices have been looked up.
pub data Entrant {
  name: Text,
  groups: List<Text>,
  choices: List<Size>,  // Positions in the list of classes.
  earlier: EarlierResult? = none,
}

// They had a place in this class before this round.
pub fn Entrant.had(self, class: Class) -> Bool {
  @earlier is some(past) and past.class is some(name) and name == class.name
}

// Classes and learners that have passed the checks.
pub type Enrollment {
  pub readonly classes: List<Class>,

  // These are in lottery order. An entrant's position here is called their ticket.
  pub readonly entrants: List<Entrant>,
  pub readonly tickets: List<Size>,  // Each learner's ticket, in the order that they were given.
}
  claim every class in @classes { promises.is_valid_class(class) }
  claim every entrant in @entrants {
    every at in entrant.choices { at < @classes.size }
  }

  // Each class has a place for everyone who may keep one.
  claim every at, class in @classes {
    @entrants.count(entrant => entrant.may_keep(class, at)) <= class.capacity
  }

// `at` is the class's position.
pub spec fn Entrant.may_keep(self, class: Class, at: Int) -> Bool {
  promises.was_in(class, @earlier) and any choice in @choices { choice == at }
}

pub spec fn Entrant.stands_for(self, learner: Learner, classes: [Class]) -> Bool {
  @name == learner.name
    and @groups == learner.groups
    and are_positions_of(@choices, learner.choices, classes)
}

pub spec fn are_positions_of(positions: [Size], names: [Text], classes: [Class]) -> Bool {
  positions.size == names.size
    and every choice, at in positions { at < classes.size and classes[at].name == names[choice] }
}

// A first round has no `earlier` results.
pub fn Enrollment.new(
  classes: [Class],
  learners: [Learner],
  seed: Str,
  earlier: [EarlierResult] = [],
) -> Enrollment {
  claim succeeds
    == (promises.are_valid(classes, learners) and promises.can_follow(earlier, classes, learners))

  // Each learner is entered as they were given, and nobody else is.
  claim if succeeds { result.classes == classes }
  claim if succeeds { result.tickets.size == learners.size == result.entrants.size }
  claim if succeeds { result.tickets.all_distinct(ticket => ticket) }
  claim if succeeds {
    every ticket in 0..learners.size { result.tickets.has(ticket) }
  }

  claim if succeeds {
    every row, ticket in result.tickets {
      ticket < learners.size and result.entrants[ticket].stands_for(learners[row], classes)
    }
  }

  // Everyone keeps their earlier result, and its number.
  claim if succeeds {
    every row, ticket in result.tickets {
      found = result.entrants[ticket].earlier
      found == promises.result_of(learners[row], earlier)
        and if found is some(past) {
          past.lottery_number == ticket + 1
        } else {
          ticket >= earlier.size
        }
    }
  }

  // The other tickets are in the order of the learners' hashes.
  claim if succeeds {
    every one, first in result.tickets {
      every other, second in result.tickets {
        if earlier.size <= first < second {
          promises.lottery_hash(seed, learners[one].name)
            <= promises.lottery_hash(seed, learners[other].name)
        }
      }
    }
  }

  var positions = Map<Text, Size>()
  for at, class in classes {
    invariant every name, found in positions { found < at and classes[found].name == name }
    invariant every done in 0..at {
      promises.is_valid_class(classes[done]) and positions.get(classes[done].name) == done
    }

    class.check()
    if positions.has(class.name) { fail Problem.repeated_class(class.name) }
    positions[class.name] = at
  }

  names = learners.map(learner => learner.name)
  if names.any(name => name.is_blank()) { fail Problem.unnamed_learner }
  if first_repeat(names) is some(name) { fail Problem.repeated_learner(name) }

  results = rounds.find_results(earlier, classes, learners)
  proof rounds.results_hold_first_numbers(earlier, classes, learners, results)
  order = rounds.lottery_order(names, results, earlier.size, seed)
  var entrants = List<Entrant>(), tickets = List.filled(learners.size, Size(0))
  for ticket, row in order {
    invariant entrants.size == ticket and tickets.size == learners.size
    invariant every done, entrant in entrants {
      tickets[order[done]] == done
        and entrant.earlier == results[order[done]]
        and entrant.stands_for(learners[order[done]], classes)
    }

    learner = learners[row]
    choices = learner.find_choices(positions)
    entrants.push(Entrant {
      name: learner.name,
      groups: learner.groups,
      choices,
      earlier: results[row],
    })

    tickets[row] = ticket
  }

  rounds.check_room(classes, learners, results, proof_only(earlier))
  prove every at, class in classes {
    entrants.count(entrant => entrant.may_keep(class, at)) <= class.capacity
  } by {
    same_keepers(classes, learners, earlier, order, entrants, class, at)
  }

  Enrollment { classes, entrants, tickets }
}

// Returns how many places aren't reserved. The class must have passed the checks.
internal fn Class.open_places(self) -> Size { Size(@capacity - @reserved_places()) }

fn Class.reserved_places(self) -> i128 { @reserves.sum(reserve => i128(reserve.places)) }

fn Class.check(self) {
  claim succeeds == promises.is_valid_class(self)

  if @name.is_blank() { fail Problem.unnamed_class }
  if first_repeat(@priority) is some(group) { fail Problem.repeated_priority(@name, group) }
  if first_repeat(@reserves.map(reserve => reserve.group)) is some(group) {
    fail Problem.repeated_reserve(@name, group)
  }

  if first_repeat(@only_for) is some(group) { fail Problem.repeated_condition(@name, group) }
  if @reserved_places() > @capacity { fail Problem.too_many_reserved(@name) }
}

fn Learner.find_choices(self, positions: Map<Text, Size>) -> List<Size> {
  claim succeeds
    == (@choices.all_distinct(class => class) and every class in @choices { positions.has(class) })
  claim if succeeds {
    result.size == @choices.size
      and every at, class in @choices { positions.get(class) == result[at] }
  }

  if first_repeat(@choices) is some(class) { fail Problem.repeated_choice(@name, class) }
  var found = List<Size>()
  for class in @choices {
    found.push(positions.get(class) else fail Problem.unknown_choice(@name, class))
  }

  found
}

fn first_repeat(names: [Text]) -> Text? {
  claim (result is none) == names.all_distinct(name => name)

  var seen = Set<Text>()
  for name in names {
    if not seen.add(name) { return name }
  }

  none
}
