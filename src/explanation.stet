// Puts an outcome into words, for the learner to read.
import printf
import ./matcher { Outcome, Place }
import ./reasons { Miss, Rivals }

// Returns a few lines of text, each of which ends with a line break.
pub fn explain(outcome: Outcome) -> Text {
  var lines: List<Text> = ["{outcome.learner}, lottery number {outcome.lottery_number}"]
  lines.push("  {summary(outcome)}")
  if outcome.earlier is some(past) and past.class is some(had) and outcome.placement?.class != had {
    lines.push("  Before this round you had a place in {had}.")
  }

  for at, miss in outcome.misses {
    lines.push("  Choice {at + 1}, {miss.class}, {why_missed(miss)}")
    for line in where_places_went(miss) { lines.push("    {line}") }
  }

  // Learners type their own names, so one could otherwise add lines, or take over a terminal.
  lines.map(line => "{printf.replace_control_chars(line)}\n").join("")
}

fn summary(outcome: Outcome) -> Text {
  if outcome.placement is some(placement) {
    return "You have a place in {placement.class}, your choice {placement.choice}. "
      + kind_of(placement.place)
  }

  if outcome.misses.is_empty() { "You chose no classes." } else { "You didn't get a place." }
}

fn kind_of(place: Place) -> Text {
  match place {
    :open => "It's an open place."
    :released => "It's a reserved place that no member took, so it was released to everyone."
    :reserved(group) => "It's reserved for the group \"{group}\"."
  }
}

fn why_missed(miss: Miss) -> Text {
  if not miss.only_for.is_empty() {
    groups = miss.only_for.map(group => "\"{group}\"").join(" or ")
    return "is only for members of {groups}."
  }

  others = miss.kept_places + miss.open_places + miss.released_places + miss.other_reserved_places
  if others == 0 and miss.own_reserves.is_empty() { return "has no places." }
  match miss.priority_group {
    some(group) => "is full. Your priority group there is \"{group}\"."
    none => "is full. You have no priority group there."
  }
}

fn where_places_went(miss: Miss) -> List<Text> {
  var lines = List<Text>()
  if miss.kept_places == 1 {
    lines.push("1 place was kept by a learner who already had it.")
  } else if miss.kept_places > 1 {
    lines.push("{miss.kept_places} places were kept by learners who already had them.")
  }

  lines += miss.own_reserves.map(reserve => {
    places = reserve.places.with_noun("place")
    "{places} reserved for \"{reserve.group}\" went to {describe(reserve.rivals, "member")}."
  })

  general = nonzero([
    (miss.open_places, miss.open_places.with_noun("open place")),
    (miss.released_places, miss.released_places.with_noun("released place")),
  ])
  if not general.is_empty() {
    lines.push("{general} went to {describe(miss.rivals, "learner")}.")
  }

  if miss.other_reserved_places > 0 {
    places = miss.other_reserved_places.with_noun("reserved place")
    lines.push("{places} went to members of groups that you aren't in.")
  }

  lines
}

fn describe(rivals: Rivals, noun: Str) -> Text {
  Rivals { by_priority, by_lottery } = rivals
  nonzero([
    (by_priority, "{by_priority.with_noun(noun)} with higher priority"),
    (by_lottery, "{by_lottery.with_noun(noun)} with equal priority and a lower lottery number"),
  ])
}

// Joins the phrases whose counts aren't 0.
fn nonzero(phrases: [(Size, Text)]) -> Text {
  phrases.filter(((count, _)) => count > 0).map(((_, phrase)) => phrase).join(" and ")
}
