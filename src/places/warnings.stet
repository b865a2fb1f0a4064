// Words the warnings, which tell the registrar of what's allowed but may be a mistake.
import places { StrayGroups, UnmetCondition }

// Returns the warnings in the order that they're printed.
pub fn messages(
  suspect_headings: [Text],
  strays: StrayGroups,
  keepers: [UnmetCondition],
) -> List<Text> {
  var lines = List<Text>()
  for heading in suspect_headings {
    lines.push("there's no column \"only for\", and the column \"{heading}\" is ignored")
  }

  for group in strays.without_members { lines.push("no learner is in the group \"{group}\"") }
  for group in strays.without_classes { lines.push("no class names the group \"{group}\"") }
  for spellings in strays.differing_in_case {
    groups = spellings.map(group => "\"{group}\"").join(" and ")
    lines.push("the groups {groups} differ only in case")
  }

  for kept in keepers {
    lines.push(
      "\"{kept.learner}\" keeps a place in \"{kept.class}\", but doesn't meet its condition"
    )
  }

  lines
}
