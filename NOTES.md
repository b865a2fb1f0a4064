# Notes

## Open questions
None.

## Rules that must always hold
A *keeper* is a learner who ends a later round in the class that they had before it, and theirs is a *kept* place. A class's *condition* is its `only for` groups. A learner meets it by being in at least one of them, and everyone does if there are none. Rules 3 to 5 leave out a learner who missed a class and doesn't meet its condition.

1. Nobody gets more than one class, or a class that they didn't ask for.
2. No class is overfilled.
3. No seat is left empty that someone would rather have.
4. Nobody misses a class that they preferred while a place there that they qualified for goes to someone with a weaker claim to it, unless it's a kept place. That includes released places, even for a learner who already has a later choice.
5. A reserved place goes to someone outside its group only if no member who wants it can be fitted in, even by moving others between reserves. A kept place is never taken away to fit one in.
6. The same classes, learners, earlier results and seed always give the same result, in whatever order they're listed.
7. Every learner is told their result, and the true reason for each better choice that they missed.
8. In a later round, nobody who still lists their earlier class ends with a worse one, or none.
9. A later round with unchanged lists changes nobody's class or lottery number, whatever its seed.
10. A class admits only learners who meet its condition. The one exception is a keeper, because of rule 8.
11. A learner is told that a class is only for others just when they missed it and don't meet its condition.
12. `assign` names every learner who keeps a place without meeting its condition, and no others.
13. Whatever `assign` prints is accepted by a later round with the same lists, and each name in it finds the learner or class that it stood for.

## Other rules
- Reserved places fill before open ones. So a reserve is a guaranteed minimum: a member who would have won an open place anyway still uses a reserved one.
- One lottery breaks the ties in all classes. It's drawn from a seed that the registrar gives.
- A learner who qualifies for two reserves of a class uses one place, in whichever reserve lets the most reserved places go to members.
- Priority groups aren't a condition of entry. Anyone may rank any class, and a learner in none of its priority groups comes after those who are in one.
- A learner may list a class whose condition they don't meet. They go on to their next choice, and their choices keep their numbers. They have no claim on any of its places, even one that's empty or reserved for a group of theirs.
- Meeting a condition gives no priority.
- A missed choice whose condition the learner doesn't meet is explained in one line, whether or not the class is full or has any places. It gives the groups in the class's order.
- For the warnings about groups, a class names the groups in its priorities, its reserves and its condition.
- Groups that differ only in case get one warning, which names each spelling in the order of their code points. That goes by Unicode's full case folding, so `ß` matches `SS` and `ss`. For Turkish, `ı`, `I`, `i` and `İ` all match.
- Names that differ only in case, by an invisible character or in how an accent is encoded are different learners, with no warning, so long as they're printed as different text.
- `assign`'s CSV only disarms formulas. It doesn't stop a spreadsheet from changing a name, such as the student number 007 into 7.
- An explanation gives exact counts, even where they reveal that everyone in a class is in a reserved group.
- Names of learners, classes and groups must match exactly, including their case. The command trims the spaces around them.
- These are refused: a class or learner with no name or a repeated one, a choice that's unknown or repeated, a group that's repeated in one class's priorities, in its reserves or in its condition, and reserves that add up to more than the capacity.
- A class may have no places, and a learner may make no choices. A reserved group needn't be a priority group.
- A learner in several priority groups stands in the best of them.
- Among those who have no reserved place, the strongest are said to have the open places, and the rest the released ones.
- The order of a class's reserves never changes who gets in, but it can change which reserve a learner in two groups is said to use.
- An explanation counts the learners who came first, and never names them.
- The files are UTF-8, with commas between cells. Every column but `only for` is required, even if it's empty. Headings may be in any order or case, and other columns and empty rows are ignored. So a misspelled `only for` heading leaves every class open to everyone, with a warning. The heading of a column that's read can't be repeated, and a row that isn't empty needs a cell for each heading.
- The warning about an ignored column gives its heading as written, trimmed, even if that's empty. Two columns with one heading get a warning each. Lists that are refused get no warnings.
- In the files, a name of a class or a group can't have a semicolon, and a reserved group's can't have `=`.
- `assign` lists learners in the order given, and in any column adds a `'` only to disarm a formula, or to keep a name such as `'=1+1` apart from a disarmed one. A formula may also start after a comma or a semicolon within a cell. A signed number such as `-5` isn't one.
- In both commands' results, a line break, another control character or a direction mark in a name is shown as U+FFFD. The lottery uses the name as it was given.
- In every round, both commands refuse two learners, or two classes, that would be printed as the same text. The message gives that text and both lines. The library accepts them.

### Later rounds
- Everyone in the earlier results keeps their lottery number, even after withdrawing. Late applicants take the next numbers, in the usual order under this round's seed.
- A learner who drops their earlier class from their choices has no claim to keep it. One who only ranks it lower still has.
- A learner who still lists their earlier class may keep it without meeting its condition, and is then a keeper like any other. Once they've left it, they need to meet the condition to get back in.
- The places that aren't kept go first to those who let one more reserved place be filled by a member, counting the keepers and any moves between reserves, and then to the rest. Within each, priority and then lottery number decide.
- Kinds of place are worked out afresh among those in the class, and keepers have no advantage in that. So a keeper's kind may change. Even with unchanged lists, a learner in two groups may be said to use their other reserve.
- An explanation counts a full class's kept places first. Its other lines count only the places that weren't kept.
- These are refused: a learner or class in the earlier results that isn't in the lists, a learner who's in them twice, lottery numbers that aren't 1 to their number of learners once each, and a class with fewer places than learners who may keep one. That counts those who would have moved to a better class.
- A name in RESULTS finds the learner or class that `assign` would print that way. Failing that, it's read as an older file's spelling, which has a further `'` in names such as `'007`. So if the lists have both `'007` and `''007`, an older file's `''007` is taken for the second. A name is also found without the `'` that `assign` added.
- A later round doesn't check that RESULTS is the latest, or whole. Given an older round's file, or one that has lost the rows with the highest lottery numbers, it takes the missing learners for late applicants, and their places aren't kept.
- RESULTS may have headings and no rows. Then everyone is a late applicant.
