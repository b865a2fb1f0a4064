# Notes

## Open questions
None.

## Rules that must always hold
A *keeper* is a learner who ends a later round in the class that they had before it, and theirs is a *kept* place. A class's *condition* is its `only for` groups. A learner meets it by being in at least one of them, and everyone does if there are none. Rules 3 to 5 leave out a learner who missed a class and doesn't meet its condition.

1. Nobody gets more than one class, or a class that they didn't ask for.
2. No class is overfilled.
3. No seat is left empty that someone would rather have.
4. Nobody misses a class that they preferred while a place there that they qualified for goes to someone with a weaker claim to it, unless it's a kept place. That includes released places, even for a learner who already has a later choice.
5. A reserved place goes to someone outside its group only if no member who wants it can be fitted in, even by moving others between reserves. A kept place is never taken away to fit one in.
6. The same classes, learners, earlier results and seed always give the same result, in whatever order they're listed.
7. Every learner is told their result, and the true reason for each better choice that they missed.
8. In a later round, nobody who still lists their earlier class ends with a worse one, or none.
9. A later round with unchanged lists changes nobody's class or lottery number, whatever its seed.
10. A class admits only learners who meet its condition. The one exception is a keeper, because of rule 8.
11. A learner is told that a class is only for others just when they missed it and don't meet its condition.
12. `assign` names every learner who keeps a place without meeting its condition, and no others.
13. Whatever `assign` prints is accepted by a later round with the same lists, and each name in it finds the learner or class that it stood for.

## Other rules
These add to what SPEC.md and README.md say.

### The lists
- These are refused: a class or learner with no name or a repeated one, a choice that's unknown or repeated, a group that's repeated in one class's priorities, in its reserves or in its condition, and reserves that add up to more than the capacity. A class may have no places, a learner may make no choices, and a reserved group needn't be a priority group.
- Names of learners, classes and groups must match exactly, once the command has trimmed the spaces around them. So names that differ only in case, by an invisible character or in how an accent is encoded are different learners, with no warning, unless they would print alike.

### Places and explanations
- A learner stands in the best of a class's priority groups that they're in. One who is in none may still rank the class, and comes after those who are.
- A reserve is a guaranteed minimum: a member who would have won an open place anyway still uses a reserved one.
- A learner who qualifies for two reserves of a class uses one place. Which reserve they're said to use can change with the order of the reserves, or in a later round, even one with unchanged lists.
- An explanation counts the learners who came first, and never names them. The counts are exact, even where they reveal that everyone in a class is in a reserved group. Kept places are counted first.
- A missed choice whose condition the learner doesn't meet keeps its number among their choices. It's explained in one line, whether or not the class is full or has any places.

### Later rounds
- These are refused: a learner or class in the earlier results that isn't in the lists, a learner who's in them twice, lottery numbers that aren't 1 to their number of learners once each, and a class with fewer places than learners who may keep one. That counts those who would have moved to a better class.
- A learner who withdraws still keeps their lottery number. Late applicants are drawn under the new round's seed.
- A learner who has left a class has no claim to keep it, and needs to meet its condition to get back in.
- Keepers have no advantage when the kinds of place are worked out.
- A later round doesn't check that RESULTS is the latest, or whole. It accepts an older round's file, one that has lost the rows with the highest lottery numbers, or one with just the headings, and takes the missing learners for late applicants.

### The files
- The files are UTF-8, with commas between cells. Every column but `only for` is required, even if it's empty. Headings may be in any order or case, and other columns and empty rows are ignored. The heading of a column that's read can't be repeated, and a row that isn't empty needs a cell for each heading.
- In the files, a name of a class or a group can't have a semicolon, and a reserved group's can't have `=`.
- `assign` lists learners in the order given.
- `assign` disarms a formula in any column, even one that starts after a comma or a semicolon within a cell. A signed number such as `-5` isn't one. It doesn't stop a spreadsheet from changing a name in other ways, such as the student number 007 into 7.
- The lottery uses a name as it was given, and not as it's printed. The refusal of names that would print alike gives the printed text and both lines. The library accepts such names.
- A name in RESULTS finds the learner or class that `assign` would print that way. Failing that, it's read as an older file's spelling, and failing that, as a name that has lost the `'` that `assign` added. So if the lists have both `'007` and `''007`, an older file's `''007` is taken for the second.

### Warnings
- Lists that are refused get no warnings.
- For the warnings about groups, a class names the groups in its priorities, its reserves and its condition.
- Groups that differ only in case get one warning, which names each spelling in the order of their code points. That goes by Unicode's full case folding, so `ß` matches `SS` and `ss`. For Turkish, `ı`, `I`, `i` and `İ` all match.
- The warning about an ignored column gives its heading as written, trimmed, even if that's empty. Two columns with one heading get a warning each.
