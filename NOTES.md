# Notes

## Open questions
SPEC.md leaves these to the builder, or is silent. Each has an answer for now, which the registrar may want to change.

- **Do reserved or open places fill first?** Reserved ones. So a reserve is a guaranteed minimum: a member who would have won an open place anyway still uses a reserved one. Filling open places first would let more members in.
- **How are ties broken?** By one lottery for all classes, drawn from a seed that the registrar gives. A learner who is unlucky in one class is unlucky in all of them.
- **What if a learner qualifies for two reserves of a class?** They use one place, in whichever reserve lets the most reserved places go to members.
- **Are priority groups a condition of entry?** No. Anyone may rank any class, and a learner in none of its priority groups comes after those who are in one.
- **Are two names that look alike one learner?** No. Names that differ only in case, by an invisible character or in how an accent is encoded are different learners, with no warning. Someone who applies under two gets two lottery numbers, and may get two classes. Refusing such names would stop that, but would also refuse two real people. Student numbers avoid both.
- **Should `assign`'s CSV stop a spreadsheet from changing names?** No, it only disarms formulas. So opening it in Excel may turn the student number 007 into 7, round a long one, read the group 3-4 as a date, or garble accents, unless it's imported as UTF-8 text. A `'` before such cells and a byte-order mark would stop that, but the names would no longer match the register's.
- **May an explanation reveal a classmate's group?** It names nobody, but gives exact counts. If every place in a class is reserved and taken, a learner who missed it can tell that everyone in it is in a reserved group. Hiding such counts would leave those places unexplained.

## Rules that must always hold
1. Nobody gets more than one class, or a class that they didn't ask for.
2. No class is overfilled.
3. No seat is left empty that someone would rather have.
4. Nobody misses a class that they preferred while a place there that they qualified for goes to someone with a weaker claim to it. That includes released places, even for a learner who already has a later choice.
5. A reserved place goes to someone outside its group only if no member who wants it can be fitted in, even by moving others between reserves.
6. The same classes, learners and seed always give the same result, in whatever order they're listed.
7. Every learner is told their result, and the true reason for each better choice that they missed.

## Other rules
- Names of learners, classes and groups must match exactly, including their case. The command trims the spaces around them.
- These are refused: a class or learner with no name or a repeated one, a choice that's unknown or repeated, a group that's repeated in one class's priorities or in its reserves, and reserves that add up to more than the capacity.
- A class may have no places, and a learner may make no choices. A reserved group needn't be a priority group.
- A learner in several priority groups stands in the best of them.
- Among those who have no reserved place, the strongest are said to have the open places, and the rest the released ones.
- The order of a class's reserves never changes who gets in, but it can change which reserve a learner in two groups is said to use.
- An explanation counts the learners who came first, and never names them.
- The files are UTF-8, with commas between cells. Every column is required, even if it's empty. Headings may be in any order or case, and other columns and empty rows are ignored. A required heading can't be repeated, and a row that isn't empty needs a cell for each heading.
- In the files, a name of a class or a group can't have a semicolon, and a reserved group's can't have `=`.
- `assign` lists learners in the order given, and puts a `'` before a cell that a spreadsheet would run as a formula.
- In both commands' results, a line break, another control character or a direction mark in a name is shown as U+FFFD. The lottery uses the name as it was given.
