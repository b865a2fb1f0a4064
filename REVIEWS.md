# Reviews

## 2027-01-06, after the ticket for `only for`
**No bug found in the program.** One sentence in README.md said too much, which is item 2 below.

### What was tried
- 24,000 small random terms, each for four rounds, through the built command. They had overlapping reserves, conditions, many ties, withdrawals, late applicants, and changes of groups and capacity. Every class and lottery number matched a separate model, written for this review. Repeating a round or shuffling the lists changed no class or number, no lie helped within a round, and the explanations, `was` and `change` added up.
- 240,000 odd names of learners, and 30,000 of classes, with quotes, formula signs, line breaks and invisible characters. All came back through RESULTS with the same class and number.
- RESULTS cut short at every byte, given twice over, mixed with warnings, and piped from `assign`. Also swapped files, a byte-order mark, CRLF, Latin-1, a full disk, a closed output, and empty or repeated options.
- The library from another project, with empty lists, odd names and extreme lottery numbers. The command with a capacity of 2^56.
- Size. 200,000 learners with 10 choices took under 3 s. Two classes of 20,000 with 100,000 applicants took 71 s with 3 reserves each, and 151 s with 10 that took up every place. Later rounds were no slower.

### For the owner to decide
Each of these follows the written rules, and could still hurt someone. The worst is first.

1. **A misspelled `only for` heading lets anyone in, and mending it doesn't undo that.** Take the headings `class,capacity,priority,reserved,only_for` and the row `Gentle,2,over 60,,over 60`. Ann is in no group, Bob is in `over 60`, and both choose Gentle. Both get in, with no warning. Now mend the heading, add `Cy,over 60,Gentle`, and run a later round. Ann keeps her place and Cy is told that the class is full, again with no warning. Should a heading that's nearly `only for` get a warning? Should a keeper who doesn't meet the condition? The second belongs with the open question in NOTES.md.
2. **A false ranking can pay off in a later round.** Art and Yoga each have 1 place, and the priority group `returning`. Ann and Bob want only Art, Cy wants only Yoga, and the seed is `spring`. Then Bob withdraws, `Eve,returning,Yoga; Art` applies late, and the seed is `summer`. If Ann is honest she gets nothing, Cy keeps Yoga and Eve gets Art. If she lists `Art; Yoga` in the first round, she takes Yoga from Cy and ends with Art, while Eve gets Yoga and Cy gets nothing. Each round's answer is the one that the rules require. README.md said that nobody gains by a false ranking, which is only true within one round. Is that enough?
3. **RESULTS that has lost its last rows can cost a learner their place.** Keep the headings and first three rows of README.md's spring result, add `Eve,returning,Art` and `Fay,returning,Art` to the learners, and use the seed `autumn`. Dee loses Art to Fay, and the only sign is that Dee and Zoë are marked `new`. The last ticket settled that this isn't checked. Would a line that counts the late applicants be worth having?
4. **One person can hold several places, under names that look the same.** `Zoë` with its accent encoded in two ways, and `Ann`, `ann` and `Ann` followed by U+200B, got five lottery numbers and five places, with no warning. Should such names get one?
5. **Two names that print alike pass the first round, and then block the next.** `Ann Lee` followed by U+200E, and the same followed by U+200F, both print as `Ann Lee�`. So the result doesn't say who has the place, and `--after` refuses it until the files are mended by hand. Should the first round refuse them?
6. **An explanation can reveal someone's group.** If Art's only place is reserved for `out of work`, a member who misses it is told that it went to a member. Anyone who then sees who attends knows that they're out of work. Should small counts be hidden?
7. **`assign` prints the student number `007` as it is,** beside a learner `7` if there is one. NOTES.md warns that a spreadsheet may show both as 7, though that wasn't tried here. Should such names be marked as text?

## 2027-01-06, a second review of the same code
**One small bug, which costs nobody a place.** None was found in the matching. This review looked where the one above didn't, and didn't check README.md's "What's proved" again.

### The bug
**`assign` misspells a name that starts with an apostrophe and a digit, and `--after` refuses the right spelling.**
- Input: the class `'80s Dance,1,,`, the learner `Ann,,'80s Dance`, and the seed `spring`.
- Right answer: Ann's class is `'80s Dance`, as `explain` says. It isn't a formula, and NOTES.md says that the CSV only disarms formulas. README.md asks only that a name in RESULTS be spelled as in the lists.
- What it did: `assign` prints `''80s Dance`, with two apostrophes. A later round accepts that file as printed. But correct the name to `'80s Dance`, and it exits with 1 and `"80s Dance" is in the earlier results, but isn't a class`. The learner `'007` is printed as `''007` too, while `'t Hart` is left alone.

### What was tried
- 2,000 larger random terms, each for six rounds, with 30 to about 200 learners and up to 12 overlapping reserves in a class. Priorities, reserves, conditions and choices changed between rounds. Every class, number and kind of place matched a new model. Shuffling the lists or the reserves, or repeating a round, changed none of those, and hiding a group never helped.
- Every name of up to five characters from a set of digits, signs, quotes and separators, through RESULTS and back. That's 342,732 learners, and over 100,000 shorter names of classes.
- Odd seeds and options, files reached through links and slow pipes, RESULTS overwritten by its own run, a closed or full standard error, and a non-blocking output.
- Odd capacities and reserves, UTF-16, lone CRs, a learners' file cut short, and 1,000 rounds in a row through the library.
- Other kinds of size: 300 choices each, 200 reserves or 2,000 priority groups in a class, 100 groups each, and 100,000 classes. The slowest took 10 s.

### For the owner to decide
Each of these follows the written rules, and isn't in the list above. The worst is first.

1. **Forgetting `--after`, or giving an older RESULTS, takes places away with no sign.** Add `Eve,returning,Art` to README.md's learners, and run with `spring` and no `--after`: Ann loses Yoga, and Bob loses Art. `explain` will likewise tell a learner of a place that `assign --after` never gave. Or let Bob come back after README.md's summer round, and pass spring.csv again: Zoë loses Art, and every `change` is empty. The last ticket settled that RESULTS isn't checked. Should the output name its seed and round?
2. **Canceling a class leaves its learners behind weaker ones, and never says that it was canceled.** Art and Yoga have 1 place each, and Art's priority is `returning`. With `Ann,returning,Yoga; Art` and `Bob,,Art`, Ann gets Yoga. To cancel Yoga, the registrar has to set its capacity to 0 and strike it from her choices. Ann then gets nothing, since Bob keeps Art, and she's marked `left`. If Yoga was her only choice, she's told "You chose no classes." Should there be a way to cancel a class, with its own explanation?
3. **A group that's spelled in two ways can get no warning.** Art reserves its 1 place for `out of work`, and Yoga its 1 for `Out of work`. With `Ann,out of work,Yoga`, `Bob,,Yoga`, `Cy,Out of work,Art` and the seed `spring`, Yoga's place is released to Bob. Each spelling has a class and a member, so neither warning applies. Should groups that differ only in case get one?
4. **Mending a learner's groups in a later round doesn't get them their reserved place.** Run README.md's first round with Cy's and Zoë's groups left out, and then a later one with them put back. Ann and Bob keep Art's released places, and Zoë gets nothing. Should the registrar be warned when keepers shut a member out?
5. **Ditto marks can drop a learner.** With an extra column `notes`, the rows `Bob,,Art,"` and `Cy,,Art,"` are valid CSV for one row. So Cy isn't in the result, with no warning. A spreadsheet wouldn't write this, but a person might. Should a cell that spans lines get a warning?
6. **A learner who knows the seed can win the lottery unseen.** `Zoë` followed by 12 of U+200B gets number 1 under `spring`, and the place that was Cy's. README.md warns of trying names, but this one looks unchanged. A space after the seed also gives a different draw, since it isn't trimmed. Should invisible characters get a warning, as the first review asks in its item 4?
7. **Long `only for` lists take a lot of memory.** With 20,000 learners, 10 choices each and 100 classes, `assign` took 66 MB with no conditions, 353 MB with 50 groups in each, and 3.2 GB with 500. `explain` took twice that. Might a center list hundreds of groups, such as postcodes?
