# Reviews

## 2027-01-06, after the ticket for `only for`
**No bug found in the program.** One sentence in README.md said too much, which is item 2 below.

### What was tried
- 24,000 small random terms, each for four rounds, through the built command. They had overlapping reserves, conditions, many ties, withdrawals, late applicants, and changes of groups and capacity. Every class and lottery number matched a separate model, written for this review. Repeating a round or shuffling the lists changed no class or number, no lie helped within a round, and the explanations, `was` and `change` added up.
- 240,000 odd names of learners, and 30,000 of classes, with quotes, formula signs, line breaks and invisible characters. All came back through RESULTS with the same class and number.
- RESULTS cut short at every byte, given twice over, mixed with warnings, and piped from `assign`. Also swapped files, a byte-order mark, CRLF, Latin-1, a full disk, a closed output, and empty or repeated options.
- The library from another project, with empty lists, odd names and extreme lottery numbers. The command with a capacity of 2^56.
- Size. 200,000 learners with 10 choices took under 3 s. Two classes of 20,000 with 100,000 applicants took 71 s with 3 reserves each, and 151 s with 10 that took up every place. Later rounds were no slower.

### For the owner to decide
Each of these follows the written rules, and could still hurt someone. The worst is first.

1. **A misspelled `only for` heading lets anyone in, and mending it doesn't undo that.** Take the headings `class,capacity,priority,reserved,only_for` and the row `Gentle,2,over 60,,over 60`. Ann is in no group, Bob is in `over 60`, and both choose Gentle. Both get in, with no warning. Now mend the heading, add `Cy,over 60,Gentle`, and run a later round. Ann keeps her place and Cy is told that the class is full, again with no warning. Should a heading that's nearly `only for` get a warning? Should a keeper who doesn't meet the condition? The second belongs with the open question in NOTES.md.
2. **A false ranking can pay off in a later round.** Art and Yoga each have 1 place, and the priority group `returning`. Ann and Bob want only Art, Cy wants only Yoga, and the seed is `spring`. Then Bob withdraws, `Eve,returning,Yoga; Art` applies late, and the seed is `summer`. If Ann is honest she gets nothing, Cy keeps Yoga and Eve gets Art. If she lists `Art; Yoga` in the first round, she takes Yoga from Cy and ends with Art, while Eve gets Yoga and Cy gets nothing. Each round's answer is the one that the rules require. README.md said that nobody gains by a false ranking, which is only true within one round. Is that enough?
3. **RESULTS that has lost its last rows can cost a learner their place.** Keep the headings and first three rows of README.md's spring result, add `Eve,returning,Art` and `Fay,returning,Art` to the learners, and use the seed `autumn`. Dee loses Art to Fay, and the only sign is that Dee and Zoë are marked `new`. The last ticket settled that this isn't checked. Would a line that counts the late applicants be worth having?
4. **One person can hold several places, under names that look the same.** `Zoë` with its accent encoded in two ways, and `Ann`, `ann` and `Ann` followed by U+200B, got five lottery numbers and five places, with no warning. Should such names get one?
5. **Two names that print alike pass the first round, and then block the next.** `Ann Lee` followed by U+200E, and the same followed by U+200F, both print as `Ann Lee�`. So the result doesn't say who has the place, and `--after` refuses it until the files are mended by hand. Should the first round refuse them?
6. **An explanation can reveal someone's group.** If Art's only place is reserved for `out of work`, a member who misses it is told that it went to a member. Anyone who then sees who attends knows that they're out of work. Should small counts be hidden?
7. **`assign` prints the student number `007` as it is,** beside a learner `7` if there is one. NOTES.md warns that a spreadsheet may show both as 7, though that wasn't tried here. Should such names be marked as text?
