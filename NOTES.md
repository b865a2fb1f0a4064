# Notes

## Open questions
SPEC.md leaves these to the builder, or is silent. Each has an answer for now, which the registrar may want to change.

- **Do reserved or open places fill first?** Reserved ones. So a reserve is a guaranteed minimum: a member who would have won an open place anyway still uses a reserved one. Filling open places first would let more members in.
- **How are ties broken?** By one lottery for all classes, drawn from a seed that the registrar gives. A learner who is unlucky in one class is unlucky in all of them.
- **What if a learner qualifies for two reserves of a class?** They use one place, in whichever reserve lets the most reserved places go to members.
- **Are priority groups a condition of entry?** No. Anyone may rank any class, and a learner in none of its priority groups comes after those who are in one.

## Rules that must always hold
1. Nobody gets more than one class, or a class that they didn't ask for.
2. No class is overfilled.
3. No seat is left empty that someone would rather have.
4. Nobody misses a class that they preferred while a place there that they qualified for goes to someone with a weaker claim to it. That includes released places, even for a learner who already has a later choice.
5. A reserved place goes to someone outside its group only if no member who wants it can be fitted in.
6. The same classes, learners and seed always give the same result, in whatever order they're listed.
7. Every learner is told their result, and the true reason for each better choice that they missed.
