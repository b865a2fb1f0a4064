# places

This program shares out the places in evening classes. Learners rank the classes that they'd like, and each gets at most one. A class has a capacity, and may give priority to some groups or reserve places for them. Reserved places that no member takes are released to everyone.

The result is stable, which means that nobody misses a class while a place that they qualified for goes to someone with a weaker claim. Each learner can be told the reasons for their result. Later rounds take in withdrawals and late applications, and nobody loses the place that they were given, even to someone with a stronger claim.

A registrar runs it as a command on CSV files, and a Stet program can call it as a library.

## Running a first round
Run the commands on this page from this folder, in order. First build the program:

    stet build src/places/main.stet -o tmp/places

It needs a list of classes, such as example/classes.csv:

    class,capacity,priority,reserved
    Art,3,returning,carers=1; out of work=1
    Yoga,1,,

Art has three places in all, and gives priority to returning learners. One of the three is reserved for carers, and one for people out of work. Semicolons separate the items in a cell, and priority groups go strongest first.

It also needs a list of learners, such as example/learners.csv, with each learner's favorite class first:

    learner,groups,choices
    Ann,,Art; Yoga
    Bob,,Art; Yoga
    Cy,out of work,Yoga; Art
    Dee,returning,Art
    Zoë,out of work,Art

`assign` shares out the places. Its seed is any text, and decides the lottery that breaks ties. Choose the seed after applications close, and in a way that nobody can steer, since whoever knows it can try names or seeds until one wins. Save the result, because the next round needs it:

    $ tmp/places assign example/classes.csv example/learners.csv --seed spring > tmp/spring.csv
    places: warning: no learner is in the group "carers"
    $ cat tmp/spring.csv
    learner,lottery,class,choice,place,reserved for
    Ann,2,Yoga,2,open,
    Bob,1,Art,1,released,
    Cy,3,Art,2,reserved,out of work
    Dee,5,Art,1,open,
    Zoë,4,,,,

Ann drew lottery number 2, and has her second choice. Her place is *open*, which means that it was never reserved. No carer applied, so the carers' place was *released*, and Bob has it. Zoë got no place. The warning is there in case "carers" was misspelled.

`explain` takes the same lists and seed, and gives the reasons. Without `--learner`, it explains everyone's result.

    $ tmp/places explain example/classes.csv example/learners.csv --seed spring --learner Cy
    places: warning: no learner is in the group "carers"
    Cy, lottery number 3
      You have a place in Art, your choice 2. It's reserved for the group "out of work".
      Choice 1, Yoga, is full. You have no priority group there.
        1 open place went to 1 learner with equal priority and a lower lottery number.

## Running a later round
Bring the two lists up to date, and give either command `--after RESULTS`, where RESULTS is the file that you saved. A learner withdraws by staying in the list with no choices, and one who isn't in RESULTS is a late applicant. In example/later.csv, Bob has withdrawn:

    $ tmp/places assign example/classes.csv example/later.csv --seed summer --after tmp/spring.csv > tmp/summer.csv
    places: warning: no learner is in the group "carers"
    $ cat tmp/summer.csv
    learner,lottery,class,choice,place,reserved for,was,change
    Ann,2,Art,1,released,,Yoga,moved
    Bob,1,,,,,Art,left
    Cy,3,Yoga,1,open,,Art,moved
    Dee,5,Art,1,open,,Art,
    Zoë,4,Art,1,reserved,out of work,,placed

`was` is the earlier class. `change` is `new` for a late applicant, and otherwise `placed`, `moved`, `left` or empty. This output is the next round's RESULTS. Always write it to a new file, since the shell's `>` would empty the old one before it's read.

## Classes that are only for certain groups
The classes may have one more column, `only for`, which holds each class's *condition*. A class with groups there admits only learners who are in at least one of them, and one with an empty cell is for everyone. In example/limited.csv, Art has a condition:

    class,capacity,priority,reserved,only for
    Art,3,returning,carers=1; out of work=1,returning; out of work
    Yoga,1,,,

Bob is in neither group, so the best lottery number doesn't get him in:

    $ tmp/places explain example/limited.csv example/learners.csv --seed spring --learner Bob
    places: warning: no learner is in the group "carers"
    Bob, lottery number 1
      You have a place in Yoga, your choice 2. It's an open place.
      Choice 1, Art, is only for members of "returning" or "out of work".

Anyone may still list such a class. Those who don't meet its condition go on to their next choice, even if that leaves a seat empty. Meeting it gives no priority.

A condition never takes away a place from an earlier round. To remove a learner who doesn't meet it, take the class out of their choices.

## Who has the stronger claim
A learner who doesn't meet a class's condition has no claim to it. Three rules decide among the rest.
1. Members of a group have first call on its reserved places, which fill before the open ones.
2. Otherwise the learner in the higher priority group comes first. That goes for open and released places, and among members for reserved ones.
3. One lottery breaks the ties in every class. Learners are numbered in the order of the SHA-256 hash of `SEED:NAME`, so anyone can check it.

How highly a learner ranked a class doesn't affect their claim to it. Places are given out by deferred acceptance, so none is final until everyone has been considered. A learner in two reserved groups is moved from one reserve to the other if that lets another member in.

In a later round, a learner who still lists their earlier class keeps it, unless they get one that they now rank higher. A kept place is never taken away, even a released one that a member now wants. The other places go first to those who let one more reserved place be filled, counting the keepers, and then to the rest. Within each of those, priority and then lottery number decide. Everyone keeps their lottery number, and late applicants are drawn for the next ones. Kinds of place are worked out afresh, so a keeper's may change.

## Warnings and exit codes
A warning points to something that's allowed, but may be a mistake. Warnings go to standard error, a line each, and change no result or exit code.
- A column with an unknown heading is ignored, so a misspelled `only for` would let anyone in. If the classes have no `only for` column, both commands therefore warn of each ignored column of theirs that has something in it. Adding an `only for` column, even an empty one, ends these warnings.
- Both commands warn of a group that has no member, of one that no class names, and of groups that differ only in case, which stay different groups. Any other misspelling that has both a class and a member isn't noticed.
- `assign` warns of each learner who keeps a place without meeting its condition. `explain` doesn't, since its output goes to other learners.

The exit code is 1 for a mistake in the data, 2 for a wrong command line or a file that can't be read, and 3 if the output couldn't be written. If a pipe is closed early, as by `| head`, the command ends quietly with 141. NOTES.md lists the mistakes that are refused.

## Odd names and older files
A line break, another control character or a direction mark in a name is printed as `�`. If two learners, or two classes, would then be printed as the same text, both commands refuse the lists, in any round.

`assign` puts a `'` before a name that a spreadsheet would run as a formula, such as `=1+1`. A name such as `'=1+1` gets one too, so that the two stay apart. A later round takes the added `'` off again. An older file that has `''80s Dance` for `'80s Dance` is still read.

A later round reads only the columns `learner`, `lottery` and `class` of RESULTS. Every learner and class in them has to be in the lists, spelled the same, and each class needs a place for everyone who may keep one. So use the latest file as it was printed, and not one that a spreadsheet has saved.

## The library
`places.assign` returns each learner's class, their kind of place, and who has the places in each better choice. It fails with a `places.Problem` if the lists have a mistake. It reads and writes nothing. Add it to your project with `stet add DIR center/places`, where DIR is this folder:

```stet
import center/places { Class, Learner, Reserve }

fn main() {
  art = Class { name: "Art", capacity: 1, reserves: [Reserve { group: "carers", places: 1 }] }
  ann = Learner { name: "Ann", groups: ["carers"], choices: ["Art"] }
  bob = Learner { name: "Bob", choices: ["Art"] }
  first = places.assign([art], [ann, bob], "spring")
  for outcome in first { Console.print(places.explain(outcome)) }

  // In a later round, Cy applies too.
  cy = Learner { name: "Cy", groups: ["carers"], choices: ["Art"] }
  second = places.assign_after(places.results_of(first), [art], [ann, bob, cy], "summer")
  Console.print(places.explain(second[2]))
}
```

`places.assign_after` runs a later round. It needs a `places.EarlierResult` for each learner of the last one, which is just their name, lottery number and class. Each of its outcomes has that as `earlier`, or none for a late applicant.

A class's condition is its `only_for`, a list of groups. If a learner misses the class and is in none of them, that `places.Miss` has the groups in its own `only_for`, and counts no places. Otherwise its `only_for` is empty. `places.unmet_conditions(classes, learners, outcomes)` lists the learners who keep a place without meeting its condition, each with the class. Give it a round's lists, and its outcomes as they were returned.

`assign` can't tell a misspelled group from one with no members, so show the registrar what `places.stray_groups` finds, as the command does. Its `differing_in_case` has each set of groups that differ only in case. places.stet has the whole interface.

## What's proved
Below, one learner is *stronger* than another in a class if they have a higher priority there, or an equal one and a lower lottery number. A learner *misses* each class that they ranked above their result, or all of their choices if they got none. They're *turned away* from a class if they miss it although they meet its condition.

These hold of what `places.assign` returns, for any lists and seed. src/promises.stet states them in terms of the lists and the outcomes alone, as a registrar would check them.
- Lists with one of the mistakes in NOTES.md are always refused, and all others get a result. A misspelled group isn't among those mistakes. A call always ends, and never panics.
- Every learner gets an outcome, with at most one class, which is one that they asked for.
- A class with a condition admits only learners who meet it.
- Lottery numbers run from 1 with no repeats, in the order of the hashes.
- No class is overfilled, and nor are its open places or any reserve. Only a member has a group's reserved place.
- A place is only called released if stronger learners hold all the open ones.
- If a learner is turned away, the class is full, and none of the places reserved for their groups was released. Stronger learners hold all of its open and released places, and all of those reserved for their groups.
- As many reserved places as possible go to members, out of those who are in the class or were turned away. Moving learners between reserves wouldn't fill any more. Nor could another of those members be given a reserved place, unless somebody stronger lost theirs.
- A learner only gets in while a stronger one is turned away if exchanging the two would leave fewer reserved places filled.
- Each missed class has a reason. If the learner doesn't meet the condition, the reason is just the class's `only for` groups, in their order. Nobody else is given that reason.
- A learner who is turned away is given true counts of who has the places, which add up to the capacity. Those said to have come first by priority, or by lottery number, really did.

These hold of `places.assign_after`, for any earlier results as well. A *keeper* is a learner who ends the round in the class that they had before it.
- Nobody who still lists their earlier class ends with none, or with one that they now rank lower.
- Everyone keeps their lottery number, and late applicants follow in the order of their hashes.
- It also refuses the mistakes in earlier results that NOTES.md lists, and no others.
- The other promises above hold too, with these exceptions for keepers:
  - A keeper may have a place ahead of a stronger learner, and needn't meet the class's condition.
  - A member may be turned away while a place reserved for their group is released. That only happens if keepers have all the open and released places, and every reserved one is held by a keeper or somebody stronger.
  - Reserves are only filled as far as that leaves room for every keeper. A member may be turned away while a weaker keeper has a reserved place.
  - A reason counts the kept places separately, and its other numbers leave them out.

Given a round's lists and outcomes, the list that `places.unmet_conditions` returns has every learner who is in a class whose condition they don't meet, with that class, and nobody else. By the promises above, only a keeper can be. That it returns a list for every round, in the order given and with no repeats, is only tested, and so is the warning that `assign` makes of it.

The proofs start at the lists and stop at the outcomes, so they don't cover the files or the wording. They take the earlier results as given: a learner who's left out of those is a late applicant, and can lose their place. They assume that memory doesn't run out, and that Stet's standard library, including its SHA-256, does what it says.

## What's only tested
Tests check the following on examples and random inputs, but none of it is proved.
- A later round with unchanged lists changes nobody's class. (It's proved to change no lottery number.)
- Reordering the classes, the learners or the earlier results changes no outcome, and reordering a class's reserves doesn't change who gets in.
- Within one round, nobody gains by giving a false ranking, or by hiding a group. A false ranking in one round can pay off in a later one, since it changes who has a place to keep.
- Where several results are stable, the learners get the one that they prefer. Thousands of random first, second and third rounds are compared with a slow model of deferred acceptance.
- A condition gives the same places as striking out the choices of those who don't meet it, keepers apart, and an empty `only for` column changes nothing.
- A refusal names the right mistake, and the right warnings are given about groups and ignored columns.
- An explanation has the right words, and carries the outcome's numbers.
- One round's outcomes reach the next intact, by `places.results_of` or through RESULTS, even for names that were altered for printing. Names that would print alike are refused.
- The files are read and written as described, including the `was` and `change` columns, and the command's options and exit codes work as described.
- A `'` is added only to disarm a formula, or to keep a name apart from a disarmed one.
- A name can't add lines to what's printed, or send commands to a terminal.
- Another project can add the library, and run the example above.

## Speed
The time grows with the number of choices times the size of the classes, and with the number of reserves in a class. 200,000 learners with 10 choices each, among classes of 30, take 3 or 4 seconds. Two classes of 20,000, with 100,000 applicants, take a minute or two. A later round takes about as long as a first.
