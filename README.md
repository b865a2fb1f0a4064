# places

A library that shares out the places in evening classes, and a small command that runs it on CSV files. Learners rank the classes that they'd like, and get at most one. Each class has a capacity, an order of priority groups, and places reserved for groups. Reserved places that no member takes are released to everyone. The result is stable, and each learner is told the reasons for theirs.

## The command
`stet build` writes the program to tmp/main. Give it a file of classes and a file of learners, like those in example/:

    class,capacity,priority,reserved
    Art,3,returning,carers=1; out of work=1
    Yoga,1,,

    learner,groups,choices
    Ann,,Art; Yoga
    Bob,,Art; Yoga
    Cy,out of work,Yoga; Art
    Dee,returning,Art
    Zoë,out of work,Art

Semicolons separate the items in a cell. Priority groups go strongest first, and choices favorite first. The capacity includes the reserved places.

    $ tmp/main assign example/classes.csv example/learners.csv --seed spring
    places: warning: no learner is in the group "carers"
    learner,lottery,class,choice,place,reserved for
    Ann,2,Yoga,2,open,
    Bob,1,Art,1,released,
    Cy,3,Art,2,reserved,out of work
    Dee,5,Art,1,open,
    Zoë,4,,,,

    $ tmp/main explain example/classes.csv example/learners.csv --seed spring --learner Cy
    places: warning: no learner is in the group "carers"
    Cy, lottery number 3
      You have a place in Art, your choice 2. It's reserved for the group "out of work".
      Choice 1, Yoga, is full. You have no priority group there.
        1 open place went to 1 learner with equal priority and a lower lottery number.

Without `--learner`, it explains everyone's result. Warnings go to standard error, and point out groups that may be misspelled. The exit code is 1 for a mistake in the data, 2 for a wrong command line or a file that can't be read, and 3 if the output couldn't be written.

## The library
`matcher.assign` returns each learner's class, their kind of place, and who has the places in each better choice. It fails with an `enrollment.Problem` if the lists have a mistake. It reads and writes nothing. From a module in src/:

```stet
import ./enrollment { Class, Learner, Reserve }
import ./explanation { explain }
import ./matcher

fn main() {
  art = Class { name: "Art", capacity: 1, reserves: [Reserve { group: "carers", places: 1 }] }
  ann = Learner { name: "Ann", groups: ["carers"], choices: ["Art"] }
  bob = Learner { name: "Bob", choices: ["Art"] }
  for outcome in matcher.assign([art], [ann, bob], "spring") { Console.print(explain(outcome)) }
}
```

## Who has the stronger claim
1. Members of a group have first call on its reserved places, which fill before the open ones.
2. Otherwise the learner in the higher priority group comes first. That goes for open and released places, and among members for reserved ones.
3. One lottery breaks the ties in every class. Learners are numbered in the order of the SHA-256 hash of `SEED:NAME`, so anyone can check it. Choose the seed after applications close, and in a way that nobody can steer, since whoever knows it can try names or seeds until one wins.

How highly a learner ranked a class doesn't affect their claim to it. Places are given out by deferred acceptance, so none is final until everyone has been considered. A learner in two reserved groups is moved from one reserve to the other if that lets another member in.

## What's proved
These hold for every run that gives a result. src/fairness.stet states the rules of the matching, and src/matcher.stet ties them to what `assign` returns.
- Every learner gets an outcome, with at most one class, which is one that they asked for.
- No class or reserve is overfilled, and a reserved place that wasn't released is held by a member.
- If a learner preferred a class to their result, that class is full, none of the places reserved for their groups was released, and no place there that they qualified for is held by someone with a weaker claim. That includes released places.

## What's only tested
- That a run finishes with a result for all valid lists, and that mistakes in them are refused.
- That moving learners between reserves fills as many reserved places as can be filled. Thousands of random terms are compared with a slow model.
- That nobody gains by giving a false ranking, or by hiding a group.
- The lottery's order, and that reordering the classes or the learners changes no outcome.
- The lottery number and kind of place that an outcome reports, and the numbers and words in its explanation.
- Reading and writing the files.

## Speed
The time grows with the number of choices times the size of the classes. 200,000 learners with 10 choices each, among classes of 30, take about 3 seconds. Two classes of 20,000, with 100,000 applicants, take about a minute.
