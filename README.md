# Chaperone Group Builder

This command is for a school coordinator who is planning a field trip. It divides the students into groups, one for each adult, and prints a roster for each. The groups keep the school's ratios, keep the right people apart or together, and put each child who needs medication with an adult who may give it. If no such grouping exists, it says what's in the way and what would help.

## Running it
A trip is three files. The students are in example/students.csv:

```text
name,age,medications
Ana Diaz,5,
Ben Ito,5,inhaler
Cleo Park,5,
Dev Rao,8,insulin
Eli Stone,8,
Fay Wong,9,epinephrine; inhaler
Gus Berg,9,
Hana Sato,10,
Ivo Novak,10,
Jo Reyes,11,
```

The adults, and what each may give, are in example/adults.csv:

```text
name,medications
Nurse Okafor,insulin; inhaler; epinephrine
Mr Lund,inhaler
Ms Reyes,
```

The school's rules are in example/rules.txt:

```text
# How many children one adult may supervise
ages 4-5: 3
ages 6-8: 4
ages 9+: 6

# No two people on a line may share a group
apart: Eli Stone; Gus Berg
apart: Jo Reyes; Ms Reyes
```

Build the program, and run it on those files:

    stet build
    tmp/main example/students.csv example/adults.csv example/rules.txt

It prints:

```text
10 students, 3 adults

Nurse Okafor: 4 students (ratio 1:4)
  Dev Rao    age 8   needs insulin
  Eli Stone  age 8
  Fay Wong   age 9   needs epinephrine and inhaler
  Jo Reyes   age 11

Mr Lund: 3 students (ratio 1:3)
  Ana Diaz   age 5
  Ben Ito    age 5  needs inhaler
  Cleo Park  age 5

Ms Reyes: 3 students (ratio 1:6)
  Gus Berg   age 9
  Hana Sato  age 10
  Ivo Novak  age 10
```

Add the line `apart: Dev Rao; Fay Wong` to the rules, and it prints:

```text
10 students, 3 adults
This trip is impossible.

These can't all be met with 3 adults:
  - Dev Rao (age 8) needs insulin, which only Nurse Okafor may give.
  - Fay Wong (age 9) needs epinephrine, which only Nurse Okafor may give.
  - Dev Rao and Fay Wong must be kept apart.

It would be possible with 1 more adult who may give insulin.
```

A list of lines that can't all be met is called a conflict, and the last line is the remedy.

The command exits with 0 for rosters, 1 for an impossible trip, 2 for a mistake in the command or a file, and 3 if the output was lost.

## The files
All three are UTF-8, and example/ has one of each.

- **Students:** a CSV file with just the columns `name`, `age` (in whole years, up to 25) and `medications` (what the child needs).
- **Adults:** a CSV file with just the columns `name` and `medications` (what the adult may give).
- **Rules:** one to a line. A line that starts with `#` is a comment.

The students and the adults have no comments. A row whose first cell starts with `#` is refused, so delete the row, or remove the `#` and use an `absent` line. Anywhere else, as in `Parent #2`, a `#` is ordinary text.

| Rule | Meaning |
|-|-|
| `ages 6-8: 4` | A group with anyone aged 6, 7 or 8 has at most 4 children. `age 5: 3` and `ages 9+: 6` work too. |
| `apart: Jo Reyes; Gus Berg; Ms Reyes` | No two of these people, students or adults, share a group. |
| `together: Jo Reyes; Ms Reyes` | All of these people are in one group, which others may join. It names two or more people, and at most one adult. |
| `only: Ms Shah; Sam Roy` | This adult, who is called an aide, has these students and nobody else. It names exactly one adult, and one or more students. |
| `absent: Bo Lund; Mr Oak` | These people, students or adults, didn't come. It names one or more. |

To keep classes apart, write an `apart` line for each pair of children from different classes.

The names on a line may be in any order. `together` and `only` lines are called ties, and each holds by itself, so Ann with Bo, and Bo with Dee, puts Ann with Dee. A tied set is everyone who's joined like that, and evening out moves it as one. No ratio, separation or medication gives way to a tie: where lines clash, the trip is impossible. If a tied set can't be a group with any adults, as with four children under a ratio of 3, a conflict shows why, and the last line is "More adults wouldn't make it possible."

The trip is planned for the people who came. There may be several `absent` lines, anywhere in the file, and someone may be on two of them. The head count is of those who came, and the next line lists the others, students first:

```text
22 students, 4 adults
Absent: Bo Lund, Cy Park and Mr Oak
```

Leave the other lines that name them as they are. Each still holds among those on it who came. The exception is an `only` line whose adult is absent while any of its students came, which is refused until you name who stands in. An aide whose own students are all absent is given nobody else, unless you remove their `only` line.

Separate medications with semicolons, and leave commas out of their names. A cell of medications with a comma in it is refused, though a person's name may have one.

| A whole cell, or a whole part between semicolons, in any case | Meaning |
|-|-|
| A blank, `none`, `no`, `n`, `n/a`, `na` or `-` | No medication. |
| `yes` or `y` | It's refused. Name the medication instead. |
| Anything else, such as `No-Spa` or `nope` | It's taken for a medication. |

Everyone needs a name of their own, and every student's age needs a ratio, even if they're absent. An age over 25, such as a birth year, is refused too. Smaller slips aren't caught, so a five-year-old who's entered as 15 gets the ratio for 15.

## What to watch for
- Running again after a change can reshuffle rosters that were already handed out. Marking one child of 30 absent typically moves about 8 others.
- `TRUE`, `x` and `Yes.` are taken for medications, so a spreadsheet's tick isn't refused as `yes` is.
- A remedy asks every new adult to be qualified, even where one qualified adult would do.
- The conflict for a child whom no adult can take may have a line to spare, even on a small trip. A line that's written twice may print its conflict twice.
- Names with commas are hard to tell apart on the Absent line, as in "Absent: Lund, Bo and Park, Cy".
- With just enough adults, classes with scarce medications can be very slow, as can parents mixed with pairs. One more adult often gives rosters at once.

## How long it takes
Most trips of up to 500 students take well under a second. A trip of 20,000 with some spare adults takes 8 to 40 seconds.

Three kinds of hard trip get their whole answer within 10 seconds. That holds for any ages, in any order, and when an `absent` line causes the shortage.

- **Parents.** The trip has up to 150 children, and its only rules are ratios and parents who are each `together` with one child. It may have enough adults or too few.
- **Pairs.** The trip has up to 120 children who are all in pairs, and no other rules but ratios. It may have enough adults or too few.
- **Classes with too few adults.** The trip has up to four classes of up to 30 who are kept apart, no ties that clash, and fewer adults than this count calls for. Set aside each aide and their students. Each class then needs as many adults as its ratios call for, or as are tied to its children, whichever is more. About 1 in 250 of these trips is told to add one adult more than the fewest that would do.

No method is quick for every trip, and the search goes on until it knows. Of trips of up to 500 students with few or no spare adults, about 1 in 100 takes over 10 seconds. Tight trips of thousands, tangled separations, and tight trips that mix pairs with parents, larger sets or classes can take minutes or far longer. The program says on standard error when a search is slow. Ctrl-C is safe, as nothing is saved.

## What's proved and what's tested
The compiler proves some things for every trip, and the rest are only tested. The proofs are about the trip as it was read, and about runs that finish. Those from "Searching" on are about just the people who came, and src/trip.stet defines what makes their grouping valid.

### Reading the files
It's proved that every student who came has a ratio for their age, and that reading a separation, a tie or an `absent` line leaves out no name. Reading a cell of medications leaves none out and makes none up, and each is a whole part between semicolons. A cell with a comma or a yes is refused, and no word for none is taken for a medication.

It's only tested that every row and line is read, and into the right person or rule. The same goes for accepting a good cell, for no other word meaning none, and for reading ages and ratios. Matching spellings is only tested too, and so are the other refusals, such as a crossed-out row or an age over 25.

### Absences
It's proved that the trip has just the people who weren't read as absent. The rest are in its list of the absent, in order, and nobody is in both. Each separation and tie holds among those who came, and none is made up. No trip is planned if an aide is absent and one of their students came.

It's only tested that the right people are read as absent, and that a well-written `only` line is refused just for a missing aide, with the right message.

### Searching
It's proved that a trip is called impossible only when no valid grouping exists. Any grouping that's found is valid, and still is after its sizes are evened out. Every run also checks its grouping against the definition, though that check is proved never to fail.

It's only tested that the search ends, and that no index or sum in it panics. How long it takes and how even the sizes are is only tested too.

### Rosters
It's proved that each adult has one roster, and that each child is on exactly one. No roster breaks a ratio or a separation, and its adult may give all of its medications. Everyone in a tie is on one roster, and an adult with an `only` rule has exactly those students. A roster's ratio is the strictest that applies to anyone on it.

It's also proved that the output is a heading and those rosters, and nothing else. Each has its adult's name and its ratio, and a row for each child with their name, their age and every medication that they need.

It's only tested that the head count, the Absent line and each roster's count are right, that the children are in the file's order, and that a row names no other medication. Libraries lay the rows out and make names safe to print, which is only tested too.

### Explaining
It's proved that each conflict is impossible by itself, and has only this trip's own people, ratios, needs, separations and ties. Each of its ratios covers a student. If a student's own medications and the rules that name adults leave them no adult, a conflict shows why. The trip is possible with the suggested adults. If none are suggested, no new adults would do, whatever they may give. One of the conflicts then shows why, which is checked on every such run.

It's only tested that all this is put into the right words, that an explanation ends without a panic, and that each tied set that can't be a group has its own conflict. On small trips, the tests check that a conflict has nothing to spare, apart from what shows that a child has no adult or that more adults wouldn't help. They check that no fewer adults would do on those trips, on children in pairs, on children with parents and on some classes who are kept apart.

### The tests
The tests write random trips out as files, in the forms that are allowed, and expect to read the same trips back. They run the command on such files, with and without absences, and check what it prints against a slow model of the rules. Thousands of small trips are compared with trying every grouping. The exit codes are only tested too.

To check everything, run these:

    stet prove --thorough
    stet test --thorough --scripts

## The code
| In src/ | Job |
|-|-|
| main | Runs the command |
| trip | Defines a trip and a valid grouping |
| input, attendance | Read the files, and take whoever is absent off the trip |
| ties | Finds the tied sets, and which of them can't be a group |
| plan | Searches, evens out and checks |
| puzzle, search | Reduce a trip to numbers, and search it exhaustively |
| shuffle | Finds most groupings first, by a quick search |
| shortage, bottlenecks, seating | Count seats to cut the search short. The first is the proved check, and the others propose to it |
| classes | Finds classes who are kept apart, and counts the adults that they need |
| packing | Counts the seats that tied sets and parents waste |
| families | Decides a trip with just ratios and parents |
| balance | Evens out the sizes |
| groups | Keeps lists of each adult's children, for shuffle and balance |
| explanation | Defines a true explanation |
| explain, conflicts, remedy | Explain an impossible trip, by what's in the way and what would help |
| narrowing | Drops the lines that a conflict can spare, within a budget |
| demands, trials | Make a trip with just some of its rules, and try it by a short search |
| roster, report | Say who is with each adult, and put everything into words |
| lists, tally | Hold the small helpers that the others share, for code and for proofs |

The longer proofs are in src/proofs/. A module's tests are beside it, and src/command/ has the tests of the whole command, by subject. The scripts in test/ run the built program on large and hard trips.
