# Chaperone Group Builder

Divides the students on a field trip into groups, one for each adult, and prints the rosters. If no valid grouping exists, it says what's in the way and what would help.

    stet build
    tmp/main example/students.csv example/adults.csv example/rules.txt

```text
10 students, 3 adults

Nurse Okafor: 4 students (ratio 1:4)
  Dev Rao    age 8   needs insulin
  Eli Stone  age 8
  Fay Wong   age 9   needs epinephrine and inhaler
  Jo Reyes   age 11
…
```

Add the line `apart: Dev Rao; Fay Wong` to the rules, and it prints:

```text
10 students, 3 adults
This trip is impossible.

These can't all be met with 3 adults:
  - Dev Rao (age 8) needs insulin, which only Nurse Okafor may give.
  - Fay Wong (age 9) needs epinephrine, which only Nurse Okafor may give.
  - Dev Rao and Fay Wong must be kept apart.

It would be possible with 1 more adult who may give insulin.
```

It exits with 0 for rosters, 1 for an impossible trip, 2 for a mistake in the command or a file, and 3 if the output was lost.

## The files
All three are UTF-8, and example/ has one of each.

- **Students:** a CSV file with just the columns `name`, `age` (in whole years, up to 25) and `medications` (what the child needs).
- **Adults:** a CSV file with just the columns `name` and `medications` (what the adult may give).
- **Rules:** one to a line. A line that starts with `#` is a comment.

The students and the adults have no comments. A row whose first cell starts with `#` is refused, so delete the row, or remove the `#` and use an `absent` line. Anywhere else, as in `Parent #2`, a `#` is ordinary text.

| Rule | Meaning |
|-|-|
| `ages 6-8: 4` | A group with anyone aged 6, 7 or 8 has at most 4 children. `age 5: 3` and `ages 9+: 6` work too. |
| `apart: Jo Reyes; Gus Berg; Ms Reyes` | No two of these people, students or adults, share a group. |
| `together: Jo Reyes; Ms Reyes` | All of these people are in one group, which others may join. It names two or more people, and at most one adult. |
| `only: Ms Shah; Sam Roy` | This adult has these students and nobody else. It names exactly one adult, and one or more students. |
| `absent: Bo Lund; Mr Oak` | These people, students or adults, didn't come. It names one or more. |

To keep classes apart, write an `apart` line for each pair of children from different classes.

The names on a line may be in any order. `together` and `only` lines are called ties, and each holds by itself, so Ann with Bo, and Bo with Dee, puts Ann with Dee. A tied set is everyone who's joined like that, and evening out moves it as one. No ratio, separation or medication gives way to a tie: where lines clash, the trip is impossible. If a tied set can't be a group with any adults, as with four children under a ratio of 3, a conflict shows why, and the last line is "More adults wouldn't make it possible."

The trip is planned for the people who came. There may be several `absent` lines, anywhere in the file, and someone may be on two of them. The head count is of those who came, and the next line lists the others, students first:

```text
22 students, 4 adults
Absent: Bo Lund, Cy Park and Mr Oak
```

Leave the other lines that name them as they are. Each still holds among those on it who came. The exception is an `only` line whose adult is absent while any of its students came, which is refused until you name who stands in. An aide whose own students are all absent is given nobody else, unless you remove their `only` line.

Separate medications with semicolons, and leave commas out of their names. A cell of medications with a comma in it is refused, though a person's name may have one.

| A whole cell, or a whole part between semicolons, in any case | Meaning |
|-|-|
| A blank, `none`, `no`, `n`, `n/a`, `na` or `-` | No medication. |
| `yes` or `y` | It's refused. Name the medication instead. |
| Anything else, such as `No-Spa` or `nope` | It's taken for a medication. |

Everyone needs a name of their own, and every student's age needs a ratio, even if they're absent. An age over 25, such as a birth year, is refused too. Smaller slips aren't caught, so a five-year-old who's entered as 15 gets the ratio for 15.

## What's proved and what's tested
src/trip.stet defines a valid grouping. The proofs are about the trip as it was read, and about runs that finish. The rows after Absences are about just the people who came.

| About | Proved | Only tested |
|-|-|-|
| Reading | The age of every student who came has a ratio. Reading a cell of medications leaves none out and makes none up, and each is a whole part between semicolons. A cell with a comma or a yes is refused, and no word for none is taken for a medication. Reading a separation, a tie or an `absent` line leaves out no name. | That every row and line is read, and into the right person or rule. That a good cell is accepted, and that no other word means none. Ages, ratios, matching spellings, and the other refusals, such as a crossed-out row or an age over 25. |
| Absences | The trip has just the people who weren't read as absent, and the rest are in its list of the absent, in order. Nobody is in both. Each separation and tie holds among those who came, and none is made up. No trip is planned if an aide is absent and one of their students came. | That the right people are read as absent. That an `only` line is refused only then, and the message. |
| Searching | A trip is called impossible only when no valid grouping exists. Any grouping that's found is valid, and still is after evening out. | That the search ends, how long it takes, and that no index or sum in it panics. How even the sizes are. |
| Rosters | Each adult has one roster, and each child is on exactly one. No roster breaks a ratio or a separation, and its adult may give all of its medications. Everyone in a tie is on one roster, and an adult with an `only` rule has exactly those students. Its ratio is the strictest that applies to anyone on it. | That the children are in the file's order. |
| Printing rosters | The output is a heading and those rosters, and nothing else. Each roster has its adult's name and its ratio, and a row for each child with their name, their age and every medication that they need. | That the heading has the right head count and Absent line, and that each roster's count is right. That a row names no other medication. Laying the rows out as a table and making names safe to print, which libraries do. |
| Explaining | Each conflict has only this trip's own people, ratios, needs, separations and ties, and is impossible by itself. Each of its ratios covers a student. If a student's own medications and the rules that name adults leave them no adult, a conflict shows why. The trip is possible with the suggested adults. If none are suggested, no new adults would do, whatever they may give. | Putting those into words. That an explanation ends, and doesn't panic. That each tied set that can't be a group has its own conflict. That a conflict has nothing to spare, on small trips. That no fewer adults would do, on those, on children in pairs, on children with parents and on some classes who are kept apart. |

A grouping is also checked against the definition on every run, though that check is proved never to fail. When more adults wouldn't help, one of the conflicts shows why, which is checked on every such run.

The tests write random trips out as files, in the forms that are allowed, and expect to read the same trips back. They run the command on such files, with and without absences, and check what it prints against a slow model of the rules. Thousands of small trips are compared with trying every grouping. The exit codes are only tested too.

## How long it takes
Most trips of up to 500 students take well under a second, and trips of 20,000 with some spare adults took 8 to 40 seconds. But no method is quick for every trip, and the search goes on until it knows. In random trips of up to 500 students that had few or no spare adults, about 1 in 100 took over 10 seconds. Tight trips of thousands, or tangled separations, can take minutes or far longer. It says so on standard error when a search is slow. Ctrl-C is safe, as nothing is saved.

The times below hold for any ages, in any order, and when an `absent` line causes the shortage.

Classes who are kept apart are counted one by one. Each aide and their students are set aside. A class then needs as many adults as its ratios call for, or as are tied to its children, whichever is more. If that's more than the adults who are left, the whole answer for up to four classes of up to 30 comes within 10 seconds. The slowest of thousands of random ones took about 5 seconds, or 8 with pairs and dozens of medications. About 1 in 250 suggested an adult more than the fewest that would do. Other hard trips may still be slow, even ones with classes, if that count doesn't rule them out or if their ties clash.

Up to 150 children whose only rules are ratios, and parents who are each `together` with one child, get the whole answer within 10 seconds, whether or not there are enough adults. The slowest of thousands of random ones took about 3 seconds.

Up to 120 children who are all in pairs, with no other rules but ratios, get the whole answer within 10 seconds, whether or not there are enough adults. The slowest of thousands of random ones took 3 seconds. Pairs waste seats: under a ratio of 4, a parent with a child of their own takes just one pair. A trip that mixes pairs with parents, larger sets or classes can be slow if it has just enough adults for that, or just too few.

## The code
| In src/ | Job |
|-|-|
| trip, input | The rules, and the files |
| attendance | Takes whoever is absent off the trip |
| ties | The tied sets, and which of them can't be a group |
| roster, report | Who is with each adult, and the printed words |
| plan | Searches, evens out and checks |
| puzzle, search | The exhaustive search, and the choices that it makes |
| shuffle | A quick search that finds most groupings first |
| shortage, bottlenecks, seating | Counting seats to cut the search short: the proved check, and what proposes to it |
| classes | Finds classes who are kept apart, and counts the adults that they need |
| packing | Counts the seats that tied sets and parents waste |
| families | Decides a trip with just ratios and parents |
| groups | Lists of each adult's children, for shuffle and balance |
| lists, tally | Small helpers that the others share, for code and for proofs |
| balance | Evens out the sizes |
| explanation | What a true explanation is |
| explain, conflicts, remedy | Puts an explanation together, from what is in the way and what would help |
| narrowing | Drops the lines that a conflict can spare |
| demands, trials | A trip with just some of its rules, and a short search of one |
