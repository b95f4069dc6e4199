# Chaperone Group Builder

Divides the students on a field trip into groups, one for each adult, and prints the rosters. If no valid grouping exists, it says what's in the way and what would help.

    stet build
    tmp/main example/students.csv example/adults.csv example/rules.txt

```text
10 students, 3 adults

Nurse Okafor: 4 students (ratio 1:4)
  Dev Rao    age 8   needs insulin
  Eli Stone  age 8
  Fay Wong   age 9   needs epinephrine and inhaler
  Jo Reyes   age 11
…
```

Add the line `apart: Dev Rao; Fay Wong` to the rules, and it prints:

```text
10 students, 3 adults
This trip is impossible.

These can't all be met with 3 adults:
  - Dev Rao (age 8) needs insulin, which only Nurse Okafor may give.
  - Fay Wong (age 9) needs epinephrine, which only Nurse Okafor may give.
  - Dev Rao and Fay Wong must be kept apart.

It would be possible with 1 more adult who may give insulin.
```

It exits with 0 for rosters, 1 for an impossible trip, 2 for a mistake in the command or a file, and 3 if the output was lost.

## The files
All three are UTF-8, and example/ has one of each.

- **Students:** a CSV file with just the columns `name`, `age` (in whole years) and `medications` (what the child needs).
- **Adults:** a CSV file with just the columns `name` and `medications` (what the adult may give).
- **Rules:** one to a line. A line that starts with `#` is a comment.

| Rule | Meaning |
|-|-|
| `ages 6-8: 4` | A group with anyone aged 6, 7 or 8 has at most 4 children. `age 5: 3` and `ages 9+: 6` work too. |
| `apart: Jo Reyes; Gus Berg; Ms Reyes` | No two of these people, students or adults, share a group. |

Separate medications with semicolons. Everyone needs a name of their own, and every student's age needs a ratio.

## What's proved and what's tested
All of this is about the trip as it was read. src/trip.stet defines a valid grouping.

- **Proved:** a trip is called impossible only when no valid grouping exists. Each conflict that's found for the explanation is impossible by itself, too.
- **Checked on every run,** by a check that's proved to match the definition: every child is in exactly one group, every ratio is met, separated people are apart, and each child's adult may give all of their medication. Rosters are printed only after that check. The extra adults that are suggested are tried out in the same way.
- **Only tested:** reading the files; turning groups and conflicts into words; that a conflict holds only the trip's own demands; evening out the sizes; and that the search reaches an answer. Thousands of small trips are compared with trying every grouping.

## How long it takes
Most trips of up to 500 students take well under a second, and 20,000 with some spare adults took 8 seconds. But no method is quick for every trip, and the search goes on until it knows. In random trips of up to 500 students that had few or no spare adults, about 1 in 100 took over 10 seconds. Tight trips of thousands, or tangled separations, can take minutes or far longer. It says so on standard error when a search is slow. Ctrl-C is safe, as nothing is saved.

## The code
| In src/ | Job |
|-|-|
| trip, input, report | The rules, the files, and the printed words |
| plan | Searches, evens out and checks |
| puzzle, search | The exhaustive search, and the choices that it makes |
| shuffle | A quick search that finds most groupings first |
| shortage, bottlenecks, seating | Counting seats to cut the search short: the proved check, and what proposes to it |
| balance, explain | Even sizes, and conflicts and remedies |
