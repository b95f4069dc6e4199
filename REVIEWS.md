# Reviews

## 2027-01-06, a second look, at bc0ec75
No wrong roster, verdict or remedy was found, and no panic. Both bugs are slowness on kinds of trip for which README.md promises a time. No code has changed since the review below, so its three bugs are still open.

### What was tried
- The words of the explanations. For 12,000 random trips of up to 8 students, about 20,500 printed conflicts were read back and given to a separate model. Each line was true and each conflict impossible. Each remedy was enough, with no adult or medication to spare.
- About 19,000 timed trips, mostly with no classes: parents, aides, pairs, sets of up to five, medications and separations. The promise for 120 children in pairs held, at under 2 s.
- Up to 16 classes of 25, with one nurse, a tie that clashes or an adult too few (14 s at worst). Trips of 2,000 with pairs, parents, a long chain of ties or half of them absent (under 1 s), or with 256 on one `apart` line (13 s).
- About 35 odd files and commands: pipes, links, a folder, UTF-16, the program's own output, a full disk, `#` or `:` in a name, a comment after a rule, and odd ages.

### Bugs, worst first
The script at the end of this review writes each trip's files.

**1. A trip of 150 where most adults are parents gets no verdict in nine minutes (`families`).**
- Input: 49 children aged 4 under a ratio of 3, and 101 aged 9 under a ratio of 10. There are 29 adults, two more than those ratios need. Each is `together` with one child, 8 with a younger one and 21 with an older one. There are no pairs, classes, separations or medications.
- Right answer: impossible, and 1 more adult would do. The 8 take 24 of the younger children. The other 25 need 13 of the 21, who take two each beside their own. That leaves seats for 13 + 1 + 80 = 94 of the 101 older ones. README.md says that a trip of 150 with a couple of adults to spare, where most adults have a child of their own, takes well under a second. The two turn out not to be spare, but a coordinator runs the program to learn that.
- What it did: said that the trip is very tight, and nothing more until it was stopped at 560 s. With one more adult, rosters come at once, so one who cancels is enough to bring this on. With 50 and 100 children, and just 20 parents, all of older children, the answer took 315 s. Of 8,000 random trips of 150 with parents and two adults more than the ratios need, 44 had no verdict in 11 s.

**2. Small classes with buddy pairs miss the promised 10 seconds (`buddies`).**
- Input: classes of 13 and 15 kept apart, in pairs but for one child in each, with a ratio of 4 and 7 adults.
- Right answer: impossible, and 1 more adult would do, as each class needs 4. README.md promises the whole answer within 10 seconds when that count rules the trip out.
- What it did: gave the verdict at once, and the right explanation after 11 to 14 s, with nothing else running. It prints no notice while it works. A random trip of 27, in three classes with pairs and a parent, took 14 to 21 s, but only 4 s with its lines in another order. This is mild, and depends on the machine.

### For the owner to decide
README.md and NOTES.md allow each of these, so they aren't counted as bugs.
- **A row that's commented out still counts.** `#` starts a comment only in the rules. With the adults `X,` and `#Nurse,insulin`, the child who needs insulin is given to "#Nurse", who isn't coming, and the exit code is 0.
- **A mistyped age gets the ratio of the oldest children.** Under `ages 5: 1` and `ages 9+: 10`, an age of `55`, or a birth year such as `2019`, is accepted and gets 1:10. Only the roster's age shows it.
- **`Yes.` with a full stop is a medication,** like `TRUE` in the review below, and matches an adult's `Yes.`
- **A remedy asks every new adult to be qualified.** Five children under a ratio of 1, with one adult and one child on insulin, get "4 more adults who may give insulin". One of the four would do.
- **A small conflict can have a line to spare, if it's about a child whom no adult can take.** With Ann, Bo and the adults X and Y, `apart: Ann; Bo; X` is impossible by itself, but `apart: Ann; Y` is listed with it. That was 79 of the 20,500 conflicts, and no other kind had one, on trips that more adults would help. README.md's "nothing to spare, on small trips" doesn't mention it.

### The slow trips
Run this with Python, and then, say, `tmp/main families.students families.adults families.rules`.

```python
def trip(name, ages, adults, rules):
    files = {
        "students": ["name,age,medications"] + [f"S{n},{age}," for n, age in enumerate(ages, 1)],
        "adults": ["name,medications"] + [f"A{n}," for n in range(1, adults + 1)],
        "rules": rules,
    }
    for kind, lines in files.items():
        with open(f"{name}.{kind}", "w") as file: file.write("\n".join(lines) + "\n")

def apart(*sizes):
    of = [c for c, size in enumerate(sizes) for _ in range(size)]
    return [f"apart: S{i + 1}; S{j + 1}" for i in range(len(of)) for j in range(i) if of[i] != of[j]]

def pairs(firsts): return [f"together: S{n}; S{n + 1}" for n in firsts]

trip("families", [4] * 49 + [9] * 101, 29, ["age 4: 3", "age 9: 10"]
    + [f"together: S{s}; A{a}" for a, s in enumerate([*range(1, 9), *range(50, 71)], 1)])
trip("buddies", [8] * 28, 7,
    ["age 8: 4"] + apart(13, 15) + pairs([*range(1, 12, 2), *range(14, 27, 2)]))
```

## 2027-01-06, at fc31707
No wrong roster, verdict or remedy was found, and no panic. The three bugs are all trips of under 100 children, in classes who are kept apart, that take minutes. README.md warns that trips with classes may be slow, but a school could well have these, and two can be decided in one's head.

### What was tried
- 20,000 random trips of up to 8 students, with every kind of rule, against a separate model that tries every grouping. It agreed on the verdicts, rosters, evening out, head counts, Absent lines, missing aides and fewest extra adults.
- About 35 odd files: cut short, pasted twice, swapped, empty, with CR line ends, byte order marks, control characters, accents, stray quotes, a huge ratio, or everyone absent.
- About 2,000 timed trips of 20 to 150 students, with pairs, parents, aides, classes, medications and absences. The promises of 10 seconds held, one just barely: two classes with 28 children in all, mostly in pairs and with medications, took 9.8 s, or 11.9 s on a busy machine. A trip of 20,000 took 16 s.

### Bugs, worst first
The script at the end writes each trip's files.

**1. A possible trip of 85 takes over three minutes (`medicines`).**
- Input: four classes kept apart, aged 6 and 8 under ratios of 6 and 8, and the 15 adults that those ratios need. Fourteen children each need one of three medications.
- Right answer: rosters, in seconds. They come in 0.05 s if the trip is made stricter, by giving each class one of the adults who may give epinephrine: `together: S4; A11`, `together: S29; A13`, `together: S49; A15` and `together: S76; A1`.
- What it did: said that the trip is very tight, and printed rosters after 202 s. Of 60 random trips of this kind, 3 had no verdict in 200 s.

**2. Three classes, with too many parents from one, get no verdict (`parents`).**
- Input: three classes of 25 kept apart, a ratio of 8, and 12 adults. Five of the adults are each `together` with a child of the first class.
- Right answer: impossible, and 1 more adult would do. The first class has 5 adults and the others need 4 each, which makes 13. With 13, rosters come in 0.04 s.
- What it did: said that the trip is very tight, and nothing more until it was stopped at 300 s. Three classes of 20, with 9 adults and 4 such parents, took 76 s.

**3. Two classes and an aide, one adult short, get no verdict (`aide`).**
- Input: classes of 25 and 26 kept apart, a ratio of 8, and 8 adults. One adult has an `only` line for a child of the larger class.
- Right answer: impossible, and 1 more adult would do. Each class needs 4 adults besides the aide, which makes 9. With 9, rosters come in 0.02 s, so one adult who cancels on the morning is enough to bring this on.
- What it did: said that the trip is very tight, and nothing more until it was stopped at 300 s. With the aide's child in neither class, it was stopped at 560 s.

### For the owner to decide
README.md and NOTES.md allow each of these, so they aren't counted as bugs.
- **A spreadsheet's tick is taken for a medication.** `Ann,5,TRUE`, with the adult `X,TRUE`, gives a roster that says "needs TRUE", though nobody has said what Ann needs or what X may give. That's the harm that `yes` is refused for. `x` and `FALSE` are medications too.
- **An aide whose student is absent can stop the trip.** If only that aide may give another child's insulin, the trip is impossible, and the remedy is one more adult while the aide stands idle. The conflict does say why.
- **An absent student whose age has no ratio** still gets the files refused.
- **Children who are each tied to one absent parent are no longer tied to each other,** so siblings may be split.
- **A name with a semicolon can mark the wrong people absent.** With students `Ann`, `Bo` and `Ann; Bo`, the line `absent: Ann; Bo` takes off the first two. Names with commas are hard to tell apart in the list: "Absent: Lund, Bo and Park, Cy".
- **Of two pairs whom no adult can take, only one is reported,** when each pair needs two medications that no one adult may give.
- **A line that's written twice can print its conflict twice.** Try Ann, Bo, one adult X, and `only: X; Ann` twice.

### The slow trips
Run this with Python, and then, say, `tmp/main aide.students aide.adults aide.rules`.

```python
def trip(name, classes, adults, rules, needs={}, gives={}):
    kids = [(c, age) for c, ages in enumerate(classes) for age in ages]
    meds = lambda who, n: ";".join(m for m in who if n in who[m])
    files = {
        "students": ["name,age,medications"]
            + [f"S{n},{age},{meds(needs, n)}" for n, (_, age) in enumerate(kids, 1)],
        "adults": ["name,medications"] + [f"A{n},{meds(gives, n)}" for n in range(1, adults + 1)],
        "rules": rules + [f"apart: S{i + 1}; S{j + 1}"
            for i in range(len(kids)) for j in range(i) if kids[i][0] != kids[j][0]],
    }
    for kind, lines in files.items():
        with open(f"{name}.{kind}", "w") as file: file.write("\n".join(lines) + "\n")

# Each class is a string of its children's ages.
trip("medicines",
    ["66688666688668868", "688886686668888868688668", "886868668886668668666",
     "66888666866668668688886"], 15, ["age 6: 6", "age 8: 8"],
    needs={"insulin": [9, 12, 63], "epinephrine": [4, 11, 29, 49, 55, 58, 76],
           "inhaler": [42, 53, 79, 80]},
    gives={"insulin": [1, 3, 5, 6, 8, 9, 11, 12, 13, 14, 15], "epinephrine": [1, 11, 13, 15],
           "inhaler": [1, 2, 5, 6, 14, 15]})
trip("parents", ["8" * 25] * 3, 12, ["age 8: 8"] + [f"together: S{n}; A{n}" for n in range(1, 6)])
trip("aide", ["8" * 25, "8" * 26], 8, ["age 8: 8", "only: A8; S51"])
```
