# Notes

## Open questions
None.

## Rules that must always hold
1. Everyone in the files is either in the head count or listed as absent, and never both. Every child who came is on exactly one roster, which shows their medications and the group's strictest ratio. Nobody who's absent is on a roster or leads one.
2. No group is larger than the strictest ratio of anyone in it allows.
3. People who must be kept apart never share a group, whether they're children or adults.
4. A child who needs medication is with an adult whose record names all of it, and is never matched by a piece of its name.
5. A tied set always shares one group, and an adult with an `only` rule has exactly those of its students who came, even if that's nobody. No ratio, separation or medication gives way to that.
6. A trip is called impossible only when no valid grouping exists, and what's said to be in the way really is. No ratio is blamed that covers no student. The adults who are suggested are enough, and more adults are said to be no help just when no number of them would do, whatever they may give.
7. A mistake in the files is refused and never skipped, even if it's about someone who's absent. That includes a misspelled name in a rule, a row that's crossed out with `#`, an age over 25 and an age that has no ratio.

## Other rules

### Reading the files
- Names and medications match whatever their case, the space around and between their words, their invisible marks, and their style of quotes and dashes. Any other difference counts, as in `EpiPen` and `Epi Pen`, or Turkish İ and i.
- The columns may be in any order. A row's first cell is the leftmost, whichever column that is, and a header or a note that starts with `#` is refused as any other row is.
- A row whose cells are all blank is passed over.
- A later row with a cell that's just `name` or `medications` is refused as a second header.
- In a cell of medications, a semicolon inside brackets is refused.
- A semicolon in a rule always ends a name, so someone with one in their name can't be kept apart, tied or marked absent.
- A line break that might hide a row or a rule is refused. That means a cell that goes on to another line, and any break in the rules but LF or CR LF, even inside a comment.
- A missing aide is looked for once every line has been read, and the first `only` line that has one is reported.

### Grouping
- A child who needs two medications needs one adult who may give both. Two adults who must be kept apart always are, since apart means in different groups and no more.
- Where ratios overlap, the strictest applies.
- Nobody is tied through an absent person, so with Bo absent, Ann with Bo and Bo with Dee doesn't put Ann with Dee.
- Sizes are evened out until no child or tied set could move to another group, within the rules, and leave those two closer in size. That isn't always the most even grouping there is, and children of one age aren't kept together.
- The same files always give the same output, with adults and students in the files' order. An adult who isn't given anyone is listed with "no students".

### Explaining
- An explanation neither counts nor names anyone who's absent.
- A conflict lists medications, separations, ties and then ratios. Ties are in the file's order, with their students in the line's order and a `together`'s adult last.
- The conflicts of tied sets that can't be a group come first, one for each set, even on a trip with no adults. Each keeps all that it takes to show that more adults wouldn't help, even if a part of it is already too much for the adults that there are.
- Each student whom no adult can take, going by their own medications and the lines that name them or reserve an adult, is in a conflict that shows why, which they may share with others. There's at most one more conflict, so mending those may uncover another.
- On a hard trip, a conflict may list more than it needs to, and the remedy may ask for more adults than the fewest that would do.
