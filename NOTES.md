# Notes

## Open questions
- **May two adults lead one group together?** SPEC.md asks for "a roster for each chaperone", so here a group has exactly one adult. A child who needs two medications therefore needs one adult who may give both, and two adults who must be kept apart always are. A trip that would only work with shared groups is called impossible.
- **Does keeping people apart mean more than different groups?** Here it doesn't. Buses and schedules aren't planned.
- **Should a comma between words separate medications?** Here it does, so `Tylenol, children's` is two of them, and an adult with `Tylenol, extra strength; Motrin, children's` counts as qualified. Refusing every comma would be safer, but would refuse `insulin, inhaler` too.
- **Do schools keep whole classes apart?** There's no rule for that, so it takes a line for each pair of children, and the search is very slow if such a trip is just one adult short. README.md has the times. If it's needed, it should get a rule and a count of its own.

## Rules that must always hold
1. Every child is on exactly one roster, which shows their medications and the group's strictest ratio.
2. No group is larger than the strictest ratio of anyone in it allows.
3. People who must be kept apart never share a group, whether they're children or adults.
4. A child who needs medication is with an adult who may give all of it.
5. A trip is called impossible only when no valid grouping exists, and what's said to be in the way really is. The adults who are suggested are enough.
6. A mistake in the files, such as a misspelled name in a separation, is refused and never skipped. So is a student whose age has no ratio.

## Other rules
- Where ratios overlap, the strictest applies. A ratio counts children, and not the adult.
- Names and medications match whatever their case, the space around and between their words, their invisible marks, and their style of quotes and dashes. Any other difference counts, as in `EpiPen` and `Epi Pen`, or Turkish İ and i.
- A comma separates medications as a semicolon does. A comma between two digits is refused, and so is either one inside brackets. A blank, `none`, `n/a` or `-` means no medication. Any other word, even `no`, is a medication.
- A semicolon in a separation always ends a name, so someone with one in their name can't be kept apart.
- An unknown column is refused, since it might hold a medication. A row whose cells are all blank is passed over.
- A later row with a cell that's just `name` or `medications` is refused as a second header.
- A cell that goes on to another line is refused, since stray quotes might have swallowed a row.
- A line of the rules ends with LF or CR LF. Any other line break inside one is refused, even in a comment, since it might hide a rule.
- Sizes are evened out until no child could move to a group that's smaller by two or more. That isn't always the most even grouping there is, and children of one age aren't kept together.
- An adult who isn't given anyone is listed with "no students".
- The same files always give the same output, with adults and students in the files' order.
- Each student whom no adult can take is in a conflict that shows why, which they may share with others. There's at most one more conflict, so mending those may uncover another. On a hard trip, a conflict may list more than it needs to, and the remedy may ask for more adults than the fewest that would do.
