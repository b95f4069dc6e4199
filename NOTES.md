# Notes

## Open questions
- **May two adults lead one group together?** SPEC.md asks for "a roster for each chaperone", so here a group has exactly one adult. A child who needs two medications therefore needs one adult who may give both, and two adults who must be kept apart always are. A trip that would only work with shared groups is called impossible.
- **Does keeping people apart mean more than different groups?** Here it doesn't. Buses and schedules aren't planned.

## Rules that must always hold
1. Every child is on exactly one roster.
2. No group is larger than the strictest ratio of anyone in it allows.
3. People who must be kept apart never share a group, whether they're children or adults.
4. A child who needs medication is with an adult who may give all of it.
5. A trip is called impossible only when no valid grouping exists, and what's said to be in the way really is.
6. A mistake in the files, such as a misspelled name in a separation, is refused and never skipped.
