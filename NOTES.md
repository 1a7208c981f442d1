# Notes

## Open questions about the spec
None.

## Rules that must always hold
1. Every error is counted in exactly one finding, or in the remainder. A finding counts only the errors that its problems describe, and every example is one of those.
2. A row counts as freed only when all its errors are addressed. No finding addresses a known error, so a row that has one is never freed.
3. Each claimed pattern states exactly how many rows contradict it. For `every_row`, the counted, shared and contradicting rows add up to exactly the rows in its scope.
4. A finding is never left in the remainder while one with fewer rows is shown. It goes there whole, or not at all.
5. The same rows give the same digest, in whatever order they arrive.
6. A path's pattern differs from the path only by a star for each index.
7. Problems share a finding exactly as README.md says under "Joined problems". A problem's own counts are the same whether or not it's joined, and its `outside_rows` are exactly its rows that aren't the first problem's.
8. An error is known if its path pattern and its cause are exactly those of a pair in `known_errors`. Known errors are all in the remainder, whose count of them is exact. The findings, with their problems and examples, are those that we'd get if the known errors had never been reported, apart from the rows that they free, where rule 2 comes first.
9. A field value isn't blamed for errors that luck explains within its wider value or file.
10. Errors beside a stretch don't count against it if another file or pattern has them.
11. In the report, a field's value can't end its own quotation.

## Other rules
These add to what SPEC.md and README.md say.

### Which scopes are blamed
- A scope isn't blamed if the other rows fail nearly as often, or just because it holds most of the rows. The rows of a scope that's already blamed aren't among those others, in the whole import or in a wider value or file.
- Where two patterns of one error overlap, the one with better evidence counts the shared rows, and the other lists its scope in `excluded`. Those rows contradict neither. But an `every_row` scope takes them from an `only_in` one if it's clearly worse than that scope as a whole, and `max_patterns_per_error` has room for both.
- A whole-column failure gives way to narrower patterns only if they're wrong about fewer than half as many rows. That's judged after any stretch has given way.
- Rows with no file count as one file, which is never blamed as a whole. A stretch that's printed with no file speaks only of those rows.
- Field names and values are compared exactly. A row may have several values for one name.

### Stretches
- A stretch has to be worse than the rows around it, and than those just beside it on either side. It speaks only of the rows that were given, so gaps in the numbering don't contradict it.
- An `every_row` pattern may span a run of good rows, however long, up to the tolerance, and they count as contradicting it. So a column that passes in 10,000 consecutive rows of 200,000 may still be a whole-column failure, though two exact stretches are a right answer too. An `only_in` stretch may span one that's no longer than the rows before the stretch, or than those after it.
- An `only_in` stretch includes a solid run at its start or end, though the run is a pattern too. The good rows between them may be at most half as many as those among its other errors. If the stretch is within the tolerance without the run, they may only be as many as luck explains.
- A field value or file is named in place of a stretch that has the same rows. If nearly all of a value's rows fail by the luck of a wider value or file, they aren't named as a stretch either, unless the stretch has better evidence than the value.
- Only an `every_row` stretch gives way to several field values, on the terms that README.md gives under "Sorted feeds". The values may be of different fields. They're wrong about the good rows that they take in, anywhere, and the stretch's bad rows that they leave out, apart from those that an earlier pattern counts. There's room for them if every other pattern of the error keeps its place, apart from later ones whose errors they account for too. The search gives up after 1,000 sets of values that lead nowhere, and the stretch stays. With the default options, that takes more than 18 nearly all-bad values with rows in the stretch.

### Order
- Problems are ranked by the rows that they count, then by path pattern and then by cause. Those of one error that still tie keep the order in which their patterns were chosen, with the leftovers last. Findings that tie on rows, path pattern and cause go by their first problem's rank.
- An example gives the first error in its row that the finding counts, whichever problem that belongs to.
- If several rows are repeated, the refusal names the first by file and then by number.

### Paths
- A path is split at every `.`, `/`, `[` and `]`. A part that's only digits is an index, unless README.md says that it's kept.
- Double quotes in a path pair from the left. A last one with no partner is an ordinary character, and so are backslashes and single quotes.
