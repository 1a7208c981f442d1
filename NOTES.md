# Notes

## Open questions about the spec
- **May the field values that replace a stretch push out another pattern of the error?** No. `max_patterns_per_error` only has room for them if every other pattern keeps its place, apart from later ones whose errors the values account for too. So with the default of 3, a stretch over two suppliers stays if the error has two other patterns. The alternative is to name the suppliers, and leave the weakest pattern's rows unexplained.
- **How hard should it look for those values?** Choosing among values that overlap can take exponential time, so the search for one stretch gives up after 1,000 sets that lead nowhere, and the stretch stays. With the default options, that can only happen if more than 18 nearly all-bad values have rows in the stretch. The alternative is a search that may not end in any useful time when `max_patterns_per_error` is large.

## Rules that must always hold
1. Every error is counted in exactly one finding, or in the remainder.
2. A row counts as freed only when all its errors are addressed.
3. Each claimed pattern states exactly how many rows contradict it.
4. An error is only counted in a finding that describes it, and every example is a real error of its finding.
5. A problem is never left in the remainder while a smaller one is shown.
6. The same rows give the same digest, in whatever order they arrive.
7. A path's pattern differs from the path only by a star for each index.
8. For every `every_row` finding, the rows that it counts, its shared rows and its contradicting rows add up to exactly the rows in its scope.

## Other rules
- A narrower pattern is claimed only if luck is an unlikely reason for it, so very small imports get few. But in a bad patch of about 100 rows or fewer, a lucky run may be named as a stretch.
- An `only_in` pattern names one scope, which has all the error's rows up to the tolerance. So at the default there's none if 30% of two suppliers' rows fail, or 60% of one's and 2% of the other four's.
- A stretch stays within one file, and has to be worse than the rows around it, and than those just beside it on either side. Errors beside it don't count against it if they're in another file, or another pattern has them. It speaks only of the rows that were given, so gaps in the numbering don't contradict it.
- An `every_row` pattern may span a run of good rows, however long, up to the tolerance, and they count as contradicting it. So a column that passes in 10,000 consecutive rows of 200,000 is still a whole-column failure. An `only_in` stretch may span one that's no longer than the rows before the stretch, or than those after it.
- Rows with no file count as one file, which is never blamed as a whole. A stretch that's printed with no file speaks only of those rows.
- A field value or file is named in place of a stretch that has the same rows.
- An `every_row` stretch gives way to field values, of one field or several, if together they're wrong about fewer than half as many rows as it is, each could be blamed as an `every_row` pattern, and `max_patterns_per_error` has room for them all. They're wrong about the good rows that they take in, anywhere, and the stretch's bad rows that they leave out. A bad row that an earlier pattern counts isn't the stretch's.
- A whole-column failure gives way to narrower patterns only if they're wrong about fewer than half as many rows. That's judged after any stretch has given way.
- A scope isn't blamed if the other rows fail nearly as often, or just because it holds most of the rows. The rows of a scope that's already blamed aren't among those others.
- Where two patterns of one error overlap, the one with better evidence counts the shared rows, and the other lists its scope in `excluded`. Those rows contradict neither. But an `every_row` scope takes them from an `only_in` one if it's clearly worse than that scope as a whole, and `max_patterns_per_error` has room for both.
- If several rows are repeated, the refusal names the first by file and then by number.
- A finding is ranked by the rows that it blocks, and not those that it frees. Two broken columns in the same rows each free nothing alone, and would otherwise drop out of sight.
- Findings that block equally many rows are ordered by path pattern and then by cause.
- A path is split at every `.`, `/`, `[` and `]`. A part that's only digits is an index, even a year, as in `sales.2024`, unless README.md says that it's kept.
- Double quotes in a path pair from the left. A last one with no partner is an ordinary character, and so are backslashes and single quotes.
- Field names and values are compared exactly. A row may have several values for one name.
- The printed report escapes control characters, line separators and marks of text direction, and cuts each of the caller's texts at 200 bytes. The digest's data keeps them whole.
