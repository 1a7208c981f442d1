# Notes

## Open questions about the spec
None.

## Rules that must always hold
1. Every error is counted in exactly one finding, or in the remainder.
2. A row counts as freed only when all its errors are addressed. No finding addresses a known error, so a row that has one is never freed.
3. Each claimed pattern states exactly how many rows contradict it.
4. An error is only counted in a finding if one of its problems describes it, and every example is a real error of its finding.
5. A finding is never left in the remainder while one with fewer rows is shown. It goes there whole, or not at all.
6. The same rows give the same digest, in whatever order they arrive.
7. A path's pattern differs from the path only by a star for each index.
8. For every `every_row` problem, the rows that it counts, its shared rows and its contradicting rows add up to exactly the rows in its scope.
9. All the problems are taken in ranked order. Each joins the earliest finding whose first problem's rows match its own rows, or the rows in its pattern's scope. Otherwise, or if `join_problems` is off, it begins a new finding. Two sets of rows match if those in only one are at most `tolerance_percent` of those in either.
10. A problem's own counts are the same whether or not it's joined, and its `outside_rows` are exactly its rows that aren't the first problem's.
11. An error is known if its path pattern and its cause are exactly those of a pair in `known_errors`. No finding, problem or example has a known error. They're all in the remainder, whose count of them is exact.
12. The findings are those that we'd get if the known errors had never been reported, apart from the rows that they free, where rule 2 comes first.
13. If no error is known, the findings and the report are exactly those for an empty `known_errors`.
14. A field value isn't blamed for errors that luck explains within its wider value or file.
15. Errors beside a stretch don't count against it if another file or pattern has them.
16. In the report, a field's value can't end its own quotation.

## Other rules
- A narrower pattern is claimed only if luck is an unlikely reason for it, so very small imports get few. But in a bad patch of about 100 rows or fewer, a lucky run may be named as a stretch.
- A field value is judged against the other rows of each wider value or file that has all its rows, apart from those in a scope that's already blamed. If nearly all its rows fail by that luck, they aren't named as a stretch either, unless the stretch has better evidence than the value.
- An `only_in` pattern names one scope, which has all the error's rows up to the tolerance. So at the default there's none if 30% of two suppliers' rows fail, or 60% of one's and 2% of the other four's.
- A stretch stays within one file, and has to be worse than the rows around it, and than those just beside it on either side. It speaks only of the rows that were given, so gaps in the numbering don't contradict it.
- An `every_row` pattern may span a run of good rows, however long, up to the tolerance, and they count as contradicting it. So a column that passes in 10,000 consecutive rows of 200,000 may still be a whole-column failure, though two exact stretches are a right answer too. An `only_in` stretch may span one that's no longer than the rows before the stretch, or than those after it.
- Rows with no file count as one file, which is never blamed as a whole. A stretch that's printed with no file speaks only of those rows.
- A field value or file is named in place of a stretch that has the same rows.
- An `every_row` stretch gives way to field values, of one field or several, if together they're wrong about fewer than half as many rows as it is, each could be blamed as an `every_row` pattern, and `max_patterns_per_error` has room for them all. They're wrong about the good rows that they take in, anywhere, and the stretch's bad rows that they leave out. A bad row that an earlier pattern counts isn't the stretch's.
- There's only room for those values if every other pattern of the error keeps its place, apart from later ones whose errors the values account for too. So with the default of 3, a stretch over two suppliers stays if the error has two other patterns.
- The search for those values gives up after 1,000 sets that lead nowhere, and the stretch stays. With the default options, that can only happen if more than 18 nearly all-bad values have rows in the stretch.
- A whole-column failure gives way to narrower patterns only if they're wrong about fewer than half as many rows. That's judged after any stretch has given way.
- A scope isn't blamed if the other rows fail nearly as often, or just because it holds most of the rows. The rows of a scope that's already blamed aren't among those others.
- Where two patterns of one error overlap, the one with better evidence counts the shared rows, and the other lists its scope in `excluded`. Those rows contradict neither. But an `every_row` scope takes them from an `only_in` one if it's clearly worse than that scope as a whole, and `max_patterns_per_error` has room for both.
- An `only_in` stretch includes a solid run at its start or end, though the run is a pattern too. The good rows between them may be at most half as many as those among its other errors. If the stretch is within the tolerance without the run, they may only be as many as luck explains.
- If several rows are repeated, the refusal names the first by file and then by number.
- A finding is ranked by the rows that it blocks, and not those that it frees. A large one whose rows all have other errors frees nothing alone, and would otherwise drop out of sight.
- Problems are ranked by the rows that they count, then by path pattern and then by cause. Those of one error that still tie keep the order in which their patterns were chosen, with the leftovers last.
- Findings that block equally many rows are ordered by their first problem's path pattern, then by its cause, and then by its rank.
- An example gives the first error in its row that the finding counts, whichever problem that belongs to.
- A path is split at every `.`, `/`, `[` and `]`. A part that's only digits is an index, even a year, as in `sales.2024`, unless README.md says that it's kept.
- Double quotes in a path pair from the left. A last one with no partner is an ordinary character, and so are backslashes and single quotes.
- Field names and values are compared exactly. A row may have several values for one name.
- The printed report escapes control characters, line separators and marks of text direction, and cuts each of the caller's texts at 200 bytes. The digest's data keeps them whole.
