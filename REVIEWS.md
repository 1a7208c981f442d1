# Reviews

## 2027-01-07, at 53079ec

Two bugs. I saw no wrong count, lost error or panic.

### What was tried
- 20,000 generated imports of 3,000 rows, with one to three planted faults in suppliers, depots,
  files and stretches. Half had random options and partial faults. Every pattern kept to the options'
  limits. Shuffling the rows changed nothing, and adding a known error changed no problem or example.
- Stretches next to and inside other bad scopes, renamed files, more faults than there's room for,
  sorted feeds, no rows, extreme options and row numbers, odd and long texts, and a repeated row.
- Times for 200,000 rows, changing one thing at a time, and the gaps that are listed below.

### Bug 1: a solid stretch isn't named if another file or a blamed supplier has the error nearby
**Input.** Default options, and one error, `price: not a number`. All 1,000 rows of `a.csv` have it.
`b.csv` has 10,000 rows, of which just rows 1 to 20 have it.

**Right answer.** `a.csv` is blamed, and then "Every row from 1 to 20 of b.csv (20 rows) has this
error." NOTES.md says of a stretch that "errors beside it don't count against it if they're in
another file, or another pattern has them", and here both are so. The program gives that answer if
`a.csv` is only renamed to `c.csv`, and names the stretch if `b.csv` is digested alone.

**What it did.** It blames `a.csv`, and gives the 20 rows no pattern: "These are the rows left over
from this error's patterns."

Two more inputs lose their stretch in the same way:
- 10,000 rows in no file. Acme has rows 1 to 1,000, which all fail, and Bolt has the rest, of which
  rows 1,031 to 1,040 fail. If it's rows 1,201 to 1,210 instead, they're named.
- Files `a` and `c` have 1,000 bad rows each, `d` has 8,000 good ones, and rows 1 to 40 of `b`'s 60
  fail. If `b` is renamed to `e`, they're named.

### Bug 2: a sorted feed takes about a minute for each broken column, with room for many patterns
**Input.** `max_patterns_per_error` is 1,000, so that every supplier could be named. There are
200,000 rows, numbered from 1, in no file. Row n has the fields `supplier` and `account`, whose values
are `s` and `a` followed by `(n - 1) / 200`. But rows 100,001 to 100,100 have a supplier and account
of their own, and so do rows 199,901 to 200,000. Those 200 rows pass, and all the others have
`price: missing`.

**Right answer.** A digest in seconds. README.md says that looking for field values "can take a
second in 200,000 rows, if many of them overlap and `max_patterns_per_error` is large".

**What it did.** It took 71 seconds to give one finding, a whole-column failure. With three such
columns it took 166 seconds. That one finding takes 0.5 seconds without the field `account`, and
0.14 with `max_patterns_per_error` at 3. With 2,000 rows for each supplier and room for 100 patterns,
it takes 5 seconds.

### For the owner to decide
New:
- **Should a row count as freed if only known errors are left in it?** With a known `ean: missing` in
  all 1,000 rows, and a price error in rows 601 to 700, the report says "Fixing this alone frees 0
  rows", and doesn't say why. That follows SPEC.md. But the ticket asks for the findings that we'd
  get without the known errors, which would free 100.
- **Should a pair that fits no error be reported?** The pair `sales.2024` and `missing` silently does
  nothing, since the year is an index. The only pair that works has `sales.*`, and that also hides
  new errors at `sales.2025`.
- **Is NOTES.md's example of a whole column meant as a rule?** It says that "a column that passes in
  10,000 consecutive rows of 200,000 is still a whole-column failure". That's so if rows 95,001 to
  105,000 pass. At eight other places, such as 100,001 to 110,000, it gives two exact stretches. That
  seems the better answer, so I'd change the example.
- **Should a double quote in a field's value be escaped?** The supplier `A" (2 rows) has this error. "`
  is printed as it is, so imported text can put a false count inside a pattern's sentence.

Documented already, but they could hurt a user:
- `sales.2024` failing in half of the rows and `sales.2025` in the others is reported as one column,
  `sales.*`, in which every row fails.
- If 9 of 10 suppliers fail in every row, it's a whole-column failure, "contradicted by 20,000 rows"
  of 200,000. If a third of two suppliers' rows fail, there's no pattern. Neither names a supplier.
- A separate fault can go unnamed in a joined finding. With 11 broken columns in one supplier's 250
  rows, a price error in 25 of them is printed only as "+ 1 more problem (25 errors)".
- Rows that a bad supplier shares with a bad stretch count as freed by the supplier's fix alone.
- Two causes that differ only after 200 bytes print as two findings with the same heading.
- With two patches of 60 rows that fail at random in 70%, 2 of 200 imports got a lucky `every_row`.
- Asking for every finding is slow. With a different cause in each row, 80,000 rows took 24 seconds,
  which makes minutes for 200,000.
