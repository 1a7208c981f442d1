# Reviews

## 2027-01-07, at 53079ec

Two bugs. I saw no wrong count, lost error or panic.

### What was tried
- 20,000 generated imports of 3,000 rows, with one to three planted faults in suppliers, depots,
  files and stretches. Half had random options and partial faults. Every pattern kept to the options'
  limits. Shuffling the rows changed nothing, and adding a known error changed no problem or example.
- Stretches next to and inside other bad scopes, renamed files, more faults than there's room for,
  sorted feeds, no rows, extreme options and row numbers, odd and long texts, and a repeated row.
- Times for 200,000 rows, changing one thing at a time, and the gaps that are listed below.

### Bug 1: a solid stretch isn't named if another file or a blamed supplier has the error nearby
**Input.** Default options, and one error, `price: not a number`. All 1,000 rows of `a.csv` have it.
`b.csv` has 10,000 rows, of which just rows 1 to 20 have it.

**Right answer.** `a.csv` is blamed, and then "Every row from 1 to 20 of b.csv (20 rows) has this
error." NOTES.md says of a stretch that "errors beside it don't count against it if they're in
another file, or another pattern has them", and here both are so. The program gives that answer if
`a.csv` is only renamed to `c.csv`, and names the stretch if `b.csv` is digested alone.

**What it did.** It blames `a.csv`, and gives the 20 rows no pattern: "These are the rows left over
from this error's patterns."

Two more inputs lose their stretch in the same way:
- 10,000 rows in no file. Acme has rows 1 to 1,000, which all fail, and Bolt has the rest, of which
  rows 1,031 to 1,040 fail. If it's rows 1,201 to 1,210 instead, they're named.
- Files `a` and `c` have 1,000 bad rows each, `d` has 8,000 good ones, and rows 1 to 40 of `b`'s 60
  fail. If `b` is renamed to `e`, they're named.

### Bug 2: a sorted feed takes about a minute for each broken column, with room for many patterns
**Input.** `max_patterns_per_error` is 1,000, so that every supplier could be named. There are
200,000 rows, numbered from 1, in no file. Row n has the fields `supplier` and `account`, whose values
are `s` and `a` followed by `(n - 1) / 200`. But rows 100,001 to 100,100 have a supplier and account
of their own, and so do rows 199,901 to 200,000. Those 200 rows pass, and all the others have
`price: missing`.

**Right answer.** A digest in seconds. README.md says that looking for field values "can take a
second in 200,000 rows, if many of them overlap and `max_patterns_per_error` is large".

**What it did.** It took 71 seconds to give one finding, a whole-column failure. With three such
columns it took 166 seconds. That one finding takes 0.5 seconds without the field `account`, and
0.14 with `max_patterns_per_error` at 3. With 2,000 rows for each supplier and room for 100 patterns,
it takes 5 seconds.

### For the owner to decide
New:
- **Should a row count as freed if only known errors are left in it?** With a known `ean: missing` in
  all 1,000 rows, and a price error in rows 601 to 700, the report says "Fixing this alone frees 0
  rows", and doesn't say why. That follows SPEC.md. But the ticket asks for the findings that we'd
  get without the known errors, which would free 100.
- **Should a pair that fits no error be reported?** The pair `sales.2024` and `missing` silently does
  nothing, since the year is an index. The only pair that works has `sales.*`, and that also hides
  new errors at `sales.2025`.
- **Is NOTES.md's example of a whole column meant as a rule?** It says that "a column that passes in
  10,000 consecutive rows of 200,000 is still a whole-column failure". That's so if rows 95,001 to
  105,000 pass. At eight other places, such as 100,001 to 110,000, it gives two exact stretches. That
  seems the better answer, so I'd change the example.
- **Should a double quote in a field's value be escaped?** The supplier `A" (2 rows) has this error. "`
  is printed as it is, so imported text can put a false count inside a pattern's sentence.

Documented already, but they could hurt a user:
- `sales.2024` failing in half of the rows and `sales.2025` in the others is reported as one column,
  `sales.*`, in which every row fails.
- If 9 of 10 suppliers fail in every row, it's a whole-column failure, "contradicted by 20,000 rows"
  of 200,000. If a third of two suppliers' rows fail, there's no pattern. Neither names a supplier.
- A separate fault can go unnamed in a joined finding. With 11 broken columns in one supplier's 250
  rows, a price error in 25 of them is printed only as "+ 1 more problem (25 errors)".
- Rows that a bad supplier shares with a bad stretch count as freed by the supplier's fix alone.
- Two causes that differ only after 200 bytes print as two findings with the same heading.
- With two patches of 60 rows that fail at random in 70%, 2 of 200 imports got a lucky `every_row`.
- Asking for every finding is slow. With a different cause in each row, 80,000 rows took 24 seconds,
  which makes minutes for 200,000.

## 2027-01-07, second review, at 82cee5a

Two more bugs, both in which patterns are named, and both with the default options. I saw no wrong
count, lost error or panic. The code hasn't changed since the review above, so its bugs are still open.

### What was tried
- Faults that strike only some of a scope's rows, beside fields that have nothing to do with them, or
  one inside another. The review above checked the options' limits, so I checked what gets blamed.
- 6,000 generated imports of 4,000 rows, with one to three solid faults in suppliers, depots, files
  and stretches. None left 20 or more of its errors without a pattern.
- The package as installed by `stet add`: README.md's example, which prints as shown, twenty odd
  paths, giving their patterns back as known errors, and refusals with hostile file names.
- Times for a few huge rows that share thousands of errors, 200,000 files, `min_pattern_rows` at 0
  and 1, every row as an example, and sorted feeds with seven nested fields. The slowest took 6 seconds.

### Bug 1: field values are blamed for their luck, and push out a real fault
**Input.** There are 20,000 rows, numbered from 1, in no file. Row n has the fields `supplier`, which
is `n % 20`, and `product`, which is `n % 2000`. So each product has 10 rows, all of one supplier.
Each row of suppliers 0 and 1 has `price: missing` with a chance of 70%, whatever its product. The
other rows pass.

**Right answer.** No product is blamed. NOTES.md says that "a narrower pattern is claimed only if luck
is an unlikely reason for it", and its only exception is a stretch in a small patch. Luck is the whole
reason here: of those suppliers' 200 products, about 6 should fail in all 10 rows. The program blames
no product if only supplier 0 is bad, and gives one finding with no pattern if `product` is left out.

**What it did.** It blamed three products, in 100 of 100 random imports. In one of them, finding 1 was
1,363 "rows left over from this error's patterns", and findings 2 to 4 were all like this:

```text
2. price: missing (10 errors in 10 rows)
   Every row whose product is "41" (10 rows) has this error. Contradicted by 0 rows.
```

The counts are true, but the user is sent to three products that are no worse than 197 others.

- A real fault loses its place to them. Give rows 5, 2,005 and so on up to 14,005 the field `depot`
  with the value `York`, and make all 8 fail. York is named in 100 of 100 imports without `product`,
  and in 5 of 100 with it.
- One bad supplier is enough, if there are a few stray errors. With supplier 0 at 70% and all the
  other rows at 1%, a product was blamed in 100 of 100 imports, and at 0.5% in 96.
- It happens in a sorted feed too. With suppliers of 1,000 consecutive rows and orders of 10, and the
  third and eighteenth suppliers at 50%, an order was blamed in 37 of 40 imports.

### Bug 2: a bad stretch isn't named if it begins or ends with a solid run
**Input.** There are 10,000 rows, numbered from 1, with no file or fields. Rows 1,001 to 1,100 all
have `price: missing`, and so do the even rows from 1,102 to 2,000. The others pass.

**Right answer.** "Only rows from 1001 to 2000 (1,000 rows) have this error", and the solid run as a
second pattern. SPEC.md asks for contiguous bad stretches, and this one has all 550 errors. NOTES.md
says that an `every_row` scope takes its rows from an `only_in` one if there's "room for both", and
there is. The program names both if the solid run is moved to rows 1,011 to 1,110. It also names the
whole stretch if there's no solid run, or if `max_patterns_per_error` is lowered to 1.

**What it did.** It names only rows 1,001 to 1,100. The top finding is the other 450 rows, with no
pattern: "These are the rows left over from this error's patterns." Nothing says that they all lie in
900 consecutive rows.

The same happens with the run at the other end, in rows 1,901 to 2,000. It isn't just small imports:
of 200,000 rows, let rows 10,001 to 11,000 fail, and every third row from there to 20,000. Then 2,999
of the 4,000 errors get no pattern.

### For the owner to decide
These keep to the written rules, but could mislead a user. Each has the default options.
- **Should a pattern have to hold for the rows that it doesn't share?** Of 20,000 rows, country DE has
  Acme's 4,000, which all fail, and Zed's 600, of which 180 do. After Acme, the report says "Every row
  whose country is "DE" (4,600 rows) has this error", for those 180. Yet 70% of DE's other rows pass,
  and Zed isn't named. If Zed has 200 rows and 40 fail, they join Acme's finding, though none is Acme's.
- **Should a file or a field value give way to more exact values, as a stretch does?** Of 10,000 rows,
  suppliers A and C have 1,000 bad rows each, with B's 100 good ones between them. A and C are named.
  But if those 2,100 rows are a file of their own, the file is blamed, "contradicted by 100 rows", and
  neither supplier is named. A country that holds two bad suppliers and a small good one does the same.
- **Should a thin stretch need more errors at either end of the import?** Of 200,000 rows, every
  hundredth of 2,000 consecutive ones fails. That's named in the middle, but not at the start or the end.
- **Should a column such as `PM2.5` need quotes?** It's grouped with `PM2.10`, and printed as `PM2.*`.
  README.md's rule covers it, but a CSV header like that is ordinary.
