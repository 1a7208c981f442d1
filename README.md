# importdigest

When a large import fails, nobody can act on two hundred thousand separate error messages. This Stet
package condenses them into a short, ranked digest. It spots a column that fails throughout, a bad
stretch of rows, and errors that come from one file or supplier. It also says how many rows each fix
would free, which means that they'd have no error left.

## Digest an import

Add the package to your project with `stet add PATH/TO/THIS/FOLDER local/importdigest`. Then give
`digest` a result for every row. **Include the rows that passed,** or a common error will look like
a broken column. If you save this program as src/main.stet, `stet run` prints the report below it.

```stet
import local/importdigest { Options, Row, RowError, digest }

fn main() {
  var rows = List<Row>()
  for number in 1..=1000 {
    supplier = if number % 4 == 0 { "Acme" } else { "Bolt" }
    var row = Row { file: "may.csv", number, fields: [("supplier", supplier)] }
    if supplier == "Acme" and number != 400 {
      path = "items[{number % 3}].price"
      row.errors.push(RowError { path, cause: "not a number", message: "found '9,50'" })
    }

    if 601 <= number <= 700 { row.errors.push(RowError { path: "name", cause: "missing" }) }
    if number == 13 { row.errors.push(RowError { path: "weight", cause: "negative" }) }
    rows.push(row)
  }

  Console.print("{digest(rows, Options { max_findings: 2, max_examples: 1 })}")
}
```
```text
350 errors in 325 of 1,000 rows.

1. items[*].price: not a number (249 errors in 249 rows)
   Every row whose supplier is "Acme" (250 rows) has this error. Contradicted by 1 row.
   Fixing this alone frees 224 rows.
   - row 4 of may.csv, items[1].price: found '9,50'

2. name: missing (100 errors in 100 rows)
   Every row from 601 to 700 of may.csv (100 rows) has this error. Contradicted by 0 rows.
   Fixing this alone frees 75 rows. With the fixes above, 324 in all.
   - row 601 of may.csv, name

Remainder: 1 error in 1 row.
```

A row is identified by its `file` and `number`. Rows may come in any order, but `digest` fails with
`DuplicateRow` if one is given twice. A row's `fields` are a few facts that might account for its
errors, such as its supplier.

Errors count as the same error if they have the same cause and path pattern. A `cause` is your own
code or phrase, and is compared exactly, so put what varies, such as the bad value, in the `message`.
A path pattern is the `path` with a star for each list index, whether you write `items[3].price`,
`items.3.price` or `/items/3/price`.

For a larger example, demo/main.stet digests 200,000 rows. Run it from this folder with
`stet build demo/main.stet -o tmp/demo && tmp/demo`.

## Read the digest

- A **scope** is a set of rows. It's `all_rows`, one `file`, the rows with one `field` value, or a
  `stretch` of consecutive rows in one file.
- A **pattern** blames a scope for an error, as in "Every row from 601 to 700 has this error". A
  pattern that blames `all_rows` is a whole-column failure.
- A **problem** is one error in the rows that one pattern accounts for. An error with two patterns
  makes two problems. Any rows that are left over make one more, which has no pattern.
- A **finding** is a numbered entry in the report. It has one problem, or several that strike the
  same rows.
- The **remainder** counts the errors that are in no finding.

Findings are ranked by the rows that they block, and not those that they free, since a large one
frees nothing alone if its rows all have other errors.

A `Digest` is also plain data, whose fields are listed in importdigest.stet. To get back to your own
rows, `found.finding_of(row, error)` says which finding counts an error, and
`finding.problems[0].problem.is_contradicted_by(row)` says whether a row contradicts a pattern.

### Patterns

There are two kinds of pattern. Either may be contradicted by a few rows, and says by how many.

| Pattern | It says | A row contradicts it if |
|-|-|-|
| `every_row(scope)` | Every row in the scope has the error | it's in the scope, and doesn't have the error |
| `only_in(scope)` | Only rows in the scope have the error | it's outside the scope, and has the error |

Where two patterns of one error overlap, just one counts the rows that they share. The other gives
their number as `shared_rows`, and prints "Another pattern of this error counts 50 of these rows."
The one that counts them may be in the remainder.

### Joined problems

One fault, such as a stray comma, can break many columns of the same rows. Those share a finding:

```text
1. 3 problems together (248 errors in 102 rows)
   date: not a date (100 errors in 100 rows)
   Every row from 601 to 700 (100 rows) has this error. Contradicted by 0 rows.
   + price: not a number (98 errors in 98 rows, 2 outside the first's)
   + weight: negative (50 errors in 50 rows)
   Fixing these alone frees 92 rows.
```

All the problems are taken in turn, largest first. Each joins the earliest finding whose first
problem's rows match its own rows, or the rows in its pattern's scope. Otherwise it begins a new
finding. Two sets of rows match if those in only one are at most `tolerance_percent` of those in
either. A problem's `outside_rows` are its rows that aren't the first problem's.

### Known errors

To keep errors that you already know about out of the findings, list their path patterns and causes,
as in `Options { known_errors: [("items[*].ean", "missing")] }`. Both have to be exactly those of
one pair. So that pair fits an error at `items[3].ean`, and a pair with `items[3].ean` fits nothing.
The order of the pairs doesn't matter. A repeated pair, or one that fits no error, changes nothing.

The other errors get the problems, patterns, joining and ranking that they'd get if the known ones
had never been reported. Known errors go in the remainder, so `finding_of` gives none for them.
`remainder.known_errors` counts them, and so does the last line, if there are any:

```text
Remainder: 401 errors in 401 rows, including 400 known errors.
```

## Options

| Option | Default | Meaning |
|-|-|-|
| `max_findings` | 10 | Findings after this many go in the remainder, with all their problems. |
| `max_examples` | 3 | Each finding has up to this many examples. |
| `max_patterns_per_error` | 3 | One error gets up to this many patterns. |
| `min_pattern_rows` | 5 | A pattern has to account for at least this many rows. |
| `tolerance_percent` | 10 | This share of rows, up to 49, may contradict a pattern. It's a share of the scope's rows for `every_row`, and of the rows with the error for `only_in`. It also says which rows match, for joining. |
| `join_problems` | true | If it's off, every finding has one problem. |
| `max_joined_shown` | 10 | A finding prints up to this many `+` lines, and one more sums up any other problems. The data keeps them all. |
| `known_errors` | empty | Errors that fit one of these pairs go in the remainder. |

## Limits

### What a fix frees
- **Joined problems may still need separate fixes.** They strike the same rows, but needn't have the
  same cause. What a finding frees assumes that all its problems are fixed.
- **A shared row may need both fixes,** if the two faults are separate, though it's counted as freed
  by one of them.
- **A known error still blocks its row.** It counts in the report's first line, and no finding frees
  a row that has one. So if every row has a known error, every finding "frees 0 rows".

### Paths and other texts
- Digits in a name can be mistaken for an index. `Sales 01/02/2024` becomes `Sales 01/*/*`, and
  `PM2.5` becomes `PM2.*`, so it's grouped with `PM2.10`. To keep such a name, put it between double
  quotes, as in `hosts["10.0.0.1"]`. A whole path that begins with a digit and has only digits, dots
  and slashes, such as `01/02/2024`, is kept anyway.
- **You aren't told if a pair in `known_errors` fits no error.** One with `sales.2024` never does,
  since the year is an index, and one with `sales.*` hides the errors at `sales.2025` too.
- The report escapes control characters, line separators and marks of text direction, and cuts each
  of your texts at 200 bytes. The digest's data keeps them whole.

### Patterns that may be missed
- An `only_in` pattern names one scope, which has all the error's rows up to the tolerance. So by
  default there's none if 30% of two suppliers' rows fail, or 60% of one's and 2% of four others'.
  An error in half of a stretch and many rows elsewhere may get none either.
- A scope that's narrower than the whole import is blamed only if luck is an unlikely reason for its
  errors, so very small imports get few patterns.
- If some rows of a stretch fail, and all of a run in it do, both are named, wherever the run lies.
  But a run that has nearly all the errors may be named alone, and a short one is put down to luck.
- A stretch in which very few rows fail needs more errors to be named at the start or end of the
  import than in the middle.

### Patterns that may mislead
- If 70% of a supplier's rows fail, some of its products will fail in every row by luck. So a field
  value isn't blamed if its rows lie within one wider value or file, whose other rows fail so often
  that luck is a likely reason for its errors. One that's worse than that is still named. **Where no
  one wider value or file holds its rows, a lucky value may still be named.**
- In a bad patch of about 100 rows or fewer, a lucky run may be named as a stretch.
- A pattern's tolerance counts the rows that it shares. If most of a country's rows are a bad
  supplier's, "Every row" may be said of the country too, though most of its other rows pass.

### Sorted feeds
- In a feed that's sorted by supplier, several bad suppliers can look like one stretch. They're
  named in its place if together they're wrong about fewer than half as many rows, each could be an
  `every_row` pattern, and `max_patterns_per_error` has room for them beside the error's other
  patterns. Otherwise the stretch stays, and may span good rows up to the tolerance.
- Only a stretch gives way like that. A file or a country that holds two bad suppliers and a small
  good one may be blamed as a whole.

### Time and memory
All the rows are held in memory. The demo takes about 0.4 seconds and 240 MB, and 5 million such
rows take about 10 seconds and 2.2 GB. Five things multiply the time:
- Each finding shown costs a pass over the rows. A thousand for 200,000 rows take about 4 seconds.
  So it's built for a short digest. With a huge `max_findings` and a different cause in each row,
  20,000 rows take 4 seconds, and twice as many take four times as long.
- Each pattern costs a pass over its error's rows. Finding 400 in 100,000 takes about 10 seconds.
- Looking for field values to replace a stretch can take about a second for each error in 200,000
  rows, if many of them overlap and `max_patterns_per_error` is 1,000. With room for tens of
  thousands of values, it can take a few.
- Each error costs a pass over its row's fields, so give a few, and not every column.
- Joining compares problems that share rows. 400,000 small problems take under a second, but it
  slows if many rows each have hundreds of different errors. 2,000 columns that each fail at random
  in 30% of 2,000 rows take about 2 seconds, and that grows with the square of the columns.

`finding_of` tries the shown problems one by one, so it's slow if a finding has thousands.
A long list of `known_errors` is fine, since 200,000 rows with 20,000 pairs take about 0.2 seconds.

## What's proved

For every call of `digest` that returns:
- Every error is counted in exactly one finding or in the remainder. A finding counts just the
  errors that its problems describe, and no two problems describe the same error. If a finding
  counts an error, `finding_of` names that finding.
- Every known error is in the remainder, and in no finding, problem or example. The remainder's
  count of them is exact. Other errors go there only once there are `max_findings` findings.
- Problems share a finding exactly as "Joined problems" says, and are listed in the order that they
  joined. With `join_problems` off, each is alone. A finding's errors are the sum of its problems'.
- The rows that a fix frees, alone or with those above it, are exactly the failed rows whose errors
  are all counted in those findings. A row with an error in the remainder is never counted as freed.
- Each pattern's count of contradicting rows is exact, and so are each problem's `outside_rows` and
  the digest's other counts.
- A problem's `shared_rows` are exactly the rows in its pattern's scope that have its error, and
  that it doesn't count. With no pattern there are none. For `every_row`, the counted, shared and
  contradicting rows add up to the rows in the scope.
- The findings shown are those that block the most rows, up to `max_findings` of them, largest
  first. Ties go by the first problem's path pattern and then its cause. No finding is empty, or
  partly in the remainder.
- Every example is a real error of its finding. A finding has `max_examples` of them, or one for
  each of its rows if that's fewer, from different rows and in order.
- A path's pattern is the path with a star for each index, and no other change.
- The input is refused only if a row is repeated, and then always. The refusal holds the file and
  the number of a repeated row.

For every report that's printed:
- Each number and scope is the one in the digest's data, in the right sentence (see wording.stet).
  Only a finding's first problem has its pattern and its contradicting rows printed. The other
  problems' are only in the data, and so are all `excluded` scopes.
- No control character, line separator or mark of text direction in the caller's texts reaches it.
  A text of up to 200 bytes that has none of those is printed as it was given, apart from the double
  quotes in a field's value.
- A field's value can't end its own quotation. Each double quote in it is printed twice, as in CSV,
  after any cut at 200 bytes.

The proofs assume the claims of Stet's standard library.

## What's only tested

- The choice of patterns is only tested. The proofs would allow a digest that named no pattern, or a
  useless one with true counts. Tests check that patterns keep within `tolerance_percent`,
  `min_pattern_rows` and `max_patterns_per_error`, that they follow the rules here and in NOTES.md,
  and that random errors and lucky values seldom get one.
- Tests check how one error's rows are split among its patterns, and that a shared row is counted by
  another pattern, and not among the error's leftovers.
- `finding_of` gives none for an error in the remainder. It's proved only that it names none of the
  findings.
- The order of the rows doesn't matter.
- The findings are those of the same import without its known errors, apart from the rows that they
  free. So it's only tested that pairs which are reordered, repeated or unused change nothing.
- Examples are spread from a finding's first row to its last.
- Tests check what's printed for a text that needs escaping or is over 200 bytes, and the words of a
  refusal.
- `digest` and printing end, and don't panic. Their indexes and sums are checked at run time.

The tests include generated imports that are checked against a plain model, others with planted
faults that have to be named, cases on both sides of the limits for choosing a pattern, 600 drawn
imports with lucky values, and 27 timed imports of 200,000 rows. To check all of this, run
`stet prove --thorough` and `stet test --thorough --scripts`.
