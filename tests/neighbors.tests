// Errors beside a stretch don't count against it if another file or pattern has them.

import importdigest { Row, digest }
import ./helpers { rows_where, stretch, summary, supplier, with_suppliers }

// A file whose first rows fail.
fn file_of(file: Str, size: Size, failing: Int) -> List<Row> {
  rows_where(size, n => n <= failing).map(row => Row { ..row, file })
}

test "a stretch is named beside a bad file, whatever that's called" {
  bad = each("a.csv", "c.csv")
  found = digest(file_of(bad, 1000, 1000) + file_of("b.csv", 10_000, 20))
  expect summary(found)
    == [(:every_row(:file(bad)), 1000, 0), (:every_row(:stretch("b.csv", 1, 20)), 20, 0)]
  expect found.text()
    .contains("Every row from 1 to 20 of b.csv (20 rows) has this error. Contradicted by 0 rows.")
}

test "a stretch is named in a small file between two bad ones" {
  rows = file_of("a", 1000, 1000) + file_of("b", 60, 40) + file_of("c", 1000, 1000)
  expect summary(digest(rows + file_of("d", 8000, 0))) == [
    (:every_row(:file("a")), 1000, 0),
    (:every_row(:file("c")), 1000, 0),
    (:every_row(:stretch("b", 1, 40)), 40, 0),
  ]
}

test "a short stretch is named soon after a bad supplier" {
  rows = rows_where(10_000, n => n <= 1000 or 1031 <= n <= 1040)
  expect summary(digest(with_suppliers(rows, n => Int(n > 1000))))
    == [(:every_row(supplier(0)), 1000, 0), (:every_row(stretch(1031, 1040)), 10, 0)]
}
