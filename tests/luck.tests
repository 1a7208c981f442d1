// A field value is judged against the other rows of each wider value or file that holds it.

import importdigest { Options, Pattern, Row, digest }
import random
import ./helpers { Few, is_spread, patterns_of, rows_where, summary }

fn is_product(pattern: Pattern) -> Bool { pattern.scope() is :field("product", _) }

// How the rows of a product, and the products of a source, lie in the import.
type Layout = interleaved | sorted_by_product | sorted_by_source

// Twenty sources have 20 products each. A source is a supplier, or a file.
type Shape { layout: Layout, are_files: Bool, product_size: ProductSize }
type ProductSize = Int where 6 <= it <= 12
type HighPercent = Int where 60 <= it <= 80

// Product n is from source n % 20.
fn import_of(shape: Shape, is_bad: fn(Int) -> Bool) -> List<Row> {
  products = List.filled_by(400 * shape.product_size, at => {
    nth = at / shape.product_size
    match shape.layout {
      :interleaved => at % 400
      :sorted_by_product => nth
      :sorted_by_source => nth % 20 * 20 + nth / 20
    }
  })

  var rows = rows_where(products.size, n => is_bad(products[n - 1]))
  for at, edit row in rows {
    source = "{products[at] % 20}"
    row.fields.push(("product", "{products[at]}"))
    if shape.are_files { row.file = source } else { row.fields.push(("supplier", source)) }
  }

  rows
}

test "no product is blamed if its rows are only as likely to fail as the rest of its source's" (
  shape: Shape,
  percent: HighPercent,
  more_sources: Few,
  stray_percent: Few,
  has_room: Bool,
  seed: u8,
) {
  var rng = random.new(Int(seed))
  rows = import_of(shape, product => {
    is_from_bad_source = product % 5 == 0 and product % 20 / 5 <= more_sources
    rng.below(100) < if is_from_bad_source { percent } else { stray_percent }
  })

  patterns =
    patterns_of(digest(rows, Options { max_patterns_per_error: if has_room { 9 } else { 3 } }))
  expect not patterns.any(is_product)

  // Nor are a product's rows blamed as a stretch.
  for pattern in patterns {
    :every_row(:stretch(_, _, _)) = pattern else continue
    inside = rows.filter(row => pattern.scope().includes(row))
    product_rows = rows.filter(row => row.fields[0] == inside[0].fields[0])
    expect inside != product_rows
  }
}

test "a good source's bad product is named, however many products of bad sources are lucky" (
  shape: Shape,
  percent: HighPercent,
  seed: u8,
) {
  var rng = random.new(Int(seed))
  rows =
    import_of(shape, product => product == 205 or (product % 10 == 0 and rng.below(100) < percent))
  expect patterns_of(digest(rows)).filter(is_product) == [:every_row(:field("product", "205"))]
}

type LowPercent = Int where 0 <= it <= 30
type OtherRows = Int where 1 <= it <= 600

test "a product that's far worse than the rest of its supplier is named, however small that is" (
  percent: LowPercent,
  others: OtherRows,
) {
  // The supplier has every fourth row at the start, and the product has the first 60 of those.
  var rows = rows_where(3000, n => {
    nth = n / 4 - 60
    n % 4 == 1 and (nth < 0 or (nth < others and is_spread(nth + 1, percent, 100)))
  })

  for edit row in rows {
    if row.number % 4 != 1 { continue }
    if row.number / 4 < 60 { row.fields.push(("product", "0")) }
    if row.number / 4 < 60 + others { row.fields.push(("supplier", "0")) }
  }

  // A supplier that has few other rows may be bad enough to blame as a whole.
  patterns = patterns_of(digest(rows))
  if patterns == [:every_row(:field("supplier", "0"))] {
    expect others <= 10 and rows.count(row => not row.errors.is_empty()) > 60
  } else {
    expect patterns.filter(is_product) == [:every_row(:field("product", "0"))]
  }
}

type OrderSize = Int where 8 <= it <= 20

test "a stretch doesn't give way to orders that are no worse than the rest of their supplier" (
  size: OrderSize,
  is_file: Bool,
) {
  // The supplier has 40 orders. They all fail, but for one in the middle and the last.
  var rows = rows_where(4000, n => (n - 1) / size is 0..=19 | 21..=38)
  for at, edit row in rows {
    row.fields.push(("order", "{at / size}"))
    if at / size >= 40 { continue }
    if is_file { row.file = "may.csv" } else { row.fields.push(("supplier", "Acme")) }
  }

  expect patterns_of(digest(rows, Options { max_patterns_per_error: 100 }))
    == [:every_row(:stretch(if is_file { "may.csv" } else { "" }, 1, 39 * size))]
}

test "a stretch that's far more exact than the value around it is still named" {
  // All but the last 80 of Acme's 1,000 rows fail. So do its file's other 4, which have no
  // supplier.
  var rows = rows_where(5000, n => n <= 920 or 1001 <= n <= 1004)
  for edit row in rows {
    row.file = if row.number <= 1004 { "a" } else { "b" }
    if row.number <= 1000 { row.fields.push(("supplier", "Acme")) }
  }

  expect patterns_of(digest(rows)) == [:every_row(:stretch("a", 1, 920))]
}

test "the errors of a product that's already blamed are no excuse for another" {
  // The supplier has every fifth row. Of those, 900 are product 0, 10 are product 1 and 90 pass.
  var rows = rows_where(5000, n => n % 5 == 0 and (n % 50 != 0 or n % 500 == 0))
  for edit row in rows {
    if row.number % 5 == 0 { row.fields.push(("supplier", "Acme")) }
    if not row.errors.is_empty() { row.fields.push(("product", "{Int(row.number % 500 == 0)}")) }
  }

  expect patterns_of(digest(rows))
    == [:every_row(:field("product", "0")), :every_row(:field("product", "1"))]
}

test "the good rows of a scope that's already blamed don't make a product stand out" {
  // Acme's 100 rows in York pass. Of its others 70% fail, which include all 10 of product X.
  var rows = rows_where(10_000, n => {
    if n % 4 == 0 { n % 25 != 0 } else { n % 25 == 0 and n % 1000 < 700 }
  })

  for edit row in rows {
    if row.number % 4 == 0 { row.fields.push(("depot", "York")) }
    if row.number % 25 == 0 { row.fields.push(("supplier", "Acme")) }
    if row.number % 1000 == 25 { row.fields.push(("product", "X")) }
  }

  found = digest(rows)
  expect summary(found) == [(:every_row(:field("depot", "York")), 2400, 100), (none, 210, 0)]
  expect found.findings.size == 2
}

test "a product may be lucky if half of its supplier's few other rows fail, but not if 30% do" {
  // All 10 rows of product X fail, and so do 5 or 3 of Acme's other 10.
  others = each(5, 3)
  var rows = rows_where(1000, n => n % 100 is 0 | 25 or (n % 100 == 50 and n / 100 < others))
  for edit row in rows {
    if row.number % 50 == 0 { row.fields.push(("supplier", "Acme")) }
    if row.number % 100 == 0 { row.fields.push(("product", "X")) }
  }

  found = digest(rows)
  expect found.findings.all(finding => finding.problems.size == 1)
  expect summary(found)
    == if others == 5 {
      [(none, 25, 0)]
    } else {
      [(none, 13, 0), (:every_row(:field("product", "X")), 10, 0)]
    }
}

test "luck is still judged after an only_in pattern, without the good rows of its scope" {
  // Two thirds of York's rows fail, though none of Acme's 100 there. Outside York, all 10 rows of
  // Acme's product X fail, and so do 7 or 1 of its other 10.
  others = each(7, 1)
  var rows = rows_where(10_000, n => {
    if n % 4 == 0 { return n % 3 != 0 and n % 100 != 0 }
    n % 1000 == 1 or (n % 1000 == 501 and n / 1000 < others)
  })

  for edit row in rows {
    n = row.number
    if n % 4 == 0 { row.fields.push(("depot", "York")) }
    if n % 100 == 0 or n % 500 == 1 { row.fields.push(("supplier", "Acme")) }
    if n % 1000 == 1 { row.fields.push(("product", "X")) }
  }

  york: Pattern = :only_in(:field("depot", "York"))
  expect patterns_of(digest(rows))
    == if others == 7 { [york] } else { [york, :every_row(:field("product", "X"))] }
}
