// In a feed that's sorted by supplier, the rows of several bad ones look like one stretch.

import importdigest { Options, Row, Scope, digest }
import random
import ./helpers {
  Few, patterns_of, problems_of, rows_where, stretch, summary, supplier, with_fields,
  with_suppliers,
}

const acme: Scope = :field("supplier", "Acme")
const cord: Scope = :field("supplier", "Cord")
const york: Scope = :field("depot", "York")

fn supplier_of(number: Int) -> Text {
  match number {
    1..=220 => "Acme"
    221..=250 => "Bolt"
    251..=430 => "Cord"
    else => "Dyne"
  }
}

fn sorted_feed(is_bad: fn(Int) -> Bool) -> List<Row> {
  with_fields(rows_where(1000, is_bad), n => [("supplier", supplier_of(n))])
}

fn is_acme_or_cord(number: Int) -> Bool { supplier_of(number) is "Acme" | "Cord" }

test "two bad suppliers are named, and not one stretch over the good one between them" {
  found = digest(sorted_feed(is_acme_or_cord))
  expect summary(found) == [(:every_row(acme), 220, 0), (:every_row(cord), 180, 0)]
  expect found.findings.all(finding => finding.problems[0].shared_rows == 0)
}

test "the stretch stays if there's no room for both suppliers, or the rows have no fields" {
  expect summary(digest(sorted_feed(is_acme_or_cord), Options { max_patterns_per_error: 1 }))
    == [(:every_row(stretch(1, 430)), 400, 30)]
  expect summary(digest(rows_where(1000, is_acme_or_cord)))
    == [(:every_row(stretch(1, 430)), 400, 30)]
}

test "the stretch stays if the suppliers would be wrong about as many rows" {
  expect summary(digest(sorted_feed(n => n <= 430 and n != 100)))
    == [(:every_row(stretch(1, 430)), 429, 1)]
}

// Gives the rows to s0, s1 and so on in order, with each one's last row number.
fn in_blocks(rows: [Row], lasts: [Int]) -> List<Row> {
  with_suppliers(rows, n => lasts.count(last => n > last))
}

// The sorted feed with another field, which only some rows have.
fn with_york(is_york: fn(Int) -> Bool, is_bad: fn(Int) -> Bool) -> List<Row> {
  var rows = sorted_feed(is_bad)
  for edit row in rows {
    if is_york(row.number) { row.fields.push(("depot", "York")) }
  }

  rows
}

test "the suppliers' good rows have to be under half of the stretch's" {
  // The stretch has Bolt's 30 good rows. Acme has 14 or 15 more, far from it.
  passing = each(14, 15)
  rows = with_fields(rows_where(1000, is_acme_or_cord), n => [
    ("supplier", if n > 1000 - passing { "Acme" } else { supplier_of(n) }),
  ])
  expect summary(digest(rows))
    == if passing == 14 {
      [(:every_row(acme), 220, 14), (:every_row(cord), 180, 0)]
    } else {
      [(:every_row(stretch(1, 430)), 400, 30)]
    }
}

test "the bad rows that the suppliers leave out count against them too" {
  // Of the stretch's last rows, 14 or 15 each have a supplier of their own.
  strays = each(14, 15)
  rows = with_fields(rows_where(1000, is_acme_or_cord), n => [
    ("supplier", if 430 - strays < n <= 430 { "{n}" } else { supplier_of(n) }),
  ])
  expect summary(digest(rows))
    == if strays == 14 {
      [
        (:every_row(acme), 220, 0),
        (:every_row(cord), 166, 0),
        (:every_row(stretch(417, 430)), 14, 0),
      ]
    } else {
      [(:every_row(stretch(1, 430)), 400, 30)]
    }
}

test "a small supplier that the stretch could do without is named too" {
  rows = with_fields(rows_where(1000, is_acme_or_cord), n => [
    ("supplier", if 421 <= n <= 430 { "Eden" } else { supplier_of(n) }),
  ])
  eden: Scope = :field("supplier", "Eden")
  expect summary(digest(rows))
    == [(:every_row(acme), 220, 0), (:every_row(cord), 170, 0), (:every_row(eden), 10, 0)]
}

test "each supplier has to be within the tolerance" {
  // s3 has the stretch's last 40 rows, and 4 or 5 good ones after it.
  passing = each(4, 5)
  rows = rows_where(1000, n => n <= 400 and not (201 <= n <= 220))
  expect summary(digest(in_blocks(rows, [200, 220, 360, 400 + passing])))
    == if passing == 4 {
      [
        (:every_row(supplier(0)), 200, 0),
        (:every_row(supplier(2)), 140, 0),
        (:every_row(supplier(3)), 40, 4),
      ]
    } else {
      [(:every_row(stretch(1, 400)), 380, 20)]
    }
}

test "each supplier needs the fewest rows that a pattern may have" {
  min_pattern_rows = each(180, 181)
  expect digest(sorted_feed(is_acme_or_cord), Options { min_pattern_rows }).findings.size
    == if min_pattern_rows == 180 { 2 } else { 1 }
}

test "a supplier that could be luck doesn't replace part of a stretch" {
  // Half of the other rows fail. The stretch has one good row, and ends with s3's 6 or 30.
  last = each(307, 331)
  rows = rows_where(3000, n => if n <= last { n != 151 } else { n > last + 9 and n % 2 == 0 })
  found = digest(in_blocks(rows, [150, 151, 301, last]))
  expect patterns_of(found)
    == if last == 307 {
      [:every_row(stretch(1, 307))]
    } else {
      [:every_row(supplier(0)), :every_row(supplier(2)), :every_row(supplier(3))]
    }
}

test "the suppliers don't take the place of another pattern, smaller or larger" {
  (size, max_patterns_per_error) = (each(50, 500), each(2, 3))
  rows = rows_where(4000, n => is_acme_or_cord(n) or 2000 < n <= 2000 + size)
  found = digest(in_blocks(rows, [220, 250, 430]), Options { max_patterns_per_error })
  expect summary(found).has((:every_row(stretch(2001, 2000 + size)), size, 0))
  expect summary(found).filter(each => each.1 != size)
    == if max_patterns_per_error == 2 {
      [(:every_row(stretch(1, 430)), 400, 30)]
    } else {
      [(:every_row(supplier(0)), 220, 0), (:every_row(supplier(2)), 180, 0)]
    }
}

test "two stretches of the same three suppliers need only three places" {
  // Each stretch has more rows than any supplier. The second ends with 6 stray rows.
  bad = rows_where(3000, n => (n <= 340 or 1001 <= n <= 1326) and not (101 <= n % 1000 <= 120))
  rows = with_suppliers(bad, n => match n {
    1..=340 | 1001..=1320 => [100, 120, 220].count(last => n % 1000 > last)
    else => 4
  })

  expect summary(digest(rows)) == [
    (:every_row(supplier(3)), 220, 0),
    (:every_row(supplier(0)), 200, 0),
    (:every_row(supplier(2)), 200, 0),
    (none, 6, 0),
  ]
}

test "a depot that's larger than either supplier doesn't hide them" {
  (is_exact, max_patterns_per_error) = (each(true, false), each(2, 3))
  rows = with_york(n => 61 <= n <= 390 and (is_acme_or_cord(n) or not is_exact), is_acme_or_cord)
  expect summary(digest(rows, Options { max_patterns_per_error }))
    == [(:every_row(acme), 220, 0), (:every_row(cord), 180, 0)]
}

test "the values may be of different fields" {
  rows = with_york(n => supplier_of(n) == "Cord", is_acme_or_cord)
    .map(row => Row { ..row, fields: row.fields.filter(field => field.1 != "Cord") })
  expect summary(digest(rows)) == [(:every_row(acme), 220, 0), (:every_row(york), 180, 0)]
}

test "a depot with better evidence than the suppliers counts the rows that it shares with them" {
  rows = with_york(n => n % 4 == 0, n => is_acme_or_cord(n) or n % 4 == 0)
  found = digest(rows)
  expect summary(found)
    == [(:every_row(york), 250, 0), (:every_row(acme), 165, 0), (:every_row(cord), 135, 0)]
  expect found.findings.map(finding => finding.problems[0].shared_rows) == [0, 55, 45]

  interleaved = rows.map(row => Row { ..row, number: row.number * 389 % 1000 })
  expect summary(digest(interleaved)) == summary(found)
}

test "suppliers are named inside a file that the error is confined to, if it keeps its place" {
  max_patterns_per_error = each(2, 3)
  rows = rows_where(20_000, n => if n <= 430 {
    is_acme_or_cord(n)
  } else {
    500 < n <= 5000 and n % 4 == 0
  })
    .map(row => Row {
      ..row,
      file: if row.number <= 5000 { "may.csv" } else { "june.csv" },
      fields: if row.number <= 430 { [("supplier", supplier_of(row.number))] } else { [] },
    })

  found = summary(digest(rows, Options { max_patterns_per_error }))
  expect found[0] == (:only_in(:file("may.csv")), 1125, 0)
  expect found[1..]
    == if max_patterns_per_error == 2 {
      [(:every_row(:stretch("may.csv", 1, 430)), 400, 30)]
    } else {
      [(:every_row(acme), 220, 0), (:every_row(cord), 180, 0)]
    }
}

test "a supplier isn't named if its run could be the luck of the thin scope around it" {
  // Of the file's other rows, 60% fail. The stretch has one good row, and ends with s3's 8 or 30.
  last = each(309, 331)
  rows = rows_where(20_000, n => if n <= last {
    n != 151
  } else {
    last + 9 < n <= 3000 and n % 5 < 3
  }).map(row => Row { ..row, file: if row.number <= 3000 { "may.csv" } else { "june.csv" } })

  found = digest(in_blocks(rows, [150, 151, 301, last]), Options { max_patterns_per_error: 4 })
  expect patterns_of(found)[1..]
    == if last == 309 {
      [:every_row(:stretch("may.csv", 1, 309))]
    } else {
      [:every_row(supplier(0)), :every_row(supplier(2)), :every_row(supplier(3))]
    }
}

test "a whole column gives way to the suppliers, though it wouldn't to their stretch" {
  rows = rows_where(1000, n => n <= 500 or 531 <= n <= 970)
  expect summary(digest(rows)) == [(:every_row(:all_rows), 940, 60)]
  expect summary(digest(in_blocks(rows, [500, 530, 970])))
    == [(:every_row(supplier(0)), 500, 0), (:every_row(supplier(2)), 440, 0)]
}

// Acme's and Cord's rows fail, and Bolt has 4 good ones between them. Germany has all three.
fn with_countries(last_german: Int) -> List<Row> {
  with_fields(rows_where(1000, n => n <= 200 or 205 <= n <= 254), n => {
    name: Text = match n {
      1..=200 => "Acme"
      201..=204 => "Bolt"
      205..=254 => "Cord"
      else => "Dyne"
    }

    [("supplier", name), ("country", if n <= last_german { "DE" } else { "FR" })]
  })
}

test "two bad suppliers are named inside a country that's less exact than their stretch" {
  expect summary(digest(with_countries(260)))
    == [(:every_row(acme), 200, 0), (:every_row(cord), 50, 0)]
}

test "a country that has the same rows as the stretch doesn't give way to its suppliers" {
  found = digest(with_countries(254))
  expect summary(found) == [(:every_row(:field("country", "DE")), 250, 4)]
  expect found.text()
    .contains(`Every row whose country is "DE" (254 rows) has this error. Contradicted by 4 rows.`)
}

type BlockSize = Int where 40 <= it <= 120

// Some rows of one supplier, of which a few pass, and then some good rows of another.
type Block { supplier: Few, size: BlockSize, passing: Few, good_after: Few, is_own_depot: Bool }

// Some of the blocks begin a new depot halfway through, so depots and suppliers overlap.
fn feed_of(blocks: [Block], seed: u8) -> List<Row> {
  var places = List<(Int, Int, Bool)>(), depot = 0, rng = random.new(Int(seed))
  for block in blocks {
    passing = List.filled_by(block.passing, _ => rng.below(block.size))
    for nth in 0..block.size {
      if block.is_own_depot and nth == block.size / 2 { depot += 1 }
      places.push((block.supplier, depot, not passing.has(nth)))
    }

    places.grow_by(3 * block.good_after, (9, depot, false))
  }

  places.grow_to(1000, (9, 9, false))
  with_fields(rows_where(1000, n => places[n - 1].2), n => [
    ("supplier", "{places[n - 1].0}"),
    ("depot", "{places[n - 1].1}"),
  ])
}

type Value = (Text, Text)

fn sets_of(values: [Value], max_size: Int) -> List<List<Value>> {
  var sets: List<List<Value>> = [[]]
  for value in values {
    sets += sets.filter(set => set.size < max_size).map(set => set + [value])
  }

  sets.filter(set => not set.is_empty())
}

// Whether each value is within the tolerance, and has too many bad rows to be luck, whether in the
// whole import or in a wider value.
fn are_plainly_bad(values: [Value], rows: [Row], is_open: [Bool]) -> Bool {
  values.all(value => {
    inside = rows.filter(row => row.fields.has(value))
    own = inside.filter(row => values.count(other => row.fields.has(other)) == 1)
    inside.count(row => row.errors.is_empty()) * 10 <= inside.size
      and own.count(row => not row.errors.is_empty() and is_open[row.number - 1]) >= 30
      and chance_of_luck(inside, rows) < 0.0001
  })
}

// The best chance that a value would have so few good rows, if those of a wider value were dealt
// out at random. This is Fisher's exact test, so it shares nothing with the package's own.
fn chance_of_luck(inside: [Row], rows: [Row]) -> F64 {
  own_good = inside.count(row => row.errors.is_empty())
  var best = 0.0
  for value in inside[0].fields.filter(value => inside.all(row => row.fields.has(value))) {
    wider = rows.filter(row => row.fields.has(value))
    (others, good) = (wider.size - inside.size, wider.count(row => row.errors.is_empty()))
    if others == good - own_good { continue }  // None of its other rows fail.

    var deals = 0.0
    for dealt in 0..=own_good {
      deals += choose(inside.size, dealt) * choose(others, good - dealt)
    }

    best = max(best, deals / choose(wider.size, good))
  }

  best
}

fn choose(total: Int, count: Int) -> F64 {
  var ways = 1.0
  for nth in 0..count { ways *= F64(total - nth) / F64(nth + 1) }
  ways
}

test "no stretch is named where field values would be wrong about under half as many rows" (
  first_blocks: [Block; 2],
  more_blocks: [Block?; 3],
  fewer_patterns: Few,
  seed: u8,
) {
  rows = feed_of(first_blocks.list() + more_blocks.filter_map(block => block), seed)
  options = Options { max_patterns_per_error: 4 - fewer_patterns }
  blamed = problems_of(digest(rows, options)).filter(each => each.problem.pattern is not none)
  expect blamed.size <= options.max_patterns_per_error

  values = Set.of(rows.flat_map(row => row.fields)).keys()
  for counted in blamed {
    some(:every_row(:stretch(_, first, last))) = counted.problem.pattern else continue
    is_open = rows.map(row => not counted.problem.excluded.any(scope => scope.includes(row)))
    for set in sets_of(values, options.max_patterns_per_error - (blamed.size - 1)) {
      wrong = rows.count(row => {
        is_taken_in = set.any(value => row.fields.has(value))
        if row.errors.is_empty() { return is_taken_in }
        first <= row.number <= last and is_open[row.number - 1] and not is_taken_in
      })

      expect wrong * 2 >= counted.contradicting_rows or not are_plainly_bad(set, rows, is_open)
    }
  }
}
