// In a feed that's sorted by supplier, the rows of several bad ones look like one stretch.

import importdigest { Options, Row, Scope, digest }
import random
import ./helpers { feed, stretch, summary }

const acme: Scope = :field("supplier", "Acme")
const cord: Scope = :field("supplier", "Cord")

fn supplier_of(number: Int) -> Text {
  match number {
    1..=220 => "Acme"
    221..=250 => "Bolt"
    251..=430 => "Cord"
    else => "Dyne"
  }
}

fn sorted_feed(is_bad: fn(Int) -> Bool) -> List<Row> {
  feed(n => [("supplier", supplier_of(n))], is_bad)
}

fn is_acme_or_cord(number: Int) -> Bool { supplier_of(number) is "Acme" | "Cord" }

test "two bad suppliers are named, and not one stretch over the good one between them" {
  found = digest(sorted_feed(is_acme_or_cord))
  expect summary(found) == [(:every_row(acme), 220, 0), (:every_row(cord), 180, 0)]
  expect found.findings.all(finding => finding.shared_rows == 0)
}

test "the stretch stays if there's no room for both suppliers, or the rows have no fields" {
  expect summary(digest(sorted_feed(is_acme_or_cord), Options { max_patterns_per_error: 1 }))
    == [(:every_row(stretch(1, 430)), 400, 30)]
  expect summary(digest(feed(_ => [], is_acme_or_cord))) == [(:every_row(stretch(1, 430)), 400, 30)]
}

test "the stretch stays if the suppliers would be wrong about as many rows" {
  expect summary(digest(sorted_feed(n => n <= 430 and n != 100)))
    == [(:every_row(stretch(1, 430)), 429, 1)]
}

type Few = Int where 0 <= it <= 3
type BlockSize = Int where 40 <= it <= 120

// Some rows of one supplier, of which a few pass, and then some good rows of another.
type Block { supplier: Few, size: BlockSize, passing: Few, good_after: Few, is_own_depot: Bool }

// Some of the blocks begin a new depot halfway through, so depots and suppliers overlap.
fn feed_of(blocks: [Block], seed: u8) -> List<Row> {
  var places = List<(Int, Int, Bool)>(), depot = 0, rng = random.new(Int(seed))
  for block in blocks {
    passing = List.filled_by(block.passing, _ => rng.below(block.size))
    for nth in 0..block.size {
      if block.is_own_depot and nth == block.size / 2 { depot += 1 }
      places.push((block.supplier, depot, not passing.has(nth)))
    }

    places.grow_by(3 * block.good_after, (9, depot, false))
  }

  places.grow_to(1000, (9, 9, false))
  feed(
    n => [("supplier", "{places[n - 1].0}"), ("depot", "{places[n - 1].1}")],
    n => places[n - 1].2,
  )
}

type Value = (Text, Text)

fn sets_of(values: [Value], max_size: Int) -> List<List<Value>> {
  var sets: List<List<Value>> = [[]]
  for value in values {
    sets += sets.filter(set => set.size < max_size).map(set => set + [value])
  }

  sets.filter(set => not set.is_empty())
}

// Whether each value is within the tolerance, and has too many bad rows of its own to be luck.
fn are_plainly_bad(values: [Value], rows: [Row], is_open: [Bool]) -> Bool {
  values.all(value => {
    inside = rows.filter(row => row.fields.has(value))
    own = inside.filter(row => values.count(other => row.fields.has(other)) == 1)
    inside.count(row => row.errors.is_empty()) * 10 <= inside.size
      and own.count(row => not row.errors.is_empty() and is_open[row.number - 1]) >= 30
  })
}

test "no stretch is named where field values would be wrong about under half as many rows" (
  first_blocks: [Block; 2],
  more_blocks: [Block?; 3],
  fewer_patterns: Few,
  seed: u8,
) {
  rows = feed_of(first_blocks.list() + more_blocks.filter_map(block => block), seed)
  options = Options { max_patterns_per_error: 4 - fewer_patterns }
  findings = digest(rows, options).findings.filter(finding => finding.problem.pattern is not none)
  expect findings.size <= options.max_patterns_per_error

  values = Set.of(rows.flat_map(row => row.fields)).keys()
  for finding in findings {
    some(:every_row(:stretch(_, first, last))) = finding.problem.pattern else continue
    is_open = rows.map(row => not finding.problem.excluded.any(scope => scope.includes(row)))
    for set in sets_of(values, options.max_patterns_per_error - (findings.size - 1)) {
      wrong = rows.count(row => {
        is_taken_in = set.any(value => row.fields.has(value))
        if row.errors.is_empty() { return is_taken_in }
        first <= row.number <= last and is_open[row.number - 1] and not is_taken_in
      })

      expect wrong * 2 >= finding.contradicting_rows or not are_plainly_bad(set, rows, is_open)
    }
  }
}
