// In a feed that's sorted by supplier, the rows of several bad ones look like one stretch.

import importdigest { Options, Row, Scope, digest }
import ./helpers { feed, stretch, summary }

const acme: Scope = :field("supplier", "Acme")
const cord: Scope = :field("supplier", "Cord")

fn supplier_of(number: Int) -> Text {
  match number {
    1..=220 => "Acme"
    221..=250 => "Bolt"
    251..=430 => "Cord"
    else => "Dyne"
  }
}

fn sorted_feed(is_bad: fn(Int) -> Bool) -> List<Row> {
  feed(n => [("supplier", supplier_of(n))], is_bad)
}

fn is_acme_or_cord(number: Int) -> Bool { supplier_of(number) is "Acme" | "Cord" }

test "two bad suppliers are named, and not one stretch over the good one between them" {
  found = digest(sorted_feed(is_acme_or_cord))
  expect summary(found) == [(:every_row(acme), 220, 0), (:every_row(cord), 180, 0)]
  expect found.findings.all(finding => finding.shared_rows == 0)
}

test "the stretch stays if there's no room for both suppliers, or the rows have no fields" {
  expect summary(digest(sorted_feed(is_acme_or_cord), Options { max_patterns_per_error: 1 }))
    == [(:every_row(stretch(1, 430)), 400, 30)]
  expect summary(digest(feed(_ => [], is_acme_or_cord))) == [(:every_row(stretch(1, 430)), 400, 30)]
}

test "the stretch stays if the suppliers would be wrong about as many rows" {
  expect summary(digest(sorted_feed(n => n <= 430 and n != 100)))
    == [(:every_row(stretch(1, 430)), 429, 1)]
}
