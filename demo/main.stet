// Digests a made-up import of 200,000 products, in which several things went wrong.

import importdigest { Row, RowError, digest }

const suppliers: List<Text> = ["Acme", "Bolt & Co", "Corex", "Dunmore", "Elm Street"]

// Stands in for your own validation of one row.
fn validate(number: Int) -> Row {
  supplier = suppliers[number % suppliers.size]
  var errors = List<RowError>()

  if number % 1999 != 0 { errors.push(RowError { path: "currency", cause: "missing" }) }

  if supplier == "Acme" {
    for size in 0..2 {
      message = "found '{number % 97},50'"
      errors.push(RowError { path: "sizes[{size}].price", cause: "not a number", message })
    }
  }

  if 81_200 <= number < 93_700 { errors.push(RowError { path: "name", cause: "not UTF-8" }) }

  if supplier == "Corex" and number % 7 == 0 {
    errors.push(RowError { path: "barcode", cause: "bad check digit" })
  }

  if number % 4999 == 0 { errors.push(RowError { path: "weight", cause: "negative" }) }

  Row { file: "products.csv", number, fields: [("supplier", supplier)], errors }
}

fn main() {
  rows = List.filled_by(200_000, index => validate(index + 1))
  found = digest(rows, importdigest.Options { max_findings: 4, max_examples: 2 })
  Console.print("{found}")
}
