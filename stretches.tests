import ./rows { Row }

type Mark = open | closed | good | good_in_new_file
type Marks = List<Mark> where it.size <= 20

fn score_of(marks: [Mark], miss_cost: F64) -> F64 {
  F64(marks.count(mark => mark == :open)) - miss_cost * F64(marks.count(mark => mark == :good))
}

// Whether some rows are in one file, and would score less with any cut off either end.
fn holds_together(marks: [Mark], miss_cost: F64) -> Bool {
  for cut in 1..marks.size {
    if min(score_of(marks[..cut], miss_cost), score_of(marks[cut..], miss_cost)) <= 0.0 {
      return false
    }
  }

  not marks.has(:good_in_new_file)
}

// Checks the spans against a search of every range of hits.
fn check_spans(marks: [Mark], miss_cost: F64) {
  var hits = List<Int>()
  for position, mark in marks {
    if mark is :open | :closed { hits.push(position) }
  }

  var expected = List<Span>(), first = 0
  while first < hits.size {
    last = hits.find_last_where(hit => {
      hit >= hits[first] and holds_together(marks[hits[first]..hit + 1], miss_cost)
    }) else panic("one hit holds together")

    if marks[hits[first]] == :open { expected.push(Span { first, last }) }
    first = last + 1
  }

  rows = List.filled_by(marks.size, number => Row {
    number,
    file: "x".repeat(marks[..number + 1].count(mark => mark == :good_in_new_file)),
  })

  is_open = hits.map(hit => marks[hit] == :open)
  expect dense_spans(SortedRows.new(rows), hits, is_open, miss_cost) == expected
}

test "the spans are the longest ranges of hits that hold together" (marks: Marks) {
  check_spans(marks, each(0.25, 1.0, 3.0))
}

test "they are for every dozen rows of one file" {
  miss_cost = each(0.5, 2.0)
  for bits in 0..4096 {
    check_spans(
      List.filled_by(12, i => if (bits >> i) & 1 == 1 { :open } else { :good }),
      miss_cost,
    )
  }
}
