// The results that a caller feeds in, and their order in the imported files.

// Errors are grouped by the pattern of their path and by their exact cause. So put what varies from
// row to row, such as the bad value, in the message, which is only used in examples.
pub data RowError { path: Text, cause: Text, message: Text = "" }

// One row's result. A row with no errors was accepted. The file and the number identify it, and the
// fields describe it, as in [("supplier", "Acme")].
pub data Row {
  number: Int,
  file: Text = "",
  fields: List<(Text, Text)> = [],
  errors: List<RowError> = [],
}

// A row that was given twice could be counted as freed while its other half still had errors.
pub data DuplicateRow { file: Text, number: Int }

pub DuplicateRow is Shown {
  fn text(self) -> LogLine {
    if @file.is_empty() {
      "row {@number} was given twice (if rows come from several files, set each row's file)"
    } else {
      "row {@number} of {@file} was given twice"
    }
  }
}

// The rows, sorted by file and then by number. A row's index in this order is its position.
pub type SortedRows { pub readonly rows: [Row], pub readonly order: List<Int> }
  claim @order.size == @rows.size and every index in @order { 0 <= index < @rows.size }
  claim is_permutation(@order, range_list(0, @rows.size))
  claim every i in 0..@order.size {
    every j in 0..i {
      is_earlier(
        @rows[@order[j]].file,
        @rows[@order[j]].number,
        @rows[@order[i]].file,
        @rows[@order[i]].number,
      )
    }
  }

pub fn SortedRows.new(rows: [Row]) -> SortedRows fails DuplicateRow {
  claim fails == has_duplicate(rows)
  claim if fails DuplicateRow { file, number } { is_repeated(rows, file, number) }
  claim if succeeds { identical(result.rows, rows) }

  order = rows.sorted_indexes(comes_before)
  proof has_each_index_once(order)
  for position in 1..order.size {
    row = rows[order[position]]
    if not comes_before(rows[order[position - 1]], row) {
      fail DuplicateRow { file: row.file, number: row.number }
    }
  }

  SortedRows { rows, order }
}

pub fn SortedRows.count(self) -> Size { @order.size }

pub fn SortedRows.at(self, position: Int) -> read Row {
  claim 0 <= position < @order.size and result == @list()[position]

  @rows[@order[position]]
}

// The rows, by position.
pub spec fn SortedRows.list(self) -> List<Row> {
  claim result.size == @order.size and is_permutation(result, @rows) by {
    permutation_map(@order, range_list(0, @rows.size), index => @rows[index])
    prove range_list(0, @rows.size).map(index => @rows[index]) == @rows
  }

  @order.map(index => @rows[index])
}

fn comes_before(a: Row, b: Row) -> Bool { (a.file[..], a.number) < (b.file[..], b.number) }

pub spec fn is_earlier(file: Str, number: Int, other_file: Str, other_number: Int) -> Bool {
  file < other_file or (file == other_file and number < other_number)
}

pub spec fn has_duplicate(rows: [Row]) -> Bool {
  any i in 0..rows.size {
    any j in 0..i {
      rows[i].file == rows[j].file and rows[i].number == rows[j].number
    }
  }
}

// Whether two of the rows have this file and number.
pub spec fn is_repeated(rows: [Row], file: Str, number: Int) -> Bool {
  any i in 0..rows.size {
    any j in 0..i {
      rows[i].file == file
        and rows[i].number == number
        and rows[j].file == file
        and rows[j].number == number
    }
  }
}

proof fn has_each_index_once(order: [Int]) {
  require order.all_distinct(index => index)
  require every index in order { 0 <= index < order.size }
  require every index in 0..order.size { order.has(index) }
  claim is_permutation(order, range_list(0, order.size))

  prove every x in order + range_list(0, order.size) {
    order.count_of(x) == range_list(0, order.size).count_of(x)
  } by {
    appears_once(order, x)
    appears_once(range_list(0, order.size), x)
  }
}

proof fn appears_once(numbers: [Int], number: Int) {
  require numbers.all_distinct(each => each)
  claim numbers.count_of(number) == Int(numbers.has(number))

  if numbers.size > 0 { appears_once(numbers[..numbers.size - 1], number) }
}
