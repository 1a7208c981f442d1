// Turns the path of an error into a pattern that the same place in other list items shares.

const separators = ascii_set("./[]")

// Replaces each list index with a star, so that "items[3].price" becomes "items[*].price". An index
// is a part of the path that has only digits, and isn't between two double quotes. A path that
// looks like a number or a date is kept, since that names a column.
pub fn path_pattern(path: Str) -> Text {
  claim result == pattern_of(path)

  if is_number_or_date(path) { return path }

  quotes = count_quotes(path)
  var pattern = "", rest = path, quotes_before = 0
  while rest.find_in(separators) is some(end) {
    decreases rest.size
    invariant pattern + with_stars(rest, quotes_before) == with_stars(path, 0)
    invariant quotes_before + rest.bytes.count_of('"') == quotes

    is_quoted = quotes_before % 2 == 1 and quotes_before < quotes
    pattern.add(if is_quoted { rest[..end] } else { part_pattern(rest[..end]) })
    pattern.add(rest[end..end + 1])
    quotes_before += count_quotes(rest[..end])
    rest = rest[end + 1..]
  }

  pattern + part_pattern(rest)
}

fn part_pattern(part: Str) -> Str {
  if is_number(part) { "*" } else { part }
}

fn count_quotes(text: Str) -> Int { text.bytes.count(byte => byte == '"') }

fn is_number_or_date(path: Str) -> Bool {
  path.get(0) is some('0'..='9') and path.bytes.all(byte => byte is '0'..='9' | '.' | '/')
}

fn is_number(text: Str) -> Bool {
  not text.is_empty() and text.bytes.all(byte => byte.is_digit())
}

pub spec fn pattern_of(path: [u8]) -> [u8] {
  if names_a_column(path) { path } else { with_stars(path, 0) }
}

spec fn names_a_column(path: [u8]) -> Bool {
  path.size > 0 and '0' <= path[0] <= '9' and every byte in path { byte is '0'..='9' | '.' | '/' }
}

// The rest of a path, with a star for each part that's an index. Quotes pair from the left, so a
// part is between two of them if an odd number come before it, and any comes after.
spec fn with_stars(rest: [u8], quotes_before: Int) -> [u8] {
  end = rest.find_where(byte => byte is '.' | '/' | '[' | ']') else rest.size
  is_quoted = quotes_before % 2 == 1 and rest.has('"')
  first = if is_digits(rest[..end]) and not is_quoted { "*" } else { rest[..end] }
  if end == rest.size { return first }
  first + [rest[end]] + with_stars(rest[end + 1..], quotes_before + rest[..end].count_of('"'))
}

spec fn is_digits(part: [u8]) -> Bool {
  part.size > 0 and every byte in part { '0' <= byte <= '9' }
}

// Only indexes are lost, so paths that differ in a letter or a separator are never grouped.
pub proof fn names_are_kept(path: [u8]) {
  claim without_numbers(pattern_of(path)) == without_numbers(path)

  stars_keep_names(path, 0)
}

proof fn stars_keep_names(path: [u8], quotes_before: Int) {
  claim without_numbers(with_stars(path, quotes_before)) == without_numbers(path)

  end = path.find_where(byte => byte is '.' | '/' | '[' | ']') else path.size
  if end < path.size {
    stars_keep_names(path[end + 1..], quotes_before + path[..end].count_of('"'))
    prove path == path[..end] + [path[end]] + path[end + 1..]
  }
}

spec fn without_numbers(path: [u8]) -> [u8] { path.filter(byte => byte is not '0'..='9' | '*') }
