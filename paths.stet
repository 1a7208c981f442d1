// Turns the path of an error into a pattern that the same place in other list items shares.

const separators = ascii_set("./[]")

// Replaces each list index with a star, so that "items[3].price" becomes "items[*].price". An index
// is a part of the path that has only digits. A path that's just a number is kept, since that names
// a column.
pub fn path_pattern(path: Str) -> Text {
  claim result == pattern_of(path)

  if is_number(path) { return path }

  var pattern = "", rest = path
  while rest.find_in(separators) is some(end) {
    decreases rest.size
    invariant pattern + with_stars(rest) == with_stars(path)

    pattern.add(part_pattern(rest[..end]))
    pattern.add(rest[end..end + 1])
    rest = rest[end + 1..]
  }

  pattern + part_pattern(rest)
}

fn part_pattern(part: Str) -> Str {
  if is_number(part) { "*" } else { part }
}

fn is_number(text: Str) -> Bool {
  not text.is_empty() and text.bytes.all(byte => byte.is_digit())
}

pub spec fn pattern_of(path: [u8]) -> [u8] {
  if is_index(path) { path } else { with_stars(path) }
}

// The path, with a star for each part that's an index.
spec fn with_stars(path: [u8]) -> [u8] {
  end = path.find_where(byte => byte is '.' | '/' | '[' | ']') else path.size
  first = if is_index(path[..end]) { "*" } else { path[..end] }
  if end == path.size { first } else { first + [path[end]] + with_stars(path[end + 1..]) }
}

spec fn is_index(part: [u8]) -> Bool {
  part.size > 0 and every byte in part { '0' <= byte <= '9' }
}

// Only indexes are lost, so paths that differ in a letter or a separator are never grouped.
pub proof fn names_are_kept(path: [u8]) {
  claim without_numbers(pattern_of(path)) == without_numbers(path)

  stars_keep_names(path)
}

proof fn stars_keep_names(path: [u8]) {
  claim without_numbers(with_stars(path)) == without_numbers(path)

  end = path.find_where(byte => byte is '.' | '/' | '[' | ']') else path.size
  if end < path.size {
    stars_keep_names(path[end + 1..])
    prove path == path[..end] + [path[end]] + path[end + 1..]
  }
}

spec fn without_numbers(path: [u8]) -> [u8] { path.filter(byte => byte is not '0'..='9' | '*') }
