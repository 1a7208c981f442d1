// Turns the path of an error into a pattern that the same place in other list items shares.

const separators = ascii_set("./[]")

// Replaces each list index with a star, so that "items[3].price" becomes "items[*].price". An index
// is a part of the path that has only digits. A path that's just a number is kept, since that names
// a column.
pub fn path_pattern(path: Str) -> Text {
  if is_number(path) { return path }

  var pattern = "", rest = path
  while rest.find_in(separators) is some(end) {
    decreases rest.size

    pattern.add(part_pattern(rest[..end]))
    pattern.add(rest[end..end + 1])
    rest = rest[end + 1..]
  }

  pattern + part_pattern(rest)
}

fn part_pattern(part: Str) -> Str {
  if is_number(part) { "*" } else { part }
}

fn is_number(text: Str) -> Bool {
  not text.is_empty() and text.bytes.all(byte => byte.is_digit())
}
