test "indexes become stars in each common notation" {
  expect path_pattern("items[3].price") == "items[*].price"
  expect path_pattern("/items/12/price") == "/items/*/price"
  expect path_pattern("items.0.tags.17") == "items.*.tags.*"
  expect path_pattern("grid[1][22]") == "grid[*][*]"
  expect path_pattern("0.größe") == "*.größe"
}

test "digits in a name are kept" {
  path = each("", "7", "address2", "2nd.line", "Q1 2024", `sales["2024"]`, "a..b", "[]")
  expect path_pattern(path) == path
}

test "only a dot, a slash or a bracket ends a part" {
  for byte in 0..128 {
    mark = "{Char(u8(byte))}"
    if not mark.bytes[0].is_digit() {
      expect path_pattern("a.1{mark}2")
        == if "./[]".contains(mark) { "a.*{mark}*" } else { "a.1{mark}2" }
    }
  }
}

test "a path that begins with a digit, and has only digits, dots and slashes, is kept" {
  path = each("01/02/2024", "31.12.2024", "2024/01", "7", "1.", "1//2")
  expect path_pattern(path) == path
}

test "text between two double quotes is kept" {
  expect path_pattern(`"Sales 01/02/2024"`) == `"Sales 01/02/2024"`
  expect path_pattern(`hosts["10.0.0.1"].ports[2]`) == `hosts["10.0.0.1"].ports[*]`
  expect path_pattern(`"a.1".2."b.3"`) == `"a.1".*."b.3"`
  expect path_pattern(`"[1]."`) == `"[1]."`
}

test "a last quote with no partner, a backslash and a single quote are ordinary characters" {
  expect path_pattern(`size 27".items[4]`) == `size 27".items[*]`
  expect path_pattern(`"a.1.b".2."c.3.d`) == `"a.1.b".*."c.*.d`
  expect path_pattern(`"a.1.\".2."`) == `"a.1.\".*."`
  expect path_pattern("hosts['10.0.0.1']") == "hosts['10.*.*.1']"
}

test "any other part that's only digits is an index, even in a date" {
  expect path_pattern("/17") == "/*"
  expect path_pattern("[0][3]") == "[*][*]"
  expect path_pattern("0[3]") == "*[*]"
  expect path_pattern("3.price") == "*.price"
  expect path_pattern("sales.2024") == "sales.*"
  expect path_pattern("Sales 01/02/2024") == "Sales 01/*/*"
}

test "two items of a list share a pattern, unless the index is between quotes" (
  list: Text,
  a: u32,
  b: u32,
  member: Text,
) {
  is_quoted = list.count(`"`) % 2 == 1 and member.contains(`"`)
  expect (path_pattern("{list}[{a}].{member}") == path_pattern("{list}[{b}].{member}"))
    == (a == b or not is_quoted)
}

// A quoted name may hold anything but a quote.
type Character = digit | dot | slash | open_bracket | close_bracket | backslash | letter
type Step = member | quoted(List<Character>) | dotted_index(u8) | bracketed_index(u8)

fn spelled(name: [Character]) -> Text {
  name.map(each => Text(`7./[]\x`[Int(each)..][..1])).join("")
}

test "a path keeps every name, and loses every index" (steps: List<Step>, has_lone_quote: Bool) {
  var path = "root", pattern = "root"
  for step in steps {
    (written, expected): (Text, Text) = match step {
      :member => (".price", ".price")
      :quoted(name) => ("[\"{spelled(name)}\"]", "[\"{spelled(name)}\"]")
      :dotted_index(index) => (".{index}", ".*")
      :bracketed_index(index) => ("[{index}]", "[*]")
    }

    path += written
    pattern += expected
  }

  if has_lone_quote { (path, pattern) = (path + `.27"/3/4`, pattern + `.27"/*/*`) }
  expect path_pattern(path) == pattern
}

test "a pattern is its own pattern" (path: Text) {
  expect path_pattern(path_pattern(path)) == path_pattern(path)
}
