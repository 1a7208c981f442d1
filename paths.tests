test "indexes become stars in each common notation" {
  expect path_pattern("items[3].price") == "items[*].price"
  expect path_pattern("/items/12/price") == "/items/*/price"
  expect path_pattern("items.0.tags.17") == "items.*.tags.*"
  expect path_pattern("grid[1][22]") == "grid[*][*]"
  expect path_pattern("0.größe") == "*.größe"
}

test "digits in a name are kept" {
  path = each("", "7", "address2", "2nd.line", "Q1 2024", `sales["2024"]`, "a..b", "[]")
  expect path_pattern(path) == path
}

test "only a dot, a slash or a bracket ends a part" {
  for byte in 0..128 {
    mark = "{Char(u8(byte))}"
    if not mark.bytes[0].is_digit() {
      expect path_pattern("a.1{mark}2")
        == if "./[]".contains(mark) { "a.*{mark}*" } else { "a.1{mark}2" }
    }
  }
}

test "a year is an index, and so is a whole part between quotes" {
  expect path_pattern("sales.2024") == "sales.*"
  expect path_pattern(`hosts["10.0.0.1"]`) == `hosts["10.*.*.1"]`
}

test "two items of a list share a pattern" (list: Text, a: u32, b: u32, member: Text) {
  expect path_pattern("{list}[{a}].{member}") == path_pattern("{list}[{b}].{member}")
}

test "a pattern is its own pattern" (path: Text) {
  expect path_pattern(path_pattern(path)) == path_pattern(path)
}
