import ../schema/reader

test "the audit refuses an example that isn't true to its label" {
  rules = reader.read(`{"maxItems": 2, "items": {"minimum": 1}}`, "#")
  minimum = Id.at(rules.list, try rules.list.find_where(rule => rule.location == "#/items/minimum"))
  expect is_valid(rules, "[1]") and not is_valid(rules, "[0]") and not is_valid(rules, "[1")
  expect breaks_only(rules, minimum, "[1,0]", "/1")

  expect not breaks_only(rules, minimum, "[1,1]", "/1")    // It's valid.
  expect not breaks_only(rules, minimum, "[1,0]", "/0")    // It's broken somewhere else.
  expect not breaks_only(rules, minimum, "[0,0]", "/1")    // It's broken twice.
  expect not breaks_only(rules, minimum, "[1,0,1]", "/1")  // So is another constraint.
  expect not is_unreadably_large("[1")
}
