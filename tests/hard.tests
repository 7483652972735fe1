// Schemas that a plain search would take far too long over.

import boundary { Limits, Schema }

// Returns a schema with `count` branches, in each of which N stands for its index.
fn union(keyword: Str, count: Int, branch: Str) -> Schema {
  branches = List.filled_by(count, index => branch.replace("N", "{index}"))
  Schema(`{"` + keyword + `": [` + branches.join(", ") + "]}")
}

test "a limit that's too large to reach isn't searched for in the whole schema" {
  branch = `{"type": "object", "required": ["tag"], "properties": {"text": {"maxLength": 2147483647}, "fieldN": {"type": "null"}, "tag": {"const": N}}}`
  report = union("oneOf", 40, branch).examples()
  expect report.not_isolated.map(omission => omission.reason.name) == List.filled(40, "too_large")
}

const open_record = `{"type": "object", "properties": {"aN": {"type": "string"}, "bN": {"type": "string"}, "cN": {"type": "string"}, "dN": {"type": "integer", "maximum": 9}}}`

test "where the smallest can't be shown, a valid document is still found, and the report says so" {
  report = union("oneOf", 10, open_record).examples(Limits { max_steps: 200_000 })
  expect report.smallest.count("null") == 9
  expect "{report.not_reached[0]}" == "# has no smaller example: the search used up max_steps"
  expect report.not_reached.size == 1 and report.not_isolated == []
}

test "a hurried search still gets as near to a limit as it can" {
  report = union("anyOf", 10, open_record).examples(Limits { max_steps: 200_000 })
  expect report.smallest == `{}` and report.not_reached == [] and report.not_isolated == []
  example =
    try report.invalid.first_where(each => each.label.location == "#/anyOf/9/properties/d9/maximum")
  expect example.document.contains(`"d9":10`)
}

test "a hurried search doesn't settle for the first alternative that's inside a limit" {
  schema = Schema(`{"maximum": 9, "enum": [1, 7, 3, 8]}`)
  var nearest = Set<Text>()
  for max_steps in 20..200 {
    report = schema.examples(Limits { max_steps })
    for example in report.valid {
      if example.label.aim == :at_limit { nearest.add(example.document) }
    }
  }

  expect nearest.keys() == ["8"]
}

test "a constraint that the search gives up on is listed as that" {
  values = List.filled_by(50, index => index + 1).map(value => "{value}").join(", ")
  source = `{"properties": {"a": {"enum": [` + values + `], "minimum": 1}}}`
  report = Schema(source).examples(Limits { max_steps: 200 })
  expect report.not_isolated.map(omission => "{omission}")
    == ["#/properties/a/minimum breaks minimum 1: the search used up max_steps"]
}

test "a hurried search doesn't say that a document is too large when a smaller one fits" {
  schema = Schema(`{"type": "array", "minItems": 2, "items": {"enum": ["aaaaa", "bbbb", "a"]}}`)
  report = schema.examples(Limits { max_size: 6, max_steps: each(1..60) }) catch e {
    expect e is :gave_up
    return
  }

  expect report.smallest == `["a","a"]`
}

// A waiver could mend one of these by a detour, for all that their shape shows.
test "what another branch always excuses is still impossible in a wide recursive oneOf" {
  integer = each(
    `{"type": "integer"}`,
    `{"oneOf": [{"type": "integer"}, {"type": "string"}]}`,
    `{"$ref": "#/oneOf/0/properties/next/$defs/shared"}`,
  )

  branch = `{"type": "object", "required": ["aN"], "properties": {"next": {"$ref": "#", "$defs": {"shared": {"type": "integer"}}}, "aN": {"anyOf": [X, {"type": "number"}]}}}`
  report = union("oneOf", 20, branch.replace("X", integer)).examples(Limits { max_steps: 200_000 })
  expect (report.not_isolated + report.not_reached).all(
    each => each.reason is :impossible | :not_applied
  )
}
