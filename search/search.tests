import ../schema/reader
import ./table { Limits }

fn smallest(source: Str, limits: Limits = Limits {}) -> Text {
  rules = reader.read(source, "#")
  var table = Table(limits)
  found = solve(rules, edit table, Goal([Demand { rule: rules.root(), stance: :holds }]))
    else return "none"
  found.draft?.value.json() else "too large"
}

test "the smallest scalar is nearest to zero, or shortest" {
  expect smallest(`{}`) == "null"
  expect smallest(`{"type": "integer", "exclusiveMinimum": 7, "multipleOf": 2.5}`) == "10"
  expect smallest(`{"type": "number", "maximum": -0.5}`) == "-1"
  expect smallest(`{"type": "string", "minLength": 3}`) == `"aaa"`
  expect smallest(`{"enum": ["abc", "ab", "a"], "minLength": 2}`) == `"ab"`
  expect smallest(`{"type": ["string", "boolean"], "minLength": 1}`) == "false"
}

test "a contradiction has no value" {
  expect smallest("false") == "none"
  expect smallest(`{"type": "integer", "minimum": 0.1, "maximum": 0.9}`) == "none"
  expect smallest(`{"const": "a", "enum": ["b"]}`) == "none"
  expect smallest(`{"type": "integer", "not": {"multipleOf": 0.5}}`) == "none"
}

test "one branch of a oneOf is met, and the others aren't" {
  expect smallest(`{"oneOf": [{"type": "integer"}, {"type": "number"}]}`) == "0.1"
  expect smallest(`{"oneOf": [{"type": "string"}, {"type": "string", "maxLength": 1}]}`) == `"aa"`
  expect smallest(`{"oneOf": [{"type": "null"}, {"type": "null"}]}`) == "none"
  expect smallest(`{"type": "integer", "not": {"oneOf": [{"minimum": 3}, {"maximum": 4}]}}`) == "3"
  expect smallest(`{"type": "string", "not": {"enum": ["", "a"]}}`) == `"b"`
}

test "a value past the size limit is only known to exist" {
  expect smallest(`{"type": "string", "minLength": 3}`, Limits { max_size: 4 }) == `"aaa"`
  expect smallest(`{"type": "string", "minLength": 4}`, Limits { max_size: 4 }) == "too large"
  expect smallest(
    `{"type": "string", "minLength": 1e30, "anyOf": [{"maxLength": 1}, {"const": 1}]}`
  ) == "none"
}

test "the search gives up when it has used its steps" {
  expect smallest(`{"enum": [1, 2, 3], "minimum": 3}`, Limits { max_steps: 10 }) fails GaveUp {}
}
