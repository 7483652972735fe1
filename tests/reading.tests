// What a schema accepts, and which schemas are refused.

import boundary { Schema, SchemaError }

fn divides(source: Str, valid: [Str], invalid: [Str]) -> Bool {
  schema = Schema(source)
  valid.all(document => schema.accepts(document))
    and not invalid.any(document => schema.accepts(document))
}

fn refusal(source: Str) -> Text {
  _ = Schema(source) catch e { return "{e}" }
  "accepted"
}

test "types, constants and enumerations compare by value" {
  expect divides(`{"type": ["integer", "null"]}`, ["1.0", "null"], ["1.5", `"1"`, "false"])
  expect divides(`{"enum": [1, "a", []]}`, ["1.0", `"a"`, "[]"], ["true", "[1]", `{}`])
  expect divides(
    `{"const": {"a": [0], "b": null}}`,
    [`{"b": null, "a": [0.0]}`],
    [`{"a": [0]}`, `{"a": [false], "b": null}`, `{"a": [0], "b": null, "c": 1}`],
  )
  expect divides("true", ["null"], []) and divides("false", [], ["null"])
}

test "a limit only applies to its own kind of value" {
  expect divides(`{"minimum": 1, "exclusiveMaximum": 2}`, ["1", "1.9", `""`], ["0.9", "2"])
  expect divides(`{"multipleOf": 0.1}`, ["0.3", "null"], ["0.35"])
  expect divides(`{"minLength": 1, "maxLength": 1}`, [`"😀"`, "[]"], [`""`, `"ab"`])
  expect divides(`{"maxItems": 0, "minProperties": 1}`, ["[]", `{"a": 1}`], ["[1]", `{}`])
}

test "each member and item is checked by the schema that selects it" {
  expect divides(
    `{"additionalProperties": false, "properties": {"a": {"const": 1}}, "required": ["a"]}`,
    [`{"a": 1}`, "[2]"],
    [`{}`, `{"a": 2}`, `{"a": 1, "b": 1}`],
  )
  expect divides(
    `{"items": {"const": 2}, "prefixItems": [{"const": 1}]}`,
    ["[]", "[1, 2, 2]", `{"0": 5}`],
    ["[2]", "[1, 1]"],
  )
}

test "annotations are ignored" {
  expect divides(
    `{"title": "a", "format": "email", "x-pattern": 1, "uniqueItems": false}`,
    [`""`],
    [],
  )
}

test "a keyword that would make the labels wrong is refused" {
  expect Schema(`{"properties": {"a/b": {"pattern": "x"}}}`) fails SchemaError {
    location: "#/properties/a~1b/pattern",
    problem: :unsupported,
  }

  expect refusal(`{"uniqueItems": true}`) == "#/uniqueItems isn't supported"
  expect refusal(`{"nullable": true}`) == "#/nullable isn't supported"
}

test "a malformed schema is refused, with the place" {
  expect Schema("[") fails SchemaError { problem: :not_json(_), .. }
  expect refusal("1") == "# should be a schema"
  expect refusal(`{"items": [{}]}`) == "#/items should be a schema"
  expect refusal(`{"type": ["null", "text"]}`) == "#/type/1 should be the name of a type"
  expect refusal(`{"minLength": -1}`) == "#/minLength should be a whole number, 0 or more"
  expect refusal(`{"maxItems": 1.5}`) == "#/maxItems should be a whole number, 0 or more"
  expect refusal(`{"exclusiveMinimum": true}`) == "#/exclusiveMinimum should be a number"
  expect refusal(`{"multipleOf": 0}`) == "#/multipleOf should be more than 0"
  expect refusal(`{"required": true}`) == "#/required should be an array"
  expect refusal(`{"required": [1]}`) == "#/required/0 should be a name"
  expect refusal(`{"properties": []}`) == "#/properties should be an object"
}
