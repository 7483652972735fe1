// The valid examples.

import boundary { Schema }
import ./helpers { valid }

fn not_reached(source: Str) -> List<Text> {
  Schema(source).examples().not_reached.map(omission => "{omission.label}: {omission.reason.name}")
}

test "each limit has a document that's on it" {
  expect valid(`{"minimum": -1.5, "maximum": 9223372036854775807, "minLength": 1, "maxLength": 3}`)
    == [
      "is nearest to minimum -1.5: -1.5",
      "is nearest to maximum 9223372036854775807: 9223372036854775807",
      `is nearest to minLength 1: "a"`,
      `is nearest to maxLength 3: "aaa"`,
    ]

  expect valid(`{"maxItems": 2, "maxProperties": 1}`)
    == ["is nearest to maxItems 2: [null,null]", `is nearest to maxProperties 1: {"extra":null}`]
}

test "where a limit itself isn't valid, the document is as near as it can be" {
  expect valid(`{"exclusiveMinimum": 0.25}`) == ["is nearest to exclusiveMinimum 0.25: 0.251"]
  expect valid(`{"type": "integer", "exclusiveMaximum": 10}`)
    == ["is nearest to exclusiveMaximum 10: 9"]
  expect valid(`{"multipleOf": 7, "maximum": 20}`) == ["is nearest to maximum 20: 14"]
  expect valid(`{"maxItems": 5, "prefixItems": [true], "items": false}`)[0]
    == "is nearest to maxItems 5: [null]"
  expect valid(`{"maximum": 9, "enum": [1, 7, 3, 12]}`)[0] == "is nearest to maximum 9: 7"
}

test "a nearest number is found even if it has more decimal places than the limit" {
  expect valid(`{"maximum": 100, "allOf": [{"maximum": 99.99}]}`)[0]
    == "is nearest to maximum 100: 99.99"
  expect valid(`{"exclusiveMinimum": 0, "enum": [0.001, 0.01, 0.1, 1]}`)[0]
    == "is nearest to exclusiveMinimum 0: 0.001"
  expect valid(`{"exclusiveMinimum": 0, "anyOf": [{"type": "null"}, {"multipleOf": 0.01}]}`)[0]
    == "is nearest to exclusiveMinimum 0: 0.01"
}

test "where there's no nearest number, the example is no longer than its own limits call for" {
  expect valid(`{"exclusiveMinimum": 0, "maximum": 1.0005}`)[0]
    == "is nearest to exclusiveMinimum 0: 0.1"
  expect valid(`{"maximum": 3, "exclusiveMaximum": 1.25, "minimum": 0.0005}`)[0]
    == "is nearest to maximum 3: 1.249"
}

test "each alternative and each optional part has a document" {
  expect valid(`{"type": ["integer", "string"], "enum": [4, "b"]}`) == [
    `takes type "integer": 4`,
    `takes type "string": "b"`,
    "takes enum 4: 4",
    `takes enum "b": "b"`,
  ]
  expect valid(`{"oneOf": [{"type": "integer"}, {"type": "string"}]}`)
    == ["takes branch 0 of oneOf: 0", `takes branch 1 of oneOf: ""`]
  expect valid(`{"properties": {"a": {}, "b": {}, "c": false}, "required": ["a"], "items": {}}`)
    == [`has property "b": {"a":null,"b":null}`, "has an item: [null]"]
}

test "an additional property and each of the first items has a document" {
  expect valid(`{"additionalProperties": {"const": 1}, "prefixItems": [{}, {"const": 2}]}`)
    == [`has an additional property: {"extra":1}`, "has item 0: [null]", "has item 1: [null,2]"]
}

test "each of 300 alternatives has a document" {
  values = List.filled_by(300, index => "{index}")
  expect valid(`{"enum": [` + values.join(", ") + "]}")
    == values.map(value => "takes enum {value}: {value}")
}

test "a limit deep inside is reached, and the example says where" {
  source = `{"properties": {"a/b": {"minItems": 2, "items": {"anyOf": [{"type": "null"}, {"maxLength": 1}]}}}}`
  example = Schema(source).examples().valid.last() else panic("there are examples")
  expect "{example}"
    == `#/properties/a~1b/items/anyOf/1/maxLength is nearest to maxLength 1: {"a/b":["a",null]}`
  expect example.path == "/a~1b/0"
}

test "a shared type is tried where its limit can be reached" {
  properties =
    `{"low": {"$ref": "#/$defs/n", "enum": [5]}, "list": {"items": {"$ref": "#/$defs/n"}}}`
  expect valid(`{"properties": ` + properties + `, "$defs": {"n": {"maximum": 99}}}`)
    .has(`is nearest to maximum 99: {"list":[99]}`)
}

test "a longer route is taken if the shortest needs too large a document" {
  properties =
    `{"big": {"$ref": "#/$defs/a", "minItems": 1e9}, "list": {"items": {"$ref": "#/$defs/a"}}}`
  expect valid(`{"properties": ` + properties + `, "$defs": {"a": {"items": {"maximum": 9}}}}`)
    .has(`is nearest to maximum 9: {"list":[[9]]}`)
}

test "what has no valid example is listed, with the reason" {
  expect not_reached(`{"type": "string", "maxLength": 2147483647, "maximum": 1}`) == [
    "#/maxLength is nearest to maxLength 2147483647: too_large",
    "#/maximum is nearest to maximum 1: impossible",
  ]

  expect not_reached(`{"not": {"minimum": 1}, "$defs": {"a": {"maximum": 1}}}`) == [
    "#/not/minimum is nearest to minimum 1: not_applied",
    "#/$defs/a/maximum is nearest to maximum 1: not_applied",
  ]
}
