// The invalid examples, and the constraints that can't be isolated.

import boundary { Schema }
import ./helpers { invalid }

fn not_isolated(source: Str) -> List<Text> {
  Schema(source)
    .examples().not_isolated
    .map(omission => "{omission.label.location} {omission.reason.name}")
}

test "each limit has a document that's just outside it" {
  expect invalid(`{"type": "integer", "minimum": 1, "maximum": 9223372036854775807}`)
    == ["#/type null", "#/type 1.1", "#/minimum 0", "#/maximum 9223372036854775808"]
  expect invalid(`{"minimum": 0.25, "exclusiveMaximum": 3}`)
    == ["#/minimum 0.249", "#/exclusiveMaximum 3"]
  expect invalid(`{"minLength": 2, "maxItems": 1, "minProperties": 1}`)
    == [`#/minLength "a"`, "#/maxItems [null,null]", `#/minProperties {}`]
}

test "a step outside keeps the other constraints" {
  expect invalid(`{"multipleOf": 5, "maximum": 12}`) == ["#/multipleOf 1", "#/maximum 15"]
  expect invalid(`{"required": ["a", "b"], "minProperties": 2}`)
    == [`#/required/0 {"b":null,"extra":null}`, `#/required/1 {"a":null,"extra":null}`]
  expect invalid(`{"minItems": 2, "items": {"minLength": 2}}`)
    == ["#/minItems [null]", `#/items/minLength ["a",null]`]
  expect invalid(`{"properties": {"extra": {}}, "additionalProperties": false}`)
    == [`#/additionalProperties {"extra2":null}`]
}

test "a step outside goes to the nearest number, whatever its decimal places" {
  expect invalid(`{"maximum": 1, "enum": [0, 1.1, 1.01]}`)[0] == "#/maximum 1.01"
}

test "a constraint that others imply is listed, and has no example" {
  source = `{"type": "string", "enum": ["a", "bb"], "minLength": 0, "maxLength": 1}`
  expect invalid(source) == [`#/enum ""`, `#/maxLength "bb"`]
  expect not_isolated(source) == ["#/type impossible", "#/minLength impossible"]
  expect not_isolated(`{"allOf": [{"maximum": 1}, {"maximum": 2}]}`)
    == ["#/allOf/1/maximum impossible"]
}

test "a constraint that's too large to break, or that nothing applies, is listed as that" {
  expect not_isolated(`{"maxItems": 1e9, "not": {"const": 1}, "$defs": {"a": false}}`)
    == ["#/maxItems too_large", "#/not/const not_applied", "#/$defs/a not_applied"]
}

test "a location that two constraints share is isolated or listed, and not both" {
  source = `{"not": false, "properties": {"a": {"$ref": "#/not"}}}`
  expect invalid(source) == [`#/not {"a":null}`] and not_isolated(source) == []
  expect Schema(source)
    .examples().not_reached
    .any(omission => "{omission.label}" == "#/not breaks not")
}

test "a step outside one alternative doesn't land in another" {
  source = `{"type": "integer", "anyOf": [{"maximum": 3}, {"enum": [4, 5]}]}`
  expect invalid(source).has("#/anyOf/0/maximum 6")
  expect not_isolated(`{"anyOf": [{"maximum": 3}, {"type": "number"}]}`)
    .has("#/anyOf/0/maximum impossible")
}

test "a oneOf is broken by no match, and by several if that can be done" {
  overlapping = Schema(`{"oneOf": [{"type": "integer"}, {"type": "number"}]}`).examples()
  expect overlapping.invalid
      .filter(example => example.label.location == "#/oneOf")
      .map(example => "{example}")
    == [
      "#/oneOf breaks oneOf by matching no branch: null",
      "#/oneOf breaks oneOf by matching several branches: 0",
    ]

  apart = Schema(`{"oneOf": [{"type": "string"}, {"type": "number"}]}`).examples()
  expect apart.not_isolated == []
  expect apart.not_reached.map(omission => omission.label.aim) == [some(:overlap)]
}

test "a oneOf that every integer matches isn't said to be broken by no match" {
  report = Schema(`{"type": "integer", "oneOf": [{"minimum": 0}, {"maximum": 5}]}`).examples()
  expect report.invalid
      .filter(example => example.label.location == "#/oneOf")
      .map(example => "{example}")
    == ["#/oneOf breaks oneOf by matching several branches: 0"]
  expect report.not_reached.map(omission => "{omission.label}: {omission.reason.name}")
    == ["#/oneOf breaks oneOf by matching no branch: impossible"]
}

test "a constraint that applies to one value twice is still one constraint" {
  source =
    `{"allOf": [{"$ref": "#/$defs/a"}, {"$ref": "#/$defs/a"}], "$defs": {"a": {"maximum": 1}}}`
  expect invalid(source) == ["#/$defs/a/maximum 1.1"]
}

test "a base that two branches share is broken in a document that means just one of them" {
  branch = `{"$ref": "#/$defs/base", "required": ["NAME"]}`
  branches = branch.replace("NAME", "cat") + ", " + branch.replace("NAME", "dog")
  source = `{"oneOf": [` + branches + `], "$defs": {"base": {"required": ["id"]}}}`
  expect invalid(source).has(`#/$defs/base/required/0 {"cat":null}`)
}

test "a recursive type is broken in just one place" {
  pair = `{"type": "array", "minItems": 2, "maxItems": 2, "items": {"$ref": "#"}}`
  report = Schema(`{"anyOf": [{"const": 1}, ` + pair + "]}").examples()
  counts = report.invalid.filter(example => example.label.location.ends_with("Items"))
  expect counts.map(example => example.document) == ["[1]", "[1,1,1]"]
  expect report.not_isolated == []
}

test "a constraint is broken deeper down if it can't be at the top" {
  source = `{"$ref": "#/$defs/tree", "maxItems": 1, "$defs": {"tree": {"maxItems": 1, "items": {"$ref": "#/$defs/tree"}}}}`
  example = Schema(source).examples().invalid[0]
  expect "{example} at {example.path}"
    == "#/$defs/tree/maxItems breaks maxItems 1: [[null,null]] at /0"
}

test "an item is broken even if it has to be there, and has no valid value" {
  expect invalid(`{"minItems": 1, "items": false}`) == ["#/minItems []", "#/items [null]"]

  twice = `"anyOf": [{"$ref": "#/$defs/a"}, {"$ref": "#/$defs/a"}]`
  source = `{` + twice + `, "$defs": {"a": {"items": {"multipleOf": 1.5}}}}`
  expect invalid(source).has("#/$defs/a/items/multipleOf [1]")
}

test "a step past the longest number is too large, and isn't an error" {
  expect not_isolated(`{"maximum": ` + "9".repeat(5_000) + "}") == ["#/maximum too_large"]
}

test "a constraint that's both in a branch and under a not is broken, though another branch is met" {
  source = `{"anyOf":[{"$ref":"#/$defs/a"},{"maxLength":5}],"not":{"not":{"$ref":"#/$defs/a"}},"$defs":{"a":{"minLength":1}}}`
  expect invalid(source).has(`#/$defs/a/minLength ""`)
  expect not_isolated(source).filter(each => each.ends_with("impossible"))
    == ["#/anyOf/1/maxLength impossible", "#/anyOf impossible"]
}

test "a constraint is broken where its waiver spoils one of a oneOf's two matches" {
  // An empty string matches the last two branches. With the waiver, it only matches the first.
  unless = `{"not":{"$ref":"#/$defs/a"}}`
  source =
    `{"oneOf":[{"$ref":"#/$defs/a"},` + unless + "," + unless + `],"$defs":{"a":{"minLength":1}}}`
  expect invalid(source).has(`#/$defs/a/minLength ""`)
}

test "a step outside one alternative lands in another if the document is still invalid there" {
  source = `{"anyOf":[{"$ref":"#/$defs/a"},{"minLength":2}],"not":{"not":{"$ref":"#/$defs/a"}},"$defs":{"a":{"minLength":3}}}`
  expect invalid(source).has(`#/$defs/a/minLength "aa"`)
}
