// What a schema accepts, and which schemas are refused.

import boundary { Schema, SchemaError }
import json
import ./helpers { invalid, refusal }

fn divides(source: Str, valid: [Str], invalid: [Str]) -> Bool {
  schema = Schema(source)
  valid.all(document => schema.accepts(document))
    and not invalid.any(document => schema.accepts(document))
}

test "types, constants and enumerations compare by value" {
  expect divides(`{"type": ["integer", "null"]}`, ["1.0", "null"], ["1.5", `"1"`, "false"])
  expect divides(`{"enum": [1, "a", []]}`, ["1.0", `"a"`, "[]"], ["true", "[1]", `{}`])
  expect divides(
    `{"const": {"a": [0], "b": null}}`,
    [`{"b": null, "a": [0.0]}`],
    [`{"a": [0]}`, `{"a": [false], "b": null}`, `{"a": [0], "b": null, "c": 1}`],
  )
  expect divides("true", ["null"], []) and divides("false", [], ["null"])
}

test "a limit only applies to its own kind of value" {
  expect divides(`{"minimum": 1, "exclusiveMaximum": 2}`, ["1", "1.9", `""`], ["0.9", "2"])
  expect divides(`{"multipleOf": 0.1}`, ["0.3", "null"], ["0.35"])
  expect divides(`{"minLength": 1, "maxLength": 1}`, [`"😀"`, "[]"], [`""`, `"ab"`])
  expect divides(`{"maxItems": 0, "minProperties": 1}`, ["[]", `{"a": 1}`], ["[1]", `{}`])
}

test "each member and item is checked by the schema that selects it" {
  expect divides(
    `{"additionalProperties": false, "properties": {"a": {"const": 1}}, "required": ["a"]}`,
    [`{"a": 1}`, "[2]"],
    [`{}`, `{"a": 2}`, `{"a": 1, "b": 1}`],
  )
  expect divides(
    `{"items": {"const": 2}, "prefixItems": [{"const": 1}]}`,
    ["[]", "[1, 2, 2]", `{"0": 5}`],
    ["[2]", "[1, 1]"],
  )
  expect divides(`{"prefixItems": [{}, {}, {}], "items": false}`, ["[1, 2, 3]"], ["[1, 2, 3, 4]"])
}

test "annotations are ignored" {
  expect divides(
    `{"title": "a", "format": "email", "x-pattern": 1, "uniqueItems": false}`,
    [`""`],
    [],
  )
}

test "a keyword that would make the labels wrong is refused" {
  expect Schema(`{"properties": {"a/b": {"contains": {}}}}`) fails SchemaError {
    location: "#/properties/a~1b/contains",
    problem: :unsupported,
  }

  expect refusal(`{"uniqueItems": true}`) == "#/uniqueItems isn't supported"
  expect refusal(`{"nullable": true}`) == "#/nullable isn't supported"
}

test "each of the standard's other keywords that restrict documents is refused" {
  keyword = each(
    "patternProperties",
    "propertyNames",
    "contains",
    "if",
    "dependentRequired",
    "dependentSchemas",
    "unevaluatedItems",
    "unevaluatedProperties",
    "$dynamicRef",
    "dependencies",
    "additionalItems",
    "$recursiveRef",
  )

  expect refusal(`{"KEYWORD": {}}`.replace("KEYWORD", keyword)) == "#/{keyword} isn't supported"
}

test "a malformed schema is refused, with the place" {
  expect Schema("[") fails SchemaError { problem: :not_json(_), .. }
  expect refusal("1") == "# should be a schema"
  expect refusal(`{"items": [{}]}`) == "#/items should be a schema"
  expect refusal(`{"type": ["null", "text"]}`) == "#/type/1 should be the name of a type"
  expect refusal(`{"minLength": -1}`) == "#/minLength should be a whole number, 0 or more"
  expect refusal(`{"maxItems": 1.5}`) == "#/maxItems should be a whole number, 0 or more"
  expect refusal(`{"exclusiveMinimum": true}`) == "#/exclusiveMinimum should be a number"
  expect refusal(`{"multipleOf": 0}`) == "#/multipleOf should be more than 0"
  expect refusal(`{"required": true}`) == "#/required should be an array"
  expect refusal(`{"required": [1]}`) == "#/required/0 should be a name"
  expect refusal(`{"properties": []}`) == "#/properties should be an object"
}

test "alternatives count the branches that match" {
  branches = `[{"type": "integer"}, {"type": "number", "minimum": 5}]`
  expect divides(`{"anyOf": ` + branches + `}`, ["1", "5", "5.5"], ["0.5"])
  expect divides(`{"oneOf": ` + branches + `}`, ["1", "5.5"], ["0.5", "5"])
  expect divides(`{"allOf": ` + branches + `}`, ["5"], ["1", "5.5"])
  expect divides(`{"not": {"type": "integer"}}`, ["0.5", "null"], ["1"])
}

test "references may be recursive, escaped or beside other keywords" {
  expect divides(`{"type": "array", "items": {"$ref": "#"}}`, ["[[], [[]]]"], ["[[1]]"])
  expect divides(
    `{"$ref": "#/$defs/a~1b%20c", "maximum": 2, "$defs": {"a/b c": {"minimum": 1}}}`,
    ["1"],
    ["0", "3"],
  )
  expect divides(
    `{"prefixItems": [{"const": 1}, {"$ref": "#/prefixItems/0"}]}`,
    ["[1, 1]"],
    ["[1, 2]"],
  )
}

test "a root reads just the part of a text that it needs" {
  source = `{"schemas": {"A": {"$ref": "#/schemas/B"}, "B": {"const": 1}, "C": {"contains": {}}}}`
  schema = Schema(source, "#/schemas/A")
  expect schema.accepts("1") and not schema.accepts("2")
  expect Schema(source, "#/schemas/D") fails SchemaError {
    location: "#/schemas/D",
    problem: :unknown_reference,
  }
}

test "a reference to nothing in this text is refused" {
  reference = each("#/$defs/a", "other.json#", "#anchor", "#/allOf/00", "#/allOf/1", "#/%")
  expect refusal(`{"allOf": [{}], "$ref": "` + reference + `"}`)
    == "#/$ref doesn't point to anything in this schema"
}

test "a reference that would be misread is refused" {
  expect refusal(`{"items": {"$id": "urn:a", "items": {"$ref": "#"}}}`)
    == "#/items/items/$ref isn't supported"
  expect refusal(`{"$id": "urn:a", "items": {"$id": "#/items", "$ref": "#"}}`) == "accepted"

  draft = `{"$schema": "http://json-schema.org/draft-07/schema#", "items": {"$ref": "#", `
  expect refusal(draft + `"title": "a"}}`) == "accepted"
  expect refusal(draft + `"maxItems": 1}}`).starts_with("#/items should be a lone $ref")
}

test "a schema that only refers to itself has no meaning" {
  source = each(`{"$ref": "#"}`, `{"anyOf": [{}, {"$ref": "#"}]}`, `{"not": {"$ref": "#"}}`)
  expect Schema(source) fails SchemaError { problem: :circular, .. }
}

// Returns a schema of nested arrays that applies a chain of `length` schemas to each level.
fn chain(length: Int) -> Text {
  var links = List<Text>()
  for link in 1..length - 1 {
    links.push(
      `"THIS": {"$ref": "#/$defs/NEXT"}`.replace("THIS", "{link}").replace("NEXT", "{link + 1}")
    )
  }

  links.push(`"` + "{length - 1}" + `": {"type": "array", "items": {"$ref": "#/$defs/1"}}`)
  `{"$ref": "#/$defs/1", "$defs": {` + links.join(", ") + "}}"
}

test "the longest chain checks the deepest document, and a longer one is refused" {
  expect Schema(chain(100)).accepts("[".repeat(100) + "]".repeat(100))
  expect Schema(chain(101)) fails SchemaError { problem: :too_deep, .. }
}

test "a subschema that many routes lead to is only checked once" {
  twice = `{"allOf": [{"items": {"$ref": "#"}}, {"items": {"$ref": "#"}}], "type": "array"}`
  expect divides(twice, ["[".repeat(90) + "]".repeat(90)], ["[".repeat(90) + "1" + "]".repeat(90)])
}

test "a schema in an older dialect is read where it means the same" {
  source = each(
    `{"$schema": "http://json-schema.org/draft-04/schema#", "id": "urn:a", "items": {"$ref": "#"}}`,
    `{"$schema": "http://json-schema.org/draft-06/schema#", "items": {"id": "a", "$ref": "#"}, "const": 1}`,
    `{"$schema": "https://json-schema.org/draft/2019-09/schema", "items": {"$ref": "#", "maxItems": 1}}`,
    `{"openapi": "3.0.3", "items": {"$ref": "#", "description": "a"}, "exclusiveMinimum": 0}`,
    `{"openapi": "3.1.0", "items": {"$ref": "#", "maxItems": 1}}`,
    `{"openapi": "3.0.3", "items": {"$schema": "https://json-schema.org/draft/2020-12/schema", "$ref": "#", "maxItems": 1}}`,
  )

  expect refusal(source) == "accepted"
}

test "a schema in an older dialect is refused where it would be misread" {
  (source, root) = each(
    (
      `{"a": {"$schema": "http://json-schema.org/draft-07/schema#", "$ref": "#/b", "maximum": 3}, "b": {}}`,
      "#/a",
    ),
    (`{"openapi": "3.0.3", "a": {"$ref": "#/b", "maximum": 3}, "b": {}}`, "#/a"),
    (`{"swagger": "2.0", "a": {"$ref": "#/b", "maximum": 3}, "b": {}}`, "#/a"),
    (`{"jsonSchemaDialect": "http://json-schema.org/draft-04/schema#", "a": {"const": 3}}`, "#/a"),
    (
      `{"$schema": "http://json-schema.org/draft-07/schema#", "prefixItems": [{"const": 0}], "items": {"const": 1}}`,
      "#",
    ),
    (`{"$schema": "http://json-schema.org/draft-04/schema#", "const": 3}`, "#"),
    (
      `{"$schema": "http://json-schema.org/draft-04/schema#", "items": {"id": "urn:a", "items": {"$ref": "#"}}}`,
      "#",
    ),
    (`{"$schema": "http://json-schema.org/draft-03/schema#", "minimum": 1, "divisibleBy": 5}`, "#"),
  )

  expect Schema(source, root) fails SchemaError { .. }
}

test "a nullable that's false and any x-nullable are read, and don't allow null" {
  source = each(
    `{"openapi":"3.0.3","A":{"type":"string","nullable":false}}`,
    `{"swagger":"2.0","A":{"type":"string","x-nullable":true}}`,
  )

  expect invalid(source, "#/A") == ["#/A/type null"]
}

test "in draft 4, 1.0 is accepted as an integer" {
  source = `{"$schema":"http://json-schema.org/draft-04/schema#","type":"integer"}`
  expect divides(source, ["1.0"], ["1.5"])
}

test "a swagger that's a number names no dialect" {
  source = `{"swagger":2.0,"A":{"$ref":"#/B","maxLength":1},"B":{"type":"string"}}`
  expect invalid(source, "#/A").has(`#/A/maxLength "aa"`)
  expect Schema(source.replace("2.0", `"2.0"`), "#/A") fails SchemaError { location: "#/A", .. }
}

test "a location isn't percent-encoded, though a root is decoded" {
  source = `{"properties":{"100%":{"type":"integer","maximum":5}}}`
  example = try Schema(source).examples().invalid.last()
  expect (example.label.location, example.document, example.path)
    == ("#/properties/100%/maximum", `{"100%":6}`, "/100%")
  expect invalid(source, "#/properties/100%25").has("#/properties/100%/maximum 6")
  expect Schema(source, "#/properties/100%") fails SchemaError { problem: :unknown_reference, .. }
}

test "accepts fails on a text that isn't JSON, or that names a member twice" {
  expect Schema(`{}`).accepts(each("[1,", `{"a":1,"a":2}`)) fails json.Error { .. }
}
