import ../schema/reader
import ./table { Limits }

// Returns what the search alone finds for the root, with no report around it.
fn search_for(source: Str, limits: Limits = Limits {}) -> Text {
  rules = reader.read(source, "#")
  var table = Table(limits)
  found = find_smallest(rules, edit table, rules.root()) else return "none"
  found.draft?.value.json() else "too large"
}

test "the smallest scalar is nearest to zero, or shortest" {
  expect search_for(`{}`) == "null"
  expect search_for(`{"type": "integer", "exclusiveMinimum": 7, "multipleOf": 2.5}`) == "10"
  expect search_for(`{"type": "number", "maximum": -0.5}`) == "-1"
  expect search_for(`{"type": "string", "minLength": 3}`) == `"aaa"`
  expect search_for(`{"enum": ["abc", "ab", "a"], "minLength": 2}`) == `"ab"`
  expect search_for(`{"type": ["string", "boolean"], "minLength": 1}`) == "false"
}

test "size counts characters and not bytes, and an empty array is smaller than one character" {
  expect search_for(`{"enum": ["aaa", "éé"]}`) == `"éé"`
  expect search_for(`{"not": {"type": ["null", "boolean", "number"]}, "minLength": 1}`) == "[]"
}

test "a contradiction has no value" {
  expect search_for("false") == "none"
  expect search_for(`{"type": "integer", "minimum": 0.1, "maximum": 0.9}`) == "none"
  expect search_for(`{"const": "a", "enum": ["b"]}`) == "none"
  expect search_for(`{"type": "integer", "not": {"multipleOf": 0.5}}`) == "none"
}

test "one branch of a oneOf is met, and the others aren't" {
  expect search_for(`{"oneOf": [{"type": "integer"}, {"type": "number"}]}`) == "0.1"
  expect search_for(`{"oneOf": [{"type": "string"}, {"type": "string", "maxLength": 1}]}`) == `"aa"`
  expect search_for(`{"oneOf": [{"type": "null"}, {"type": "null"}]}`) == "none"
  expect search_for(`{"type": "integer", "not": {"oneOf": [{"minimum": 3}, {"maximum": 4}]}}`)
    == "3"
  expect search_for(`{"type": "string", "not": {"enum": ["", "a"]}}`) == `"b"`
}

test "a value past the size limit is only known to exist" {
  expect search_for(`{"type": "string", "minLength": 3}`, Limits { max_size: 4 }) == `"aaa"`
  expect search_for(`{"type": "string", "minLength": 4}`, Limits { max_size: 4 }) == "too large"
  expect search_for(
    `{"type": "string", "minLength": 1e30, "anyOf": [{"maxLength": 1}, {"const": 1}]}`
  ) == "none"
}

test "the search gives up when it has used its steps" {
  expect search_for(`{"enum": [1, 2, 3], "minimum": 3}`, Limits { max_steps: 10 }) fails GaveUp {}
}

test "an object has its required members, and then its smallest" {
  properties =
    `"type": "object", "properties": {"a": {"const": "long"}, "b": {"const": 1}, "c": false}`
  expect search_for(`{` + properties + `, "required": ["z", "a"]}`) == `{"a":"long","z":null}`
  expect search_for(`{` + properties + `, "minProperties": 3}`)
    == `{"b":1,"extra":null,"extra2":null}`

  closed = properties + `, "additionalProperties": false`
  expect search_for(`{` + closed + `, "minProperties": 2}`) == `{"b":1,"a":"long"}`
  expect search_for(`{` + closed + `, "minProperties": 3}`) == "none"
  expect search_for(`{"type": "object", "properties": {"extra": false}, "minProperties": 1}`)
    == `{"extra2":null}`
}

test "an array has its first items, and then as many others as it needs" {
  expect search_for(
    `{"type": "array", "prefixItems": [{"const": 1}], "items": {"const": 2}, "minItems": 3}`
  ) == "[1,2,2]"
  expect search_for(`{"type": "array", "prefixItems": [{}, false, {}], "minItems": 2}`) == "none"
  expect search_for(`{"const": {"a": [1, {"b": null}]}}`) == `{"a":[1,{"b":null}]}`
}

test "a demand on some later item is met after the first items" {
  expect search_for(`{"not": {"prefixItems": [{}], "items": {"type": "null"}}}`) == "[null,false]"
}

test "one part can serve two demands on some part" {
  some_string = `{"not": {"items": {"not": {"type": "string"}}}}`
  some_long = `{"not": {"items": {"maxLength": 1}}}`
  expect search_for(`{"allOf": [` + some_string + ", " + some_long + "]}") == `["aa"]`
  expect search_for(`{"allOf": [` + some_long + `, {"not": {"items": {"type": "string"}}}]}`)
    == `["aa",null]`
  expect search_for(`{"not": {"additionalProperties": {"type": "null"}}, "required": ["a"]}`)
    == `{"a":false}`
}

test "a recursive type takes a branch that ends" {
  pair = `{"type": "array", "minItems": 2, "items": {"$ref": "#"}}`
  expect search_for(`{"oneOf": [` + pair + `, {"type": "string", "minLength": 9}]}`)
    == `"aaaaaaaaa"`
  expect search_for(`{"type": "object", "properties": {"next": {"$ref": "#"}}}`) == `{}`
  expect search_for(pair) == "none"
}

test "types that need each other end wherever one of them can" {
  needs =
    `{"type": "object", "required": ["next"], "properties": {"next": {"$ref": "#/$defs/NAME"}}}`
  a = `{"anyOf": [` + needs.replace("NAME", "b") + `, {"const": "long"}]}`
  source = `{"type": "array", "minItems": 2, "prefixItems": [{"$ref": "#/$defs/a"}, {"$ref": "#/$defs/b"}], "$defs": {"a": `
  expect search_for(source + a + `, "b": ` + needs.replace("NAME", "a") + "}}")
    == `["long",{"next":"long"}]`
}

test "a value that multiplies or nests past the limits isn't built" {
  many = `{"type": "array", "minItems": 1000, "items": ITEM}`
  expect search_for(many.replace("ITEM", many.replace("ITEM", many.replace("ITEM", "true"))))
    == "too large"

  var links = List<Text>()
  for link in 0..101 {
    links.push(
      `"THIS": {"type": "array", "minItems": 1, "items": {"$ref": "#/$defs/NEXT"}}`
        .replace("THIS", "{link}")
        .replace("NEXT", "{link + 1}")
    )
  }

  definitions = `"$defs": {"101": true, ` + links.join(", ") + "}}"
  expect search_for(`{"$ref": "#/$defs/1", ` + definitions)
    == "[".repeat(100) + "null" + "]".repeat(100)
  expect search_for(`{"$ref": "#/$defs/0", ` + definitions) == "too large"
}
