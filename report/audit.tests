import ../schema/reader
import ../search/probe { Aim }

// Audits a document for the keyword at a location.
fn passes(source: Str, location: Str, aim: Aim, document: Str, path: Str = "") -> Bool {
  rules = reader.read(source, "#")
  index = rules.list.find_where(
    rule => rule.location == location and rule.role is :constraint | :applicator
  ) else panic("the schema has that keyword")
  is_true_to(rules, Probe { rule: Id(index), aim }, document, path)
}

test "the audit refuses an example that isn't true to its label" {
  source = `{"maxItems": 2, "items": {"minimum": 1}}`
  rules = reader.read(source, "#")
  expect is_valid(rules, "[1]") and not is_valid(rules, "[0]") and not is_valid(rules, "[1")

  minimum = "#/items/minimum"
  expect passes(source, minimum, :outside, "[1,0]", "/1")
  expect not passes(source, minimum, :outside, "[1,1]", "/1")    // It's valid.
  expect not passes(source, minimum, :outside, "[1,0]", "/0")    // It's broken somewhere else.
  expect not passes(source, minimum, :outside, "[0,0]", "/1")    // It's broken twice.
  expect not passes(source, minimum, :outside, "[1,0,1]", "/1")  // So is another constraint.
  expect not is_unreadably_large("[1")
}

test "the audit tells the ways of breaking a constraint apart" {
  source = `{"oneOf": [{"minimum": 0, "maximum": 9}, {"minimum": 5}]}`
  expect passes(source, "#/oneOf", :outside, "-1") and not passes(source, "#/oneOf", :outside, "5")
  expect passes(source, "#/oneOf", :overlap, "5") and not passes(source, "#/oneOf", :overlap, "-1")

  expect passes(`{"type": "integer"}`, "#/type", :fraction, "0.5")
  expect not passes(`{"type": "integer"}`, "#/type", :fraction, each("null", "1"))
}

test "a waiver that only spoils a second match doesn't isolate a constraint" {
  source = `{"oneOf": [{}, {"not": {"minimum": 1}}]}`
  expect not passes(source, "#/oneOf/1/not/minimum", :outside, "0")
}

test "the audit refuses a valid example that doesn't show its label at its path" {
  source = `{"items": {"enum": [1, "a"], "maximum": 1}}`
  expect passes(source, "#/items/maximum", :at_limit, `["a",1]`, "/1")
  expect not passes(source, "#/items/maximum", :at_limit, `["a",1]`, each("", "/0", "/2", "/01"))
  expect not passes(source, "#/items/maximum", :at_limit, `["b",1]`, "/1")
  expect passes(source, "#/items/enum", :alternative(1), `["a",1]`, "/0")
  expect not passes(source, "#/items/enum", :alternative(each(0, 2)), `["a",1]`, "/0")
  expect passes(source, "#/items", :present, "[1]")
  expect not passes(source, "#/items", :present, each("[]", `{"0":1}`))
}

test "the focus has to be held to the rule on the label" {
  source = `{"properties": {"a": {}}, "additionalProperties": {"maximum": 1}}`
  expect passes(source, "#/additionalProperties/maximum", :at_limit, `{"a":1,"b":1}`, "/b")
  expect not passes(source, "#/additionalProperties/maximum", :at_limit, `{"a":1,"b":1}`, "/a")
  expect not passes(source, "#/additionalProperties", :present, `{"a":1}`)

  branches = `{"anyOf": [{"maximum": 1, "multipleOf": 2}, {}]}`
  expect passes(branches, "#/anyOf/0/maximum", :at_limit, "0")
  expect not passes(branches, "#/anyOf/0/maximum", :at_limit, "1")  // It takes the other branch.
}

test "a subschema that many routes lead to is only searched once for the focus" {
  twice = `"allOf": [{"items": {"$ref": "#"}}, {"items": {"$ref": "#"}}]`
  source = `{` + twice + `, "maximum": 1}`
  path = "/0".repeat(90)
  expect passes(source, "#/maximum", :at_limit, "[".repeat(90) + "1" + "]".repeat(90), path)
  expect not passes(source, "#/maximum", :at_limit, "[".repeat(91) + "]".repeat(91), path)
}

test "the audit tells the ways of breaking a pattern apart" {
  source = `{"pattern": "^abc$"}`
  (document, slip) = each((`"axc"`, Slip.changed), (`"ab"`, Slip.dropped), (`"abcc"`, Slip.doubled))
  for other in Slip.all {
    expect passes(source, "#/pattern", :near_miss(other), document) == (other == slip)
    for wrong in [`"abc"`, `"xxc"`, `"a"`, `"abcd"`, `""`, "5"] {
      expect not passes(source, "#/pattern", :near_miss(other), wrong)
    }
  }

  expect passes(source, "#/pattern", :shortest, `"abc"`)
  expect not passes(source, "#/pattern", :shortest, "5")
}
