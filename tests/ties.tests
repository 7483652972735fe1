// Which of several strings of one length an example takes.

import boundary { Limits, Schema }
import ./helpers { smallest }

test "where a pattern has a say, dictionary order decides among enum values and branches" {
  expect smallest(`{"enum":["1","B","b","A"],"pattern":"."}`) == `"b"`
  expect smallest(`{"type":"string","anyOf":[{"pattern":"^b"},{"pattern":"^a"}]}`) == `"a"`
  expect smallest(`{"anyOf":[{"const":"c"},{"const":"b"},{"type":"string","pattern":"zz"}]}`)
    == `"b"`
  expect smallest(`{"enum":["b","a"],"not":{"pattern":"z"}}`) == `"a"`
}

test "a string that no pattern has a say in is chosen as it is without any" {
  id = `"id":{"type":"string","pattern":"^x"}`
  record = `{"type":"object","required":["kind","id"],"properties":{"kind":KIND,` + id + "}}"
  expect smallest(record.replace("KIND", `{"enum":["dog","cat"]}`)) == `{"kind":"dog","id":"x"}`

  branches = [`{"const":"dog"}`, `{"const":"cat"}`].map(kind => record.replace("KIND", kind))
  expect smallest(`{"oneOf":[` + branches.join(",") + "]}") == `{"kind":"dog","id":"x"}`
}

test "dictionary order also decides between branches that are further out" {
  source = `{"type":"array","minItems":1,"items":{"type":"string","minLength":1},`
    + `"anyOf":[{"items":{"pattern":"^c"}},{"items":{"pattern":"^b"}},{"items":{"pattern":"^d"}}]}`
  expect smallest(source) == `["b"]`
}

test "a pattern's example takes a longer route for a string that's shorter or comes first" {
  near = each(`"minLength":2`, `"not":{"const":"b"}`)
  source = `{"properties":{"near":{"$ref":"#/$defs/a",`
    + near
    + `},"far":{"items":{"$ref":"#/$defs/a"}}},`
    + `"$defs":{"a":{"pattern":"^a*$"}}}`
  example = try Schema(source)
    .examples().invalid
    .first_where(each => each.label.location == "#/$defs/a/pattern")
  expect example.document == `{"far":["b"]}`
}

test "a hurried search doesn't settle for a later string as a pattern's example" {
  schema = Schema(`{"enum":["x","D","C","B","A"],"pattern":"x"}`)
  var found = Set<Text>()
  for max_steps in 100..600 by 5 {
    report = schema.examples(Limits { max_steps })
    for example in report.invalid {
      if example.label.location == "#/pattern" { found.add(example.document) }
    }
  }

  expect found.keys() == [`"A"`]
}

test "a string that comes first isn't worth a document that's too large" {
  source = `{"properties":{"near":{"$ref":"#/$defs/a","not":{"const":"b"}},`
    + `"far":{"minItems":1e9,"items":{"$ref":"#/$defs/a"}}},"$defs":{"a":{"pattern":"^a*$"}}}`
  examples =
    Schema(source).examples().invalid.filter(each => each.label.location == "#/$defs/a/pattern")
  expect examples.map(each => each.document) == List.filled(2, `{"near":"c"}`)
}
