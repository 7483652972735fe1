// Strings that have a format.

import boundary { Limits, Schema }
import ./helpers { examples, report_on }

// Returns what a string with these keywords is in an example that's about something else.
fn bystander(keywords: Str) -> Text {
  report = report_on(`{"prefixItems":[{"type":"string",` + keywords + "}]}")
  report.valid[0].document.trim_prefix("[").trim_suffix("]")
}

test "each format has its sample, and any other string is still accepted" {
  (format, sample) = each(
    ("date-time", "2000-01-01T00:00:00Z"),
    ("date", "2000-01-01"),
    ("time", "00:00:00Z"),
    ("email", "a@example.com"),
    ("hostname", "example.com"),
    ("uri", "https://example.com/"),
    ("uuid", "00000000-0000-4000-8000-000000000000"),
    ("ipv4", "192.0.2.1"),
  )

  source = `{"type":"object","properties":{"at":{"type":"string","format":"` + format + `"}}}`
  expect report_on(source).smallest == `{}`
  expect examples(source) == [
    `has property "at": {"at":"` + sample + `"}`,
    `breaks type "object": null`,
    `breaks type "string": {"at":null}`,
  ]
  expect Schema(source).accepts(`{"at":"soon"}`)
}

test "a string has its sample whatever the label is about, but not in the smallest document" {
  source = `{"type":"object","required":["id","n"],"properties":{"id":{"type":"string","format":"uuid"},"n":{"type":"integer","maximum":9}}}`
  id = `"id":"00000000-0000-4000-8000-000000000000"`
  expect report_on(source).smallest == `{"id":"","n":0}`
  found = examples(source)
  expect found.has(`is nearest to maximum 9: {` + id + `,"n":9}`)
  expect found.has(`breaks maximum 9: {` + id + `,"n":10}`)
  expect found.has(`breaks required "n": {` + id + "}")
  expect found.has(`breaks required "id": {"n":0}`)
}

const days = `{"type":"array","minItems":2,"items":{"$ref":"#/$defs/day"},"$defs":{"day":{"type":"string","format":"date"}}}`

test "each item has its sample, through a $ref" {
  found = examples(days)
  expect found.has(`is nearest to minItems 2: ["2000-01-01","2000-01-01"]`)
  expect found.has(`breaks minItems 2: ["2000-01-01"]`)
  expect found.has(`breaks type "string": [null,"2000-01-01"]`)
}

test "5,000 items have 5,000 samples" {
  report = report_on(days.replace(`"minItems":2`, `"minItems":5000`))
  expect report.valid[0].label.location == "#/minItems"
  expect report.valid[0].document == "[" + List.filled(5000, `"2000-01-01"`).join(",") + "]"
}

test "a string has the format of the branch that's taken, with the broken constraint waived" {
  found = examples(
    `{"type":"object","required":["kind","to"],"oneOf":[{"properties":{"kind":{"const":"mail"},"to":{"type":"string","format":"email"}}},{"properties":{"kind":{"const":"web"},"to":{"type":"string","format":"uri"}}}]}`
  )
  expect found.has(`takes branch 0 of oneOf: {"kind":"mail","to":"a@example.com"}`)
  expect found.has(`takes branch 1 of oneOf: {"kind":"web","to":"https://example.com/"}`)
  expect found.has(`breaks const "web": {"kind":null,"to":"https://example.com/"}`)
}

test "a value that isn't a string gets no sample" {
  source = `{"type":["string","null"],"format":"ipv4"}`
  expect report_on(source).smallest == "null"
  expect examples(source) == [
    `takes type "string": "192.0.2.1"`,
    `takes type "null": null`,
    `breaks type ["string","null"]: false`,
  ]
}

test "of several formats, the earliest in the table that fits is taken" {
  source = `{"type":"object","properties":{"x":{"type":"string","allOf":[{"format":"uri"},{"format":"hostname"}]}}}`
  expect examples(source)[0] == `has property "x": {"x":"example.com"}`
  expect bystander(`"format":"date-time","allOf":[{"format":"date"}],"maxLength":12`)
    == `"2000-01-01"`
  expect bystander(`"anyOf":[{"format":"email"},{"format":"date"}]`) == `"2000-01-01"`
}

test "a format with no sample is ignored, and a format doesn't make a value a string" {
  report = report_on(
    `{"type":"object","properties":{"a":{"type":"string","format":"password"},"b":{"type":"string","format":5},"c":{"type":"integer","format":"date"},"d":{"format":"date"},"e":{"type":"string","format":"Date"}}}`
  )
  expect report.valid.map(each => each.document)
    == [`{"a":""}`, `{"b":""}`, `{"c":0}`, `{"d":null}`, `{"e":""}`]
}

test "a format under a not, or in a branch that isn't taken, doesn't count" {
  expect bystander(`"not":{"format":"date","const":"b"}`) == `""`
  expect bystander(`"not":{"not":{"format":"date"}}`) == `""`
  expect bystander(`"anyOf":[{},{"format":"date","minLength":1}]`) == `""`
}

test "a sample that the schema doesn't allow isn't used" {
  expect bystander(`"format":"date","maxLength":9`) == `""`
  expect bystander(`"format":"date","minLength":11`) == `"aaaaaaaaaaa"`
  expect bystander(`"format":"date","pattern":"^x"`) == `"x"`
  expect bystander(`"format":"date","enum":["a","b"]`) == `"a"`
  expect bystander(`"format":"date","not":{"const":"2000-01-01"}`) == `""`
  expect bystander(`"oneOf":[{"format":"date"},{"minLength":1}]`) == `""`
}

test "a string that's about a length only has its sample if that's just as long" {
  expect examples(`{"type":"string","format":"date","minLength":1,"maxLength":10}`) == [
    `is nearest to minLength 1: "a"`,
    `is nearest to maxLength 10: "2000-01-01"`,
    `breaks type "string": null`,
    `breaks minLength 1: ""`,
    `breaks maxLength 10: "aaaaaaaaaaa"`,
  ]
  expect examples(`{"format":"date","maxLength":9}`)[1] == `breaks maxLength 9: "2000-01-01"`
  expect examples(`{"format":"date","maxLength":2}`)[1] == `breaks maxLength 2: "aaa"`
  expect examples(`{"format":"date","minLength":12}`)[1] == `breaks minLength 12: "aaaaaaaaaaa"`
}

test "an example for an enum value keeps it, and one that breaks the enum has the sample" {
  expect examples(`{"type":"string","format":"date","enum":["a","2000-01-01"]}`)
    == [`takes enum "a": "a"`, `takes enum "2000-01-01": "2000-01-01"`, `breaks enum: ""`]
  expect examples(`{"type":"string","format":"date","const":"a"}`)
    == [`breaks const "a": "2000-01-01"`]
}

test "a pattern's example has the sample where its label stays true" {
  (pattern, documents) = each(
    // The shortest and longest match, and then the four ways of breaking it.
    (`^[0-9-]{10}$`, `"2000-01-01" "2000-01-01" "" "a000000000" "000000000" "00000000000"`),
    (`^[0-9-]{1,11}$`, `"0" "00000000000" "" "a" "" "000000000000"`),
    (
      `^[0-9-]{11}$`,
      `"00000000000" "00000000000" "2000-01-01" "a0000000000" "2000-01-01" "000000000000"`,
    ),
    (`^a$`, `"a" "a" "2000-01-01" "b" "" "aa"`),
  )

  report = report_on(`{"format":"date","pattern":"` + pattern + `"}`)
  expect (report.valid + report.invalid).map(each => each.document).join(" ") == documents
}

test "one string that can't have its sample doesn't stop the others" {
  source = `{"minItems":3,"prefixItems":[{},{"maxLength":3}],"allOf":[{"items":{"type":"string","format":"date"}}]}`
  expect examples(source)[0] == `is nearest to minItems 3: ["2000-01-01","","2000-01-01"]`
}

test "samples that each fit, but not together, go to the first strings" {
  source = `{"type":"array","minItems":3,"items":{"type":"string","format":"date"},"not":{"items":{"minLength":1}}}`
  expect examples(source)[0] == `is nearest to minItems 3: ["2000-01-01","2000-01-01",""]`
}

test "samples stop at max_size, and never cost an example" {
  (max_size, nearest) = each(
    (12, `["",""]`),
    (13, `["2000-01-01",""]`),
    (22, `["2000-01-01",""]`),
    (23, `["2000-01-01","2000-01-01"]`),
  )

  report = Schema(days).examples(Limits { max_size })
  expect report.valid[0].document == nearest
  expect report.not_reached == [] and report.not_isolated == []
}

test "a sample may move the document to another branch, whose formats then count" {
  branches = `[{"prefixItems":[{"maxLength":0},{"format":"email"}]},{"prefixItems":[{"minLength":1},{"format":"uri"}]}]`
  found = examples(
    `{"type":"array","minItems":2,"items":{"type":"string"},"allOf":[{"prefixItems":[{"format":"date"}]}],"oneOf":`
      + branches
      + "}"
  )
  expect found[0] == `is nearest to minItems 2: ["2000-01-01","https://example.com/"]`
  expect found.has(`takes branch 0 of oneOf: ["","a@example.com"]`)
}

test "samples that each lead to the other's branch don't go on forever" {
  expect bystander(`"oneOf":[{"maxLength":10,"format":"email"},{"minLength":11,"format":"date"}]`)
    == `"2000-01-01"`
}

test "an example that matches several branches of a oneOf has the formats of each" {
  source = `{"type":"object","oneOf":[{"required":["a"],"properties":{"a":{"type":"string","format":"date"}}},{"required":["b"],"properties":{"b":{"type":"string","format":"ipv4"}}}]}`
  expect examples(source)
    .has(`breaks oneOf by matching several branches: {"a":"2000-01-01","b":"192.0.2.1"}`)
}

fn branches_taken(first: Str, second: Str) -> List<Text> {
  report_on(`{"anyOf":[` + first + "," + second + "]}").valid
    .filter(each => each.label.location == "#/anyOf")
    .map(each => each.document)
}

test "a branch's example has that branch's format, if its sample fits" {
  date = `{"type":"string","format":"date"}`
  expect branches_taken(date, `{"type":"string","format":"date-time"}`)
    == [`"2000-01-01"`, `"2000-01-01T00:00:00Z"`]
  expect branches_taken(date, `{"type":"string","format":"email"}`)
    == [`"2000-01-01"`, `"a@example.com"`]
  expect branches_taken(date, `{"type":"string","format":"email","maxLength":12}`)
    == [`"2000-01-01"`, `"2000-01-01"`]
}

test "the strings inside a branch's example have that branch's formats" {
  record = `{"type":"object","required":["at"],"properties":{"at":{"type":"string","format":"F"}}}`
  (first, second) = (record.replace("F", "ipv4"), record.replace("F", "hostname"))
  expect branches_taken(first, second) == [`{"at":"192.0.2.1"}`, `{"at":"example.com"}`]
  expect report_on(`{"anyOf":[` + first + "," + second + "]}").smallest == `{"at":""}`
}

test "another branch's format isn't put last if the string also has it from outside the anyOf" {
  source = `{"type":"string","anyOf":[{"format":"email"},{"$ref":"#/$defs/day"}],"allOf":[{"$ref":"#/$defs/day"}],"$defs":{"day":{"format":"date"}}}`
  expect examples(source)[0] == `takes branch 0 of anyOf: "2000-01-01"`
}

test "each string that an anyOf applies to prefers the branch, in that branch's example alone" {
  found = examples(
    `{"minItems":2,"items":{"type":"string","anyOf":[{"format":"ipv4"},{"format":"date"}]}}`
  )
  expect found.has(`takes branch 0 of anyOf: ["192.0.2.1","192.0.2.1"]`)
  expect found.has(`is nearest to minItems 2: ["2000-01-01","2000-01-01"]`)
}

test "only an anyOf puts its other branches' formats last, and a oneOf doesn't" {
  (keyword, sample) = each(("oneOf", "2000-01-01"), ("anyOf", "192.0.2.1"))
  source = `{"type":"object","required":["a","b"],"properties":{"a":{"$ref":"#/$defs/u"},"b":{"$ref":"#/$defs/u","type":"string","format":"ipv4"}},"$defs":{"u":{"UNION":[{"type":"null"},{"type":"string","format":"date"}]}}}`
  expect examples(source.replace("UNION", keyword))
    .has("takes branch 0 of {keyword}: " + `{"a":null,"b":"` + sample + `"}`)
}

test "a oneOf whose branches differ only in format has no finite example" {
  schema =
    Schema(`{"oneOf":[{"type":"string","format":"date"},{"type":"string","format":"date-time"}]}`)
  _ = schema.examples() catch e {
    expect "{e}" == "no finite example exists for #"
    return
  }

  expect false
}
