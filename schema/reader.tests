test "a subschema has the format that it names, if that has a sample" {
  rules = read(`{"format": "uri", "items": {"format": "date-time"}, "not": {"format": "uri"}}`, "#")
  expect rules.list.filter_map(rule => "{rule.location} {(try rule.format).word}")
    == ["# uri", "#/items date-time", "#/not uri"]
  expect rules.formats == [:uri, :date_time]
}

test "a format that has no sample, or isn't a string, is ignored" {
  format = each(`"password"`, `"Date"`, `"date_time"`, `""`, "5", "null", `["date"]`)
  expect read(`{"format": ` + format + "}", "#").formats == []
}

test "a member that's called format isn't one" {
  source = each(`{"const": {"format": "date"}}`, `{"properties": {"format": {"const": "date"}}}`)
  expect read(source, "#").formats == []
}

test "a format isn't a constraint, so an older dialect allows it beside a $ref" {
  dialect = each(`"$schema": "http://json-schema.org/draft-07/schema#"`, `"openapi": "3.0.3"`)
  source = `{` + dialect + `, "a": {"$ref": "#/b", "format": "date"}, "b": {"type": "string"}}`
  expect read(source, "#/a").formats == [:date]
}
