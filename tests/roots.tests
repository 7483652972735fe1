// Which roots are read, in a text that may hold more than a schema.

import boundary { Schema, SchemaError }

// Returns a small description in one version of OpenAPI.
fn api(version: Str = "3.0.0") -> Text {
  `{"openapi":"VERSION","info":{"title":"Pets","version":"1"},`.replace("VERSION", version)
    + `"paths":{"/pets":{"post":{"requestBody":{"content":{"application/json":`
    + `{"schema":{"$ref":"#/components/schemas/Id"}}}}}}},`
    + `"components":{"schemas":{"Id":{"type":"integer","minimum":1},`
    + `"Small":{"$ref":"#/components/schemas/Id","maximum":3}}}}`
}

test "a constraint beside a $ref is refused in every version of OpenAPI 3.0" {
  version = each("3.0.0", "3.0.1", "3.0.2", "3.0.3", "3.0.4")
  expect Schema(api(version), "#/components/schemas/Small") fails SchemaError {
    location: "#/components/schemas/Small",
    problem: :expected("a lone $ref, since its draft ignores the keywords beside one"),
  }
}

test "a constraint beside a $ref is read in OpenAPI 3.1" {
  report = Schema(api("3.1.0"), "#/components/schemas/Small").examples()
  examples =
    report.invalid.filter(example => example.label.location == "#/components/schemas/Small/maximum")

  expect examples.map(example => example.document) == ["4"]
}
