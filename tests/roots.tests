// Which roots are read, in a text that may hold more than a schema.

import boundary { Schema, SchemaError }
import ./helpers { refusal, smallest }

// Returns a small description in one version of OpenAPI.
fn api(version: Str = "3.0.0") -> Text {
  `{"openapi":"VERSION","info":{"title":"Pets","version":"1"},`.replace("VERSION", version)
    + `"paths":{"/pets":{"post":{"requestBody":{"content":{"application/json":`
    + `{"schema":{"$ref":"#/components/schemas/Id"}}}}}}},`
    + `"components":{"schemas":{"Id":{"type":"integer","minimum":1},`
    + `"Small":{"$ref":"#/components/schemas/Id","maximum":3}}}}`
}

test "a root that stops short of a schema is refused, with its first unknown member" {
  (root, name) = each(
    ("#", "openapi"),
    ("#/components/schemas", "Id"),
    ("#/paths/~1pets/post/requestBody/content/application~1json", "schema"),
  )

  expect Schema(api(), root) fails SchemaError { location: root, problem: :not_a_schema(name) }
}

test "a root that points to a request body's schema is read" {
  expect smallest(api(), "#/paths/~1pets/post/requestBody/content/application~1json/schema") == "1"
}

test "the refusal of a root says what's wrong and how to mend it" {
  expect refusal(`{"title":"Age","tpye":"integer"}`)
    == `# isn't a schema, since it has the unknown member "tpye" and no keyword that restricts `
      + "documents: `root` should point to a schema"
}

test "an unknown name is found in the order of the text, and by its exact spelling" {
  (source, name) = each(
    (`{"title":"a","x-b":1,"z":1,"a":1}`, "z"),
    (`{"Type":"integer"}`, "Type"),
    (`{"X-internal":true}`, "X-internal"),
    (`{"x":1}`, "x"),
    (`{"max-x-length":1}`, "max-x-length"),
    (`{"$reff":"#"}`, "$reff"),
    (`{"":1}`, ""),
  )

  expect Schema(source) fails SchemaError { location: "#", problem: :not_a_schema(name) }
}

test "a root that isn't a schema is refused before anything further in" {
  (source, name) = each(
    (`{"swagger":"2.0","definitions":{"A":{"contains":{}}}}`, "swagger"),
    (`{"$defs":{"A":{"$ref":"#/nowhere"},"B":1},"note":1}`, "note"),
    (`{"nullable":true,"note":1}`, "note"),
    (`{"$schema":"http://json-schema.org/draft-03/schema#","note":1}`, "note"),
  )

  expect Schema(source) fails SchemaError { location: "#", problem: :not_a_schema(name) }
}

test "an unknown name is an annotation further in, or beside a keyword that restricts documents" {
  source = each(
    `{"tpye":"integer","minimum":1}`,
    `{"properties":{"a":{"tpye":"integer"}}}`,
    `{"$defs":{"A":{"tpye":"integer"}}}`,
    `{"$ref":"#/other","other":{"tpye":"integer"}}`,
    `{"tpye":"integer","uniqueItems":false}`,
  )

  expect smallest(source) == "null"
}

test "the top of the text isn't judged when the root is elsewhere" {
  expect smallest(`{"a":{"$ref":"#"}}`, "#/a") == "null"
}

test "a root with no unknown member may allow anything" {
  source = each(
    "true",
    `{}`,
    `{"$defs":{"A":{"type":"string"}}}`,
    `{"description":"Anything","example":5,"x-internal":true}`,
  )

  expect smallest(source) == "null"
}

test "each name that OpenAPI adds is known, and doesn't make its object a schema" {
  name = each("nullable", "discriminator", "example", "externalDocs", "xml")
  expect smallest(`{"NAME":false}`.replace("NAME", name)) == "null"
  expect Schema(`{"NAME":false,"note":1}`.replace("NAME", name)) fails SchemaError {
    location: "#",
    problem: :not_a_schema("note"),
  }
}

test "an unsupported keyword beside an unknown name is refused as unsupported" {
  expect Schema(`{"contains":{},"note":"a"}`) fails SchemaError {
    location: "#/contains",
    problem: :unsupported,
  }
}

test "a constraint beside a $ref is refused in every version of OpenAPI 3.0" {
  version = each("3.0.0", "3.0.1", "3.0.2", "3.0.3", "3.0.4")
  expect Schema(api(version), "#/components/schemas/Small") fails SchemaError {
    location: "#/components/schemas/Small",
    problem: :expected("a lone $ref, since its draft ignores the keywords beside one"),
  }
}

test "a constraint beside a $ref is read in OpenAPI 3.1" {
  report = Schema(api("3.1.0"), "#/components/schemas/Small").examples()
  examples =
    report.invalid.filter(example => example.label.location == "#/components/schemas/Small/maximum")

  expect examples.map(example => example.document) == ["4"]
}

// Returns a description with these members at its top, in which Small has a keyword beside a $ref.
fn with_members(members: Str) -> Text {
  `{`
    + members
    + `,"components":{"schemas":{"Id":{"type":"integer"},`
    + `"Small":{"$ref":"#/components/schemas/Id","maximum":3}}}}`
}

test "OpenAPI 3.0 and Swagger 2.0 outrank a $schema beside them" {
  version = each(`"openapi":"3.0.3"`, `"swagger":"2.0"`)
  source =
    with_members(`"$schema":"https://spec.openapis.org/oas/3.0/schema/2021-09-28",` + version)
  expect Schema(source, "#/components/schemas/Small") fails SchemaError {
    location: "#/components/schemas/Small",
    problem: :expected("a lone $ref, since its draft ignores the keywords beside one"),
  }
}

test "OpenAPI 3.1 doesn't outrank a $schema, and 3.0 doesn't outrank a jsonSchemaDialect" {
  older = with_members(`"openapi":"3.1.0","$schema":"http://json-schema.org/draft-07/schema#"`)
  expect Schema(older, "#/components/schemas/Small") fails SchemaError { .. }

  newer = with_members(
    `"openapi":"3.0.3","jsonSchemaDialect":"https://json-schema.org/draft/2020-12/schema"`
  )
  expect not Schema(newer, "#/components/schemas/Small").accepts("4")
}
