// One-way properties, which are `readOnly` or `writeOnly`. OpenAPI 3.0 only requires one in a
// response, or in a request.

import ./helpers { error_in, examples, refusal }

const schemas = "#/components/schemas"

fn description(members: Str) -> Text {
  `{"openapi":"3.0.3","components":{"schemas":{` + members + "}}}"
}

// Returns where one of a description's schemas is refused, and the keywords that the message names.
fn refused_at(source: Str, name: Str) -> Text {
  error = error_in(source, "{schemas}/{name}") else return "read"
  keywords: List<Text> = ["readOnly", "writeOnly"]
  named = keywords.filter(keyword => "{error}".contains(keyword)).join(" ")
  "{error.location.trim_prefix(schemas)} {named}"
}

const user = `"User":{"type":"object","required":["id","password"],"properties":{"id":{"type":"string","readOnly":true},"password":{"type":"string","writeOnly":true}}}`

test "a required property that's readOnly or writeOnly is refused" {
  source = description(user)
  expect refused_at(source, "User") == "/User/required/0 readOnly"
  expect refused_at(source.replace(`"readOnly":true`, `"readOnly":false`), "User")
    == "/User/required/1 writeOnly"
}

test "outside OpenAPI 3.0, readOnly and writeOnly are annotations" {
  dialect = each(`"openapi":"3.1.0"`, `"swagger":"2.0"`, `"title":"a"`)
  source = description(user).replace(`"openapi":"3.0.3"`, dialect)
  expect examples(source, "{schemas}/User").has(`breaks required "id": {"password":""}`)
}

test "required and a one-way property are joined through $ref and allOf, if they're about one object" {
  source = description(
    `"Id":{"type":"string","readOnly":true},"Base":{"type":"object","properties":{"id":{"$ref":"#/components/schemas/Id"}}},"User":{"allOf":[{"$ref":"#/components/schemas/Base"},{"required":["id"]}]},"Order":{"type":"object","required":["id"],"properties":{"id":{"type":"integer"},"buyer":{"$ref":"#/components/schemas/Base"}}}`
  )
  expect refused_at(source, "User") == "/User/allOf/1/required/0 readOnly"
  expect examples(source, "{schemas}/Base").has(`has property "id": {"id":""}`)
  expect examples(source, "{schemas}/Order").has(`breaks required "id": {}`)
}

test "the refusal of a one-way property says which keyword to edit" {
  expect refusal(description(user), "{schemas}/User")
    == "{schemas}/User/required/0 should be the name of a property that's always required, but "
      + "with {schemas}/User/properties/id/readOnly, OpenAPI 3.0 only requires this one in a "
      + "response"
}

// In these, NEEDS requires an id, HAS has one that's readOnly, and EITHER is a union of the two.
fn refused_entry(schema: Str) -> Text {
  source = description(`"A":` + schema + `,"Either":{"oneOf":[NEEDS,HAS]},"Any":{}`)
    .replace("EITHER", `{"$ref":"#/components/schemas/Either"}`)
    .replace("NEEDS", `{"required":["id"]}`)
    .replace("HAS", `{"properties":{"id":{"readOnly":true}}}`)
  refused_at(source, "A").trim_suffix("/required/0 readOnly")
}

test refused_entry {
  `{"required":["id"],"oneOf":[{},HAS]}`                         => "/A"
  `{"allOf":[{"anyOf":[{},NEEDS]},{"oneOf":[{},HAS]}]}`          => "/A/allOf/0/anyOf/1"
  `{"allOf":[{"items":NEEDS},{"items":HAS}]}`                    => "/A/allOf/0/items"
  `{"properties":{"a":NEEDS},"allOf":[{"additionalProperties":HAS}]}` => "/A/properties/a"
  `{"required":["id"],"properties":{"id":{"$ref":"#/components/schemas/Any","readOnly":true}}}` => "/A"
  `{"not":{"allOf":[NEEDS,HAS]}}`                                => "/A/not/allOf/0"
  `{"allOf":[HAS],"not":{"not":NEEDS}}`                          => "/A/not/not"
  `{"allOf":[HAS],"not":NEEDS}`                                  => "read"
  `{"allOf":[NEEDS],"not":HAS}`                                  => "read"
  `{"anyOf":[NEEDS,HAS]}`                                        => "read"
  `{"allOf":[EITHER,{"allOf":[EITHER]}]}`                        => "read"
  `{"properties":{"a":NEEDS},"additionalProperties":HAS}`        => "read"
  `{"required":["id"],"additionalProperties":{"readOnly":true}}` => "read"
  `{"required":["id"],"properties":{"id":{"items":{"readOnly":true}}}}` => "read"
  `{"allOf":[HAS],"enum":[{"id":1}]}`                            => "read"
  `{"$schema":"https://json-schema.org/draft/2020-12/schema","allOf":[NEEDS,HAS]}` => "read"
}

test "a one-way property is found at any depth in types that refer to themselves" {
  list = `{"properties":{"next":{"$ref":"#/components/schemas/A/allOf/0"},"id":{"readOnly":true}}}`
  expect refused_entry(
    `{"allOf":[` + list + `],"properties":{"next":{"properties":{"next":NEEDS}}}}`
  ) == "/A/properties/next/properties/next"
  expect refused_entry(`{"allOf":[` + list + `],"properties":{"last":NEEDS}}`) == "read"
}

test "of two lists that require a one-way property, the first is refused" {
  source = `{"openapi":"3.0.3","A":{"allOf":[{"required":["b"]},{"required":["a"]}],"properties":{"a":{"readOnly":true},"b":{"writeOnly":true}}}}`
  error = try error_in(source, "#/A")
  expect error.location == "#/A/allOf/0/required/0"
  expect "{error}".contains("#/A/properties/b/writeOnly")
}
