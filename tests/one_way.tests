// OpenAPI 3.0's `readOnly` and `writeOnly`, with which `required` only holds in one direction.

import boundary { Schema }

const schemas = "#/components/schemas"

fn description(members: Str) -> Text {
  `{"openapi":"3.0.3","components":{"schemas":{` + members + "}}}"
}

// Returns where a schema is refused, and the marks that the message names.
fn refusal(source: Str, name: Str) -> Text {
  _ = Schema(source, "{schemas}/{name}") catch e {
    marks: List<Text> = ["readOnly", "writeOnly"]
    named = marks.filter(mark => "{e}".contains(mark)).join(" ")
    return "{e.location.trim_prefix(schemas)} {named}"
  }

  "read"
}

fn examples(source: Str, name: Str) -> List<Text> {
  report = Schema(source, "{schemas}/{name}").examples()
  (report.valid + report.invalid).map(each => "{each.label.description}: {each.document}")
}

const user = `"User":{"type":"object","required":["id","password"],"properties":{"id":{"type":"string","readOnly":true},"password":{"type":"string","writeOnly":true}}}`

test "a required property that's readOnly or writeOnly is refused" {
  source = description(user)
  expect refusal(source, "User") == "/User/required/0 readOnly"
  expect refusal(source.replace(`"readOnly":true`, `"readOnly":false`), "User")
    == "/User/required/1 writeOnly"
}

test "in any other dialect, the marks are annotations" {
  dialect = each(`"openapi":"3.1.0"`, `"swagger":"2.0"`, `"title":"a"`)
  source = description(user).replace(`"openapi":"3.0.3"`, dialect)
  expect examples(source, "User").has(`breaks required "id": {"password":""}`)
}

test "the parts may be joined through $ref and allOf, if they're about one object" {
  source = description(
    `"Id":{"type":"string","readOnly":true},"Base":{"type":"object","properties":{"id":{"$ref":"#/components/schemas/Id"}}},"User":{"allOf":[{"$ref":"#/components/schemas/Base"},{"required":["id"]}]},"Order":{"type":"object","required":["id"],"properties":{"id":{"type":"integer"},"buyer":{"$ref":"#/components/schemas/Base"}}}`
  )
  expect refusal(source, "User") == "/User/allOf/1/required/0 readOnly"
  expect examples(source, "Base").has(`has property "id": {"id":""}`)
  expect examples(source, "Order").has(`breaks required "id": {}`)
}
