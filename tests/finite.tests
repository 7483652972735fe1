// Types with no finite example, and the limits on the search.

import boundary { Limits, NoExamples, Schema }

const endless =
  `{"type": "object", "required": ["next"], "properties": {"next": {"$ref": "#/$defs/Endless"}}}`

test "a schema with no finite example fails, and names the types" {
  schema = Schema(`{"$ref": "#/$defs/Endless", "$defs": {"Fine": {}, "Endless": ` + endless + "}}")
  expect schema.examples() fails NoExamples.no_finite_example([
    "#", "#/$defs/Endless", "#/$defs/Endless/properties/next",
  ])
  expect Schema("false").examples() fails NoExamples.no_finite_example(["#"])
}

test "a type with no finite example is reported even if documents can do without it" {
  properties =
    `{"loop": {"$ref": "#/$defs/Endless"}, "odd": {"const": 1, "minimum": 2}, "banned": false}`
  report = Schema(
    `{"type": "object", "properties": ` + properties + `, "$defs": {"Endless": ` + endless + "}}"
  ).examples()
  expect report.smallest == `{}`
  expect report.no_finite_example == [
    "#/properties/loop", "#/properties/odd", "#/$defs/Endless", "#/$defs/Endless/properties/next",
  ]
}

test "a limit isn't mistaken for a type with no example" {
  long = `{"type": "string", "minLength": 1e12}`
  expect Schema(long).examples() fails NoExamples.too_large
  expect Schema(`{"$defs": {"a": ` + long + "}}").examples().no_finite_example == []

  hard = `{"enum": [1, 2, 3, 4, 5], "minimum": 5}`
  limits = Limits { max_steps: 15 }
  expect Schema(hard).examples(limits) fails NoExamples.gave_up
  report = Schema(`{"$defs": {"a": ` + hard + "}}").examples(limits)
  expect report.no_finite_example == []
  expect "{report.not_reached[0]}" == "#/$defs/a has a finite example: the search used up max_steps"
}

test "a smallest number that's too long to read back is too large" {
  source = `{"type": "integer", "exclusiveMinimum": ` + "9".repeat(5_000) + "}"
  expect Schema(source).examples() fails NoExamples.too_large
}
