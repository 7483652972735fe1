// Short ways for the tests to call the package.

import boundary { Example, Limits, Report, Schema, SchemaError }

pub fn report_on(source: Str, root: Str = "#") -> Report { Schema(source, root).examples() }

// Returns none if the schema has no examples. It still has to be read.
pub fn report_if_any(source: Str, limits: Limits = Limits {}) -> Report? {
  schema = Schema(source)
  schema.examples(limits) catch _ { none }
}

pub fn smallest(source: Str, root: Str = "#") -> Text { report_on(source, root).smallest }

// Returns the valid examples and then the invalid ones, each after its description.
pub fn examples(source: Str, root: Str = "#") -> List<Text> {
  report = report_on(source, root)
  described(report.valid + report.invalid)
}

// Returns each valid example after its description.
pub fn valid(source: Str) -> List<Text> { described(report_on(source).valid) }

// Returns each invalid example after the location of the constraint that it breaks.
pub fn invalid(source: Str, root: Str = "#") -> List<Text> {
  report_on(source, root).invalid.map(each => "{each.label.location} {each.document}")
}

fn described(list: [Example]) -> List<Text> {
  list.map(each => "{each.label.description}: {each.document}")
}

// Returns none if the schema is read.
pub fn error_in(source: Str, root: Str = "#") -> SchemaError? {
  _ = Schema(source, root) catch e { return e }
  none
}

// Returns the message with which a schema is refused, or "accepted".
pub fn refusal(source: Str, root: Str = "#") -> Text {
  error_in(source, root).map(error => "{error}") else "accepted"
}
