// What a caller is told about a schema that can't be read.

import json
import ../document/value { max_nesting }

// Why a schema was refused. The location is a pointer into it, such as #/properties/name/pattern.
pub data SchemaError { location: Text, problem: Problem }

pub type Problem =
  | not_json(Text)  // It holds the parser's message.
  | expected(Text)  // It holds what should have been there, such as "a number".
  | unsupported
  | unknown_reference  // A `$ref` or the root isn't a pointer to something in this schema.
  | circular           // A schema is defined by itself, with no member or item in between.
  | too_deep
  | not_a_schema(Text)  // The root is some other object. It holds its first unknown member's name.
  | bad_pattern(Text)   // It holds which part is at fault, and why.

pub SchemaError is Shown {
  fn text(self) -> Text {
    match @problem {
      :not_json(message) => "the schema can't be read: {message}"
      :expected(what) => "{@location} should be {what}"
      :unsupported => "{@location} isn't supported"
      :unknown_reference => "{@location} doesn't point to anything in this schema"
      :circular => "{@location} refers to itself with no member or item in between"
      :too_deep => "{@location} applies a chain of more than {max_nesting} schemas to one value"
      :not_a_schema(name) => "{@location} isn't a schema, since it has the unknown member "
        + "{json.quote(name)} and no keyword that restricts documents: "
        + "`root` should point to a schema"
      :bad_pattern(fault) => "{@location} can't be read: {fault}"
    }
  }
}

pub fn expected(location: Str, what: Str) -> SchemaError {
  SchemaError { location, problem: :expected(what) }
}
