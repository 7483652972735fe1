// The names that JSON Schema (drafts 3 to 2020-12) and OpenAPI's Schema Object define, whether or
// not the reader supports them. They tell a schema from some other object.

const restricting_keywords: List<Text> = [
  "type", "enum", "const", "minimum", "maximum", "exclusiveMinimum", "exclusiveMaximum",
  "multipleOf", "minLength", "maxLength", "pattern", "items", "prefixItems", "additionalItems",
  "unevaluatedItems", "minItems", "maxItems", "uniqueItems", "contains", "minContains",
  "maxContains", "properties", "patternProperties", "additionalProperties", "unevaluatedProperties",
  "propertyNames", "required", "minProperties", "maxProperties", "dependentRequired",
  "dependentSchemas", "dependencies", "allOf", "anyOf", "oneOf", "not", "if", "then", "else",
  "$ref", "$dynamicRef", "$recursiveRef", "divisibleBy", "disallow", "extends",
]

// OpenAPI's `nullable` is among these because it only ever allows more.
const other_keywords: List<Text> = [
  "$schema", "$vocabulary", "$id", "id", "$anchor", "$dynamicAnchor", "$recursiveAnchor", "$defs",
  "definitions", "$comment", "title", "description", "default", "examples", "deprecated",
  "readOnly", "writeOnly", "format", "contentEncoding", "contentMediaType", "contentSchema",
  "nullable", "discriminator", "example", "externalDocs", "xml",
]

pub fn restricts_documents(name: Str) -> Bool { restricting_keywords.has(name) }

pub fn is_unknown(name: Str) -> Bool {
  not (restricts_documents(name) or other_keywords.has(name) or name.starts_with("x-"))
}
