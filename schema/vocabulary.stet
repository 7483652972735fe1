// The names that JSON Schema (drafts 3 to 2020-12) and OpenAPI's Schema Object define, and what
// this package makes of each.

import ../document/value { Value }

// A keyword that restricts documents tells a schema from some other object. One that changes what's
// valid has to be either read or refused, or examples would have the wrong labels.
table Class   | restricts_documents: Bool | refusal: Refusal {
  supported   | true                      | :not_refused
  unsupported | true                      | :always
  tightening  | true                      | :unless_false  // If it's true, it allows less.
  loosening   | false                     | :unless_false  // If it's true, it allows more.
  // It does nothing without a keyword or a draft that's refused.
  idle        | true                      | :not_refused
  annotation  | false                     | :not_refused
}

type Refusal = not_refused | always | unless_false

// Returns none for an unknown name.
fn class_of(name: Str) -> Class? {
  match name {
    "type" | "enum" | "const" | "minimum" | "maximum" | "exclusiveMinimum" | "exclusiveMaximum"
      | "multipleOf" | "minLength" | "maxLength" | "pattern" | "items" | "prefixItems" | "minItems"
      | "maxItems" | "properties" | "additionalProperties" | "required" | "minProperties"
      | "maxProperties" | "allOf" | "anyOf" | "oneOf" | "not" | "$ref" => :supported
    "additionalItems" | "unevaluatedItems" | "contains" | "patternProperties" | "propertyNames"
      | "unevaluatedProperties" | "dependentRequired" | "dependentSchemas" | "dependencies" | "if"
      | "$dynamicRef" | "$recursiveRef" => :unsupported
    "uniqueItems" => :tightening
    "nullable" => :loosening
    "minContains" | "maxContains" | "then" | "else" | "divisibleBy" | "disallow" | "extends" =>
      :idle
    "$schema" | "$vocabulary" | "$id" | "id" | "$anchor" | "$dynamicAnchor" | "$recursiveAnchor"
      | "$defs" | "definitions" | "$comment" | "title" | "description" | "default" | "examples"
      | "deprecated" | "readOnly" | "writeOnly" | "format" | "contentEncoding" | "contentMediaType"
      | "contentSchema" | "discriminator" | "example" | "externalDocs" | "xml" => :annotation
    else => if name.starts_with("x-") { :annotation } else { none }
  }
}

pub fn is_unknown(name: Str) -> Bool { class_of(name) is none }

pub fn restricts_documents(name: Str) -> Bool { class_of(name)?.restricts_documents == true }

// An unknown name isn't refused, since the standard makes it an annotation.
pub fn is_refused(name: Str, argument: Value) -> Bool {
  match class_of(name)?.refusal {
    some(:always) => true
    some(:unless_false) => argument != :boolean(false)
    some(:not_refused) | none => false
  }
}
