// The older dialects of JSON Schema, and where they differ from 2020-12. Rules always have
// 2020-12's meaning, so the reader refuses a schema that its own dialect would read another way.

import ../document/value { Value }

pub table Dialect | ignores_beside_ref: Bool {
  before_draft_4  | true
  draft_4         | true
  draft_6_or_7    | true
  draft_2019      | false
  swagger_2       | true
  openapi_3_0     | true
  current         | false
}

// Whether the dialect ignores a keyword that we read, or gives it another meaning.
pub fn Dialect.differs_on(self, keyword: Str) -> Bool {
  match self {
    :before_draft_4 => true
    :draft_4 => keyword is "prefixItems" | "const" | "exclusiveMinimum" | "exclusiveMaximum"
    :draft_6_or_7 | :draft_2019 => keyword == "prefixItems"
    // They allow no unknown keyword, so one of 2020-12's can only have been meant that way.
    :swagger_2 | :openapi_3_0 | :current => false
  }
}

// Returns the dialect that's named nearest above a place in a text, or at it.
pub fn Dialect.at(document: Value, tokens: [Text]) -> Dialect {
  for end in reverse 0..=tokens.size {
    if named_by(document.at(tokens[..end]) else continue) is some(dialect) { return dialect }
  }

  :current
}

fn named_by(value: Value) -> Dialect? {
  old_openapi: Dialect? = match (value.at(["openapi"]), value.at(["swagger"])) {
    (some(:string(version)), _) if version.starts_with("3.0") => :openapi_3_0
    (_, some(:string("2.0"))) => :swagger_2
    else => none
  }

  // In such a description, `$schema` is for an editor's sake, and says nothing about its schemas.
  if old_openapi is not none and value.at(["$schema"]) is not none { return old_openapi }

  if (value.at(["$schema"]) else value.at(["jsonSchemaDialect"])) is some(:string(address)) {
    return with_address(address)
  }

  old_openapi
}

fn with_address(address: Str) -> Dialect {
  if address.contains("/draft/2019-09/") { return :draft_2019 }
  draft = address.cut_text("/draft-0").1 else return :current
  match draft.first_bytes(1) {
    "0" | "1" | "2" | "3" => :before_draft_4
    "4" | "5" => :draft_4
    else => :draft_6_or_7
  }
}
