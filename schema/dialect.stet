// The older dialects of JSON Schema, and where they differ from 2020-12. Rules always have
// 2020-12's meaning, so the reader refuses a schema that its own dialect would read another way.

import ../document/value { Value }

pub table Dialect | ignores_beside_ref: Bool {
  before_draft_4  | true
  draft_4         | true
  draft_6_or_7    | true
  draft_2019      | false
  old_openapi     | true  // Swagger 2.0 and OpenAPI 3.0.
  current         | false
}

// Whether the dialect ignores a keyword that we read, or gives it another meaning.
pub fn Dialect.differs_on(self, keyword: Str) -> Bool {
  match self {
    :before_draft_4 => true
    :draft_4 => keyword is "prefixItems" | "const" | "exclusiveMinimum" | "exclusiveMaximum"
    :draft_6_or_7 | :draft_2019 => keyword == "prefixItems"
    // It allows no unknown keyword, so one of 2020-12's can only have been meant that way.
    :old_openapi | :current => false
  }
}

// Returns the dialect that's named nearest above a place in a text, or at it.
pub fn Dialect.at(document: Value, tokens: [Text]) -> Dialect {
  for end in reverse 0..=tokens.size {
    if named_by(document.at(tokens[..end]) else continue) is some(dialect) { return dialect }
  }

  :current
}

fn named_by(value: Value) -> Dialect? {
  is_old_openapi = value.at(["swagger"]) is some(:string("2.0"))
    or value.at(["openapi"]) is some(:string(version)) and version.starts_with("3.0")

  // In such a description, `$schema` is for an editor's sake, and says nothing about its schemas.
  if is_old_openapi and value.at(["$schema"]) is not none { return :old_openapi }

  if (value.at(["$schema"]) else value.at(["jsonSchemaDialect"])) is some(:string(address)) {
    return with_address(address)
  }

  if is_old_openapi { :old_openapi } else { none }
}

fn with_address(address: Str) -> Dialect {
  if address.contains("/draft/2019-09/") { return :draft_2019 }
  draft = address.cut_text("/draft-0").1 else return :current
  match draft.first_bytes(1) {
    "0" | "1" | "2" | "3" => :before_draft_4
    "4" | "5" => :draft_4
    else => :draft_6_or_7
  }
}
