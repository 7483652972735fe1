// The reasons to refuse a schema even though each of its keywords can be read.

import ../document/pointer
import ../document/value { Value, max_nesting }
import ./dialect { Dialect }
import ./meaning
import ./one_way
import ./rules { Rules }
import ./schema_error { SchemaError, expected }
import ./vocabulary

// Refuses a root that's some other object, such as a whole OpenAPI description. As a schema it
// would allow anything, and a validator would pass its empty report without having been tested.
pub fn check_root(root: Value, location: Str) fails SchemaError {
  claim fails == meaning.is_other_object(root)

  :object(members) = root else return
  names = members.keys()
  if names.any(name => vocabulary.restricts_documents(name)) { return }
  if names.first_where(name => vocabulary.is_unknown(name)) is some(name) {
    fail SchemaError { location, problem: :not_a_schema(name) }
  }
}

// Refuses a `$ref` below a nested `$id`, since it's relative to that subschema and not to the text.
pub fn check_reference(document: Value, location: Str) fails SchemaError {
  if is_in_embedded_resource(document, location) {
    fail SchemaError { location, problem: :unsupported }
  }
}

fn is_in_embedded_resource(document: Value, location: Str) -> Bool {
  tokens = tokens_of(location)
  for end in 1..tokens.size {
    place = tokens[..end]
    if has_own_id(document, place, "$id") { return true }
    if has_own_id(document, place, "id") and Dialect.at(document, place) == :draft_4 { return true }
  }

  false
}

fn has_own_id(document: Value, place: [Text], keyword: Text) -> Bool {
  document.at(place + [keyword]) is some(:string(id)) and not id.starts_with("#")
}

// Makes the checks that need all of a schema's rules.
pub fn check_rules(document: Value, rules: Rules) fails SchemaError {
  check_dialects(document, rules)
  check_chains(rules)
  check_one_way_properties(document, rules)
}

// Refuses a subschema that means something else in the dialect that it's written in.
fn check_dialects(document: Value, rules: Rules) fails SchemaError {
  for rule in rules.list {
    if rule.role != :schema { continue }
    tokens = tokens_of(rule.location)
    some(:object(keywords)) = document.at(tokens) else continue
    dialect = Dialect.at(document, tokens)
    if dialect == :before_draft_4 { fail expected(rule.location, "a schema of draft 4 or later") }

    if keywords.keys().first_where(keyword => dialect.differs_on(keyword)) is some(keyword) {
      fail expected(
        pointer.child(rule.location, keyword),
        "in a later draft, since its own reads it differently",
      )
    }

    if dialect.ignores_beside_ref and keywords.has("$ref") and rule.condition.operands().size > 1 {
      fail expected(rule.location, "a lone $ref, since its draft ignores the keywords beside one")
    }
  }
}

// Refuses a schema whose meaning depends on whether a document is a request or a response.
fn check_one_way_properties(document: Value, rules: Rules) fails SchemaError {
  requirement = one_way.find_requirement(rules, location => {
    Dialect.at(document, tokens_of(location)) == :openapi_3_0
  }) else return

  property = requirement.property
  cause = pointer.child(rules.at(property.stated_in).location, property.one_way.keyword)
  fail expected(
    rules.at(requirement.entry).location,
    "the name of a property that's always required, but with {cause}, OpenAPI 3.0 only requires "
      + "this one in {property.one_way.message}",
  )
}

// Refuses a schema that would send the check of one value off the stack.
fn check_chains(rules: Rules) fails SchemaError {
  order = List.filled_by(rules.list.size, index => index).sorted_by(index => rules.ranks[index])
  var lengths = List.filled(rules.list.size, 0)
  for index in order {
    rule = rules.list[index]
    for operand in rule.condition.operands() {
      lengths[index] = max(lengths[index], lengths[Int(operand)])
    }

    if rule.role == :schema { lengths[index] += 1 }
    if lengths[index] > max_nesting {
      fail SchemaError { location: rule.location, problem: :too_deep }
    }
  }
}

fn tokens_of(location: Str) -> List<Text> {
  pointer.split(location[1..]) else panic("a location is # and a pointer")
}
