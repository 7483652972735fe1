// Reads JSON Schema 2020-12 into rules.

import json
import ../document/number { Number }
import ../document/pointer
import ../document/value { Kind, Value, max_nesting }
import ../pattern/compile { compile }
import ../pattern/parser
import ./dialect { Dialect }
import ./format { Format }
import ./meaning
import ./one_way
import ./rules { Bound, Condition, Id, Mark, Role, Rule, Rules, Selector, Side }
import ./vocabulary

// Why a schema was refused. The location is a pointer into it, such as #/properties/name/pattern.
pub data SchemaError { location: Text, problem: Problem }

pub type Problem =
  | not_json(Text)  // It holds the parser's message.
  | expected(Text)  // It holds what should have been there, such as "a number".
  | unsupported
  | unknown_reference  // A `$ref` or the root isn't a pointer to something in this schema.
  | circular           // A schema is defined by itself, with no member or item in between.
  | too_deep
  | not_a_schema(Text)  // The root is some other object. It holds its first unknown member's name.
  | bad_pattern(Text)   // It holds which part is at fault, and why.

pub SchemaError is Shown {
  fn text(self) -> Text {
    match @problem {
      :not_json(message) => "the schema can't be read: {message}"
      :expected(what) => "{@location} should be {what}"
      :unsupported => "{@location} isn't supported"
      :unknown_reference => "{@location} doesn't point to anything in this schema"
      :circular => "{@location} refers to itself with no member or item in between"
      :too_deep => "{@location} applies a chain of more than {max_nesting} schemas to one value"
      :not_a_schema(name) => "{@location} isn't a schema, since it has the unknown member "
        + "{json.quote(name)} and no keyword that restricts documents: "
        + "`root` should point to a schema"
      :bad_pattern(fault) => "{@location} can't be read: {fault}"
    }
  }
}

table Limit         | kind: Kind | side: Side | is_exclusive: Bool | keyword: Str {
  minimum           | :number    | :lower     | false              | "minimum"
  maximum           | :number    | :upper     | false              | "maximum"
  exclusive_minimum | :number    | :lower     | true               | "exclusiveMinimum"
  exclusive_maximum | :number    | :upper     | true               | "exclusiveMaximum"
  min_length        | :string    | :lower     | false              | "minLength"
  max_length        | :string    | :upper     | false              | "maxLength"
  min_items         | :array     | :lower     | false              | "minItems"
  max_items         | :array     | :upper     | false              | "maxItems"
  min_properties    | :object    | :lower     | false              | "minProperties"
  max_properties    | :object    | :upper     | false              | "maxProperties"
}

// These keywords restrict documents, so ignoring one would give examples with the wrong label. Any
// other unknown keyword is an annotation, as the standard says.
const unsupported_keywords: List<Text> = [
  "patternProperties", "propertyNames", "contains", "dependentRequired",
  "dependentSchemas", "dependencies", "if", "unevaluatedItems", "unevaluatedProperties",
  "additionalItems", "$dynamicRef", "$recursiveRef",
]

// Reads the subschema that `root` points to, and all that it defines or refers to.
pub fn read(source: Str, root: Str) -> Rules fails SchemaError {
  claim if meaning.points_to_other_object(source, root) { fails }

  document = Value.parse(source) catch e {
    fail SchemaError { location: "#", problem: :not_json("{e}") }
  }

  start = find_target(document, root, root)
  check_root(start)

  var reader = Reader {}
  _ = reader.schema(start.source, start.location)
  while reader.references.pop_front() is some((id, reference)) {
    location = reader.rules[Int(id)].location
    if is_in_embedded_resource(document, location) {
      fail SchemaError { location, problem: :unsupported }
    }

    target = find_target(document, reference, location)
    target_id = reader.schema(target.source, target.location)
    reader.rules[Int(id)].condition = :all([target_id])
  }

  rules = Rules(reader.rules) catch circle {
    fail SchemaError { location: circle.location, problem: :circular }
  }

  check_dialects(document, rules)
  check_chains(rules)
  check_marks(document, rules)
  rules
}

type Reader {
  rules: List<Rule> = [],
  schemas: Map<Text, Id> = Map(),           // By location.
  references: Deque<(Id, Text)> = Deque(),  // Each `$ref` that hasn't been followed yet.
}

type Keywords = Map<Text, Frozen<Value>>

fn Reader.add(
  edit self,
  take condition: Condition,
  role: Role,
  location: Str,
  statement: Str = "",
) -> Id {
  @rules.push(Rule { condition, role, location, statement })
  Id(@rules.size - 1)
}

fn Reader.schema(edit self, source: Value, location: Str) -> Id fails SchemaError {
  if @schemas.get(location) is some(known) { return known }
  id = @add(:all([]), if source == :boolean(false) { :nothing } else { :schema }, location)
  @schemas[location] = id
  var parts = List<Id>()
  match source {
    :boolean(true) => {}
    :boolean(false) => parts.push(@add(:any([]), :constraint, location, "the schema false"))
    :object(keywords) => {
      @rules[Int(id)].format = read_format(keywords)
      @rules[Int(id)].mark = read_mark(keywords)
      for keyword, argument in keywords {
        parts.append(@keyword(keyword, argument, keywords, pointer.child(location, keyword)))
      }
    }
    else => fail expected(location, "a schema")
  }

  @rules[Int(id)].condition = :all(parts)
  id
}

fn Reader.branches(edit self, argument: Value, location: Str) -> List<Id> fails SchemaError {
  each_item(argument, location, (_, branch, place) => @schema(branch, place))
}

// Returns the rules that one keyword stands for.
fn Reader.keyword(
  edit self,
  keyword: Str,
  argument: Value,
  siblings: Keywords,
  location: Str,
) -> List<Id> fails SchemaError {
  if Limit.all.first_where(limit => limit.keyword == keyword) is some(limit) {
    bound = read_bound(limit, argument, location)
    return [@add(:bound(bound), :constraint, location, "{keyword} {argument.json()}")]
  }

  match keyword {
    "type" => [@types(argument, location)]
    "const" => [
      @add(@literal(argument, location), :constraint, location, "const {argument.json()}"),
    ]
    "enum" => [@enumeration(argument, location)]
    "multipleOf" => {
      :number(step) = argument else fail expected(location, "a number")
      if step.sign() <= 0 { fail expected(location, "more than 0") }
      [@add(:multiple_of(step), :constraint, location, "multipleOf {step}")]
    }
    "pattern" => {
      :string(source) = argument else fail expected(location, "a string")
      tree = parser.parse(source) catch e {
        fail SchemaError { location, problem: :bad_pattern("{e}") }
      }

      [@add(:pattern(Frozen.of(compile(tree))), :constraint, location, "pattern {argument.json()}")]
    }
    "required" => @required(argument, location)
    "properties" => read_object(argument, location).map((name, member) => {
      @inside(
        :key(:name(name)),
        member,
        pointer.child(location, name),
        "property {json.quote(name)}",
      )
    })
    "additionalProperties" => {
      var names = Set<Text>()
      if siblings.get("properties") is some(:object(members)) { names = Set.of(members.keys()) }
      [@inside(:names_except(names), argument, location, "an additional property")]
    }
    "prefixItems" => each_item(argument, location, (index, item, place) => {
      @inside(:key(:index(index)), item, place, "item {index}")
    })
    "items" => {
      first = if siblings.get("prefixItems") is some(:array(prefix)) { prefix.size } else { 0 }
      [@inside(:indexes_from(first), argument, location, "an item")]
    }
    "allOf" => [@add(:all(@branches(argument, location)), :applicator, location)]
    "anyOf" => [@add(:any(@branches(argument, location)), :constraint, location, keyword)]
    "oneOf" => [@add(:one(@branches(argument, location)), :constraint, location, keyword)]
    "not" => [@add(:negation(@schema(argument, location)), :constraint, location, keyword)]
    "$ref" => {
      :string(reference) = argument else fail expected(location, "a string")
      id = @add(:all([]), :applicator, location)
      @references.push_back((id, reference))
      [id]
    }
    "$defs" | "definitions" => {
      for name, member in read_object(argument, location) {
        _ = @schema(member, pointer.child(location, name))
      }

      []
    }
    else => {
      // OpenAPI 3.0's `nullable` makes null valid, where we'd offer it as an invalid example.
      is_unsupported = unsupported_keywords.has(keyword)
        or (keyword == "uniqueItems" or keyword == "nullable") and argument != :boolean(false)
      if is_unsupported { fail SchemaError { location, problem: :unsupported } }
      []
    }
  }
}

fn Reader.inside(
  edit self,
  take selector: Selector,
  source: Value,
  location: Str,
  statement: Str,
) -> Id fails SchemaError {
  inner = @schema(source, location)
  @add(:inside(selector, inner), :applicator, location, statement)
}

// Each name is a constraint of its own, so that each gets an example that leaves it out.
fn Reader.required(edit self, argument: Value, location: Str) -> List<Id> fails SchemaError {
  each_item(argument, location, (_, item, place) => {
    :string(name) = item else fail expected(place, "a name")
    @add(:required(name), :constraint, place, "required {item.json()}")
  })
}

fn Reader.types(edit self, argument: Value, location: Str) -> Id fails SchemaError {
  branches: List<Id> = if argument is :array(_) {
    each_item(argument, location, (_, name, place) => @named_type(name, place))
  } else {
    [@named_type(argument, location)]
  }

  @add(:any(branches), :constraint, location, "type {argument.json()}")
}

fn Reader.named_type(edit self, name: Value, location: Str) -> Id fails SchemaError {
  condition: Condition = match name {
    :string("integer") => @details([:kind(:number), :multiple_of(Number(1))], location)
    :string(word) if Kind.from_name(word) is some(kind) => :kind(kind)
    else => fail expected(location, "the name of a type")
  }

  @add(condition, :detail, location, "type {name.json()}")
}

fn Reader.enumeration(edit self, argument: Value, location: Str) -> Id fails SchemaError {
  branches = each_item(argument, location, (_, item, place) => {
    @add(@literal(item, place), :detail, place, "enum {item.json()}")
  })

  @add(:any(branches), :constraint, location, "enum")
}

// Returns a condition that only `value` meets.
fn Reader.literal(edit self, value: Value, location: Str) -> Condition {
  var conditions: List<Condition> = [:kind(value.kind())]
  match value {
    :array(items) => for index, item in items {
      inner = @add(@literal(item, location), :detail, location)
      conditions.push(:inside(:key(:index(index)), inner))
    }
    :object(members) => for name, member in members {
      inner = @add(@literal(member, location), :detail, location)
      conditions.append([:required(name), :inside(:key(:name(name)), inner)])
    }
    else => return :equals(value)
  }

  count = value.measure() else panic("an array or an object has a size")
  for side in Side.all {
    conditions.push(:bound(Bound { kind: value.kind(), side, limit: count }))
  }

  @details(conditions, location)
}

fn Reader.details(edit self, conditions: [Condition], location: Str) -> Condition {
  :all(conditions.map(condition => @add(condition, :detail, location)))
}

fn read_bound(keyword: Limit, argument: Value, location: Str) -> Bound fails SchemaError {
  :number(limit) = argument else fail expected(location, "a number")
  if keyword.kind != :number and (limit.sign() < 0 or limit.places > 0) {
    fail expected(location, "a whole number, 0 or more")
  }

  Bound { kind: keyword.kind, side: keyword.side, limit, is_exclusive: keyword.is_exclusive }
}

fn read_format(keywords: Keywords) -> Format? {
  some(:string(word)) = keywords.get("format") else return none
  Format.all.first_where(format => format.word == word)
}

fn read_mark(keywords: Keywords) -> Mark? {
  Mark.all.first_where(mark => keywords.get(mark.keyword) is some(:boolean(true)))
}

fn read_object(argument: Value, location: Str) -> Keywords fails SchemaError {
  :object(members) = argument else fail expected(location, "an object")
  members
}

// Calls `read_item` with each item of an array, along with its index and its location.
fn each_item(
  argument: Value,
  location: Str,
  read_item: fn(Int, Value, Str) -> Id fails SchemaError,
) -> List<Id> fails SchemaError {
  :array(items) = argument else fail expected(location, "an array")
  var ids = List<Id>()
  for index, item in items { ids.push(read_item(index, item, "{location}/{index}")) }
  ids
}

type Target { source: read Value, location: Text }

// Finds what a reference such as #/$defs/Pet points to.
fn find_target(document: Value, reference: Str, location: Str) -> Target fails SchemaError {
  unknown = SchemaError { location, problem: :unknown_reference }
  target = fragment_pointer(reference) else fail unknown
  source = document.at(pointer.split(target) else fail unknown) else fail unknown
  Target { source, location: "#{target}" }
}

fn fragment_pointer(reference: Str) -> Text? { (try reference.strip_prefix("#")).percent_decode() }

fn tokens_of(location: Str) -> List<Text> {
  pointer.split(location[1..]) else panic("a location is # and a pointer")
}

// Below an `$id` of its own, a reference is relative to that subschema and not to the whole text.
fn is_in_embedded_resource(document: Value, location: Str) -> Bool {
  tokens = tokens_of(location)
  for end in 1..tokens.size {
    place = tokens[..end]
    if has_own_id(document, place, "$id") { return true }
    if has_own_id(document, place, "id") and Dialect.at(document, place) == :draft_4 { return true }
  }

  false
}

fn has_own_id(document: Value, place: [Text], keyword: Text) -> Bool {
  document.at(place + [keyword]) is some(:string(id)) and not id.starts_with("#")
}

// Refuses a root that's some other object, such as a whole OpenAPI description. As a schema it
// would allow anything, and a validator would pass its empty report without having been tested.
fn check_root(root: Target) fails SchemaError {
  claim fails == meaning.is_other_object(root.source)

  :object(members) = root.source else return
  names = members.keys()
  if names.any(name => vocabulary.restricts_documents(name)) { return }
  if names.first_where(name => vocabulary.is_unknown(name)) is some(name) {
    fail SchemaError { location: root.location, problem: :not_a_schema(name) }
  }
}

// Refuses a subschema that means something else in the dialect that it's written in.
fn check_dialects(document: Value, rules: Rules) fails SchemaError {
  for rule in rules.list {
    if rule.role != :schema { continue }
    tokens = tokens_of(rule.location)
    some(:object(keywords)) = document.at(tokens) else continue
    dialect = Dialect.at(document, tokens)
    if dialect == :before_draft_4 { fail expected(rule.location, "a schema of draft 4 or later") }

    if keywords.keys().first_where(keyword => dialect.differs_on(keyword)) is some(keyword) {
      fail expected(
        pointer.child(rule.location, keyword),
        "in a later draft, since its own reads it differently",
      )
    }

    if dialect.ignores_beside_ref and keywords.has("$ref") and rule.condition.operands().size > 1 {
      fail expected(rule.location, "a lone $ref, since its draft ignores the keywords beside one")
    }
  }
}

// Refuses a schema whose meaning depends on whether a document is a request or a response.
fn check_marks(document: Value, rules: Rules) fails SchemaError {
  clash = one_way.find_clash(rules, location => {
    Dialect.at(document, tokens_of(location)) == :openapi_3_0
  }) else return

  mark = clash.property.mark
  cause = pointer.child(rules.at(clash.property.marked_schema).location, mark.keyword)
  fail expected(
    rules.at(clash.entry).location,
    "the name of a property that's always required, but with {cause}, OpenAPI 3.0 only requires "
      + "this one in {mark.message}",
  )
}

// Refuses a schema that would send the check of one value off the stack.
fn check_chains(rules: Rules) fails SchemaError {
  order = List.filled_by(rules.list.size, index => index).sorted_by(index => rules.ranks[index])
  var lengths = List.filled(rules.list.size, 0)
  for index in order {
    rule = rules.list[index]
    for operand in rule.condition.operands() {
      lengths[index] = max(lengths[index], lengths[Int(operand)])
    }

    if rule.role == :schema { lengths[index] += 1 }
    if lengths[index] > max_nesting {
      fail SchemaError { location: rule.location, problem: :too_deep }
    }
  }
}

fn expected(location: Str, what: Str) -> SchemaError {
  SchemaError { location, problem: :expected(what) }
}
