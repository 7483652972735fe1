// Reads JSON Schema 2020-12 into rules. It refuses a keyword that it can't read, and ./refusals
// has the other reasons to refuse a schema.

import json
import ../document/number { Number }
import ../document/pointer
import ../document/value { Kind, Value }
import ../pattern/compile { compile }
import ../pattern/parser
import ./format { Format }
import ./meaning
import ./refusals
import ./rules { Bound, Condition, Id, OneWay, Role, Rule, Rules, Selector, Side }
import ./schema_error { SchemaError, expected }
import ./vocabulary

table Limit         | kind: Kind | side: Side | is_exclusive: Bool | keyword: Str {
  minimum           | :number    | :lower     | false              | "minimum"
  maximum           | :number    | :upper     | false              | "maximum"
  exclusive_minimum | :number    | :lower     | true               | "exclusiveMinimum"
  exclusive_maximum | :number    | :upper     | true               | "exclusiveMaximum"
  min_length        | :string    | :lower     | false              | "minLength"
  max_length        | :string    | :upper     | false              | "maxLength"
  min_items         | :array     | :lower     | false              | "minItems"
  max_items         | :array     | :upper     | false              | "maxItems"
  min_properties    | :object    | :lower     | false              | "minProperties"
  max_properties    | :object    | :upper     | false              | "maxProperties"
}

// Reads the subschema that `root` points to, and all that it defines or refers to.
pub fn read(source: Str, root: Str) -> Rules fails SchemaError {
  claim if meaning.points_to_other_object(source, root) { fails }

  document = Value.parse(source) catch e {
    fail SchemaError { location: "#", problem: :not_json("{e}") }
  }

  start = find_target(document, root, root)
  refusals.check_root(start.source, start.location)

  var reader = Reader {}
  _ = reader.schema(start.source, start.location)
  while reader.references.pop_front() is some((id, reference)) {
    location = reader.rules[Int(id)].location
    refusals.check_reference(document, location)
    target = find_target(document, reference, location)
    target_id = reader.schema(target.source, target.location)
    reader.rules[Int(id)].condition = :all([target_id])
  }

  rules = Rules(reader.rules) catch circle {
    fail SchemaError { location: circle.location, problem: :circular }
  }

  refusals.check_rules(document, rules)
  rules
}

type Reader {
  rules: List<Rule> = [],
  schemas: Map<Text, Id> = Map(),           // By location.
  references: Deque<(Id, Text)> = Deque(),  // Each `$ref` that hasn't been followed yet.
}

type Keywords = Map<Text, Frozen<Value>>

fn Reader.add(
  edit self,
  take condition: Condition,
  role: Role,
  location: Str,
  statement: Str = "",
) -> Id {
  @rules.push(Rule { condition, role, location, statement })
  Id(@rules.size - 1)
}

fn Reader.schema(edit self, source: Value, location: Str) -> Id fails SchemaError {
  if @schemas.get(location) is some(known) { return known }
  id = @add(:all([]), if source == :boolean(false) { :nothing } else { :schema }, location)
  @schemas[location] = id
  var parts = List<Id>()
  match source {
    :boolean(true) => {}
    :boolean(false) => parts.push(@add(:any([]), :constraint, location, "the schema false"))
    :object(keywords) => {
      @rules[Int(id)].format = read_format(keywords)
      @rules[Int(id)].one_way = read_one_way(keywords)
      for keyword, argument in keywords {
        parts.append(@keyword(keyword, argument, keywords, pointer.child(location, keyword)))
      }
    }
    else => fail expected(location, "a schema")
  }

  @rules[Int(id)].condition = :all(parts)
  id
}

fn Reader.branches(edit self, argument: Value, location: Str) -> List<Id> fails SchemaError {
  each_item(argument, location, (_, branch, place) => @schema(branch, place))
}

// Returns the rules that one keyword stands for.
fn Reader.keyword(
  edit self,
  keyword: Str,
  argument: Value,
  siblings: Keywords,
  location: Str,
) -> List<Id> fails SchemaError {
  if Limit.all.first_where(limit => limit.keyword == keyword) is some(limit) {
    bound = read_bound(limit, argument, location)
    return [@add(:bound(bound), :constraint, location, "{keyword} {argument.json()}")]
  }

  match keyword {
    "type" => [@types(argument, location)]
    "const" => [
      @add(@literal(argument, location), :constraint, location, "const {argument.json()}"),
    ]
    "enum" => [@enumeration(argument, location)]
    "multipleOf" => {
      :number(step) = argument else fail expected(location, "a number")
      if step.sign() <= 0 { fail expected(location, "more than 0") }
      [@add(:multiple_of(step), :constraint, location, "multipleOf {step}")]
    }
    "pattern" => {
      :string(source) = argument else fail expected(location, "a string")
      tree = parser.parse(source) catch e {
        fail SchemaError { location, problem: :bad_pattern("{e}") }
      }

      [@add(:pattern(Frozen.of(compile(tree))), :constraint, location, "pattern {argument.json()}")]
    }
    "required" => @required(argument, location)
    "properties" => read_object(argument, location).map((name, member) => {
      @inside(
        :key(:name(name)),
        member,
        pointer.child(location, name),
        "property {json.quote(name)}",
      )
    })
    "additionalProperties" => {
      var names = Set<Text>()
      if siblings.get("properties") is some(:object(members)) { names = Set.of(members.keys()) }
      [@inside(:names_except(names), argument, location, "an additional property")]
    }
    "prefixItems" => each_item(argument, location, (index, item, place) => {
      @inside(:key(:index(index)), item, place, "item {index}")
    })
    "items" => {
      first = if siblings.get("prefixItems") is some(:array(prefix)) { prefix.size } else { 0 }
      [@inside(:indexes_from(first), argument, location, "an item")]
    }
    "allOf" => [@add(:all(@branches(argument, location)), :applicator, location)]
    "anyOf" => [@add(:any(@branches(argument, location)), :constraint, location, keyword)]
    "oneOf" => [@add(:one(@branches(argument, location)), :constraint, location, keyword)]
    "not" => [@add(:negation(@schema(argument, location)), :constraint, location, keyword)]
    "$ref" => {
      :string(reference) = argument else fail expected(location, "a string")
      id = @add(:all([]), :applicator, location)
      @references.push_back((id, reference))
      [id]
    }
    "$defs" | "definitions" => {
      for name, member in read_object(argument, location) {
        _ = @schema(member, pointer.child(location, name))
      }

      []
    }
    else => {
      if vocabulary.is_refused(keyword, argument) {
        fail SchemaError { location, problem: :unsupported }
      }

      []
    }
  }
}

fn Reader.inside(
  edit self,
  take selector: Selector,
  source: Value,
  location: Str,
  statement: Str,
) -> Id fails SchemaError {
  inner = @schema(source, location)
  @add(:inside(selector, inner), :applicator, location, statement)
}

// Each name is a constraint of its own, so that each gets an example that leaves it out.
fn Reader.required(edit self, argument: Value, location: Str) -> List<Id> fails SchemaError {
  each_item(argument, location, (_, item, place) => {
    :string(name) = item else fail expected(place, "a name")
    @add(:required(name), :constraint, place, "required {item.json()}")
  })
}

fn Reader.types(edit self, argument: Value, location: Str) -> Id fails SchemaError {
  branches: List<Id> = if argument is :array(_) {
    each_item(argument, location, (_, name, place) => @named_type(name, place))
  } else {
    [@named_type(argument, location)]
  }

  @add(:any(branches), :constraint, location, "type {argument.json()}")
}

fn Reader.named_type(edit self, name: Value, location: Str) -> Id fails SchemaError {
  condition: Condition = match name {
    :string("integer") => @details([:kind(:number), :multiple_of(Number(1))], location)
    :string(word) if Kind.from_name(word) is some(kind) => :kind(kind)
    else => fail expected(location, "the name of a type")
  }

  @add(condition, :detail, location, "type {name.json()}")
}

fn Reader.enumeration(edit self, argument: Value, location: Str) -> Id fails SchemaError {
  branches = each_item(argument, location, (_, item, place) => {
    @add(@literal(item, place), :detail, place, "enum {item.json()}")
  })

  @add(:any(branches), :constraint, location, "enum")
}

// Returns a condition that only `value` meets.
fn Reader.literal(edit self, value: Value, location: Str) -> Condition {
  var conditions: List<Condition> = [:kind(value.kind())]
  match value {
    :array(items) => for index, item in items {
      inner = @add(@literal(item, location), :detail, location)
      conditions.push(:inside(:key(:index(index)), inner))
    }
    :object(members) => for name, member in members {
      inner = @add(@literal(member, location), :detail, location)
      conditions.append([:required(name), :inside(:key(:name(name)), inner)])
    }
    else => return :equals(value)
  }

  count = value.measure() else panic("an array or an object has a size")
  for side in Side.all {
    conditions.push(:bound(Bound { kind: value.kind(), side, limit: count }))
  }

  @details(conditions, location)
}

fn Reader.details(edit self, conditions: [Condition], location: Str) -> Condition {
  :all(conditions.map(condition => @add(condition, :detail, location)))
}

fn read_bound(keyword: Limit, argument: Value, location: Str) -> Bound fails SchemaError {
  :number(limit) = argument else fail expected(location, "a number")
  if keyword.kind != :number and (limit.sign() < 0 or limit.places > 0) {
    fail expected(location, "a whole number, 0 or more")
  }

  Bound { kind: keyword.kind, side: keyword.side, limit, is_exclusive: keyword.is_exclusive }
}

fn read_format(keywords: Keywords) -> Format? {
  some(:string(word)) = keywords.get("format") else return none
  Format.all.first_where(format => format.word == word)
}

fn read_one_way(keywords: Keywords) -> OneWay? {
  OneWay.all.first_where(one_way => keywords.get(one_way.keyword) is some(:boolean(true)))
}

fn read_object(argument: Value, location: Str) -> Keywords fails SchemaError {
  :object(members) = argument else fail expected(location, "an object")
  members
}

// Calls `read_item` with each item of an array, along with its index and its location.
fn each_item(
  argument: Value,
  location: Str,
  read_item: fn(Int, Value, Str) -> Id fails SchemaError,
) -> List<Id> fails SchemaError {
  :array(items) = argument else fail expected(location, "an array")
  var ids = List<Id>()
  for index, item in items { ids.push(read_item(index, item, "{location}/{index}")) }
  ids
}

type Target { source: read Value, location: Text }

// Finds what a reference such as #/$defs/Pet points to.
fn find_target(document: Value, reference: Str, location: Str) -> Target fails SchemaError {
  unknown = SchemaError { location, problem: :unknown_reference }
  target = fragment_pointer(reference) else fail unknown
  source = document.at(pointer.split(target) else fail unknown) else fail unknown
  Target { source, location: "#{target}" }
}

fn fragment_pointer(reference: Str) -> Text? { (try reference.strip_prefix("#")).percent_decode() }
