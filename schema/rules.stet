// A schema as a graph of rules.

import graph { Graph }
import ../document/number { Number }
import ../document/value { Kind, Value }
import ../pattern/automaton { Pattern }
import ./format { Format }

pub type Id = index of Rules.list

// The first rule is the root. A rule ranks above those that it applies to the same value, so the
// check of a value can't go around in circles.
pub type Rules {
  pub readonly list: List<Rule>,
  pub readonly ranks: List<Size>,
  pub readonly places: Size,           // The most decimal places that any rule's number has.
  pub readonly formats: List<Format>,  // Each one that some subschema names.
  patterned: List<Bool>,               // Whether each rule applies a pattern to its own value.
}
  where ranks.size == list.size and every index, rule in list {
    every operand in rule.condition.operands() {
      Int(operand) < ranks.size and ranks[Int(operand)] < ranks[index]
    }
  }

// Names a rule that applies itself to the same value.
pub data Circular { location: Text }

pub fn Rules.new(take list: List<Rule>) -> Rules fails Circular {
  operands = Graph.of(list, (edit edges, rule) => {
    for operand in rule.condition.operands() { edges.add(Int(operand)) }
  })

  order = operands.reverse_toposort() catch cycle {
    fail Circular { location: list[cycle.nodes[0]].location }
  }

  var ranks: List<Size> = List.filled(list.size, 0)
  for rank, index in order { ranks[index] = rank }
  places = list.filter_map(rule => rule.condition.number()?.places).max() else 0
  patterned = operands.ancestors(list.map(rule => rule.condition is :pattern(_)))
  formats = Set.of(list.filter_map(rule => rule.format)).keys()
  Rules { list, ranks, places, formats, patterned }
}

pub data Rule {
  condition: Condition,
  role: Role,
  location: Text,           // A pointer into the schema, such as #/properties/age/maximum.
  statement: Text = "",     // How a label words the rule, such as "maximum 120".
  format: Format? = none,   // The one that a subschema names. It has no say in what meets the rule.
  one_way: OneWay? = none,  // Nor has this.
}

// A keyword that's true in a subschema, and that keeps a property to one kind of message.
pub table OneWay | keyword: Str | message: Str {
  read_only      | "readOnly"   | "a response"
  write_only     | "writeOnly"  | "a request"
}

pub type Role =
  | schema      // A subschema, which is met if all of its keywords are.
  | nothing     // The subschema `false`, which is meant to have no value.
  | constraint  // A keyword that an example can break.
  | applicator  // A keyword that only applies other schemas, such as `properties` or `$ref`.
  | detail      // A piece of a constraint, such as one value of an `enum`.

// As in JSON Schema, a condition about one kind of value is met by every other kind.
pub type Condition =
  | all(List<Id>)
  | any(List<Id>)
  | one(List<Id>)
  | negation(Id)
  | kind(Kind)
  | equals(Scalar)
  | bound(Bound)
  | multiple_of(Number)
  | pattern(Frozen<Pattern>)
  | required(Text)
  | inside(Selector, Id)

// An array or an object is spelled out as rules about its parts.
pub type Scalar = Value where it is not :array(_) | :object(_)

// Returns the rules that a condition applies to the same value, and not to a part of it.
pub fn Condition.operands(self) -> List<Id> {
  match self {
    :all(ids) | :any(ids) | :one(ids) => ids
    :negation(inner) => [inner]
    :kind(_)
      | :equals(_)
      | :bound(_)
      | :multiple_of(_)
      | :pattern(_)
      | :required(_)
      | :inside(_, _) => []
  }
}

// Returns the rules that a condition applies, to the same value or to a part of it.
pub fn Condition.applied(self) -> List<Id> {
  if self is :inside(_, inner) { [inner] } else { @operands() }
}

fn Condition.number(self) -> Number? {
  match self {
    :equals(:number(number)) | :multiple_of(number) => number
    :bound(bound) => bound.limit
    else => none
  }
}

pub type Side = lower | upper

// A limit on the measure of the values of one kind.
pub data Bound { kind: Kind, side: Side, limit: Number, is_exclusive: Bool = false }

pub fn Bound.admits(self, measure: Number) -> Bool {
  order = measure.compare(@limit)
  if order == 0 { not @is_exclusive } else { (order > 0) == (@side == :lower) }
}

// Returns the bound that admits just the measures that this one doesn't.
pub fn Bound.opposite(self) -> Bound {
  Bound {
    ..self,
    side: if @side == :lower { :upper } else { :lower },
    is_exclusive: not @is_exclusive,
  }
}

// Names one part of an object or an array.
pub type Key = name(Text) | index(Int)

pub fn Key.token(self) -> Text {
  match self {
    :name(name) => name
    :index(index) => "{index}"
  }
}

// Returns the member or the item that has this key, if the value has one.
pub fn Key.part_of(self, value: Value) -> read Value? {
  from value
  claim if result is some(part) { part.height() < value.height() }

  match (self, value) {
    (:name(name), :object(members)) => (try members.get(name)).value
    (:index(index), :array(items)) => (try items.get(index)).value
    else => none
  }
}

// Says which parts of a value a rule applies to.
pub type Selector = key(Key) | names_except(Set<Text>) | indexes_from(Int)

pub fn Selector.kind(self) -> Kind {
  match self {
    :key(:name(_)) | :names_except(_) => :object
    :key(:index(_)) | :indexes_from(_) => :array
  }
}

pub fn Selector.selects(self, key: Key) -> Bool {
  match self {
    :key(selected) => key == selected
    :names_except(names) => key is :name(name) and not names.has(name)
    :indexes_from(first) => key is :index(index) and index >= first
  }
}

pub fn Rules.root(self) -> Id { Id.at(@list, 0) }

pub fn Rules.at(self, id: Id) -> read Rule { @list[id] }

// Returns the graph from each rule to those that it applies.
pub fn Rules.graph(self) -> Graph {
  Graph.of(@list, (edit edges, rule) => {
    for next in rule.condition.applied() { edges.add(Int(next)) }
  })
}

pub fn Rules.applies_pattern(self, id: Id) -> Bool { @patterned[Int(id)] }

// Returns the rule that a subschema stands for, past any that only pass the value on to one other,
// as a lone `$ref` does. So all the references to a type can share one search for its value.
// allow(deep-input): the reader limits the chain of rules on one value.
pub fn Rules.resolved(self, id: Id) -> Id {
  claim terminates
  decreases @rank(id)

  rule = @at(id)
  if rule.role != :constraint and rule.condition is :all([only]) { @resolved(only) } else { id }
}

pub spec fn Rules.rank(self, id: Id) -> Int { @ranks.get(Int(id)) else 0 }
