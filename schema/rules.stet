// A schema as a graph of rules, and the check of a value against them.

import ../document/number { Number }
import ../document/value { Kind, Value }

pub type Id = index of Rules.list

// The first rule is the root.
pub data Rules { list: List<Rule> }

pub data Rule {
  condition: Condition,
  role: Role,
  location: Text,        // A pointer into the schema, such as #/properties/age/maximum.
  statement: Text = "",  // How a label words the rule, such as "maximum 120".
}

pub type Role =
  | schema      // A subschema, which is met if all of its keywords are.
  | nothing     // The subschema `false`, which is meant to have no value.
  | constraint  // A keyword that an example can break.
  | applicator  // A keyword that only applies other schemas, such as `properties` or `$ref`.
  | detail      // A piece of a constraint, such as one value of an `enum`.

// As in JSON Schema, a condition about one kind of value is met by every other kind.
pub type Condition =
  | all(List<Id>)
  | any(List<Id>)
  | one(List<Id>)
  | negation(Id)
  | kind(Kind)
  | equals(Value)  // Never an array or an object, which are spelled out as rules about their parts.
  | bound(Bound)
  | multiple_of(Number)
  | required(Text)
  | inside(Selector, Id)

// Returns the rules that a condition applies to the same value, and not to a part of it.
pub fn Condition.operands(self) -> List<Id> {
  match self {
    :all(ids) | :any(ids) | :one(ids) => ids
    :negation(inner) => [inner]
    :kind(_) | :equals(_) | :bound(_) | :multiple_of(_) | :required(_) | :inside(_, _) => []
  }
}

pub type Side = lower | upper

// A limit on the measure of the values of one kind.
pub data Bound { kind: Kind, side: Side, limit: Number, is_exclusive: Bool = false }

pub fn Bound.admits(self, measure: Number) -> Bool {
  order = measure.compare(@limit)
  if order == 0 { not @is_exclusive } else { (order > 0) == (@side == :lower) }
}

// Returns the bound that admits just the measures that this one doesn't.
pub fn Bound.opposite(self) -> Bound {
  Bound {
    ..self,
    side: if @side == :lower { :upper } else { :lower },
    is_exclusive: not @is_exclusive,
  }
}

// Names one part of an object or an array.
pub type Key = name(Text) | index(Int)

pub fn Key.token(self) -> Text {
  match self {
    :name(name) => name
    :index(index) => "{index}"
  }
}

// Says which parts of a value a rule applies to.
pub type Selector = key(Key) | names_except(Set<Text>) | indexes_from(Int)

pub fn Selector.kind(self) -> Kind {
  match self {
    :key(:name(_)) | :names_except(_) => :object
    :key(:index(_)) | :indexes_from(_) => :array
  }
}

pub fn Selector.selects(self, key: Key) -> Bool {
  match self {
    :key(selected) => key == selected
    :names_except(names) => key is :name(name) and not names.has(name)
    :indexes_from(first) => key is :index(index) and index >= first
  }
}

pub fn Rules.root(self) -> Id { Id.at(@list, 0) }

pub fn Rules.at(self, id: Id) -> read Rule { @list[id] }

// Lets one value off one rule. The path leads to that value from the one that's being checked.
pub data Waiver { rule: Id, path: [Text] }

// Returns the waiver as it applies to a part of the value, if it does.
fn Waiver.within(self, key: Key) -> Waiver? {
  if (try @path.first()) == key.token() { Waiver { rule: @rule, path: @path[1..] } } else { none }
}

pub fn Rules.accepts(self, id: Id, value: Value, waiver: Waiver? = none) -> Bool {
  if waiver is some(waived) and waived.rule == id and waived.path.is_empty() { return true }

  match @at(id).condition {
    :all(parts) => parts.all(part => @accepts(part, value, waiver))
    :any(branches) => branches.any(branch => @accepts(branch, value, waiver))
    :one(branches) => branches.count(branch => @accepts(branch, value, waiver)) == 1
    :negation(inner) => not @accepts(inner, value, waiver)
    :kind(kind) => value.kind() == kind
    :equals(expected) => value == expected
    :bound(bound) => value.kind() != bound.kind or value.measure() is some(n) and bound.admits(n)
    :multiple_of(step) => if value is :number(number) { number.is_multiple_of(step) } else { true }
    :required(name) => if value is :object(members) { members.has(name) } else { true }
    :inside(selector, inner) =>
      all_selected(value, selector, (key, part) => @accepts(inner, part, waiver?.within(key)))
  }
}

fn all_selected(value: Value, selector: Selector, test: fn(Key, Value) -> Bool) -> Bool {
  match value {
    :object(members) => {
      if selector is :key(key) and key is :name(name) {
        return test(key, members.get(name) else return true)
      }

      members.all((name, member) => not selector.selects(:name(name)) or test(:name(name), member))
    }
    :array(items) => {
      for index, item in items {
        if selector.selects(:index(index)) and not test(:index(index), item) { return false }
      }

      true
    }
    else => true
  }
}
