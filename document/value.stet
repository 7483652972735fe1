// JSON values with exact numbers.

import json
import ./number { Number }

// How many levels of arrays and objects a schema or a document may have. The functions that walk
// them are recursive, so this keeps them within the stack.
pub const max_nesting = 100

// Parts are shared, since most examples of a schema differ from each other in just one place.
pub type Value =
  | null
  | boolean(Bool)
  | number(Number)
  | string(Text)
  | array(List<Frozen<Value>>)
  | object(Map<Text, Frozen<Value>>)

// The cases are named as JSON Schema names them. Among equally small examples, the first wins.
pub type Kind = null | boolean | number | string | array | object

pub fn Value.kind(self) -> Kind {
  match self {
    :null => :null
    :boolean(_) => :boolean
    :number(_) => :number
    :string(_) => :string
    :array(_) => :array
    :object(_) => :object
  }
}

// Returns the quantity that a limit applies to: a number itself, or a count of characters, items or
// members.
pub fn Value.measure(self) -> Number? {
  match self {
    :null | :boolean(_) => none
    :number(number) => number
    :string(text) => Number(text.char_count())
    :array(items) => Number(items.size)
    :object(members) => Number(members.size)
  }
}

// Returns how many levels a value has. Each part has fewer, which is why a walk over them ends.
pub spec fn Value.height(self) -> Int {
  claim result >= 0
  claim if self is :array(items) {
    every item in items { item.height() < result }
  }

  claim if self is :object(members) {
    every _, member in members { member.height() < result }
  }

  var height = 0
  match self {
    :array(items) => for index, item in items {
      invariant height >= 0 and every earlier in items[..index] { earlier.height() < height }
      height = max(height, item.height() + 1)
    }
    :object(members) => for _, member in members { height = max(height, member.height() + 1) }
    else => {}
  }

  height
}

// Returns the part that a pointer's tokens lead to.
pub fn Value.at(self, tokens: [Text]) -> read Value? {
  [token, ..] = tokens else return self
  match self {
    :object(members) => (try members.get(token)).at(tokens[1..])
    :array(items) => {
      index = try token.to_int()
      if token == "{index}" { (try items.get(index)).at(tokens[1..]) } else { none }
    }
    else => none
  }
}

// Parses JSON, and refuses what can't be held exactly.
pub fn parse_json(source: Str) -> json.Doc fails json.Error {
  doc = json.parse_with(source, json.Options { max_depth: max_nesting })
  if json.has_lone_surrogate(source) { fail doc.root().error("has half of a surrogate pair") }
  doc
}

pub fn Value.parse(source: Str) -> Value fails json.Error { Value.read(parse_json(source).root()) }

// allow(may-not-terminate): it walks parsed JSON, which is at most max_nesting deep.
pub fn Value.read(node: json.Node) -> Value fails json.Error {
  match node.value() {
    :null => :null
    :bool(flag) => :boolean(flag)
    :number(source) => :number(Number.parse(source) else fail node.error("has too many digits"))
    :text(text) => :string(text)
    :list(items) => :array(items.map(item => Frozen.of(Value.read(item))))
    :object(members) => {
      var values = Map<Text, Frozen<Value>>()
      for member in members { values[member.name] = Frozen.of(Value.read(member.value)) }
      :object(values)
    }
    :missing | :raw => fail node.error("is missing")
  }
}

// Returns the value as JSON with no spaces.
pub fn Value.json(self) -> Text {
  var out = ""
  @write(edit out)
  out
}

fn Value.write(self, edit out: Text) {
  match self {
    :null => out.add("null")
    :boolean(flag) => out.add("{flag}")
    :number(number) => out.add("{number}")
    :string(text) => out.add(json.quote(text))
    :array(items) => {
      out.push('[')
      for index, item in items {
        if index > 0 { out.push(',') }
        item.write(edit out)
      }

      out.push(']')
    }
    :object(members) => {
      var separator = ""
      out.push('{')
      for name, member in members {
        out.add("{separator}{json.quote(name)}:")
        member.write(edit out)
        separator = ","
      }

      out.push('}')
    }
  }
}
