// Numbers a document's values, so that its strings can be told apart and replaced.

import ../document/value { Value }
import ../schema/rules { Key, Selector }

// A value is known by its place, which counts from 0 in the order of the text.
pub type Place = index of Places.nodes

pub type Places { nodes: List<Node> = [], pub readonly focus: Place = Place(0) }

type Node {
  value: Frozen<Value>,  // An array or an object keeps the strings that it began with.
  parts: Map<Key, Place> = Map(),
  toward_focus: Place? = none,
  may_change: Bool = true,
}

// The path leads to the focus.
pub fn Places.new(document: Frozen<Value>, path: [Text]) -> Places {
  var places = Places {}
  var focus = places.add(document)
  for token in path {
    edit holder = places.nodes[focus]
    key: Key = if holder.value is :array(_) {
      :index(token.to_int() else panic("an item's token is its index"))
    } else {
      :name(token)
    }

    focus = holder.parts.get(key) else panic("the path is in the document")
    holder.toward_focus = focus
  }

  places.focus = focus
  places
}

// Adds a value and then its parts, and returns the value's place.
// allow(may-not-terminate): a value is at most max_nesting deep.
fn Places.add(edit self, value: Frozen<Value>) -> Place {
  place = Place(@nodes.size)
  @nodes.push(Node { value })
  var parts = Map<Key, Place>()
  match value {
    :array(items) => for index, item in items { parts[:index(index)] = @add(item) }
    :object(members) => for name, member in members { parts[:name(name)] = @add(member) }
    else => {}
  }

  @nodes[place].parts = parts
  place
}

pub fn Places.count(self) -> Size { @nodes.size }

pub fn Places.top(self) -> Place { Place.at(@nodes, 0) }

pub fn Places.is_string(self, place: Place) -> Bool { @nodes[place].value is :string(_) }

// Returns the part of a value that is the focus, or holds it.
pub fn Places.toward_focus(self, place: Place) -> Place? { @nodes[place].toward_focus }

// Returns the parts of a value that a selector selects.
pub fn Places.selected(self, place: Place, selector: Selector) -> List<Place> {
  parts = @nodes[place].parts
  if selector is :key(key) { return [parts.get(key) else return []] }
  parts.filter_map((key, part) => if selector.selects(key) { part } else { none })
}

// From now on, only these strings may be replaced, so only the values that hold one may change.
pub fn Places.limit_changes_to(edit self, strings: [Place]) {
  for edit node in @nodes { node.may_change = false }
  for place in strings { @nodes[place].may_change = true }
  for index in reverse 0..@nodes.size {
    if @nodes[index].parts.any((_, part) => @may_change(part)) { @nodes[index].may_change = true }
  }
}

pub fn Places.may_change(self, place: Place) -> Bool { @nodes[place].may_change }

pub fn Places.replace(edit self, place: Place, take text: Text) {
  require @is_string(place) and @may_change(place)

  @nodes[place].value = Frozen.of(:string(text))
}

// Returns the value at a place, without looking for strings that have been replaced inside it.
pub fn Places.shallow_value(self, place: Place) -> read Value { @nodes[place].value.value }

pub fn Places.document(self) -> Frozen<Value> { @value(@top()) }

// Returns the value at a place as it is by now.
// allow(may-not-terminate): a value is at most max_nesting deep.
pub fn Places.value(self, place: Place) -> Frozen<Value> {
  node = @nodes[place]
  match node.value {
    _ if not node.may_change => node.value
    :array(_) => Frozen.of(:array(node.parts.map((_, part) => @value(part))))
    :object(_) =>
      Frozen.of(:object(Map.of_pairs(node.parts.map((key, part) => (key.token(), @value(part))))))
    else => node.value
  }
}
