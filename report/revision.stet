// An example whose strings can be replaced by samples, so long as it stays true to its label. It
// decides as ./audit would, but only looks again at the verdicts that a string has a part in.

import ../document/value { Value }
import ../schema/check { Waiver }
import ../schema/format { Format }
import ../schema/rules { Id, Key, Rules, Selector }
import ../search/probe { Probe }
import ./audit
import ./circuit { Circuit, Wire }

// A value in the document is known by its place, which counts from 0 in the order of the text.
pub type Revision {
  probe: Probe,
  places: List<Place> = [],
  pub readonly focus: Size = 0,
  circuit: Circuit = Circuit(),
  wires: Map<Question, Wire> = Map(),
  is_true: Wire = :fixed(true),
}

type Place {
  value: Frozen<Value>,  // An array or an object still has its first strings.
  parts: Map<Key, Size> = Map(),
  lead: Size? = none,                     // The part that is the focus, or holds it.
  switches: List<(Question, Size)> = [],  // The verdicts on a string that a sample could change.
}

// What's asked about a rule and the value at a place.
data Question { rule: Id, place: Size, sense: Sense }

type Sense =
  | meets
  | meets_waived  // It does with the probe's rule waived at the focus, which is at or below it.
  | leads         // The focus is reached through this rule, and does what the probe asks.
  | shows         // This is the focus, and it does what the probe asks.

// The document has to be true to the probe at the path.
pub fn Revision.new(rules: Rules, probe: Probe, document: Frozen<Value>, path: [Text]) -> Revision {
  var revision = Revision { probe }
  _ = revision.add_place(document)
  for token in path {
    edit holder = revision.places[revision.focus]
    key: Key = if holder.value is :array(_) {
      :index(token.to_int() else panic("an item's token is its index"))
    } else {
      :name(token)
    }

    part = holder.parts.get(key) else panic("the path is in the document")
    holder.lead = part
    revision.focus = part
  }

  root = rules.root()
  var needs: List<Wire> = [revision.keeps(rules, root, 0), revision.ask(rules, root, 0, :leads)]
  if probe.aim.breaks() {
    is_valid = revision.ask(rules, root, 0, :meets)
    needs.push(revision.circuit.none_of([is_valid]))
  }

  revision.is_true = revision.circuit.all(needs)
  revision
}

// allow(may-not-terminate): a value is at most max_nesting deep.
fn Revision.add_place(edit self, value: Frozen<Value>) -> Size {
  place = @places.size
  @places.push(Place { value })
  var parts = Map<Key, Size>()
  match value {
    :array(items) => for index, item in items { parts[:index(index)] = @add_place(item) }
    :object(members) => for name, member in members { parts[:name(name)] = @add_place(member) }
    else => {}
  }

  @places[place].parts = parts
  place
}

// Returns the value at a place, with the samples that it has by now.
// allow(may-not-terminate): a value is at most max_nesting deep.
pub fn Revision.value(self, place: Size) -> Frozen<Value> {
  parts = @places[place].parts
  match @places[place].value {
    :array(_) => Frozen.of(:array(parts.map((_, part) => @value(part))))
    :object(_) =>
      Frozen.of(:object(Map.of_pairs(parts.map((key, part) => (key.token(), @value(part))))))
    else => @places[place].value
  }
}

// Replaces a string by the sample of one of the schema's formats. If that would make the example
// untrue to its label, it changes nothing and returns false.
pub fn Revision.try_sample(edit self, rules: Rules, place: Size, format: Format) -> Bool {
  sample = Value.string(format.sample)
  switches = copy @places[place].switches
  before = switches.map(((_, switch)) => (switch, @circuit.is_on(:gate(switch))))
  for (question, switch) in switches { @circuit.set(switch, @judge(rules, question, sample)) }
  if not @circuit.is_on(@is_true) {
    for (switch, was_on) in before { @circuit.set(switch, was_on) }
    return false
  }

  @places[place].value = Frozen.of(sample)
  true
}

// Returns the formats of each string that has any, in the order of their places and then the
// table's.
pub fn Revision.formats(edit self, rules: Rules) -> List<(Size, Format)> {
  var held = Set<(Id, Size)>()
  @find_held(rules, rules.root(), 0, edit held)
  strings = held.keys().filter(((_, place)) => @places[place].value is :string(_))
  var formats = strings.filter_map(((schema, place)) => (place, try rules.at(schema).format))
  formats.sort_by(((place, format)) => (place, Int(format)))
  formats.dedup()
  formats
}

// Adds the subschemas that a value and its parts are held to by way of this rule, with their
// places.
// allow(may-not-terminate): the reader limits the chain of rules on one value, and how deep values
// nest.
fn Revision.find_held(edit self, rules: Rules, id: Id, place: Size, edit held: Set<(Id, Size)>) {
  rule = rules.at(id)
  if rule.role == :schema and not held.add((id, place)) { return }

  match rule.condition {
    :all(ids) => for next in ids { @find_held(rules, next, place, edit held) }
    :any(branches) | :one(branches) => for branch in branches {
      if rules.at(branch).role != :schema { continue }
      is_taken = @keeps(rules, branch, place)
      if @circuit.is_on(is_taken) { @find_held(rules, branch, place, edit held) }
    }
    :inside(selector, inner) => for part in @selected(place, selector) {
      @find_held(rules, inner, part, edit held)
    }
    else => {}
  }
}

// Whether a value meets a rule, apart from what the example breaks.
fn Revision.keeps(edit self, rules: Rules, rule: Id, place: Size) -> Wire {
  is_waived = @probe.aim.breaks() and (place == @focus or @places[place].lead is not none)
  @ask(rules, rule, place, if is_waived { :meets_waived } else { :meets })
}

// References let exponentially many routes meet at a subschema, so those answers are kept.
// allow(may-not-terminate): the reader limits the chain of rules on one value, and how deep values
// nest.
fn Revision.ask(edit self, rules: Rules, rule: Id, place: Size, sense: Sense) -> Wire {
  question = Question { rule, place, sense }
  is_kept = rules.at(rule).role == :schema
  if is_kept and @wires.get(question) is some(known) { return known }

  wire = if sense == :leads {
    @wire_leads(rules, rule, place)
  } else if @places[place].value is :string(_) {
    @wire_string(rules, question)
  } else if sense == :shows {
    @wire_shows(rules)
  } else {
    @wire_meets(rules, question)
  }

  if is_kept { @wires[question] = wire }
  wire
}

fn Revision.wire_string(edit self, rules: Rules, question: Question) -> Wire {
  verdict = @judge(rules, question, @places[question.place].value)
  if rules.formats.all(format => @judge(rules, question, :string(format.sample)) == verdict) {
    return :fixed(verdict)
  }

  switch = @circuit.switch(verdict)
  @places[question.place].switches.push((question, switch))
  :gate(switch)
}

// Answers a question that doesn't depend on any part of the value.
fn Revision.judge(self, rules: Rules, question: Question, value: Value) -> Bool {
  match question.sense {
    :meets => check.accepts(rules, question.rule, value)
    :meets_waived =>
      check.accepts(rules, question.rule, value, Waiver { rule: @probe.rule, path: [] })
    :shows => audit.shows(rules, @probe, value)
    :leads => panic("a lead is always wired from other answers")
  }
}

fn Revision.wire_meets(edit self, rules: Rules, question: Question) -> Wire {
  Question { rule, place, sense } = question
  if sense == :meets_waived and rule == @probe.rule and place == @focus { return :fixed(true) }

  var inputs = List<Wire>()
  condition = rules.at(rule).condition
  match condition {
    :all(ids) | :any(ids) | :one(ids) => for id in ids {
      input = @ask(rules, id, place, sense)
      if (condition, input) is (:all(_), :fixed(false)) | (:any(_), :fixed(true)) { return input }
      inputs.push(input)
    }
    :negation(inner) => inputs.push(@ask(rules, inner, place, sense))
    :inside(selector, inner) => for part in @selected(place, selector) {
      inputs.push(
        @ask(rules, inner, part, if part == @places[place].lead { sense } else { :meets })
      )
    }
    else => return :fixed(@judge(rules, question, @places[place].value))
  }

  match condition {
    :any(_) => @circuit.any(inputs)
    :one(_) => @circuit.between(inputs, 1, 1)
    :negation(_) => @circuit.none_of(inputs)
    else => @circuit.all(inputs)
  }
}

// It's taken as given that the value keeps this rule, so only a branch on the way has to be
// checked.
fn Revision.wire_leads(edit self, rules: Rules, rule: Id, place: Size) -> Wire {
  if rule == @probe.rule and place == @focus { return @ask(rules, rule, place, :shows) }

  var ways = List<Wire>()
  match rules.at(rule).condition {
    :all(ids) => for id in ids { ways.push(@ask(rules, id, place, :leads)) }
    :any(branches) | :one(branches) => for branch in branches {
      way = @ask(rules, branch, place, :leads)
      if way == :fixed(false) { continue }
      is_taken = @keeps(rules, branch, place)
      ways.push(@circuit.all([way, is_taken]))
    }
    :inside(selector, inner) => if @places[place].lead is some(part)
        and @selected(place, selector).has(part) {
      return @ask(rules, inner, part, :leads)
    }
    else => {}
  }

  @circuit.any(ways)
}

// A focus that isn't a string keeps its kind and its parts, so only its branches can change. That
// it still breaks its constraint follows from the document's being valid with just that waived.
fn Revision.wire_shows(edit self, rules: Rules) -> Wire {
  match (@probe.aim, rules.at(@probe.rule).condition) {
    (:alternative(index), :any(branches) | :one(branches)) =>
      @ask(rules, branches[index], @focus, :meets)
    (:outside | :overlap, :one(branches)) => {
      matches = branches.map(branch => @ask(rules, branch, @focus, :meets))
      if @probe.aim == :overlap { @circuit.any(matches) } else { @circuit.none_of(matches) }
    }
    else => :fixed(true)
  }
}

// Returns the places of the parts of a value that a selector selects.
fn Revision.selected(self, place: Size, selector: Selector) -> List<Size> {
  parts = @places[place].parts
  if selector is :key(key) { return [parts.get(key) else return []] }
  parts.filter_map((key, part) => if selector.selects(key) { part } else { none })
}
