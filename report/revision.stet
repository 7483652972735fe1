// An example whose strings can be replaced by samples, so long as it stays true to its label. It
// decides as ./audit would, but only looks again at the verdicts that a string has a part in.

import ../document/value { Value }
import ../schema/check { Waiver }
import ../schema/format { Format }
import ../schema/rules { Id, Rules }
import ../search/probe { Probe }
import ./audit
import ./catalog { Catalog }
import ./circuit { Circuit, Switch, Wire }
import ./places { Place, Places }

pub type Revision {
  catalog: Frozen<Catalog>,
  probe: Probe,
  pub readonly places: Places,
  circuit: Circuit = Circuit(),
  wires: Map<Question, Wire> = Map(),
  // The verdicts on each string that a sample could change.
  switches: SideTable<Place, List<(Question, Switch)>>,
  is_true: Wire = :fixed(true),
  final_formats: List<(Place, Format)>? = none,  // They're kept if no sample could change them.
}

// What's asked about a rule and the value at a place.
data Question { rule: Id, place: Place, sense: Sense }

type Sense =
  | meets
  | meets_waived  // It does with the probe's rule waived at the focus, which is at or below it.
  | breaks
  | leads            // The focus is reached through this rule, and does what the probe asks.
  | leads_and_keeps  // And the value meets the rule, apart from what the example breaks.
  | shows            // This is the focus, and it does what the probe asks.

// The document has to be true to the probe at the path.
pub fn Revision.new(
  rules: Rules,
  catalog: Frozen<Catalog>,
  probe: Probe,
  document: Frozen<Value>,
  path: [Text],
) -> Revision {
  places = Places(document, path)
  top = places.top()
  var revision = Revision {
    catalog,
    probe,
    switches: SideTable.with_size(places.count(), []),
    places,
  }

  revision.mark_changing(rules)
  if not revision.places.may_change(top) { return revision }

  var needs = ask_each([rules.root()], top, :leads_and_keeps)
  if probe.aim.breaks() { needs += ask_each([rules.root()], top, :breaks) }
  wires = needs.map(need => revision.wire(rules, need))
  revision.is_true = revision.circuit.all(wires)
  revision
}

// Which branches are taken can change, so this goes into all of them.
fn Revision.mark_changing(edit self, rules: Rules) {
  var seen = Set<(Id, Place)>(), held: List<(Id, Place)> = [(rules.root(), @places.top())]
  var strings = List<Place>()
  while held.pop() is some((id, place)) {
    rule = rules.at(id)
    if not @catalog.leads_to_format(id) { continue }
    if rule.format is not none and @places.is_string(place) { strings.push(place) }

    match rule.condition {
      :all([target]) if rule.role == :applicator and not seen.add((target, place)) => {}
      :all(ids) | :any(ids) | :one(ids) => for next in ids { held.push((next, place)) }
      :inside(selector, inner) => for part in @places.selected(place, selector) {
        held.push((inner, part))
      }
      else => {}
    }
  }

  @places.allow_changes(strings)
}

// Replaces a string that may change by the sample of one of the schema's formats. If that would
// make the example untrue to its label, it changes nothing and returns false.
pub fn Revision.try_sample(edit self, rules: Rules, place: Place, format: Format) -> Bool {
  require @places.may_change(place)

  switches = copy @switches[place]
  before = switches.map(((_, switch)) => (switch, @circuit.is_on(switch.wire())))
  for (question, switch) in switches {
    @circuit.set(switch, @judge_sample(rules, question, format))
  }

  if not @circuit.is_on(@is_true) {
    for (switch, was_on) in before { @circuit.set(switch, was_on) }
    return false
  }

  @places.replace(place, format.sample)
  true
}

// Returns the formats of each string that has any, by place and then in the table's order. But in
// the example for a branch of an anyOf, those that only come from its rivals are a string's last.
// One that it has both ways may come again there.
pub fn Revision.formats(edit self, rules: Rules) -> List<(Place, Format)> {
  if @final_formats is some(known) { return known }

  var found = List<(Place, Bool, Format)>(), seen = Set<(Id, Place)>(), is_final = true

  // A rival waits at the front, so whatever can be reached without one is reached first.
  var held = Deque<(Id, Place, Bool)>()
  held.push_back((rules.root(), @places.top(), false))
  while held.pop_back() is some((id, place, is_in_rival)) {
    if not @catalog.leads_to_format(id) or not @places.may_change(place) { continue }
    rule = rules.at(id)
    if rule.role == :schema and not seen.add((id, place)) { continue }
    if rule.format is some(format) and @places.is_string(place) {
      found.push((place, is_in_rival, format))
    }

    match rule.condition {
      :all(ids) => for next in ids { held.push_back((next, place, is_in_rival)) }
      :any(branches) | :one(branches) => for index, branch in branches {
        if not @catalog.leads_to_format(branch) { continue }
        is_taken = @wire(rules, @keeps(branch, place))
        if is_taken is :gate(_) { is_final = false }
        if not @circuit.is_on(is_taken) { continue }
        if @is_rival(rules, id, index) {
          held.push_front((branch, place, true))
        } else {
          held.push_back((branch, place, is_in_rival))
        }
      }
      :inside(selector, inner) => for part in @places.selected(place, selector) {
        held.push_back((inner, part, is_in_rival))
      }
      else => {}
    }
  }

  found.sort_by(((place, is_in_rival, format)) => (place, is_in_rival, Int(format)))
  var formats = found.map(((place, _, format)) => (place, format))
  formats.dedup()
  if is_final { @final_formats = formats }
  formats
}

// Whether the example is for another branch of the same anyOf.
fn Revision.is_rival(self, rules: Rules, union: Id, index: Size) -> Bool {
  union == @probe.rule
    and rules.at(union).condition is :any(_)
    and @probe.aim is :alternative(shown)
    and shown != index
}

// Asks whether a value meets a rule, apart from what the example breaks.
fn Revision.keeps(self, rule: Id, place: Place) -> Question {
  is_waived =
    @probe.aim.breaks() and (place == @places.focus or @places.toward_focus(place) is not none)
  Question { rule, place, sense: if is_waived { :meets_waived } else { :meets } }
}

// How an answer follows from others, and the wires that they have so far.
data Formula { logic: Logic, inputs: List<Question> = [], wires: List<Wire> = [] }

type Logic = all | any | one | none_of

fn Formula.just(wire: Wire) -> Formula { Formula { logic: :all, wires: [wire] } }

// Returns the next input that needs a wire, unless the last one settled the answer for good.
fn Formula.next(self) -> Question? {
  if (@logic, @wires.last()) is (:all, some(:fixed(false))) | (:any, some(:fixed(true))) {
    return none
  }

  @inputs.get(@wires.size)
}

// Returns the wire that answers a question. It keeps its own stack, since the longest chains of
// rules in the deepest document would overflow a host's.
fn Revision.wire(edit self, rules: Rules, first: Question) -> Wire {
  var pending: List<(Question, Formula)> = [(first, @formula(rules, first))]
  loop {
    top = pending.size - 1
    if pending[top].1.next() is some(input) {
      pending.push((input, @formula(rules, input)))
      continue
    }

    (question, formula) = pending.remove(top)
    wire = match formula.logic {
      :all => @circuit.all(formula.wires)
      :any => @circuit.any(formula.wires)
      :one => @circuit.between(formula.wires, 1, 1)
      :none_of => @circuit.between(formula.wires, 0, 0)
    }

    // References let exponentially many routes meet at a subschema.
    if rules.at(question.rule).role == :schema { @wires[question] = wire }
    if top == 0 { return wire }
    pending[top - 1].1.wires.push(wire)
  }
}

fn Revision.formula(edit self, rules: Rules, question: Question) -> Formula {
  if @wires.get(question) is some(known) { return Formula.just(known) }

  Question { rule, place, sense } = question
  match sense {
    :leads => @leads_formula(rules, question)
    :leads_and_keeps => Formula {
      logic: :all,
      inputs: [Question { ..question, sense: :leads }, @keeps(rule, place)],
    }
    :breaks => Formula { logic: :none_of, inputs: [Question { ..question, sense: :meets }] }
    _ if @is_settled(rules, question) =>
      Formula.just(:fixed(@judge(rules, question, @places.shallow_value(place))))
    _ if @places.may_change(place) and @places.is_string(place) =>
      Formula.just(@wire_string(rules, question))
    :shows => @shows_formula(rules)
    :meets | :meets_waived => @meets_formula(rules, question)
  }
}

// Whether an answer is best found at once, since no sample can change it. A reference is followed
// first, so that all those to one type share its answer.
fn Revision.is_settled(self, rules: Rules, question: Question) -> Bool {
  not @places.may_change(question.place)
    and @places.toward_focus(question.place) is none
    and rules.resolved(question.rule) == question.rule
}

fn Revision.wire_string(edit self, rules: Rules, question: Question) -> Wire {
  verdict = @judge(rules, question, @places.shallow_value(question.place))
  if rules.formats.all(format => @judge_sample(rules, question, format) == verdict) {
    return :fixed(verdict)
  }

  switch = @circuit.switch(verdict)
  @switches[question.place].push((question, switch))
  switch.wire()
}

fn Revision.judge_sample(self, rules: Rules, question: Question, format: Format) -> Bool {
  if question.sense == :meets { return @catalog.meets(question.rule, format) }
  @judge(rules, question, :string(format.sample))
}

// Answers a question that doesn't depend on any part of the value that is the focus or may change.
fn Revision.judge(self, rules: Rules, question: Question, value: Value) -> Bool {
  if question.sense == :shows { return audit.shows(rules, @probe, value) }
  is_waived = question.sense == :meets_waived and question.place == @places.focus
  waiver = if is_waived { Waiver { rule: @probe.rule, path: [] } } else { none }
  check.accepts(rules, question.rule, value, waiver)
}

fn Revision.meets_formula(self, rules: Rules, question: Question) -> Formula {
  Question { rule, place, sense } = question
  if sense == :meets_waived and rule == @probe.rule and place == @places.focus {
    return Formula.just(:fixed(true))
  }

  match rules.at(rule).condition {
    :all(ids) => Formula { logic: :all, inputs: ask_each(ids, place, sense) }
    :any(ids) => Formula { logic: :any, inputs: ask_each(ids, place, sense) }
    :one(ids) => Formula { logic: :one, inputs: ask_each(ids, place, sense) }
    :negation(inner) => Formula { logic: :none_of, inputs: ask_each([inner], place, sense) }
    :inside(selector, inner) => Formula {
      logic: :all,
      inputs: @places.selected(place, selector).map(part => if sense == :meets_waived {
        @keeps(inner, part)
      } else {
        Question { rule: inner, place: part, sense }
      }),
    }
    else => Formula.just(:fixed(@judge(rules, question, @places.shallow_value(place))))
  }
}

// It's taken as given that the value keeps the rule, so only a branch on the way has to be checked.
fn Revision.leads_formula(self, rules: Rules, question: Question) -> Formula {
  Question { rule, place, .. } = question
  ways: List<Question> = match rules.at(rule).condition {
    _ if rule == @probe.rule and place == @places.focus => ask_each([rule], place, :shows)
    :all(ids) => ask_each(ids, place, :leads)
    // No probe is for a piece of an enum, or for anything inside one.
    :any(branches) | :one(branches) =>
      ask_each(branches.filter(branch => rules.at(branch).role != :detail), place, :leads_and_keeps)
    :inside(selector, inner)
      if @places.toward_focus(place) is some(part)
        and @places.selected(place, selector).has(part) => ask_each([inner], part, :leads)
    else => []
  }

  Formula { logic: :any, inputs: ways }
}

// A focus that isn't a string keeps its kind and its parts, so only its branches can change. That
// it still breaks its constraint follows from the document's being valid with just that waived.
fn Revision.shows_formula(self, rules: Rules) -> Formula {
  match (@probe.aim, rules.at(@probe.rule).condition) {
    (:alternative(index), :any(ids) | :one(ids)) => Formula {
      logic: :all,
      inputs: ask_each([ids[index]], @places.focus, :meets),
    }
    (:outside, :one(ids)) => Formula {
      logic: :none_of,
      inputs: ask_each(ids, @places.focus, :meets),
    }
    (:overlap, :one(ids)) => Formula { logic: :any, inputs: ask_each(ids, @places.focus, :meets) }
    else => Formula.just(:fixed(true))
  }
}

fn ask_each(ids: [Id], place: Place, sense: Sense) -> List<Question> {
  ids.map(rule => Question { rule, place, sense })
}
