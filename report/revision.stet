// An example whose strings can be replaced by samples, so long as it stays true to its label.

import ../document/value { Value }
import ../schema/format { Format }
import ../schema/rules { Id, Rules }
import ../search/probe { Probe }
import ./catalog { Catalog }
import ./places { Place, Places }
import ./verdicts { Verdicts }

pub type Revision {
  catalog: Frozen<Catalog>,
  probe: Probe,
  pub readonly places: Places,
  verdicts: Verdicts,
  final_formats: List<(Place, Format)>? = none,  // They're kept if no sample could change them.
}

// The document has to be true to the probe at the path.
pub fn Revision.new(
  rules: Rules,
  catalog: Frozen<Catalog>,
  probe: Probe,
  document: Frozen<Value>,
  path: [Text],
) -> Revision {
  var places = Places(document, path)
  mark_changing(rules, catalog, edit places)
  verdicts = Verdicts(rules, catalog, probe, places)
  Revision { catalog, probe, places, verdicts }
}

// Which branches are taken can change, so this goes into all of them.
fn mark_changing(rules: Rules, catalog: Catalog, edit places: Places) {
  var seen = Set<(Id, Place)>(), held: List<(Id, Place)> = [(rules.root(), places.top())]
  var strings = List<Place>()
  while held.pop() is some((id, place)) {
    rule = rules.at(id)
    if not catalog.leads_to_format(id) { continue }
    if rule.format is not none and places.is_string(place) { strings.push(place) }

    match rule.condition {
      :all([target]) if rule.role == :applicator and not seen.add((target, place)) => {}
      :all(ids) | :any(ids) | :one(ids) => for next in ids { held.push((next, place)) }
      :inside(selector, inner) => for part in places.selected(place, selector) {
        held.push((inner, part))
      }
      else => {}
    }
  }

  places.allow_changes(strings)
}

// Replaces a string that may change by the sample of one of the schema's formats. If that would
// make the example untrue to its label, it changes nothing and returns false.
pub fn Revision.try_sample(edit self, rules: Rules, place: Place, format: Format) -> Bool {
  require @places.may_change(place)

  if not @verdicts.try_sample(rules, @places, place, format) { return false }
  @places.replace(place, format.sample)
  true
}

// Returns the formats of each string that has any, by place and then in the table's order. But in
// the example for a branch of an anyOf, those that only come from its rivals are a string's last.
// One that it has both ways may come again there.
pub fn Revision.formats(edit self, rules: Rules) -> List<(Place, Format)> {
  if @final_formats is some(known) { return known }

  var found = List<(Place, Bool, Format)>(), seen = Set<(Id, Place)>(), is_final = true

  // A rival waits at the front, so whatever can be reached without one is reached first.
  var held = Deque<(Id, Place, Bool)>()
  held.push_back((rules.root(), @places.top(), false))
  while held.pop_back() is some((id, place, is_in_rival)) {
    if not @catalog.leads_to_format(id) or not @places.may_change(place) { continue }
    rule = rules.at(id)
    if rule.role == :schema and not seen.add((id, place)) { continue }
    if rule.format is some(format) and @places.is_string(place) {
      found.push((place, is_in_rival, format))
    }

    match rule.condition {
      :all(ids) => for next in ids { held.push_back((next, place, is_in_rival)) }
      :any(branches) | :one(branches) => for index, branch in branches {
        if not @catalog.leads_to_format(branch) { continue }
        is_taken = @verdicts.takes(rules, @places, branch, place)
        if is_taken is :gate(_) { is_final = false }
        if not @verdicts.is_on(is_taken) { continue }
        if @is_rival(rules, id, index) {
          held.push_front((branch, place, true))
        } else {
          held.push_back((branch, place, is_in_rival))
        }
      }
      :inside(selector, inner) => for part in @places.selected(place, selector) {
        held.push_back((inner, part, is_in_rival))
      }
      else => {}
    }
  }

  found.sort_by(((place, is_in_rival, format)) => (place, is_in_rival, Int(format)))
  var formats = found.map(((place, _, format)) => (place, format))
  formats.dedup()
  if is_final { @final_formats = formats }
  formats
}

// Whether the example is for another branch of the same anyOf.
fn Revision.is_rival(self, rules: Rules, union: Id, index: Size) -> Bool {
  union == @probe.rule
    and rules.at(union).condition is :any(_)
    and @probe.aim is :alternative(shown)
    and shown != index
}
