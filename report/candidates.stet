// Finds which formats a document's strings have, by walking the rules and the document together.

import ../schema/format { Format }
import ../schema/rules { Id, Rules }
import ../search/probe { Probe }
import ./catalog { Catalog }
import ./places { Place, Places }

// A format that a string has, and whose sample it may take.
pub data Candidate { place: Place, format: Format, is_from_rival: Bool = false }

// A rule, and a value that's held to it.
pub data Visit { rule: Id, place: Place }

// Returns each string that has a format with some choice of branches. A sample can change which are
// taken, so any of these may come to need one.
pub fn strings_with_formats(rules: Rules, catalog: Catalog, places: Places) -> List<Place> {
  var walk = Walk {}
  walk.run(rules, catalog, places, [at_top(rules, places)], _ => true).map(each => each.place)
}

// Returns the formats that the strings have in the branches that are taken, in the order to try
// them: by place, then with those from a rival last, and then as their table lists them.
pub fn find_candidates(
  rules: Rules,
  catalog: Catalog,
  places: Places,
  probe: Probe,
  is_taken: fn(Visit) -> Bool,
) -> List<Candidate> {
  // The rivals are put off, so that they only add what can't be reached without them.
  var walk = Walk {}, rivals = List<Visit>()
  var found = walk.run(rules, catalog, places, [at_top(rules, places)], branch => {
    if not is_taken(branch.visit) { return false }
    if not branch.is_rival(rules, probe) { return true }
    rivals.push(branch.visit)
    false
  })

  for candidate in walk.run(rules, catalog, places, rivals, branch => is_taken(branch.visit)) {
    found.push(Candidate { ..candidate, is_from_rival: true })
  }

  found.sort_by(each => (Int(each.place), each.is_from_rival, Int(each.format)))
  found.dedup_by(each => (each.place, each.format))
  found
}

fn at_top(rules: Rules, places: Places) -> Visit {
  Visit { rule: rules.root(), place: places.top() }
}

// One branch of an anyOf or a oneOf, which the walk may go into.
data Branch { union: Id, index: Size, visit: Visit }

// In the example for a branch of an anyOf, that anyOf's other branches are its rivals.
fn Branch.is_rival(self, rules: Rules, probe: Probe) -> Bool {
  @union == probe.rule
    and rules.at(@union).condition is :any(_)
    and probe.aim is :alternative(shown)
    and shown != @index
}

// References let exponentially many routes meet at a subschema, so a walk visits each only once.
type Walk { seen: Set<Visit> = Set() }

// Returns the formats that the starts lead to, apart from those that an earlier run came to. It
// goes into no `not`, and into no value that can't change.
fn Walk.run(
  edit self,
  rules: Rules,
  catalog: Catalog,
  places: Places,
  starts: [Visit],
  should_enter: fn(Branch) -> Bool,
) -> List<Candidate> {
  var found = List<Candidate>(), pending = copy starts
  while pending.pop() is some(visit) {
    place = visit.place
    if not catalog.leads_to_format(visit.rule) or not places.may_change(place) { continue }
    if catalog.is_shared(visit.rule) and not @seen.add(visit) { continue }

    rule = rules.at(visit.rule)
    if rule.format is some(format) and places.is_string(place) {
      found.push(Candidate { place, format })
    }

    match rule.condition {
      :all(parts) => for part in parts { pending.push(Visit { rule: part, place }) }
      :any(branches) | :one(branches) => for index, id in branches {
        branch = Branch { union: visit.rule, index, visit: Visit { rule: id, place } }
        if catalog.leads_to_format(id) and should_enter(branch) { pending.push(branch.visit) }
      }
      :inside(selector, inner) => for part in places.selected(place, selector) {
        pending.push(Visit { rule: inner, place: part })
      }
      else => {}
    }
  }

  found
}
