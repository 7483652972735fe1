// The chains of rules by which a document comes to be checked against a rule.

import graph { Graph }
import ../schema/rules { Id, Rule, Rules }

pub type Routes {
  pub readonly users: Graph,  // From each rule to all that apply it, even if that's by `not`.
  // The rule before each on its shortest route. The root has none, and nor does an unused rule.
  previous: Map<Id, Id>,
}

pub fn Routes.new(rules: Rules) -> Routes {
  var previous = Map<Id, Id>(), queue = Deque<Id>()
  queue.push_back(rules.root())
  while queue.pop_front() is some(id) {
    if blocks_routes(rules.at(id)) { continue }
    for next in rules.at(id).condition.applied() {
      if next == rules.root() or previous.has(next) { continue }
      previous[next] = id
      queue.push_back(next)
    }
  }

  Routes { users: rules.graph().reversed(), previous }
}

// Returns the subschema that has this keyword, or none if no document has to meet it.
pub fn Routes.owner(self, keyword: Id) -> Id? { @previous.get(keyword) }

// Returns the rules on one shortest route from the root to this one.
pub fn Routes.shortest(self, rule: Id) -> Set<Id> {
  var route = Set.of([rule]), at = rule
  while @previous.get(at) is some(earlier) {
    route.add(earlier)
    at = earlier
  }

  route
}

// Returns the rules on any route to this one.
pub fn Routes.all(self, rules: Rules, rule: Id) -> Set<Id> {
  var is_found = List.filled(rules.list.size, false)

  // allow(slow-guard): the list that's checked has one item.
  found = @users.mark_reached(edit is_found, [Int(rule)], (_, user) => {
    not blocks_routes(rules.list[user])
  })

  Set.of(found.map(index => Id.at(rules.list, index)))
}

// No route goes through `not`, since the rules below one say what a document mustn't be.
fn blocks_routes(rule: Rule) -> Bool { rule.condition is :negation(_) }
