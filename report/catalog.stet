// What's known of a schema's formats whatever the example, so that it's only worked out once.

import ../document/value { Value }
import ../schema/check { Memo }
import ../schema/format { Format }
import ../schema/rules { Id, Rules }

pub type Catalog {
  leads_to_format: List<Bool>,
  is_shared: List<Bool>,
  verdicts: Map<Format, List<Bool>>,  // Whether each format's sample meets each rule.
}

pub fn Catalog.new(rules: Rules) -> Catalog {
  applied = rules.graph()
  users = applied.reversed()
  Catalog {
    is_shared: List.filled_by(rules.list.size, index => users.successors(index).size > 1),
    leads_to_format: applied.ancestors(rules.list.map(rule => rule.format is not none)),
    verdicts: Map.of(rules.formats, format => (format, verdicts_on(rules, :string(format.sample)))),
  }
}

// Whether a rule could give a format to its value, or to any part of it.
pub fn Catalog.leads_to_format(self, rule: Id) -> Bool { @leads_to_format[Int(rule)] }

// Whether several rules apply this one. Only then can two routes meet at it.
pub fn Catalog.is_shared(self, rule: Id) -> Bool { @is_shared[Int(rule)] }

// Whether the sample of one of the schema's formats meets a rule.
pub fn Catalog.meets(self, rule: Id, format: Format) -> Bool {
  (@verdicts.get(format) else panic("the schema names this format"))[Int(rule)]
}

fn verdicts_on(rules: Rules, sample: Value) -> List<Bool> {
  var memo = Memo {}, verdicts = List<Bool>()
  for id: Id, _ in rules.list {
    verdicts.push(check.meets(rules, id, sample, none, edit memo))
  }

  verdicts
}
