// An example whose strings can be replaced by samples, so long as it stays true to its label.

import ../document/value { Value }
import ../schema/format { Format }
import ../schema/rules { Rules }
import ../search/probe { Probe }
import ./candidates { Candidate, find_candidates, strings_with_formats }
import ./catalog { Catalog }
import ./places { Place, Places }
import ./verdicts { Verdicts }

pub type Revision {
  catalog: Frozen<Catalog>,
  probe: Probe,
  pub readonly places: Places,
  verdicts: Verdicts,
  final_candidates: List<Candidate>? = none,  // They're kept if no sample could change them.
}

// The document has to be true to the probe at the path.
pub fn Revision.new(
  rules: Rules,
  catalog: Frozen<Catalog>,
  probe: Probe,
  document: Frozen<Value>,
  path: [Text],
) -> Revision {
  var places = Places(document, path)
  places.limit_changes_to(strings_with_formats(rules, catalog, places))
  verdicts = Verdicts(rules, catalog, probe, places)
  Revision { catalog, probe, places, verdicts }
}

// Returns the formats that the strings have by now, in the order to try them.
pub fn Revision.candidates(edit self, rules: Rules) -> List<Candidate> {
  if @final_candidates is some(known) { return known }

  var is_final = true
  found = find_candidates(rules, @catalog, @places, @probe, branch => {
    is_taken = @verdicts.takes(rules, @places, branch.rule, branch.place)
    if is_taken is not :fixed(_) { is_final = false }
    @verdicts.is_on(is_taken)
  })

  if is_final { @final_candidates = found }
  found
}

// Replaces a string that may change by the sample of one of the schema's formats. If that would
// make the example untrue to its label, it changes nothing and returns false.
pub fn Revision.try_sample(edit self, rules: Rules, place: Place, format: Format) -> Bool {
  require @places.may_change(place)

  if not @verdicts.try_sample(rules, @places, place, format) { return false }
  @places.replace(place, format.sample)
  true
}
