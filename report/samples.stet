// Gives an example's strings the samples of their formats, wherever they fit.

import ../document/value { Value }
import ../schema/format { Format }
import ../schema/rules { Rules }
import ../search/goal { Draft }
import ../search/probe { Probe }
import ../search/table { Table }
import ./candidates { Candidate }
import ./catalog { Catalog }
import ./places { Place }
import ./revision { Revision }

// Returns the draft's document with its samples. It stays true to the probe at the path, as near to
// its limit as it was, and within max_size.
pub fn put_in(
  rules: Rules,
  catalog: Frozen<Catalog>,
  table: Table,
  probe: Probe,
  draft: Draft,
  path: [Text],
) -> Frozen<Value> {
  if not catalog.leads_to_format(rules.root()) { return draft.value }

  var revision = Revision(rules, catalog, probe, draft.value, path), size: Int = draft.size
  fixed_length = if is_about_a_measure(rules, probe) { revision.places.focus } else { none }

  // A sample can change the branches that the document takes, and so which formats its strings have
  // and which samples fit. No string takes the same sample twice, so that comes to an end.
  var taken = Set<(Place, Format)>()
  loop {
    taken_before = taken.size
    var settled: Place? = none
    for candidate in revision.candidates(rules) {
      Candidate { place, format, .. } = candidate
      if place == settled { continue }
      :string(text) = revision.places.value(place) else panic("only a string has a format")
      if text == format.sample {
        settled = place
        continue
      }

      growth = format.sample.char_count() - text.char_count()
      may_fit = table.has_room_for(size + growth) and (growth == 0 or place != fixed_length)
      if may_fit and not taken.has((place, format)) and revision.try_sample(rules, place, format) {
        taken.add((place, format))
        size += growth
        settled = place
      }
    }

    if taken.size == taken_before { return revision.places.document() }
  }
}

// Whether the label is about a limit, or calls the focus the shortest or the longest.
fn is_about_a_measure(rules: Rules, probe: Probe) -> Bool {
  rules.at(probe.rule).condition is :bound(_) or probe.aim is :shortest | :longest
}
