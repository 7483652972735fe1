import random
import ../document/pointer
import ../schema/reader
import ../search/focus
import ../search/probe { all_probes }
import ../search/routes { Routes }
import ../search/table { Limits, Table }
import ../tests/random_schemas { random_schema_with_formats }
import ./audit

// Returns each probe that has an example, with its document and the path to its focus.
fn drafts(rules: Rules) -> List<(Probe, Frozen<Value>, List<Text>)> {
  routes = Routes(rules)
  var table = Table(Limits {})
  all_probes(rules).filter_map(probe => {
    found = try focus.find_example(rules, routes, edit table, probe, try routes.owner(probe.rule))
    (probe, (try found.draft).value, found.path)
  })
}

test "a sample is taken just if the audit would pass the document with it" (seed: u64) {
  rules = reader.read(random_schema_with_formats(seed, each(false, true)), "#")
  catalog = Frozen.of(Catalog(rules))
  var rng = random.new(seed)
  for (probe, document, path) in drafts(rules) {
    var revision = Revision(rules, catalog, probe, document, path)
    expect revision.places.document().json() == document.json()
      and revision.verdicts.is_on(revision.verdicts.is_true_to_label)
    strings = List
      .filled_by(revision.places.count(), index => Place(index))
      .filter(place => revision.places.is_string(place) and revision.places.may_change(place))

    for _ in 0..4 * strings.size {
      place = try rng.choice(strings)
      format = rng.choice(rules.formats) else return
      var forced = copy revision.places
      forced.replace(place, format.sample)
      before = revision.places.document().json()
      after = forced.document().json()

      is_true = audit.is_true_to(rules, probe, after, pointer.join(path))
      expect revision.try_sample(rules, place, format) == is_true
      expect revision.places.document().json() == if is_true { after } else { before }
    }
  }
}
