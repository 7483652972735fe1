// Judges by the plain ./model whether a document does what a label says, and how well. Its *gap* is
// how far it is from the label's limit, or 0 if the label isn't about one.

import boundary { Example, Label }
import json { Tree }
import ./model { Model, Site, measure, parse, part, parts, paths }
import ./plain_patterns { is_match, origins }

// Returns none if the example is untrue to its label at its path.
pub fn gap_if_true(model: Model, example: Example) -> F64? {
  Specimen(model, parse(example.document)).least_gap(model, example.label, example.path)
}

// A document, with what the model says of it whatever the label.
pub type Specimen { pub readonly document: Tree, is_valid: Bool, met: List<Site> }

pub fn Specimen.new(model: Model, take document: Tree) -> Specimen {
  Specimen { is_valid: model.accepts(document), met: model.met_sites(document), document }
}

// Returns the least gap at any path where the document does what the label says, or at just one.
pub fn Specimen.least_gap(self, model: Model, label: Label, only_at: Str? = none) -> F64? {
  if @is_valid == is_breaking(label) { return none }
  if not is_breaking(label) { return @shown(model, label, only_at).min() }

  places: List<Text> = if only_at is some(path) { [path] } else { paths(@document) }
  @broken(model, label, places).min()
}

// Returns the gap at each site that shows what a valid example's label says.
fn Specimen.shown(self, model: Model, label: Label, only_at: Str?) -> List<F64> {
  location = if label.aim is some(:alternative(index)) {
    "{label.location}/{index}"
  } else {
    label.location
  }

  sites = @met.filter(site => site.location == location)
  sites.filter(site => only_at is none or only_at == focus(label, site)).filter_map(site => {
    if label.aim is some(:at_limit | :shortest | :longest) {
      distance(model, label, part(@document, site.path))
    } else {
      0.0
    }
  })
}

// Returns the gap at each path where the constraint is broken in the way that the label says, and a
// waiver makes the document valid.
fn Specimen.broken(self, model: Model, label: Label, places: [Text]) -> List<F64> {
  places
    .filter(path => is_labeled_way(model, label, part(@document, path)))
    .filter(path => model.is_mended_by(@document, Site { location: label.location, path }))
    .map(path => distance(model, label, part(@document, path)) else 0.0)
}

pub fn is_breaking(label: Label) -> Bool {
  label.aim is some(:outside | :fraction | :overlap | :near_miss(_))
}

// A type, a oneOf or a pattern can be broken in several ways, which a waiver doesn't tell apart.
fn is_labeled_way(model: Model, label: Label, value: Tree) -> Bool {
  if label.aim == :fraction { return value is :number(_) }
  if label.aim is some(:near_miss(slip)) {
    source = model.at(label.location).as_text() else panic("a pattern is a string")
    return value is :text(text) and origins(slip.name, text).any(origin => is_match(source, origin))
  }

  if not label.location.ends_with("/oneOf") { return true }

  matches = parts(model.at(label.location))
    .count(((index, _)) => model.accepts(value, "{label.location}/{index}"))
  if label.aim == :overlap { matches > 1 } else { matches == 0 }
}

// A pattern's examples are as near as they can be to no length, or to a very great one.
fn distance(model: Model, label: Label, value: Tree) -> F64? {
  location = label.location
  if location.ends_with("/pattern") {
    length = F64((try value.as_text()).char_count())
    return if label.aim == :longest { 1e6 - length } else { length }
  }

  (try measure(try location.cut_last('/').1, value) - try model.at(location).as_float()).abs()
}

// An example that has an optional part points to the value that has it.
fn focus(label: Label, site: Site) -> Text {
  if label.aim == :present { site.path.cut_last('/').0 } else { site.path }
}
