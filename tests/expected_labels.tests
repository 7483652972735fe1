// The labels that a report should have, worked out from a schema's JSON as README.md describes
// them.

import boundary { Aim, Label }
import json { Tree }
import ./model { Model, parts }
import ./plain_patterns { is_match, strings_up_to }

// Returns the location of the subschema at `location`, and of all those that are written inside it.
pub fn subschemas(model: Model, location: Str = "#") -> List<Text> {
  [location]
    + parts(model.at(location))
      .flat_map(((keyword, _)) => arguments(model, location, keyword))
      .flat_map(inner => subschemas(model, inner))
}

// Returns the subschemas that a document can be held to.
pub fn applied_subschemas(model: Model) -> Set<Text> {
  var applied = Set<Text>(), pending: List<Text> = ["#"]
  while pending.pop() is some(location) {
    if not applied.add(location) { continue }
    for (keyword, argument) in parts(model.at(location)) {
      match keyword {
        "not" | "$defs" => {}
        "$ref" => pending.push(argument.as_text() else panic("a reference is a string"))
        else => pending.append(arguments(model, location, keyword))
      }
    }
  }

  applied
}

// Returns the locations of the subschemas that one keyword has.
fn arguments(model: Model, schema: Str, keyword: Str) -> List<Text> {
  here = "{schema}/{keyword}"
  match keyword {
    "items" | "additionalProperties" | "not" => [here]
    "allOf" | "anyOf" | "oneOf" | "properties" | "prefixItems" | "$defs" =>
      parts(model.at(here)).map(((token, _)) => "{here}/{token}")
    else => []
  }
}

// Returns the labels for one subschema's own keywords.
pub fn labels(model: Model, location: Str) -> List<Label> {
  schema = model.at(location)
  if schema == :bool(false) {
    return [label(location, :outside, "breaks the schema false")]
  }

  parts(schema).flat_map(((keyword, argument)) => {
    here = "{location}/{keyword}"
    valid_labels(schema, keyword, argument, here) + invalid_labels(keyword, argument, here)
  })
}

fn valid_labels(schema: Tree, keyword: Str, argument: Tree, here: Str) -> List<Label> {
  if ["min", "max", "exclusive"].any(start => keyword.starts_with(start)) {
    return [label(here, :at_limit, "is nearest to {keyword} {argument.json()}")]
  }

  entries = parts(argument)
  allowed = entries.filter(((_, inner)) => inner != :bool(false)).map(((token, _)) => token)
  required = parts(schema.get("required") else Tree.null).map(((_, name)) => name)
  match keyword {
    "pattern" => {
      source = argument.as_text() else panic("a pattern is a string")
      lengths = strings_up_to(4).filter(text => is_match(source, text)).map(text => text.size)
      shortest = label(here, :shortest, "is the shortest match of pattern {argument.json()}")
      longest = label(here, :longest, "is the longest match of pattern {argument.json()}")
      if lengths.max() is some(0..=2) { [shortest, longest] } else { [shortest] }
    }
    "type" | "enum" if entries.size > 1 => List.filled_by(entries.size, index => {
      label(here, :alternative(index), "takes {keyword} {entries[index].1.json()}")
    })
    "anyOf" | "oneOf" if entries.size > 1 => List.filled_by(entries.size, index => {
      label(here, :alternative(index), "takes branch {index} of {keyword}")
    })
    "properties" => allowed
      .filter(name => not required.has(:text(name)))
      .map(name => label("{here}/{name}", :present, "has property {json.quote(name)}"))
    "prefixItems" => allowed.map(index => label("{here}/{index}", :present, "has item {index}"))
    "items" if argument != :bool(false) => [label(here, :present, "has an item")]
    "additionalProperties" if argument != :bool(false) => [
      label(here, :present, "has an additional property"),
    ]
    else => []
  }
}

fn invalid_labels(keyword: Str, argument: Tree, here: Str) -> List<Label> {
  plain = label(here, :outside, "breaks {keyword} {argument.json()}")
  unmatched = label(here, :outside, "breaks oneOf by matching no branch")
  match keyword {
    "$ref" | "$defs" | "allOf" | "properties" | "additionalProperties" | "prefixItems"
      | "items" => []
    "required" => parts(argument).map(((index, name)) => {
      label("{here}/{index}", :outside, "breaks required {name.json()}")
    })
    "enum" | "anyOf" | "not" => [label(here, :outside, "breaks {keyword}")]
    "oneOf" if parts(argument).size > 1 => [
      unmatched,
      label(here, :overlap, "breaks oneOf by matching several branches"),
    ]
    "oneOf" => [unmatched]
    "pattern" => [
      plain,
      label(here, :near_miss(:changed), "{plain.description} with a character changed"),
      label(here, :near_miss(:dropped), "{plain.description} with its last character dropped"),
      label(here, :near_miss(:doubled), "{plain.description} with its last character doubled"),
    ]
    "type" if argument.json().contains("integer") => [
      plain,
      label(here, :fraction, "{plain.description} with a fraction"),
    ]
    else => [plain]
  }
}

fn label(location: Str, aim: Aim, description: Str) -> Label {
  Label { location, aim, description }
}
