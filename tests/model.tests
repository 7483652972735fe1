// A slow, plain validator that reads a schema's JSON directly and shares no code with the package.
// It only needs to handle the schemas of ./random_schemas.

import json { Tree }
import ./plain_patterns { is_match }

pub type Model { by_location: Map<Text, Tree> }

// A keyword or a subschema, and a place in a document.
pub data Site { location: Text, path: Text }

pub fn Site.below(self, token: Str) -> Site { Site { ..self, location: "{@location}/{token}" } }

pub fn parse(source: Str) -> Tree {
  json.parse(source).tree() catch _ { panic("it's JSON") }
}

pub fn Model.new(source: Str) -> Model {
  root = parse(source)
  Model { by_location: Map.of(paths(root), path => ("#{path}", part(root, path))) }
}

pub fn Model.accepts(self, document: Tree, location: Str = "#") -> Bool {
  var met = List<Site>()
  @meets(Site { location, path: "" }, document, none, edit met)
}

// Whether a waiver makes an invalid document valid, by letting it off something that it's held to.
// A waiver can also mend a oneOf by spoiling a second match, and that doesn't count.
pub fn Model.is_mended_by(self, document: Tree, waived: Site) -> Bool {
  var met = List<Site>()
  @meets(Site { location: "#", path: "" }, document, waived, edit met) and met.has(waived)
}

// Returns each keyword and subschema that some part of a valid document is held to, and meets.
pub fn Model.met_sites(self, document: Tree) -> List<Site> {
  var met = List<Site>()
  _ = @meets(Site { location: "#", path: "" }, document, none, edit met)
  met
}

// Returns the formats that a subschema gives the value at a path, directly or by way of others.
// It doesn't go by way of the branches whose locations are `skipped`.
pub fn Model.formats(
  self,
  site: Site,
  value: Tree,
  path: Str,
  waived: Site?,
  skipped: [Text],
) -> List<Text> {
  schema = @at(site.location)
  var names = List<Text>()
  if site.path == path and schema.get("format")?.as_text() is some(name) { names.push(name) }
  if schema.get("$ref")?.as_text() is some(location) {
    names.append(@formats(Site { ..site, location }, value, path, waived, skipped))
  }

  for keyword in ["allOf", "anyOf", "oneOf"] {
    for (index, _) in parts(schema.get(keyword) else Tree.null) {
      branch = site.below(keyword).below(index)
      var unused = List<Site>()
      if not skipped.has(branch.location) and @meets(branch, value, waived, edit unused) {
        names.append(@formats(branch, value, path, waived, skipped))
      }
    }
  }

  (listing, others) = if value is :object(_) {
    ("properties", "additionalProperties")
  } else {
    ("prefixItems", "items")
  }

  for (token, inner) in parts(value) {
    listed = "{site.location}/{listing}/{token}"
    location = if @by_location.has(listed) { listed } else { "{site.location}/{others}" }
    if @by_location.has(location) {
      names.append(
        @formats(Site { location, path: "{site.path}/{token}" }, inner, path, waived, skipped)
      )
    }
  }

  names
}

pub fn Model.at(self, location: Str) -> read Tree {
  @by_location.get(location) else panic("it's in the schema")
}

pub fn paths(tree: Tree) -> List<Text> {
  [""] + parts(tree).flat_map(((token, inner)) => paths(inner).map(path => "/{token}{path}"))
}

pub fn part(tree: Tree, path: Str) -> Tree {
  parts(tree)
      .first_where(((token, _)) => "{path}/".starts_with("/{token}/"))
      .map(((token, inner)) => part(inner, path[token.size + 1..]))
    else tree
}

pub fn parts(tree: Tree) -> List<(Text, Tree)> {
  match tree {
    :list(items) => List.filled_by(items.size, i => ("{i}", items[i]))
    :object(fields) => List.filled_by(fields.names.size, i => (fields.names[i], fields.values[i]))
    else => []
  }
}

pub fn size(document: Tree) -> Int {
  1 + (document.as_text()?.char_count() else 0) + parts(document).sum(((_, inner)) => size(inner))
}

// Returns what a keyword such as maxLength limits, if it applies to this value.
pub fn measure(keyword: Str, value: Tree) -> F64? {
  match (keyword, value) {
    ("minimum" | "maximum" | "exclusiveMinimum" | "exclusiveMaximum", _) => value.as_float()
    ("minLength" | "maxLength", :text(text)) => F64(text.char_count())
    ("minItems" | "maxItems", :list(_)) | ("minProperties" | "maxProperties", :object(_)) =>
      F64(parts(value).size)
    else => none
  }
}

fn Model.meets(self, site: Site, value: Tree, waived: Site?, edit met: List<Site>) -> Bool {
  schema = @at(site.location)
  :object(fields) = schema else {
    is_met = schema == :bool(true) or site == waived
    if is_met { met.push(site) }
    return is_met
  }

  var found: List<Site> = [site]
  for keyword in fields.names {
    inner = site.below(keyword)

    // These two share a location with their subschemas, which are what it stands for.
    has_own_site = keyword != "items" and keyword != "additionalProperties"
    is_waived = has_own_site and inner == waived
    if not is_waived and not @meets_keyword(schema, keyword, inner, value, waived, edit found) {
      return false
    }

    if has_own_site { found.push(inner) }
  }

  met.append(found)
  true
}

fn Model.meets_keyword(
  self,
  schema: Tree,
  keyword: Str,
  site: Site,
  value: Tree,
  waived: Site?,
  edit met: List<Site>,
) -> Bool {
  argument = schema.get(keyword) else panic("it's one of the schema's")
  if measure(keyword, value) is some(n) and argument.as_float() is some(limit) {
    return match keyword {
      "exclusiveMinimum" => n > limit
      "exclusiveMaximum" => n < limit
      else => if keyword.starts_with("min") { n >= limit } else { n <= limit }
    }
  }

  match keyword {
    "type" if argument is :text(_) => has_type(value, argument)
    "type" | "enum" => {
      matches = parts(argument).filter(((_, item)) => if keyword == "type" {
        has_type(value, item)
      } else {
        is_same(value, item)
      })

      for (index, _) in matches { met.push(site.below(index)) }
      not matches.is_empty()
    }
    "const" => is_same(value, argument)
    "pattern" => value.as_text().map(text => is_match(argument.as_text() else "", text)) else true
    "multipleOf" =>
      value.as_float().map(n => is_whole(n / (argument.as_float() else 1.0))) else true
    "required" => value is not :object(_) or parts(argument).all(((index, name)) => {
      met.push(site.below(index))
      value.get(name.as_text() else "") is not none or waived == site.below(index)
    })
    "$ref" => @meets(Site { ..site, location: argument.as_text() else "" }, value, waived, edit met)
    "not" => {
      var unused = List<Site>()
      not @meets(site, value, waived, edit unused)
    }
    "allOf" =>
      parts(argument).all(((index, _)) => @meets(site.below(index), value, waived, edit met))
    "anyOf" | "oneOf" => {
      branches = parts(argument).map(((index, _)) => site.below(index))
      count = branches.count(branch => @meets(branch, value, waived, edit met))
      count == 1 or keyword == "anyOf" and count > 1
    }
    "properties" | "additionalProperties" | "prefixItems" | "items" => {
      is_for_objects = keyword.ends_with("roperties")
      if is_for_objects != (value is :object(_)) { return true }

      listing = if is_for_objects { "properties" } else { "prefixItems" }
      listed = parts(schema.get(listing) else Tree.null).map(((token, _)) => token)
      parts(value).all(((token, inner)) => {
        location = if keyword == listing { "{site.location}/{token}" } else { site.location }
        listed.has(token) != (keyword == listing)
          or @meets(Site { location, path: "{site.path}/{token}" }, inner, waived, edit met)
      })
    }
    else => true
  }
}

fn has_type(value: Tree, name: Tree) -> Bool {
  match (name.as_text() else "", value) {
    ("null", :null) | ("boolean", :bool(_)) | ("number", :number(_)) => true
    ("string", :text(_)) | ("array", :list(_)) | ("object", :object(_)) => true
    ("integer", _) => value.as_float() is some(n) and is_whole(n)
    else => false
  }
}

fn is_whole(n: F64) -> Bool { n == n.floor() }

// Every number in these tests has just one spelling.
fn is_same(a: Tree, b: Tree) -> Bool {
  var left = a, right = b
  left.sort()
  right.sort()
  left == right
}

// Returns the location of each constraint in the subschema at `location`.
pub fn Model.constraints(self, location: Str) -> List<Text> {
  if @at(location) == :bool(false) { return [location] }
  parts(@at(location)).flat_map(((keyword, argument)) => {
    here = "{location}/{keyword}"
    below = parts(argument).map(((token, _)) => "{here}/{token}")
    match keyword {
      "$ref" => List<Text>()
      "required" => below
      "items" | "additionalProperties" => @constraints(here)
      "not" => [here] + @constraints(here)
      "anyOf" | "oneOf" => [here] + below.flat_map(inner => @constraints(inner))
      "allOf" | "properties" | "prefixItems" | "$defs" =>
        below.flat_map(inner => @constraints(inner))
      else => [here]
    }
  })
}
