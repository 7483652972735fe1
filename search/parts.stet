// Builds the smallest array or object from what's asked of its items or members.

import ../document/number { Number }
import ../document/value { Kind, Value, max_nesting }
import ../schema/rules { Bound, Key, Selector }
import ./goal { Demand, Draft, Found, Goal }
import ./range { Range }
import ./table { GaveUp, Table }

pub type Parts {
  // Each key that a rule mentions, with the demands on that part alone. All other names are alike,
  // and so are all later indexes.
  mentioned: Map<Key, List<Demand>> = Map(),
  present: Set<Key> = Set(),
  absent: Set<Key> = Set(),
  of_every: List<(Selector, Demand)> = [],
  of_some: List<(Selector, Demand)> = [],  // Any lead comes first.
  toward_focus: Key? = none,               // The part that is the focus, or holds it.
}

pub fn Parts.new() -> Parts { Parts {} }

pub fn Parts.include(edit self, key: Key) {
  @mention(key)
  @present.add(key)
}

pub fn Parts.leave_out(edit self, key: Key) {
  @mention(key)
  @absent.add(key)
}

// Asks something of each part that's selected, if there are any.
pub fn Parts.ask_every(edit self, selector: Selector, demand: Demand) {
  if selector is :key(key) { return @mentioned.get_or_insert(key, []).push(demand) }
  @mention_edges(selector)
  @of_every.push((selector, demand))
}

// Asks for a selected part that meets a demand.
pub fn Parts.ask_some(edit self, selector: Selector, demand: Demand) {
  if selector is :key(key) {
    if demand.is_lead() { @toward_focus = key }
    @include(key)
    return @ask_every(selector, demand)
  }

  @mention_edges(selector)
  @of_some.insert(if demand.is_lead() { 0 } else { @of_some.size }, (selector, demand))
}

fn Parts.mention(edit self, key: Key) { _ = @mentioned.get_or_insert(key, []) }

fn Parts.mention_edges(edit self, selector: Selector) {
  if selector is :names_except(names) {
    for name in names { @mention(:name(name)) }
  }

  if selector is :indexes_from(first) and first > 0 { @mention(:index(first - 1)) }
}

// Replaces `best` with any better array or object whose count of parts is in `counts`.
// allow(may-not-terminate): each call places one demand, and spends steps.
pub fn Parts.improve(self, kind: Kind, counts: Range, edit table: Table, edit best: Found?)
    fails GaveUp {
  // Until the focus has a place, no part gets the waiver, so a candidate would show nothing.
  if @of_some.first() is some((_, demand)) and demand.is_lead() {
    for key in @places(kind) { @placed_at(key).improve(kind, counts, edit table, edit best) }
    return
  }

  // This leaves out the demands on some part, so no value that meets those is any better.
  candidate = @assemble(kind, counts, edit table) else return
  if not table.is_worth_trying(candidate, best) { return }
  if @of_some.is_empty() { return candidate.offer(edit best) }

  if table.is_waiting() { return }
  for key in @places(kind) {
    @placed_at(key).improve(kind, counts, edit table, edit best)
    if not table.is_worth_trying(candidate, best) { return }
  }
}

// Returns the keys that could meet the first of the demands on some part.
fn Parts.places(self, kind: Kind) -> List<Key> {
  @distinct_keys(kind).filter(key => @of_some[0].0.selects(key))
}

fn Parts.placed_at(self, key: Key) -> Parts {
  var placed = self
  (_, demand) = placed.of_some.remove(0)
  placed.ask_some(:key(key), demand)
  placed
}

// Returns the keys that rules tell apart, and last, one that stands for all the others.
fn Parts.distinct_keys(self, kind: Kind) -> List<Key> {
  if kind == :object {
    return @mentioned.keys().filter(key => key is :name(_))
      + @spare_names(1).map(name => Key.name(name))
  }

  List.filled_by(index_after(@mentioned.keys()) + 1, index => Key.index(index))
}

// Returns names that no rule mentions.
fn Parts.spare_names(self, count: Size) -> List<Text> {
  var names = List<Text>(), suffix = 1
  while names.size < count {
    name = if suffix == 1 { "extra" } else { "extra{suffix}" }
    if not @mentioned.has(:name(name)) { names.push(name) }
    suffix += 1
  }

  names
}

fn index_after(keys: [Key]) -> Size {
  keys.filter_map(key => if key is :index(index) { index + 1 } else { none }).max() else 0
}

// The parts that a value can have, in the order that it takes them on.
data Lineup {
  listed: List<(Key, Found)> = [],
  filler: Found? = none,  // Any number of these can follow.
}

fn Parts.assemble(self, kind: Kind, counts: Range, edit table: Table) -> Found? fails GaveUp {
  table.spend(@mentioned.size)
  keys = @distinct_keys(kind)
  (distinct, spare) = (keys[..keys.size - 1], keys[keys.size - 1])
  needed = if kind == :object {
    distinct.filter(key => @present.has(key))
  } else {
    copy distinct[..index_after(@present.keys())]
  }

  var possible = counts
  possible.narrow(Bound { kind, side: :lower, limit: Number(needed.size) })
  wanted = try possible.nearest_whole()
  var lineup = Lineup { listed: @look_up_all(needed, edit table) }
  if lineup.listed.size < needed.size { return none }

  // The optional parts are only searched if they're wanted, since they lead to much of the schema.
  if wanted != Number(needed.size) {
    if kind == :object {
      @add_optional_members(
        edit lineup,
        distinct.filter(key => not @present.has(key)),
        spare,
        edit table,
      )
    } else {
      @add_optional_items(edit lineup, distinct[needed.size..], spare, edit table)
    }

    if lineup.filler is none {
      possible.narrow(Bound { kind, side: :upper, limit: Number(lineup.listed.size) })
    }
  }

  count = try possible.nearest_whole()
  draft = if table.buildable(count) is some(n) { @build(kind, lineup, n, table) } else { none }
  (key, part) = lineup.listed.first_where(((listed, _)) => listed == @toward_focus)
    else return Found { draft, gap: counts.gap(count) }

  spelling = if draft is none { none } else { part.spelling }
  Found { draft, gap: part.gap, path: [key.token()] + part.path, spelling }
}

// An object takes on its smallest members first.
fn Parts.add_optional_members(
  self,
  edit lineup: Lineup,
  names: [Key],
  spare: Key,
  edit table: Table,
) fails GaveUp {
  filler = @look_up(spare, edit table)
  var members = @look_up_all(names, edit table)
  members.retain(((_, member)) => member.size() <= (filler?.size() else Int.max_value()))
  lineup.listed.append(members.sorted_by(((_, member)) => member.size()))
  lineup.filler = filler
}

// An array has to end before the first item that has no value.
fn Parts.add_optional_items(
  self,
  edit lineup: Lineup,
  indexes: [Key],
  spare: Key,
  edit table: Table,
) fails GaveUp {
  filler = @look_up(spare, edit table)
  for (key, item) in @look_up_all(indexes, edit table) {
    if key == :index(lineup.listed.size) { lineup.listed.push((key, item)) }
  }

  if spare == :index(lineup.listed.size) { lineup.filler = filler }
}

// Returns the parts that have a value. It looks up all of them, even after one that has none yet,
// so that the table learns of them together.
fn Parts.look_up_all(self, keys: [Key], edit table: Table) -> List<(Key, Found)> fails GaveUp {
  keys.filter_map(key => (key, try @look_up(key, edit table)))
}

fn Parts.look_up(self, key: Key, edit table: Table) -> Found? fails GaveUp {
  if @absent.has(key) { return none }
  var demands = @mentioned.get(key) else List<Demand>()
  for (selector, demand) in @of_every {
    if selector.selects(key) { demands.push(demand) }
  }

  table.look_up(Goal(demands))
}

// Builds a value from the lineup's first parts, unless it would be too large.
fn Parts.build(self, kind: Kind, lineup: Lineup, count: Size, table: Table) -> Draft? {
  listed = lineup.listed.first_items(count)
  var drafts = List<read Draft>()
  for (_, part) in listed { drafts.push(try part.draft) }
  for _ in listed.size..count { drafts.push(try (try lineup.filler).draft) }

  size = 1 + drafts.sum(draft => draft.size)
  nesting = 1 + (drafts.map(draft => draft.nesting).max() else 0)
  if not table.has_room_for(size) or nesting > max_nesting { return none }

  values = drafts.map(draft => draft.value)
  var patterned = List<Frozen<Text>>()
  for draft in drafts.first_items(listed.size + 1) { patterned.extend(draft.patterned) }
  if kind == :array {
    return Draft { value: Frozen.of(:array(values)), size, nesting, patterned }
  }

  var members = Map<Text, Frozen<Value>>()
  for index, name in listed.map(((key, _)) => key.token()) + @spare_names(count - listed.size) {
    members[name] = values[index]
  }

  Draft { value: Frozen.of(:object(members)), size, nesting, patterned }
}
