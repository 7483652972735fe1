// A slow, plain matcher that works on a pattern's text and shares no code with the package, and
// random patterns for it. It only needs to handle those.

import random { Rng }

// The first character, in dictionary order, of each kind that the random patterns tell apart.
pub const letters: List<Text> = ["a", "b", "c", "\n"]

// Returns the strings of those letters up to a length, by length and then in dictionary order.
pub fn strings_up_to(length: Size) -> List<Text> {
  var all: List<Text> = [""], longest: List<Text> = [""]
  for _ in 0..length {
    longest = longest.flat_map(start => letters.map(letter => start + letter))
    all += longest
  }

  all
}

pub fn random_pattern(edit rng: Rng, depth: Int = 2) -> Text {
  body = alternatives(edit rng, depth)
  match rng.below(6) {
    0 => body
    1 => "^({body})"
    2 => "({body})$"
    else => "^({body})$"
  }
}

fn alternatives(edit rng: Rng, depth: Int) -> Text {
  List
    .filled_by(1 + rng.below(5) / 3, _ => {
      List.filled_by((rng.below(8) + 2) / 3, _ => term(edit rng, depth)).join("")
    })
    .join("|")
}

fn term(edit rng: Rng, depth: Int) -> Text {
  atoms: List<Text> = ["a", "a", "b", "b", ".", "[ab]", "[^a]", "[^]", "[]"]
  repeats: List<Text> = ["*", "+", "?", `{0}`, `{2}`, `{2,}`, `{0,2}`, `{1,2}`, `{2,3}`]
  atom: Text = match rng.below(12) {
    0 => return "^"
    1 => return "$"
    2..=5 if depth > 0 => "({alternatives(edit rng, depth - 1)})"
    else => atoms[rng.below(atoms.size)]
  }

  if rng.below(2) == 0 { atom } else { atom + repeats[rng.below(repeats.size)] }
}

pub fn is_match(pattern: Str, text: Str) -> Bool {
  not ends(pattern, text, Set.of(List.filled_by(text.size + 1, at => at))).is_empty()
}

// Returns each position at which a match can end, if it begins at one of the starts.
fn ends(pattern: Str, text: Str, starts: Set<Int>) -> Set<Int> {
  if pattern.is_empty() or starts.is_empty() { return starts }
  if outside_groups(pattern, '|') is some(bar) {
    return ends(pattern[..bar], text, starts).union(ends(pattern[bar + 1..], text, starts))
  }

  atom = pattern[..atom_size(pattern)]
  (least, most, rest) = repeat_in(pattern[atom.size..])
  var reached = starts
  for _ in 0..least { reached = atom_ends(atom, text, reached) }

  // Going on from a position for a second time could find nothing new.
  var all = copy reached
  for _ in least..(most else least + text.size) {
    reached = atom_ends(atom, text, reached).difference(all)
    if reached.is_empty() { break }
    all.add_all(reached)
  }

  ends(rest, text, all)
}

fn atom_ends(atom: Str, text: Str, starts: Set<Int>) -> Set<Int> {
  if atom[0] == '(' { return ends(atom[1..atom.size - 1], text, starts) }
  Set.of(starts.keys().filter_map(at => match atom {
    "^" => if at == 0 { at } else { none }
    "$" => if at == text.size { at } else { none }
    else => if takes(atom, try text.get(at)) { at + 1 } else { none }
  }))
}

fn takes(atom: Str, letter: u8) -> Bool {
  if atom == "." { letter != '\n' } else { atom.bytes.has(letter) != atom.starts_with("[^") }
}

fn atom_size(pattern: Str) -> Int {
  match pattern[0] {
    '(' => 2 + (outside_groups(pattern[1..], ')') else panic("the group is closed"))
    '[' => 1 + pattern.bytes.find_or_end(']')
    else => 1
  }
}

fn outside_groups(pattern: Str, wanted: u8) -> Int? {
  var depth = 0
  for at, byte in pattern.bytes {
    if byte == wanted and depth == 0 { return at }
    if byte == '(' { depth += 1 }
    if byte == ')' { depth -= 1 }
  }

  none
}

// Returns the least and the most repeats that a text begins by asking for, and the rest of it.
fn repeat_in(text: Str) -> (Int, Int?, Str) {
  match text.get(0) {
    some('*') => (0, none, text[1..])
    some('+') => (1, none, text[1..])
    some('?') => (0, 1, text[1..])
    some('{') => {
      (counts, rest) = text[1..].cut('}')
      (least, most) = counts.cut(',')
      (least.to_int() else panic("it's a count"), (most else least).to_int(), rest else "")
    }
    else => (1, 1, text)
  }
}

// Returns the strings of our letters that become this one when a character is "changed", or the
// last is "dropped" or "doubled".
pub fn origins(slip: Str, text: Str) -> List<Text> {
  known = letters + ["0"]  // The schemas with formats have patterns that ask for a 0.
  match slip {
    "changed" => List
      .filled_by(text.size, at => at)
      .flat_map(at => known.map(letter => text[..at] + letter + text[at + 1..]))
      .filter(origin => origin != text)
    "dropped" => known.map(letter => text + letter)
    else =>
      known.filter(letter => text.ends_with(letter + letter)).map(_ => "{text[..text.size - 1]}")
  }
}
