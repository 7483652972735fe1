// Reads a regular expression, by the grammar that ECMA-262 has for its `u` flag.

import scan { Scanner }
import unicode
import ./chars { CharSet, Span, last_code }
import ./syntax { Counts, Node, max_written_size }

const max_group_depth = 100

pub data PatternError {
  part: Text,      // The piece of the pattern that's at fault, such as (?=.
  position: Size,  // Which of the pattern's characters that begins at. The first is 1.
  fault: Text,     // What's wrong with it, such as "isn't supported".
}

pub PatternError is Shown {
  fn text(self) -> Text { "`{@part}` at character {@position} {@fault}" }
}

pub fn parse(source: Str) -> Node fails PatternError {
  var parser = Parser { source, input: scan.new(source) }
  node = parser.alternatives()
  end = parser.input.offset()
  if parser.input.eat(")") { fail parser.error(end, "closes no group") }
  if node.size > max_written_size {
    fail parser.error(
      0,
      "has over {max_written_size.with_commas()} characters and classes "
        + "once its repeats are written out",
    )
  }

  node
}

type Parser {
  source: Str,
  input: Scanner,
  // For the pattern and each open group, the offsets of its first alternative and its latest.
  levels: List<(Size, Size)> = [],
  names: Map<Text, Size> = Map(),  // The offset of the latest group with each name.
}

// Blames what has been read since an offset.
fn Parser.error(self, start: Size, fault: Str) -> PatternError {
  PatternError {
    part: @input.text_since(start),
    position: @source[..start].char_count() + 1,
    fault,
  }
}

// allow(may-not-terminate): each call is inside one more group, and their depth is limited.
fn Parser.alternatives(edit self) -> Node fails PatternError {
  first = @input.offset()
  var options = List<Node>()
  loop {
    @levels.push((first, @input.offset()))
    var terms = List<Node>()
    while @input.peek() is some(next) and next is not '|' | ')' { terms.push(@term()) }
    options.push(Node.sequence(terms))
    _ = @levels.pop()
    if not @input.eat("|") { return Node.choice(options) }
  }
}

fn Parser.term(edit self) -> Node fails PatternError {
  if @input.eat("^") { return Node.start() }
  if @input.eat("$") { return Node.end() }

  atom = @atom()
  counts = @quantifier() else return atom
  _ = @input.eat("?")
  atom.repeated(counts)
}

fn Parser.atom(edit self) -> Node fails PatternError {
  start = @input.offset()
  if @quantifier() is not none { fail @error(start, "has nothing to repeat") }

  match @input.next() else panic("a term has a character") {
    '(' => @group(start)
    '[' => Node.one_of(@class(start))
    '.' => Node.one_of(CharSet.except(line_ends))
    '\\' => Node.one_of(CharSet.of(@escape(start).spans()))
    ']' | '}' => fail @error(start, "needs a backslash")
    char => Node.code(Int(char))
  }
}

fn Parser.quantifier(edit self) -> Counts? fails PatternError {
  start = @input.offset()
  if @input.eat("*") { return Counts { least: 0 } }
  if @input.eat("+") { return Counts { least: 1 } }
  if @input.eat("?") { return Counts { least: 0, most: 1 } }
  if not @input.eat(`{`) { return none }

  least = @input.eat_while(digits)
  most = if @input.eat(",") { @input.eat_while(digits) } else { least }
  if not @input.eat("}") or least.is_empty() {
    fail @error(start, "isn't a whole repeat, and a plain brace needs a backslash")
  }

  if most.is_empty() { return Counts { least: count(least) } }
  width = max(least.size, most.size)
  if least.pad_start(width, '0') > most.pad_start(width, '0') {
    fail @error(start, "has its counts out of order")
  }

  Counts { least: count(least), most: count(most) }
}

// All counts past the limit are alike: too many, unless what's repeated takes no characters.
fn count(numeral: Str) -> Size {
  if numeral.to_int() is some(n) and n <= max_written_size { n } else { max_written_size + 1 }
}

fn Parser.group(edit self, start: Size) -> Node fails PatternError {
  if @input.eat("?") and not @input.eat(":") {
    if not @input.eat("<") or @input.peek() is some('=' | '!') {
      _ = @input.next()
      fail @error(start, "isn't supported")
    }

    @name_group(start)
  }

  if @levels.size > max_group_depth {
    fail @error(start, "is nested over {max_group_depth} groups deep")
  }

  inner = @alternatives()
  if not @input.eat(")") { fail @error(start, "is never closed") }
  inner
}

fn Parser.name_group(edit self, start: Size) fails PatternError {
  var name = ""
  while name.is_empty() or not @input.eat(">") {
    char = @name_char(name.is_empty()) else fail @error(start, "isn't a group's name")
    name.push_char(char)
  }

  // Two groups may share a name if no match can take both.
  if @names.get(name) is some(earlier)
      and not @levels.any(((first, latest)) => first <= earlier < latest) {
    fail @error(start, "repeats a group's name")
  }

  @names[name] = start
}

fn Parser.name_char(edit self, is_first: Bool) -> Char? {
  char = try if @input.eat(`\u`) { Char.of(u32(try @unicode_escape())) } else { @input.next() }
  is_allowed = char is '$' | '_'
    or name_starts.has(char)
    or not is_first and (name_parts.has(char) or Int(char) is 0x200c | 0x200d)
  if is_allowed { char } else { none }
}

fn Parser.class(edit self, start: Size) -> CharSet fails PatternError {
  is_negated = @input.eat("^")
  var spans = List<Span>()
  while not @input.eat("]") {
    member_start = @input.offset()
    member = @class_member(start)
    if @source[@input.offset()..].starts_with("-]") or not @input.eat("-") {
      spans.append(member.spans())
      continue
    }

    (:code(first), :code(last)) = (member, @class_member(start))
      else fail @error(member_start, "isn't a range of characters, and a plain - needs a backslash")
    if first > last { fail @error(member_start, "has its ends out of order") }
    spans.push(Span { first, last })
  }

  if is_negated { CharSet.except(spans) } else { CharSet.of(spans) }
}

fn Parser.class_member(edit self, class_start: Size) -> Member fails PatternError {
  start = @input.offset()
  char = @input.next() else fail @error(class_start, "is never closed")
  if char == '\\' { @escape(start) } else { :code(Int(char)) }
}

// What an escape or a member of a class stands for.
type Member = code(Int) | set(CharSet)

fn Member.spans(self) -> List<Span> {
  match self {
    :code(code) => [Span.only(code)]
    :set(chars) => chars.spans
  }
}

// Reads what follows a backslash.
fn Parser.escape(edit self, start: Size) -> Member fails PatternError {
  match @input.next() else fail @error(start, "has nothing to escape") {
    'd' => :set(CharSet.of(digit_spans))
    'D' => :set(CharSet.except(digit_spans))
    'w' => :set(CharSet.of(word_spans))
    'W' => :set(CharSet.except(word_spans))
    's' => :set(CharSet.of(space_spans))
    'S' => :set(CharSet.except(space_spans))
    't' => :code(0x09)
    'n' => :code(0x0a)
    'v' => :code(0x0b)
    'f' => :code(0x0c)
    'r' => :code(0x0d)
    '0' if @input.eat_while(digits).is_empty() => :code(0)
    'x' => :code(@hex(2) else fail @error(start, "needs two hex digits"))
    'u' => :code(@unicode_escape() else fail @error(start, "isn't a code point in hex"))
    char if char is '!'..='/' | ':'..='@' | '['..='`' | '{'..='~' => :code(Int(char))
    char => {
      if char is 'p' | 'P' and @input.eat(`{`) {
        _ = @input.eat_until('}')
        _ = @input.eat("}")
      }

      fail @error(start, "isn't supported")
    }
  }
}

// Reads what follows \u. Two such escapes that make a surrogate pair are one character.
fn Parser.unicode_escape(edit self) -> Int? {
  if @input.eat(`{`) {
    code = try @input.eat_while(hex_digits).parse_digits(16)
    return if @input.eat("}") and code <= last_code { Int(code) } else { none }
  }

  lead = try @hex(4)
  after_lead = @input
  if 0xd800 <= lead <= 0xdbff
      and @input.eat(`\u`)
      and @hex(4) is some(trail)
      and 0xdc00 <= trail <= 0xdfff {
    return 0x1_0000 + (lead - 0xd800) * 0x400 + (trail - 0xdc00)
  }

  @input = after_lead
  lead
}

fn Parser.hex(edit self, width: Size) -> Int? {
  var code = 0
  for _ in 0..width { code = code * 16 + try (try @input.next()).to_digit(16) }
  code
}

const digits = ascii_set("0123456789")
const hex_digits = ascii_set("0123456789abcdefABCDEF")

const digit_spans = spans_of([0x30, 0x39])
const word_spans = spans_of([0x30, 0x39, 0x41, 0x5a, 0x5f, 0x5f, 0x61, 0x7a])
const line_ends = [0x0a, 0x0d, 0x2028, 0x2029].map(code => Span.only(code))

const space_spans = line_ends
  + spans_of([0x2000, 0x200a])
  + [0x09, 0x0b, 0x0c, 0x20, 0xa0, 0x1680, 0x202f, 0x205f, 0x3000, 0xfeff].map(
    code => Span.only(code)
  )

const name_starts = with_property("ID_Start")
const name_parts = with_property("ID_Continue")

fn with_property(name: Str) -> CharSet {
  CharSet.of(spans_of(unicode.property_ranges(name) else panic("Unicode defines it")))
}

// The list has the first and the last code point of each span.
fn spans_of(ends: [Int]) -> List<Span> {
  ends.chunks(2).map(pair => Span { first: pair[0], last: pair[1] })
}
