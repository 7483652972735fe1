import random
import ../tests/plain_patterns { is_match, random_pattern, strings_up_to }
import ./parser

fn matches(source: Str, text: Str) -> Bool {
  var visits: Size = 0
  compile(parser.parse(source)).matches(text.char_list(), edit visits)
}

fn divides(source: Str, matching: [Str], others: [Str]) -> Bool {
  matching.all(text => matches(source, text)) and not others.any(text => matches(source, text))
}

test "a random pattern matches what the plain matcher says it does" (seed: u64) {
  var rng = random.new(seed), visits: Size = 0
  source = random_pattern(edit rng, 3)
  pattern = compile(parser.parse(source))
  for text in strings_up_to(3) + ["aaaa", "abab", "aabba", "bbbbbb", "aaaaaaa"] {
    expect (source, text, pattern.matches(text.char_list(), edit visits))
      == (source, text, is_match(source, text))
  }
}

test "a match may be anywhere, and ^ and $ are only the ends of the whole string" {
  expect divides("b", ["abc"], ["", "B"])
  expect divides("^b$", ["b"], ["a\nb", "b\n"])
  expect divides("(^|,)a($|;)", ["a", "x,a;y"], ["xa", "ax"])
  expect divides("$^", [""], ["a"]) and divides("a^b|a$b", [], ["ab", "a\nb"])
  expect divides(`^(^|a){3}b`, ["b", "ab", "aaab"], ["aaaab"])
}

test "a dot and a class take one code point, and a dot takes no line end" {
  expect divides("^.$", ["😀", "\u{85}", "\0"], ["\n", "\r", "\u{2028}", "\u{2029}", "e\u{301}"])
  expect divides("^[^]$", ["\n"], [""]) and divides("[]", [], ["", "a"])
  expect divides(`^[^\d\s-]$`, ["a", "😀"], ["1", " ", "-"])
  expect divides("^[a-c-e]$", ["b", "-", "e"], ["d"]) and divides("^[+--]$", [","], ["."])
  expect divides(`^[^\W_]$`, ["a"], ["_", "-"]) and divides("^[$^.|(]+$", ["$^.|("], ["a"])
}

test "the escapes for classes have just ECMA-262's characters" {
  spaces = "\t\n\u{b}\u{c}\r \u{a0}\u{1680}\u{2000}\u{2001}\u{2002}\u{2003}\u{2004}\u{2005}\u{2006}"
    + "\u{2007}\u{2008}\u{2009}\u{200a}\u{2028}\u{2029}\u{202f}\u{205f}\u{3000}\u{feff}"
  (letter, capital, members) = each(
    (`\d`, `\D`, "0123456789"),
    (`\w`, `\W`, "0123456789ABCDEFGHIJKLMNOPQRSTUVWXYZ_abcdefghijklmnopqrstuvwxyz"),
    (`\s`, `\S`, spaces[..]),
  )

  all = List.filled_by(0x1_1000, code => Char.of(u32(code))).filter_map(char => char)
  (inside, outside) = (compile(parser.parse(letter)), compile(parser.parse(capital)))
  var visits: Size = 0
  expect Text.from_chars(all.filter(char => inside.matches([char], edit visits))) == members
  expect Text.from_chars(all.filter(char => not outside.matches([char], edit visits))) == members
}

test "an escape stands for its character, in a class too" {
  expect matches(`^\t\n\v\f\r\0\x41\u00e9\u{1F600}$`, "\t\n\u{b}\u{c}\r\0Aé😀")
  expect divides(`^[\x41-\u0043\n]$`, ["B", "\n"], ["D", "n"])
  for mark in "!\"#$%&'()*+,-./:;<=>?@[\\]^_`\{|}~".chars {
    expect divides("^\\{mark}[\\{mark}]$", ["{mark}{mark}"], ["a{mark}", "{mark}a"])
  }
}

test "two escapes that make a surrogate pair are one character, and a half matches nothing" {
  expect divides(`^\uD83D\uDE00{2}$`, ["😀😀"], ["😀"])
  expect divides(`^[\uD83D\uDE00-\uD83D\uDE02]$`, ["😁"], ["😃"])
  expect divides(`\uD83D|\uDE00|\u{D83D}\u{DE00}|[\uD800-\uDFFF]`, [], ["😀"])
  expect divides(`^[\uD83D\u0041]$`, ["A"], ["😀"])
}

test "lazy repeats and all kinds of group match the same strings as plain ones" {
  expect divides(`^(?:a+?)(?<n>b*?)(c??)d{1,2}?$`, ["ad", "aabbcdd"], ["d", "accd", "addd"])
}

test "parts that take no characters cost nothing, however often they repeat" {
  expect divides(`^((){99999999999}){99999999999}a$`, ["a"], ["aa"])
  source = "^(a" + "(|^|$)()".repeat(10_000) + "|".repeat(10_000) + `){10000}$`
  expect divides(source, ["a".repeat(10_000), ""], ["a".repeat(10_001)])
}

test "the work of matching grows only as fast as the string" {
  source = each("^(a+)+$", "^(a|a)*$", "^(a*)*b", "(".repeat(100) + "a" + ")+".repeat(100) + "b")
  var visits: Size = 0
  text = "a".repeat(10_000) + "!"
  expect not compile(parser.parse(source)).matches(text.char_list(), edit visits)
  expect visits <= text.size * source.size
}

fn longest(source: Str) -> Size? { compile(parser.parse(source)).longest() }

test "a pattern has a longest match just if it has some matches and not endlessly many" {
  expect longest(`^[0-9]{4}(|-[0-9]{2}){2}$`) == 10 and longest("^$") == 0
  expect longest(each("^a", "a$", "^a+$", "^a$|b", "^(^b|a)*$", "", "$")) is none
  expect longest(each("[]", "a^", `^\uD800$`)) is none
}

test "a loop that no match can go around doesn't count against a longest match" {
  source =
    each("^a$b*", "^(a$)+", "^a[]*$", "^(b*[])?a$", "^a$|b+^", "^(^a)*$", `^(a|\uD800+)$`, "c*^a$")
  expect longest(source) == 1
}
