fn fault_in(source: Str) -> Text {
  _ = parse(source) catch e { return "{e}" }
  "accepted"
}

test "what isn't supported is refused, and the error names the part" {
  part = each(
    "(?=",
    "(?!",
    "(?<=",
    "(?<!",
    "(?i",
    "(?P",
    "(?>",
    "(?#",
    `\1`,
    `\k`,
    `\b`,
    `\B`,
    `\p{L}`,
    `\P{Lu}`,
    `\c`,
    `\01`,
    `\A`,
    `\z`,
    `\ `,
    `\é`,
  )

  expect fault_in("é{part}a)") == "`{part}` at character 2 isn't supported"
  expect fault_in(`[\b]`) == "`\\b` at character 2 isn't supported"
}

test "a malformed pattern is refused, and the error names the part" {
  (source, part, fault) = each(
    ("[a-", "[a-", "is never closed"),
    ("[]a[", "[", "is never closed"),
    ("a(b(c)", "(b(c)", "is never closed"),
    ("a)", ")", "closes no group"),
    (`a{3,2}`, `{3,2}`, "has its counts out of order"),
    (
      `(){100000000000000000001,100000000000000000000}`,
      `{100000000000000000001,100000000000000000000}`,
      "has its counts out of order",
    ),
    (`a{,2}`, `{,2}`, "isn't a whole repeat, and a plain brace needs a backslash"),
    (`a{2`, `{2`, "isn't a whole repeat, and a plain brace needs a backslash"),
    (`{a}`, `{`, "isn't a whole repeat, and a plain brace needs a backslash"),
    ("a}", "}", "needs a backslash"),
    ("a]", "]", "needs a backslash"),
    ("*a", "*", "has nothing to repeat"),
    ("a|+", "+", "has nothing to repeat"),
    ("^*", "*", "has nothing to repeat"),
    ("$?", "?", "has nothing to repeat"),
    ("a*+", "+", "has nothing to repeat"),
    ("a???", "?", "has nothing to repeat"),
    (`a{2}{3}`, `{3}`, "has nothing to repeat"),
    ("[b-a]", "b-a", "has its ends out of order"),
    (`[\w-.]`, `\w-.`, "isn't a range of characters, and a plain - needs a backslash"),
    (`[+-\d]`, `+-\d`, "isn't a range of characters, and a plain - needs a backslash"),
    (`a\`, `\`, "has nothing to escape"),
    (`\x4g`, `\x4g`, "needs two hex digits"),
    (`\u12`, `\u12`, "isn't a code point in hex"),
    (`\u{}`, `\u{`, "isn't a code point in hex"),
    (`\u{41`, `\u{41`, "isn't a code point in hex"),
    (`\u{110000}`, `\u{110000}`, "isn't a code point in hex"),
    ("(?<>a)", "(?<>", "isn't a group's name"),
    ("(?<1>a)", "(?<1", "isn't a group's name"),
    ("(?<a-b>a)", "(?<a-", "isn't a group's name"),
    ("(?<a", "(?<a", "isn't a group's name"),
    ("(?<a>x)(?<a>y)", "(?<a>", "repeats a group's name"),
    (`(?<a>x|(?<\u0061>y))`, `(?<\u0061>`, "repeats a group's name"),
    ("((?<a>x)|y)(z|(?<a>y))", "(?<a>", "repeats a group's name"),
  )

  expect fault_in(source).starts_with("`{part}` at ") and fault_in(source).ends_with(fault)
}

test "odd patterns that are well formed are read" {
  source = each(
    "",
    "|",
    "()",
    "(^)*",
    "[]",
    "[^]",
    "[-]",
    "[a-]",
    "[--a]",
    "[a-c-e]",
    `[\w-]`,
    "[[]",
    `a{02,2}`,
    `\u{000000000000000000041}`,
    "(?<$é_1>a)",
    "(?<a>x)|(?<a>y)",
    "(?<a>x)|(y(?<a>z)|(?<a>z))",
  )

  expect fault_in(source) == "accepted"
}

test "groups may nest 100 deep, and no deeper" {
  expect fault_in("(".repeat(100) + ")".repeat(100)) == "accepted"
  expect fault_in("(".repeat(each(101, 1_000_000)))
    == "`(` at character 101 is nested over 100 groups deep"
}

test "a pattern may have 10,000 characters and classes once it's written out, and no more" {
  expect fault_in(each(`a{10000}`, `^([ab]{1,99}c){100}$`, `a{10000,}`, `(a{99999}){0}`))
    == "accepted"
  expect fault_in(each(`(){99999999999999999999}`, `((^|$){9999}){9999}`)) == "accepted"

  source = each(`a{10001}`, `a{10000}|b`, `(a{101}){0,100}`, `a{99999999999999999999,}`)
  expect fault_in(source)
    == "`{source}` at character 1 has over 10,000 characters and classes "
      + "once its repeats are written out"
}

test "any text is read or refused" (picks: List<u8>) {
  pieces = `a\()[]{}|^$*+?-,<>:=ux0129é😀`.char_list()
  source = Text.from_chars(picks.map(pick => pieces[pick % pieces.size]))
  _ = parse(source) catch e {
    expect Text.from_chars(source.char_list()[e.position - 1..]).starts_with(e.part)
    return
  }
}
