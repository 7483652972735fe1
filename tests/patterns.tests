// Schemas with patterns.

import boundary { Limits, NoExamples, Report, Schema, SchemaError }
import json
import ./helpers { refusal, report_on }

fn with_pattern(pattern: Str) -> Text { `{"pattern":` + json.quote(pattern) + "}" }

// Returns the report on a string that has these keywords.
fn string_report(keywords: Str) -> Report { report_on(`{"type":"string",` + keywords + "}") }

fn valid_at(report: Report, location: Str) -> List<Text> {
  report.valid.filter(each => each.label.location == location).map(each => each.document)
}

fn invalid_at(report: Report, location: Str) -> List<Text> {
  report.invalid.filter(each => each.label.location == location).map(each => each.document)
}

test "a document is checked against a pattern" {
  (pattern, document, is_valid) = each(
    ("[0-9]", `"a1b"`, true),
    ("[0-9]", "5", true),
    ("[0-9]", `"ab"`, false),
    (`^\d$`, `"1\n"`, false),
    (`^\d$`, `"٣"`, false),
    ("^.$", `"😀"`, true),
    ("^.$", `"\ud83d\ude00"`, true),
    ("^.$", `"\n"`, false),
    (`^[🇦-🇿]{2}$`, `"🇫🇷"`, true),
    (`^a\_b$`, `"a_b"`, true),
  )

  expect Schema(with_pattern(pattern)).accepts(document) == is_valid
  expect not Schema(with_pattern("^(a+)+$")).accepts(`"` + "a".repeat(10_000) + `!"`)
}

test "a pattern that can't be read is refused at its location, even in an unused definition" {
  pattern = each("^(?=.*[0-9])", `(a)\1`, `\p{L}`, "[a-", `a{3,2}`)
  expect Schema(with_pattern(pattern)) fails SchemaError {
    location: "#/pattern",
    problem: :bad_pattern(_),
  }

  expect Schema(`{"pattern":5}`) fails SchemaError {
    location: "#/pattern",
    problem: :expected("a string"),
  }

  expect refusal(`{"$defs":{"a":{"pattern":"^(?=.*[0-9])"}}}`)
    == "#/$defs/a/pattern can't be read: `(?=` at character 2 isn't supported"
}

test "a pattern has its shortest match, and its longest if it has one" {
  report = string_report(`"pattern":"^[A-Z]{2,4}$"`)
  expect report.smallest == `"AA"`
  expect report.valid.map(example => "{example}") == [
    `#/pattern is the shortest match of pattern "^[A-Z]{2,4}$": "AA"`,
    `#/pattern is the longest match of pattern "^[A-Z]{2,4}$": "AAAA"`,
  ]

  expect valid_at(string_report(`"pattern":"^[0-9]{4}(|-[0-9]{2}){2}$"`), "#/pattern")
    == [`"0000"`, `"0000-00-00"`]

  endless = string_report(`"pattern":"^([0-9]{2})+$","minLength":3,"maxLength":7`)
  expect valid_at(endless, "#/pattern") == [`"0000"`]
  expect endless.not_reached.all(each => each.label.aim != :longest)
}

test "the shortest and longest matches are those that the rest of the schema allows" {
  digits = `"pattern":"^\\d{1,9}$",`
  expect valid_at(string_report(digits + `"minLength":2,"maxLength":4`), "#/pattern")
    == [`"00"`, `"0000"`]
  expect valid_at(string_report(digits + `"enum":["123","77","x","456","12"]`), "#/pattern")
    == [`"12"`, `"123"`]

  unmatched = Schema(with_pattern("a^")).examples()
  expect unmatched.not_reached.map(each => (each.label.aim, each.reason)) == [
    (:shortest, :impossible),
    (:near_miss(:changed), :impossible),
    (:near_miss(:dropped), :impossible),
    (:near_miss(:doubled), :impossible),
  ]
}

test "a pattern is broken in four ways" {
  report = string_report(`"pattern":"^[A-Z]{2,4}$"`)
  expect report.invalid[1..].map(example => "{example}") == [
    `#/pattern breaks pattern "^[A-Z]{2,4}$": ""`,
    `#/pattern breaks pattern "^[A-Z]{2,4}$" with a character changed: "aA"`,
    `#/pattern breaks pattern "^[A-Z]{2,4}$" with its last character dropped: "A"`,
    `#/pattern breaks pattern "^[A-Z]{2,4}$" with its last character doubled: "AAAAA"`,
  ]

  expect invalid_at(string_report(`"pattern":"^[0-9]{4}(|-[0-9]{2}){2}$"`), "#/pattern")
    == [`""`, `"a000"`, `"000"`, `"00000"`]
}

test "a pattern that everything matches is listed once for each way" {
  report = string_report(`"pattern":"a*"`)
  expect report.not_isolated.map(each => (each.label.location, each.reason))
    == List.filled(4, ("#/pattern", :impossible))
}

test "an enum value breaks a pattern in the ways that it can" {
  report = string_report(`"enum":["red","Green"],"pattern":"^[a-z]+$"`)
  expect report.smallest == `"red"` and invalid_at(report, "#/enum") == [`"a"`]
  expect invalid_at(report, "#/pattern") == [`"Green"`, `"Green"`]
  expect report.not_reached.map(each => "{each.label.description}: {each.reason.name}") == [
    `takes enum "Green": impossible`,
    `breaks pattern "^[a-z]+$" with its last character dropped: impossible`,
    `breaks pattern "^[a-z]+$" with its last character doubled: impossible`,
  ]
}

fn gave_up(report: Report) -> Bool {
  (report.not_isolated + report.not_reached).any(each => each.reason == :gave_up)
}

fn a_run(length: Size) -> Text { json.quote("a".repeat(length)) }

test "ordinary patterns get their whole report" {
  long = string_report(`"pattern":"^.{1,2000}$"`)
  expect valid_at(long, "#/pattern") == [`"a"`, a_run(2000)] and not gave_up(long)
  expect invalid_at(long, "#/pattern") == [`""`, `"\n"`, `""`, a_run(2001)]

  uuid = string_report(`"pattern":"^[0-9a-f]{8}(-[0-9a-f]{4}){3}-[0-9a-f]{12}$"`)
  expect uuid.smallest == `"aaaaaaaa-aaaa-aaaa-aaaa-aaaaaaaaaaaa"` and not gave_up(uuid)

  email = string_report(`"pattern":"^[^@\\s]+@[^@\\s]+\\.[a-z]{2,}$","maxLength":254`)
  expect email.smallest == `"a@a.aa"` and not gave_up(email)
  expect valid_at(email, "#/maxLength") == [json.quote("a".repeat(249) + "@a.aa")]
  expect invalid_at(email, "#/maxLength") == [json.quote("a".repeat(250) + "@a.aa")]
}

test "a length's examples meet the pattern, as near to the limit as it allows" {
  report = string_report(`"pattern":"^([0-9]{2})+$","minLength":3,"maxLength":7`)
  expect report.smallest == `"0000"`
  expect valid_at(report, "#/minLength") == [`"0000"`]
    and valid_at(report, "#/maxLength") == [`"000000"`]
  expect invalid_at(report, "#/minLength") == [`"00"`]
  expect invalid_at(report, "#/maxLength") == [`"00000000"`]
  expect invalid_at(report, "#/pattern") == [`"aaa"`, `"a000"`, `"000"`, `"000"`]
}

test "a length that a pattern implies isn't isolated, and one that it rules out leaves no example" {
  report = string_report(`"pattern":"^[a-z]{3}$","minLength":3`)
  expect report.not_isolated.map(each => (each.label.location, each.reason))
    == [("#/minLength", :impossible)]
  expect invalid_at(report, "#/pattern") == [`"aaA"`, `"aaA"`, `"aaaa"`]
  expect report.not_reached.map(each => (each.label.aim, each.reason))
    == [(:near_miss(:dropped), :impossible)]
  expect string_report(`"pattern":"^[a-z]{3}$","minLength":4`) fails NoExamples.no_finite_example([
    "#",
  ])
}

test "patterns are met and missed under a oneOf" {
  report = string_report(`"oneOf":[{"pattern":"^a"},{"pattern":"b$"}]`)
  expect report.smallest == `"a"`
  expect valid_at(report, "#/oneOf") == [`"a"`, `"b"`]
    and invalid_at(report, "#/oneOf") == [`""`, `"ab"`]
}

test "several patterns on one string are all met, and one under a not is missed" {
  report =
    string_report(`"allOf":[{"pattern":"[A-Z]"},{"pattern":"\\d"}],"not":{"pattern":"^[A-Z]"}`)
  expect report.smallest == `"0A"` and invalid_at(report, "#/not") == [`"A0"`]
  expect invalid_at(report, "#/allOf/0/pattern")[0] == `"0"`
  expect string_report(`"pattern":"^a+$","not":{"pattern":"a"}`) fails NoExamples.no_finite_example(
    ["#"]
  )
}

test "a pattern lets other types pass, so a value that has to miss it is a string" {
  expect Schema(with_pattern("[]")).examples().smallest == "null"
  expect Schema(`{"not":{"pattern":"^a*$"}}`).examples().smallest == `"b"`
}

test "a length past max_size is too large only if the pattern allows it" {
  open = string_report(`"pattern":"^[a-z]+$","maxLength":2147483647`)
  expect open.not_isolated.map(each => each.reason) == [:too_large]

  closed = string_report(`"pattern":"^[a-z]{2}$","maxLength":2147483647`)
  expect closed.not_isolated.map(each => each.reason) == [:impossible]
  expect valid_at(closed, "#/maxLength") == [`"aa"`]
}

test "a search that's too hard gives up, and doesn't call anything impossible" {
  hard = `{"pattern":"^[ab]*a[ab]{40}$"}`
  report = Schema(`{"allOf":[` + hard + "," + hard + "]}").examples(Limits { max_steps: 20_000 })
  expect report.not_isolated.size >= 2 and report.not_isolated.all(each => each.reason == :gave_up)
}

test "checking a candidate against a pattern counts against max_steps" {
  source = `{"type":"string","minLength":3000,"anyOf":[{"pattern":"a{2000}"},false]}`
  expect Schema(source).examples(Limits { max_steps: 20_000 }) fails NoExamples.gave_up
}

test "patterns with long runs that can be split in many ways get their whole report" {
  keywords = each(
    `"pattern":"^.{1,64}@.{1,255}$"`,
    `"pattern":"^arn:aws:[a-z0-9-]{1,63}:.{0,63}:.{0,63}:.{1,1024}$"`,
    `"pattern":"^(/[^/]{1,255}){1,32}$","maxLength":2048`,
    `"pattern":"^([a-z0-9]([a-z0-9-]{0,61}[a-z0-9])?\\.)+[a-z]{2,63}$","maxLength":2147483647`,
  )

  expect not gave_up(string_report(keywords))
}

const resource_name =
  `"pattern":"^arn:aws[a-z-]*:[a-z0-9-]{1,63}:[a-z0-9-]{0,63}:\\d{12}:.{1,1024}$"`

test "a resource name has both examples of a long maxLength" {
  report = string_report(`"maxLength":2048,` + resource_name)
  ending = ":a::000000000000:a"
  expect valid_at(report, "#/maxLength") == [json.quote("arn:aws" + "a".repeat(2023) + ending)]
  expect invalid_at(report, "#/maxLength") == [json.quote("arn:aws" + "a".repeat(2024) + ending)]
  expect not gave_up(report)
}

test "a long run of one class has both examples of a long maxLength" {
  report = string_report(`"maxLength":10000,"pattern":"[a-zA-Z0-9=/+_.-]{4,10000}"`)
  expect valid_at(report, "#/maxLength") == [a_run(10_000)]
  expect invalid_at(report, "#/maxLength") == [a_run(10_001)]
  expect not gave_up(report)
}

test "a resource name reaches its limit beside a larger pattern, and is known to pass max_size" {
  larger = `"maxLength":2048,"allOf":[{"pattern":"^.{1,3000}$"}],`
  report = Schema(`{"type":"string",` + larger + resource_name + "}")
    .examples(Limits { max_steps: 100_000 })
  expect valid_at(report, "#/maxLength").map(document => document.size) == [2 + 2048]

  unlimited = string_report(`"maxLength":2147483647,` + resource_name)
  expect unlimited.not_isolated.map(each => each.reason) == [:too_large]
}

// A beeline can't make a near miss, and a full walk would use up these steps.
test "a long near miss is found in a pattern whose runs can be split in many ways" {
  report = Schema(`{"type":"string","minLength":200,"pattern":"^.{1,300}@.{1,300}$"}`)
    .examples(Limits { max_steps: 300_000 })
  changed = try report.invalid.first_where(each => each.label.aim == :near_miss(:changed))
  expect changed.document == a_run(200)
}
