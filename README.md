# boundary
This package builds test documents from a JSON Schema. It gives you a smallest valid document, valid
ones at each of the schema's limits, and invalid ones that each break a single named constraint. You
can show them in an interface's documentation, or use them to test someone's validator.

## Getting a schema's examples
Add the package to your Stet program with `stet add DIR you/boundary`, where DIR is this folder. Then
put this in src/main.stet, and `stet run` prints the lines below it.

```stet
import you/boundary { Schema }

fn main() {
  report = Schema(`{"type": "integer", "minimum": 1, "maximum": 99}`).examples()
  Console.print("smallest: {report.smallest}")
  for example in report.valid + report.invalid { Console.print("{example}") }
  for omission in report.not_isolated { Console.print("not isolated: {omission}") }
}
```
```
smallest: 1
#/minimum is nearest to minimum 1: 1
#/maximum is nearest to maximum 99: 99
#/type breaks type "integer": null
#/type breaks type "integer" with a fraction: 1.1
#/minimum breaks minimum 1: 0
#/maximum breaks maximum 99: 100
```

There are three calls:
- `Schema(text)` reads a schema, or fails with a `SchemaError` that says where it can't. To read one
  schema in a larger text, such as an OpenAPI description, give its root too, as in
  `Schema(text, "#/components/schemas/Pet")`.
- `schema.examples()` returns a `Report`. It fails with `NoExamples` if it can't build any valid
  document, as when the schema has no finite example.
- `schema.accepts(document)` says whether a JSON text is valid. It fails if the text isn't JSON, or
  if an object in it names a member twice.

| In a `Report` | |
|-|-|
| `smallest` | This is a valid document with the fewest values and string characters. |
| `valid` | These examples show each limit, pattern, alternative, type, enum value and optional part. |
| `invalid` | Each of these would be valid if the constraint on its label were waived at one place. |
| `not_isolated` | These constraints have no invalid example, and each comes with a reason. |
| `not_reached` | This lists anything else that was tried and has no example, also with reasons. |
| `no_finite_example` | Nothing meets these subschemas, since they're endless or contradict themselves. |

An example has its `document` as JSON text, a `label` whose `location` points into the schema, and
the `path` of the value that the label is about. A reason is `impossible`, `not_applied` (in an
unused definition or under a `not`), `too_large` or `gave_up`. The last two come from the
[limits](#limits) on a document and on a search.

To see a whole report without writing a program, build the demo in this folder with
`stet build demo/main.stet -o tmp/demo`, and run `tmp/demo FILE`. With no file, it uses a sample
schema that has alternatives and recursive types. Python can make the same three calls through the
wheel that `stet build --lib python boundary.stet -o dist/python` writes.

## What's proved and what's only tested
In short, each example is checked against its label before you get it, and that check is proved.
That it's the smallest or the nearest to its limit, and that one is found wherever one exists, is
only tested.

All of the proofs rest on two things that are only tested:
- **Reading.** The proofs start from the schema as it was read. They don't show that its keywords and
  patterns were read rightly for its dialect, or that JSON and pointers are parsed correctly.
- **Getting a report.** What's said of a report holds if `examples()` returns one. It isn't proved
  that it does so for each schema that has a valid document, and doesn't give up or panic.

**These things are proved.**
- For a document that can be parsed, `accepts` gives the right verdict, with exact arithmetic, and
  its check always ends. schema/meaning.stet states what's right for each kind of constraint.
- Each constraint has an invalid example or is listed in `not_isolated`, and never both.
- Nothing is left out in silence. Each limit, each pattern's shortest and longest match, each of
  several alternatives and each optional part has a valid example or is in `not_reached`. Each way of
  breaking a constraint has an invalid example, or is in `not_isolated` or `not_reached`. Which
  patterns have a longest match is only tested.
- `Schema` refuses any root that has an unknown member and no keyword that restricts documents.
  Which names those are, what the error says, and that other roots are still read are only tested.

It isn't proved that an example is found wherever one exists, so `impossible` isn't a proof that
there's none.

**Each document is checked on every call.** It's read back from its text and audited, and one that
failed would be a panic. It's proved that none is returned without passing, and that passing means
this, as report/promises.stet states:
- The smallest document and each valid example are valid.
- An invalid example is invalid, and would be valid with its label's constraint waived at its path.
- The labeled keyword applies to the value at the example's path, and not just under a `not` or in a
  branch that the document doesn't take. An invalid example takes the branches that it would with its
  constraint waived.
- That value does what the label's `aim` says. It takes that alternative, or has that part. Or it
  breaks the constraint in that way: with a fraction, by matching no branch or several, or as a match
  with a character changed, dropped or doubled. For "nearest", "shortest" and "longest", the audit
  checks that the value is of the right kind, such as a string, but not how near, short or long it is.

**The rest is only tested.** Reports on random schemas are compared with a plain model, which tries
several hundred small documents on each. Those tests check that:
- The smallest document is the smallest, and an example is as near to its limit as it can be. A
  pattern's string is the shortest or the longest, and the first in dictionary order.
- Each reason is the right one, and just the types with no finite example are reported. Random
  recursive types are also compared with a plain count of their sizes.
- Each label has the right wording, and each document keeps within `max_size`.

Which OpenAPI 3.0 schemas are refused for a `readOnly` or `writeOnly` property is tested by hand, and
against a plain list of what random schemas ask of each object.

Examples are audited with their samples in, so a sample can't make one untrue to its label. The rest
about formats is only tested, by hand and against the plain model: that each sample that fits is
used, that it leaves an example as near to its limit and within `max_size`, and that a `format`
changes nothing else in a report or in what's accepted.

That a pattern is read as ECMA-262 means it is tested on random patterns, against a plain matcher and
Python's `re`, and on cases written by hand. It hasn't been compared with a JavaScript engine.

That every call ends is only tested too. test/hosts.sh runs large schemas, and checks examples with
Python's jsonschema, for each draft, if that's installed. It checks the keywords' names against each
draft's metaschema too, and the samples with those of its format checkers that are installed.

## Schemas that it reads
The package reads JSON Schema 2020-12, with these keywords:

| For | Keywords |
|-|-|
| Any value | `type`, `enum`, `const`, and the schemas `true` and `false` |
| Numbers | `minimum`, `maximum`, `exclusiveMinimum`, `exclusiveMaximum`, `multipleOf` |
| Strings | `minLength`, `maxLength`, `pattern` |
| Arrays | `items`, `prefixItems`, `minItems`, `maxItems` |
| Objects | `properties`, `required`, `additionalProperties`, `minProperties`, `maxProperties` |
| Combining | `anyOf`, `oneOf`, `allOf`, `not`, `$defs`, `definitions`, and `$ref` to a pointer in the same text |

Any other keyword that restricts documents, such as `patternProperties`, `uniqueItems` or `if`, is
refused, since ignoring it would make the labels wrong. Annotations never change what's valid, and
`format` is one, though some formats have [samples](#formats). Numbers are exact decimals.

A root that isn't a schema, such as a whole OpenAPI description, is refused with the problem
`not_a_schema`, before anything further in. That's an object of which both of these are true:
- None of its own members is a keyword that restricts documents, supported or not. `$ref` is such a
  keyword, and `$defs` and `definitions` aren't.
- One of its own members has an unknown name: one that neither JSON Schema nor OpenAPI's Schema
  Object defines, and that doesn't begin with `x-`. The error names the first.

Further in, or beside a keyword that restricts documents, an unknown name is an annotation. `true`,
`{}` and a root with only known annotations allow anything.

A schema that names an older draft, or is part of an OpenAPI 3.0 or Swagger description, is read
with 2020-12's meaning. It's refused if it uses one of the differences that NOTES.md lists, but
[a few others](#limits) go unnoticed.

**In OpenAPI 3.0, a one-way property can't be required.** That's one that is `readOnly` or
`writeOnly`. It would be required only in a response or only in a request, and a schema doesn't say
which a document is. So a schema is refused if it holds one object both to a name in `required` and
to a one-way property of that name, whether those are side by side or joined through `$ref`, `allOf`
or a branch. Two branches of one union aren't joined. The error is at that entry of `required`, and
names the `readOnly` or `writeOnly`.

## Patterns
A `pattern` is an ECMA-262 regular expression over code points, as with JavaScript's `u` flag, in
every dialect. It's case-sensitive, may match anywhere in the string, and lets other types pass.

| It may use | |
|-|-|
| Characters | Plain ones, `.`, and classes with ranges and negation |
| Escapes | `\d`, `\w`, `\s` and their capitals, `\t`, `\n`, `\r`, `\f`, `\v`, `\0`, `\xHH`, `\uHHHH`, `\u{…}`, and a backslash before any ASCII punctuation |
| Structure | Plain, non-capturing and named groups, `\|`, and `^` and `$` anywhere |
| Repeats | `*`, `+`, `?`, `{n}`, `{n,}`, `{n,m}` and their lazy forms |

Anything else, such as lookaround, a backreference, `\b` or `\p{…}`, is refused with the problem
`bad_pattern`, which says which part is at fault. So is a malformed pattern, which includes `[\w-.]`
and a bare `{`, `}` or `]`. Groups may nest 100 deep, and a pattern may have 10,000 characters and
classes once its repeats are written out.

As in ECMA-262, `$` doesn't match before a final newline, `.` takes any one code point but `\n`, `\r`,
U+2028 and U+2029, `\d` and `\w` are ASCII only, and `\s` has Unicode's spaces.

A pattern has these examples:

| The label | The string | For `^[A-Z]{2,4}$` |
|-|-|-|
| `is the shortest match of pattern "…"` | The shortest that the schema allows. | `"AA"` |
| `is the longest match of pattern "…"` | The longest, if the pattern alone has a longest match. | `"AAAA"` |
| `breaks pattern "…"` | Any that doesn't match. | `""` |
| `… with a character changed` | A match with exactly one character replaced. | `"aA"` |
| `… with its last character dropped` | A match without its last character. | `"A"` |
| `… with its last character doubled` | A match with its last character written twice. | `"AAAAA"` |

Each invalid one is the shortest such string that breaks nothing else, and the match that it comes
from need only meet the pattern. Where a pattern has a say in a string, ties go to the first in
dictionary order: `a`–`z`, `A`–`Z`, `0`–`9`, the rest of `!`–`~`, space, and then by code point.
A [format's sample](#formats) outranks that order, and in an invalid example needn't be the shortest.

## Formats
In the `valid` and `invalid` examples, each string that has one of these formats is its sample
wherever that fits, whether or not the label is about that string.

| Format | Sample |
|-|-|
| `date-time` | `2000-01-01T00:00:00Z` |
| `date` | `2000-01-01` |
| `time` | `00:00:00Z` |
| `email` | `a@example.com` |
| `hostname` | `example.com` |
| `uri` | `https://example.com/` |
| `uuid` | `00000000-0000-4000-8000-000000000000` |
| `ipv4` | `192.0.2.1` |

A string has a format if a subschema that it's held to names one: directly, through `$ref` or
`allOf`, or in a branch that the document takes. An invalid example takes the branches that it would
with its constraint waived. Of several formats, the earliest in the table that fits is used. But in
the example `takes branch N of anyOf`, a format that a string has only from the other branches of
that `anyOf` comes after all of its other formats. Names are case-sensitive, and any other is
ignored. `smallest` has no samples, values of other types stay as they are, and no label names a
format.

A sample doesn't fit, and the string stays as it would be with no format, if it would:
- Make the example untrue to its label, as by breaking a `maxLength`, an `enum` or a `oneOf`, or by
  mending the constraint that's meant to be broken.
- Change the length of a string that's at or just past a limit, or is a pattern's shortest or longest
  match. So an `email` that's nearest to `"minLength": 1` is still `"a"`.
- Take the document past `max_size`.

## Limits
`schema.examples(Limits { max_size: 100_000, max_steps: 10_000_000 })` shows the defaults. They limit
each document and each search, and not the whole call. `max_size` counts just values and string
characters, and not names or digits. So 40,000 items that each require a 1,000-character name are
within it, and make 40 MB of text.

**Some schemas are slow, or lose examples.**
- A wide object, enum or union takes time that grows at least as the square of its width. An object
  with 1,000 properties takes seconds, and one with 3,000 takes about a minute.
- Wide unions of records with no required member are much slower. An `anyOf` of 170 takes 2 seconds,
  but 180 take 90 seconds and lose 180 invalid examples to `gave_up`. A `oneOf` of 200 gets no
  report. A higher `max_steps` can be quicker here: with ten times the default, an `anyOf` of 200
  takes under 5 seconds and loses nothing.
- A long array in each record of an untagged union multiplies the time. Nine records that each have a
  vector of 1,536 numbers take a minute.
- Matching a pattern never backtracks, so its time grows at most as the string's length times the
  pattern's written-out size. An unanchored `.{0,9999}x` takes some 15 seconds on 100,000 characters,
  and `max_steps` counts such a check but doesn't interrupt it.
- A search for a string that's too hard says `gave_up`, after a few seconds and a few hundred MB. That
  can happen where long repeats overlap, as in `^.{1,2000}@.{1,2000}$`, or where two patterns have to
  share the end of a long string.
- Putting in the formats' samples doesn't count against `max_steps`. It about doubles the time for a
  large schema, however long its enums are, and costs more where each document has thousands of
  samples. So 5,000 records that each have a date take five times as long as with no format, and up
  to ten if each is a union of 20 records.

**Another validator may disagree with an example.**
- In draft 4, `1.0` is accepted as an integer, though that draft says it isn't one.
- `x-nullable` and `discriminator` are ignored. So `null` can be offered as invalid where Swagger's
  tools allow it, and a validator that uses a `discriminator` can reject a valid example.
- A `swagger` or `openapi` that's a number names no dialect. So an unquoted `swagger: 2.0` that was
  converted from YAML is read as 2020-12.
- A validator that checks formats may reject `smallest`, and any example in which a sample didn't fit.
- A validator with another kind of regular expression may disagree about line ends and characters
  outside ASCII. For instance, some strings break a pattern only by a final newline, which Python's
  `$` allows.
- A validator that rounds numbers to floats may disagree at extreme limits.

**Some schemas and pointers don't do what you might expect.**
- A `oneOf` whose branches differ only in `format` has no finite example, since a value that matches
  one of them matches them all.
- A location isn't percent-encoded, though a root and a `$ref` are decoded. So a property called
  `100%` is at `#/properties/100%`, but the root that points to it is `#/properties/100%25`.
- A `$ref` to an object that isn't a schema, such as `#/components/schemas`, allows anything.
- A wrong root is read as a schema if it happens to have a keyword's name among its members, as the
  `properties` of a type with a field called `items` do.
