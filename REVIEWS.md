# Reviews

## 2027-01-07, at 07cefcb
### What was tried
Through the demo and the Python wheel:
- About 67,000 random schemas that mix references, `not`, unions, patterns and formats, against a
  separately written validator with some 300 rival documents each. It checked `accepts`, validity
  with and without the waiver, the smallest document, nearness to limits, `impossible`,
  `no_finite_example` and missed samples. Three schemas failed, all with bug 3. None panicked.
- Twenty everyday patterns with and without length limits, tagged, untagged and recursive unions,
  1,000 required fields, numbers at a float's extremes, the lowest and highest `Limits`, odd names
  and JSON, older dialects, a document of a million items, and eight threads on one `Schema`.

No example of a random schema was untrue to its label. The other reports were read or timed by hand.

### Bugs, worst first
**1. One `format` makes a schema with a long enum up to 80 times as slow.** The enum's strings
needn't have a format, and the format needn't be used.

```python
{"type": "object", "required": ["day", "stops"], "properties": {
  "day": {"type": "string", "format": "date"},
  "stops": {"type": "array", "minItems": 100, "items": {"enum": [f"a{i}" for i in range(5000)]}}}}
```
- Right: a second or two. The demo takes 0.7 s without the `format`, the two reports differ only in
  `day`, and README.md says that samples about double the time.
- Seen: 28 s. From Python, on a busy machine:

| Schema | No format | With it |
|-|-|-|
| The one above | 1.5 s | 57 s |
| `minItems` 5,000, of records that require a `date` and an enum of 600 values | 3.3 s | 62 s |
| `minItems` 1,000, of an enum of 1,000 values, with a `date` only in an unused `$defs` entry | 0.3 s | 22 s |
| A record that requires a `date-time` and 60 enums of 250 values | 2.8 s | 12 s |

**2. In draft 4, `accepts` takes `1.0` as an integer.** This is minor: the examples that were seen
never write a whole number that way.
- Input: `{"$schema":"http://json-schema.org/draft-04/schema#","type":"integer"}`, and `accepts("1.0")`.
- Right: false, or a refused schema. Draft 4's integer has no fraction part, Python's
  `Draft4Validator` rejects `1.0`, and README.md says that an older draft is "read where that means
  the same and refused where it doesn't". NOTES.md doesn't list this difference.
- Seen: true.

**3. A constraint that's used both in a branch and under a `not` can be called `impossible` when it
isn't.** This is minor too: it's rare, and it loses an example but gives no wrong one.

```json
{"anyOf":[{"$ref":"#/$defs/a"},{"maxLength":5}],"not":{"not":{"$ref":"#/$defs/a"}},"$defs":{"a":{"minLength":1}}}
```
- Right: `""` breaks `#/$defs/a/minLength`. It's invalid, and with that constraint waived it's valid
  and takes the `anyOf`'s first branch, which is all that README.md asks of an invalid example. Rule
  4 in NOTES.md says that nothing is called impossible if a document could do it.
- Seen: that constraint is in `not_isolated`, with "the rest of the schema doesn't allow it".

### For the owner to decide
Each of these follows README.md or NOTES.md, but could hurt a user.
- **A validator that checks formats can still reject every valid example.** For
  `{"type":"string","format":"email","minLength":1,"maxLength":254}` they're `"a"` and 254 a's,
  though an address of 254 characters exists. The report doesn't mark such examples.
- **A `oneOf` whose branches differ only in format has no examples at all.**
  `{"oneOf":[{"type":"string","format":"date"},{"type":"string","format":"date-time"}]}` fails with
  "no finite example exists for #". That's right for an annotation, but the idiom is common, and the
  message doesn't say why. With `anyOf`, and `email` second, `takes branch 1` is `"2000-01-01"`.
- **Swagger's `"x-nullable": true` is ignored, though `"nullable": true` is refused.** So `null` is
  offered as invalid for a string that the description's own tools would let be null.
- **A generous limit is `too_large` even where a tighter one makes it easy.** In
  `{"allOf":[{"type":"string","maxLength":2147483647},{"maxLength":5}]}`, the nearest to the first
  limit would be `"aaaaa"`, and breaking it alone is impossible. Both say `too_large`, which suggests
  raising `max_size`.
- **A pointer to something that isn't a schema can still pass in silence.** A root that points to
  the `properties` of a type with a field called `items` gets a report about arrays, and
  `"$ref": "#/components/schemas"` allows anything.
- **An unquoted `swagger: 2.0`, converted from YAML, is read as 2020-12,** since it's a number. A
  `maxLength` beside a `$ref` then gets an invalid example, where `"2.0"` has the schema refused.

## 2027-01-07, at 0685833
The code is the same as in the review above, so its bugs stand and aren't repeated here.

### What was tried
Through the demo and the Python wheel, and README.md's example from a new Stet project:
- cfn-lint's 2,203 CloudFormation schemas, with the unsupported keywords and patterns taken out.
  Python's jsonschema agreed on the validity of every example that it was given (up to a second's
  worth for each schema), once its patterns were put in ECMA-262's terms.
- 9,658 string types from botocore, counting anchored copies of their patterns. The 8,884 that got a
  report were compared with Python's `regex`, on their examples and on small changes to those.
- 6,891 random mixes of up to three patterns with length limits, against a separately written
  automaton that knows the first string of each length up to 70. It checked the shortest, longest
  and nearest strings, the three slips, dictionary order and `impossible`.
- OpenAPI 3.0's own keywords against openapi-schema-validator, odd pointers and numerals, nested
  `$id`s, threads with small stacks, and some twenty shapes of union, enum and object at growing sizes.

The first three found no wrong answer, and nothing panicked. Patterns still haven't been compared
with a JavaScript engine.

### Bugs, worst first
**1. In OpenAPI 3.0, a required `readOnly` or `writeOnly` property gets an invalid example that's
valid.** The root is `#/components/schemas/User`.

```json
{"openapi":"3.0.3","components":{"schemas":{"User":{"type":"object","required":["id","password"],
  "properties":{"id":{"type":"string","readOnly":true},"password":{"type":"string","writeOnly":true}}}}}}
```
- Right: a refused schema, as for `"nullable": true`, or no such examples. In 3.0, `required` holds
  for a `readOnly` property only in a response, and for a `writeOnly` one only in a request.
  README.md says that a 3.0 schema is "read where that means the same and refused where it doesn't",
  and NOTES.md doesn't list this difference.
- Seen: `{"password":""}` is offered as breaking `required "id"`, though it's the ordinary request
  that creates a user, and `{"id":""}` as breaking `required "password"`. openapi-schema-validator's
  `OAS30Validator` accepts both, so a correct validator would fail these tests. Its validators for
  requests and for responses each accept one of them, and both reject the smallest document,
  `{"id":"","password":""}`.

**2. A union of 180 records with no required member takes two minutes and loses half of its invalid
examples, where one of 170 takes under 3 seconds.**

```python
{"anyOf": [{"type": "object", "properties": {f"a{i}": {"type": "string"}}} for i in range(180)]}
```
- Right: about 3 s, since README.md says that the time grows as the square of the widest union. Each
  member's `type` is broken by the document in which all 180 are null.
- Seen, with the demo: 2.6 s for 170 branches, 119 s for 180 and 148 s for 200. From 180 on, every
  member's `type` is in `not_isolated` as `gave_up`. With ten times the `max_steps`, 200 branches take
  only 4.6 s from Python, and nothing is missing.
- With `oneOf` and 200 branches there's no report at all: "the search for a valid document used up
  max_steps". The document in which all the members but one are null is valid.

**3. One long array in the records of a small union turns seconds into over a minute.** The schemas
are under 3 KB, their documents are within `max_size`, and no search gives up.

```python
# A: eight records, each with a list of at most n items.
{"anyOf": [{"type": "object", "properties": {
  f"a{i}": {"type": "string"}, f"b{i}": {"type": "string"},
  f"c{i}": {"type": "array", "items": {"type": "integer"}, "maxItems": n}}} for i in range(8)]}

# B: eight records and their base type, each with a vector of n numbers.
base = {"id": {"type": "string"},
        "vector": {"type": "array", "items": {"type": "number"}, "minItems": n, "maxItems": n}}
owns = [{f"{c}{i}": {"type": "string"} for c in "abc"} for i in range(8)] + [{}]
{"anyOf": [{"type": "object", "properties": base | own, "required": list(base)} for own in owns]}
```
- Right: a few seconds, since there are as many examples whatever n is. With a required tag in each
  record, a union like A takes 0.2 s at 10,000. README.md doesn't say that an array's limit
  multiplies the time.
- Seen, with the demo: A takes 1.2 s if n is 10, 13 s at 10,000 and 70 s at 50,000. B takes 4.9 s if
  n is 3, and 86 s at 1,536.

### For the owner to decide
Each of these follows README.md or NOTES.md, but could hurt a user.
- **A `discriminator` is ignored, so a validator that uses it can reject every valid example.** For
  a `oneOf` of `Cat` and `Dog` that's told apart by a string `petType`, the first branch is taken by
  `{"petType":"","bark":null}`. `OAS30Validator` rejects that and all the other valid examples.
- **A pattern is often broken by a final newline, which Python's jsonschema accepts.** For
  `{"type":"string","pattern":"^.+$","minLength":8}`, both of the pattern's invalid examples are
  `"aaaaaaa\n"`. `"aaaaaa\na"` is as short, and both kinds of validator reject it. Dozens of the
  CloudFormation schemas have such an example, and the report doesn't mark them.
- **Real patterns can use up `max_steps` on an easy example.** 39 of botocore's types had a
  `gave_up`. With `"pattern":"[a-zA-Z0-9=/+_.-]{4,10000}"` and a `maxLength` of 10,000, neither
  example at that limit is found, though a run of a's would do. It also happens to anchored ARNs that
  end in `[\S]{1,2048}` and have a `maxLength` of 2,048.
- **A location isn't always a usable `root` or `$ref`.** Those are percent-decoded, and a location
  isn't encoded. A property called `100%` is at `#/properties/100%`, which "doesn't point to anything".
