# Reviews

## 2027-01-07, at 07cefcb
### What was tried
Through the demo and the Python wheel:
- About 67,000 random schemas that mix references, `not`, unions, patterns and formats, against a
  separately written validator with some 300 rival documents each. It checked `accepts`, validity
  with and without the waiver, the smallest document, nearness to limits, `impossible`,
  `no_finite_example` and missed samples. Three schemas failed, all with bug 3. None panicked.
- Twenty everyday patterns with and without length limits, tagged, untagged and recursive unions,
  1,000 required fields, numbers at a float's extremes, the lowest and highest `Limits`, odd names
  and JSON, older dialects, a document of a million items, and eight threads on one `Schema`.

No example of a random schema was untrue to its label. The other reports were read or timed by hand.

### Bugs, worst first
**1. One `format` makes a schema with a long enum up to 80 times as slow.** The enum's strings
needn't have a format, and the format needn't be used.

```python
{"type": "object", "required": ["day", "stops"], "properties": {
  "day": {"type": "string", "format": "date"},
  "stops": {"type": "array", "minItems": 100, "items": {"enum": [f"a{i}" for i in range(5000)]}}}}
```
- Right: a second or two. The demo takes 0.7 s without the `format`, the two reports differ only in
  `day`, and README.md says that samples about double the time.
- Seen: 28 s. From Python, on a busy machine:

| Schema | No format | With it |
|-|-|-|
| The one above | 1.5 s | 57 s |
| `minItems` 5,000, of records that require a `date` and an enum of 600 values | 3.3 s | 62 s |
| `minItems` 1,000, of an enum of 1,000 values, with a `date` only in an unused `$defs` entry | 0.3 s | 22 s |
| A record that requires a `date-time` and 60 enums of 250 values | 2.8 s | 12 s |

**2. In draft 4, `accepts` takes `1.0` as an integer.** This is minor: the examples that were seen
never write a whole number that way.
- Input: `{"$schema":"http://json-schema.org/draft-04/schema#","type":"integer"}`, and `accepts("1.0")`.
- Right: false, or a refused schema. Draft 4's integer has no fraction part, Python's
  `Draft4Validator` rejects `1.0`, and README.md says that an older draft is "read where that means
  the same and refused where it doesn't". NOTES.md doesn't list this difference.
- Seen: true.

**3. A constraint that's used both in a branch and under a `not` can be called `impossible` when it
isn't.** This is minor too: it's rare, and it loses an example but gives no wrong one.

```json
{"anyOf":[{"$ref":"#/$defs/a"},{"maxLength":5}],"not":{"not":{"$ref":"#/$defs/a"}},"$defs":{"a":{"minLength":1}}}
```
- Right: `""` breaks `#/$defs/a/minLength`. It's invalid, and with that constraint waived it's valid
  and takes the `anyOf`'s first branch, which is all that README.md asks of an invalid example. Rule
  4 in NOTES.md says that nothing is called impossible if a document could do it.
- Seen: that constraint is in `not_isolated`, with "the rest of the schema doesn't allow it".

### For the owner to decide
Each of these follows README.md or NOTES.md, but could hurt a user.
- **A validator that checks formats can still reject every valid example.** For
  `{"type":"string","format":"email","minLength":1,"maxLength":254}` they're `"a"` and 254 a's,
  though an address of 254 characters exists. The report doesn't mark such examples.
- **A `oneOf` whose branches differ only in format has no examples at all.**
  `{"oneOf":[{"type":"string","format":"date"},{"type":"string","format":"date-time"}]}` fails with
  "no finite example exists for #". That's right for an annotation, but the idiom is common, and the
  message doesn't say why. With `anyOf`, and `email` second, `takes branch 1` is `"2000-01-01"`.
- **Swagger's `"x-nullable": true` is ignored, though `"nullable": true` is refused.** So `null` is
  offered as invalid for a string that the description's own tools would let be null.
- **A generous limit is `too_large` even where a tighter one makes it easy.** In
  `{"allOf":[{"type":"string","maxLength":2147483647},{"maxLength":5}]}`, the nearest to the first
  limit would be `"aaaaa"`, and breaking it alone is impossible. Both say `too_large`, which suggests
  raising `max_size`.
- **A pointer to something that isn't a schema can still pass in silence.** A root that points to
  the `properties` of a type with a field called `items` gets a report about arrays, and
  `"$ref": "#/components/schemas"` allows anything.
- **An unquoted `swagger: 2.0`, converted from YAML, is read as 2020-12,** since it's a number. A
  `maxLength` beside a `$ref` then gets an invalid example, where `"2.0"` has the schema refused.
