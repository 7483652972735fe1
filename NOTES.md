# Notes

## Open questions
- **Does a branch's example put the other branches' formats last in every string, or only at its
  `path`?** They differ if one `anyOf` applies to several values, such as an array's items. The ticket
  says "a string", so it's every string, and each item shows that branch's format where it can.
- **In OpenAPI 3.0, is a `required` under two `not`s joined to a `readOnly` property outside them?**
  The ticket's list of joins has no `not`, but the object is held to that name, and its example would
  break rule 13. So it's refused. Under one `not`, it's read.

## Rules that must always hold
1. An example that's offered as valid is valid.
2. An example that's offered as invalid breaks the constraint on its label, and nothing else.
3. Every constraint has an invalid example or is listed as not isolated, and never both.
4. Nothing is called impossible if a document could do it, and a type is reported as having no
   finite example exactly when it has none.
5. No valid document is smaller than the smallest example.
6. A boundary example is at its limit, or as near to it as the rest of the schema allows.
7. Every call ends, even if types refer to themselves.
8. A root that has an unknown member, and no keyword that restricts documents, never gets a report.
9. A string meets a pattern exactly when ECMA-262 says that it matches. A pattern is never ignored or
   approximated.
10. No pattern hangs a call. A search that's too hard says `gave_up`, and never `impossible`.
11. `format` is an annotation. It never changes whether a document is accepted, and no label names it.
12. A format's sample only ever replaces a string that had that format, in a valid or an invalid
    example. It gives way to all the rules above, and to `max_size`.
13. No example is offered as invalid only because it lacks a property that OpenAPI 3.0 lets a request
    or a response leave out.

## Other rules
- `max_size` counts just values and string characters, and not names or digits. So 40,000 items that
  each require a 1,000-character name are within it, and make 40 MB of text.
- If the search can't show that the smallest document is the smallest within half of `max_steps`,
  rule 5 gives way: it returns a valid one, and the first entry of `not_reached` says so.
- Running short of steps never makes something `too_large`. If the search can't show that it is,
  the reason is `gave_up`.
- The other examples are small, but not always the smallest. Each takes the shortest route to its
  constraint, unless another gets nearer to the limit or gives a pattern's example a better string.
- An invalid example may meet another branch beside the one that has its constraint, if that
  constraint still makes it invalid by way of a `not`, or of a `oneOf` that matches twice. Such a
  document is only used if there's no other, or if it's nearer to the limit or has a better string.
- Among equally small values, null comes first, then false, a number, a string, an array and an
  object. A number is the whole one nearest to zero if there is one, a string that no pattern has a
  say in is a run of a's, and a member that the schema doesn't name is `extra`, `extra2` and so on.
- A pattern has a say in a string if any subschema that's applied to that value has one, even under
  a `not` or in a branch that isn't taken. Dictionary order then also decides among enum values and
  branches, and between two documents of one size that first differ in such a string. Once a search
  has used half of `max_steps`, only a pattern's own examples are sure to keep to that order.
- Those ties are settled before samples are put in, so a sample outranks dictionary order. The search
  doesn't look for a branch or a route that would have room for one.
- Strings take their samples one at a time, from the start of the document, so it's the last that go
  without if `max_size` runs out. Two that could only change together both stay as they are.
- If a sample moves the document to another branch, the formats there get their turn too. A string
  keeps a sample even if it has left the branch that named it, and never takes the same one twice.
- An example that breaks a `oneOf` by matching several branches has the formats of all of those. A
  `format` under a `not` doesn't count, and one beside a `$ref` does, in every dialect.
- A pattern that nothing matches has no longest match, so none is given or listed.
- Two groups in a pattern may only share a name if they're in different alternatives, as ECMA-262
  has had it since 2025. An escape for half of a surrogate pair matches nothing, since no document
  can hold one.
- Where no allowed number is the nearest, the example moves by one more decimal place than the limits
  that it's up against have: just under `"minimum": 0.25` is 0.249. If the schema forbids that
  number, it has more places. Numbers are written without an exponent.
- Each name in `required` is a constraint of its own, as is each schema `false`. The type `integer`
  is broken both by the smallest other value and by a fraction, and a `oneOf` both by no match and
  by several. If just one of the two can be done, the other is in `not_reached`.
- A constraint is known by its location. Two can share one, as in `"not": false`, and they then count
  as two ways of breaking one constraint.
- A limit is `too_large` if its own subschema needs too large a document, whether or not the rest of
  the schema would allow one.
- A schema or a document may nest 100 levels deep, at most 100 schemas may be chained on one value,
  and a number may take 5,000 digits to write out. A schema past those is refused, and an example
  past them is `too_large`.
- A schema that refers to itself with no member or item in between is refused as circular, since
  the standard gives it no meaning.
- All of a schema's `$defs` are read, so an unsupported keyword is refused even in an unused one.
- A root's members are judged by name alone, whatever their values and the dialect. A name is known
  if any draft from 3 to 2020-12 or OpenAPI's Schema Object defines it, so `id` is known. `then`,
  `else`, `minContains`, `maxContains`, `uniqueItems` and draft 3's `divisibleBy`, `disallow` and
  `extends` count as restricting documents, even where they do nothing. `nullable`, `discriminator`
  and `format` don't.
- These are refused because their meaning would be misread: OpenAPI 3.0's `"nullable": true`, and a
  `$ref` below a nested `$id` (`id` in draft 4).
- So is whatever an older dialect reads differently: constraints beside a `$ref` up to draft 7 and
  OpenAPI 3.0, `prefixItems` up to 2019-09, `const` and the exclusive limits in draft 4, and all of
  draft 3. A subschema's dialect is the one that's named nearest above it, by `$schema`,
  `jsonSchemaDialect`, `openapi` or `swagger`. If none is, it's 2020-12. An `openapi` of 3.0 or a
  `swagger` of 2.0 outranks a `$schema` beside it, but not a `jsonSchemaDialect` alone.
- A required property that's `readOnly` or `writeOnly` is refused even in an unused definition or
  under a `not`, if both parts are there and both are in OpenAPI 3.0. A mark counts beside a `$ref`,
  but not on `additionalProperties`. A `not` keeps the parts apart, unless the `required` is under
  two that cancel out. If several lists have such an entry, the error is at the one that's read first.
