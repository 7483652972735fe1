# Notes

## Rules that must always hold
1. An example that's offered as valid is valid.
2. An example that's offered as invalid breaks the constraint on its label, and nothing else. It's
   never invalid only because it lacks a property that OpenAPI 3.0 lets a request or a response leave
   out.
3. Every constraint has an invalid example or is listed as not isolated, and never both.
4. Nothing is called impossible if a document could do it, and a type is reported as having no
   finite example exactly when it has none. A search that runs short of steps says `gave_up`, and
   never `impossible`, nor `too_large` unless it has shown that.
5. No valid document is smaller than the smallest example. Only if the search can't show that within
   half of `max_steps` does it settle for a valid one, and the first entry of `not_reached` says so.
6. A boundary example is at its limit, or as near to it as the rest of the schema allows.
7. Every call ends, whatever the patterns, and even if types refer to themselves.
8. A root that has an unknown member, and no keyword that restricts documents, never gets a report.
9. A string meets a pattern exactly when ECMA-262 says that it matches. A pattern is never ignored or
   approximated.
10. `format` is an annotation. It never changes whether a document is accepted, and no label names it.
    Its sample only ever replaces a string that had that format, in a valid or an invalid example,
    and gives way to all the rules above and to `max_size`.

## Other rules

### Constraints
- Each name in `required` is a constraint of its own, as is each schema `false`. A constraint is known
  by its location, so two that share one, as in `"not": false`, count as two ways of breaking one.
- The type `integer` is broken both by the smallest other value and by a fraction, and a `oneOf` both
  by no match and by several. If just one of the two can be done, the other is in `not_reached`.

### Which document an example is
- Apart from `smallest`, examples are small, but not always the smallest. Each takes the shortest
  route to its constraint, unless another gets nearer to the limit or gives a pattern's example a
  better string.
- An invalid example may meet another branch beside the one that has its constraint, if that
  constraint still makes it invalid by way of a `not`, or of a `oneOf` that matches twice. Such a
  document is only used if there's no other, or if it's nearer to the limit or has a better string.
- Among equally small values, null comes first, then false, a number, a string, an array and an
  object. A number is the whole one nearest to zero if there is one, a string that no pattern has a
  say in is a run of a's, and a member that the schema doesn't name is `extra`, `extra2` and so on.
- Where no allowed number is the nearest, the example moves by one more decimal place than the limits
  that it's up against have: just under `"minimum": 0.25` is 0.249. If the schema forbids that
  number, it has more places. Numbers are written without an exponent.

### Patterns
- A pattern has a say in a string if any subschema that's applied to that value has one, even under
  a `not` or in a branch that isn't taken. Dictionary order then also decides among enum values and
  branches, and between two documents of one size that first differ in such a string. Once a search
  has used half of `max_steps`, only a pattern's own examples are sure to keep to that order.
- A pattern that nothing matches has no longest match, so none is given or listed.
- Two groups in a pattern may only share a name if they're in different alternatives, as ECMA-262
  has had it since 2025.
- An escape for half of a surrogate pair matches nothing, since no document can hold one.

### Samples
- Samples are put in once the search is over, so it doesn't look for a branch or a route that would
  have room for one. Strings take them one at a time, from the start of the document. So it's the last
  that go without if `max_size` runs out, and two that could only change together both go without.
- If a sample moves the document to another branch, the formats there get their turn too. A string
  keeps a sample even if it has left the branch that named it, and never takes the same one twice.
- An example that breaks a `oneOf` by matching several branches has the formats of all of those. A
  `format` under a `not` doesn't count, and one beside a `$ref` does, in every dialect.
- The example for a branch of an `anyOf` puts the other branches' formats last in every string that
  the `anyOf` applies to, such as each item of an array, and not only at the example's `path`.

### Sizes
- A limit is `too_large` if its own subschema needs too large a document, whether or not the rest of
  the schema would allow one.
- A schema or a document may nest 100 levels deep, at most 100 schemas may be chained on one value,
  and a number may take 5,000 digits to write out. A schema past those is refused, and an example
  past them is `too_large`.

### What's refused
- All of a schema's `$defs` are read, so what's refused is refused even in an unused one.
- A root's members are judged by name, whatever their values and the dialect. A name is known if any
  draft from 3 to 2020-12 or OpenAPI's Schema Object defines it, so `id` is known. `then`, `else`,
  `minContains`, `maxContains`, `uniqueItems` and draft 3's `divisibleBy`, `disallow` and `extends`
  count as restricting documents, even where they do nothing. `nullable`, `discriminator` and `format`
  don't.
- A schema that refers to itself with no member or item in between is refused as circular, since
  the standard gives it no meaning.
- These are refused because they would be misread: OpenAPI 3.0's `"nullable": true`, a `$ref` below a
  nested `$id` (`id` in draft 4), constraints beside a `$ref` up to draft 7 and OpenAPI 3.0,
  `prefixItems` up to 2019-09, `const` and the exclusive limits in draft 4, and all of draft 3.
- A subschema's dialect is the one that's named nearest above it, by `$schema`, `jsonSchemaDialect`,
  `openapi` or `swagger`. If none is, it's 2020-12. An `openapi` of 3.0 or a `swagger` of 2.0 outranks
  a `$schema` beside it, but not a `jsonSchemaDialect` alone.
- A required property that's `readOnly` or `writeOnly` is only refused if the `required` and that
  keyword are both in OpenAPI 3.0. The keyword counts beside a `$ref`, but not on
  `additionalProperties`. The two are joined if they're under the same `not`. A `not` between them
  keeps them apart, unless the `required` is under two that cancel out. If several lists have such an
  entry, the error is at the one that's read first.
