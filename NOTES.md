# Notes

## Open questions
- **Which schema language?** SPEC.md doesn't say. This package reads JSON Schema 2020-12, since
  that's what other people's validators read. It takes the keywords for lengths, ranges, required
  fields and alternatives, and refuses a schema with any other keyword that restricts documents.
- **What does "breaks exactly one constraint" mean inside an alternative?** A document that fails
  `anyOf` fails something in every branch. Here it means that the document is invalid, and would be
  valid if that one constraint were waived at the one place that the example names. The constraint
  has to be one that the document is held to, so those under a `not` are never isolated.
- **Should `format` be honored?** The standard makes it an annotation, so it's ignored, and a field
  with `"format": "email"` can get `""`. A validator that's set to enforce formats will disagree.
- **Should the whole call have a limit?** Only each search has one, and each example goes over its
  whole object or union again. An object with 3,000 properties, an enum of 30,000 values or a union
  of 1,000 records takes about a minute. So does a union of 70 kinds that share a base by `allOf`
  and spell the union out again at each child. A limit would bound that, but leave examples out.
- **Should `max_size` count names and digits?** It counts values and string characters, so 40,000
  items that each require a 1,000-character name are within it, and make 40 MB of text.
- **Should a text with no keywords be refused?** A whole OpenAPI description that's given without a
  `root` is a schema that allows anything, so its report is just `null`, with no warning.

## Rules that must always hold
1. An example that's offered as valid is valid.
2. An example that's offered as invalid breaks the constraint on its label, and nothing else.
3. Every constraint has an invalid example or is listed as not isolated, and never both.
4. Nothing is called impossible if a document could do it, and a type is reported as having no
   finite example exactly when it has none.
5. No valid document is smaller than the smallest example.
6. A boundary example is at its limit, or as near to it as the rest of the schema allows.
7. Every call ends, even if types refer to themselves.

## Other rules
- If the search can't show that the smallest document is the smallest within half of `max_steps`,
  rule 5 gives way: it returns a valid one, and the first entry of `not_reached` says so.
- Running short of steps never makes something `too_large`. If the search can't show that it is,
  the reason is `gave_up`.
- The other examples are small, but not always the smallest. Each takes the shortest route to its
  constraint, unless another gets nearer to the limit.
- Among equally small values, null comes first, then false, a number, a string, an array and an
  object. A number is the whole one nearest to zero if there is one, a string is a run of a's, and a
  member that the schema doesn't name is `extra`, `extra2` and so on.
- Where no allowed number is the nearest, the example moves by one more decimal place than the limits
  that it's up against have: just under `"minimum": 0.25` is 0.249. If the schema forbids that
  number, it has more places. Numbers are written without an exponent.
- Each name in `required` is a constraint of its own, as is each schema `false`. The type `integer`
  is broken both by the smallest other value and by a fraction, and a `oneOf` both by no match and
  by several. If just one of the two can be done, the other is in `not_reached`.
- A constraint is known by its location. Two can share one, as in `"not": false`, and they then count
  as two ways of breaking one constraint.
- A limit is `too_large` if its own subschema needs too large a document, whether or not the rest of
  the schema would allow one.
- A schema or a document may nest 100 levels deep, at most 100 schemas may be chained on one value,
  and a number may take 5,000 digits to write out. A schema past those is refused, and an example
  past them is `too_large`.
- A schema that refers to itself with no member or item in between is refused as circular, since
  the standard gives it no meaning.
- All of a schema's `$defs` are read, so an unsupported keyword is refused even in an unused one.
- These are refused because their meaning would be misread: OpenAPI 3.0's `"nullable": true`, and a
  `$ref` below a nested `$id` (`id` in draft 4).
- So is whatever an older dialect reads differently: constraints beside a `$ref` up to draft 7 and
  OpenAPI 3.0, `prefixItems` up to 2019-09, `const` and the exclusive limits in draft 4, and all of
  draft 3. A subschema's dialect is the one that's named nearest above it, by `$schema`,
  `jsonSchemaDialect`, `openapi` or `swagger`. If none is, it's 2020-12.
