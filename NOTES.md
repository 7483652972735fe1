# Notes

## Open questions
- **Which schema language?** SPEC.md doesn't say. This package reads JSON Schema 2020-12, since
  that's what other people's validators read. It takes the keywords for lengths, ranges, required
  fields and alternatives, and refuses a schema with any other keyword that restricts documents.
- **What does "breaks exactly one constraint" mean inside an alternative?** A document that fails
  `anyOf` fails something in every branch. Here it means that the document is invalid, and would be
  valid if that one constraint were waived at the one place that the example names. The constraint
  has to be one that the document is held to, so those under a `not` are never isolated.
- **Should `format` be honored?** The standard makes it an annotation, so it's ignored, and a field
  with `"format": "email"` can get `""`. A validator that's set to enforce formats will disagree.

## Rules that must always hold
1. An example that's offered as valid is valid.
2. An example that's offered as invalid breaks the constraint on its label, and nothing else.
3. Every constraint has an invalid example or is listed as not isolated, and never both.
4. Nothing is called impossible if a document could do it, and a type is reported as having no
   finite example exactly when it has none.
5. No valid document is smaller than the smallest example.
6. A boundary example is at its limit, or as near to it as the rest of the schema allows.
7. Every call ends, even if types refer to themselves.
