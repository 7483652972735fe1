test "a set has just the characters in its spans, in whatever order they come" (
  ends: List<(u8, u8)>,
  code: u8,
) {
  spans = ends.map(((a, b)) => Span { first: min(a, b), last: max(a, b) })
  is_inside = spans.any(span => span.first <= code <= span.last)
  expect CharSet.of(spans).has(Char(code)) == is_inside
  expect CharSet.except(spans).has(Char(code)) != is_inside
}

test "surrogates are left out of every set" {
  expect CharSet.of([Span.only(0xd83d)]).spans == []
  expect CharSet.except([]).spans
    == [Span { first: 0, last: 0xd7ff }, Span { first: 0xe000, last: last_code }]
}
