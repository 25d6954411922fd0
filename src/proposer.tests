// A line number or a column would resolve just as well, so no claim would notice one.
fn expect_searches(text: Str, span: Span) {
  notation = propose(Document(text), span)
  if span.end == 0 or span.start == text.size {
    expect notation == if span.end == 0 { "start" } else { "end" }
    return
  }

  [part] = parser.parse(notation) else panic("a proposal has one range")
  for range in [part.range] + part.scopes {
    expect range.start.steps[0].move is :search(_)
    steps = range.start.steps + (range.end?.steps else [])
    expect steps.all(step => step.move is :search(_) | :block | :body)
  }
}

test "every span of an awkward text is named by searches" {
  text = each("", "a\n b\n}\n\na\n b\n}", "\n \n\r\n", "aaaa", "a\n b\n  c\nd\n b\n")
  for end in 0..=text.size {
    for start in 0..=end { expect_searches(text, Span { start, end }) }
  }
}

test "so is a span of any text" (before: Text, inside: Text, after: Text) {
  span = Span { start: before.size, end: before.size + inside.size }
  expect_searches(before + inside + after, span)
}
