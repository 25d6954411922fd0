import addresses { Miss, Span, quote, resolve }

const markdown = "# Setup\n\nUnpack it.\nRun it.\n\n# Use\n"

test "a quote with no text in it is a miss of the whole selector" {
  (notation, text) = each(
    ("after 'Setup' until blank line", markdown),
    ("start", markdown),
    ("1 and end except 1", markdown),
    ("start", ""),
  )

  expect quote(notation, text) fails Miss { offset: 0, .. }
}

test "an empty span is still resolved" {
  expect resolve("after 'Setup' until blank line", markdown) == [Span.at(8)]
}

test "the paragraph under a heading and a blank line can be quoted" {
  expect quote("after 'Setup' then blank line until blank line", markdown)
    == ["Unpack it.\nRun it.\n"]
}

test "a quote with any text in it has all of its pieces" {
  expect quote("1 and end", markdown) == ["# Setup\n", ""]
  expect quote("2", markdown) == ["\n"]
}
