import addresses { Miss, Span, propose, quote, resolve }

const markdown = "# Setup\n\nUnpack it.\nRun it.\n\n# Use\n"

test "a quote with no text in it is a miss of the whole selector" {
  (notation, text, line) = each(
    ("after 'Setup' until blank line", markdown, 2),
    ("start", markdown, 1),
    ("start and end", markdown, 1),
    ("1 and end except 1", markdown, 6),
    ("start", "", 0),
  )

  expect quote(notation, text) fails Miss {
    part: notation,
    offset: 0,
    reason: :no_text(line),
    match_line: none,
  }
}

fn quote_complaint(notation: Str, text: Str) -> Text {
  _ = quote(notation, text) catch e { return "{e}" }
  "it was quoted"
}

test "the miss says where the first span is, or that the text is empty" {
  expect quote_complaint("after 1 until 2", markdown)
    == "after 1 until 2: the selector names no text, and its first span is on line 2"
  expect quote_complaint("start", "") == "start: the text is empty"
}

test "an empty span is still resolved, and still gets a proposal" {
  expect resolve("after 'Setup' until blank line", markdown) == [Span.at(8)]
  expect resolve(propose(Span.at(8), markdown), markdown) == [Span.at(8)]
}

test "the paragraph under a heading and a blank line can be quoted" {
  expect quote("after 'Setup' then blank line until blank line", markdown)
    == ["Unpack it.\nRun it.\n"]
}

test "a quote with any text in it has all of its pieces" {
  expect quote("1 and end", markdown) == ["# Setup\n", ""]
  expect quote("2", markdown) == ["\n"]
}
