fn notations(marks: [Mark]) -> List<Text> { marks.map(mark => mark.notation()) }

const text = "  let a = 1 \r\n\nb"

test "a whole line is marked without its padding" {
  document = Document(text)
  expect at_start(document, Span { start: 0, end: 16 })[0].notation() == "'let a = 1'"
  expect at_end(document, Span { start: 0, end: 14 })[0].place == Span { start: 0, end: 14 }
  expect notations(at_end(document, Span { start: 0, end: 15 })) == ["blank line"]
}

test "part of a line is marked by its text, up to the line's edge" {
  document = Document(text)
  expect at_start(document, Span { start: 6, end: 16 })[0].notation() == "text 'a = 1 '"
  expect at_start(document, Span { start: 12, end: 16 })[0].notation() == `text '\r\n'`
  expect at_end(document, Span { start: 0, end: 7 })[0].notation() == "text 'let a'"
  expect at_end(document, Span.at(3)).is_empty()
}

test "a long line has a short mark that's cut between words, and a longer one" {
  long = "alpha bravo charlie delta echo foxtrot golf hotel india!"
  document = Document(long)
  expect notations(at_start(document, Span { start: 0, end: long.size }))
    == ["'alpha bravo charlie delta echo foxtrot'", "'{long}'"]
  expect at_end(document, Span { start: 0, end: long.size - 1 })[0].notation()
    == "text 'delta echo foxtrot golf hotel india'"
}

test "the end of a text is cut as std cuts it" (sample: Text) {
  width = each(4, 5, 6, 7, 40)
  expect last_bytes(sample, width) == sample.last_bytes(width)
}
