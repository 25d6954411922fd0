// Every span of a text gets a proposal that resolves to it.

import addresses { InvalidSpan, Span, propose, resolve }
import ./samples { code }

test "a span that isn't in the text is refused" {
  expect propose(Span { start: 1, end: 4 }, "abc") fails InvalidSpan { text_size: 3, .. }
  expect "{InvalidSpan { span: Span { start: 0, end: 1 }, text_size: 2 }}"
    == "bytes 0 to 1 split a character"
  expect "{InvalidSpan { span: Span { start: 1, end: 4 }, text_size: 3 }}"
    == "bytes 1 to 4 run past the end of the text"
}

fn expect_every_span_round_trips(text: Str) {
  for end in 0..=text.size {
    for start in 0..=end {
      span = Span { start, end }
      if text.slice(start, end) is none {
        expect propose(span, text) fails InvalidSpan { .. }
      } else {
        expect resolve(propose(span, text), text) == [span]
      }
    }
  }
}

test "every span of some awkward texts has a proposal" {
  expect_every_span_round_trips(
    each(
      "",
      "\n\n\n",
      " \r\n\r\r\n\t",
      "\u{feff}a\u{c}\n\u{c}\n\u{b} \u{a0}\n\u{0}",
      "'\"\\ é\n'\"\\ é\n",
      "a\n b\n\tc\n}\na\n b\n}",
      "€".repeat(30),
      code,
    )
  )
}

const long_words: Text = "many é words ".repeat(9)

table Fragment | written: Str {
  a            | "a"
  b            | "b"
  accent       | "é"
  space        | " "
  tab          | "\t"
  lf           | "\n"
  cr           | "\r"
  brace        | "\n}\n"
  long         | long_words
}

fn write_fragments(fragments: [Fragment]) -> Text {
  fragments.map(fragment => fragment.written).join("")
}

test "a span of a repetitive text has a proposal" (
  before: [Fragment],
  inside: [Fragment],
  after: [Fragment],
) {
  text = write_fragments(before) + write_fragments(inside) + write_fragments(after)
  span = Span { start: write_fragments(before).size, end: text.size - write_fragments(after).size }
  expect resolve(propose(span, text), text) == [span]
}

test "a span of any text has a proposal" (before: Text, inside: Text, after: Text) {
  text = before + inside + after
  span = Span { start: before.size, end: before.size + inside.size }
  expect resolve(propose(span, text), text) == [span]
}
