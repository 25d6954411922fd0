// Where a scanner is in its text, for the claims of the parser to use.

import scan { Scanner }

// Whether a scanner is just one that was made for its text and moved along, with no comments set.
pub spec fn is_plain(input: Scanner) -> Bool {
  opaque

  claim if result {
    input.offset() <= input.text.size and input.rest.bytes == input.text.bytes[input.offset()..]
  }

  input.text.is_boundary(input.offset())
    and identical(input, scanner_at(input.text, input.offset()))
}

fn scanner_at(text: Str, offset: Size) -> Scanner {
  require text.is_boundary(offset)

  var input = scan.new(text)
  _ = input.eat(text[..offset])
  input
}

// Whether a scanner has only been moved.
pub spec fn continues(input: Scanner, before: Scanner) -> Bool {
  if is_plain(before) { is_plain(input) and input.text == before.text }
}

const whitespace = ascii_set(" \t\n\r\u{c}")

// The offset of the first token at or after an offset.
pub spec fn token_at(text: [u8], offset: Int) -> Int {
  if 0 <= offset <= text.size { text.skip(offset, whitespace) } else { offset }
}

pub spec fn position(input: Scanner) -> Int { token_at(input.text, input.offset()) }

// Whether a scanner's next token begins with what's written.
pub spec fn is_next(input: Scanner, written: [u8]) -> Bool {
  is_plain(input) and appears_at(input.text, written, position(input))
}

// Whether a scanner has consumed what was written next at `before`, and no other token.
pub spec fn is_past(input: Scanner, before: Scanner, written: [u8]) -> Bool {
  position(input) == token_at(before.text, position(before) + written.size)
}
