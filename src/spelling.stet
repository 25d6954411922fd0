// How a proposal is spelled, for claims to use. The proposer is proved to write these spellings,
// and the parser to read them back.

import scan { Scanner }

// A literal in whichever quotes it needs fewer escapes in.
pub spec fn of_literal(literal: [u8]) -> [u8] {
  opaque

  claim result.size >= 2 and result[0] == quote_for(literal)

  quote = quote_for(literal)
  [quote] + inside_quotes(utf8_chars(literal), quote) + [quote]
}

pub spec fn quote_for(literal: [u8]) -> u8 {
  if literal.has('\'') and not literal.has('"') { '"' } else { '\'' }
}

pub spec fn inside_quotes(points: [Int], quote: u8) -> [u8] {
  points.flat_map(point => if char_of(point) is some(char) { of_char(char, quote) } else { [] })
}

pub spec fn char_of(point: Int) -> Char? {
  if 0 <= point < 0x11_0000 { Char.of(u32(point)) } else { none }
}

pub spec fn of_char(char: Char, quote: u8) -> [u8] {
  if is_escaped(char, quote) { `\` + escape_for(char) } else { utf8_of(Int(char)) }
}

pub spec fn is_escaped(char: Char, quote: u8) -> Bool {
  char == Char(quote) or char == '\\' or char.is_unsafe_to_print()
}

// What follows the backslash.
pub spec fn escape_for(char: Char) -> [u8] {
  match char {
    '\n' => "n"
    '\r' => "r"
    '\t' => "t"
    '\\' | '\'' | '"' => utf8_of(Int(char))
    else => "u\{" + in_hex(Int(char)) + "}"
  }
}

pub spec fn in_hex(number: Int) -> [u8] {
  require number >= 0

  claim result.size > 0 and value_of_digits(result, 16) == number
  claim every digit in result { digit is '0'..='9' | 'a'..='f' }

  last = u8(if number % 16 < 10 { 48 + number % 16 } else { 87 + number % 16 })
  if number < 16 { [last] } else { in_hex(number / 16) + [last] }
}

// Whether a scanner is just one that was made for its text and moved along, with no comments set.
pub spec fn is_plain(input: Scanner) -> Bool {
  input.text.is_boundary(input.offset())
    and identical(input, scanner_at(input.text, input.offset()))
}

fn scanner_at(text: Str, offset: Size) -> Scanner {
  require text.is_boundary(offset)

  var input = scan.new(text)
  _ = input.eat(text[..offset])
  input
}

// Whether a scanner has only been moved.
pub spec fn continues(input: Scanner, before: Scanner) -> Bool {
  if is_plain(before) { is_plain(input) and input.text == before.text }
}

const whitespace = ascii_set(" \t\n\r\u{c}")

// The offset of a scanner's next token.
pub spec fn position(input: Scanner) -> Int { input.text.bytes.skip(input.offset(), whitespace) }

// Whether a scanner's next token begins with what's written.
pub spec fn is_next(input: Scanner, written: [u8]) -> Bool {
  is_plain(input) and appears_at(input.text, written, position(input))
}

// Whether a scanner has consumed what was written next at `before`, and no other token.
pub spec fn is_past(input: Scanner, before: Scanner, written: [u8]) -> Bool {
  end = position(before) + written.size
  end <= before.text.size and position(input) == before.text.bytes.skip(end, whitespace)
}
