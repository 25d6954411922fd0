// The quoted text that a selector searches for.

part proofs/literals

import scan { Scanner }
import ./patterns { Literal }
import ./scanning { continues, is_next, is_past, is_plain }
import ./spelling { of_literal }

const hex_digits = ascii_set("0123456789abcdefABCDEF")

// Reads a literal in single or double quotes. Returns none if no quote comes next.
pub fn parse(edit input: Scanner) -> Literal? {
  claim input.remaining() <= old input.remaining()
  claim continues(input, old input)

  // It reads back whatever `write` wrote.
  claim every literal: Literal {
    if is_next(old input, of_literal(literal)) {
      succeeds and result == literal and is_past(input, old input, of_literal(literal))
    }
  }

  quote = try input.skip_to_token()
  if quote is not '\'' | '"' { return none }
  offset = input.offset()
  _ = input.next()
  proof begin_reading(old input, quote, input)

  var text = ""
  loop {
    invariant continues(input, old input) and is_reading(old input, quote, text, input)
    decreases input.remaining()

    proof read_on(old input, quote, text, input)
    char = input.next() else fail input.error_at(offset, "this quote is never closed")
    if char == Char(quote) { break }
    text.push_char(if char == '\\' { parse_escape(edit input) } else { char })
  }

  // An empty search would match everywhere.
  Literal.of(text) else fail input.error_at(offset, "there's nothing between these quotes")
}

// Writes a literal on one line, with nothing in it that's unsafe to print.
pub fn write(literal: Literal) -> Text {
  claim result.bytes == of_literal(literal)

  quote: Char = if literal.has('\'') and not literal.has('"') { '"' } else { '\'' }
  var written = "{quote}"
  for char in literal.chars {
    invariant written.bytes + spelling.inside_quotes(utf8_chars(_rest), u8(quote)) + [u8(quote)]
      == of_literal(literal)

    proof hex_is_spelled(char)
    match char {
      '\n' => written.add(`\n`)
      '\r' => written.add(`\r`)
      '\t' => written.add(`\t`)
      _ if char == quote or char == '\\' => written.add("\\{char}")
      _ if char.is_unsafe_to_print() => written.add("\\u\{{Int(char).hex(1)}}")
      else => written.push_char(char)
    }
  }

  "{written}{quote}"
}

// Reads what follows a backslash. An unknown escape is refused, since its author may have been
// writing a regular expression or a path.
fn parse_escape(edit input: Scanner) -> Char {
  claim input.remaining() <= old input.remaining()
  claim continues(input, old input)
  claim every char: Char {
    if (old input).rest.bytes.strip_prefix(spelling.escape_for(char)) is some(rest) {
      succeeds and result == char and input.rest.bytes == rest
    }
  }

  offset = input.offset()
  escaped: Char? = match input.next() {
    some('n') => '\n'
    some('r') => '\r'
    some('t') => '\t'
    some('\\') => '\\'
    some('\'') => '\''
    some('"') => '"'
    some('u') => parse_code_point(edit input)
    else => none
  }

  escaped else fail input.error_at(offset, `after a backslash, write n, r, t, \, ', " or u{hex}`)
}

fn parse_code_point(edit input: Scanner) -> Char? {
  if not input.eat("\{") { return none }
  number = try input.eat_while(hex_digits).parse_digits(16)
  if not input.eat("}") { return none }
  Char.of(try u32.of(number))
}
