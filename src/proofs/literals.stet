// Why a literal that's written reads back.

part of literals

// Whether `text` and `input` are right so far, for whichever literal came next at `before`.
spec fn is_reading(before: Scanner, quote: u8, text: [u8], input: Scanner) -> Bool {
  every literal: Literal {
    if is_next(before, of_literal(literal)) {
      quote == spelling.quote_for(literal)
        and is_partway(literal, text, input.rest, beyond(before, literal))
    }
  }
}

// All that comes after a literal.
spec fn beyond(before: Scanner, literal: [u8]) -> [u8] {
  require is_next(before, of_literal(literal))

  before.text.bytes[scanning.position(before) + of_literal(literal).size..]
}

// Whether `done` begins a literal, and `unread` spells the rest of it and then has `after`.
spec fn is_partway(literal: [u8], done: [u8], unread: [u8], after: [u8]) -> Bool {
  opaque

  quote = spelling.quote_for(literal)
  literal.starts_with(done)
    and is_utf8(literal[done.size..])
    and unread == spelling.inside_quotes(utf8_chars(literal[done.size..]), quote) + [quote] + after
}

// Whether `unread` begins with the closing quote, or else with the literal's next character.
spec fn goes_on(literal: [u8], done: [u8], unread: [u8], after: [u8]) -> Bool {
  quote = spelling.quote_for(literal)
  if done == literal { return unread == [quote] + after }
  if done.size > literal.size { return false }
  point = utf8_chars(literal[done.size..]).first() else return false
  char = spelling.char_of(point) else return false
  spelled = spelling.of_char(char, quote)
  unread.starts_with(spelled)
    and is_partway(literal, done + utf8_of(point), unread[spelled.size..], after)
}

proof fn begin_reading(before: Scanner, quote: u8, input: Scanner) {
  require if is_plain(before) {
    before.text.bytes[scanning.position(before)..] == [quote] + input.rest.bytes
  }

  claim is_reading(before, quote, [], input)
}

proof fn read_on(before: Scanner, quote: u8, text: [u8], input: Scanner) {
  require is_reading(before, quote, text, input)

  claim every literal: Literal {
    if is_next(before, of_literal(literal)) {
      goes_on(literal, text, input.rest, beyond(before, literal))
    }
  } by {
    if is_next(before, of_literal(literal)) {
      has_more(literal, text, input.rest, beyond(before, literal))
    }
  }
}

proof fn has_more(literal: [u8], done: [u8], unread: [u8], after: [u8]) {
  require is_partway(literal, done, unread, after)

  claim goes_on(literal, done, unread, after)

  if done.size < literal.size { utf8_rest(literal[done.size..]) }
}

proof fn hex_is_spelled(char: Char) { claim Int(char).hex(1).bytes == spelling.in_hex(Int(char)) }
