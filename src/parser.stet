// Parses the notation that README.md describes.

import scan { Scanner }
import ./syntax { Bound, Excerpt, Move, Range, Step }

const digits = ascii_set("0123456789")
const letters = ascii_set_where(c => c is 'a'..='z' | 'A'..='Z')

pub fn parse(notation: Str) -> Range {
  var input = scan.new(notation)
  range = parse_range(edit input)
  if input.skip_to_token() is not none { fail input.error("expected the end of the selector") }
  range
}

fn parse_range(edit input: Scanner) -> Range {
  offset = token_offset(edit input)
  if parse_end(edit input) is some(end) {
    start = Bound { steps: [], is_included: true }
    return Range { start, end, written: excerpt_since(input, offset) }
  }

  has_from = eat_word(edit input, "from")
  has_after = not has_from and eat_word(edit input, "after")
  start = Bound { steps: parse_place(edit input), is_included: not has_after }
  var end = parse_end(edit input)
  written = excerpt_since(input, offset)
  if end is none and (has_from or has_after) {
    end = Bound { steps: [Step { move: :end, written }], is_included: true }
  }

  Range { start, end, written }
}

fn parse_end(edit input: Scanner) -> Bound? {
  is_included = input.eat_token(",") or eat_word(edit input, "to")
  if not is_included and not eat_word(edit input, "until") { return none }
  Bound { steps: parse_place(edit input), is_included }
}

fn parse_place(edit input: Scanner) -> List<Step> {
  offset = token_offset(edit input)
  move = parse_anchor(edit input) else fail input.error("expected a place, such as 10")
  [Step { move, written: excerpt_since(input, offset) }]
}

// Parses a move that only the first step of a place can make.
fn parse_anchor(edit input: Scanner) -> Move? {
  if eat_word(edit input, "start") { return :start }
  if eat_word(edit input, "end") { return :end }
  if input.eat_token("$") or eat_words(edit input, "last", "line") { return :last_line }
  if eat_word(edit input, "line") or is_at_digit(edit input) {
    return :line(parse_count(edit input, "lines"))
  }

  none
}

fn parse_number(edit input: Scanner) -> Size {
  offset = token_offset(edit input)
  written = input.eat_while(digits)
  if written.is_empty() { fail input.error("expected a number") }
  if written.to_int() is some(number) and Size.of(number) is some(size) { return size }
  fail input.error_at(offset, "this number is too large for any text")
}

fn parse_count(edit input: Scanner, things: Str) -> Size {
  offset = token_offset(edit input)
  number = parse_number(edit input)
  if number == 0 { fail input.error_at(offset, "{things} are counted from 1") }
  number
}

fn is_at_digit(edit input: Scanner) -> Bool {
  input.skip_to_token() is some(byte) and byte.is_digit()
}

fn eat_word(edit input: Scanner, word: Str) -> Bool { input.eat_keyword(word, letters) }

// Consumes both words, or neither.
fn eat_words(edit input: Scanner, first: Str, second: Str) -> Bool {
  var ahead = copy input
  if not (eat_word(edit ahead, first) and eat_word(edit ahead, second)) { return false }
  input = ahead
  true
}

fn token_offset(edit input: Scanner) -> Size {
  _ = input.skip_to_token()
  input.offset()
}

fn excerpt_since(input: Scanner, offset: Size) -> Excerpt {
  Excerpt { text: input.text_since(offset).trim_end(), offset }
}
