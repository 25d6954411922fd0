// Parses the notation that README.md describes.

import scan { Scanner }
import ./literals
import ./syntax {
  Bound, Count, Direction, Excerpt, Move, Operation, Part, Pick, Range, Search, Step,
}

const digits = ascii_set("0123456789")
const letters = ascii_set_where(c => c is 'a'..='z' | 'A'..='Z')
const ordinal_suffixes: List<Text> = ["st", "nd", "rd", "th"]
const expected_pattern = "expected something to search for, such as 'Setup' or blank line"

// Which end of its range a place is. Only the far end has somewhere to count from.
type Role = start | end

pub fn parse(notation: Str) -> List<Part> {
  claim if succeeds { result.size > 0 }

  var input = scan.new(notation)
  var parts: List<Part> = [Part { operation: :join, range: parse_range(edit input) }]
  while input.skip_to_token() is not none {
    decreases input.remaining()

    operation = parse_operation(edit input)
    parts.push(Part { operation, range: parse_range(edit input) })
  }

  parts
}

fn parse_operation(edit input: Scanner) -> Operation {
  claim if succeeds { input.remaining() < old input.remaining() }

  if eat_word(edit input, "and") { return :join }
  if eat_word(edit input, "except") { return :subtract }
  fail input.error("expected `and`, `except` or the end of the selector")
}

fn parse_range(edit input: Scanner) -> Range {
  claim input.remaining() <= old input.remaining()

  offset = token_offset(edit input)
  if parse_end(edit input) is some(end) {
    start = Bound { steps: [], is_included: true }
    return Range { start, end, written: excerpt_since(input, offset) }
  }

  has_from = eat_word(edit input, "from")
  has_after = not has_from and eat_word(edit input, "after")
  start = Bound { steps: parse_place(edit input, :start), is_included: not has_after }
  var end = parse_end(edit input)
  written = excerpt_since(input, offset)
  if end is none and (has_from or has_after) {
    end = Bound { steps: [Step { move: :end, written }], is_included: true }
  }

  Range { start, end, written }
}

fn parse_end(edit input: Scanner) -> Bound? {
  claim input.remaining() <= old input.remaining()

  is_included = input.eat_token(",") or eat_word(edit input, "to")
  if not is_included and not eat_word(edit input, "until") { return none }
  steps = parse_place(edit input, :end)
  offset = token_offset(edit input)
  or_end = eat_words(edit input, "or", "end")
  if or_end and not steps.any(step => step.move is :search(_)) {
    fail input.error_at(offset, "`or end` can only follow a search")
  }

  Bound { steps, is_included, or_end }
}

fn parse_place(edit input: Scanner, role: Role) -> List<Step> {
  claim input.remaining() <= old input.remaining()

  var steps = List<Step>()
  loop {
    decreases (Int(steps.is_empty()), input.remaining())

    offset = token_offset(edit input)
    move = if steps.is_empty() {
      parse_first_move(edit input, role)
    } else {
      parse_relative_move(edit input) else return steps
    }

    steps.push(Step { move, written: excerpt_since(input, offset) })
  }
}

fn parse_first_move(edit input: Scanner, role: Role) -> Move {
  claim input.remaining() <= old input.remaining()

  offset = input.offset()
  if parse_anchor(edit input) is some(move) { return move }
  if parse_search(edit input) is some(search) {
    if search.direction is :previous {
      fail input.error_at(offset, "`previous` needs a place before it, as in 10 then previous 'x'")
    }

    return :search(search)
  }

  move =
    parse_relative_move(edit input) else fail input.error("expected a place, such as 10 or 'Setup'")

  if role is :start {
    fail input.error_at(offset, "this needs a place before it, as in end -3")
  }

  move
}

// Parses a move that only the first step of a place can make.
fn parse_anchor(edit input: Scanner) -> Move? {
  claim input.remaining() <= old input.remaining()

  if eat_word(edit input, "start") { return :start }
  if eat_word(edit input, "end") { return :end }
  if input.eat_token("$") or eat_words(edit input, "last", "line") { return :last_line }
  if eat_word(edit input, "line") or (is_at_digit(edit input) and not is_at_ordinal(input)) {
    number = parse_count(edit input, "lines")

    // 10-20 looks like a range, so reading it as an offset would mislead.
    if input.rest.starts_with("-") { fail input.error("write a range of lines as 10,20") }
    return :line(number)
  }

  none
}

// Parses a move that begins at the place before it.
fn parse_relative_move(edit input: Scanner) -> Move? {
  claim input.remaining() <= old input.remaining()
  claim if succeeds and result is not none { input.remaining() < old input.remaining() }

  if input.eat_token(":") or eat_word(edit input, "column") {
    return :column(parse_count(edit input, "columns"))
  }

  if eat_word(edit input, "then") {
    return :search(parse_search(edit input) else fail input.error(expected_pattern))
  }

  if eat_word(edit input, "block") { return :block }
  if eat_word(edit input, "body") { return :body }
  if input.eat_token("+") { return parse_offset(edit input, is_forward: true) }
  if input.eat_token("-") { return parse_offset(edit input, is_forward: false) }
  none
}

fn parse_offset(edit input: Scanner, is_forward: Bool) -> Move {
  claim input.remaining() <= old input.remaining()

  offset = token_offset(edit input)
  number = parse_number(edit input)
  if eat_word(edit input, "chars") or eat_word(edit input, "char") {
    count = Count.of(number) else fail input.error_at(offset, "characters are counted from 1")
    return if is_forward { :chars_after(count) } else { :chars_before(count) }
  }

  _ = eat_word(edit input, "lines") or eat_word(edit input, "line")
  if is_forward { :lines_after(number) } else { :lines_before(number) }
}

// Returns none, and consumes nothing, if no search comes next.
fn parse_search(edit input: Scanner) -> Search? {
  claim input.remaining() <= old input.remaining()

  offset = token_offset(edit input)
  pick = parse_pick(edit input)
  direction = parse_direction(edit input)
  if eat_words(edit input, "blank", "line") {
    return Search { pattern: :blank_line, pick, direction, names_lines: true }
  }

  names_lines = not eat_word(edit input, "text")
  if literals.parse(edit input) is some(literal) {
    return Search { pattern: :literal(literal), pick, direction, names_lines }
  }

  if input.offset() > offset { fail input.error(expected_pattern) }
  none
}

fn parse_pick(edit input: Scanner) -> Pick {
  offset = input.offset()
  if eat_word(edit input, "only") {
    if eat_word(edit input, "last") {
      fail input.error_at(offset, "use `only` or `last`, not both")
    }

    return :only
  }

  if is_at_ordinal(input) {
    number = parse_count(edit input, "matches")
    input.skip_while(letters)
    return :nth(number)
  }

  _ = eat_word(edit input, "first")
  :nth(1)
}

fn parse_direction(edit input: Scanner) -> Direction {
  if eat_word(edit input, "last") { return :last }
  if eat_word(edit input, "previous") { return :previous }
  :next
}

// Whether something like 2nd comes next.
fn is_at_ordinal(input: Scanner) -> Bool {
  var ahead = copy input
  not ahead.eat_while(digits).is_empty() and ordinal_suffixes.has(ahead.eat_while(letters))
}

fn parse_number(edit input: Scanner) -> Size {
  offset = token_offset(edit input)
  written = input.eat_while(digits)
  if written.is_empty() { fail input.error("expected a number") }
  if written.to_int() is some(number) and Size.of(number) is some(size) { return size }
  fail input.error_at(offset, "this number is too large for any text")
}

fn parse_count(edit input: Scanner, things: Str) -> Count {
  offset = token_offset(edit input)
  Count.of(parse_number(edit input)) else fail input.error_at(offset, "{things} are counted from 1")
}

fn is_at_digit(edit input: Scanner) -> Bool {
  input.skip_to_token() is some(byte) and byte.is_digit()
}

fn eat_word(edit input: Scanner, word: Str) -> Bool { input.eat_keyword(word, letters) }

// Consumes both words, or neither.
fn eat_words(edit input: Scanner, first: Str, second: Str) -> Bool {
  var ahead = copy input
  if not (eat_word(edit ahead, first) and eat_word(edit ahead, second)) { return false }
  input = ahead
  true
}

fn token_offset(edit input: Scanner) -> Size {
  _ = input.skip_to_token()
  input.offset()
}

fn excerpt_since(input: Scanner, offset: Size) -> Excerpt {
  Excerpt { text: input.text_since(offset).trim_end(), offset }
}
