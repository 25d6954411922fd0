// Parses the notation that README.md describes.
//
// Its functions have three kinds of claim. Those on `remaining()` show that parsing ends.
// `continues` says that the scanner was only moved. The rest say that each piece of a proposal
// reads back, in the terms of proofs/parser.stet. `stet doc src/parser.stet --code` prints the code
// without them.

part proofs/parser

import scan { Scanner }
import ./literals
import ./scanning { continues, is_next, is_past, is_plain, position, token_at }
import ./spelling {
  Outline, Route, of_closing, of_move, of_opening, of_outline, of_pick, of_route, of_search,
}
import ./syntax {
  Bound, Count, Direction, Excerpt, Move, Operation, Part, Pick, Range, Search, Step,
}

const digits = ascii_set("0123456789")
const letters = ascii_set_where(c => c is 'a'..='z' | 'A'..='Z')
const ordinal_suffixes: List<Text> = ["st", "nd", "rd", "th"]
const expected_pattern = "expected something to search for, such as 'Setup' or blank line"

// Which end of its range a place is. Only the far end has somewhere to count from.
type Role = start | end

pub fn parse(notation: Str) -> List<Part> {
  claim if succeeds { result.size > 0 }

  // It reads back whatever the proposer relies on.
  claim every outline: Outline {
    if outline.can_be_spelled() and notation.bytes == of_outline(outline) {
      succeeds and is_just(outline, result)
    }
  }

  proof outlines_are_at_start(notation)
  var input = scan.new(notation)
  var parts: List<Part> = [parse_part(edit input, :join)]
  while input.skip_to_token() is not none {
    invariant every outline: Outline {
      if outline_at(notation, outline) {
        is_just(outline, parts) and is_plain(input) and position(input) == input.text.size
      }
    }

    decreases input.remaining()

    operation = parse_operation(edit input)
    parts.push(parse_part(edit input, operation))
  }

  parts
}

pub spec fn is_just(outline: Outline, parts: [Part]) -> Bool {
  parts.size == 1
    and parts[0].operation is :join
    and parts[0].scopes.is_empty()
    and outline.describes(parts[0].range)
}

fn parse_operation(edit input: Scanner) -> Operation {
  claim if succeeds { input.remaining() < old input.remaining() }

  if eat_word(edit input, "and") { return :join }
  if eat_word(edit input, "except") { return :subtract }
  fail input.error("expected `and`, `except` or the end of the selector")
}

fn parse_part(edit input: Scanner, operation: Operation) -> Part {
  claim input.remaining() <= old input.remaining()
  claim continues(input, old input)
  claim every outline: Outline {
    if is_plain(old input) and old input.offset() == 0 and outline_at((old input).text, outline) {
      succeeds
        and result.operation == operation
        and result.scopes.is_empty()
        and outline.describes(result.range)
        and position(input) == input.text.size
    }
  }

  range = parse_range(edit input)
  var scopes = List<Range>()
  while eat_word(edit input, "in") {
    invariant continues(input, old input)
    decreases input.remaining()

    scope = parse_range(edit input)
    if scope.is_every and scope.start.steps.first() is some(step) {
      fail input.error_at(step.written.offset, "a scope is one span, so it can't have `every`")
    }

    scopes.push(scope)
  }

  Part { operation, range, scopes, written: excerpt_since(input, range.written.offset) }
}

fn parse_range(edit input: Scanner) -> Range {
  claim input.remaining() <= old input.remaining()
  claim continues(input, old input)
  claim every outline: Outline {
    if is_plain(old input) and old input.offset() == 0 and outline_at((old input).text, outline) {
      succeeds and outline.describes(result) and position(input) == input.text.size
    }
  }

  spec is_at_start = is_plain(input) and input.offset() == 0
  spec text = input.text
  prove every outline: Outline {
    if is_at_start and outline_at(text, outline) { position(input) == 0 and has_no_end(input) }
  }

  offset = token_offset(edit input)
  if parse_end(edit input) is some(end) {
    start = Bound { steps: [], is_included: true }
    return Range { start, end, written: excerpt_since(input, offset) }
  }

  has_from = eat_word(edit input, "from")
  has_after = not has_from and eat_word(edit input, "after")
  prove every outline: Outline {
    if is_at_start and outline_at(text, outline) {
      not has_from
        and has_after == not outline.includes_start
        and has_route(input, outline.start)
        and position(input) == of_opening(outline.includes_start).size
    }
  }

  is_every = is_at_word(input, "every")
  start = Bound { steps: parse_place(edit input, :start), is_included: not has_after }
  var end = parse_end(edit input)
  written = excerpt_since(input, offset)
  if end is none and (has_from or has_after) {
    end = Bound { steps: [Step { move: :end, written }], is_included: true }
  }

  Range { start, end, is_every, written }
}

fn parse_end(edit input: Scanner) -> Bound? {
  claim input.remaining() <= old input.remaining()
  claim continues(input, old input)
  claim if has_no_end(old input) {
    succeeds and result is none and position(input) == position(old input)
  }

  claim every route: Route, is_included: Bool {
    if is_plain(old input) and end_at((old input).text, position(old input), route, is_included) {
      succeeds
        and result is some(bound)
        and route.describes(bound.steps)
        and bound.is_included == is_included
        and not bound.or_end
        and position(input) == input.text.size
    }
  }

  is_included = eat_symbol(edit input, ",") or eat_word(edit input, "to")
  if not is_included and not eat_word(edit input, "until") { return none }
  prove not has_no_end(old input)
  prove every route: Route, is_to: Bool {
    if is_plain(old input) and end_at((old input).text, position(old input), route, is_to) {
      is_included == is_to
        and has_route(input, route)
        and position(input) + of_route(route).size == input.text.size
    }
  }

  steps = parse_place(edit input, :end)
  offset = token_offset(edit input)
  or_end = eat_words(edit input, "or", "end")
  if or_end and not steps.any(step => step.move is :search(_)) {
    fail input.error_at(offset, "`or end` can only follow a search")
  }

  Bound { steps, is_included, or_end }
}

fn parse_place(edit input: Scanner, role: Role) -> List<Step> {
  claim input.remaining() <= old input.remaining()
  claim continues(input, old input)
  claim every route: Route {
    if has_route(old input, route) {
      succeeds and route.describes(result) and is_past(input, old input, of_route(route))
    }
  }

  var steps = List<Step>()
  loop {
    invariant continues(input, old input)
    invariant every route: Route {
      if has_route(old input, route) { is_on_route(old input, route, steps, input) }
    }

    decreases (Int(steps.is_empty()), input.remaining())

    offset = token_offset(edit input)
    move = if steps.is_empty() {
      parse_first_move(edit input, role)
    } else {
      parse_relative_move(edit input) else return steps
    }

    steps.push(Step { move, written: excerpt_since(input, offset) })
  }
}

fn parse_first_move(edit input: Scanner, role: Role) -> Move {
  claim input.remaining() <= old input.remaining()
  claim continues(input, old input)
  claim every move: Move {
    if is_plain(old input) and move_at((old input).text, position(old input), move) {
      succeeds and result == move and is_past(input, old input, of_move(move))
    }
  }

  offset = input.offset()
  if role is :start and eat_word(edit input, "every") {
    return :search(parse_every(edit input, offset))
  }

  if parse_anchor(edit input) is some(move) { return move }
  if parse_search(edit input) is some(search) {
    if search.direction is :previous {
      fail input.error_at(offset, "`previous` needs a place before it, as in 10 then previous 'x'")
    }

    return :search(search)
  }

  move =
    parse_relative_move(edit input) else fail input.error("expected a place, such as 10 or 'Setup'")

  if role is :start {
    fail input.error_at(offset, "this needs a place before it, as in end -3")
  }

  move
}

// Parses the search after the `every` at an offset.
fn parse_every(edit input: Scanner, offset: Size) -> Search {
  claim input.remaining() <= old input.remaining()
  claim continues(input, old input)

  if eat_word(edit input, "last") {
    fail input.error_at(offset, "use `every` or `last`, not both")
  }

  parse_target(edit input, :nth(1), :next) else fail input.error(expected_pattern)
}

// Parses a move that only the first step of a place can make.
fn parse_anchor(edit input: Scanner) -> Move? {
  claim input.remaining() <= old input.remaining()
  claim continues(input, old input)
  claim if has_word(old input, "start") {
    succeeds and result == :start and is_past(input, old input, "start")
  }

  claim if has_word(old input, "end") {
    succeeds and result == :end and is_past(input, old input, "end")
  }

  claim every search: Search {
    if has_search(old input, search) {
      succeeds and result is none and position(input) == position(old input)
    }
  }

  if eat_word(edit input, "start") { return :start }
  if eat_word(edit input, "end") { return :end }
  if eat_symbol(edit input, "$") or eat_words(edit input, "last", "line") { return :last_line }
  if eat_word(edit input, "line") or (is_at_digit(edit input) and not is_at_ordinal(input)) {
    return :line(parse_position(edit input, "lines", "10,20"))
  }

  none
}

// Parses a move that begins at the place before it.
fn parse_relative_move(edit input: Scanner) -> Move? {
  claim input.remaining() <= old input.remaining()
  claim continues(input, old input)
  claim if is_plain(old input) and stop_at((old input).text, position(old input)) {
    succeeds and result is none and position(input) == position(old input)
  }

  claim every search: Search {
    if is_next(old input, "then ")
        and search_at((old input).text, position(old input) + 5, search) {
      succeeds
        and result == :search(search)
        and position(input)
          == token_at(input.text, position(old input) + 5 + of_search(search).size)
    }
  }

  claim if has_word(old input, "block") {
    succeeds and result == :block and is_past(input, old input, "block")
  }

  claim if succeeds and result is not none { input.remaining() < old input.remaining() }

  if eat_symbol(edit input, ":") or eat_word(edit input, "column") {
    return :column(parse_position(edit input, "columns", "10:1,10:5"))
  }

  if eat_word(edit input, "then") {
    return :search(parse_search(edit input) else fail input.error(expected_pattern))
  }

  if eat_word(edit input, "block") { return :block }
  if eat_word(edit input, "body") { return :body }
  if eat_symbol(edit input, "+") { return parse_offset(edit input, is_forward: true) }
  if eat_symbol(edit input, "-") { return parse_offset(edit input, is_forward: false) }
  none
}

fn parse_offset(edit input: Scanner, is_forward: Bool) -> Move {
  claim input.remaining() <= old input.remaining()
  claim continues(input, old input)

  offset = token_offset(edit input)
  number = parse_number(edit input)
  if eat_word(edit input, "chars") or eat_word(edit input, "char") {
    count = Count.of(number) else fail input.error_at(offset, "characters are counted from 1")
    return if is_forward { :chars_after(count) } else { :chars_before(count) }
  }

  _ = eat_word(edit input, "lines") or eat_word(edit input, "line")
  if is_forward { :lines_after(number) } else { :lines_before(number) }
}

// Returns none, and consumes nothing, if no search comes next.
fn parse_search(edit input: Scanner) -> Search? {
  claim input.remaining() <= old input.remaining()
  claim continues(input, old input)
  claim every search: Search {
    if has_search(old input, search) {
      succeeds and result == search and is_past(input, old input, of_search(search))
    }
  }

  offset = token_offset(edit input)
  pick = parse_pick(edit input)
  direction = parse_direction(edit input)
  search = parse_target(edit input, pick, direction)
  if search is none and input.offset() > offset { fail input.error(expected_pattern) }
  search
}

// Parses what a search looks for, or returns none if that doesn't come next.
fn parse_target(edit input: Scanner, pick: Pick, direction: Direction) -> Search? {
  claim input.remaining() <= old input.remaining()
  claim continues(input, old input)

  offset = token_offset(edit input)
  if eat_word(edit input, "every") {
    fail input.error_at(offset, "`every` can only begin a range's start, as in every 'x' to +1")
  }

  if eat_words(edit input, "blank", "line") {
    return Search { pattern: :blank_line, pick, direction, names_lines: true }
  }

  names_lines = not eat_word(edit input, "text")
  if literals.parse(edit input) is some(literal) {
    return Search { pattern: :literal(literal), pick, direction, names_lines }
  }

  none
}

fn parse_pick(edit input: Scanner) -> Pick {
  claim input.remaining() <= old input.remaining()
  claim continues(input, old input)
  claim every search: Search {
    if has_search(old input, search) {
      succeeds
        and result == search.pick
        and position(input) == position(old input) + of_pick(search.pick).size
    }
  }

  offset = input.offset()
  if eat_word(edit input, "only") {
    if eat_word(edit input, "last") {
      fail input.error_at(offset, "use `only` or `last`, not both")
    }

    return :only
  }

  if is_at_ordinal(input) {
    number = parse_count(edit input, "matches")
    input.skip_while(letters)
    return :nth(number)
  }

  _ = eat_word(edit input, "first")
  :nth(1)
}

fn parse_direction(edit input: Scanner) -> Direction {
  claim input.remaining() <= old input.remaining()
  claim continues(input, old input)
  claim if is_plain(old input) and input.text.get(position(old input)) is not some('l' | 'p') {
    result is :next and position(input) == position(old input)
  }

  if eat_word(edit input, "last") { return :last }
  if eat_word(edit input, "previous") { return :previous }
  :next
}

// Whether something like 2nd comes next.
fn is_at_ordinal(input: Scanner) -> Bool {
  claim if result { input.rest.get(0) is some('0'..='9') }
  claim every number: Count {
    if is_plain(input)
        and ordinal_at(input.text, input.offset(), input.offset() + decimal(number).size, number) {
      result
    }
  }

  var ahead = copy input
  not ahead.eat_while(digits).is_empty() and ordinal_suffixes.has(ahead.eat_while(letters))
}

fn parse_number(edit input: Scanner) -> Size {
  claim input.remaining() <= old input.remaining()
  claim continues(input, old input)
  spec start = position(old input)
  claim every number: Count {
    if is_plain(old input) and ordinal_at(input.text, start, start + decimal(number).size, number) {
      succeeds and result == number and input.offset() == start + decimal(number).size
    }
  }

  offset = token_offset(edit input)
  written = input.eat_while(digits)
  if written.is_empty() { fail input.error("expected a number") }
  if written.to_int() is some(number) and Size.of(number) is some(size) { return size }
  fail input.error_at(offset, "this number is too large for any text")
}

// Parses the number of a line or a column. 10-20 and 10:1 - 5 look like ranges, so a dash is only
// an offset here if it has whitespace before it and none after it.
fn parse_position(edit input: Scanner, things: Str, sample_range: Str) -> Count {
  claim input.remaining() <= old input.remaining()
  claim continues(input, old input)

  number = parse_count(edit input, things)
  var ahead = copy input
  dash = token_offset(edit ahead)
  if ahead.eat("-") and (dash == input.offset() or token_offset(edit ahead) > dash + 1) {
    fail input.error_at(dash, "write a range of {things} as {sample_range}")
  }

  number
}

fn parse_count(edit input: Scanner, things: Str) -> Count {
  offset = token_offset(edit input)
  Count.of(parse_number(edit input)) else fail input.error_at(offset, "{things} are counted from 1")
}

fn is_at_word(input: Scanner, word: Str) -> Bool {
  claim if is_plain(input) { result == has_word(input, word) }

  var ahead = copy input
  eat_word(edit ahead, word)
}

fn is_at_digit(edit input: Scanner) -> Bool {
  input.skip_to_token() is some(byte) and byte.is_digit()
}

fn eat_word(edit input: Scanner, word: Str) -> Bool {
  claim input.remaining() <= old input.remaining() - if result { word.size } else { 0 }
  claim continues(input, old input)
  claim if is_plain(old input) {
    result == has_word(old input, word)
      and input.offset() == position(old input) + if result { word.size } else { 0 }
  }

  input.eat_keyword(word, letters)
}

fn eat_symbol(edit input: Scanner, symbol: Str) -> Bool {
  claim input.remaining() <= old input.remaining() - if result { symbol.size } else { 0 }
  claim continues(input, old input)
  claim if is_plain(old input) {
    result == is_next(old input, symbol)
      and input.offset() == position(old input) + if result { symbol.size } else { 0 }
  }

  input.eat_token(symbol)
}

// Consumes both words, or neither.
fn eat_words(edit input: Scanner, first: Str, second: Str) -> Bool {
  claim input.remaining() <= old input.remaining()
  claim continues(input, old input)
  claim if not result { identical(input, old input) }
  claim if is_plain(old input) and result { has_word(old input, first) }

  // This is the one pair of words that a proposal has.
  claim if first == "blank" and second == "line" and has_word(old input, "blank line") {
    result and input.offset() == position(old input) + 10
  }

  var ahead = copy input
  if not (eat_word(edit ahead, first) and eat_word(edit ahead, second)) { return false }
  input = ahead
  true
}

fn token_offset(edit input: Scanner) -> Size {
  claim input.remaining() <= old input.remaining()
  claim continues(input, old input) and result == input.offset()
  claim if is_plain(old input) { result == position(old input) }

  _ = input.skip_to_token()
  input.offset()
}

fn excerpt_since(input: Scanner, offset: Size) -> Excerpt {
  Excerpt { text: input.text_since(offset).trim_end(), offset }
}
