// How a proposal is spelled, for claims to use. The proposer is proved to write these spellings,
// and the parser to read them back.

import ./syntax { Move, Pick, Range, Search, Step }

// The few forms of selector that are proposed without a check: one range, whose places each have
// `start`, `end` or a forward search, and perhaps then a second search or `block`.
pub spec data Outline { start: Route, includes_start: Bool, end: Route?, includes_end: Bool }
pub spec data Route { first: Move, second: Move? }

pub spec fn Outline.can_be_spelled(self) -> Bool {
  @start.can_be_spelled() and if @end is some(end) { end.can_be_spelled() } else { @includes_start }
}

pub spec fn Route.can_be_spelled(self) -> Bool {
  (@first is :start | :end or (@first is :search(first) and can_spell(first)))
    and (@second is none | some(:block) or (@second is some(:search(second)) and can_spell(second)))
}

// Whether a parsed range says what the outline does.
pub spec fn Outline.describes(self, range: Range) -> Bool {
  @start.describes(range.start.steps)
    and not range.is_every
    and range.start.is_included == @includes_start
    and if @end is some(end) {
      range.end is some(bound)
        and end.describes(bound.steps)
        and bound.is_included == @includes_end
        and not bound.or_end
    } else {
      range.end is none
    }
}

pub spec fn Route.describes(self, steps: [Step]) -> Bool {
  steps.size > 0
    and steps[0].move == @first
    and if @second is some(second) {
      steps.size == 2 and steps[1].move == second
    } else {
      steps.size == 1
    }
}

pub spec fn of_outline(outline: Outline) -> [u8] {
  start = of_opening(outline.includes_start) + of_route(outline.start)
  end = outline.end else return start
  start + " " + of_closing(outline.includes_end) + of_route(end)
}

pub spec fn of_opening(is_included: Bool) -> [u8] {
  if is_included { [] } else { "after " }
}

pub spec fn of_closing(is_included: Bool) -> [u8] {
  if is_included { "to " } else { "until " }
}

pub spec fn of_route(route: Route) -> [u8] {
  second = route.second else return of_move(route.first)
  of_move(route.first) + (if second is :search(_) { " then " } else { " " }) + of_move(second)
}

pub spec fn of_move(move: Move) -> [u8] {
  match move {
    :start => "start"
    :end => "end"
    :search(search) => of_search(search)
    :block => "block"
    else => []
  }
}

// Whether a search is one that a proposal may have.
pub spec fn can_spell(search: Search) -> Bool {
  search.direction is :next and (search.names_lines or search.pattern is :literal(_))
}

pub spec fn of_search(search: Search) -> [u8] {
  opaque

  claim result.size == of_pick(search.pick).size + of_target(search).size

  of_pick(search.pick) + of_target(search)
}

pub spec fn of_pick(pick: Pick) -> [u8] {
  match pick {
    :only => "only "
    :nth(1) => []
    :nth(number) => decimal(number) + ordinal_suffix(number) + " "
  }
}

pub spec fn ordinal_suffix(number: Int) -> [u8] {
  if 11 <= number % 100 <= 13 { return "th" }
  match number % 10 {
    1 => "st"
    2 => "nd"
    3 => "rd"
    else => "th"
  }
}

pub spec fn of_target(search: Search) -> [u8] {
  match search.pattern {
    :blank_line => "blank line"
    :literal(literal) if search.names_lines => of_literal(literal)
    :literal(literal) => "text " + of_literal(literal)
  }
}

// A literal in whichever quotes it needs fewer escapes in.
pub spec fn of_literal(literal: [u8]) -> [u8] {
  opaque

  claim result.size >= 2 and result[0] == quote_for(literal)

  quote = quote_for(literal)
  [quote] + inside_quotes(utf8_chars(literal), quote) + [quote]
}

pub spec fn quote_for(literal: [u8]) -> u8 {
  if literal.has('\'') and not literal.has('"') { '"' } else { '\'' }
}

pub spec fn inside_quotes(points: [Int], quote: u8) -> [u8] {
  points.flat_map(point => if char_of(point) is some(char) { of_char(char, quote) } else { [] })
}

pub spec fn char_of(point: Int) -> Char? {
  if 0 <= point < 0x11_0000 { Char.of(u32(point)) } else { none }
}

pub spec fn of_char(char: Char, quote: u8) -> [u8] {
  if is_escaped(char, quote) { `\` + escape_for(char) } else { utf8_of(Int(char)) }
}

pub spec fn is_escaped(char: Char, quote: u8) -> Bool {
  char == Char(quote) or char == '\\' or char.is_unsafe_to_print()
}

// What follows the backslash.
pub spec fn escape_for(char: Char) -> [u8] {
  match char {
    '\n' => "n"
    '\r' => "r"
    '\t' => "t"
    '\\' | '\'' | '"' => utf8_of(Int(char))
    else => "u\{" + in_hex(Int(char)) + "}"
  }
}

pub spec fn in_hex(number: Int) -> [u8] {
  require number >= 0

  claim result.size > 0 and value_of_digits(result, 16) == number
  claim every digit in result { digit is '0'..='9' | 'a'..='f' }

  last = u8(if number % 16 < 10 { 48 + number % 16 } else { 87 + number % 16 })
  if number < 16 { [last] } else { in_hex(number / 16) + [last] }
}
