// Why a proposal that's written reads back. Each `…_at` says what a spelling looks like to the
// parser, and a lemma shows that it does.

part of parser

spec fn has_word(input: Scanner, word: [u8]) -> Bool {
  is_next(input, word)
    and if input.text.get(position(input) + word.size) is some(byte) { not letters.has(byte) }
}

spec fn has_search(input: Scanner, search: Search) -> Bool {
  is_plain(input) and search_at(input.text, position(input), search)
}

spec fn has_route(input: Scanner, route: Route) -> Bool {
  is_plain(input) and route_at(input.text, position(input), route)
}

spec fn has_no_end(input: Scanner) -> Bool {
  at = position(input)
  is_plain(input)
    and (at == input.text.size or begins_place(input.text, at) or is_next(input, "after "))
}

// Whether `steps` and `input` are right so far, for the route that came next at `before`.
spec fn is_on_route(before: Scanner, route: Route, steps: [Step], input: Scanner) -> Bool {
  if steps.size == 0 { return position(input) == position(before) }
  if steps.size == 1 {
    return steps[0].move == route.first and is_past(input, before, of_move(route.first))
  }

  route.describes(steps) and is_past(input, before, of_route(route))
}

spec fn outline_at(text: [u8], outline: Outline) -> Bool {
  start = of_opening(outline.includes_start).size
  after = start + of_route(outline.start).size
  (outline.includes_start or appears_at(text, "after ", 0))
    and route_at(text, start, outline.start)
    and if outline.end is some(end) {
      end_at(text, token_at(text, after), end, outline.includes_end)
    } else {
      outline.includes_start and after == text.size
    }
}

spec fn end_at(text: [u8], at: Int, route: Route, is_included: Bool) -> Bool {
  start = at + of_closing(is_included).size
  (if is_included { appears_at(text, "to ", at) } else { appears_at(text, "until ", at) })
    and route_at(text, start, route)
    and start + of_route(route).size == text.size
}

spec fn route_at(text: [u8], at: Int, route: Route) -> Bool {
  next = token_at(text, at + of_move(route.first).size)
  begins_place(text, at)
    and move_at(text, at, route.first)
    and stop_at(text, token_at(text, at + of_route(route).size))
    and if route.second is some(second) {
      next == at + of_move(route.first).size + 1 and second_move_at(text, next, second)
    }
}

spec fn second_move_at(text: [u8], at: Int, move: Move) -> Bool {
  match move {
    :search(search) => appears_at(text, "then ", at) and search_at(text, at + 5, search)
    :block => appears_at(text, "block", at) and text.get(at + 5) is none | some(' ')
    else => false
  }
}

// What tells a proposal's place from `from`, `after`, `to`, `until` and a comma.
spec fn begins_place(text: [u8], at: Int) -> Bool {
  text.get(at) is some('s' | 'e' | 'o' | 'b' | '0'..='9' | '\'' | '"') or appears_at(text, "te", at)
}

spec fn stop_at(text: [u8], at: Int) -> Bool {
  at == text.size or appears_at(text, "to ", at) or appears_at(text, "until ", at)
}

spec fn move_at(text: [u8], at: Int, move: Move) -> Bool {
  match move {
    :start => appears_at(text, "start", at) and text.get(at + 5) is none | some(' ')
    :end => appears_at(text, "end", at) and text.get(at + 3) is none | some(' ')
    :search(search) => search_at(text, at, search)
    else => false
  }
}

spec fn search_at(text: [u8], at: Int, search: Search) -> Bool {
  claim if result { begins_place(text, at) and text[at] is not 's' | 'e' }

  spelling.can_spell(search)
    and pick_at(text, at, search.pick)
    and target_at(text, at + of_pick(search.pick).size, search)
}

spec fn pick_at(text: [u8], at: Int, pick: Pick) -> Bool {
  match pick {
    :only => appears_at(text, "only ", at)
    :nth(1) => true
    :nth(number) => ordinal_at(text, at, at + decimal(number).size, number)
  }
}

// The digits run from `at` to `end`.
spec fn ordinal_at(text: [u8], at: Int, end: Int, number: Int) -> Bool {
  0 <= at < end <= text.size - 3
    and text.skip(at, digits) == end
    and parsed_int(text[at..end]) == number
    and text.skip(end, letters) == end + 2
    and (text[end..end + 2] == "st"
      or text[end..end + 2] == "nd"
      or text[end..end + 2] == "rd"
      or text[end..end + 2] == "th")
    and text[end + 2] == ' '
}

spec fn target_at(text: [u8], at: Int, search: Search) -> Bool {
  match search.pattern {
    :blank_line => appears_at(text, "blank line", at) and text.get(at + 10) is none | some(' ')
    :literal(literal) if search.names_lines => literal_at(text, at, literal)
    :literal(literal) => appears_at(text, "text ", at) and literal_at(text, at + 5, literal)
  }
}

spec fn literal_at(text: [u8], at: Int, literal: [u8]) -> Bool {
  text.get(at) is some('\'' | '"') and appears_at(text, spelling.of_literal(literal), at)
}

proof fn outlines_are_at_start(text: [u8]) {
  claim every outline: Outline {
    if outline.can_be_spelled() and text == of_outline(outline) { outline_at(text, outline) }
  } by {
    outline_is_at_start(text, outline)
  }
}

proof fn outline_is_at_start(text: [u8], outline: Outline) {
  require outline.can_be_spelled(), text == of_outline(outline)

  claim outline_at(text, outline)

  opening = of_opening(outline.includes_start)
  start = opening + of_route(outline.start)
  if outline.end is some(end) {
    closing = of_closing(outline.includes_end)
    route_is_at(text, start.size + 1 + closing.size, end)
  }

  // The start stops at the end of the text, or at `to` or `until`.
  route_is_at(text, opening.size, outline.start)
}

proof fn route_is_at(text: [u8], at: Int, route: Route) {
  spec end = at + of_route(route).size

  require route.can_be_spelled(), appears_at(text, of_route(route), at)
  require text.get(end) is none | some(' '), stop_at(text, token_at(text, end))

  claim route_at(text, at, route)

  first = of_move(route.first)
  if route.second is some(:search(second)) { search_is_at(text, at + first.size + 6, second) }

  // Either way, a space or the end of the text follows the first move.
  if route.first is :search(search) { search_is_at(text, at, search) }
}

proof fn search_is_at(text: [u8], at: Int, search: Search) {
  require spelling.can_spell(search), appears_at(text, of_search(search), at)
  require text.get(at + of_search(search).size) is none | some(' ')

  claim search_at(text, at, search)

  if search.pick is :nth(number) and number > 1 { ordinal_is_at(text, at, number) }
}

proof fn ordinal_is_at(text: [u8], at: Int, number: Count) {
  spec suffix = spelling.ordinal_suffix(number)

  require appears_at(text, decimal(number) + suffix + " ", at)

  claim ordinal_at(text, at, at + decimal(number).size, number)
}
