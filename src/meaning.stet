// What a parsed selector names, written plainly for claims to use. None of it is ever run.
// It shares only the document's lines and the patterns' matches with the code, and those have
// claims of their own.

import ./document { Document }
import ./patterns { Pattern, matches_at }
import ./spans { Span }
import ./syntax { Direction, Search }

// Where each character in `low..high` starts.
pub spec fn char_starts(text: Str, low: Int, high: Int) -> [Int] {
  claim every at in result { low <= at < high and text.is_boundary(at) }

  range_list(low, high).filter(at => text.is_boundary(at))
}

// The character that starts at an offset.
pub spec fn char_at(text: Str, start: Int) -> Span {
  require 0 <= start < text.size, text.is_boundary(start)

  claim result.fits(text)

  Span { start, end: char_starts(text, start + 1, text.size).first() else text.size }
}

// One of the characters in `low..high`, where the first is number 1.
pub spec fn nth_char(text: Str, low: Size, high: Size, number: Int) -> Span? {
  require high <= text.size

  char_at(text, try char_starts(text, low, high).get(number - 1))
}

// The same, where the last is number 1.
pub spec fn nth_last_char(text: Str, low: Size, high: Size, number: Int) -> Span? {
  require high <= text.size

  nth_char(text, low, high, char_starts(text, low, high).size + 1 - number)
}

// A line has a column for each character, and one more for its ending if it has one.
pub spec fn column(document: Document, line_number: Int, number: Int) -> Span? {
  line = try document.line(line_number)
  content = document.without_ending(line)
  width = char_starts(document.text, content.start, content.end).size
  if number == width + 1 and content.end < line.end {
    return Span { start: content.end, end: line.end }
  }

  nth_char(document.text, content.start, content.end, number)
}

// The part of the text that a search from a place looks at. It has nothing before `floor`.
pub spec fn searched(text: Str, direction: Direction, place: Span, floor: Size) -> Span {
  require place.fits(text), text.is_boundary(floor)

  if direction is :previous {
    if place.start < floor { Span.at(floor) } else { Span { start: floor, end: place.start } }
  } else {
    Span { start: if place.end < floor { floor } else { place.end }, end: text.size }
  }
}

// Where each of a region's matches starts, in the order of the text.
pub spec fn match_starts(text: Str, pattern: Pattern, region: Span) -> [Int] {
  claim result.size == patterns.total(text, pattern, region)
  claim every at in result { matches_at(text, pattern, region, at) }

  range_list(region.start, region.end).filter(at => matches_at(text, pattern, region, at))
}

// The match that a search asks for, if the region has it.
pub spec fn chosen(text: Str, search: Search, region: Span) -> Span? {
  require region.fits(text)

  claim if result is some(found) { patterns.is_match(text, search.pattern, region, found) }

  starts = match_starts(text, search.pattern, region)
  start = try match search.pick {
    :only => if starts.size == 1 { starts.get(0) } else { none }
    :nth(number) if search.direction is :next => starts.get(number - 1)
    :nth(number) => starts.get(starts.size - number)
  }

  match search.pattern {
    :literal(literal) => {
      proof utf8_match(text, literal, start)
      Span { start, end: start + literal.size }
    }
    :blank_line => patterns.blank_line_at(text, start)
  }
}

// Where a search leads from a place.
pub spec fn found(document: Document, search: Search, place: Span, floor: Size) -> Span? {
  require place.fits(document.text), document.text.is_boundary(floor)

  region = searched(document.text, search.direction, place, floor)
  span = try chosen(document.text, search, region)
  if search.names_lines { document.lines_around(span) } else { span }
}

// Whether a search has too few matches, and not too many.
pub spec fn runs_out(text: Str, search: Search, place: Span, floor: Size) -> Bool {
  require place.fits(text), text.is_boundary(floor)

  needed = if search.pick is :nth(number) { number } else { 1 }
  patterns.total(text, search.pattern, searched(text, search.direction, place, floor)) < needed
}

// An offset's position in the list of those that pass a test is the number that pass before it.
pub proof fn position_of(low: Int, at: Int, high: Int, passes: fn(Int) -> Bool) {
  require low <= at < high, passes(at)

  spec before = range_list(low, at).count(passes)
  spec passed = range_list(low, high).filter(passes)
  claim passed.get(before) == at
  claim passed.size == before + 1 + range_list(at + 1, high).count(passes)
}
