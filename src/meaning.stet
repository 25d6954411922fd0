// What a parsed selector names, written plainly for claims to use. None of it is ever run.
// It shares the document's lines and the patterns' matches with the code, and those have claims of
// their own. Otherwise it shares only the types, and the small methods of Span and Limits.

import ./document { Document }
import ./limits { Limits }
import ./patterns { Pattern, matches_at }
import ./span_lists { covers, has_empty }
import ./spans { Span }
import ./syntax { Bound, Count, Direction, Move, Part, Range, Search, Step }

const spaces_and_tabs = ascii_set(" \t")

// Whether every range is found, and every subtraction takes something and leaves something.
pub spec fn resolves(document: Document, parts: [Part]) -> Bool {
  last = parts.last() else return true
  earlier = parts[..parts.size - 1]
  spans = spans_of(document, last) else return false
  resolves(document, earlier)
    and if last.operation is :subtract {
      (any at in 0..document.text.size { covers(spans, at) and selects(document, earlier, at) })
        and any at in 0..=document.text.size {
          selects(document, parts, at) or selects_empty(document, parts, at)
        }
    }
}

// Whether the byte at an offset is selected. The last part that has it decides.
pub spec fn selects(document: Document, parts: [Part], at: Int) -> Bool {
  last = parts.last() else return false
  if spans_of(document, last) is some(spans) and covers(spans, at) {
    return last.operation is :join
  }

  selects(document, parts[..parts.size - 1], at)
}

// Whether an empty span is selected at an offset. One stays until it touches a byte that's
// selected, or is inside what a part subtracts.
pub spec fn selects_empty(document: Document, parts: [Part], at: Int) -> Bool {
  last = parts.last() else return false
  spans = spans_of(document, last) else return false
  was_selected = selects_empty(document, parts[..parts.size - 1], at)
  match last.operation {
    :join => (was_selected or has_empty(spans, at))
      and not selects(document, parts, at - 1)
      and not selects(document, parts, at)
    :subtract => was_selected and not (covers(spans, at - 1) and covers(spans, at))
  }
}

// Whether the spans have just the bytes and the empty spans that the parts select.
pub spec fn is_selection(document: Document, parts: [Part], spans: [Span]) -> Bool {
  (every at: Int { covers(spans, at) == selects(document, parts, at) })
    and every at: Int { has_empty(spans, at) == selects_empty(document, parts, at) }
}

// What a part's range names in its scope, or none if any of them misses.
pub spec fn spans_of(document: Document, part: Part) -> [Span]? {
  scope = try scope_of(document, part.scopes)
  search = repeated_search(part.range) else return [try span_of(document, part.range, scope)]
  total = patterns.total(document.text, search.pattern, scope)
  if total == 0 { none } else { numbered_spans(document, part.range, scope, total) }
}

// The search that a range's `every` is on.
pub spec fn repeated_search(range: Range) -> Search? {
  [Step { move: :search(search), .. }, ..] = range.start.steps else return none
  if range.is_every { search } else { none }
}

// What a range names for the 1st match of the search that begins it, the 2nd, and so on to `count`.
pub spec fn numbered_spans(document: Document, range: Range, scope: Span, count: Int) -> [Span]? {
  require scope.fits(document.text), 0 <= count <= document.text.size
  decreases count

  claim if result is some(spans) {
    spans.size == count and every span in spans { scope.holds(span) }
  }

  if count == 0 { return [] }
  earlier = try numbered_spans(document, range, scope, count - 1)
  earlier + [try span_of(document, numbered(range, count), scope)]
}

// The same range, with a number in place of its `every`.
pub spec fn numbered(range: Range, number: Count) -> Range {
  search = repeated_search(range) else return range
  move = Move.search(Search { ..search, pick: :nth(number), direction: :next })
  steps = range.start.steps.with_item_at(0, Step { ..range.start.steps[0], move })
  Range { ..range, start: Bound { ..range.start, steps }, is_every: false }
}

// The first of some scopes, each of which is found inside the next. With none, it's the whole text.
pub spec fn scope_of(document: Document, scopes: [Range]) -> Span? {
  claim if result is some(scope) { scope.fits(document.text) }

  first = scopes.first() else return Span { start: 0, end: document.text.size }
  span_of(document, first, try scope_of(document, scopes[1..]))
}

// The span that a range names in a scope, or none if it misses.
pub spec fn span_of(document: Document, range: Range, scope: Span) -> Span? {
  require scope.fits(document.text)

  claim if result is some(span) { span.fits(document.text) and scope.holds(span) }

  span_from(document, range, try start_of(document, range, scope), scope)
}

// The same, for a range whose start is known.
pub spec fn span_from(document: Document, range: Range, start: Span, scope: Span) -> Span? {
  require scope.fits(document.text), start.fits(document.text), scope.holds(start)

  claim if result is some(span) { span.fits(document.text) and scope.holds(span) }

  bound = range.end else return start
  end = try end_of(document, bound, start, scope)
  low = if range.start.is_included { start.start } else { start.end }
  high = if bound.is_included { end.end } else { end.start }

  // A range can only be empty if it includes no line or character.
  includes_text =
    (range.start.is_included and not start.is_empty()) or (bound.is_included and not end.is_empty())

  if low < high or (low == high and not includes_text) {
    Span { start: low, end: high }
  } else {
    none
  }
}

pub spec fn start_of(document: Document, range: Range, scope: Span) -> Span? {
  require scope.fits(document.text)

  place_of(document, range.start.steps, Span.at(scope.start), Limits { scope, floor: scope.start })
}

// The place at the far end of a range, whose steps are taken from its start.
pub spec fn end_of(document: Document, bound: Bound, start: Span, scope: Span) -> Span? {
  require scope.fits(document.text), start.fits(document.text), scope.holds(start)

  limits = Limits { scope, floor: start.end }
  if bound.or_end and is_out_of_matches(document, bound.steps, start, limits) {
    Span.at(scope.end)
  } else {
    place_of(document, bound.steps, start, limits)
  }
}

// Where some steps lead from `origin`, or none if any of them misses.
pub spec fn place_of(document: Document, steps: [Step], origin: Span, limits: Limits) -> Span? {
  require limits.allow(document.text, origin)

  claim if result is some(place) { limits.allow(document.text, place) }

  last = steps.last() else return origin
  before = try place_of(document, steps[..steps.size - 1], origin, limits)
  destination(document, last.move, before, limits)
}

// Whether the first of the steps to miss is a search that has too few matches.
pub spec fn is_out_of_matches(
  document: Document,
  steps: [Step],
  origin: Span,
  limits: Limits,
) -> Bool {
  require limits.allow(document.text, origin)

  last = steps.last() else return false
  earlier = steps[..steps.size - 1]
  before = place_of(document, earlier, origin, limits)
    else return is_out_of_matches(document, earlier, origin, limits)
  last.move is :search(search) and runs_out(document.text, search, before, limits)
}

// Where one step leads from a place, or none if it misses or isn't wholly inside the scope.
pub spec fn destination(document: Document, move: Move, place: Span, limits: Limits) -> Span? {
  require limits.allow(document.text, place)

  claim if result is some(span) { limits.allow(document.text, span) }

  span = try reached(document, move, place, limits)
  if limits.scope.start <= span.start and span.end <= limits.scope.end { span } else { none }
}

// The same, even if it's outside the scope.
pub spec fn reached(document: Document, move: Move, place: Span, limits: Limits) -> Span? {
  require limits.allow(document.text, place)

  claim if result is some(span) { span.fits(document.text) }

  (text, scope) = (document.text, limits.scope)
  first_line = document.line_number_at(place.start)
  last_line = document.lines_begun_before(place.end)
  match move {
    :start => Span.at(scope.start)
    :end => Span.at(scope.end)
    :line(number) => numbered_line(document, document.line_number_at(scope.start) + number - 1)
    :last_line => numbered_line(document, document.lines_begun_before(scope.end))
    :column(number) => column(document, first_line, number)
    :lines_after(count) => numbered_line(document, last_line + count)
    :lines_before(count) => numbered_line(document, first_line - count)
    :chars_after(count) => nth_char(text, place.end, text.size, count)
    :chars_before(count) => nth_last_char(text, 0, place.start, count)
    :search(search) => found(document, search, place, limits)
    :block => block(document, place)
    :body => body(document, place)
  }
}

// A claim's numbers have no limit, so this tests one before it's passed to code.
pub spec fn numbered_line(document: Document, number: Int) -> Span? {
  if 1 <= number <= document.line_count() { document.line(number) } else { none }
}

// Where each character in `low..high` starts.
pub spec fn char_starts(text: Str, low: Int, high: Int) -> [Int] {
  claim every at in result { low <= at < high and text.is_boundary(at) }

  range_list(low, high).filter(at => text.is_boundary(at))
}

// The character that starts at an offset, with the bytes that continue it in UTF-8.
pub spec fn char_at(text: Str, start: Int) -> Span {
  require 0 <= start < text.size, text.is_boundary(start)

  claim result.fits(text) and result.start == start < result.end
  claim every at in start + 1..result.end { not text.is_boundary(at) }

  rest = text.bytes[start + 1..]
  Span { start, end: start + 1 + (rest.find_where(byte => not 128 <= byte < 192) else rest.size) }
}

// One of the characters in `low..high`, where the first is number 1.
pub spec fn nth_char(text: Str, low: Size, high: Size, number: Int) -> Span? {
  require high <= text.size

  char_at(text, try char_starts(text, low, high).get(number - 1))
}

// The same, where the last is number 1.
pub spec fn nth_last_char(text: Str, low: Size, high: Size, number: Int) -> Span? {
  require high <= text.size

  nth_char(text, low, high, char_starts(text, low, high).size + 1 - number)
}

// A line has a column for each character, and one more for its ending if it has one.
pub spec fn column(document: Document, line_number: Int, number: Int) -> Span? {
  line = try numbered_line(document, line_number)
  content = document.without_ending(line)
  width = char_starts(document.text, content.start, content.end).size
  if number == width + 1 and content.end < line.end {
    return Span { start: content.end, end: line.end }
  }

  nth_char(document.text, content.start, content.end, number)
}

// The part of the scope that a search from a place looks at. It has nothing before the floor.
pub spec fn searched(text: Str, direction: Direction, place: Span, limits: Limits) -> Span {
  require limits.allow(text, place)

  floor = limits.floor
  if direction is :previous {
    if place.start < floor { Span.at(floor) } else { Span { start: floor, end: place.start } }
  } else {
    Span { start: if place.end < floor { floor } else { place.end }, end: limits.scope.end }
  }
}

// Where each of a region's matches starts, in the order of the text.
pub spec fn match_starts(text: Str, pattern: Pattern, region: Span) -> [Int] {
  claim result.size == patterns.total(text, pattern, region)
  claim every at in result { matches_at(text, pattern, region, at) }

  range_list(region.start, region.end).filter(at => matches_at(text, pattern, region, at))
}

// The match that a search asks for, if the region has it.
pub spec fn chosen(text: Str, search: Search, region: Span) -> Span? {
  require region.fits(text)

  claim if result is some(found) { patterns.is_match(text, search.pattern, region, found) }

  starts = match_starts(text, search.pattern, region)
  start = try match search.pick {
    :only => if starts.size == 1 { starts.get(0) } else { none }
    :nth(number) if search.direction is :next => starts.get(number - 1)
    :nth(number) => starts.get(starts.size - number)
  }

  match search.pattern {
    :literal(literal) => {
      proof utf8_match(text, literal, start)
      Span { start, end: start + literal.size }
    }
    :blank_line => patterns.blank_line_at(text, start)
  }
}

// Where a search leads from a place.
pub spec fn found(document: Document, search: Search, place: Span, limits: Limits) -> Span? {
  require limits.allow(document.text, place)

  region = searched(document.text, search.direction, place, limits)
  span = try chosen(document.text, search, region)
  if search.names_lines { document.lines_around(span) } else { span }
}

// Whether a search has too few matches, and not too many.
pub spec fn runs_out(text: Str, search: Search, place: Span, limits: Limits) -> Bool {
  require limits.allow(text, place)

  needed = if search.pick is :nth(number) { number } else { 1 }
  patterns.total(text, search.pattern, searched(text, search.direction, place, limits)) < needed
}

// The spaces and tabs that begin a line, or none if it's blank or isn't there.
pub spec fn indentation(document: Document, number: Int) -> [u8]? {
  line = try numbered_line(document, number)
  if patterns.is_blank_line(document.text, line.start, line.end) { return none }
  bytes = document.text.bytes[line.start..line.end]
  bytes[..bytes.skip(0, spaces_and_tabs)]
}

// Whether the first line from `number` on that isn't blank is indented further than a heading.
pub spec fn is_indented_from(document: Document, outer: [u8], number: Int) -> Bool {
  decreases document.line_count() + 1 - number

  if number > document.line_count() { return false }
  inner = indentation(document, number) else return is_indented_from(document, outer, number + 1)
  inner.size > outer.size and inner.starts_with(outer)
}

// Whether a line has a heading's own indentation, begins with `)`, and has lines indented under it.
pub spec fn continues_heading(document: Document, outer: [u8], number: Int) -> Bool {
  line = numbered_line(document, number) else return false
  indentation(document, number) == some(outer)
    and document.text.get(line.start + outer.size) == ')'
    and is_indented_from(document, outer, number + 1)
}

// Whether a line ends a heading's block. It's indented no further, and doesn't continue the
// heading.
pub spec fn ends_block(document: Document, outer: [u8], number: Int) -> Bool {
  indentation(document, number) is some(inner)
    and outer.starts_with(inner)
    and not continues_heading(document, outer, number)
}

// The first line from `number` on that ends a block, or else one past the last.
pub spec fn first_outside(document: Document, outer: [u8], number: Int) -> Int {
  decreases document.line_count() + 1 - number

  claim result >= number

  if number > document.line_count() or ends_block(document, outer, number) { return number }
  first_outside(document, outer, number + 1)
}

// Whether a line's indentation begins with a heading's. A blank line passes too.
pub spec fn lines_up(document: Document, outer: [u8], number: Int) -> Bool {
  if indentation(document, number) is some(inner) { inner.starts_with(outer) }
}

// The lines that begin a heading: those that a place touches, or the one that an empty place is in.
pub spec fn top_lines(document: Document, place: Span) -> Span? {
  require place.fits(document.text)

  if not place.is_empty() { return document.lines_around(place) }
  document.line(document.line_number_at(place.start))
}

// The numbers of the lines in `low..high` that aren't blank.
pub spec fn filled_lines(document: Document, low: Int, high: Int) -> [Int] {
  claim every number in result {
    low <= number < high and indentation(document, number) is not none
  }

  range_list(low, high).filter(number => indentation(document, number) is not none)
}

// A block's heading, and the lines under it as far as the last that's indented further.
pub spec fn block(document: Document, place: Span) -> Span? {
  require place.fits(document.text)

  claim if result is some(whole) { whole.fits(document.text) }

  top = try top_lines(document, place)
  outer = try indentation(document, document.line_number_at(place.start))
  first = document.line_number_at(top.end)
  stop = first_outside(document, outer, first)
  if any number in first..stop { not lines_up(document, outer, number) } { return none }
  last = filled_lines(document, first, stop).last() else return top
  Span { start: top.start, end: (try numbered_line(document, last)).end }
}

// The numbers of the lines in `low..high` that continue a heading.
pub spec fn continuing_lines(document: Document, outer: [u8], low: Int, high: Int) -> [Int] {
  claim every number in result {
    low <= number < high and continues_heading(document, outer, number)
  }

  range_list(low, high).filter(number => continues_heading(document, outer, number))
}

// Where a block's heading ends, with all of the lines that continue it.
pub spec fn heading_end(document: Document, place: Span) -> Size? {
  require place.fits(document.text)

  top = try top_lines(document, place)
  outer = try indentation(document, document.line_number_at(place.start))
  first = document.line_number_at(top.end)
  stop = first_outside(document, outer, first)
  last = continuing_lines(document, outer, first, stop).last() else return top.end
  (try numbered_line(document, last)).end
}

// A block without its heading, if that leaves anything.
pub spec fn body(document: Document, place: Span) -> Span? {
  require place.fits(document.text)

  start = try heading_end(document, place)
  end = (try block(document, place)).end
  if start < end { Span { start, end } } else { none }
}

// An offset's position in the list of those that pass a test is the number that pass before it.
pub proof fn position_of(low: Int, at: Int, high: Int, passes: fn(Int) -> Bool) {
  require low <= at < high, passes(at)

  spec before = range_list(low, at).count(passes)
  spec passed = range_list(low, high).filter(passes)
  claim passed.get(before) == at
  claim passed.size == before + 1 + range_list(at + 1, high).count(passes)
}

// No later step makes up for one that missed.
pub proof fn first_miss_decides(
  document: Document,
  steps: [Step],
  count: Int,
  origin: Span,
  limits: Limits,
) {
  require limits.allow(document.text, origin), 0 <= count <= steps.size
  require place_of(document, steps[..count], origin, limits) is none
  decreases steps.size

  claim place_of(document, steps, origin, limits) is none
  claim is_out_of_matches(document, steps, origin, limits)
    == is_out_of_matches(document, steps[..count], origin, limits)

  if count < steps.size {
    first_miss_decides(document, steps[..steps.size - 1], count, origin, limits)
  }
}

pub proof fn each_part_has_to_resolve(document: Document, parts: [Part], count: Int) {
  require 0 <= count <= parts.size
  decreases parts.size

  claim if resolves(document, parts) { resolves(document, parts[..count]) }

  if count < parts.size {
    each_part_has_to_resolve(document, parts[..parts.size - 1], count)
  }
}

pub proof fn each_number_has_to_resolve(
  document: Document,
  range: Range,
  scope: Span,
  count: Int,
  number: Int,
) {
  require scope.fits(document.text), 1 <= number <= count <= document.text.size
  decreases count

  claim if numbered_spans(document, range, scope, count) is some(spans) {
    span_of(document, numbered(range, number), scope) == spans[number - 1]
  }

  if number < count {
    each_number_has_to_resolve(document, range, scope, count - 1, number)
  }
}

// A range with a number in place of its `every` takes its other steps from that number's match.
pub proof fn numbered_starts_at_match(
  document: Document,
  range: Range,
  search: Search,
  scope: Span,
  found: Span,
  number: Int,
) {
  require scope.fits(document.text), repeated_search(range) == search
  require patterns.is_match(document.text, search.pattern, scope, found)
  require number
    == patterns.count(document.text, search.pattern, scope, scope.start, found.start) + 1

  spec first = if search.names_lines { document.lines_around(found) } else { found }
  claim 1 <= number <= patterns.total(document.text, search.pattern, scope)
  claim span_of(document, numbered(range, number), scope)
    == span_after(document, range, first, scope)

  position_of(
    scope.start,
    found.start,
    scope.end,
    at => matches_at(document.text, search.pattern, scope, at),
  )
  steps = numbered(range, number).start.steps
  limits = Limits { scope, floor: scope.start }
  prove reached(document, steps[0].move, Span.at(scope.start), limits) == first
  prove steps[1..] == range.start.steps[1..]
  first_step_comes_first(document, steps, Span.at(scope.start), limits)
}

// What a range names if its first step leads to `first`.
pub spec fn span_after(document: Document, range: Range, first: Span, scope: Span) -> Span? {
  require scope.fits(document.text), first.fits(document.text), range.start.steps.size > 0

  if not scope.holds(first) { return none }
  start = try place_of(document, range.start.steps[1..], first, Limits.of(scope))
  span_from(document, range, start, scope)
}

proof fn first_step_comes_first(document: Document, steps: [Step], origin: Span, limits: Limits) {
  require limits.allow(document.text, origin), steps.size > 0
  decreases steps.size

  claim place_of(document, steps, origin, limits)
    == if destination(document, steps[0].move, origin, limits) is some(first) {
      place_of(document, steps[1..], first, limits)
    } else {
      none
    }

  if steps.size > 1 {
    first_step_comes_first(document, steps[..steps.size - 1], origin, limits)
  }
}
