// Finds the matches of a pattern within a region of a text. A match has to lie wholly inside the
// region, and matches may overlap, so 'aa' matches "aaa" twice.

import ./document { begins_line, is_line }
import ./spans { Span }

pub type Literal = Text where not it.is_empty()
pub type Pattern = literal(Literal) | blank_line

// How many matches there are, when that's fewer than were asked for.
pub data TooFew { found: Size }

// The first two matches of a pattern that had to be unique.
pub data Ambiguous { first: Span, second: Span }

const blanks = ascii_set(" \t\r")

// Whether the region has a match that starts at `at`.
pub spec fn matches_at(text: Str, pattern: Pattern, region: Span, at: Int) -> Bool {
  region.start <= at < region.end and match pattern {
    :literal(literal) => appears_at(text, literal, at) and at + literal.size <= region.end
    :blank_line => blank_line_at(text, at) is some(line) and line.end <= region.end
  }
}

pub spec fn is_blank_line(text: [u8], start: Int, end: Int) -> Bool {
  begins_line(text, start)
    and is_line(text, start, end)
    and every at in start..end { text[at] is ' ' | '\t' | '\r' | '\n' }
}

// Counts the region's matches that start in `low..high`.
pub spec fn count(text: Str, pattern: Pattern, region: Span, low: Int, high: Int) -> Int {
  range_list(low, high).count(at => matches_at(text, pattern, region, at))
}

pub spec fn total(text: Str, pattern: Pattern, region: Span) -> Int {
  count(text, pattern, region, region.start, region.end)
}

pub spec fn is_match(text: Str, pattern: Pattern, region: Span, span: Span) -> Bool {
  matches_at(text, pattern, region, span.start)
    and span.start < span.end <= region.end
    and span.fits(text)
    and match pattern {
      :literal(literal) => span.end == span.start + literal.size
      :blank_line => blank_line_at(text, span.start) == span
    }
}

// The match that has `number - 1` others before it.
pub fn nth(text: Str, pattern: Pattern, region: Span, number: Size) -> Span fails TooFew {
  require region.fits(text), number >= 1

  claim fails == (total(text, pattern, region) < number)
  claim if succeeds { is_match(text, pattern, region, result) }
  claim if succeeds {
    count(text, pattern, region, region.start, result.start) == number - 1
  }

  var low = region.start, found = 0
  loop {
    invariant region.start <= low <= region.end and 0 <= found < number
    invariant count(text, pattern, region, region.start, low) == found
    decreases number - found

    next = first_from(text, pattern, region, low) else fail TooFew { found }
    proof split_count(text, pattern, region, region.start, next.start, region.end)
    found += 1
    if found == number { return next }
    low = next.start + 1
  }
}

// The match that has `number - 1` others after it.
pub fn nth_last(text: Str, pattern: Pattern, region: Span, number: Size) -> Span fails TooFew {
  require region.fits(text), number >= 1

  claim fails == (total(text, pattern, region) < number)
  claim if succeeds { is_match(text, pattern, region, result) }
  claim if succeeds {
    count(text, pattern, region, result.start + 1, region.end) == number - 1
  }

  var high = region.end, found = 0
  loop {
    invariant region.start <= high <= region.end and 0 <= found < number
    invariant count(text, pattern, region, high, region.end) == found
    decreases number - found

    next = last_before(text, pattern, region, high) else fail TooFew { found }
    prove count(text, pattern, region, next.start + 1, region.end) == found
    proof split_count(text, pattern, region, region.start, next.start, region.end)
    found += 1
    if found == number { return next }
    high = next.start
  }
}

// The region's one match.
pub fn only(text: Str, pattern: Pattern, region: Span) -> Span fails TooFew | Ambiguous {
  require region.fits(text)

  claim succeeds == (total(text, pattern, region) == 1)
  claim fails TooFew == (total(text, pattern, region) == 0)
  claim if succeeds { is_match(text, pattern, region, result) }
  claim if succeeds {
    every at in 0..text.size {
      if matches_at(text, pattern, region, at) { at == result.start }
    }
  }

  first = first_from(text, pattern, region, region.start) else fail TooFew { found: 0 }

  // The total is this match and those after it.
  proof split_count(text, pattern, region, region.start, first.start, region.end)
  second = first_from(text, pattern, region, first.start + 1) else return first
  proof split_count(text, pattern, region, first.start + 1, second.start, region.end)
  fail Ambiguous { first, second }
}

pub fn count_matches(text: Str, pattern: Pattern, region: Span) -> Size {
  require region.fits(text)

  claim result == total(text, pattern, region)

  var low = region.start, found = 0
  while first_from(text, pattern, region, low) is some(next) {
    invariant count(text, pattern, region, region.start, low) == found
    decreases region.end - low

    found += 1
    low = next.start + 1
  }

  found
}

// The region's first match that starts at or after `low`.
pub fn first_from(text: Str, pattern: Pattern, region: Span, low: Size) -> Span? {
  require region.fits(text), region.start <= low <= region.end

  claim if result is some(span) { is_match(text, pattern, region, span) and low <= span.start }
  claim every at in low..(result?.start else region.end) {
    not matches_at(text, pattern, region, at)
  }

  match pattern {
    :literal(literal) => {
      start = low + try text.bytes[low..region.end].find_bytes(literal)
      proof utf8_match(text, literal, start)
      Span { start, end: start + literal.size }
    }
    :blank_line => {
      for at in low..region.end {
        if blank_line_at(text, at) is some(line) and line.end <= region.end { return line }
      }

      none
    }
  }
}

// The region's last match that starts before `high`.
fn last_before(text: Str, pattern: Pattern, region: Span, high: Size) -> Span? {
  require region.fits(text), region.start <= high <= region.end

  claim if result is some(span) { is_match(text, pattern, region, span) and span.start < high }
  claim every at in (if result is some(span) { span.start + 1 } else { region.start })..high {
    not matches_at(text, pattern, region, at)
  }

  match pattern {
    :literal(literal) => {
      end = min(high - 1 + literal.size, region.end)
      prove every at in region.start..high {
        matches_at(text, pattern, region, at)
          == appears_at(text.bytes[region.start..end], literal, at - region.start)
      }

      start = region.start + try text.bytes[region.start..end].find_last_bytes(literal)
      proof utf8_match(text, literal, start)
      Span { start, end: start + literal.size }
    }
    :blank_line => {
      for at in reverse region.start..high {
        if blank_line_at(text, at) is some(line) and line.end <= region.end { return line }
      }

      none
    }
  }
}

// The line that starts at an offset, if one does and it has only spaces, tabs and its ending.
pub fn blank_line_at(text: Str, start: Int) -> Span? {
  claim if result is some(line) { line.start == start < line.end and line.fits(text) }
  claim if result is some(line) { is_blank_line(text, start, line.end) }
  claim every end in 0..=text.size {
    if is_blank_line(text, start, end) { result?.end == end }
  }

  if start < 0 or start >= text.size or (start > 0 and text[start - 1] != '\n') { return none }
  end = text.bytes.skip(start, blanks)
  if end == text.size { return Span { start, end } }
  if text[end] == '\n' { Span { start, end: end + 1 } } else { none }
}

proof fn split_count(text: Str, pattern: Pattern, region: Span, low: Int, at: Int, high: Int) {
  require low <= at < high, matches_at(text, pattern, region, at)

  claim count(text, pattern, region, low, high)
    == count(text, pattern, region, low, at) + 1 + count(text, pattern, region, at + 1, high)
}
