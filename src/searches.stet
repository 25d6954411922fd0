// Carries out a search step, and says why it missed.

import ./document { Document }
import ./limits { Limits }
import ./meaning
import ./misses { Hint, Reason }
import ./patterns { Ambiguous, Pattern, TooFew }
import ./spans { Span }
import ./syntax { Direction, Search }

// A search had too few matches, and `or end` excuses that.
pub data Excused {}

// Searches from a place. Nothing beyond the limits is looked at, whichever way the search goes.
pub fn run(document: Document, search: Search, place: Span, limits: Limits, or_end: Bool) -> Span {
  require limits.allow(document.text, place)

  claim if succeeds { result.fits(document.text) and result.end > limits.floor }

  spec searched = region_of(document.text, search.direction, place, limits)
  spec total = patterns.total(document.text, search.pattern, searched)
  claim succeeds == match search.pick {
    :only => total == 1
    :nth(number) => total >= number
  }

  // It leads to the match that was asked for, counted from the end that was asked for.
  claim meaning.found(document, search, place, limits) == if succeeds { some(result) } else { none }

  claim fails Excused == (or_end and meaning.runs_out(document.text, search, place, limits))

  region = region_of(document.text, search.direction, place, limits)
  found = pick(document.text, search, region) catch problem {
    match problem {
      TooFew(_) if or_end => fail Excused {}
      TooFew(few) => fail ran_out(document, search.pattern, region, few.found)
      Ambiguous(two) => fail Reason.not_unique(
        document.line_number_at(two.first.start),
        document.line_number_at(two.second.start),
      )
    }
  }

  place_of_match(document, search, found)
}

// Why a search misses, if its region has too few matches.
pub fn ran_out(document: Document, pattern: Pattern, region: Span, found: Size) -> Reason {
  require region.fits(document.text)

  if found > 0 { :too_few_matches(found) } else { :not_found(hint(document, pattern, region)) }
}

// Where a search leads, once its match is found.
pub fn place_of_match(document: Document, search: Search, found: Span) -> Span {
  require found.fits(document.text), not found.is_empty()

  if search.names_lines { document.lines_around(found) } else { found }
}

fn region_of(text: Str, direction: Direction, place: Span, limits: Limits) -> Span {
  require limits.allow(text, place)

  claim result.fits(text) and result.start >= limits.floor and limits.scope.holds(result)

  match direction {
    :next | :last => Span { start: max(place.end, limits.floor), end: limits.scope.end }
    :previous => Span { start: limits.floor, end: max(place.start, limits.floor) }
  }
}

pub fn pick(text: Str, search: Search, region: Span) -> Span {
  require region.fits(text)

  claim meaning.chosen(text, search, region) == if succeeds { some(result) } else { none }

  found = match search.pick {
    :only => patterns.only(text, search.pattern, region)
    :nth(number) if search.direction is :next => patterns.nth(text, search.pattern, region, number)
    :nth(number) => patterns.nth_last(text, search.pattern, region, number)
  }

  proof meaning.position_of(
    region.start,
    found.start,
    region.end,
    at => patterns.matches_at(text, search.pattern, region, at),
  )
  found
}

// Looks for what the author may have meant, when the region has no match.
pub fn hint(document: Document, pattern: Pattern, region: Span) -> Hint {
  require region.fits(document.text)

  text = document.text
  if pattern is :literal(literal)
      and text.bytes[region.start..region.end].lower_ascii().find_bytes(literal.lower_ascii())
        is some(at) {
    return :other_case(document.line_number_at(region.start + at))
  }

  outside = patterns.nth(text, pattern, Span { start: 0, end: text.size }, 1) catch _ {
    return :nowhere
  }

  :outside(document.line_number_at(outside.start))
}
