// Finds the part of a document that a parsed selector names.

import ./document { Document }
import ./misses { miss }
import ./moves
import ./searches
import ./spans { Span }
import ./syntax { Range, Step }

pub fn resolve_range(document: Document, range: Range) -> Span {
  claim if succeeds { result.fits(document.text) }

  // A range that runs through what it searched for reaches past its start.
  claim if succeeds
      and range.end is some(bound)
      and bound.is_included
      and not bound.or_end
      and ends_in_search(bound.steps) {
    result.end > locate(document, range.start.steps, Span.at(0)).end
  }

  start = locate(document, range.start.steps, Span.at(0))
  bound = range.end else return start
  end = locate(document, bound.steps, start) catch problem {
    if not (bound.or_end and problem.reason is :not_found(_) | :too_few_matches(_)) { fail problem }
    Span.at(document.text.size)
  }

  between(start, range.start.is_included, end, bound.is_included) else {
    start_line = document.line_number_at(start.start)
    end_line = document.line_number_at(end.start)
    fail miss(range.written, :reversed(start_line, end_line))
  }
}

spec fn ends_in_search(steps: [Step]) -> Bool {
  steps.size > 0 and steps[steps.size - 1].move is :search(_)
}

// The span from one place to another, or none if it would run backward.
fn between(start: Span, includes_start: Bool, end: Span, includes_end: Bool) -> Span? {
  // Neither end is moved to make the range fit, and places that are in order always make one.
  claim if result is some(span) {
    span.start == (if includes_start { start.start } else { start.end })
      and span.end == (if includes_end { end.end } else { end.start })
  }

  claim if start.end <= end.start { result is not none }

  low = if includes_start { start.start } else { start.end }
  high = if includes_end { end.end } else { end.start }

  // `5,4` comes to no bytes at all, but it asks for two lines, so it's not an empty range.
  asks_for_text = (includes_start and not start.is_empty()) or (includes_end and not end.is_empty())
  if high < low or (high == low and asks_for_text) { return none }
  Span { start: low, end: high }
}

// Takes each step in turn, beginning at `origin`. Every search keeps to the text after it.
fn locate(document: Document, steps: [Step], origin: Span) -> Span {
  require origin.fits(document.text)

  claim if succeeds { result.fits(document.text) }
  claim if succeeds and ends_in_search(steps) { result.end > origin.end }
  claim before searches.pick(_, _, region) { region.start >= origin.end }

  var place = origin
  for index, step in steps {
    invariant if ends_in_search(steps[..index]) { place.end > origin.end }

    place = moves.make(document, step.move, place, origin.end) catch reason {
      fail miss(step.written, reason)
    }
  }

  place
}
