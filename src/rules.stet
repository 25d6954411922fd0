// What must never happen when a selector resolves, for claims to use. meaning.stet says what each
// step does, so it could share a mistake with the code. These judge where the steps led.

part proofs/rules

import ./document { Document, begins_line, breaks_before, is_line }
import ./meaning { place_of, span_of, start_of }
import ./moves { chars_in }
import ./patterns
import ./spans { Span }
import ./syntax { Move, Part, Range, Search, Step }

// Wherever a search for a range's end leads, there's a match there that's after the range's start.
pub spec fn seeks_end_after_start(document: Document, range: Range) -> Bool {
  start = start_of(document, range) else return false
  bound = range.end else return true
  every index, step in bound.steps {
    if step.move is :search(search)
        and place_of(document, bound.steps[..index + 1], start) is some(reached) {
      any at in max(start.end, reached.start)..reached.end {
        patterns.matches_at(document.text, search.pattern, Span { start: 0, end: reached.end }, at)
      }
    }
  }
}

// Each `only` search has one match. With `or end`, one for the range's end may have none.
pub spec fn only_matches_once(document: Document, range: Range) -> Bool {
  start = start_of(document, range) else return false
  are_unique(document, range.start.steps, Span.at(0), false)
    and if range.end is some(bound) { are_unique(document, bound.steps, start, bound.or_end) }
}

pub spec fn are_unique(document: Document, steps: [Step], origin: Span, or_end: Bool) -> Bool {
  require origin.fits(document.text)

  every index, step in steps {
    if step.move is :search(search)
        and search.pick is :only
        and place_of(document, steps[..index], origin) is some(place) {
      found = matches_seen(document.text, search, place, origin.end)
      found == 1 or (found == 0 and or_end)
    }
  }
}

// Every step reaches just what it counts to, and the span runs from an edge of one place to an
// edge of the other. Only `or end` lets a range stop anywhere else, and then at the text's end.
pub spec fn clips_nothing(document: Document, range: Range) -> Bool {
  span = span_of(document, range) else return false
  start = start_of(document, range) else return false
  if not are_exact(document, range.start.steps, Span.at(0)) { return false }
  bound = range.end else return span == start
  if span.start != (if range.start.is_included { start.start } else { start.end }) { return false }
  end = place_of(document, bound.steps, start)
    else return bound.or_end and span.end == document.text.size

  are_exact(document, bound.steps, start)
    and span.end == if bound.is_included { end.end } else { end.start }
}

pub spec fn are_exact(document: Document, steps: [Step], origin: Span) -> Bool {
  require origin.fits(document.text)

  every index, step in steps {
    place_of(document, steps[..index], origin) is some(place)
      and place_of(document, steps[..index + 1], origin) is some(reached)
      and is_exact(document, step.move, place, origin.end, reached)
  }
}

pub spec fn is_exact(
  document: Document,
  move: Move,
  place: Span,
  floor: Size,
  reached: Span,
) -> Bool {
  require place.fits(document.text), document.text.is_boundary(floor)

  text = document.text
  match move {
    :line(_) | :lines_after(_) | :lines_before(_) => begins_line(text, reached.start)
      and is_line(text, reached.start, reached.end)
      and moves.line_asked_for(document, move, place) == breaks_before(text, reached.start) + 1
    :column(number) => document.line(document.line_number_at(place.start)) is some(line)
      and line.start <= reached.start < reached.end <= line.end
      and chars_in(text, line.start, reached.start) == number - 1
    :chars_after(count) =>
      chars_in(text, place.end, reached.start) == count - 1 and place.end <= reached.start
    :chars_before(count) => chars_in(text, reached.start, place.start) == count
    :search(search) => if search.pick is :nth(number) {
      matches_seen(text, search, place, floor) >= number
    }
    :start | :end | :last_line | :block | :body => true
  }
}

pub spec fn matches_seen(text: Str, search: Search, place: Span, floor: Size) -> Int {
  require place.fits(text), text.is_boundary(floor)

  patterns.total(text, search.pattern, meaning.searched(text, search.direction, place, floor))
}

pub proof fn hold_when_resolved(document: Document, parts: [Part]) {
  require meaning.resolves(document, parts)

  claim every part in parts {
    seeks_end_after_start(document, part.range)
      and only_matches_once(document, part.range)
      and clips_nothing(document, part.range)
  }

  prove every index, part in parts {
    seeks_end_after_start(document, part.range)
      and only_matches_once(document, part.range)
      and clips_nothing(document, part.range)
  } by {
    meaning.each_part_has_to_resolve(document, parts, index + 1)
    hold_of_range(document, part.range)
  }
}
