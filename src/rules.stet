// What must never happen when a selector resolves, for claims to use. meaning.stet says what each
// step does, so it could share a mistake with the code. These judge where the steps led.

part proofs/rules

import ./document { Document, begins_line, breaks_before, is_line }
import ./limits { Limits }
import ./meaning { place_of, scope_of, span_of, start_of }
import ./moves { chars_in }
import ./patterns
import ./span_lists { covers, has_empty }
import ./spans { Span }
import ./syntax { Move, Part, Range, Search, Step }

// Whether a part's range and each of its scopes keep the rules, in the scope around them. With
// `every`, the range has to keep them for each match.
pub spec fn are_kept_by_part(document: Document, part: Part) -> Bool {
  scope = scope_of(document, part.scopes) else return false
  if not are_kept_by_scopes(document, part.scopes) { return false }
  search = meaning.repeated_search(part.range) else return are_kept(document, part.range, scope)
  every number in 1..=patterns.total(document.text, search.pattern, scope) {
    are_kept(document, meaning.numbered(part.range, number), scope)
  }
}

pub spec fn are_kept_by_scopes(document: Document, scopes: [Range]) -> Bool {
  first = scopes.first() else return true
  outer = scope_of(document, scopes[1..]) else return false
  are_kept(document, first, outer) and are_kept_by_scopes(document, scopes[1..])
}

pub spec fn are_kept(document: Document, range: Range, scope: Span) -> Bool {
  require scope.fits(document.text)

  seeks_end_after_start(document, range, scope)
    and only_matches_once(document, range, scope)
    and clips_nothing(document, range, scope)
    and stays_in_scope(document, range, scope)
}

// Wherever a search for a range's end leads, there's a match there that's after the range's start.
pub spec fn seeks_end_after_start(document: Document, range: Range, scope: Span) -> Bool {
  require scope.fits(document.text)

  start = start_of(document, range, scope) else return false
  bound = range.end else return true
  every index, step in bound.steps {
    if step.move is :search(search)
        and place_of(document, bound.steps[..index + 1], start, Limits.after(start, scope))
          is some(reached) {
      any at in max(start.end, reached.start)..reached.end {
        patterns.matches_at(document.text, search.pattern, Span { start: 0, end: reached.end }, at)
      }
    }
  }
}

// Each `only` search has one match. With `or end`, one for the range's end may have none.
pub spec fn only_matches_once(document: Document, range: Range, scope: Span) -> Bool {
  require scope.fits(document.text)

  start = start_of(document, range, scope) else return false
  are_unique(document, range.start.steps, Span.at(scope.start), Limits.of(scope), false)
    and if range.end is some(bound) {
      are_unique(document, bound.steps, start, Limits.after(start, scope), bound.or_end)
    }
}

pub spec fn are_unique(
  document: Document,
  steps: [Step],
  origin: Span,
  limits: Limits,
  or_end: Bool,
) -> Bool {
  require limits.allow(document.text, origin)

  every index, step in steps {
    if step.move is :search(search)
        and search.pick is :only
        and place_of(document, steps[..index], origin, limits) is some(place) {
      found = matches_seen(document.text, search, place, limits)
      found == 1 or (found == 0 and or_end)
    }
  }
}

// A range gives nothing that's outside its scope.
pub spec fn stays_in_scope(document: Document, range: Range, scope: Span) -> Bool {
  require scope.fits(document.text)

  span_of(document, range, scope) is some(span)
    and scope.start <= span.start
    and span.end <= scope.end
}

// Every step reaches just what it counts to, and the span runs from an edge of one place to an
// edge of the other. Only `or end` lets a range stop anywhere else, and then at the scope's end.
pub spec fn clips_nothing(document: Document, range: Range, scope: Span) -> Bool {
  require scope.fits(document.text)

  span = span_of(document, range, scope) else return false
  start = start_of(document, range, scope) else return false
  if not are_exact(document, range.start.steps, Span.at(scope.start), Limits.of(scope)) {
    return false
  }

  bound = range.end else return span == start
  if span.start != (if range.start.is_included { start.start } else { start.end }) { return false }
  limits = Limits.after(start, scope)
  end = place_of(document, bound.steps, start, limits)
    else return bound.or_end and span.end == scope.end

  are_exact(document, bound.steps, start, limits)
    and span.end == if bound.is_included { end.end } else { end.start }
}

pub spec fn are_exact(document: Document, steps: [Step], origin: Span, limits: Limits) -> Bool {
  require limits.allow(document.text, origin)

  every index, step in steps {
    place_of(document, steps[..index], origin, limits) is some(place)
      and place_of(document, steps[..index + 1], origin, limits) is some(reached)
      and is_exact(document, step.move, place, limits, reached)
  }
}

pub spec fn is_exact(
  document: Document,
  move: Move,
  place: Span,
  limits: Limits,
  reached: Span,
) -> Bool {
  require limits.allow(document.text, place)

  text = document.text
  match move {
    :line(_) | :lines_after(_) | :lines_before(_) => begins_line(text, reached.start)
      and is_line(text, reached.start, reached.end)
      and moves.line_asked_for(document, move, place, limits.scope)
        == breaks_before(text, reached.start) + 1
    :column(number) => document.line(document.line_number_at(place.start)) is some(line)
      and line.start <= reached.start < reached.end <= line.end
      and chars_in(text, line.start, reached.start) == number - 1
    :chars_after(count) =>
      chars_in(text, place.end, reached.start) == count - 1 and place.end <= reached.start
    :chars_before(count) => chars_in(text, reached.start, place.start) == count
    :search(search) => (if search.pick is :nth(number) {
      matches_seen(text, search, place, limits) >= number
    }) and if search.names_lines { is_whole_lines(text, reached) }
    :last_line => is_whole_lines(text, reached)

    // A block is the same in a scope as in the whole text, so it's never cut to fit one.
    :block => meaning.block(document, place) == reached
    :body => meaning.body(document, place) == reached
    :start | :end => true
  }
}

pub spec fn is_whole_lines(text: Str, span: Span) -> Bool {
  begins_line(text, span.start) and (span.end == text.size or begins_line(text, span.end))
}

pub spec fn matches_seen(text: Str, search: Search, place: Span, limits: Limits) -> Int {
  require limits.allow(text, place)

  patterns.total(text, search.pattern, meaning.searched(text, search.direction, place, limits))
}

// Whether each of the spans that a part gave is wholly inside its scope.
pub spec fn is_inside_scope(document: Document, part: Part, spans: [Span]) -> Bool {
  scope = scope_of(document, part.scopes) else return false
  every span in spans { scope.start <= span.start and span.end <= scope.end }
}

// After `and every 'x'`, each match in its scope is selected, and after `except every 'x'` none is.
pub spec fn skips_no_match(document: Document, part: Part, spans: [Span]) -> Bool {
  scope = scope_of(document, part.scopes) else return false
  [Step { move: :search(search), .. }] = part.range.start.steps else return true
  if not part.range.is_every or part.range.end is not none { return true }
  every at in scope.start..scope.end {
    if patterns.matches_at(document.text, search.pattern, scope, at) {
      covers(spans, at) == (part.operation is :join)
    }
  }
}

pub proof fn hold_when_resolved(document: Document, parts: [Part]) {
  require meaning.resolves(document, parts)

  claim every part in parts { are_kept_by_part(document, part) }

  prove every index, part in parts { are_kept_by_part(document, part) } by {
    meaning.each_part_has_to_resolve(document, parts, index + 1)
    hold_of_part(document, part)
  }
}
