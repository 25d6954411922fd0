// Why the rules follow from what a selector means.

part of rules

proof fn hold_of_part(document: Document, part: Part) {
  require meaning.spans_of(document, part) is not none

  claim are_kept_by_part(document, part)

  hold_of_scopes(document, part.scopes)
  if scope_of(document, part.scopes) is some(scope) {
    if meaning.repeated_search(part.range) is some(search) {
      total = patterns.total(document.text, search.pattern, scope)
      prove every number in 1..=total {
        are_kept(document, meaning.numbered(part.range, number), scope)
      } by {
        meaning.each_number_has_to_resolve(document, part.range, scope, total, number)
        hold_of_range(document, meaning.numbered(part.range, number), scope)
      }
    } else {
      // Without `every`, there's just the one range.
      hold_of_range(document, part.range, scope)
    }
  }
}

proof fn hold_of_scopes(document: Document, scopes: [Range]) {
  require scope_of(document, scopes) is not none
  decreases scopes.size

  claim are_kept_by_scopes(document, scopes)

  if scopes.size > 0 and scope_of(document, scopes[1..]) is some(outer) {
    hold_of_scopes(document, scopes[1..])
    hold_of_range(document, scopes[0], outer)
  }
}

proof fn hold_of_range(document: Document, range: Range, scope: Span) {
  require scope.fits(document.text), span_of(document, range, scope) is not none

  claim are_kept(document, range, scope)

  hold_of_steps(document, range.start.steps, Span.at(scope.start), Limits.of(scope), false)
  if start_of(document, range, scope) is some(start) and range.end is some(bound) {
    limits = Limits.after(start, scope)
    hold_of_steps(document, bound.steps, start, limits, bound.or_end)
    prove every index, step in bound.steps {
      if step.move is :search(search)
          and place_of(document, bound.steps[..index + 1], start, limits) is some(reached) {
        any at in max(start.end, reached.start)..reached.end {
          patterns.matches_at(
            document.text,
            search.pattern,
            Span { start: 0, end: reached.end },
            at,
          )
        }
      }
    } by {
      if place_of(document, bound.steps[..index], start, limits) is some(place)
          and step.move is :search(wanted) {
        holds_its_match(document, wanted, place, limits)
      }
    }
  }
}

proof fn holds_its_match(document: Document, search: Search, place: Span, limits: Limits) {
  require limits.allow(document.text, place)

  claim if meaning.found(document, search, place, limits) is some(reached) {
    any at in max(limits.floor, reached.start)..reached.end {
      patterns.matches_at(document.text, search.pattern, Span { start: 0, end: reached.end }, at)
    }
  }
}

proof fn hold_of_steps(
  document: Document,
  steps: [Step],
  origin: Span,
  limits: Limits,
  or_end: Bool,
) {
  require limits.allow(document.text, origin)
  require place_of(document, steps, origin, limits) is not none
    or (or_end and meaning.is_out_of_matches(document, steps, origin, limits))

  claim are_unique(document, steps, origin, limits, or_end)
  claim if place_of(document, steps, origin, limits) is not none {
    are_exact(document, steps, origin, limits)
  }

  prove every index, step in steps {
    if place_of(document, steps[..index], origin, limits) is some(place) {
      place_of(document, steps[..index + 1], origin, limits)
          == meaning.destination(document, step.move, place, limits)
        and if place_of(document, steps[..index + 1], origin, limits) is some(reached) {
          is_exact(document, step.move, place, limits, reached)
        } else {
          or_end
            and step.move is :search(search)
            and meaning.runs_out(document.text, search, place, limits)
        }
    }
  } by {
    if place_of(document, steps[..index], origin, limits) is some(before) {
      step_is_exact(document, step.move, before, limits)
      if place_of(document, steps[..index + 1], origin, limits) is none {
        meaning.first_miss_decides(document, steps, index + 1, origin, limits)
      }
    }
  }
}

proof fn step_is_exact(document: Document, move: Move, place: Span, limits: Limits) {
  require limits.allow(document.text, place)

  claim if meaning.destination(document, move, place, limits) is some(reached) {
    is_exact(document, move, place, limits, reached)
  }

  text = document.text
  match move {
    :chars_after(count) => counts_to(text, place.end, text.size, count - 1)
    :chars_before(count) => counts_to(text, 0, place.start, chars_in(text, 0, place.start) - count)
    :column(number) => column_is_exact(document, document.line_number_at(place.start), number)
    else => {}
  }
}

proof fn column_is_exact(document: Document, line_number: Int, number: Int) {
  claim if meaning.column(document, line_number, number) is some(reached) {
    meaning.numbered_line(document, line_number) is some(line)
      and line.start <= reached.start < reached.end <= line.end
      and chars_in(document.text, line.start, reached.start) == number - 1
  }

  if meaning.numbered_line(document, line_number) is some(line) {
    counts_to(document.text, line.start, document.without_ending(line).end, number - 1)
  }
}

proof fn counts_to(text: Str, low: Int, high: Int, index: Int) {
  decreases high - low

  claim if meaning.char_starts(text, low, high).get(index) is some(at) {
    chars_in(text, low, at) == index
  }

  if low < high { counts_to(text, low, high - 1, index) }
}

pub proof fn selection_is_inside_scope(document: Document, parts: [Part], spans: [Span]) {
  require parts.size == 1,
    meaning.resolves(document, parts),
    meaning.is_selection(document, parts, spans)

  claim is_inside_scope(document, parts[0], spans)

  if scope_of(document, parts[0].scopes) is some(scope)
      and meaning.spans_of(document, parts[0]) is some(named) {
    prove every span in named { scope.holds(span) }
    prove every at: Int {
      if covers(spans, at) { covers(named, at) }
    }

    prove every span in spans {
      if span.is_empty() {
        has_empty(spans, span.start)
      } else {
        covers(spans, span.start) and covers(spans, span.end - 1)
      }
    }
  }
}

pub proof fn selection_skips_no_match(document: Document, parts: [Part], spans: [Span]) {
  require parts.size > 0,
    meaning.resolves(document, parts),
    meaning.is_selection(document, parts, spans)

  spec part = parts[parts.size - 1]
  claim skips_no_match(document, part, spans)

  if scope_of(document, part.scopes) is some(scope)
      and meaning.spans_of(document, part) is some(named)
      and meaning.repeated_search(part.range) is some(search)
      and part.range.start.steps.size == 1
      and part.range.end is none {
    prove every at in scope.start..scope.end {
      if patterns.matches_at(document.text, search.pattern, scope, at) { covers(named, at) }
    } by {
      match_is_covered(document, part.range, search, scope, named, at)
    }
  }
}

proof fn match_is_covered(
  document: Document,
  range: Range,
  search: Search,
  scope: Span,
  named: [Span],
  at: Int,
) {
  spec text = document.text

  require scope.fits(text), meaning.repeated_search(range) == search
  require range.start.steps.size == 1, range.end is none
  require patterns.matches_at(text, search.pattern, scope, at)

  spec total = patterns.total(text, search.pattern, scope)

  require meaning.numbered_spans(document, range, scope, total) == named

  claim covers(named, at)

  number = patterns.count(text, search.pattern, scope, scope.start, at) + 1
  meaning.position_of(
    scope.start,
    at,
    scope.end,
    each => patterns.matches_at(text, search.pattern, scope, each),
  )
  found = meaning.chosen(text, Search { ..search, pick: :nth(number), direction: :next }, scope)
  if found is some(span) {
    meaning.numbered_starts_at_match(document, range, search, scope, span, number)
    meaning.each_number_has_to_resolve(document, range, scope, total, number)
  }
}
