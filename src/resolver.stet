// Finds the parts of a document that a parsed selector names.

import ./document { Document }
import ./limits { Limits }
import ./meaning
import ./misses { Miss, Reason, miss }
import ./moves
import ./patterns
import ./searches { Excused }
import ./span_lists { are_apart, covers, is_join_of }
import ./spans { Span }
import ./syntax { Part, Range, Search, Step }

pub fn resolve(document: Document, parts: [Part]) -> List<Span> {
  claim if succeeds {
    are_apart(result) and every span in result { span.fits(document.text) }
  }

  claim if succeeds and parts.size > 0 { result.size > 0 }

  claim succeeds == meaning.resolves(document, parts)
  claim if succeeds { meaning.is_selection(document, parts, result) }

  claim if succeeds and parts is [part] {
    if meaning.spans_of(document, part) is some([span]) { result == [span] }
  }

  // A hint reads the whole text, however small the scope, so only a miss that's reported gets one.
  claim if succeeds { searches.hint never called }

  var selected = List<Span>()
  for index, part in parts {
    // The spans so far are what the parts so far select.
    invariant meaning.is_selection(document, parts[..index], selected)
    invariant if index == 0 { selected.is_empty() }

    proof meaning.each_part_has_to_resolve(document, parts, index + 1)
    selected = apply(document, selected, part, proof_only(parts[..index + 1]))
  }

  selected
}

// `so_far` is the selector up to and including this part, which only the claims need.
fn apply(
  document: Document,
  selected: [Span],
  part: Part,
  so_far: ProofOnly<List<Part>>,
) -> List<Span> {
  proved require are_apart(selected), every span in selected { span.fits(document.text) }
  proved require so_far.last() == part
  spec earlier = so_far[..so_far.size - 1]
  proved require meaning.resolves(document, earlier),
    meaning.is_selection(document, earlier, selected)

  claim if succeeds {
    are_apart(result) and every span in result { span.fits(document.text) }
  }

  claim succeeds == meaning.resolves(document, so_far)
  claim if succeeds { meaning.is_selection(document, so_far, result) }
  claim if succeeds { result.size > 0 }
  claim if succeeds and selected.is_empty() and meaning.spans_of(document, part) is some([span]) {
    result == [span]
  }

  claim if succeeds {
    every at: Int {
      covers(result, at) == match part.operation {
        :join => covers(selected, at) or covers(resolve_part(document, part), at)
        :subtract => covers(selected, at) and not covers(resolve_part(document, part), at)
      }
    }
  }

  found = resolve_part(document, part)

  // Its author meant to hide something, which is probably still showing.
  if part.operation is :subtract and not found.any(span => span_lists.overlap(selected, span)) {
    fail miss(part.written, :nothing_subtracted(document.first_line_of(found[0])))
  }

  prove every span in found, kept in selected {
    if kept.overlaps(span) {
      covers(found, max(kept.start, span.start))
        and meaning.selects(document, earlier, max(kept.start, span.start))
    }
  }

  combined = span_lists.combine(selected, part.operation, found)
  prove meaning.is_selection(document, so_far, combined)
  prove covers(found, found[0].start) or span_lists.has_empty(found, found[0].start)

  if combined.is_empty() { fail miss(part.written, :nothing_left) }
  prove meaning.selects(document, so_far, combined[0].start)
    or meaning.selects_empty(document, so_far, combined[0].start)
  combined
}

// The join of the spans that a part names.
fn resolve_part(document: Document, part: Part) -> List<Span> {
  claim if succeeds {
    result.size > 0 and are_apart(result) and every span in result { span.fits(document.text) }
  }

  claim if meaning.spans_of(document, part) is some(spans) {
    succeeds and is_join_of(result, spans)
  } else {
    fails
  }

  claim if meaning.spans_of(document, part) is some([span]) { succeeds and result == [span] }

  scope = resolve_scopes(document, part.scopes)
  search = part.range.repeated_search() else return [resolve_range(document, part.range, scope)]
  resolve_every(document, part.range, search, scope)
}

// Joins what a range gives from each match of the search that begins it.
fn resolve_every(document: Document, range: Range, search: Search, scope: Span) -> List<Span> {
  require scope.fits(document.text)
  proved require meaning.repeated_search(range) == search

  claim if succeeds {
    result.size > 0 and are_apart(result) and every span in result { span.fits(document.text) }
  }

  spec total = patterns.total(document.text, search.pattern, scope)
  claim if total > 0 and meaning.numbered_spans(document, range, scope, total) is some(spans) {
    succeeds and is_join_of(result, spans) and if total == 1 { result == spans }
  } else {
    fails
  }

  claim if succeeds { searches.hint never called }

  var joined = List<Span>(), low = scope.start
  spec var results: [Span] = []
  while patterns.first_from(document.text, search.pattern, scope, low) is some(found) {
    invariant results.size == patterns.count(document.text, search.pattern, scope, scope.start, low)
    invariant meaning.numbered_spans(document, range, scope, results.size) == results
    invariant are_apart(joined) and is_join_of(joined, results)
    invariant if results.size <= 1 { joined == results } else { joined.size > 0 }
    decreases scope.end - low

    proof meaning.numbered_starts_at_match(document, range, search, scope, found, results.size + 1)
    proof meaning.each_number_has_to_resolve(document, range, scope, total, results.size + 1)
    first = searches.place_of_match(document, search, found)
    span = resolve_from(document, range, first, scope) catch problem {
      fail Miss { ..problem, match_line: document.line_number_at(found.start) }
    }

    // Only a block that holds later matches puts its span out of order, so few are ever moved.
    span_lists.join(edit joined, span)
    spec results = results + [span]
    low = found.start + 1
  }

  if joined.is_empty() {
    fail miss(
      range.start.steps[0].written,
      searches.ran_out(document, search.pattern, scope, found: 0),
    )
  }

  joined
}

// Works out the rest of a range, when its first step has led to `first`.
fn resolve_from(document: Document, range: Range, first: Span, scope: Span) -> Span {
  require scope.fits(document.text), first.fits(document.text), range.start.steps.size > 0

  claim if succeeds { result.fits(document.text) }
  claim meaning.span_after(document, range, first, scope)
    == if succeeds { some(result) } else { none }

  steps = range.start.steps
  if not scope.holds(first) { fail miss(steps[0].written, moves.outside(document, scope)) }
  extend_to_end(document, range, locate(document, steps[1..], first, Limits.of(scope)), scope)
}

// Finds each scope inside the one after it, and the last in the whole text.
fn resolve_scopes(document: Document, scopes: [Range]) -> Span {
  claim if succeeds { result.fits(document.text) }
  claim meaning.scope_of(document, scopes) == if succeeds { some(result) } else { none }
  claim if succeeds { searches.hint never called }

  var scope = Span { start: 0, end: document.text.size }
  for index, range in reverse scopes {
    invariant meaning.scope_of(document, scopes[index..]) == scope

    scope = resolve_range(document, range, scope)
  }

  scope
}

fn resolve_range(document: Document, range: Range, scope: Span) -> Span {
  require scope.fits(document.text)

  claim if succeeds { result.fits(document.text) and scope.holds(result) }
  claim meaning.span_of(document, range, scope) == if succeeds { some(result) } else { none }

  start = locate(document, range.start.steps, Span.at(scope.start), Limits.of(scope))
  extend_to_end(document, range, start, scope)
}

// The span of a range whose start has been found.
fn extend_to_end(document: Document, range: Range, start: Span, scope: Span) -> Span {
  require Limits.of(scope).allow(document.text, start)

  claim if succeeds { result.fits(document.text) and scope.holds(result) }
  claim meaning.span_from(document, range, start, scope)
    == if succeeds { some(result) } else { none }

  bound = range.end else return start
  end = locate(document, bound.steps, start, Limits.after(start, scope), bound.or_end)
  between(start, range.start.is_included, end, bound.is_included) else {
    start_line = if range.start.is_included {
      document.first_line_of(start)
    } else {
      document.last_line_of(start)
    }

    fail miss(range.written, :reversed(start_line, document.first_line_of(end)))
  }
}

// The span from one place to another, or none if it would run backward.
fn between(start: Span, includes_start: Bool, end: Span, includes_end: Bool) -> Span? {
  // Neither end is moved to make the range fit, and places that are in order always make one.
  claim if result is some(span) {
    span.start == (if includes_start { start.start } else { start.end })
      and span.end == (if includes_end { end.end } else { end.start })
  }

  claim if start.end <= end.start { result is not none }

  low = if includes_start { start.start } else { start.end }
  high = if includes_end { end.end } else { end.start }

  // `5,4` comes to no bytes at all, but it asks for two lines, so it's not an empty range.
  asks_for_text = (includes_start and not start.is_empty()) or (includes_end and not end.is_empty())
  if high < low or (high == low and asks_for_text) { return none }
  Span { start: low, end: high }
}

// Takes each step in turn, beginning at `origin`. With `or_end`, a search that has too few matches
// leads to the end of the scope.
fn locate(
  document: Document,
  steps: [Step],
  origin: Span,
  limits: Limits,
  or_end: Bool = false,
) -> Span {
  require limits.allow(document.text, origin)

  claim if succeeds { limits.allow(document.text, result) }
  claim if or_end and meaning.is_out_of_matches(document, steps, origin, limits) {
    succeeds and result == Span.at(limits.scope.end)
  } else {
    meaning.place_of(document, steps, origin, limits) == if succeeds { some(result) } else { none }
  }

  claim if succeeds { searches.hint never called }
  claim before searches.pick(_, _, region) {
    region.start >= limits.floor and limits.scope.holds(region)
  }

  var place = origin
  for index, step in steps {
    invariant meaning.place_of(document, steps[..index], origin, limits) == place

    place = moves.make(document, step.move, place, limits, or_end) catch problem {
      proof meaning.first_miss_decides(document, steps, index + 1, origin, limits)
      match problem {
        Reason(reason) => fail miss(step.written, reason)
        Excused(_) => return Span.at(limits.scope.end)
      }
    }
  }

  place
}
