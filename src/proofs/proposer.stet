// Why the proposals that aren't checked always resolve to their spans.

part of proposer

// Whether a selector is spelled as an outline that names the span.
pub spec fn is_sure(document: Document, notation: [u8], span: Span) -> Bool {
  any outline: Outline {
    outline.can_be_spelled()
      and notation == spelling.of_outline(outline)
      and names(document, outline, span)
  }
}

spec fn names(document: Document, outline: Outline, span: Span) -> Bool {
  start = reached_by(document, outline.start, Span.at(0)) else return false
  route = outline.end else return start == span
  end = reached_by(document, route, start) else return false
  span.start == (if outline.includes_start { start.start } else { start.end })
    and span.end == (if outline.includes_end { end.end } else { end.start })
    and not (span.is_empty() and (outline.includes_start or outline.includes_end))
}

spec fn reached_by(document: Document, route: Route, origin: Span) -> Span? {
  require origin.fits(document.text)

  claim if result is some(place) { place.fits(document.text) }

  limits = Limits.after(origin, whole_text(document))
  first = try meaning.destination(document, route.first, origin, limits)
  second = route.second else return first
  meaning.destination(document, second, first, limits)
}

spec fn whole_text(document: Document) -> Span { Span { start: 0, end: document.text.size } }

proof fn route_reaches_mark(document: Document, address: Address, origin: Span) {
  require origin.fits(document.text), address.finds_its_mark(document, origin.end)

  claim address.route().can_be_spelled()
  claim reached_by(document, address.route(), origin) == address.edge.mark.place
}

proof fn edges_are_sure(document: Document) {
  claim is_sure(document, "start", Span.at(0))
    and is_sure(document, "end", Span.at(document.text.size))

  outline_is_sure(document, alone(Route { first: :start, second: none }), Span.at(0))
  outline_is_sure(document, alone(Route { first: :end, second: none }), Span.at(document.text.size))
}

proof fn place_is_sure(document: Document, start: Address) {
  require start.finds_its_mark(document, 0)

  claim is_sure(document, spelling.of_route(start.route()), start.edge.mark.place)

  outline_is_sure(document, alone(start.route()), start.edge.mark.place)
}

proof fn block_is_sure(document: Document, first_line: Address, span: Span) {
  spec line = first_line.edge.mark.place

  require first_line.finds_unique_line(document, line), meaning.block(document, line) == span

  claim is_sure(document, spelling.of_route(first_line.route()) + " block", span)

  route_reaches_mark(document, first_line, Span.at(0))
  outline_is_sure(document, alone(Route { ..first_line.route(), second: :block }), span)
}

proof fn range_is_sure(document: Document, start: Address, end: Address, span: Span) {
  require start.finds_its_mark(document, 0), end.finds_its_mark(document, start.edge.mark.place.end)
  require start.edge.begins(span),
    end.edge.ends(span),
    not (span.is_empty() and end.edge.is_included)

  spec outline = Outline {
    start: start.route(),
    includes_start: start.edge.is_included,
    end: end.route(),
    includes_end: end.edge.is_included,
  }

  claim is_sure(document, spelling.of_outline(outline), span)

  // The start is found from the top of the text, and the end from the start.
  route_reaches_mark(document, start, Span.at(0))
  route_reaches_mark(document, end, start.edge.mark.place)
}

spec fn alone(start: Route) -> Outline {
  Outline { start, includes_start: true, end: none, includes_end: true }
}

proof fn outline_is_sure(document: Document, outline: Outline, span: Span) {
  require outline.can_be_spelled(), names(document, outline, span)

  claim is_sure(document, spelling.of_outline(outline), span)
}

// A selector that's parsed from an outline means what the outline names.
proof fn outlines_resolve(document: Document, span: Span) {
  claim every outline: Outline, parts: List<syntax.Part> {
    if names(document, outline, span) and parser.is_just(outline, parts) {
      meaning.resolves(document, parts) and meaning.spans_of(document, parts[0]) == some([span])
    }
  } by {
    if names(document, outline, span) and parser.is_just(outline, parts) {
      outline_resolves(document, outline, parts[0].range, span)
    }
  }
}

proof fn outline_resolves(document: Document, outline: Outline, range: syntax.Range, span: Span) {
  require names(document, outline, span), outline.describes(range)

  claim meaning.span_of(document, range, whole_text(document)) == span

  steps_follow_route(document, outline.start, range.start.steps, Span.at(0))

  // The end's steps are taken from the start.
  if outline.end is some(route)
      and range.end is some(bound)
      and reached_by(document, outline.start, Span.at(0)) is some(start) {
    steps_follow_route(document, route, bound.steps, start)
  }
}

proof fn steps_follow_route(document: Document, route: Route, steps: [syntax.Step], origin: Span) {
  require origin.fits(document.text), route.describes(steps)

  spec limits = Limits.after(origin, whole_text(document))
  claim meaning.place_of(document, steps, origin, limits) == reached_by(document, route, origin)
}
