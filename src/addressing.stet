// Finds the searches that lead to the edges of a span. It prefers unique ones, since an edit that
// makes one ambiguous causes a miss, where it would silently move a numbered one.

part proofs/addressing

import ./document { Document }
import ./marks { Mark }
import ./meaning
import ./patterns
import ./shapes
import ./spans { Span }
import ./spelling { Route }
import ./syntax { Count, Pick }

// How many lines above a repeated mark to look for a unique one to count from. Any further, and
// there would be about as much to disturb the count as from the top.
const landmark_reach = 40

// A mark at one end of a span: just inside it if it's included, and otherwise just outside.
pub data Edge { mark: Mark, is_included: Bool }

// A way to find an edge's mark: which of its matches to pick, after a unique landmark if it has
// one.
pub data Address { landmark: Mark? = none, pick: Pick, edge: Edge }

// The same address, which names just its match and not that line.
pub fn Address.as_text(self) -> Address {
  mark = Mark { ..@edge.mark, names_lines: false, place: @edge.mark.found }
  Address { ..self, edge: Edge { ..@edge, mark } }
}

// The same address, as the start of a span. It names just its match if its line would take in
// indentation that the span leaves out.
pub fn Address.within(self, span: Span) -> Address {
  if @edge.mark.place.start < span.start { @as_text() } else { self }
}

// The same address, for a span that has none of its mark.
pub fn Address.left_out(self) -> Address {
  Address { ..self, edge: Edge { mark: @edge.mark, is_included: false } }
}

// A closing bracket's address, from the end of its block. `left_out` is as much of its line's
// ending as the span doesn't have.
pub data Closing { bracket: Address, left_out: Str }

pub fn start_of(document: Document, span: Span) -> Address {
  require span.fits(document.text), span.end > 0

  claim result.edge.mark.is_in(document.text, Span { start: 0, end: span.end })
  claim result.finds_its_mark(document, 0) and result.edge.begins(span)
  claim if first_line_of_words(document, span) is some(line) and result.pick is :only {
    result.finds_unique_line(document, line)
  }

  inside = marks.at_start(document, span)
  prove if first_line_of_words(document, span) is some(line) {
    every mark in inside {
      mark.place == line and mark.names_lines and mark.pattern is :literal(_)
    }
  }

  // A line with words is named by them, even if they're repeated. To begin after the line above
  // would take in any that were added between the two.
  has_words = inside.any(mark => mark.names_lines and mark.pattern is :literal(_))
  before = if has_words { Span.at(span.start) } else { Span { start: 0, end: span.start } }
  outside = marks.at_end(document, before)
  edges = edges_of(inside, outside)
  region = Span { start: 0, end: document.text.size }
  unique(document, edges, region) else counted(document, edges[0], region)
}

// The search for the end begins at `floor`.
pub fn end_of(document: Document, span: Span, floor: Size) -> Address {
  require span.fits(document.text), document.text.is_boundary(floor), floor <= span.end
  require floor < document.text.size, floor < span.end or span.is_empty()

  claim result.finds_its_mark(document, floor) and result.edge.ends(span)
  claim if shapes.is_lines_ending_in_words(document, span) { result.edge.is_included }

  inside = marks.at_end(document, Span { start: floor, end: span.end })
  region = Span { start: floor, end: document.text.size }

  // Whole lines end on their own last line, even if it's repeated. To end before the line below
  // would take in any that were added between the two, and to end on the nearest match would stop
  // at a copy that was added anywhere inside.
  if shapes.is_lines_ending_in_words(document, span) {
    last_line = edges_of(inside, [])
    return unique(document, last_line, region) else counted(document, last_line[0], region)
  }

  outside = marks.at_start(document, Span { start: span.end, end: document.text.size })
  edges = edges_of(inside, outside)
  unique(document, edges, region)
    else nearest(document, edges, region)
    else counted(document, edges[0], region)
}

// The comments between a block and its closing bracket may have that bracket in them too.
pub fn closing_of(document: Document, line: shapes.ClosingLine) -> Closing {
  proved require line.fits(document)

  edge = Edge { mark: marks.of_part(document, line.bracket), is_included: true }
  below = Span { start: line.block_end, end: document.text.size }
  bracket = nearest(document, [edge], below) else counted(document, edge, below)
  Closing { bracket, left_out: line.left_out }
}

// The address of a heading's first line, which ends at its parameters if that's unique in the whole
// text.
pub fn for_heading(document: Document, address: Address) -> Address {
  spec line = address.edge.mark.place
  proved require address.edge.mark.is_in(document.text, line)

  claim result.edge.mark.place == line and result.edge.mark.is_in(document.text, line)
  claim if address.finds_unique_line(document, line) { result.finds_unique_line(document, line) }

  mark = cut_if_unique(document, address.edge.mark, Span { start: 0, end: document.text.size })
  if mark == address.edge.mark { return address }
  Address { pick: :only, edge: Edge { ..address.edge, mark } }
}

// A line's mark up to its parameters, which often change, unless it needs them to be unique in the
// region.
pub fn cut_if_unique(document: Document, mark: Mark, region: Span) -> Mark {
  require region.fits(document.text)
  proved require mark.fits(document.text)

  // A cut never loses the mark's line, or makes its search ambiguous.
  claim result.place == mark.place and result.is_in(document.text, mark.place)
  claim result == mark or patterns.total(document.text, result.pattern, region) == 1
  claim if can_be_found(document, mark, region) and is_line(document, mark.place) {
    result == mark or picks(document, :only, result, region.start)
  }

  cut = mark.up_to_parameters(document.text) else return mark
  if is_unique(document, cut, region) { cut } else { mark }
}

fn edges_of(inside: [Mark], outside: [Mark]) -> List<Edge> {
  inside.map(mark => Edge { mark, is_included: true })
    + outside.map(mark => Edge { mark, is_included: false })
}

// The first edge whose mark is unique in the region.
fn unique(document: Document, edges: [Edge], region: Span) -> Address? {
  require region.fits(document.text)
  proved require every edge in edges { can_be_found(document, edge.mark, region) }

  claim if result is some(address) {
    edges.has(address.edge) and address.finds_its_mark(document, region.start)
  }

  edge = try edges.first_where(edge => is_unique(document, edge.mark, region))
  Address { pick: :only, edge }
}

// The first edge whose mark is the region's first match.
fn nearest(document: Document, edges: [Edge], region: Span) -> Address? {
  require region.fits(document.text)
  proved require every edge in edges { can_be_found(document, edge.mark, region) }

  claim if result is some(address) {
    edges.has(address.edge) and address.finds_its_mark(document, region.start)
  }

  edge = try edges.first_where(edge => number_of(document, edge.mark, region.start) == 1)
  Address { pick: :nth(1), edge }
}

// Counts matches from a unique line above the edge, or failing that from the region's start.
fn counted(document: Document, edge: Edge, region: Span) -> Address {
  require region.fits(document.text)
  proved require can_be_found(document, edge.mark, region)

  claim result.edge == edge and result.finds_its_mark(document, region.start)

  landmark = landmark_above(document, edge.mark, region)
  from = landmark?.place.end else region.start
  Address { landmark, pick: :nth(number_of(document, edge.mark, from)), edge }
}

fn landmark_above(document: Document, mark: Mark, region: Span) -> Mark? {
  require region.fits(document.text)
  proved require can_be_found(document, mark, region)

  claim if result is some(landmark) { picks(document, :only, landmark, region.start) }
  claim if result is some(landmark) {
    landmark.place.fits(document.text) and landmark.place.end <= mark.found.start
  }

  nearest_line = document.lines_ended_by(mark.found.start)
  for number in reverse max(1, nearest_line - landmark_reach + 1)..=nearest_line {
    line = document.line(number) else panic("the line was counted")
    if line.start < region.start { break }
    for landmark in marks.of_line(document, line) {
      if is_unique(document, landmark, region) { return landmark }
    }
  }

  none
}

// A blank line is never relied on to be unique, since the next edit may well add another.
pub fn is_unique(document: Document, mark: Mark, region: Span) -> Bool {
  require region.fits(document.text)

  claim if result and can_be_found(document, mark, region) {
    picks(document, :only, mark, region.start)
  }

  if mark.pattern is :blank_line { return false }
  _ = patterns.only(document.text, mark.pattern, region) catch _ { return false }
  true
}

// Which match the mark is, for a search that begins at `from`.
fn number_of(document: Document, mark: Mark, from: Size) -> Count {
  require document.text.is_boundary(from), mark.found.fits(document.text), from <= mark.found.start
  proved require mark.is_true(document)

  claim picks(document, :nth(result), mark, from)

  proof counted_match_is_picked(document, mark, from)
  patterns.count_matches(document.text, mark.pattern, Span { start: from, end: mark.found.end })
}
