// Finds a scope for a block whose heading is repeated. If its matches were counted instead, the
// next would be quoted once this block is removed.

import ./addressing { Address, Edge, cut_if_unique }
import ./blocks
import ./document { Document }
import ./marks { Mark }
import ./patterns
import ./spans { Span }

// The block or the body that's under a unique mark.
pub data Scope { mark: Mark, is_body: Bool }

// The address of a block's first line, inside a scope.
pub data Scoped { first_line: Address, scope: Scope }

// A block around the picked one, with a unique mark for its first line. `body` is none if the pick
// is among its wrapped parameters.
data Outer { mark: Mark, block: Span, body: Span? }

spec fn Outer.fits(self, text: Str) -> Bool {
  @mark.fits(text)
    and @block.fits(text)
    and @mark.place.end <= @block.end
    and if @body is some(body) { body.fits(text) and @block.holds(body) }
}

// Returns none if the picked block's first line needs no scope, or if none makes it unique.
pub fn find(document: Document, first_line: Span, picked: Span) -> Scoped? {
  require first_line.fits(document.text)
  proved require document.line(document.line_number_at(first_line.start)) == first_line

  whole_text = Span { start: 0, end: document.text.size }
  if unique_mark(document, first_line, whole_text) is not none { return none }
  outer = try nearest_outer(document, first_line, picked)

  // If it's repeated here, a block that's further out has all of these matches too.
  inner_mark = try mark_inside(document, first_line, outer)
  outer_mark = cut_if_unique(document, outer.mark, whole_text)
  is_body = needs_body(document.text, outer, outer_mark, inner_mark)
  Scoped {
    first_line: Address { pick: :only, edge: Edge { mark: inner_mark, is_included: true } },
    scope: Scope { mark: outer_mark, is_body },
  }
}

// The nearest block that has a unique first line, and holds all of the pick.
fn nearest_outer(document: Document, first_line: Span, picked: Span) -> Outer? {
  proved require document.line(document.line_number_at(first_line.start)) == first_line

  claim if result is some(outer) { outer.fits(document.text) }

  for line in blocks.outer_first_lines(document, document.line_number_at(first_line.start)) {
    mark = unique_mark(document, line, Span { start: 0, end: document.text.size }) else continue
    block = blocks.whole(document, line) catch _ { continue }
    if not block.holds(picked) { continue }
    body = blocks.body(document, line) catch _ { continue }
    return Outer { mark, block, body: if body.holds(picked) { body } else { none } }
  }

  none
}

// A mark for a line that's unique in the outer block, or failing that in its body.
fn mark_inside(document: Document, line: Span, outer: Outer) -> Mark? {
  proved require outer.fits(document.text)
  proved require document.line(document.line_number_at(line.start)) == line

  claim if result is some(mark) { mark.fits(document.text) }

  in_block = unique_mark(document, line, outer.block)
  body = outer.body else return cut_if_unique(document, try in_block, outer.block)
  mark = try (in_block else unique_mark(document, line, body))

  // A cut mustn't match wrapped parameters, which are the body if nothing is left under the `)`.
  cut_if_unique(document, mark, Span { start: outer.mark.place.end, end: outer.block.end })
}

// Whether the scope has to leave out its own heading, because the inner mark matches there too, as
// `run:` does in `dry_run:`.
fn needs_body(text: Str, outer: Outer, outer_mark: Mark, inner_mark: Mark) -> Bool {
  proved require outer.fits(text)
  proved require outer_mark.fits(text), inner_mark.fits(text)

  body = outer.body else return false
  heading = Span { start: outer.block.start, end: body.start }

  // If the heading's parameters are free to change, `fn f(b)` may come to match `pub fn f(a)`.
  sought = if outer_mark.stops_at_parameters(text) {
    inner_mark.up_to_parameters(text) else inner_mark
  } else {
    inner_mark
  }

  patterns.first_from(text, sought.pattern, heading, heading.start) is not none
}

// The shortest mark for a line that has just one match in the region.
fn unique_mark(document: Document, line: Span, region: Span) -> Mark? {
  require line.fits(document.text), not line.is_empty(), region.fits(document.text)
  proved require document.line(document.line_number_at(line.start)) == line

  claim if result is some(mark) { mark.place == line and mark.is_in(document.text, line) }

  marks.of_line_in_full(document, line)
    .first_where(mark => addressing.is_unique(document, mark, region))
}
