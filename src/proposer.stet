// Proposes a selector for a span. Each is either proved to resolve to that span, or checked.

part proofs/proposer

import ./addressing { Address }
import ./blocks
import ./document { Document }
import ./limits { Limits }
import ./meaning
import ./parser
import ./resolver
import ./scoping
import ./shapes { Block, ClosingLine, Shape }
import ./spans { Span }
import ./spelling { Outline, Route }
import ./syntax
import ./wording

pub fn propose(document: Document, span: Span) -> Text {
  require span.fits(document.text)

  claim never panics
  claim if resolves_to(document, result, span) returns is_exact { is_exact }

  // A whole block whose heading is unique is read only once. If it's large, that's half the work.
  claim if is_unique_block(document, span) { blocks.find.calls.size <= 1 }

  proof edges_are_sure(document)
  if span.end == 0 { return "start" }
  if span.start == document.text.size { return "end" }

  start = addressing.start_of(document, span)
  proof place_is_sure(document, start)
  if start.edge.is_included and start.edge.mark.place == span { return wording.place(start) }

  // A unique first line is sure to lead back to its block, so that isn't read again to check it.
  shape = shapes.of(document, span)
  if shape is some(:block(block)) and block.closing is none and start.pick is :only {
    first_line = addressing.for_heading(document, start)
    proof block_is_sure(document, first_line, span)
    return wording.block(first_line, none)
  }

  for notation in candidates(document, span, shape, start) {
    if resolves_to(document, notation, span) { return notation }
  }

  // Any span can be named by its two edges, if need be by counting matches.
  end = addressing.end_of(document, span, start.edge.mark.place.end)
  proof range_is_sure(document, start, end, span)
  wording.range(start, end)
}

// Whether a span is a whole block of several lines, and the first of them is unique.
spec fn is_unique_block(document: Document, span: Span) -> Bool {
  require span.fits(document.text)

  shapes.is_whole_block(document, span) and addressing.start_of(document, span).pick is :only
}

pub fn resolves_to(document: Document, notation: Str, span: Span) -> Bool {
  claim if is_sure(document, notation, span) { result }

  proof outlines_resolve(document, span)
  resolved = resolver.resolve(document, parser.parse(notation)) catch _ { return false }
  resolved == [span]
}

// Selectors that may name the span, the best first. They name a block, a body or a paragraph as
// one, so that it's still whole after it's edited.
fn candidates(document: Document, span: Span, shape: Shape?, start: Address) -> List<Text> {
  proved require span.fits(document.text), start.edge.mark.fits(document.text)
  proved require if shape is some(known) { known.fits(document) }

  var found: List<Text> = match shape {
    some(:block(block)) => as_block(document, block, span, start)
    some(:body(block)) => [as_body(document, block, span)]
    some(:rest_of_block(last)) => [as_rest_of_block(document, last, start)]
    none => []
  }

  if shapes.may_be_paragraph(document, span) { found.push(wording.paragraph(start)) }
  if shapes.may_be_last_paragraph(document, span) { found.push(wording.last_paragraph(start)) }
  found
}

// A whole block, inside a scope if it has one, and then without. `start` is the span's own.
fn as_block(document: Document, block: Block, span: Span, start: Address) -> List<Text> {
  proved require block.fits(document), span.fits(document.text)
  proved require start.edge.mark.fits(document.text)

  line = block.first_line
  address = if line.start == span.start { start } else { addressing.start_of(document, line) }
  closing = block.closing.map(last => addressing.closing_of(document, last))
  unscoped = wording.block(addressing.for_heading(document, address).within(span), closing)
  if address.pick is :only { return [unscoped] }
  scoped = scoping.find(document, line, span) else return [unscoped]
  [wording.in_scope(wording.block(scoped.first_line.within(span), closing), scoped.scope), unscoped]
}

fn as_body(document: Document, block: Block, span: Span) -> Text {
  proved require block.fits(document)

  line = block.first_line
  address = addressing.for_heading(document, addressing.start_of(document, line))
  last = block.closing else return wording.body(address, none)
  closing = addressing.closing_of(document, last)

  // To begin after the heading's first line would take in the rest, if it's wrapped now or later.
  if line.end < span.start or address.edge.mark.stops_at_parameters(document.text) {
    wording.body(address, closing)
  } else {
    wording.rest_of_block(address.left_out(), closing)
  }
}

fn as_rest_of_block(document: Document, last: ClosingLine, start: Address) -> Text {
  proved require last.fits(document), start.edge.mark.fits(document.text)

  closing = addressing.closing_of(document, last)
  wording.rest_of_block(addressing.for_heading(document, start), closing)
}
