// Proposes a selector for a span. It tries a few, and takes the first that resolves to that span.

part proofs/proposer

import ./addressing { Address, Closing, Edge }
import ./blocks
import ./document { Document }
import ./limits { Limits }
import ./literals
import ./meaning
import ./parser
import ./patterns
import ./resolver
import ./shapes { Block }
import ./spans { Span }
import ./spelling { Outline, Route }
import ./syntax { Count, Pick }

fn place_of(address: Address) -> Text {
  claim result.bytes == spelling.of_route(address.route())

  target = address.edge.mark.notation()
  search = match address.pick {
    :only => "only {target}"
    :nth(1) => target
    :nth(number) => "{ordinal(number)} {target}"
  }

  if address.landmark is some(landmark) {
    "only {landmark.notation()} then {search}"
  } else {
    search
  }
}

// The end of a range, after any steps that lead to the end of the block. The bracket is searched
// for, since blank lines and comments above it aren't in the block.
fn through(closing: Closing, steps: Str) -> Text {
  if closing.left_out.is_empty() { return "to {steps}{place_of(closing.bracket)}" }

  // A search for the rest of the line would run on to another if this one were changed.
  "until {steps}{place_of(closing.bracket.as_text())} then text {literals.write(closing.left_out)}"
}

pub fn propose(document: Document, span: Span) -> Text {
  require span.fits(document.text)

  claim never panics
  claim resolves_to(document, result, span)

  notations = candidates(document, span)
  for index, notation in notations {
    invariant index < notations.size

    if resolves_to(document, notation, span) { return notation }
  }

  panic("the last candidate counts matches, so it always resolves to its span")
}

pub fn resolves_to(document: Document, notation: Str, span: Span) -> Bool {
  claim if is_sure(document, notation, span) { result }

  proof outlines_resolve(document, span)
  resolved = resolver.resolve(document, parser.parse(notation)) catch _ { return false }
  resolved == [span]
}

// Selectors that may name the span, the best first. The last one does.
fn candidates(document: Document, span: Span) -> List<Text> {
  require span.fits(document.text)

  claim result.last() is some(notation) and is_sure(document, notation, span)

  proof edges_are_sure(document)
  if span.end == 0 { return ["start"] }
  if span.start == document.text.size { return ["end"] }

  start = addressing.start_of(document, span)
  place = place_of(start)
  proof place_is_sure(document, start)
  if start.edge.is_included and start.edge.mark.place == span { return [place] }

  // A block, a body or a paragraph is named as one, so that it's still whole after it's edited.
  opening = if start.edge.is_included { place } else { "after {place}" }
  var found: List<Text> = match shapes.of(document, span) {
    some(:block(block)) => as_block(document, block, span, start)
    some(:body(block)) => [as_body(document, block, span)]
    some(:rest_of_block(line)) => [
      block_from(
        addressing.without_parameters(document, start),
        addressing.closing_of(document, line),
      ),
    ]
    none => []
  }

  if shapes.may_be_paragraph(document, span) { found.push("{opening} until blank line") }
  if shapes.may_be_last_paragraph(document, span) {
    found.push("{opening} until blank line or end")
  }

  end = addressing.end_of(document, span, start.edge.mark.place.end)
  proof range_is_sure(document, start, end, span)
  found.push("{opening} {if end.edge.is_included { "to" } else { "until" }} {place_of(end)}")
  found
}

// A whole block, inside a scope if it has one, and then without. `start` is the span's own.
fn as_block(document: Document, block: Block, span: Span, start: Address) -> List<Text> {
  proved require block.fits(document), span.fits(document.text)
  proved require start.edge.mark.is_in(document.text, start.edge.mark.place)

  line = block.first_line
  address = if line.start == span.start { start } else { addressing.start_of(document, line) }
  closing = block.closing.map(last => addressing.closing_of(document, last))
  unscoped = block_from(addressing.without_parameters(document, address).within(span), closing)
  if address.pick is :only { return [unscoped] }
  scoped = as_scoped_block(document, line, span, closing) else return [unscoped]
  [scoped, unscoped]
}

fn as_body(document: Document, block: Block, span: Span) -> Text {
  proved require block.fits(document)

  line = block.first_line
  heading = addressing.without_parameters(document, addressing.start_of(document, line))
  closing = addressing.closing_of(document, block.closing else return "{place_of(heading)} body")

  // To begin after the heading's first line would take in the rest, if it's wrapped now or later.
  if line.end < span.start or heading.edge.mark.stops_at_parameters(document.text) {
    return "{place_of(heading)} body {through(closing, "")}"
  }

  block_from(heading.left_out(), closing)
}

// A range from an address to the end of the block that's under it, or to its closing bracket.
fn block_from(start: Address, closing: Closing?) -> Text {
  place = place_of(start)
  opening = if start.edge.is_included { place } else { "after {place}" }
  "{opening} {through(closing else return "{place} block", "block then ")}"
}

// The span as a block whose heading is repeated, inside the nearest block whose heading isn't. If
// its matches were counted instead, the next would be quoted once this block is removed.
fn as_scoped_block(document: Document, line: Span, span: Span, closing: Closing?) -> Text? {
  require span.fits(document.text), line.fits(document.text)
  proved require document.line(document.line_number_at(line.start)) == line

  number = document.line_number_at(line.start)
  whole_text = Span { start: 0, end: document.text.size }
  if addressing.unique_mark(document, line, whole_text) is not none { return none }

  for above in blocks.headings_above(document, number) {
    outer = addressing.unique_mark(document, above, whole_text) else continue
    block = blocks.whole(document, above) catch _ { continue }
    if not block.holds(span) { continue }

    // The body won't do as the scope of a block that's among a heading's wrapped parameters.
    body = blocks.body(document, above) catch _ { continue }
    least = if body.holds(span) { body } else { block }

    // If it's repeated here, a block that's further out has all of these matches too.
    inner = try (addressing.unique_mark(document, line, block)
      else addressing.unique_mark(document, line, least))

    // A cut mustn't match wrapped parameters, which are the body if nothing is left under the `)`.
    rest = if body.holds(span) { Span { start: above.end, end: block.end } } else { block }
    mark = addressing.cut_if_unique(document, inner, rest)
    heading = Address { pick: :only, edge: Edge { mark, is_included: true } }

    // The body leaves out a heading such as `dry_run:`, which `run:` would match too. If its
    // parameters are free to change, then `fn f(b)` may come to match `pub fn f(a)`.
    scope = addressing.cut_if_unique(document, outer, whole_text)
    is_cut = scope.stops_at_parameters(document.text)
    rival = if is_cut { mark.without_parameters(document.text) else mark } else { mark }
    top = Span { start: block.start, end: least.start }
    is_matched = patterns.first_from(document.text, rival.pattern, top, top.start) is not none
    step = if is_matched { "body" } else { "block" }
    return "{block_from(heading.within(span), closing)} in only {scope.notation()} {step}"
  }

  none
}

table ordinal_suffix(tens: Int, units: Int) -> Str {
  1 | _ => "th"
  _ | 1 => "st"
  _ | 2 => "nd"
  _ | 3 => "rd"
  _ | _ => "th"
}

fn ordinal(number: Size) -> Text {
  claim result.bytes == decimal(number) + spelling.ordinal_suffix(number)

  "{number}{ordinal_suffix(number / 10 % 10, number % 10)}"
}

expect [1, 2, 3, 4, 11, 21, 112].map(n => ordinal(n)).join(" ") == "1st 2nd 3rd 4th 11th 21st 112th"
