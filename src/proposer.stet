// Proposes a selector for a span. It tries a few, and takes the first that resolves to that span.

part proofs/proposer

import ./addressing { Address, Edge }
import ./blocks
import ./document { Document }
import ./limits { Limits }
import ./literals
import ./marks { Mark }
import ./meaning
import ./parser
import ./patterns
import ./resolver
import ./shapes
import ./spans { Span }
import ./spelling { Outline, Route }
import ./syntax { Count, Pick }

table Bracket | opening: Str | closing: Str {
  curly       | "\{"         | "}"
  round       | "("          | ")"
  square      | "["          | "]"
}

// What a comment begins with, in most languages.
const comment_starts = ascii_set("/#-;%")

fn place_of(address: Address) -> Text {
  claim result.bytes == spelling.of_route(address.route())

  target = address.edge.mark.notation()
  search = match address.pick {
    :only => "only {target}"
    :nth(1) => target
    :nth(number) => "{ordinal(number)} {target}"
  }

  if address.landmark is some(landmark) {
    "only {landmark.notation()} then {search}"
  } else {
    search
  }
}

// A span's last line, which begins with a block's closing bracket. The bracket's address is from
// the end of the block, and `left_out` is as much of the line's ending as the span doesn't have.
data Closing { bracket: Address, left_out: Str }

// The end of a range, after any steps that lead to the end of the block. The bracket is searched
// for, since blank lines and comments above it aren't in the block.
fn Closing.notation(self, steps: Str) -> Text {
  if @left_out.is_empty() { return "to {steps}{place_of(@bracket)}" }

  // A search for the rest of the line would run on to another if this one were changed.
  "until {steps}{place_of(@bracket.as_text())} then text {literals.write(@left_out)}"
}

pub fn propose(document: Document, span: Span) -> Text {
  require span.fits(document.text)

  claim never panics
  claim resolves_to(document, result, span)

  notations = candidates(document, span)
  for index, notation in notations {
    invariant index < notations.size

    if resolves_to(document, notation, span) { return notation }
  }

  panic("the last candidate counts matches, so it always resolves to its span")
}

pub fn resolves_to(document: Document, notation: Str, span: Span) -> Bool {
  claim if is_sure(document, notation, span) { result }

  proof outlines_resolve(document, span)
  resolved = resolver.resolve(document, parser.parse(notation)) catch _ { return false }
  resolved == [span]
}

// Selectors that may name the span, the best first. The last one does.
fn candidates(document: Document, span: Span) -> List<Text> {
  require span.fits(document.text)

  claim result.last() is some(notation) and is_sure(document, notation, span)

  proof edges_are_sure(document)
  if span.end == 0 { return ["start"] }
  if span.start == document.text.size { return ["end"] }

  start = addressing.start_of(document, span)
  place = place_of(start)
  proof place_is_sure(document, start)
  if start.edge.is_included and start.edge.mark.place == span { return [place] }

  // A block, a body or a paragraph is named as one, so that it's still whole after it's edited.
  opening = if start.edge.is_included { place } else { "after {place}" }
  top = if dragged_heading(document, span) is some(line) {
    addressing.start_of(document, line)
  } else {
    start
  }

  var found: List<Text> = [as_block(document, addressing.without_parameters(document, top), span)]
  if top.pick is not :only and as_scoped_block(document, span) is some(scoped) {
    found.insert(0, scoped)
  }

  // A start that's left out is the line above, which may be only the end of a heading.
  if heading_above(document, span) is some(heading) {
    body = as_body(document, addressing.without_parameters(document, heading), span)
    if start.edge.is_included { found.push(body) } else { found.insert(0, body) }
  }

  // Lines that are only the end of a paragraph would take in whatever is added below them.
  if shapes.begins_paragraph(document, span.start)
      or not shapes.is_lines_ending_in_words(document, span) {
    if not span.is_empty() { found.push("{opening} until blank line") }
    if shapes.follows_break(document, span.start) and span.end == document.text.size {
      found.push("{opening} until blank line or end")
    }
  }

  end = addressing.end_of(document, span, start.edge.mark.place.end)
  proof range_is_sure(document, start, end, span)
  found.push("{opening} {if end.edge.is_included { "to" } else { "until" }} {place_of(end)}")
  found
}

// The span as a block whose heading is at an address.
fn as_block(document: Document, heading: Address, span: Span) -> Text {
  require span.fits(document.text)
  require heading.edge.mark.place.fits(document.text), not heading.edge.mark.place.is_empty()

  // A line would take in the indentation that the span leaves out.
  is_inside_line = heading.edge.is_included and heading.edge.mark.place.start < span.start
  place = if is_inside_line { place_of(heading.as_text()) } else { place_of(heading) }
  closing = closing_of(document, heading.edge.mark.place, span) else return "{place} block"
  opening = if heading.edge.is_included { place } else { "after {place}" }
  "{opening} {closing.notation("block then ")}"
}

// The span as the body under a heading that's left out.
fn as_body(document: Document, heading: Address, span: Span) -> Text {
  require span.fits(document.text), not heading.edge.mark.place.is_empty()
  proved require heading.edge.mark.is_in(document.text, heading.edge.mark.place)

  mark = heading.edge.mark
  body = "{place_of(heading)} body"
  closing = closing_of(document, mark.place, span) else return body

  // To begin after the heading's first line would take in the rest, if it's wrapped now or later.
  if mark.place.end < span.start or mark.stops_at_parameters(document.text) {
    return "{body} {closing.notation("")}"
  }

  as_block(document, heading, span)
}

// The span as a block whose heading is repeated, inside the nearest block whose heading isn't. If
// its matches were counted instead, the next would be quoted once this block is removed.
fn as_scoped_block(document: Document, span: Span) -> Text? {
  require span.fits(document.text)

  number = document.line_number_at(span.start)
  line = try document.line(number)
  whole_text = Span { start: 0, end: document.text.size }
  if not is_block(document, line, span)
      or addressing.unique_mark(document, line, whole_text) is not none {
    return none
  }

  for above in blocks.headings_above(document, number) {
    outer = addressing.unique_mark(document, above, whole_text) else continue
    block = blocks.whole(document, above) catch _ { continue }
    if not block.holds(span) { continue }

    // The body won't do as the scope of a block that's among a heading's wrapped parameters.
    body = blocks.body(document, above) catch _ { continue }
    least = if body.holds(span) { body } else { block }

    // If it's repeated here, a block that's further out has all of these matches too.
    inner = try (addressing.unique_mark(document, line, block)
      else addressing.unique_mark(document, line, least))

    // A cut mustn't match wrapped parameters, which are the body if nothing is left under the `)`.
    rest = if body.holds(span) { Span { start: above.end, end: block.end } } else { block }
    mark = addressing.cut_if_unique(document, inner, rest)
    heading = Address { pick: :only, edge: Edge { mark, is_included: true } }

    // The body leaves out a heading such as `dry_run:`, which `run:` would match too. If its
    // parameters are free to change, then `fn f(b)` may come to match `pub fn f(a)`.
    scope = addressing.cut_if_unique(document, outer, whole_text)
    is_cut = scope.stops_at_parameters(document.text)
    rival = if is_cut { mark.without_parameters(document.text) else mark } else { mark }
    top = Span { start: block.start, end: least.start }
    is_matched = patterns.first_from(document.text, rival.pattern, top, top.start) is not none
    step = if is_matched { "body" } else { "block" }
    return "{as_block(document, heading, span)} in only {scope.notation()} {step}"
  }

  none
}

// Whether a span is the block under a line, with or without its closing bracket.
fn is_block(document: Document, line: Span, span: Span) -> Bool {
  require line.fits(document.text), not line.is_empty(), span.fits(document.text)

  if line.start != span.start { return dragged_heading(document, span) == line }
  block = blocks.whole(document, line) catch _ { return false }
  block == span or closing_of(document, line, span) is not none
}

// The heading's line, if a span is a block with its closing bracket, but for the heading's
// indentation and the last line's ending.
fn dragged_heading(document: Document, span: Span) -> Span? {
  require span.fits(document.text)

  claim if result is some(line) { line.fits(document.text) and not line.is_empty() }

  line = try document.line(document.line_number_at(span.start))
  if span.start == line.start or marks.words_start(document, line) != span.start { return none }
  if document.without_ending(span) != span or closing_of(document, line, span) is none {
    return none
  }

  line
}

// The first line of the heading above a span, if the span begins with its whole body.
fn heading_above(document: Document, span: Span) -> Address? {
  above = document.lines_ended_by(span.start)
  if above == 0 { return none }
  line = blocks.first_of_heading(document, above)
  body = blocks.body(document, line) catch _ { return none }
  if body.start != span.start or body.end > span.end { return none }
  address = addressing.start_of(document, line)
  Address { ..address, edge: Edge { mark: address.edge.mark, is_included: false } }
}

// A span's last line, if it has all of that but perhaps the ending, and it closes the block under a
// heading.
fn closing_of(document: Document, heading: Span, span: Span) -> Closing? {
  require heading.fits(document.text), not heading.is_empty(), span.fits(document.text)

  text = document.text
  last = try document.line(document.last_line_of(span))
  if last.start <= span.start or span.end < document.without_ending(last).end { return none }
  words = text[last.start..last.end].trim_start()
  bracket = try Bracket.all.first_where(bracket => words.starts_with(bracket.closing))
  block = blocks.whole(document, heading) catch _ { return none }
  if block.end > last.start { return none }

  // Any line is a block, but one with no body only has a closing bracket if it opens one.
  has_body = block != document.lines_around(heading)
  if not has_body and not leaves_open(text[block.start..block.end], bracket) { return none }
  if not text[block.end..last.start].split('\n').all(is_blank_or_comment) { return none }

  // Those comments may have the bracket in them too.
  at = last.end - words.size
  mark = marks.of_part(document, Span { start: at, end: at + 1 })
  edge = Edge { mark, is_included: true }
  below = Span { start: block.end, end: text.size }
  address =
    addressing.nearest(document, [edge], below) else addressing.counted(document, edge, below)
  Closing { bracket: address, left_out: text[span.end..last.end] }
}

fn leaves_open(line: Str, bracket: Bracket) -> Bool {
  line.find_last_bytes(bracket.opening) is some(at)
    and not line.bytes[at..].contains(bracket.closing)
}

fn is_blank_or_comment(line: Str) -> Bool {
  line.is_blank() or (line.get(0) is some(byte) and comment_starts.has(byte))
}

table ordinal_suffix(tens: Int, units: Int) -> Str {
  1 | _ => "th"
  _ | 1 => "st"
  _ | 2 => "nd"
  _ | 3 => "rd"
  _ | _ => "th"
}

fn ordinal(number: Size) -> Text {
  claim result.bytes == decimal(number) + spelling.ordinal_suffix(number)

  "{number}{ordinal_suffix(number / 10 % 10, number % 10)}"
}

expect [1, 2, 3, 4, 11, 21, 112].map(n => ordinal(n)).join(" ") == "1st 2nd 3rd 4th 11th 21st 112th"
