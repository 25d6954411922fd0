// Proposes a selector for a span. It prefers unique searches, since an edit that makes one
// ambiguous causes a miss, where it would silently move a numbered one.

part proofs/proposer

import ./blocks
import ./document { Document }
import ./limits { Limits }
import ./literals
import ./marks { Mark }
import ./meaning
import ./parser
import ./patterns
import ./resolver
import ./spans { Span }
import ./spelling { Outline, Route }
import ./syntax { Count, Pick }

// How many lines above a repeated mark to look for a unique one to count from. Any further, and
// there would be about as much to disturb the count as from the top.
const landmark_reach = 40

table Bracket | opening: Str | closing: Str {
  curly       | "\{"         | "}"
  round       | "("          | ")"
  square      | "["          | "]"
}

// What a comment begins with, in most languages.
const comment_starts = ascii_set("/#-;%")

// A mark at one end of a span: just inside it if it's included, and otherwise just outside.
data Edge { mark: Mark, is_included: Bool }

// A way to find an edge's mark: which of its matches to pick, after a unique landmark if it has
// one.
data Address { landmark: Mark? = none, pick: Pick, edge: Edge }

fn Address.notation(self) -> Text {
  claim result.bytes == spelling.of_route(@route())

  target = @edge.mark.notation()
  search = match @pick {
    :only => "only {target}"
    :nth(1) => target
    :nth(number) => "{ordinal(number)} {target}"
  }

  if @landmark is some(landmark) { "only {landmark.notation()} then {search}" } else { search }
}

// The same address, which names just its match and not that line.
fn Address.as_text(self) -> Address {
  mark = Mark { ..@edge.mark, names_lines: false, place: @edge.mark.found }
  Address { ..self, edge: Edge { ..@edge, mark } }
}

// A span's last line, which begins with a block's closing bracket. The bracket's address is from
// the end of the block, and `left_out` is as much of the line's ending as the span doesn't have.
data Closing { bracket: Address, left_out: Str }

// The end of a range, after any steps that lead to the end of the block. The bracket is searched
// for, since blank lines and comments above it aren't in the block.
fn Closing.notation(self, steps: Str) -> Text {
  if @left_out.is_empty() { return "to {steps}{@bracket.notation()}" }

  // A search for the rest of the line would run on to another if this one were changed.
  "until {steps}{@bracket.as_text().notation()} then text {literals.write(@left_out)}"
}

pub fn propose(document: Document, span: Span) -> Text {
  require span.fits(document.text)

  claim never panics
  claim resolves_to(document, result, span)

  notations = candidates(document, span)
  for index, notation in notations {
    invariant index < notations.size

    if resolves_to(document, notation, span) { return notation }
  }

  panic("the last candidate counts matches, so it always resolves to its span")
}

pub fn resolves_to(document: Document, notation: Str, span: Span) -> Bool {
  claim if is_sure(document, notation, span) { result }

  proof outlines_resolve(document, span)
  resolved = resolver.resolve(document, parser.parse(notation)) catch _ { return false }
  resolved == [span]
}

// Selectors that may name the span, the best first. The last one does.
fn candidates(document: Document, span: Span) -> List<Text> {
  require span.fits(document.text)

  claim result.last() is some(notation) and is_sure(document, notation, span)

  proof edges_are_sure(document)
  if span.end == 0 { return ["start"] }
  if span.start == document.text.size { return ["end"] }

  start = start_of(document, span)
  place = start.notation()
  proof place_is_sure(document, start)
  if start.edge.is_included and start.edge.mark.place == span { return [place] }

  // A block, a body or a paragraph is named as one, so that it's still whole after it's edited.
  opening = if start.edge.is_included { place } else { "after {place}" }
  top = if dragged_heading(document, span) is some(line) { start_of(document, line) } else { start }
  var found: List<Text> = [as_block(document, without_parameters(document, top), span)]
  if top.pick is not :only and as_scoped_block(document, span) is some(scoped) {
    found.insert(0, scoped)
  }

  // A start that's left out is the line above, which may be only the end of a heading.
  if heading_above(document, span) is some(heading) {
    body = as_body(document, without_parameters(document, heading), span)
    if start.edge.is_included { found.push(body) } else { found.insert(0, body) }
  }

  // Lines that are only the end of a paragraph would take in whatever is added below them.
  if begins_paragraph(document, span.start) or not is_lines_ending_in_words(document, span) {
    if not span.is_empty() { found.push("{opening} until blank line") }
    if follows_break(document, span.start) and span.end == document.text.size {
      found.push("{opening} until blank line or end")
    }
  }

  end = end_of(document, span, start.edge.mark.place.end)
  proof range_is_sure(document, start, end, span)
  found.push("{opening} {if end.edge.is_included { "to" } else { "until" }} {end.notation()}")
  found
}

// The span as a block whose heading is at an address.
fn as_block(document: Document, heading: Address, span: Span) -> Text {
  require span.fits(document.text)
  require heading.edge.mark.place.fits(document.text), not heading.edge.mark.place.is_empty()

  // A line would take in the indentation that the span leaves out.
  is_inside_line = heading.edge.is_included and heading.edge.mark.place.start < span.start
  place = if is_inside_line { heading.as_text().notation() } else { heading.notation() }
  closing = closing_of(document, heading.edge.mark.place, span) else return "{place} block"
  opening = if heading.edge.is_included { place } else { "after {place}" }
  "{opening} {closing.notation("block then ")}"
}

// The span as the body under a heading that's left out.
fn as_body(document: Document, heading: Address, span: Span) -> Text {
  require span.fits(document.text), not heading.edge.mark.place.is_empty()
  proved require heading.edge.mark.is_in(document.text, heading.edge.mark.place)

  mark = heading.edge.mark
  body = "{heading.notation()} body"
  closing = closing_of(document, mark.place, span) else return body

  // To begin after the heading's first line would take in the rest, if it's wrapped now or later.
  if mark.place.end < span.start or mark.stops_at_parameters(document.text) {
    return "{body} {closing.notation("")}"
  }

  as_block(document, heading, span)
}

// A heading's address without its parameters, if that's unique in the whole text.
fn without_parameters(document: Document, heading: Address) -> Address {
  spec line = heading.edge.mark.place
  proved require heading.edge.mark.is_in(document.text, line)

  claim result.edge.mark.place == line and result.edge.mark.is_in(document.text, line)

  mark = cut_if_unique(document, heading.edge.mark, Span { start: 0, end: document.text.size })
  if mark == heading.edge.mark { return heading }
  Address { pick: :only, edge: Edge { ..heading.edge, mark } }
}

// The span as a block whose heading is repeated, inside the nearest block whose heading isn't. If
// its matches were counted instead, the next would be quoted once this block is removed.
fn as_scoped_block(document: Document, span: Span) -> Text? {
  require span.fits(document.text)

  number = document.line_number_at(span.start)
  line = try document.line(number)
  whole_text = Span { start: 0, end: document.text.size }
  if not is_block(document, line, span) or unique_mark(document, line, whole_text) is not none {
    return none
  }

  for above in blocks.headings_above(document, number) {
    outer = unique_mark(document, above, whole_text) else continue
    block = blocks.whole(document, above) catch _ { continue }
    if not block.holds(span) { continue }

    // The body won't do as the scope of a block that's among a heading's wrapped parameters.
    body = blocks.body(document, above) catch _ { continue }
    least = if body.holds(span) { body } else { block }

    // If it's repeated here, a block that's further out has all of these matches too.
    inner = try (unique_mark(document, line, block) else unique_mark(document, line, least))

    // A cut mustn't match wrapped parameters, which are the body if nothing is left under the `)`.
    rest = if body.holds(span) { Span { start: above.end, end: block.end } } else { block }
    mark = cut_if_unique(document, inner, rest)
    heading = Address { pick: :only, edge: Edge { mark, is_included: true } }

    // The body leaves out a heading such as `dry_run:`, which `run:` would match too. If its
    // parameters are free to change, then `fn f(b)` may come to match `pub fn f(a)`.
    scope = cut_if_unique(document, outer, whole_text)
    is_cut = scope.stops_at_parameters(document.text)
    rival = if is_cut { mark.without_parameters(document.text) else mark } else { mark }
    top = Span { start: block.start, end: least.start }
    is_matched = patterns.first_from(document.text, rival.pattern, top, top.start) is not none
    step = if is_matched { "body" } else { "block" }
    return "{as_block(document, heading, span)} in only {scope.notation()} {step}"
  }

  none
}

// Whether a span is the block under a line, with or without its closing bracket.
fn is_block(document: Document, line: Span, span: Span) -> Bool {
  require line.fits(document.text), not line.is_empty(), span.fits(document.text)

  if line.start != span.start { return dragged_heading(document, span) == line }
  block = blocks.whole(document, line) catch _ { return false }
  block == span or closing_of(document, line, span) is not none
}

// The heading's line, if a span is a block with its closing bracket, but for the heading's
// indentation and the last line's ending.
fn dragged_heading(document: Document, span: Span) -> Span? {
  require span.fits(document.text)

  claim if result is some(line) { line.fits(document.text) and not line.is_empty() }

  line = try document.line(document.line_number_at(span.start))
  if span.start == line.start or marks.words_start(document, line) != span.start { return none }
  if document.without_ending(span) != span or closing_of(document, line, span) is none {
    return none
  }

  line
}

// The shortest mark for a heading that has just one match in the region.
fn unique_mark(document: Document, line: Span, region: Span) -> Mark? {
  require line.fits(document.text), not line.is_empty(), region.fits(document.text)
  proved require document.line(document.line_number_at(line.start)) == line

  claim if result is some(mark) { mark.place == line and mark.is_in(document.text, line) }

  marks.of_heading(document, line).first_where(mark => is_unique(document, mark, region))
}

// A heading's mark without its parameters, which often change, unless it needs them to be unique
// in the region.
fn cut_if_unique(document: Document, mark: Mark, region: Span) -> Mark {
  require region.fits(document.text)
  proved require mark.is_in(document.text, mark.place)

  // A cut never loses the heading's line, or makes its search ambiguous.
  claim result.place == mark.place and result.is_in(document.text, mark.place)
  claim result == mark or patterns.total(document.text, result.pattern, region) == 1

  cut = mark.without_parameters(document.text) else return mark
  if is_unique(document, cut, region) { cut } else { mark }
}

// The first line of the heading above a span, if the span begins with its whole body.
fn heading_above(document: Document, span: Span) -> Address? {
  above = document.lines_ended_by(span.start)
  if above == 0 { return none }
  line = blocks.first_of_heading(document, above)
  body = blocks.body(document, line) catch _ { return none }
  if body.start != span.start or body.end > span.end { return none }
  address = start_of(document, line)
  Address { ..address, edge: Edge { mark: address.edge.mark, is_included: false } }
}

// A span's last line, if it has all of that but perhaps the ending, and it closes the block under a
// heading.
fn closing_of(document: Document, heading: Span, span: Span) -> Closing? {
  require heading.fits(document.text), not heading.is_empty(), span.fits(document.text)

  text = document.text
  last = try document.line(document.last_line_of(span))
  if last.start <= span.start or span.end < document.without_ending(last).end { return none }
  words = text[last.start..last.end].trim_start()
  bracket = try Bracket.all.first_where(bracket => words.starts_with(bracket.closing))
  block = blocks.whole(document, heading) catch _ { return none }
  if block.end > last.start { return none }

  // Any line is a block, but one with no body only has a closing bracket if it opens one.
  has_body = block != document.lines_around(heading)
  if not has_body and not leaves_open(text[block.start..block.end], bracket) { return none }
  if not text[block.end..last.start].split('\n').all(is_blank_or_comment) { return none }

  // Those comments may have the bracket in them too.
  at = last.end - words.size
  mark = marks.of_part(document, Span { start: at, end: at + 1 })
  edge = Edge { mark, is_included: true }
  below = Span { start: block.end, end: text.size }
  address = nearest(document, [edge], below) else counted(document, edge, below)
  Closing { bracket: address, left_out: text[span.end..last.end] }
}

fn leaves_open(line: Str, bracket: Bracket) -> Bool {
  line.find_last_bytes(bracket.opening) is some(at)
    and not line.bytes[at..].contains(bracket.closing)
}

fn is_blank_or_comment(line: Str) -> Bool {
  line.is_blank() or (line.get(0) is some(byte) and comment_starts.has(byte))
}

// Whether a span is whole lines, and the last of them isn't blank.
fn is_lines_ending_in_words(document: Document, span: Span) -> Bool {
  require span.fits(document.text)

  if span.is_empty() or document.lines_around(span) != span { return false }
  last = document.lines_around(Span { start: span.end - 1, end: span.end })
  patterns.blank_line_at(document.text, last.start) is none
}

fn begins_paragraph(document: Document, offset: Size) -> Bool {
  follows_break(document, offset) and patterns.blank_line_at(document.text, offset) is none
}

// Whether an offset is at the top of the text, or straight after a blank line.
fn follows_break(document: Document, offset: Size) -> Bool {
  above = document.line(document.lines_ended_by(offset)) else return offset == 0
  patterns.blank_line_at(document.text, above.start)?.end == offset
}

fn start_of(document: Document, span: Span) -> Address {
  require span.fits(document.text), span.end > 0

  claim result.edge.mark.is_in(document.text, Span { start: 0, end: span.end })
  claim result.finds_its_mark(document, 0) and result.edge.begins(span)

  inside = marks.at_start(document, span)

  // A line with words is named by them, even if they're repeated. To begin after the line above
  // would take in any that were added between the two.
  has_words = inside.any(mark => mark.names_lines and mark.pattern is :literal(_))
  before = if has_words { Span.at(span.start) } else { Span { start: 0, end: span.start } }
  outside = marks.at_end(document, before)
  edges = edges_of(inside, outside)
  region = Span { start: 0, end: document.text.size }
  unique(document, edges, region) else counted(document, edges[0], region)
}

// The search for the end begins at `floor`.
fn end_of(document: Document, span: Span, floor: Size) -> Address {
  require span.fits(document.text), document.text.is_boundary(floor), floor <= span.end
  require floor < document.text.size, floor < span.end or span.is_empty()

  claim result.finds_its_mark(document, floor) and result.edge.ends(span)
  claim if is_lines_ending_in_words(document, span) { result.edge.is_included }

  inside = marks.at_end(document, Span { start: floor, end: span.end })
  region = Span { start: floor, end: document.text.size }

  // Whole lines end on their own last line, even if it's repeated. To end before the line below
  // would take in any that were added between the two, and to end on the nearest match would stop
  // at a copy that was added anywhere inside.
  if is_lines_ending_in_words(document, span) {
    last_line = edges_of(inside, [])
    return unique(document, last_line, region) else counted(document, last_line[0], region)
  }

  outside = marks.at_start(document, Span { start: span.end, end: document.text.size })
  edges = edges_of(inside, outside)
  unique(document, edges, region)
    else nearest(document, edges, region)
    else counted(document, edges[0], region)
}

fn edges_of(inside: [Mark], outside: [Mark]) -> List<Edge> {
  inside.map(mark => Edge { mark, is_included: true })
    + outside.map(mark => Edge { mark, is_included: false })
}

// The first edge whose mark is unique in the region.
fn unique(document: Document, edges: [Edge], region: Span) -> Address? {
  require region.fits(document.text)
  proved require every edge in edges { can_be_found(document, edge.mark, region) }

  claim if result is some(address) {
    edges.has(address.edge) and address.finds_its_mark(document, region.start)
  }

  edge = try edges.first_where(edge => is_unique(document, edge.mark, region))
  Address { pick: :only, edge }
}

// The first edge whose mark is the region's first match.
fn nearest(document: Document, edges: [Edge], region: Span) -> Address? {
  require region.fits(document.text)
  proved require every edge in edges { can_be_found(document, edge.mark, region) }

  claim if result is some(address) {
    edges.has(address.edge) and address.finds_its_mark(document, region.start)
  }

  edge = try edges.first_where(edge => number_of(document, edge.mark, region.start) == 1)
  Address { pick: :nth(1), edge }
}

// Counts matches from a unique line above the edge, or failing that from the region's start.
fn counted(document: Document, edge: Edge, region: Span) -> Address {
  require region.fits(document.text)
  proved require can_be_found(document, edge.mark, region)

  claim result.edge == edge and result.finds_its_mark(document, region.start)

  landmark = landmark_above(document, edge.mark, region)
  from = landmark?.place.end else region.start
  Address { landmark, pick: :nth(number_of(document, edge.mark, from)), edge }
}

fn landmark_above(document: Document, mark: Mark, region: Span) -> Mark? {
  require region.fits(document.text)
  proved require can_be_found(document, mark, region)

  claim if result is some(landmark) { picks(document, :only, landmark, region.start) }
  claim if result is some(landmark) {
    landmark.place.fits(document.text) and landmark.place.end <= mark.found.start
  }

  nearest_line = document.lines_ended_by(mark.found.start)
  for number in reverse max(1, nearest_line - landmark_reach + 1)..=nearest_line {
    line = document.line(number) else panic("the line was counted")
    if line.start < region.start { break }
    for landmark in marks.of_line(document, line) {
      if is_unique(document, landmark, region) { return landmark }
    }
  }

  none
}

// A blank line is never relied on to be unique, since the next edit may well add another.
fn is_unique(document: Document, mark: Mark, region: Span) -> Bool {
  require region.fits(document.text)

  claim if result and can_be_found(document, mark, region) {
    picks(document, :only, mark, region.start)
  }

  if mark.pattern is :blank_line { return false }
  _ = patterns.only(document.text, mark.pattern, region) catch _ { return false }
  true
}

// Which match the mark is, for a search that begins at `from`.
fn number_of(document: Document, mark: Mark, from: Size) -> Count {
  require document.text.is_boundary(from), mark.found.fits(document.text), from <= mark.found.start
  proved require mark.is_true(document)

  claim picks(document, :nth(result), mark, from)

  proof counted_match_is_picked(document, mark, from)
  patterns.count_matches(document.text, mark.pattern, Span { start: from, end: mark.found.end })
}

table ordinal_suffix(tens: Int, units: Int) -> Str {
  1 | _ => "th"
  _ | 1 => "st"
  _ | 2 => "nd"
  _ | 3 => "rd"
  _ | _ => "th"
}

fn ordinal(number: Size) -> Text {
  claim result.bytes == decimal(number) + spelling.ordinal_suffix(number)

  "{number}{ordinal_suffix(number / 10 % 10, number % 10)}"
}

expect [1, 2, 3, 4, 11, 21, 112].map(n => ordinal(n)).join(" ") == "1st 2nd 3rd 4th 11th 21st 112th"
