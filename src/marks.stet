// The things near an edge of a span that a selector could search for.

import ./document { Document }
import ./literals
import ./patterns { Literal, Pattern }
import ./spans { Span }
import ./spelling
import ./syntax { Pick, Search }

// `found` is one match of the pattern, and `place` is where a search that picks it leads.
pub data Mark { pattern: Pattern, names_lines: Bool, found: Span, place: Span }

// Whether a mark's match is in its place, and its place is in `room`.
pub spec fn Mark.is_in(self, text: Str, room: Span) -> Bool {
  @found.fits(text)
    and @place.fits(text)
    and room.start <= @place.start <= @found.start
    and @found.end <= @place.end <= room.end
}

pub spec fn Mark.fits(self, text: Str) -> Bool { @is_in(text, @place) }

// Whether `found` really is a match, and `place` is where it leads.
pub spec fn Mark.is_true(self, document: Document) -> Bool {
  patterns.is_match(document.text, @pattern, Span { start: 0, end: document.text.size }, @found)
    and @place == (if @names_lines { document.lines_around(@found) } else { @found })
    and (@names_lines or @pattern is :literal(_))
}

pub spec fn Mark.search(self, pick: Pick) -> Search {
  Search { pattern: @pattern, pick, direction: :next, names_lines: @names_lines }
}

// A short literal is less likely to be touched by an edit, and a long one likelier to be unique.
// These are the sizes in bytes that are tried.
const widths: List<Width> = [40, 200]

// A width has room for any character, and the largest has this many bytes in UTF-8.
const min_width = 4

pub type Width = Size where it >= min_width

// How many bytes of a heading's first line are looked at for the `(` of its parameters.
const parameters_reach = 200

const padding = ascii_set(" \t\r\n")
const spacing = ascii_set(" \t")

// What a function's name may end with. A `>` ends its type parameters.
const name_endings = ascii_set_where(c => c.is_letter() or c.is_digit() or c is '_' | '>')

pub fn Mark.notation(self) -> Text {
  claim result.bytes == spelling.of_target(@search(:nth(1)))

  match @pattern {
    :blank_line => "blank line"
    :literal(literal) if @names_lines => literals.write(literal)
    :literal(literal) => "text {literals.write(literal)}"
  }
}

spec fn opens_parameters(words: [u8], at: Int) -> Bool {
  1 <= at < words.size
    and words[at] == '('
    and words[at - 1] is 'a'..='z' | 'A'..='Z' | '0'..='9' | '_' | '>'
    and any before in 0..at { words[before] is ' ' | '\t' }
}

// A line's mark, cut or made longer to end just after the first `(` that follows a name. One in the
// line's first word doesn't count, since what tells `pub(crate) fn f` or `test('adds'` from others
// comes after it.
pub fn Mark.up_to_parameters(self, text: Str) -> Mark? {
  proved require @fits(text)

  // It looks at the line's first 200 bytes, or at the literal if that's longer.
  spec words = text.bytes[@found.start..max(@found.end, min(@found.start + 200, @place.end))]
  claim if @names_lines and @pattern is :literal(_) {
    if result is some(short) {
      short.pattern is :literal(kept)
        and words.starts_with(kept)
        and opens_parameters(words, kept.size - 1)
        and every at in 0..kept.size - 1 { not opens_parameters(words, at) }
    } else {
      every at in 0..words.size { not opens_parameters(words, at) }
    }
  } else {
    result is none
  }

  claim if result is some(short) {
    short.is_in(text, @place)
      and short.names_lines
      and short.place == @place
      and short.found.start == @found.start
      and patterns.is_match(text, short.pattern, Span { start: 0, end: text.size }, short.found)
  }

  if not @names_lines or @pattern is :blank_line { return none }
  end = max(@found.end, min(@found.start + parameters_reach, @place.end))
  gap = @found.start + try text.bytes[@found.start..end].find_in(spacing)
  for at in gap + 1..end {
    if text[at] == '(' and name_endings.has(text[at - 1]) {
      cut = of_text(text, Span { start: @found.start, end: at + 1 })
      return Mark { ..cut, names_lines: true, place: @place }
    }
  }

  none
}

// Whether a mark ends there already.
pub fn Mark.stops_at_parameters(self, text: Str) -> Bool {
  proved require @fits(text)

  @up_to_parameters(text) == self
}

// Marks whose places start where `room` does, and stay inside it. Only an empty room has none.
pub fn at_start(document: Document, room: Span) -> List<Mark> {
  require room.fits(document.text)

  claim never panics
  claim result.is_empty() == room.is_empty()
  claim every mark in result {
    mark.is_true(document) and mark.is_in(document.text, room) and mark.place.start == room.start
  }

  if room.is_empty() { return [] }
  line = document.lines_around(Span { start: room.start, end: room.start + 1 })
  if line.start == room.start and line.end <= room.end { return of_line(document, line) }

  content = document.without_ending(line)
  end = min(room.end, if room.start < content.end { content.end } else { line.end })
  widths.map(width => {
    size = head(document.text[room.start..end], width).size
    of_text(document.text, Span { start: room.start, end: room.start + size })
  })
}

// Marks whose places end where `room` does, and stay inside it. Only an empty room has none.
pub fn at_end(document: Document, room: Span) -> List<Mark> {
  require room.fits(document.text)

  claim never panics
  claim result.is_empty() == room.is_empty()
  claim every mark in result {
    mark.is_true(document) and mark.is_in(document.text, room) and mark.place.end == room.end
  }

  if room.is_empty() { return [] }
  line = document.lines_around(Span { start: room.end - 1, end: room.end })
  if line.end == room.end and line.start >= room.start { return of_line(document, line) }

  start = max(room.start, line.start)
  widths.map(width => {
    size = tail(document.text[start..room.end], width).size
    of_text(document.text, Span { start: room.end - size, end: room.end })
  })
}

// Marks that name a line. They leave out its indentation and its ending, which often change.
pub fn of_line(document: Document, line: Span, sizes: [Width] = widths) -> List<Mark> {
  require line.fits(document.text), not line.is_empty(), not sizes.is_empty()
  proved require document.line(document.line_number_at(line.start)) == line

  claim not result.is_empty()
  claim every mark in result {
    mark.is_true(document) and mark.is_in(document.text, line) and mark.place == line
  }

  if patterns.blank_line_at(document.text, line.start) is not none {
    return [Mark { pattern: :blank_line, names_lines: true, found: line, place: line }]
  }

  start = words_start(document, line)
  words = document.text[start..line.end]
  sizes.map(width => {
    size = head(words.trim_end_chars(padding), width).size
    mark = of_text(document.text, Span { start, end: start + size })
    Mark { ..mark, names_lines: true, place: line }
  })
}

// The same, and then one that has all of the line's words, however long they are.
pub fn of_line_in_full(document: Document, line: Span) -> List<Mark> {
  require line.fits(document.text), not line.is_empty()
  proved require document.line(document.line_number_at(line.start)) == line

  of_line(document, line, widths + [max(line.end - line.start, min_width)])
}

// A mark that names a line by some of its text.
pub fn of_part(document: Document, part: Span) -> Mark {
  require part.fits(document.text), not part.is_empty()

  claim result.is_true(document) and result.found == part

  Mark { ..of_text(document.text, part), names_lines: true, place: document.lines_around(part) }
}

// Where a line's marks begin, which is after its indentation.
pub fn words_start(document: Document, line: Span) -> Size {
  require line.fits(document.text)

  line.end - document.text[line.start..line.end].trim_start_chars(padding).size
}

fn of_text(text: Str, span: Span) -> Mark {
  require span.fits(text), not span.is_empty()

  claim result.found == span and result.place == span and not result.names_lines
  claim result.pattern is :literal(literal)
    and literal.size == span.end - span.start
    and appears_at(text, literal, span.start)

  literal: Literal = copy text[span.start..span.end]
  Mark { pattern: :literal(literal), names_lines: false, found: span, place: span }
}

// The start of a text, cut between words if that keeps at least half of the width.
fn head(text: Str, width: Width) -> Str {
  claim text.is_boundary(result.size) and result.is_empty() == text.is_empty()

  if text.size <= width { return text }
  start = text.first_bytes(width)
  (words, _) = start.cut_last(' ')
  if words.size >= width / 2 { words } else { start }
}

// The end of a text, cut in the same way, and without indentation unless that's all there is.
fn tail(text: Str, width: Width) -> Str {
  claim text.is_boundary(text.size - result.size) and result.is_empty() == text.is_empty()

  end = last_bytes(text, width)
  if text.size > width and end.cut(' ').1 is some(words) and words.size >= width / 2 {
    return words
  }

  if end.is_blank() { end } else { end.trim_start() }
}

// This is `Str.last_bytes`, whose own claims don't say that it keeps anything.
fn last_bytes(text: Str, width: Width) -> Str {
  claim text.is_boundary(text.size - result.size) and result.is_empty() == text.is_empty()

  spec last_char = text.first_bytes(text.size - 1).size
  var start = max(text.size - width, 0)
  while not text.is_boundary(start) {
    invariant 0 <= start <= last_char
    decreases text.size - start

    start += 1
  }

  text[start..]
}
