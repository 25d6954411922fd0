// Indented blocks. A block is a heading, and the lines below it that are indented further. A
// heading whose parameters are wrapped goes on through their `)`, so the body is what's under that.

import ./document { Document }
import ./meaning
import ./misses { Reason }
import ./patterns
import ./spans { Span }

const indenting = ascii_set(" \t")

// The heading begins with the lines that a place touches, and its indentation is that of the first.
type Block { whole: Span, body: Span }

// The block under a place, with its heading.
pub fn whole(document: Document, place: Span) -> Span {
  require place.fits(document.text)

  claim if succeeds { result.fits(document.text) }
  claim meaning.block(document, place) == if succeeds { some(result) } else { none }

  find(document, place).whole
}

// The block under a place, without its heading.
pub fn body(document: Document, place: Span) -> Span {
  require place.fits(document.text)

  claim if succeeds { result.fits(document.text) }
  claim if succeeds { meaning.block(document, place)?.holds(result) == true }
  claim meaning.body(document, place) == if succeeds { some(result) } else { none }

  block = find(document, place)
  if block.body.is_empty() {
    fail Reason.no_body(document.first_line_of(block.whole), document.last_line_of(block.whole))
  }

  block.body
}

// The first lines of the blocks that may be around a line, the nearest first. Each is indented less
// than all the lines from the end of its heading down to that one.
pub fn outer_first_lines(document: Document, number: Int) -> List<Span> {
  require 1 <= number <= document.line_count()

  claim every line in result { document.line(document.line_number_at(line.start)) == line }

  var lines = List<Span>(), depth = indentation(document, number)?.size else 0
  for above in reverse 1..number {
    if depth == 0 { break }
    if indentation(document, above) is some(outer) and outer.size < depth {
      lines.push(first_of_heading(document, above))
      depth = outer.size
    }
  }

  lines
}

// The first line of the heading that a line continues, or else that line itself.
pub fn first_of_heading(document: Document, number: Int) -> Span {
  require 1 <= number <= document.line_count()

  claim document.line(document.line_number_at(result.start)) == result

  var first = number
  if indentation(document, number) is some(outer) and continues_heading(document, outer, number) {
    for above in reverse 1..number {
      inner = indentation(document, above) else continue
      if is_further(inner, outer) { continue }
      if inner != outer { break }
      first = above
      if not continues_heading(document, outer, above) { break }
    }
  }

  document.line(first) else panic("the line was counted")
}

fn find(document: Document, place: Span) -> Block {
  require place.fits(document.text)

  claim never panics
  claim if succeeds {
    result.whole.fits(document.text)
      and result.body.fits(document.text)
      and result.whole.holds(result.body)
  }

  claim meaning.block(document, place) == if succeeds { some(result.whole) } else { none }
  claim if succeeds {
    meaning.heading_end(document, place) == result.body.start
      and result.body.end == result.whole.end
  }

  heading_line = document.line_number_at(place.start)
  first =
    document.line(heading_line) else fail Reason.no_such_line(heading_line, document.line_count())

  outer = indentation(document, heading_line) else fail Reason.blank_heading(heading_line)
  top = if place.is_empty() { first } else { document.lines_around(place) }

  // Blank lines only join the block when a line of it follows them.
  var end = top.end, body_start = top.end
  below = document.line_number_at(top.end)
  for number in below..document.line_count() + 1 {
    invariant meaning.first_outside(document, outer, below)
      == meaning.first_outside(document, outer, number)
    invariant top.end <= body_start <= end
    invariant every above in below..number { meaning.lines_up(document, outer, above) }
    invariant if meaning.filled_lines(document, below, number).last() is some(last) {
      meaning.numbered_line(document, last)?.end == end
    } else {
      end == top.end
    }

    invariant if meaning.continuing_lines(document, outer, below, number).last() is some(last) {
      meaning.numbered_line(document, last)?.end == body_start
    } else {
      body_start == top.end
    }

    line = document.line(number) else panic("the line was counted")
    inner = indentation(document, number) else continue
    if outer.starts_with(inner) {
      if not continues_heading(document, outer, number) { break }
      body_start = line.end
    }

    // Whether a tab is deeper than some spaces depends on the editor, so it would be a guess.
    if not inner.starts_with(outer) { fail Reason.mixed_indentation(heading_line, number) }
    end = line.end
  }

  Block { whole: Span { start: top.start, end }, body: Span { start: body_start, end } }
}

// Whether a line has a heading's own indentation, begins with `)`, and has lines indented under it.
fn continues_heading(document: Document, outer: [u8], number: Int) -> Bool {
  require 1 <= number <= document.line_count()

  claim result == meaning.continues_heading(document, outer, number)

  line = document.line(number) else panic("the line was counted")
  if indentation(document, number) != some(outer) { return false }
  if document.text.get(line.start + outer.size) != ')' { return false }
  for below in number + 1..document.line_count() + 1 {
    invariant meaning.is_indented_from(document, outer, number + 1)
      == meaning.is_indented_from(document, outer, below)

    if indentation(document, below) is some(inner) { return is_further(inner, outer) }
  }

  false
}

fn is_further(inner: [u8], outer: [u8]) -> Bool {
  inner.size > outer.size and inner.starts_with(outer)
}

// The spaces and tabs that begin a line, or none if it's blank.
fn indentation(document: Document, number: Int) -> [u8]? {
  require 1 <= number <= document.line_count()

  claim result == meaning.indentation(document, number)

  line = document.line(number) else panic("the line was counted")
  if patterns.blank_line_at(document.text, line.start) is not none { return none }
  bytes = document.text.bytes[line.start..line.end]
  bytes[..bytes.skip(0, indenting)]
}
