// Recognizes what a picked span is, going by the layout of its lines.

import ./document { Document }
import ./patterns
import ./spans { Span }

// Whether a span is whole lines, and the last of them isn't blank.
pub fn is_lines_ending_in_words(document: Document, span: Span) -> Bool {
  require span.fits(document.text)

  if span.is_empty() or document.lines_around(span) != span { return false }
  last = document.lines_around(Span { start: span.end - 1, end: span.end })
  patterns.blank_line_at(document.text, last.start) is none
}

pub fn begins_paragraph(document: Document, offset: Size) -> Bool {
  follows_break(document, offset) and patterns.blank_line_at(document.text, offset) is none
}

// Whether an offset is at the top of the text, or straight after a blank line.
pub fn follows_break(document: Document, offset: Size) -> Bool {
  above = document.line(document.lines_ended_by(offset)) else return offset == 0
  patterns.blank_line_at(document.text, above.start)?.end == offset
}
