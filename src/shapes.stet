// Recognizes what a picked span is, going by the layout of its lines.

import ./blocks
import ./document { Document }
import ./marks
import ./meaning
import ./patterns
import ./spans { Span }

table Bracket | opening: Str | closing: Str {
  curly       | "\{"         | "}"
  round       | "("          | ")"
  square      | "["          | "]"
}

// What a comment begins with, in most languages.
const comment_starts = ascii_set("/#-;%")

// The ways that a span can be a block or the end of one. If it's more than one, it's taken for the
// first of them.
pub type Shape = block(Block) | body(Block) | rest_of_block(ClosingLine)

// The block that a span ends with, by the first line of its heading. If the span goes on to the
// block's closing bracket, `closing` is that line.
pub data Block { first_line: Span, closing: ClosingLine? }

// A span's last line, which begins with a block's closing bracket. Only blank lines and comments
// come between `block_end` and that line. `left_out` is as much of the line's ending as the span
// doesn't have.
pub data ClosingLine { block_end: Size, bracket: Span, left_out: Str }

pub spec fn Shape.fits(self, document: Document) -> Bool {
  match self {
    :block(block) | :body(block) => block.fits(document)
    :rest_of_block(closing) => closing.fits(document)
  }
}

pub spec fn Block.fits(self, document: Document) -> Bool {
  @first_line.fits(document.text)
    and document.line(document.line_number_at(@first_line.start)) == @first_line
    and if @closing is some(closing) { closing.fits(document) }
}

pub spec fn ClosingLine.fits(self, document: Document) -> Bool {
  document.text.is_boundary(@block_end)
    and @bracket.fits(document.text)
    and not @bracket.is_empty()
    and @block_end <= document.lines_around(@bracket).start
}

// Whether a span is just the block under its first line, and has more lines than that.
pub spec fn is_whole_block(document: Document, span: Span) -> Bool {
  line = document.line(document.line_number_at(span.start)) else return false
  line.end < span.end and meaning.block(document, line) == span
}

// A span's shape, if it has one. One that's within a line has none.
pub fn of(document: Document, span: Span) -> Shape? {
  require span.fits(document.text)

  claim if result is some(shape) { shape.fits(document) }
  claim if result is some(:block(block)) and block.closing is none {
    block.first_line == document.line(document.line_number_at(span.start))
      and meaning.block(document, block.first_line) == span
  }

  // A whole block is recognized as one, in one reading.
  claim if is_whole_block(document, span) {
    result is some(:block(block)) and block.closing is none and blocks.find.calls.size <= 1
  }

  number = document.line_number_at(span.start)
  line = try document.line(number)
  if span.end <= line.end { return none }
  if block_under(document, line, span) is some(block) {
    if span.start == line.start { return :block(block) }
    closing = try block.closing
    return if is_dragged(document, line, span) { :block(block) } else { :rest_of_block(closing) }
  }

  // Otherwise the heading can only be above the span.
  if span.start != line.start { return none }
  above = try document.line(number - 1)
  if body_under(document, blocks.first_of_heading(document, number - 1), span) is some(block) {
    return :body(block)
  }

  // A span that begins with a blank line may be named by the line above, and so by its block. That
  // may be large, so it's only read if the span ends with a bracket.
  if patterns.blank_line_at(document.text, line.start) is none { return none }
  if last_bracket(document, span) is none { return none }
  :rest_of_block(try block_under(document, above, span)?.closing)
}

// Whether a span leaves out just its first line's indentation and its last line's ending, as it
// does if it's picked by dragging.
fn is_dragged(document: Document, first_line: Span, span: Span) -> Bool {
  require first_line.fits(document.text), span.fits(document.text)

  marks.words_start(document, first_line) == span.start and document.without_ending(span) == span
}

// The block under a line, if a span ends with it.
fn block_under(document: Document, first_line: Span, span: Span) -> Block? {
  require first_line.fits(document.text), span.fits(document.text)

  whole = blocks.whole(document, first_line) catch _ { return none }
  block_ending_at(document, first_line, whole.end, span)
}

// The same, if the span also begins with the block's body.
fn body_under(document: Document, first_line: Span, span: Span) -> Block? {
  require first_line.fits(document.text), span.fits(document.text)

  body = blocks.body(document, first_line) catch _ { return none }
  if body.start != span.start { return none }
  block_ending_at(document, first_line, body.end, span)
}

// A block whose end is known, if a span ends there too, or else with its closing bracket's line.
fn block_ending_at(document: Document, first_line: Span, block_end: Size, span: Span) -> Block? {
  require first_line.fits(document.text), span.fits(document.text)
  require document.text.is_boundary(block_end)

  claim if result is some(block) {
    block.first_line == first_line and if block.closing is some(closing) { closing.fits(document) }
  }

  if span.end == block_end { return Block { first_line, closing: none } }

  last = try last_bracket(document, span)
  if last.line.start < block_end { return none }

  // Any line is a block, but one with no body only has a closing bracket if it opens one.
  text = document.text
  has_body = block_end != first_line.end
  if not has_body and not leaves_open(text[first_line.start..first_line.end], last.kind) {
    return none
  }

  if not text[block_end..last.line.start].split('\n').all(is_blank_or_comment) { return none }

  bracket = Span { start: last.at, end: last.at + 1 }
  closing = ClosingLine { block_end, bracket, left_out: text[span.end..last.line.end] }
  Block { first_line, closing }
}

// A closing bracket that begins a line, and its offset.
data LastBracket { kind: Bracket, line: Span, at: Size }

// The bracket that begins a span's last line, if the span has all of that but perhaps the ending.
fn last_bracket(document: Document, span: Span) -> LastBracket? {
  require span.fits(document.text)

  line = try document.line(document.last_line_of(span))
  if line.start <= span.start or span.end < document.without_ending(line).end { return none }
  words = document.text[line.start..line.end].trim_start()
  kind = try Bracket.all.first_where(bracket => words.starts_with(bracket.closing))
  LastBracket { kind, line, at: line.end - words.size }
}

fn leaves_open(line: Str, bracket: Bracket) -> Bool {
  line.find_last_bytes(bracket.opening) is some(at)
    and not line.bytes[at..].contains(bracket.closing)
}

fn is_blank_or_comment(line: Str) -> Bool {
  line.is_blank() or (line.get(0) is some(byte) and comment_starts.has(byte))
}

// Whether a span may be named as running to the next blank line. Whole lines that are only the end
// of a paragraph may not, since they'd take in whatever is added below them.
pub fn may_be_paragraph(document: Document, span: Span) -> Bool {
  require span.fits(document.text)

  not span.is_empty()
    and (begins_paragraph(document, span.start) or not is_lines_ending_in_words(document, span))
}

// The same, for one that runs to the end of the text until a blank line is added.
pub fn may_be_last_paragraph(document: Document, span: Span) -> Bool {
  require span.fits(document.text)

  span.end == document.text.size
    and follows_break(document, span.start)
    and may_be_paragraph(document, span)
}

// Whether a span is whole lines, and the last of them isn't blank.
pub fn is_lines_ending_in_words(document: Document, span: Span) -> Bool {
  require span.fits(document.text)

  if span.is_empty() or document.lines_around(span) != span { return false }
  last = document.lines_around(Span { start: span.end - 1, end: span.end })
  patterns.blank_line_at(document.text, last.start) is none
}

fn begins_paragraph(document: Document, offset: Size) -> Bool {
  follows_break(document, offset) and patterns.blank_line_at(document.text, offset) is none
}

// Whether an offset is at the top of the text, or straight after a blank line.
fn follows_break(document: Document, offset: Size) -> Bool {
  above = document.line(document.lines_ended_by(offset)) else return offset == 0
  patterns.blank_line_at(document.text, above.start)?.end == offset
}
