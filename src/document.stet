// A text with an index of its lines. Lines are numbered from 1, and include their endings.

import ./spans { Span }

// Line n runs from bounds[n - 1] to bounds[n].
pub type Document { pub readonly text: Str, bounds: List<Size> }
  claim @bounds.size >= 1 and @bounds[0] == 0 and @bounds[@bounds.size - 1] == @text.size
  claim every n in 1..@bounds.size { is_line(@text, @bounds[n - 1], @bounds[n]) }
  claim every bound in @bounds { @text.is_boundary(bound) }
  claim every i in 0..@bounds.size, j in 0..i { @bounds[j] < @bounds[i] }

// A line isn't empty, and runs through its first LF or else to the end of the text.
pub spec fn is_line(text: [u8], start: Int, end: Int) -> Bool {
  0 <= start < end <= text.size
    and (end == text.size or text[end - 1] == '\n')
    and every i in start..end - 1 { text[i] != '\n' }
}

pub spec fn begins_line(text: [u8], at: Int) -> Bool {
  0 <= at < text.size and (at == 0 or text[at - 1] == '\n')
}

pub spec fn breaks_before(text: [u8], offset: Int) -> Int {
  range_list(0, offset).count(at => text.get(at) == '\n')
}

pub fn Document.new(text: Str) -> Document {
  claim result.text == text

  var bounds: List<Size> = [0], start = 0
  while start < text.size {
    start = if text[start..].find('\n') is some(at) { start + at + 1 } else { text.size }
    bounds.push(start)
  }

  Document { text, bounds }
}

pub fn Document.line_count(self) -> Size {
  claim (result == 0) == @text.is_empty()

  @bounds.size - 1
}

pub fn Document.line(self, number: Int) -> Span? {
  claim (result is not none) == (1 <= number <= @line_count())
  claim if result is some(line) { line.fits(@text) and is_line(@text, line.start, line.end) }

  // It's a whole line, with as many above it as its number says.
  claim if result is some(line) {
    begins_line(@text, line.start) and breaks_before(@text, line.start) == number - 1
  }

  // The count leaves no line out.
  claim if result is some(line) { (line.end == @text.size) == (number == @line_count()) }

  if number < 1 or number > @line_count() { return none }
  proof one_break_for_each_line(self, number - 1)
  Span { start: @bounds[number - 1], end: @bounds[number] }
}

// Counts the lines that end at or before an offset.
pub fn Document.lines_ended_by(self, offset: Size) -> Size {
  claim result <= @line_count()
  claim every number in 1..=@line_count() { (number <= result) == (@bounds[number] <= offset) }

  @bounds.partition_point(bound => bound <= offset) - 1
}

// Counts the lines that start before an offset.
pub fn Document.lines_begun_before(self, offset: Size) -> Size {
  require offset <= @text.size

  claim result <= @line_count()
  claim every number in 1..=@line_count() { (number <= result) == (@bounds[number - 1] < offset) }

  @bounds.partition_point(bound => bound < offset)
}

// The number of the line that holds the byte at an offset.
pub fn Document.line_number_at(self, offset: Size) -> Int {
  claim if offset < @text.size {
    @line(result) is some(line) and line.has(offset)
  } else {
    result == @line_count() + 1
  }

  @lines_ended_by(offset) + 1
}

// The first and last lines of a span, for a message. Unlike `line_number_at`, these put the end of
// the text on its last line, so they never name one that isn't there.
pub fn Document.first_line_of(self, span: Span) -> Int {
  claim min(1, @line_count()) <= result <= @line_count()

  min(@line_number_at(span.start), @line_count())
}

pub fn Document.last_line_of(self, span: Span) -> Int {
  require span.end <= @text.size

  claim @first_line_of(span) <= result <= @line_count()

  if span.is_empty() { @first_line_of(span) } else { @lines_begun_before(span.end) }
}

// A span of whole lines, without the LF or CR LF at its end.
pub fn Document.without_ending(self, lines: Span) -> Span {
  require lines.fits(@text)

  claim result.fits(@text) and result.start == lines.start and result.end <= lines.end

  spec ending = @text.bytes[result.end..lines.end]
  spec content = @text.bytes[lines.start..result.end]
  claim ending == "\r\n"
    or (ending == "\n" and not content.ends_with("\r"))
    or (ending.is_empty() and not content.ends_with("\n"))

  text = @text[lines.start..lines.end]
  ending_size = if text.ends_with("\r\n") { 2 } else if text.ends_with("\n") { 1 } else { 0 }
  Span { start: lines.start, end: lines.end - ending_size }
}

// The whole lines that a span touches.
pub fn Document.lines_around(self, span: Span) -> Span {
  require span.end <= @text.size, not span.is_empty()

  claim result.fits(@text) and result.start <= span.start and span.end <= result.end
  claim @line(@line_number_at(span.start))?.start == result.start
  claim @line(@line_number_at(span.end - 1))?.end == result.end

  start = @bounds[@lines_ended_by(span.start)]
  Span { start, end: @bounds[@lines_begun_before(span.end)] }
}

proof fn one_break_for_each_line(document: Document, count: Int) {
  require 0 <= count < document.line_count()
  decreases count

  claim breaks_before(document.text, document.bounds[count]) == count

  if count > 0 {
    one_break_for_each_line(document, count - 1)
    one_break_in_line(document.text, document.bounds[count - 1], document.bounds[count])
  }
}

proof fn one_break_in_line(text: [u8], start: Int, end: Int) {
  require is_line(text, start, end), end < text.size

  claim breaks_before(text, end) == breaks_before(text, start) + 1
}
