// Where each kind of step leads.

import ./blocks
import ./document { Document }
import ./misses { Reason }
import ./searches
import ./spans { Span }
import ./syntax { Count, Move }

// Moves on from a place. A search looks at nothing before `floor`.
pub fn make(document: Document, move: Move, place: Span, floor: Size) -> Span {
  require place.fits(document.text), document.text.is_boundary(floor)

  claim if succeeds { result.fits(document.text) }

  match move {
    :start => Span.at(0)
    :end => Span.at(document.text.size)
    :line(number) => line(document, number)
    :last_line => line(document, document.line_count())
    :column(number) => column(document, document.line_number_at(place.start), number)
    :lines_after(count) => line(document, document.lines_begun_before(place.end) + count)
    :lines_before(count) => line(document, document.line_number_at(place.start) - count)
    :chars_after(count) => char_after(document.text, place.end, count)
    :chars_before(count) => char_before(document.text, place.start, count)
    :search(search) => searches.run(document, search, place, floor)
    :block => blocks.whole(document, place)
    :body => blocks.body(document, place)
  }
}

fn line(document: Document, number: Int) -> Span {
  document.line(number) else fail Reason.no_such_line(number, document.line_count())
}

// A line's ending is one more column, whether it's LF or CR LF.
fn column(document: Document, line_number: Int, number: Count) -> Span {
  whole = line(document, line_number)
  content = document.without_ending(whole)
  char_count = document.text[content.start..content.end].char_count()
  if number <= char_count { return char_after(document.text, content.start, number) }
  if number == char_count + 1 and content.end < whole.end {
    return Span { start: content.end, end: whole.end }
  }

  fail Reason.no_such_column(line_number, number, char_count)
}

// The character that's `count` along from an offset, where the one that starts there is the first.
fn char_after(text: Str, offset: Size, count: Count) -> Span {
  require text.is_boundary(offset)

  claim if succeeds { result.fits(text) }

  var char = Span.at(offset)
  for passed in 0..count {
    if char.end == text.size { fail Reason.too_few_chars(passed) }
    var end = char.end + 1
    while not text.is_boundary(end) { end += 1 }
    char = Span { start: char.end, end }
  }

  char
}

// The character that's `count` back from an offset, where the one that ends there is the first.
fn char_before(text: Str, offset: Size, count: Count) -> Span {
  require text.is_boundary(offset)

  claim if succeeds { result.fits(text) }

  var char = Span.at(offset)
  for passed in 0..count {
    if char.start == 0 { fail Reason.too_few_chars(passed) }
    var start = char.start - 1
    while not text.is_boundary(start) { start -= 1 }
    char = Span { start, end: char.start }
  }

  char
}
