// Where each kind of step leads.

import ./blocks
import ./document { Document, begins_line, is_line }
import ./meaning
import ./misses { Reason }
import ./searches
import ./spans { Span }
import ./syntax { Count, Move }

// Moves on from a place. A search looks at nothing before `floor`.
pub fn make(document: Document, move: Move, place: Span, floor: Size) -> Span {
  require place.fits(document.text), document.text.is_boundary(floor)

  claim if succeeds { result.fits(document.text) }
  claim meaning.destination(document, move, place, floor)
    == if succeeds { some(result) } else { none }
  claim (fails Reason.not_found(_) or fails Reason.too_few_matches(_))
    == (move is :search(search) and meaning.runs_out(document.text, search, place, floor))

  // A step that counts lines gets the very line that it counted to, or else misses.
  claim if line_asked_for(document, move, place) is some(number) {
    succeeds == (1 <= number <= document.line_count())
      and if succeeds { document.line(number) == result }
  }

  // Only an empty text has no last line, and nothing comes after it.
  claim if move is :last_line {
    fails == document.text.is_empty()
      and if succeeds {
        begins_line(document.text, result.start)
          and is_line(document.text, result.start, result.end)
          and result.end == document.text.size
      }
  }

  claim if succeeds and move is :column(_) {
    document.line(document.line_number_at(place.start)) is some(line)
      and line.start <= result.start < result.end <= line.end
  }

  // A column is the very character that it counts to, and misses if its line is too short.
  claim if move is :column(number) {
    meaning.column(document, document.line_number_at(place.start), number)
      == if succeeds { some(result) } else { none }
  }

  claim if move is :chars_after(count) {
    succeeds == (chars_in(document.text, place.end, document.text.size) >= count)
      and if succeeds { chars_in(document.text, place.end, result.end) == count }
  }

  claim if move is :chars_before(count) {
    succeeds == (chars_in(document.text, 0, place.start) >= count)
      and if succeeds { chars_in(document.text, result.start, place.start) == count }
  }

  match move {
    :start => Span.at(0)
    :end => Span.at(document.text.size)
    :line(number) => line(document, number)
    :last_line => line(document, document.line_count())
    :column(number) => column(document, document.line_number_at(place.start), number)
    :lines_after(count) => line(document, document.lines_begun_before(place.end) + count)
    :lines_before(count) => line(document, document.line_number_at(place.start) - count)
    :chars_after(count) => char_after(document.text, place.end, count)
    :chars_before(count) => char_before(document.text, place.start, count)
    :search(search) => searches.run(document, search, place, floor)
    :block => blocks.whole(document, place)
    :body => blocks.body(document, place)
  }
}

pub spec fn line_asked_for(document: Document, move: Move, place: Span) -> Int? {
  require place.fits(document.text)

  match move {
    :line(number) => number
    :lines_after(count) => document.lines_begun_before(place.end) + count
    :lines_before(count) => document.lines_ended_by(place.start) + 1 - count
    else => none
  }
}

// Counts the characters that start in `low..high`.
pub spec fn chars_in(text: Str, low: Int, high: Int) -> Int {
  range_list(low, high).count(at => text.is_boundary(at))
}

fn line(document: Document, number: Int) -> Span {
  document.line(number) else fail Reason.no_such_line(number, document.line_count())
}

// A line's ending is one more column, whether it's LF or CR LF.
fn column(document: Document, line_number: Int, number: Count) -> Span {
  claim meaning.column(document, line_number, number) == if succeeds { some(result) } else { none }
  claim succeeds or fails Reason.no_such_line(_, _) or fails Reason.no_such_column(_, _, _)

  whole = line(document, line_number)
  content = document.without_ending(whole)
  char_count = document.text[content.start..content.end].char_count()
  proof char_count_of_slice(document.text, content.start, content.end)
  if number <= char_count {
    char = char_after(document.text[..content.end], content.start, number)
    proof is_nth_char(document.text, content.start, content.end, char, number)
    return char
  }

  if number == char_count + 1 and content.end < whole.end {
    return Span { start: content.end, end: whole.end }
  }

  fail Reason.no_such_column(line_number, number, char_count)
}

// The character that's `count` along from an offset, where the one that starts there is the first.
fn char_after(text: Str, offset: Size, count: Count) -> Span {
  require text.is_boundary(offset)

  claim succeeds == (chars_in(text, offset, text.size) >= count)
  claim succeeds or fails Reason.too_few_chars(_)
  claim if succeeds { meaning.nth_char(text, offset, text.size, count) == result } by {
    is_nth_char(text, offset, text.size, result, count)
  }

  claim if succeeds { result.fits(text) and offset <= result.start < result.end }
  claim if succeeds { chars_in(text, offset, result.end) == count }
  claim if succeeds { chars_in(text, result.start, result.end) == 1 }

  var char = Span.at(offset)
  for passed in 0..count {
    invariant chars_in(text, offset, char.end) == passed

    if char.end == text.size { fail Reason.too_few_chars(passed) }
    var end = char.end + 1
    while not text.is_boundary(end) {
      invariant char.end < end <= text.size and chars_in(text, char.end, end) == 1
      decreases text.size - end

      end += 1
    }

    char = Span { start: char.end, end }
  }

  char
}

// The character that's `count` back from an offset, where the one that ends there is the first.
fn char_before(text: Str, offset: Size, count: Count) -> Span {
  require text.is_boundary(offset)

  claim succeeds == (chars_in(text, 0, offset) >= count)
  claim succeeds or fails Reason.too_few_chars(_)
  claim if succeeds { meaning.nth_last_char(text, 0, offset, count) == result } by {
    is_nth_char(text, 0, offset, result, chars_in(text, 0, offset) + 1 - count)
  }

  claim if succeeds { result.fits(text) and result.start < result.end <= offset }
  claim if succeeds { chars_in(text, result.start, offset) == count }
  claim if succeeds { chars_in(text, result.start, result.end) == 1 }

  var char = Span.at(offset)
  for passed in 0..count {
    invariant chars_in(text, char.start, offset) == passed

    if char.start == 0 { fail Reason.too_few_chars(passed) }
    var start = char.start - 1
    while not text.is_boundary(start) {
      invariant 0 <= start < char.start and chars_in(text, start + 1, char.start) == 0
      decreases start

      start -= 1
    }

    char = Span { start, end: char.start }
  }

  char
}

proof fn char_count_of_slice(text: Str, low: Int, high: Int) {
  require 0 <= low <= high <= text.size
  decreases high

  claim text.bytes[low..high].char_count() == chars_in(text, low, high)

  if low < high { char_count_of_slice(text, low, high - 1) }
}

proof fn is_nth_char(text: Str, low: Size, high: Size, char: Span, number: Int) {
  require low <= char.start < char.end <= high <= text.size, char.fits(text)
  require chars_in(text, char.start, char.end) == 1, chars_in(text, low, char.end) == number

  claim meaning.nth_char(text, low, high, number) == char

  meaning.position_of(low, char.start, high, at => text.is_boundary(at))
  prove chars_in(text, char.start + 1, char.end) == 0

  prove every at in char.start + 1..char.end { not text.is_boundary(at) } by {
    if text.is_boundary(at) {
      meaning.position_of(char.start + 1, at, char.end, each => text.is_boundary(each))
    }
  }

  prove meaning.char_at(text, char.start) == char
}
