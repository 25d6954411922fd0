// Where each kind of step leads.

import ./blocks
import ./document { Document, begins_line, is_line }
import ./limits { Limits }
import ./meaning
import ./misses { Reason }
import ./searches { Excused }
import ./spans { Span }
import ./syntax { Count, Move }

// Moves on from a place, to another in the scope. With `or_end`, a search that has too few matches
// fails with Excused, and not with a Reason.
pub fn make(document: Document, move: Move, place: Span, limits: Limits, or_end: Bool) -> Span {
  require limits.allow(document.text, place)

  claim if succeeds { limits.allow(document.text, result) }
  claim meaning.destination(document, move, place, limits)
    == if succeeds { some(result) } else { none }
  claim fails Excused
    == (or_end
      and move is :search(search)
      and meaning.runs_out(document.text, search, place, limits))

  // An empty scope has no lines to count. If the text is empty too, the miss says that instead.
  if move is :line(_) | :last_line and limits.scope.is_empty() and not document.text.is_empty() {
    fail outside(document, limits.scope)
  }

  reached = reach(document, move, place, limits, or_end)
  if not limits.scope.holds(reached) { fail outside(document, limits.scope) }
  reached
}

pub fn outside(document: Document, scope: Span) -> Reason {
  require scope.fits(document.text)

  :outside_scope(document.first_line_of(scope), document.last_line_of(scope))
}

// Where a move leads, which may be outside the scope.
fn reach(document: Document, move: Move, place: Span, limits: Limits, or_end: Bool) -> Span {
  require limits.allow(document.text, place)

  claim if succeeds { result.fits(document.text) }
  claim meaning.reached(document, move, place, limits) == if succeeds { some(result) } else { none }
  claim fails Excused
    == (or_end
      and move is :search(search)
      and meaning.runs_out(document.text, search, place, limits))

  // A step that counts lines gets the very line that it counted to, or else misses.
  claim if line_asked_for(document, move, place, limits.scope) is some(number) {
    succeeds == (1 <= number <= document.line_count())
      and if succeeds { document.line(number) == result }
  }

  // The last line is the one that has the scope's last byte, if there is such a byte.
  claim if move is :last_line {
    fails == (limits.scope.end == 0)
      and if succeeds {
        begins_line(document.text, result.start)
          and is_line(document.text, result.start, result.end)
          and result.has(limits.scope.end - 1)
      }
  }

  // A column is the very character that it counts to, and misses if its line is too short.
  claim if move is :column(number) {
    meaning.column(document, document.line_number_at(place.start), number)
      == if succeeds { some(result) } else { none }
  }

  claim if move is :chars_after(count) {
    succeeds == (chars_in(document.text, place.end, document.text.size) >= count)
      and if succeeds { chars_in(document.text, place.end, result.end) == count }
  }

  claim if move is :chars_before(count) {
    succeeds == (chars_in(document.text, 0, place.start) >= count)
      and if succeeds { chars_in(document.text, result.start, place.start) == count }
  }

  match move {
    :start => Span.at(limits.scope.start)
    :end => Span.at(limits.scope.end)
    :line(number) => line(document, document.lines_ended_by(limits.scope.start) + number)
    :last_line => line(document, document.lines_begun_before(limits.scope.end))
    :column(number) => column(document, document.line_number_at(place.start), number)
    :lines_after(count) => line(document, document.lines_begun_before(place.end) + count)
    :lines_before(count) => line(document, document.line_number_at(place.start) - count)
    :chars_after(count) => char_after(document.text, place.end, count)
    :chars_before(count) => char_before(document.text, place.start, count)
    :search(search) => searches.run(document, search, place, limits, or_end)
    :block => blocks.whole(document, place)
    :body => blocks.body(document, place)
  }
}

pub spec fn line_asked_for(document: Document, move: Move, place: Span, scope: Span) -> Int? {
  require place.fits(document.text)

  match move {
    :line(number) => document.lines_ended_by(scope.start) + number
    :lines_after(count) => document.lines_begun_before(place.end) + count
    :lines_before(count) => document.lines_ended_by(place.start) + 1 - count
    else => none
  }
}

// Counts the characters that start in `low..high`.
pub spec fn chars_in(text: Str, low: Int, high: Int) -> Int {
  range_list(low, high).count(at => text.is_boundary(at))
}

fn line(document: Document, number: Int) -> Span {
  document.line(number) else fail Reason.no_such_line(number, document.line_count())
}

// A line's ending is one more column, whether it's LF or CR LF.
fn column(document: Document, line_number: Int, number: Count) -> Span {
  claim meaning.column(document, line_number, number) == if succeeds { some(result) } else { none }
  claim succeeds or fails Reason.no_such_line(_, _) or fails Reason.no_such_column(_, _, _)

  whole = line(document, line_number)
  content = document.without_ending(whole)

  // The line may be far longer than the column, so it's only counted if it's too short.
  char = char_after(document.text[..content.end], content.start, number) catch _ {
    char_count = document.text[content.start..content.end].char_count()
    proof char_count_of_slice(document.text, content.start, content.end)
    if number == char_count + 1 and content.end < whole.end {
      return Span { start: content.end, end: whole.end }
    }

    fail Reason.no_such_column(line_number, number, char_count)
  }

  proof is_nth_char(document.text, content.start, content.end, char, number)
  char
}

// The character that's `count` along from an offset, where the one that starts there is the first.
fn char_after(text: Str, offset: Size, count: Count) -> Span {
  require text.is_boundary(offset)

  claim succeeds == (chars_in(text, offset, text.size) >= count)
  claim succeeds or fails Reason.too_few_chars(_)
  claim if succeeds { meaning.nth_char(text, offset, text.size, count) == result } by {
    is_nth_char(text, offset, text.size, result, count)
  }

  claim if succeeds { result.fits(text) and offset <= result.start < result.end }
  claim if succeeds { chars_in(text, offset, result.end) == count }
  claim if succeeds { chars_in(text, result.start, result.end) == 1 }

  var char = Span.at(offset)
  for passed in 0..count {
    invariant chars_in(text, offset, char.end) == passed

    if char.end == text.size { fail Reason.too_few_chars(passed) }
    var end = char.end + 1
    while not text.is_boundary(end) {
      invariant char.end < end <= text.size and chars_in(text, char.end, end) == 1
      decreases text.size - end

      end += 1
    }

    char = Span { start: char.end, end }
  }

  char
}

// The character that's `count` back from an offset, where the one that ends there is the first.
fn char_before(text: Str, offset: Size, count: Count) -> Span {
  require text.is_boundary(offset)

  claim succeeds == (chars_in(text, 0, offset) >= count)
  claim succeeds or fails Reason.too_few_chars(_)
  claim if succeeds { meaning.nth_last_char(text, 0, offset, count) == result } by {
    is_nth_char(text, 0, offset, result, chars_in(text, 0, offset) + 1 - count)
  }

  claim if succeeds { result.fits(text) and result.start < result.end <= offset }
  claim if succeeds { chars_in(text, result.start, offset) == count }
  claim if succeeds { chars_in(text, result.start, result.end) == 1 }

  var char = Span.at(offset)
  for passed in 0..count {
    invariant chars_in(text, char.start, offset) == passed

    if char.start == 0 { fail Reason.too_few_chars(passed) }
    var start = char.start - 1
    while not text.is_boundary(start) {
      invariant 0 <= start < char.start and chars_in(text, start + 1, char.start) == 0
      decreases start

      start -= 1
    }

    char = Span { start, end: char.start }
  }

  char
}

proof fn char_count_of_slice(text: Str, low: Int, high: Int) {
  require 0 <= low <= high <= text.size
  decreases high

  claim text.bytes[low..high].char_count() == chars_in(text, low, high)

  if low < high { char_count_of_slice(text, low, high - 1) }
}

proof fn is_nth_char(text: Str, low: Size, high: Size, char: Span, number: Int) {
  require low <= char.start < char.end <= high <= text.size, char.fits(text)
  require chars_in(text, char.start, char.end) == 1, chars_in(text, low, char.end) == number

  claim meaning.nth_char(text, low, high, number) == char

  meaning.position_of(low, char.start, high, at => text.is_boundary(at))
  prove chars_in(text, char.start + 1, char.end) == 0

  prove every at in char.start + 1..char.end { not text.is_boundary(at) } by {
    if text.is_boundary(at) {
      meaning.position_of(char.start + 1, at, char.end, each => text.is_boundary(each))
    }
  }

  prove meaning.char_at(text, char.start) == char
}
