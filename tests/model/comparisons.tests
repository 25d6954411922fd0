// Runs the package on a selector, and compares what it gives with the model.

import addresses { Miss, Reason, Span }
import ./model { Outcome, body, chars, column, indentation, is_blank, line_at, lines, modeled }
import ./selectors { End, Next, Place, Range, Start, write_scoped }

// Whether what a miss says of the text is so, as its reader would check it.
fn is_true_of(text: Str, reason: Reason) -> Bool {
  all = lines(text)
  match reason {
    :no_such_line(line, line_count) => line_count == all.size and all.get(line - 1) is none
    :no_such_column(line, number, char_count) => all.get(line - 1) is some(span)
      and column(text, span, number) is none
      and text.lines()[line - 1].char_count() == char_count
    :too_few_chars(available) => 0 <= available <= chars(text).size
    :not_found(:nowhere) => true
    :not_found(:other_case(line) | :outside(line)) => 1 <= line <= all.size
    :too_few_matches(found) => 1 <= found <= text.size
    :not_unique(first, second) => 1 <= first <= second <= all.size
    :blank_heading(line) => all.get(line - 1) is some(span) and is_blank(text, span)
    :no_body(first, last) => 1 <= first <= last <= all.size
      and body(text, Span { start: all[first - 1].start, end: all[last - 1].end }) is none
    :mixed_indentation(heading, line) => 1 <= heading < line <= all.size
      and not indentation(text, all[heading - 1]).starts_with(indentation(text, all[line - 1]))
      and not indentation(text, all[line - 1]).starts_with(indentation(text, all[heading - 1]))
    :outside_scope(first, last) => 1 <= first <= last <= all.size
    :reversed(start_line, end_line) => 1 <= end_line <= start_line <= all.size
    :nothing_subtracted(line) => min(1, all.size) <= line <= all.size
    :nothing_left => true
    :no_text(_) => false  // Only `quote` gives this reason.
  }
}

// A syntax error fails the test, and so does a miss that says something false.
pub fn resolved(notation: Str, text: Str) -> Outcome {
  selector = addresses.parse(notation)
  found = selector.resolve(text) catch miss {
    expect ("{miss}", is_true_of(text, miss.reason)) == ("{miss}", true)
    if miss.reason is :outside_scope(first, last) { return :left_scope(miss.part, first, last) }
    return :missed(miss.part)
  }

  expect_quote_of(notation, text, found)
  :spans(found)
}

// A quote has the text of each span, unless that's no text at all.
fn expect_quote_of(notation: Str, text: Str, found: [Span]) {
  pieces = found.map(span => copy text[span.start..span.end])
  if pieces.join("").is_empty() {
    line = line_at(text, found[0].start)
    expect addresses.quote(notation, text) fails Miss {
      part: notation,
      offset: 0,
      reason: :no_text(line),
      match_line: none,
    }
  } else {
    expect addresses.quote(notation, text) == pieces
  }
}

pub fn expect_agreement(text: Str, range: Range, scopes: [Range] = []) {
  notation = write_scoped(range, scopes)
  expect (notation, resolved(notation, text)) == (notation, modeled(text, range, scopes))
}

// A long place of random steps nearly always misses at an early one. So each step is tried, and
// only kept for the next to follow if it resolves.
pub fn expect_agreement_as_it_grows(text: Str, opening: Start, closing: End, scopes: [Range] = []) {
  var start = Start { ..opening, place: Place { first: opening.place.first, steps: [] } }
  expect_agreement(text, :single(start.place), scopes)
  if modeled(text, :single(start.place), scopes) is not :spans(_) { start.place.first = :start }
  for next in opening.place.steps {
    start.place.steps.push(next)
    expect_agreement(text, :single(start.place), scopes)
    expect_agreement(text, :onward(start), scopes)
    if modeled(text, :single(start.place), scopes) is not :spans(_) { _ = start.place.steps.pop() }
  }

  if closing.first is not none {
    expect_agreement(text, :pair(start, End { ..closing, steps: [] }), scopes)
  }

  var kept = List<Next>()
  for next in closing.steps {
    end = End { ..closing, steps: kept + [next] }
    expect_agreement(text, :pair(start, end), scopes)
    expect_agreement(text, :up_to(end), scopes)
    if modeled(text, :pair(start, End { ..end, or_end: false }), scopes) is :spans(_) {
      kept.push(next)
    }
  }
}
