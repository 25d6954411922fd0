// Why a selector doesn't resolve, as data and in words.

import ./syntax { Excerpt }

// `part` is the piece of the selector that missed, and `offset` is its byte offset in the selector.
// If a range missed from one of the matches of `every`, `match_line` is where that match begins.
pub data Miss { part: Text, offset: Size, reason: Reason, match_line: Int? = none }

// Lines and columns are counted from 1. The end of a text is on its last line, or on line 0 if the
// text is empty.
pub type Reason =
  | no_such_line(line: Int, line_count: Int)
  | no_such_column(line: Int, column: Int, char_count: Int)
  | too_few_chars(available: Int)
  | not_found(Hint)
  | too_few_matches(found: Int)
  | not_unique(first_line: Int, second_line: Int)
  | blank_heading(line: Int)
  | no_body(first_line: Int, last_line: Int)
  | mixed_indentation(heading_line: Int, line: Int)
  | outside_scope(first_line: Int, last_line: Int)
  | reversed(start_line: Int, end_line: Int)
  | nothing_subtracted(line: Int)
  | nothing_left
  | no_text(line: Int)

// The closest thing to a match that wasn't found: one with other capitals, or one in a part of the
// text that wasn't searched.
pub type Hint = nowhere | other_case(line: Int) | outside(line: Int)

pub fn miss(written: Excerpt, take reason: Reason) -> Miss {
  Miss { part: written.text, offset: written.offset, reason }
}

Miss is Shown {
  fn text(self) -> Text {
    origin = if @match_line is some(line) { "from the match on line {line}, " } else { "" }
    "{@part}: {origin}{explain(@reason)}"
  }
}

fn explain(reason: Reason) -> Text {
  match reason {
    :no_such_line(_, 0) | :nothing_subtracted(0) | :no_text(0) => "the text is empty"
    :no_such_line(line, line_count) =>
      "there's no line {line}, as the text has {line_count.with_noun("line")}"
    :no_such_column(line, column, char_count) =>
      "there's no column {column}, as line {line} has {char_count.with_noun("character")}"
    :too_few_chars(available) =>
      "the text runs out after {available.with_noun("character")} in that direction"
    :not_found(:nowhere) => "the text has no match"
    :not_found(:other_case(line)) => "there's no match, but line {line} has one in another case"
    :not_found(:outside(line)) =>
      "there's no match in the part that was searched, but line {line} has one"
    :too_few_matches(found) => "the search found only {found.with_noun("match", "matches")}"
    :not_unique(first_line, second_line) =>
      "it has to be unique, but matches on line {first_line} and again on line {second_line}"
    :blank_heading(line) => "line {line} is blank, so it can't begin a block"
    :no_body(first_line, last_line) if first_line < last_line =>
      "nothing is indented under lines {first_line} to {last_line}"
    :no_body(line, _) => "nothing is indented under line {line}"
    :mixed_indentation(heading_line, line) =>
      "lines {heading_line} and {line} mix tabs and spaces, so neither is plainly indented further"
    :outside_scope(first_line, last_line) if first_line < last_line =>
      "it leads outside its scope, which is on lines {first_line} to {last_line}"
    :outside_scope(line, _) => "it leads outside its scope, which is on line {line}"
    :reversed(start_line, end_line) =>
      "its end, on line {end_line}, doesn't come after its start, on line {start_line}"
    :nothing_subtracted(line) =>
      "it starts on line {line}, and takes nothing from what was selected"
    :nothing_left => "subtracting it leaves nothing"
    :no_text(line) => "the selector names no text, and its first span is on line {line}"
  }
}
