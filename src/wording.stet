// Writes each form of selector that's proposed. spelling.stet says the same of some, for claims.

import ./addressing { Address, Closing }
import ./literals
import ./scoping { Scope }
import ./spelling

pub fn place(address: Address) -> Text {
  claim result.bytes == spelling.of_route(address.route())

  target = address.edge.mark.notation()
  search = match address.pick {
    :only => "only {target}"
    :nth(1) => target
    :nth(number) => "{ordinal(number)} {target}"
  }

  landmark = address.landmark else return search
  "only {landmark.notation()} then {search}"
}

pub fn range(start: Address, end: Address) -> Text {
  "{opening(start)} {if end.edge.is_included { "to" } else { "until" }} {place(end)}"
}

pub fn paragraph(start: Address) -> Text { "{opening(start)} until blank line" }

pub fn last_paragraph(start: Address) -> Text { "{paragraph(start)} or end" }

pub fn block(first_line: Address, closing: Closing?) -> Text {
  claim if closing is none {
    result.bytes == spelling.of_route(first_line.route()) + " block"
  }

  if closing is some(bracket) {
    rest_of_block(first_line, bracket)
  } else {
    "{place(first_line)} block"
  }
}

// From an address in a heading, through its block's closing bracket.
pub fn rest_of_block(start: Address, closing: Closing) -> Text {
  "{opening(start)} {through(closing, "block then ")}"
}

pub fn body(first_line: Address, closing: Closing?) -> Text {
  lines = "{place(first_line)} body"
  if closing is some(bracket) { "{lines} {through(bracket, "")}" } else { lines }
}

pub fn in_scope(selector: Str, scope: Scope) -> Text {
  "{selector} in only {scope.mark.notation()} {if scope.is_body { "body" } else { "block" }}"
}

fn opening(start: Address) -> Text {
  if start.edge.is_included { place(start) } else { "after {place(start)}" }
}

// The end of a range, after any steps that lead to the end of the block. The bracket is searched
// for, since blank lines and comments above it aren't in the block.
fn through(closing: Closing, steps: Str) -> Text {
  if closing.left_out.is_empty() { return "to {steps}{place(closing.bracket)}" }

  // A search for the rest of the line would run on to another if this one were changed.
  "until {steps}{place(closing.bracket.as_text())} then text {literals.write(closing.left_out)}"
}

table ordinal_suffix(tens: Int, units: Int) -> Str {
  1 | _ => "th"
  _ | 1 => "st"
  _ | 2 => "nd"
  _ | 3 => "rd"
  _ | _ => "th"
}

fn ordinal(number: Size) -> Text {
  claim result.bytes == decimal(number) + spelling.ordinal_suffix(number)

  "{number}{ordinal_suffix(number / 10 % 10, number % 10)}"
}

expect [1, 2, 3, 4, 11, 21, 112].map(n => ordinal(n)).join(" ") == "1st 2nd 3rd 4th 11th 21st 112th"
