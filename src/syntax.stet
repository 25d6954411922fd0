// What a selector says, once it's parsed.

import ./patterns { Pattern }

// A piece of a selector as it was written, and its byte offset there.
pub data Excerpt { text: Text, offset: Size }

pub type Count = Size where it >= 1

// A way to get from one span of a text to another.
pub type Move =
  | start
  | end
  | line(Count)
  | last_line
  | column(Count)
  | lines_after(Size)
  | lines_before(Size)
  | chars_after(Count)
  | chars_before(Count)
  | search(Search)
  | block
  | body

// If `names_lines` is true, the search leads to the whole lines that hold its match.
pub data Search { pattern: Pattern, pick: Pick, direction: Direction, names_lines: Bool }

pub type Pick = nth(Count) | only

// `next` and `last` look after a place, and count from the near end and the far end. `previous`
// looks before it, and counts from the near end.
pub type Direction = next | last | previous

pub data Step { move: Move, written: Excerpt }

// One end of a range. Its place is where its steps lead. With `or_end`, it's the end of the
// scope if one of its searches runs out of matches.
pub data Bound { steps: List<Step>, is_included: Bool, or_end: Bool = false }

// A range with no end is just the place where it starts.
pub data Range { start: Bound, end: Bound?, is_every: Bool = false, written: Excerpt }

// The search that begins the range, if the rest is to be worked out from each of its matches.
pub fn Range.repeated_search(self) -> read Search? {
  if @is_every and @start.steps.size > 0 and @start.steps[0].move is :search(search) {
    search
  } else {
    none
  }
}

// A selector is a list of parts, each of which changes what those before it selected.
// Its range is found inside its first scope, which is found inside the next, and so on.
pub data Part { operation: Operation, range: Range, scopes: List<Range>, written: Excerpt }

pub type Operation = join | subtract
