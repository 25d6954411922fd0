// What a selector says, once it's parsed.

// A piece of a selector as it was written, and its byte offset there.
pub data Excerpt { text: Text, offset: Size }

pub type Count = Size where it >= 1

// A way to get from one span of a text to another.
pub type Move =
  | start
  | end
  | line(Count)
  | last_line
  | column(Count)
  | lines_after(Size)
  | lines_before(Size)
  | chars_after(Count)
  | chars_before(Count)

pub data Step { move: Move, written: Excerpt }

// One end of a range. Its place is where its steps lead.
pub data Bound { steps: List<Step>, is_included: Bool }

// A range with no end is just the place where it starts.
pub data Range { start: Bound, end: Bound?, written: Excerpt }
