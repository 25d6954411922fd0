// What a selector says, once it's parsed.

// A piece of a selector as it was written, and its byte offset there.
pub data Excerpt { text: Text, offset: Size }

// A way to get from one span of a text to another.
pub type Move = start | end | line(Size) | last_line

pub data Step { move: Move, written: Excerpt }

// One end of a range. Its place is where its steps lead.
pub data Bound { steps: List<Step>, is_included: Bool }

// A range with no end is just the place where it starts.
pub data Range { start: Bound, end: Bound?, written: Excerpt }
