// Spans of a text.

// The bytes from `start` up to, but not including, `end`.
pub data Span { start: Size, end: Size } where start <= end

pub fn Span.at(offset: Size) -> Span { Span { start: offset, end: offset } }

pub fn Span.is_empty(self) -> Bool { @start == @end }

// Whether the byte at an offset is in the span.
pub fn Span.has(self, offset: Int) -> Bool { @start <= offset < @end }

// Whether the other span is wholly inside this one. An empty one may be at either edge.
pub fn Span.holds(self, other: Span) -> Bool { @start <= other.start and other.end <= @end }

// Whether the spans have a byte in common.
pub fn Span.overlaps(self, other: Span) -> Bool { max(@start, other.start) < min(@end, other.end) }

// Whether the span is inside the text, and splits none of its characters.
pub fn Span.fits(self, text: Str) -> Bool { text.is_boundary(@start) and text.is_boundary(@end) }
