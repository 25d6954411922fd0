// The texts, steps and scopes that several comparisons with the model use.

import ./selectors { End, Next, Place, Range, Small, Start, Steps }

pub type Piece = a | b | accent | space | tab | lf | crlf | indented_line
pub type Pieces = List<Piece> where it.size <= 64

pub fn text_of(pieces: [Piece]) -> Text {
  pieces
    .map(piece => match piece {
      :a => "a"
      :b => "b"
      :accent => "é"
      :space => " "
      :tab => "\t"
      :lf => "\n"
      :crlf => "\r\n"
      :indented_line => "\n a"
    })
    .join("")
}

// Most searches of a short random text miss, so this one has something for every kind of step.
pub const sample = "a\n  é aaa\r\n \n    b\n  a\n\n\taa é\n a\nab"

pub type Pairs = List<(Start, End)> where it.size <= 24

pub const some_steps: List<Next> = [
  :column(2),
  :down(0),
  :down(1),
  :up(0),
  :up(1),
  :right(2),
  :left(2),
  :block,
  :body,
  :search(:nth(1), :lines(:a)),
  :search(:nth_last(2), :text(:aa)),
  :search(:only, :text(:accent)),
  :search(:nth(2), :blank),
  :previous(1, :text(:a)),
  :only_previous(:blank),
]

// Most random ranges miss, so these are simple ones that may begin or end anywhere in a line.
pub type Cut = Int where 0 <= it <= 3

pub data Scope {
  first: Small,
  extra_lines: Int where 0 <= it <= 5,
  cut_from_start: Cut,
  cut_from_end: Cut,
}

pub fn Scope.range(self) -> Range {
  var opening: Steps = [], closing: Steps = []
  if @cut_from_start > 0 { opening.push(:column(@cut_from_start + 1)) }
  for _ in 0..@extra_lines { closing.push(:down(1)) }
  closing.push(if @cut_from_end > 0 { :column(@cut_from_end) } else { :down(0) })
  :pair(
    Start { is_included: true, place: Place { first: :line(@first), steps: opening } },
    End { is_included: true, first: none, steps: closing, or_end: false },
  )
}

// The range between two offsets of an ASCII text of up to 8 bytes. It's empty if they're the same.
pub fn between_offsets(text: Str, a: Int, b: Int) -> Range {
  right: Steps = List.filled(min(a, b), :right(1))
  left: Steps = List.filled(text.size - max(a, b), :left(1))
  :pair(
    Start { is_included: false, place: Place { first: :start, steps: right } },
    End { is_included: false, first: :end, steps: left, or_end: false },
  )
}
