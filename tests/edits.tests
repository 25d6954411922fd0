// What a proposal quotes after its text is edited, for generated texts and edits.

import addresses { quote }
import ./helpers { join_lines, proposal, quote_or_none }

// There are few kinds of line, so that most are repeated. Only a `numbered` one never is.
type Line = word | indented | deeper | brace | indented_brace | comment | blank | numbered
type Lines = List<Line> where it.size <= 10

fn write_line(line: Line, number: Int) -> Text {
  match line {
    :word => "a"
    :indented => "  b"
    :deeper => "    a \{"
    :brace => "}"
    :indented_brace => "  }"
    :comment => "// c"
    :blank => ""
    :numbered => "line {number};"
  }
}

fn write_lines(lines: [Line]) -> List<Text> {
  List.filled_by(lines.size, index => write_line(lines[index], index + 1))
}

// Whether several lines are a whole paragraph, block or body, and so are meant to grow.
fn is_whole(lines: [Text], first: Int, last: Int) -> Bool {
  text = join_lines(lines, "\n")
  picked = quote_or_none("{first},{last}", text)
  is_paragraph = not lines[first - 1..last].has("")
    and (first == 1 or lines[first - 2].is_empty())
    and (last == lines.size or lines[last].is_empty())

  first < last
    and (is_paragraph
      or quote_or_none("{first} block", text) == picked
      or quote_or_none("{first} -1 body", text) == picked)
}

test "a proposal for any other whole lines never takes in what's added below them" (kinds: Lines) {
  ending = each("\n", "\r\n")
  lines = write_lines(kinds)
  for last in 1..=lines.size {
    for first in 1..=last {
      if lines[last - 1].is_empty() or is_whole(lines, first, last) { continue }
      notation = proposal("{first},{last}", join_lines(lines, ending))
      picked = join_lines(lines[first - 1..last], ending)

      // It needs nothing that's below them.
      expect (notation, quote(notation, join_lines(lines[..last], ending))) == (notation, [picked])
      for added in Line.all {
        edited = join_lines(lines[..last] + [write_line(added, 0)] + lines[last..], ending)
        if quote_or_none(notation, edited) is some(pieces) {
          expect (notation, pieces) == (notation, [picked])
        }
      }
    }
  }
}

type Repeats = Int where 0 <= it <= 3

test "a repeated last line is counted from a unique one, so a copy above that is passed over" (
  kinds: Lines,
  repeats: Repeats,
) {
  last = write_line(each(Line.word, :brace, :comment), 0)
  (above, below) = (["top"] + write_lines(kinds), ["unique"] + List.filled(repeats + 1, last))
  text = join_lines(above + below + [last], "\n")
  notation = proposal("1,{above.size + below.size}", text)
  grown = above + [last] + below
  expect (notation, quote(notation, join_lines(grown + [last], "\n")))
    == (notation, [join_lines(grown, "\n")])
}
