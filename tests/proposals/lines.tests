// A proposal for a line, a phrase, or some lines that aren't a whole block, body or paragraph.

import addresses { Miss, quote, resolve }
import ../helpers { join_lines, proposal, quote_or_none, with_added }
import ./samples { code, functions }

test "a unique line or phrase is named by one search" {
  expect proposal("3", code) == "only 'total = side * side'"
  expect proposal("text '4 * side'", code) == "only text '4 * side'"
  expect proposal("12", code) == `only "// That's all."`
}

test "a repeated line or word is named from something unique nearby" {
  expect proposal("9", code) == "only 'total = 4 * side' then 'return total'"
  expect proposal("10", code) == "only 'total = 4 * side' then '}'"
  expect proposal("1,3", code) == "only '// Shapes' to only 'total = side * side'"
  expect proposal("3:18,3:21", code) == "after only text 'total = side * ' to text 'side'"
}

test "matches are counted when nothing is unique" {
  expect proposal("2,3", "a\na\na\na\n") == "2nd 'a' to 'a'"
  expect proposal("1:3", "aaaa") == "3rd text 'a'"
}

test "so is a line whose text is part of another" {
  text = "port: 80\nadmin_port: 8080\n"
  expect proposal("1", text) == "'port: 80'"
  expect proposal("2", text) == "only 'admin_port: 8080'"
}

test "a blank line is never taken to be unique" { expect proposal("2", "a\n\na\n") == "blank line" }

test "whole lines end on their last, which is counted from a unique one or from their start" {
  expect proposal("1,3", "x\na\na\nb\nb\n") == "only 'x' to 2nd 'a'"
  expect proposal("1,3", "x\ny\na\na\nb\n") == "only 'x' to only 'y' then 'a'"
}

test "any other end that isn't unique is the nearest match, and not a counted one, if it can be" {
  expect proposal("1:2,3", "-x\na\na\nb\nb\n") == `only text 'x' until 'b'`
}

test "a proposal finds the same passage after edits around it" {
  edited = "// Added\n\n{code.replace("// Shapes", "// Figures\nimport math")}fn more() \{\n}\n"
  notation = each("3", "2,4", "7,10", "9", "10", "4,8", "3:18,3:21", "8:3,9:8")
  expect quote(proposal(notation, code), edited) == quote(notation, code)
}

test "a proposal for the last lines of a function doesn't take in one that's added below" {
  edited = with_added(functions, 4, "fn c() \{\n  z = 3\n}\n")
  expect quote(proposal("3,4", functions), edited) == ["  x = 1\n}\n"]
}

test "a proposal for just the last lines of a text doesn't take in what's appended" {
  text = "{each("", "\n", "title\n\n")}one\ntwo\nthree\n"
  picked = each("from 'two'", "from text 'ne'")
  expect quote(proposal(picked, text), "{text}four\n") == quote(picked, text)
}

test "a proposal misses, rather than moves, when its line is copied" {
  expect resolve(proposal("3", code), "total = side * side\n{code}") fails Miss {
    reason: :not_unique(1, 4),
    ..,
  }
}

// There are few kinds of line, so that most are repeated. Only a `numbered` one never is.
type Line = word | indented | deeper | brace | indented_brace | comment | blank | numbered
type Lines = List<Line> where it.size <= 10

fn write_line(line: Line, number: Int) -> Text {
  match line {
    :word => "a"
    :indented => "  b"
    :deeper => "    a \{"
    :brace => "}"
    :indented_brace => "  }"
    :comment => "// c"
    :blank => ""
    :numbered => "line {number};"
  }
}

fn write_lines(lines: [Line]) -> List<Text> {
  List.filled_by(lines.size, index => write_line(lines[index], index + 1))
}

// Whether several lines are a whole paragraph, block or body, and so are meant to grow.
fn is_whole(lines: [Text], first: Int, last: Int) -> Bool {
  text = join_lines(lines, "\n")
  picked = quote_or_none("{first},{last}", text)
  is_paragraph = not lines[first - 1..last].has("")
    and (first == 1 or lines[first - 2].is_empty())
    and (last == lines.size or lines[last].is_empty())

  first < last
    and (is_paragraph
      or quote_or_none("{first} block", text) == picked
      or quote_or_none("{first} -1 body", text) == picked)
}

test "a proposal for any other whole lines never takes in what's added below them" (kinds: Lines) {
  ending = each("\n", "\r\n")
  lines = write_lines(kinds)
  for last in 1..=lines.size {
    for first in 1..=last {
      if lines[last - 1].is_empty() or is_whole(lines, first, last) { continue }
      notation = proposal("{first},{last}", join_lines(lines, ending))
      picked = join_lines(lines[first - 1..last], ending)

      // It needs nothing that's below them.
      expect (notation, quote(notation, join_lines(lines[..last], ending))) == (notation, [picked])
      for added in Line.all {
        edited = join_lines(lines[..last] + [write_line(added, 0)] + lines[last..], ending)
        if quote_or_none(notation, edited) is some(pieces) {
          expect (notation, pieces) == (notation, [picked])
        }
      }
    }
  }
}

type Repeats = Int where 0 <= it <= 3

test "a repeated last line is counted from a unique one, so a copy above that is passed over" (
  kinds: Lines,
  repeats: Repeats,
) {
  last = write_line(each(Line.word, :brace, :comment), 0)
  (above, below) = (["top"] + write_lines(kinds), ["unique"] + List.filled(repeats + 1, last))
  text = join_lines(above + below + [last], "\n")
  notation = proposal("1,{above.size + below.size}", text)
  grown = above + [last] + below
  expect (notation, quote(notation, join_lines(grown + [last], "\n")))
    == (notation, [join_lines(grown, "\n")])
}
