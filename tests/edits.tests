// What a proposal quotes after its text is edited, for generated texts and edits.

import addresses { Span, propose, quote }
import ./helpers { join_lines, proposal, quote_or_none }

table Bracket | opening: Str | closing: Str {
  curly       | "\{"         | "}"
  round       | "("          | ")"
  square      | "["          | "]"
}

type Statement = plain | call(Bracket) | nested(Bracket) | spaced
type Statements = List<Statement> where it.size <= 3

fn body_of(statements: [Statement], margin: Str) -> List<Text> {
  lines = statements.flat_map(statement => write_statement(statement))
  lines.map(line => if line.is_empty() { "" } else { "{margin}  {line}" })
}

fn write_statement(statement: Statement) -> List<Text> {
  match statement {
    :plain => ["x = 1"]
    :call(bracket) => ["f{bracket.opening}x{bracket.closing}"]
    :nested(bracket) => ["if y {bracket.opening}", "  z", "{bracket.closing}"]
    :spaced => ["", "x = 2"]
  }
}

// What may come between a block and its closing bracket. `@` is that bracket, and `~` the others.
table GapLine    | written: Str {
  blank          | ""
  spaces         | " \t"
  slashes        | "// done"
  hash           | "# done"
  dashes         | "-- done"
  other_brackets | "// ~"
  one            | "// @"
  touching       | "#@@"
  apart          | "-- if x @ else @;"
}

type Gap = List<GapLine> where it.size <= 4

// A comment that's added with the bracket in it would end the quote, so a gap that grows has none.
type PlainLine = GapLine where not it.written.has('@')
type PlainGap = List<PlainLine> where it.size <= 3

fn gap_of(gap: [GapLine], bracket: Bracket) -> List<Text> {
  others = Bracket.all.filter(other => other != bracket).map(other => other.closing).join("")
  gap.map(line => line.written.replace("@", bracket.closing).replace("~", others))
}

test "a proposal for any block and its closing bracket keeps the bracket, and grows" (
  bracket: Bracket,
  statements: Statements,
  gap: PlainGap,
  added_statements: Statements,
  added_gap: PlainGap,
) {
  (margin, ending) = each(("", "\n"), ("\t", "\r\n"))
  heading = "{margin}top {bracket.opening}{each("", " // why")}"
  closing = "{margin}{bracket.closing}{each("", ";")}"
  (above, below) = each(("", ""), ("\n", "\n"), ("{heading}\n{closing}\n", "next\n{closing}\n"))
  (body, comments) = (body_of(statements, margin), gap_of(gap, bracket))
  lines = [heading] + body + comments + [closing]
  first = above.count("\n") + 1
  notation = proposal("{first},+{lines.size - 1}", above + join_lines(lines, ending) + below)

  longer_body = body + body_of(added_statements, margin)
  longer_gap = comments + gap_of(added_gap, bracket)
  grown = join_lines([heading] + longer_body + longer_gap + [closing], ending)
  expect (notation, quote(notation, above + grown + below)) == (notation, [grown])
}

test "a proposal for any body grows, with or without its closing bracket" (
  bracket: Bracket,
  statements: Statements,
  added: Statements,
) {
  ending = each("\n", "\r\n")
  heading = "top {bracket.opening}{ending}"
  closing = "{bracket.closing}{ending}"
  above = each("", "{heading}  x = 1{ending}{closing}// again{ending}") + heading
  (picked_closing, below) = each(("", ""), ("", "\nnext\n"), ("", closing), (closing, "next\n"))
  lines = body_of([each(Statement.plain, :spaced)] + statements + [:plain], "")
  picked = join_lines(lines, ending) + picked_closing
  first = above.count("\n") + 1
  notation = proposal("{first},+{picked.count("\n") - 1}", above + picked + below)

  more = body_of(added, "")
  grown = join_lines(more + lines + more, ending) + picked_closing
  expect (notation, quote(notation, above + grown + below)) == (notation, [grown])
}

// Some whole lines, less what a drag leaves out.
fn dragged(lines: Str, has_indentation: Bool) -> Str {
  (if has_indentation { lines } else { lines.trim_start() }).trim_end_chars(ascii_set("\r\n"))
}

test "blank lines never cut a closing bracket off, whatever the comments above it have in them" (
  bracket: Bracket,
  statements: Statements,
  gap: Gap,
) {
  (margin, ending) = each(("", "\n"), ("\t", "\r\n"))
  lines = ["{margin}fn top(a) {bracket.opening}"]
    + body_of(statements, margin)
    + gap_of(gap, bracket)
    + ["{margin}{bracket.closing}{each("", ";")}"]

  whole = join_lines(lines, ending)
  (above, below) = each(("", ""), ("\n", "\nnext\n"), ("{whole}\n", "\n{whole}"))
  is_whole_lines = each(true, false)
  picked = if is_whole_lines { whole[..] } else { dragged(whole, false) }
  start = above.size + if is_whole_lines { 0 } else { margin.size }
  notation = propose(Span { start, end: start + picked.size }, above + whole + below)
  for at in 1..lines.size {
    grown = join_lines(lines[..at] + [""] + lines[at..], ending)
    expected = if is_whole_lines { grown[..] } else { dragged(grown, false) }
    expect (notation, quote(notation, above + grown + below)) == (notation, [copy expected])
  }
}

test "a pick without its last line's ending quotes what the whole lines do, after any edit" (
  bracket: Bracket,
  statements: Statements,
  gap: PlainGap,
  added_statements: Statements,
  added_gap: PlainGap,
) {
  (margin, ending) = each(("", "\n"), ("\t", "\r\n"), ("  ", "\n"))
  (heading, closing) = ("{margin}fn top(a) {bracket.opening}", "{margin}{bracket.closing}")
  twin = join_lines([heading, closing], ending)
  (above, below) = each(("", ""), ("\n", "\n"), (twin, twin), ("A:\n", "B:\n{twin}"))
  (body, comments) = (body_of([:plain] + statements, margin), gap_of(gap, bracket))
  lines = [heading] + body + comments + [closing + each("", "); ")]
  text = above + join_lines(lines, ending) + below
  longer = body + body_of(added_statements, margin) + comments + gap_of(added_gap, bracket)
  edits = [heading, heading.replace("(a)", "(a, b)"), heading.replace("(a)", "(\n{margin})")].map(
    top => above + join_lines([top] + longer + ["{closing}, 1)"], ending) + below
  )

  // The block is picked with and without its indentation, and then its body is.
  for (skipped, has_indentation) in [(0, true), (0, false), (1, true)] {
    whole = join_lines(lines[skipped..], ending)
    end = text.size - below.size
    model = propose(Span { start: end - whole.size, end }, text)
    size = dragged(whole, has_indentation).size
    notation = propose(Span { start: end - ending.size - size, end: end - ending.size }, text)
    for edited in edits {
      expected = quote_or_none(model, edited)?.map(piece => copy dragged(piece, has_indentation))
      expect (notation, quote_or_none(notation, edited)) == (notation, expected)
    }
  }
}

// There are few kinds of line, so that most are repeated. Only a `numbered` one never is.
type Line = word | indented | deeper | brace | indented_brace | comment | blank | numbered
type Lines = List<Line> where it.size <= 10

fn write_line(line: Line, number: Int) -> Text {
  match line {
    :word => "a"
    :indented => "  b"
    :deeper => "    a \{"
    :brace => "}"
    :indented_brace => "  }"
    :comment => "// c"
    :blank => ""
    :numbered => "line {number};"
  }
}

fn write_lines(lines: [Line]) -> List<Text> {
  List.filled_by(lines.size, index => write_line(lines[index], index + 1))
}

// Whether several lines are a whole paragraph, block or body, and so are meant to grow.
fn is_whole(lines: [Text], first: Int, last: Int) -> Bool {
  text = join_lines(lines, "\n")
  picked = quote_or_none("{first},{last}", text)
  is_paragraph = not lines[first - 1..last].has("")
    and (first == 1 or lines[first - 2].is_empty())
    and (last == lines.size or lines[last].is_empty())

  first < last
    and (is_paragraph
      or quote_or_none("{first} block", text) == picked
      or quote_or_none("{first} -1 body", text) == picked)
}

test "a proposal for any other whole lines never takes in what's added below them" (kinds: Lines) {
  ending = each("\n", "\r\n")
  lines = write_lines(kinds)
  for last in 1..=lines.size {
    for first in 1..=last {
      if lines[last - 1].is_empty() or is_whole(lines, first, last) { continue }
      notation = proposal("{first},{last}", join_lines(lines, ending))
      picked = join_lines(lines[first - 1..last], ending)

      // It needs nothing that's below them.
      expect (notation, quote(notation, join_lines(lines[..last], ending))) == (notation, [picked])
      for added in Line.all {
        edited = join_lines(lines[..last] + [write_line(added, 0)] + lines[last..], ending)
        if quote_or_none(notation, edited) is some(pieces) {
          expect (notation, pieces) == (notation, [picked])
        }
      }
    }
  }
}

type Repeats = Int where 0 <= it <= 3

test "a repeated last line is counted from a unique one, so a copy above that is passed over" (
  kinds: Lines,
  repeats: Repeats,
) {
  last = write_line(each(Line.word, :brace, :comment), 0)
  (above, below) = (["top"] + write_lines(kinds), ["unique"] + List.filled(repeats + 1, last))
  text = join_lines(above + below + [last], "\n")
  notation = proposal("1,{above.size + below.size}", text)
  grown = above + [last] + below
  expect (notation, quote(notation, join_lines(grown + [last], "\n")))
    == (notation, [join_lines(grown, "\n")])
}

// Few headings are used, so that most are repeated. None has another's text in it.
type Heading = Int where 0 <= it <= 5
type Depth = Int where 0 <= it <= 3
data Row { depth: Depth, heading: Heading, is_closed: Bool }
type Rows = List<Row> where it.size <= 14

fn write_rows(rows: [Row]) -> List<Text> {
  rows.flat_map(row => {
    margin = " ".repeat(row.depth)
    opening: List<Text> = ["{margin}h{row.heading} \{"]
    if row.is_closed { opening + ["{margin} x", "{margin}}"] } else { opening }
  })
}

fn depth_of(line: Str) -> Int { line.size - line.trim_start().size }

// The index of the first line that's after the block under a heading.
fn block_end(lines: [Text], heading: Int) -> Int {
  below = lines[heading + 1..]
  heading
    + 1
    + (below.find_where(line => depth_of(line) <= depth_of(lines[heading])) else below.size)
}

fn needs_scope(lines: [Text], heading: Int, end: Int) -> Bool {
  words = lines[heading].trim()
  if lines.count(line => line.trim() == words) == 1 { return false }
  for outer in 0..heading {
    if block_end(lines, outer) >= end
        and lines.count(line => line.trim() == lines[outer].trim()) == 1
        and lines[outer..block_end(lines, outer)].count(line => line.trim() == words) == 1 {
      return true
    }
  }

  false
}

test "a block is proposed in a scope just when it needs one, and then misses once it's removed" (
  rows: Rows,
) {
  ending = each("\n", "\r\n")
  lines = write_rows(rows) + ["last", " h0 \{", " h1 \{", "  h2 \{", "   x", "  }", " h3 \{"]
  text = join_lines(lines, ending)
  for heading in 0..lines.size {
    without_bracket = block_end(lines, heading)
    is_closed = lines.get(without_bracket)?.trim() == "}"
      and (without_bracket > heading + 1 or lines[heading].ends_with("\{"))

    for end in heading + 2..=lines.size {
      is_block = end == without_bracket or (is_closed and end == without_bracket + 1)
      notation = proposal("{heading + 1},{end}", text)
      is_scoped = is_block and needs_scope(lines, heading, end)
      expect (notation, notation.contains(" in only ")) == (notation, is_scoped)
      if is_scoped {
        removed = join_lines(lines[..heading] + lines[end..], ending)
        expect (notation, quote_or_none(notation, removed)) == (notation, none)
      }
    }
  }
}
