// What a proposal quotes after its text is edited, for generated texts and edits.

import addresses { propose, quote, resolve }

fn text_of(lines: [Text], ending: Str) -> Text { lines.map(line => line + ending).join("") }

// A proposal for some whole lines, which are counted from 1.
fn proposal(first: Int, last: Int, text: Str) -> Text {
  propose(resolve("{first},{last}", text)[0], text)
}

table Bracket | opening: Str | closing: Str {
  curly       | "\{"         | "}"
  round       | "("          | ")"
  square      | "["          | "]"
}

type Statement = plain | call(Bracket) | nested(Bracket) | spaced
type Statements = List<Statement> where it.size <= 3

fn body_of(statements: [Statement], margin: Str) -> List<Text> {
  lines = statements.flat_map(statement => write_statement(statement))
  lines.map(line => if line.is_empty() { "" } else { "{margin}  {line}" })
}

fn write_statement(statement: Statement) -> List<Text> {
  match statement {
    :plain => ["x = 1"]
    :call(bracket) => ["f{bracket.opening}x{bracket.closing}"]
    :nested(bracket) => ["if y {bracket.opening}", "  z", "{bracket.closing}"]
    :spaced => ["", "x = 2"]
  }
}

// What may come between a block and its closing bracket.
type Filler = blank | spaces | slashes | hash | dashes | other_brackets
type Fillers = List<Filler> where it.size <= 3

fn gap_of(fillers: [Filler], bracket: Bracket) -> List<Text> {
  others = Bracket.all.filter(other => other != bracket).map(other => other.closing).join("")
  fillers.map(filler => match filler {
    :blank => ""
    :spaces => " \t"
    :slashes => "// done"
    :hash => "# done"
    :dashes => "-- done"
    :other_brackets => "// {others}"
  })
}

test "a proposal for any block and its closing bracket keeps the bracket, and grows" (
  bracket: Bracket,
  statements: Statements,
  fillers: Fillers,
  added_statements: Statements,
  added_fillers: Fillers,
) {
  (margin, ending) = each(("", "\n"), ("\t", "\r\n"))
  heading = "{margin}top {bracket.opening}{each("", " // why")}"
  closing = "{margin}{bracket.closing}{each("", ";")}"
  (above, below) = each(("", ""), ("\n", "\n"), ("{heading}\n{closing}\n", "next\n{closing}\n"))
  (body, gap) = (body_of(statements, margin), gap_of(fillers, bracket))
  lines = [heading] + body + gap + [closing]
  first = above.count("\n") + 1
  notation = proposal(first, first + lines.size - 1, above + text_of(lines, ending) + below)

  longer_body = body + body_of(added_statements, margin)
  longer_gap = gap + gap_of(added_fillers, bracket)
  grown = text_of([heading] + longer_body + longer_gap + [closing], ending)
  expect (notation, quote(notation, above + grown + below)) == (notation, [grown])
}

test "a proposal for any body grows, with or without its closing bracket" (
  bracket: Bracket,
  statements: Statements,
  added: Statements,
) {
  ending = each("\n", "\r\n")
  heading = "top {bracket.opening}{ending}"
  closing = "{bracket.closing}{ending}"
  above = each("", "{heading}  x = 1{ending}{closing}// again{ending}") + heading
  (picked_closing, below) = each(("", ""), ("", "\nnext\n"), ("", closing), (closing, "next\n"))
  lines = body_of([each(Statement.plain, :spaced)] + statements + [:plain], "")
  picked = text_of(lines, ending) + picked_closing
  first = above.count("\n") + 1
  notation = proposal(first, first + picked.count("\n") - 1, above + picked + below)

  more = body_of(added, "")
  grown = text_of(more + lines + more, ending) + picked_closing
  expect (notation, quote(notation, above + grown + below)) == (notation, [grown])
}
