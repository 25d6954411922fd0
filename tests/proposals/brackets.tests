// A proposal for a block or a body keeps its closing bracket.

import addresses { Miss, Span, propose, quote, resolve }
import ../helpers { join_lines, proposal, quote_or_none, with_added }
import ./samples { functions }

test "a proposal for a function keeps its brace when lines are added above that" {
  added = each("\n", "// done\n", "  if y \{\n    z()\n  }\n")
  expect quote(proposal("1,4", functions), with_added(functions, 3, added))
    == ["fn a() \{\n  start()\n  x = 1\n{added}}\n"]
}

test "a proposal keeps its bracket even if a comment above that has one" {
  text = each(
    "fn a() \{\n  start()\n// if x \{ stop() }\n}\n\nfn b() \{\n  y()\n}\n",
    "xs = (\n  1,\n# f(2),\n)\n\nys = 2\n",
  )

  edited = with_added(text, each(2, 3), "\n")
  expect quote(proposal("1,4", text), edited) == quote("1,5", edited)
}

test "that bracket is counted from a unique comment, so it misses once that's removed" {
  text = "fn a() \{\n  start()\n// }\n}\nfn b() \{\n}\n"
  notation = proposal("1,4", text)
  expect notation == "only 'fn a(' to block then only '// }' then '}'"
  expect resolve(notation, text.replace("// }\n", "")) fails Miss { reason: :not_found(_), .. }
  expect proposal("2,4", text) == "only 'fn a(' body to only '// }' then '}'"
  expect proposal("1,4", "{text}// }\n") == "only 'fn a(' to block then 2nd '}'"
}

test "a proposal that ends on a brace isn't cut short by one that's added further up" {
  edited = with_added(functions, 2, "  if y \{\n    z()\n  }\n")
  expect quote(proposal("2,4", functions), edited)
    == ["  start()\n  if y \{\n    z()\n  }\n  x = 1\n}\n"]
}

// A block that's picked by dragging has no line ending after its closing bracket, and may have no
// indentation before its heading.
test "a function that's dragged over grows, and its parameters may change" {
  notation = propose(Span { start: 0, end: 20 }, "fn a() \{\n  start()\n}\nfn b() \{\n  y()\n}\n")
  expect notation == `only 'fn a(' until block then text '}' then text '\n'`

  grown = "fn a(n) \{\n  if x \{\n    stop()\n  }\n  start()\n}"
  expect quote(notation, "{grown}\nfn b() \{\n  y()\n}\n") == [grown]
}

test "so does one that's picked from after its indentation, with more after its bracket" {
  notation = proposal("2:3 to text '});'", "mod m \{\n  on(x, () => \{\n    go()\n  });\n}\n")
  grown = "on(x, () => \{\n    off(y, () => \{\n    });\n    go()\n  });"
  expect quote(notation, "mod m \{\n  {grown}\n}\n") == [grown]
}

test "so does a body, even once its heading is wrapped" {
  below = "\nfn b() \{\n  y()\n}\n"
  notation = propose(Span { start: 9, end: 16 }, "fn a() \{\n  x()\n}{below}")
  expect notation == `only 'fn a(' body until text '}' then text '\n'`

  grown = "  if n \{\n  }\n  x()\n}"
  expect quote(notation, "fn a(\n  n,\n) \{\n{grown}{below}") == [grown]
}

test "it's the same at the end of a text, and with CR LF" {
  expect proposal("text 'fn' to end", "  fn f(a) \{\n    x\n  }")
    == "only text 'fn f(' to block then '}'"
  expect proposal("1 to text '}'", "fn f(a) \{\r\n  x\r\n}\r\n")
    == `only 'fn f(' until block then text '}' then text '\r\n'`
}

test "a pick that has only part of the closing line, or only that line, isn't a block" {
  expect proposal("1 to text '}'", "on(() => \{\n  x\n});\n")
    == "only 'on(() => \{' to only text '}'"
  expect proposal("text '}'", "f \{\n}\ng \{\n}\n") == "after only 'f \{' to text '}'"
}

table Bracket | opening: Str | closing: Str {
  curly       | "\{"         | "}"
  round       | "("          | ")"
  square      | "["          | "]"
}

type Statement = plain | call(Bracket) | nested(Bracket) | spaced
type Statements = List<Statement> where it.size <= 3

fn body_of(statements: [Statement], margin: Str) -> List<Text> {
  lines = statements.flat_map(statement => write_statement(statement))
  lines.map(line => if line.is_empty() { "" } else { "{margin}  {line}" })
}

fn write_statement(statement: Statement) -> List<Text> {
  match statement {
    :plain => ["x = 1"]
    :call(bracket) => ["f{bracket.opening}x{bracket.closing}"]
    :nested(bracket) => ["if y {bracket.opening}", "  z", "{bracket.closing}"]
    :spaced => ["", "x = 2"]
  }
}

// What may come between a block and its closing bracket. `@` is that bracket, and `~` the others.
table GapLine    | written: Str {
  blank          | ""
  spaces         | " \t"
  slashes        | "// done"
  hash           | "# done"
  dashes         | "-- done"
  other_brackets | "// ~"
  one            | "// @"
  touching       | "#@@"
  apart          | "-- if x @ else @;"
}

type Gap = List<GapLine> where it.size <= 4

// A comment that's added with the bracket in it would end the quote, so a gap that grows has none.
type PlainLine = GapLine where not it.written.has('@')
type PlainGap = List<PlainLine> where it.size <= 3

fn gap_of(gap: [GapLine], bracket: Bracket) -> List<Text> {
  others = Bracket.all.filter(other => other != bracket).map(other => other.closing).join("")
  gap.map(line => line.written.replace("@", bracket.closing).replace("~", others))
}

test "a proposal for any block and its closing bracket keeps the bracket, and grows" (
  bracket: Bracket,
  statements: Statements,
  gap: PlainGap,
  added_statements: Statements,
  added_gap: PlainGap,
) {
  (margin, ending) = each(("", "\n"), ("\t", "\r\n"))
  heading = "{margin}top {bracket.opening}{each("", " // why")}"
  closing = "{margin}{bracket.closing}{each("", ";")}"
  (above, below) = each(("", ""), ("\n", "\n"), ("{heading}\n{closing}\n", "next\n{closing}\n"))
  (body, comments) = (body_of(statements, margin), gap_of(gap, bracket))
  lines = [heading] + body + comments + [closing]
  first = above.count("\n") + 1
  notation = proposal("{first},+{lines.size - 1}", above + join_lines(lines, ending) + below)

  longer_body = body + body_of(added_statements, margin)
  longer_gap = comments + gap_of(added_gap, bracket)
  grown = join_lines([heading] + longer_body + longer_gap + [closing], ending)
  expect (notation, quote(notation, above + grown + below)) == (notation, [grown])
}

test "a proposal for any body grows, with or without its closing bracket" (
  bracket: Bracket,
  statements: Statements,
  added: Statements,
) {
  ending = each("\n", "\r\n")
  heading = "top {bracket.opening}{ending}"
  closing = "{bracket.closing}{ending}"
  above = each("", "{heading}  x = 1{ending}{closing}// again{ending}") + heading
  (picked_closing, below) = each(("", ""), ("", "\nnext\n"), ("", closing), (closing, "next\n"))
  lines = body_of([each(Statement.plain, :spaced)] + statements + [:plain], "")
  picked = join_lines(lines, ending) + picked_closing
  first = above.count("\n") + 1
  notation = proposal("{first},+{picked.count("\n") - 1}", above + picked + below)

  more = body_of(added, "")
  grown = join_lines(more + lines + more, ending) + picked_closing
  expect (notation, quote(notation, above + grown + below)) == (notation, [grown])
}

// Some whole lines, less what a drag leaves out.
fn dragged(lines: Str, has_indentation: Bool) -> Str {
  (if has_indentation { lines } else { lines.trim_start() }).trim_end_chars(ascii_set("\r\n"))
}

test "blank lines never cut a closing bracket off, whatever the comments above it have in them" (
  bracket: Bracket,
  statements: Statements,
  gap: Gap,
) {
  (margin, ending) = each(("", "\n"), ("\t", "\r\n"))
  lines = ["{margin}fn top(a) {bracket.opening}"]
    + body_of(statements, margin)
    + gap_of(gap, bracket)
    + ["{margin}{bracket.closing}{each("", ";")}"]

  whole = join_lines(lines, ending)
  (above, below) = each(("", ""), ("\n", "\nnext\n"), ("{whole}\n", "\n{whole}"))
  is_whole_lines = each(true, false)
  picked = if is_whole_lines { whole[..] } else { dragged(whole, false) }
  start = above.size + if is_whole_lines { 0 } else { margin.size }
  notation = propose(Span { start, end: start + picked.size }, above + whole + below)
  for at in 1..lines.size {
    grown = join_lines(lines[..at] + [""] + lines[at..], ending)
    expected = if is_whole_lines { grown[..] } else { dragged(grown, false) }
    expect (notation, quote(notation, above + grown + below)) == (notation, [copy expected])
  }
}

test "a pick without its last line's ending quotes what the whole lines do, after any edit" (
  bracket: Bracket,
  statements: Statements,
  gap: PlainGap,
  added_statements: Statements,
  added_gap: PlainGap,
) {
  (margin, ending) = each(("", "\n"), ("\t", "\r\n"), ("  ", "\n"))
  (heading, closing) = ("{margin}fn top(a) {bracket.opening}", "{margin}{bracket.closing}")
  twin = join_lines([heading, closing], ending)
  (above, below) = each(("", ""), ("\n", "\n"), (twin, twin), ("A:\n", "B:\n{twin}"))
  (body, comments) = (body_of([:plain] + statements, margin), gap_of(gap, bracket))
  lines = [heading] + body + comments + [closing + each("", "); ")]
  text = above + join_lines(lines, ending) + below
  longer = body + body_of(added_statements, margin) + comments + gap_of(added_gap, bracket)
  edits = [heading, heading.replace("(a)", "(a, b)"), heading.replace("(a)", "(\n{margin})")].map(
    top => above + join_lines([top] + longer + ["{closing}, 1)"], ending) + below
  )

  // The block is picked with and without its indentation, and then its body is.
  for (skipped, has_indentation) in [(0, true), (0, false), (1, true)] {
    whole = join_lines(lines[skipped..], ending)
    end = text.size - below.size
    model = propose(Span { start: end - whole.size, end }, text)
    size = dragged(whole, has_indentation).size
    notation = propose(Span { start: end - ending.size - size, end: end - ending.size }, text)
    for edited in edits {
      expected = quote_or_none(model, edited)?.map(piece => copy dragged(piece, has_indentation))
      expect (notation, quote_or_none(notation, edited)) == (notation, expected)
    }
  }
}
