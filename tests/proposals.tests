import addresses { InvalidSpan, Miss, Span, propose, quote, resolve }
import ./helpers { proposal, with_added }
import ./proposals/samples { code, functions }

fn expect_every_span_round_trips(text: Str) {
  for end in 0..=text.size {
    for start in 0..=end {
      span = Span { start, end }
      if text.slice(start, end) is none {
        expect propose(span, text) fails InvalidSpan { .. }
      } else {
        expect resolve(propose(span, text), text) == [span]
      }
    }
  }
}

test "a unique line or phrase is named by one search" {
  expect proposal("3", code) == "only 'total = side * side'"
  expect proposal("text '4 * side'", code) == "only text '4 * side'"
  expect proposal("12", code) == `only "// That's all."`
}

test "a block or a paragraph is named as one" {
  expect proposal("2,4", code) == "only 'fn area(' block"
  expect proposal("7,10", code) == "only 'fn perimeter(' to block then '}'"
  expect proposal("1,5", code) == "only '// Shapes' until blank line"
}

test "so is a body, by its heading" {
  expect proposal("3,4", code) == "only 'fn area(' body"
  expect proposal("8,10", code) == "only 'fn perimeter(' body to '}'"
}

test "a function is a paragraph if it's picked with its decorator" {
  text = "@cache\ndef f():\n  a()\n\nx = 1\n"
  expect proposal("1,3", text) == "only '@cache' until blank line"
  expect proposal("2,3", text) == "only 'def f(' block"
}

test "a repeated line or word is named from something unique nearby" {
  expect proposal("9", code) == "only 'total = 4 * side' then 'return total'"
  expect proposal("10", code) == "only 'total = 4 * side' then '}'"
  expect proposal("1,3", code) == "only '// Shapes' to only 'total = side * side'"
  expect proposal("3:18,3:21", code) == "after only text 'total = side * ' to text 'side'"
}

test "matches are counted when nothing is unique" {
  expect proposal("2,3", "a\na\na\na\n") == "2nd 'a' to 'a'"
  expect proposal("1:3", "aaaa") == "3rd text 'a'"
}

test "so is a line whose text is part of another" {
  text = "port: 80\nadmin_port: 8080\n"
  expect proposal("1", text) == "'port: 80'"
  expect proposal("2", text) == "only 'admin_port: 8080'"
}

test "a blank line is never taken to be unique" { expect proposal("2", "a\n\na\n") == "blank line" }

test "whole lines end on their last, which is counted from a unique one or from their start" {
  expect proposal("1,3", "x\na\na\nb\nb\n") == "only 'x' to 2nd 'a'"
  expect proposal("1,3", "x\ny\na\na\nb\n") == "only 'x' to only 'y' then 'a'"
}

test "any other end that isn't unique is the nearest match, and not a counted one, if it can be" {
  expect proposal("1:2,3", "-x\na\na\nb\nb\n") == `only text 'x' until 'b'`
}

test "a proposal finds the same passage after edits around it" {
  edited = "// Added\n\n{code.replace("// Shapes", "// Figures\nimport math")}fn more() \{\n}\n"
  notation = each("3", "2,4", "7,10", "9", "10", "4,8", "3:18,3:21", "8:3,9:8")
  expect quote(proposal(notation, code), edited) == quote(notation, code)
}

test "a proposal for a block follows it when it grows" {
  edited = code.replace("  total = 4 * side\n", "  total = 2 * side\n\n  total *= 2\n")
  expect quote(proposal("7,10", code), edited) == quote("7,12", edited)
}

test "a proposal for the last lines of a function doesn't take in one that's added below" {
  edited = with_added(functions, 4, "fn c() \{\n  z = 3\n}\n")
  expect quote(proposal("3,4", functions), edited) == ["  x = 1\n}\n"]
}

test "a proposal for a paragraph's last lines only grows if it has the whole paragraph" {
  text = "open()\nread()\nclose()\n\nexit()\n"
  edited = with_added(text, 3, "log()\n")
  expect quote(proposal("2,3", text), edited) == ["read()\nclose()\n"]
  expect quote(proposal("1,3", text), edited) == ["open()\nread()\nclose()\nlog()\n"]
}

test "a proposal for the text's last paragraph follows it when it grows" {
  notation = proposal("3,4", "# Setup\n\nUnpack it.\nRun it.\n")
  expect quote(notation, "# Setup\n\nUnpack it.\nRun it.\nReboot.\n\n# Use\n")
    == ["Unpack it.\nRun it.\nReboot.\n"]
}

test "a proposal for just the last lines of a text doesn't take in what's appended" {
  text = "{each("", "\n", "title\n\n")}one\ntwo\nthree\n"
  picked = each("from 'two'", "from text 'ne'")
  expect quote(proposal(picked, text), "{text}four\n") == quote(picked, text)
}

test "a proposal misses, rather than moves, when its line is copied" {
  expect resolve(proposal("3", code), "total = side * side\n{code}") fails Miss {
    reason: :not_unique(1, 4),
    ..,
  }
}

test "a span that isn't in the text is refused" {
  expect propose(Span { start: 1, end: 4 }, "abc") fails InvalidSpan { text_size: 3, .. }
  expect "{InvalidSpan { span: Span { start: 0, end: 1 }, text_size: 2 }}"
    == "bytes 0 to 1 split a character"
  expect "{InvalidSpan { span: Span { start: 1, end: 4 }, text_size: 3 }}"
    == "bytes 1 to 4 run past the end of the text"
}

test "every span of some awkward texts has a proposal" {
  expect_every_span_round_trips(
    each(
      "",
      "\n\n\n",
      " \r\n\r\r\n\t",
      "\u{feff}a\u{c}\n\u{c}\n\u{b} \u{a0}\n\u{0}",
      "'\"\\ é\n'\"\\ é\n",
      "a\n b\n\tc\n}\na\n b\n}",
      "€".repeat(30),
      code,
    )
  )
}

const long_words: Text = "many é words ".repeat(9)

table Fragment | written: Str {
  a            | "a"
  b            | "b"
  accent       | "é"
  space        | " "
  tab          | "\t"
  lf           | "\n"
  cr           | "\r"
  brace        | "\n}\n"
  long         | long_words
}

fn write_fragments(fragments: [Fragment]) -> Text {
  fragments.map(fragment => fragment.written).join("")
}

test "a span of a repetitive text has a proposal" (
  before: [Fragment],
  inside: [Fragment],
  after: [Fragment],
) {
  text = write_fragments(before) + write_fragments(inside) + write_fragments(after)
  span = Span { start: write_fragments(before).size, end: text.size - write_fragments(after).size }
  expect resolve(propose(span, text), text) == [span]
}

test "a span of any text has a proposal" (before: Text, inside: Text, after: Text) {
  text = before + inside + after
  span = Span { start: before.size, end: before.size + inside.size }
  expect resolve(propose(span, text), text) == [span]
}

table Shape | indentation: Str | closing: Str? {
  paragraph | ""               | none
  block     | "  "             | none
  braces    | "  "             | "}"
}

type Length = Int where 1 <= it <= 3

// A passage has a first line, and `length` more before any closing brace.
data Passage { shape: Shape, length: Length }
type Passages = List<Passage> where 1 <= it.size <= 5

fn write_passage(passage: Passage, name: Int, added: Int, ending: Str) -> Text {
  var lines = List.filled_by(
    passage.length + added,
    index => "{passage.shape.indentation}line {name}.{index}",
  )

  lines.insert(0, "top {name}")
  if passage.shape.closing is some(closing) { lines.push(closing) }
  lines.join(ending)
}

test "a proposal for any paragraph or block follows it when it grows" (passages: Passages) {
  ending = each("\n", "\r\n")
  gap = "{ending}{each("", " ")}{ending}"
  last_ending = each("", ending, gap)
  before = List.filled_by(passages.size, name => write_passage(passages[name], name, 0, ending))
  after = List.filled_by(passages.size, name => write_passage(passages[name], name, 1, ending))
  for name in 0..passages.size {
    picked = "'top {name}',+{before[name].count(ending)}"
    notation = proposal(picked, before.join(gap) + last_ending)
    expect quote(notation, after.join(gap) + "{gap}more") == [after[name] + ending]
  }
}
