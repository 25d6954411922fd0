// A whole block, body or paragraph is proposed as one, so that its quote grows with it.

import addresses { quote }
import ../helpers { proposal, with_added }
import ./samples { code }

test "a block or a paragraph is named as one" {
  expect proposal("2,4", code) == "only 'fn area(' block"
  expect proposal("7,10", code) == "only 'fn perimeter(' to block then '}'"
  expect proposal("1,5", code) == "only '// Shapes' until blank line"
}

test "so is a body, by its heading" {
  expect proposal("3,4", code) == "only 'fn area(' body"
  expect proposal("8,10", code) == "only 'fn perimeter(' body to '}'"
}

test "a function is a paragraph if it's picked with its decorator" {
  text = "@cache\ndef f():\n  a()\n\nx = 1\n"
  expect proposal("1,3", text) == "only '@cache' until blank line"
  expect proposal("2,3", text) == "only 'def f(' block"
}

test "a proposal for a block follows it when it grows" {
  edited = code.replace("  total = 4 * side\n", "  total = 2 * side\n\n  total *= 2\n")
  expect quote(proposal("7,10", code), edited) == quote("7,12", edited)
}

test "a proposal for a paragraph's last lines only grows if it has the whole paragraph" {
  text = "open()\nread()\nclose()\n\nexit()\n"
  edited = with_added(text, 3, "log()\n")
  expect quote(proposal("2,3", text), edited) == ["read()\nclose()\n"]
  expect quote(proposal("1,3", text), edited) == ["open()\nread()\nclose()\nlog()\n"]
}

test "a proposal for the text's last paragraph follows it when it grows" {
  notation = proposal("3,4", "# Setup\n\nUnpack it.\nRun it.\n")
  expect quote(notation, "# Setup\n\nUnpack it.\nRun it.\nReboot.\n\n# Use\n")
    == ["Unpack it.\nRun it.\nReboot.\n"]
}

table Shape | indentation: Str | closing: Str? {
  paragraph | ""               | none
  block     | "  "             | none
  braces    | "  "             | "}"
}

type Length = Int where 1 <= it <= 3

// A passage has a first line, and `length` more before any closing brace.
data Passage { shape: Shape, length: Length }
type Passages = List<Passage> where 1 <= it.size <= 5

fn write_passage(passage: Passage, name: Int, added: Int, ending: Str) -> Text {
  var lines = List.filled_by(
    passage.length + added,
    index => "{passage.shape.indentation}line {name}.{index}",
  )

  lines.insert(0, "top {name}")
  if passage.shape.closing is some(closing) { lines.push(closing) }
  lines.join(ending)
}

test "a proposal for any paragraph or block follows it when it grows" (passages: Passages) {
  ending = each("\n", "\r\n")
  gap = "{ending}{each("", " ")}{ending}"
  last_ending = each("", ending, gap)
  before = List.filled_by(passages.size, name => write_passage(passages[name], name, 0, ending))
  after = List.filled_by(passages.size, name => write_passage(passages[name], name, 1, ending))
  for name in 0..passages.size {
    picked = "'top {name}',+{before[name].count(ending)}"
    notation = proposal(picked, before.join(gap) + last_ending)
    expect quote(notation, after.join(gap) + "{gap}more") == [after[name] + ending]
  }
}
