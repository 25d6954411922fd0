// A block whose heading is repeated is proposed inside a scope.

import addresses { Miss, quote, resolve }
import ../helpers { classes, join_lines, proposal, quote_or_none, with_added }

test "a method whose heading is repeated is proposed inside its class" {
  notation = proposal("6,9", classes)
  expect notation == "only 'def run(' block in only 'class B:' block"

  [method] = quote("6,9", classes) else panic("it's one range")
  expect resolve(notation, classes.replace(method, "")) fails Miss { reason: :not_found(_), .. }
  expect quote(notation, with_added(classes, 4, "class Z:\n  def run():\n    pass\n")) == [method]
  expect quote(notation, with_added(classes, 5, "  def prepare():\n    pass\n")) == [method]
}

test "so is one with its closing bracket, even if it has no body" {
  text = "impl A \{\n  fn f() \{\n  }\n}\nimpl B \{\n  fn f() \{\n    x\n  }\n}\n"
  expect proposal("2,3", text) == "only 'fn f(' to block then '}' in only 'impl A \{' block"
  expect proposal("6,8", text) == "only 'fn f(' to block then '}' in only 'impl B \{' block"
  expect resolve(proposal("6,8", text), with_added(text, 7, "// done\n")) fails Miss { .. }
}

test "so is one that's dragged over, and it misses once it's removed" {
  method = "fn f(a) \{\n    x\n  }"
  text = "impl A \{\n  {method}\n}\nimpl B \{\n  {method}\n}\n"
  notation = proposal("2:3 to text '}'", text)
  expect notation
    == `only text 'fn f(' until block then text '}' then text '\n' in only 'impl A {' block`
  expect resolve(notation, "impl A \{\n  \n}\nimpl B \{\n  {method}\n}\n") fails Miss {
    reason: :not_found(_),
    ..,
  }
}

test "the scope is the nearest block with a unique heading, however far above that is" {
  text = "top:\n a:\n{"  x\n".repeat(100)}  jobs:\n   run:\n    y\n b:\n  jobs:\n   run:\n"
  expect proposal("'run:' block", text) == "only 'run:' block in only 'a:' block"
}

test "a unique comment at the margin is the scope of a block below it" {
  (above, below) = ("class A:\n# old\n", "class B:\n  def run(self):\n    b()\n")
  notation = proposal("3,4", "{above}  def run(self):\n    a()\n{below}")
  expect notation == "only 'def run(' block in only '# old' block"
  expect resolve(notation, above + below) fails Miss { reason: :not_found(_), .. }
}

test "a scope leaves out its own heading if that would match too" {
  expect proposal("2,3", "dry_run:\n run:\n  x\nother:\n run:\n")
    == "only 'run:' block in only 'dry_run:' body"
}

test "headings that only differ after 200 bytes are told apart" {
  long = "x".repeat(200)
  text = "{long}A\n {long}f\n  1\n {long}g\n{long}B\n {long}f\n"
  expect proposal("2,3", text) == "only '{long}f' block in only '{long}A' block"
}

test "a scope whose heading is wrapped is named by its first line" {
  text = "class A(\n  Base,\n):\n  def run(self):\n    a()\nclass B:\n  def run(self):\n    b()\n"
  expect proposal("4,5", text) == "only 'def run(' block in only 'class A(' block"
}

test "a scope leaves out all of its own heading if any line of that would match too" {
  text = "def load(\n  retry: int,\n):\n  try:\n    a()\ntry:\n  b()\n"
  expect proposal("4,5", text) == "only 'try:' block in only 'def load(' body"
}

// With nothing left under the `)`, the scope's body is its parameters.
test "a scoped block isn't mistaken for a parameter once it's removed" {
  (above, method) = ("struct A(\n  hook: fn run(Int),\n) \{\n", "  fn run(a) =\n    x\n")
  below = "}\nstruct B \{\n{method}}\n"
  notation = proposal("4,5", above + method + below)
  expect resolve(notation, above + below) fails addresses.Miss { reason: :not_found(_), .. }
}

test "a block that's among a heading's parameters has a scope too" {
  text = "fn f(\n  on \{\n    a\n  }\n) \{\n  b\n}\non \{\n}\n"
  expect proposal("2,4", text) == "only 'on \{' to block then '}' in only 'fn f(' block"
}

test "no other pick gets a scope" {
  expect proposal("6", classes) == "only 'class B:' then 'def run():'"
  expect proposal("6,8", classes) == "only 'class B:' then 'def run():' to only 'stop()'"
  expect proposal("7,9", classes) == "only 'class B:' then 'def run():' body"
  expect proposal("10,11", classes) == "only 'def rest(' block"
  expect proposal("2,3", "a\n b\n  c\n b\n") == "only 'a' then 'b' block"
  expect proposal("2,3", "a\n b\n  c\na\n b\n") == "'b' block"
  expect proposal("3,4", "a\n#\n b\n  c\n#\n b\n") == "only 'a' then 'b' block"
}

// Few headings are used, so that most are repeated. None has another's text in it.
type Heading = Int where 0 <= it <= 5
type Depth = Int where 0 <= it <= 3
data Row { depth: Depth, heading: Heading, is_closed: Bool }
type Rows = List<Row> where it.size <= 14

fn write_rows(rows: [Row]) -> List<Text> {
  rows.flat_map(row => {
    margin = " ".repeat(row.depth)
    opening: List<Text> = ["{margin}h{row.heading} \{"]
    if row.is_closed { opening + ["{margin} x", "{margin}}"] } else { opening }
  })
}

fn depth_of(line: Str) -> Int { line.size - line.trim_start().size }

// The index of the first line that's after the block under a heading.
fn block_end(lines: [Text], heading: Int) -> Int {
  below = lines[heading + 1..]
  heading
    + 1
    + (below.find_where(line => depth_of(line) <= depth_of(lines[heading])) else below.size)
}

fn needs_scope(lines: [Text], heading: Int, end: Int) -> Bool {
  words = lines[heading].trim()
  if lines.count(line => line.trim() == words) == 1 { return false }
  for outer in 0..heading {
    if block_end(lines, outer) >= end
        and lines.count(line => line.trim() == lines[outer].trim()) == 1
        and lines[outer..block_end(lines, outer)].count(line => line.trim() == words) == 1 {
      return true
    }
  }

  false
}

test "a block is proposed in a scope just when it needs one, and then misses once it's removed" (
  rows: Rows,
) {
  ending = each("\n", "\r\n")
  lines = write_rows(rows) + ["last", " h0 \{", " h1 \{", "  h2 \{", "   x", "  }", " h3 \{"]
  text = join_lines(lines, ending)
  for heading in 0..lines.size {
    without_bracket = block_end(lines, heading)
    is_closed = lines.get(without_bracket)?.trim() == "}"
      and (without_bracket > heading + 1 or lines[heading].ends_with("\{"))

    for end in heading + 2..=lines.size {
      is_block = end == without_bracket or (is_closed and end == without_bracket + 1)
      notation = proposal("{heading + 1},{end}", text)
      is_scoped = is_block and needs_scope(lines, heading, end)
      expect (notation, notation.contains(" in only ")) == (notation, is_scoped)
      if is_scoped {
        removed = join_lines(lines[..heading] + lines[end..], ending)
        expect (notation, quote_or_none(notation, removed)) == (notation, none)
      }
    }
  }
}
