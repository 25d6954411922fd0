// A proposal for a block whose heading is wrapped over several lines, or comes to be.

import addresses { propose, quote, resolve }
import ../helpers { join_lines, proposal, wrapped_chain, wrapped_go, wrapped_python }

test "a proposal names the block or its body by its first line" {
  expect proposal("1,6", wrapped_python) == "only 'def load(' block"
  expect proposal("5,6", wrapped_python) == "only 'def load(' body"
  expect proposal("4,5", "def load(\n  path,\n):\n\n  check()\n") == "only 'def load(' body"
  expect proposal("1,10", wrapped_go) == "only 'func load(' to block then '}'"
  expect proposal("6,9", wrapped_go) == "only 'func load(' body"
  expect proposal("6,10", wrapped_go) == "only 'func load(' body to '}'"
}

test "a call and the chain under its `)` are proposed as a block, and so are that `)` and chain" {
  expect proposal("1,4", wrapped_chain) == "only 'xs = f(' block"
  expect proposal("3,4", wrapped_chain) == "only '1,' then ')' block"
}

test "a proposal doesn't follow its block past a `where` that lines up with the `)`" {
  notation = proposal("1,2", "fn f<T>(a: T) \{\n    x()\n}\n")
  expect notation == "only 'fn f<T>(' block"
  expect quote(notation, "fn f<T>(\n    a: T,\n)\nwhere\n    T: C,\n\{\n    x()\n}\n")
    == ["fn f<T>(\n    a: T,\n"]
}

// The ways that a formatter may lay out a heading.
type Layout = one_line | wrapped | no_parameters | spaced | nested | twice

fn heading_of(name: Str, layout: Layout, opening: Str) -> List<Text> {
  parameters: List<Text> = match layout {
    :one_line => return ["{name}(a){opening}"]
    :wrapped => ["  a,", "  b,"]
    :no_parameters => []
    :spaced => ["", "  a,", ""]
    :nested => ["  a = g(", "    1,", "  ),", "  b = \{},"]
    :twice => ["  a,", ") (", "  Int,"]
  }

  ["{name}("] + parameters + ["){opening}"]
}

// A function's text, in the parts that may be picked.
data Function { heading: Text, body: Text, closing: Text }

fn function_of(layout: Layout, closing: Str, margin: Str, ending: Str) -> Function {
  opening = match closing {
    "}" => " \{"
    ")" => " = ("
    "]" => " = ["
    else => ":"
  }

  Function {
    heading: join_lines(heading_of("fn load", layout, opening), ending, margin),
    body: join_lines(["  x", "  if (y) \{", "    z[0]", "  }"], ending, margin),
    closing: if closing.is_empty() { "" } else { margin + closing + ending },
  }
}

// What's above a pick, the pick, and what's below it.
data Passage { above: Text, picked: Text, below: Text }

fn Function.pick(self, has_heading: Bool, has_closing: Bool) -> Passage {
  (above, heading) = if has_heading { ("", @heading) } else { (@heading, "") }
  (closing, below) = if has_closing { (@closing, "") } else { ("", @closing) }
  Passage { above, picked: heading + @body + closing, below }
}

fn Passage.text(self) -> Text { @above + @picked + @below }

fn expect_to_follow(before: Passage, after: Passage) {
  span = addresses.Span { start: before.above.size, end: before.above.size + before.picked.size }
  notation = propose(span, before.text())
  expect (notation, quote(notation, after.text())) == (notation, [after.picked])
}

test "a proposal quotes just the same block or body, however its heading is laid out afterward" {
  (margin, ending) = each(("", "\n"), ("\t", "\r\n"))
  (closing, has_heading, has_closing) =
    (each("", "}", ")", "]"), each(true, false), each(true, false))
  passages = Layout.all.map(layout => {
    var passage = function_of(layout, closing, margin, ending).pick(has_heading, has_closing)
    passage.below += join_lines(["", "fn save(a) \{", "  x[0]", "}"], ending, margin)
    passage
  })

  for before in passages {
    for after in passages { expect_to_follow(before, after) }
  }
}

// A method of a class, when a later class has one with the same heading.
fn method_of(outer: Layout, inner: Layout, closing: Str) -> Passage {
  method = function_of(inner, closing, "  ", "\n").pick(true, true).picked
  above = join_lines(heading_of("class A", outer, ":") + ["  fn first(): 1"], "\n")
  Passage { above, picked: method, below: "class B:\n{method}" }
}

test "so does one with a scope, and it still misses once its block is removed" {
  closing = each("", "}")
  before = method_of(each(Layout.all), each(Layout.all), closing)
  for outer in Layout.all {
    for inner in Layout.all { expect_to_follow(before, method_of(outer, inner, closing)) }
  }

  span = addresses.Span { start: before.above.size, end: before.above.size + before.picked.size }
  expect resolve(propose(span, before.text()), before.above + before.below) fails addresses.Miss {
    reason: :not_found(_),
    ..,
  }
}
