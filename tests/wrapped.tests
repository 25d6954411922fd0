// A block goes on past the `)` of a heading that's wrapped over several lines.

import addresses { propose, quote, resolve }

const python =
  "def load(\n    path,\n    strict,\n):\n    read(path)\n    check()\n\ndef save():\n    pass\n"

const go = "func load(\n\tp string,\n) (\n\tint,\n) \{\n\tif p \{\n\t\ta()\n\t}\n\tb()\n}\n"

// A proposal for the one span that another selector names.
fn proposal(notation: Str, text: Str) -> Text { propose(resolve(notation, text)[0], text) }

test "a block goes on past its `)`, and its body is what's under that" {
  expect quote("only 'def load(' block", python) == quote("1,6", python)
  expect quote("only 'def load(' body", python) == quote("5,6", python)
  expect quote("only 'check' in only 'def load(' block", python) == quote("6", python)
}

test "that may happen more than once" {
  expect quote("only 'func load(' to block then '}'", go) == [go]
  expect quote("only 'func load(' body", go) == quote("6,9", go)
}

test "a `)` with nothing indented under it still ends a block" {
  text = "xs = (\n  1,\n)\n{each("ys = 2\n", "", "\n", ")\n  2\n")}"
  expect quote("only 'xs = (' block", text) == quote("1,2", text)
  expect quote("only 'xs = (' to block then ')'", text) == quote("1,3", text)
}

test "so does any other bracket, and a `)` that doesn't line up" {
  text = " f(\n  a\n{each(" ]:\n  b", " }:\n  b", "):\n  b", " ):\n\t\tb", " x):\n  b")}\n"
  expect quote("1 block", text) == quote("1,2", text)
}

test "a proposal names the block or its body by its first line" {
  expect proposal("1,6", python) == "only 'def load(' block"
  expect proposal("5,6", python) == "only 'def load(' body"
  expect proposal("4,5", "def load(\n  path,\n):\n\n  check()\n") == "only 'def load(' body"
  expect proposal("1,10", go) == "only 'func load(' to block then '}'"
  expect proposal("6,9", go) == "only 'func load(' body"
  expect proposal("6,10", go) == "only 'func load(' body to '}'"
}

test "so does a scope" {
  text = "class A(\n  Base,\n):\n  def run(self):\n    a()\nclass B:\n  def run(self):\n    b()\n"
  expect proposal("4,5", text) == "only 'def run(' block in only 'class A(' block"
}

test "a scope leaves out all of its own heading if any line of that would match too" {
  text = "def load(\n  retry: int,\n):\n  try:\n    a()\ntry:\n  b()\n"
  expect proposal("4,5", text) == "only 'try:' block in only 'def load(' body"
}

test "a block that's among a heading's parameters has a scope too" {
  text = "fn f(\n  on \{\n    a\n  }\n) \{\n  b\n}\non \{\n}\n"
  expect proposal("2,4", text) == "only 'on \{' to block then '}' in only 'fn f(' block"
}
