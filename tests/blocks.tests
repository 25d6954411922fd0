import addresses { Miss, quote, resolve }
import ./helpers { complaint, wrapped_chain, wrapped_go, wrapped_python }

const python = "class A:\n  def f():\n    a\n\n    b\n\n  def g(): c\n\nrest\n"
const braces = "fn f(\n  x: Int,\n) \{\n  if x \{\n    a\n  }\n}\nfn g() \{}\n"

test "a block has the lines indented under its heading, and the blank lines between them" {
  expect quote(each("'def f' block", "text 'f()' block", "2 block"), python)
    == ["  def f():\n    a\n\n    b\n"]
  expect quote("'def f' body", python) == ["    a\n\n    b\n"]
  expect quote(each("'class' block", "start block"), python) == quote("1,7", python)
}

test "a block may run to the end of the text" {
  expect quote("1 body", "a\r\n\tb\r\n\r\n\t c") == ["\tb\r\n\r\n\t c"]
}

test "a line with nothing under it is a block with no body" {
  expect quote("'def g' block", python) == ["  def g(): c\n"]
  expect complaint("'def g' body", python) == "body: nothing is indented under line 7"
}

test "an offset takes in a closing brace" {
  expect quote("'if x' to block +1", braces) == ["  if x \{\n    a\n  }\n"]
}

test "a search takes in a closing brace, even after a blank line" {
  function = "fn f() \{\n  if x \{\n    a\n  }\n{each("", "\n")}}\n"
  expect quote("'fn f' to block then '}'", "{function}fn g() \{}\n") == [function]
}

test "a heading may have several lines" {
  expect quote("'fn f' to ') \{' block +1", braces) == quote("1,7", braces)
  expect quote(`'Int,\n)' block`, braces) == quote("2,3", braces)
}

test "a block isn't guessed" {
  expect complaint("4 block", python) == "block: line 4 is blank, so it can't begin a block"
  expect resolve("end block", python) fails Miss { reason: :no_such_line(10, 9), .. }
  expect complaint("1 block", "\ta\n\t\tb\n        c\n")
    == "block: lines 1 and 3 mix tabs and spaces, so neither is plainly indented further"
}

test "a block goes on past its wrapped heading's `)`, and its body is what's under that" {
  expect quote("only 'def load(' block", wrapped_python) == quote("1,6", wrapped_python)
  expect quote("only 'def load(' body", wrapped_python) == quote("5,6", wrapped_python)
  expect quote("only 'check' in only 'def load(' block", wrapped_python)
    == quote("6", wrapped_python)
}

test "that may happen more than once" {
  expect quote("only 'func load(' to block then '}'", wrapped_go) == [wrapped_go]
  expect quote("only 'func load(' body", wrapped_go) == quote("6,9", wrapped_go)
}

test "a chain of methods under a call's `)` is its body" {
  expect quote("1 block", wrapped_chain) == quote("1,4", wrapped_chain)
  expect quote("1 body", wrapped_chain) == quote("4", wrapped_chain)
  expect quote("3 block", wrapped_chain) == quote("3,4", wrapped_chain)
}

test "`every` and a scope see all of a wrapped heading" {
  text = "def a(\n  x,\n):\n  log(1)\n  go()\ndef b():\n  log(2)\n  stop()\n"
  expect quote("every 'def ' body except every 'log('", text) == ["  go()\n", "  stop()\n"]
  expect complaint("only 'def a(' block in 1,3", text)
    == "block: it leads outside its scope, which is on lines 1 to 3"
}

test "a `)` with nothing indented under it still ends a block" {
  text = "xs = (\n  1,\n)\n{each("ys = 2\n", "", "\n", ")\n  2\n")}"
  expect quote("only 'xs = (' block", text) == quote("1,2", text)
  expect quote("only 'xs = (' to block then ')'", text) == quote("1,3", text)
}

test "so does any other bracket, and a `)` that doesn't line up" {
  text = " f(\n  a\n{each(" ]:\n  b", " }:\n  b", "):\n  b", " ):\n\t\tb", " x):\n  b")}\n"
  expect quote("1 block", text) == quote("1,2", text)
}
