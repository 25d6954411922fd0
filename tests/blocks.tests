import addresses { Miss, quote, resolve }
import ./helpers { complaint }

const python = "class A:\n  def f():\n    a\n\n    b\n\n  def g(): c\n\nrest\n"
const braces = "fn f(\n  x: Int,\n) \{\n  if x \{\n    a\n  }\n}\nfn g() \{}\n"

test "a block has the lines indented under its heading, and the blank lines between them" {
  expect quote(each("'def f' block", "text 'f()' block", "2 block"), python)
    == ["  def f():\n    a\n\n    b\n"]
  expect quote("'def f' body", python) == ["    a\n\n    b\n"]
  expect quote(each("'class' block", "start block"), python) == quote("1,7", python)
}

test "a block may run to the end of the text" {
  expect quote("1 body", "a\r\n\tb\r\n\r\n\t c") == ["\tb\r\n\r\n\t c"]
}

test "a line with nothing under it is a block with no body" {
  expect quote("'def g' block", python) == ["  def g(): c\n"]
  expect complaint("'def g' body", python) == "body: nothing is indented under line 7"
}

test "an offset takes in a closing brace" {
  expect quote("'if x' to block +1", braces) == ["  if x \{\n    a\n  }\n"]
}

test "a search takes in a closing brace, even after a blank line" {
  function = "fn f() \{\n  if x \{\n    a\n  }\n{each("", "\n")}}\n"
  expect quote("'fn f' to block then '}'", "{function}fn g() \{}\n") == [function]
}

test "a heading may have several lines" {
  expect quote("'fn f' to ') \{' block +1", braces) == quote("1,7", braces)
  expect quote(`'Int,\n)' block`, braces) == quote("2,3", braces)
}

test "a block isn't guessed" {
  expect complaint("4 block", python) == "block: line 4 is blank, so it can't begin a block"
  expect resolve("end block", python) fails Miss { reason: :no_such_line(10, 9), .. }
  expect complaint("1 block", "\ta\n\t\tb\n        c\n")
    == "block: lines 1 and 3 mix tabs and spaces, so neither is plainly indented further"
}
