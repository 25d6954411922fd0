// A block that's picked by dragging has no line ending after its closing bracket, and may have no
// indentation before its heading.

import addresses { Miss, Span, propose, quote, resolve }
import ./helpers { proposal }

test "a function that's dragged over grows, and its parameters may change" {
  notation = propose(Span { start: 0, end: 20 }, "fn a() \{\n  start()\n}\nfn b() \{\n  y()\n}\n")
  expect notation == `only 'fn a(' until block then text '}' then text '\n'`

  grown = "fn a(n) \{\n  if x \{\n    stop()\n  }\n  start()\n}"
  expect quote(notation, "{grown}\nfn b() \{\n  y()\n}\n") == [grown]
}

test "so does one that's picked from after its indentation, with more after its bracket" {
  notation = proposal("2:3 to text '});'", "mod m \{\n  on(x, () => \{\n    go()\n  });\n}\n")
  grown = "on(x, () => \{\n    off(y, () => \{\n    });\n    go()\n  });"
  expect quote(notation, "mod m \{\n  {grown}\n}\n") == [grown]
}

test "so does a body, even once its heading is wrapped" {
  below = "\nfn b() \{\n  y()\n}\n"
  notation = propose(Span { start: 9, end: 16 }, "fn a() \{\n  x()\n}{below}")
  expect notation == `only 'fn a(' body until text '}' then text '\n'`

  grown = "  if n \{\n  }\n  x()\n}"
  expect quote(notation, "fn a(\n  n,\n) \{\n{grown}{below}") == [grown]
}

test "it's the same at the end of a text, and with CR LF" {
  expect proposal("text 'fn' to end", "  fn f(a) \{\n    x\n  }")
    == "only text 'fn f(' to block then '}'"
  expect proposal("1 to text '}'", "fn f(a) \{\r\n  x\r\n}\r\n")
    == `only 'fn f(' until block then text '}' then text '\r\n'`
}

test "a pick that has only part of the closing line, or only that line, isn't a block" {
  expect proposal("1 to text '}'", "on(() => \{\n  x\n});\n")
    == "only 'on(() => \{' to only text '}'"
  expect proposal("text '}'", "f \{\n}\ng \{\n}\n") == "after only 'f \{' to text '}'"
}

test "a method with a repeated heading gets its scope, and misses once it's removed" {
  method = "fn f(a) \{\n    x\n  }"
  text = "impl A \{\n  {method}\n}\nimpl B \{\n  {method}\n}\n"
  notation = proposal("2:3 to text '}'", text)
  expect notation
    == `only text 'fn f(' until block then text '}' then text '\n' in only 'impl A {' block`
  expect resolve(notation, "impl A \{\n  \n}\nimpl B \{\n  {method}\n}\n") fails Miss {
    reason: :not_found(_),
    ..,
  }
}
