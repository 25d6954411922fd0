// A block that's picked by dragging has no line ending after its closing bracket, and may have no
// indentation before its heading.

import addresses { Miss, resolve }
import ./helpers { proposal }

test "a method with a repeated heading gets its scope, and misses once it's removed" {
  method = "fn f(a) \{\n    x\n  }"
  text = "impl A \{\n  {method}\n}\nimpl B \{\n  {method}\n}\n"
  notation = proposal("2:3 to text '}'", text)
  expect notation
    == `only text 'fn f(' until block then text '}' then text '\n' in only 'impl A {' block`
  expect resolve(notation, "impl A \{\n  \n}\nimpl B \{\n  {method}\n}\n") fails Miss {
    reason: :not_found(_),
    ..,
  }
}
