// Large texts. Work that grows with the square of their size would run out of time.

import addresses { Span, propose, quote, resolve }
import ./helpers { proposal }

test "a text of 200,000 lines is resolved, and proposed for" {
  text = List.filled_by(200_000, index => "  line {index + 1};\n").join("")
  expect quote("only ' 199999;',+1", text) == ["  line 199999;\n  line 200000;\n"]
  expect resolve("1 body", "head\n{text}") == [Span { start: 5, end: text.size + 5 }]
  expect propose(resolve("1000,190000", text)[0], text)
    == "only 'line 1000;' to only 'line 190000;'"
}

test "a span deep in a text that only repeats itself is proposed for" {
  text = "ab\n".repeat(200_000)
  expect propose(Span { start: 300_000, end: 450_000 }, text) == "100001st 'ab' to 49999th 'ab'"
}

test "a block of 400,000 lines is proposed for, whole or in part" {
  body = List.filled_by(400_000, n => "    x{n} = {n}\n").join("")
  indented = "class A(B):\n{body}\nend\n"
  expect proposal("1,400001", indented) == "only 'class A(' block"
  expect proposal("1,2", indented) == "only 'class A(B):' to only 'x0 = 0'"
  expect propose(Span { start: 2, end: 7 }, indented) == "only text 'ass A'"
  expect proposal("1,400003", "def f(\n    a,\n):\n{body}\nend\n") == "only 'def f(' block"

  braced = "class A(B) \{\n{body}}\nend\n"
  expect proposal("1,400001", braced) == "only 'class A(' block"
  expect proposal("1,400002", braced) == "only 'class A(' to block then '}'"
  expect proposal("2,400002", braced) == "only 'class A(' body to '}'"
}

test "600,000 separate lines of 20 MB are joined and subtracted by one `every`" {
  (count, logged, kept) = (600_000, "  log(1234567890)\n", "  work(12345678)\n")
  text = (logged + kept).repeat(count)
  expect quote("every 'log('", text) == List.filled(count, copy logged)
  expect quote("from 1 except every 'log('", text) == List.filled(count, copy kept)
  expect quote("every 'work(' and every 'log('", text) == [text]
  expect quote("every '(' in from 1 except every 'work('", text) == List.filled(count, copy logged)
}

test "`every` in a small scope isn't slowed by the rest of a large log" {
  lines = List.filled_by(200_000, n => "request {n + 1} took 5 ms, and its status was 200\n")
  expect quote("every 'request' until blank line or end in 1,2000", lines.join(""))
    == [lines[..2000].join("")]
}

test "nor is any other step from its matches, even if the rest is on the scope's own line" {
  step = each(
    "until text 'z' or end",
    "until blank line or end",
    "until 2nd text 'b' then text 'z' or end",
    "until +1 chars then only previous text 'z' or end",
    "to text ';'",
    "to +1 chars",
    ":1",
    ":1 to column 80",
  )

  (scope, rest) = ("ab;".repeat(5000), each("x", "x\n").repeat(20_000_000))
  notation = "every text 'a' {step} in 1:1,1:{scope.size}"
  expect resolve(notation, scope + rest) == resolve(notation, scope)
}
