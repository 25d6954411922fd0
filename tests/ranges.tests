import addresses { Miss, Span, quote, resolve }
import ./helpers { complaint, syntax_error }

const text = "one\ntwo\nthree\nfour"

test "a number names a line, with its ending" {
  expect resolve(each("2", "line 2", " 002 "), text) == [Span { start: 4, end: 8 }]
  expect quote(each("4", "$", "last line"), text) == ["four"]
}

test "each end of a range can be included or left out" {
  expect quote(each("1,3", "1 to 3", "from 1 to 3"), text) == ["one\ntwo\nthree\n"]
  expect quote("1 until 3", text) == ["one\ntwo\n"]
  expect quote("after 1 to 3", text) == ["two\nthree\n"]
  expect quote("after 1 until 3", text) == ["two\n"]
  expect quote("2,2", text) == ["two\n"]
}

test "a range with one end runs to the edge of the text" {
  expect quote(each("from 3", "after 2", "3,$", "3 to end"), text) == ["three\nfour"]
  expect quote(each("to 2", ",2", "until 3", "start to 2"), text) == ["one\ntwo\n"]
}

test "a range with nothing in it is an empty span" {
  expect resolve("after 1 until 2", text) == [Span.at(4)]
  expect resolve(each("after 4", "end"), text) == [Span.at(18)]
  expect resolve("start to end", "") == [Span.at(0)]
}

test "a line past the end is a miss, and isn't clipped" {
  expect resolve("2,5", text) fails Miss {
    part: "5",
    offset: 2,
    reason: :no_such_line(line: 5, line_count: 4),
    match_line: none,
  }

  expect complaint("2", "one\n") == "2: there's no line 2, as the text has 1 line"
  expect complaint("last line", "") == "last line: the text is empty"
}

test "a range that runs backward is a miss" {
  backward = each("3,1", "3,2", "2 until 2", "after 2 to 2", "after 2 until 2", "end to 4")
  expect resolve(backward, text) fails Miss { reason: :reversed(_, _), .. }
  expect complaint("3,1", text)
    == "3,1: its end, on line 1, doesn't come after its start, on line 3"
}

test "a syntax error says where it is" {
  expect syntax_error("") == "0: expected a place, such as 10 or 'Setup'"
  expect syntax_error("1 until") == "7: expected a place, such as 10 or 'Setup'"
  expect syntax_error("1,2,3") == "3: expected `and`, `except` or the end of the selector"
  expect syntax_error("1 tomorrow") == "2: expected `and`, `except` or the end of the selector"
  expect syntax_error("line x") == "5: expected a number"
  expect syntax_error("1,0") == "2: lines are counted from 1"
  expect syntax_error("99999999999999999999") == "0: this number is too large for any text"
}
