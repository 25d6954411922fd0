import addresses { Miss, Span, quote, resolve }
import ./helpers { complaint, syntax_error }

const text = "a\nb\nc\nd\ne\nf\n"

test "joined ranges come in the order of the text" {
  expect quote("5,6 and 1 and 'c'", text) == ["a\n", "c\n", "e\nf\n"]
}

test "ranges that overlap or touch are merged" {
  expect quote(each("1,3 and 2,4", "1,2 and 3,4", "1 and 4 and 2,3", "1,4 and 2"), text)
    == ["a\nb\nc\nd\n"]
}

test "a subtraction can split, shorten or remove spans" {
  expect quote("1,5 except 'c'", text) == ["a\nb\n", "d\ne\n"]
  expect quote("1,4 except from 3", text) == ["a\nb\n"]
  expect quote("1 and 3 and 5,6 except 1:2,5", text) == ["a", "f\n"]
}

test "parts apply from left to right" {
  expect quote("1,5 except 2,4 and 3", text) == ["a\n", "c\n", "e\n"]
  expect quote("1,5 and 3 except 2,4", text) == ["a\n", "e\n"]
}

test "an empty span stays, unless another takes it in" {
  expect resolve("1 and end", text) == [Span { start: 0, end: 2 }, Span.at(12)]
  expect quote("6 and end", text) == ["f\n"]
  expect quote("1 and after 2 until 3 and 5 except 2,5", text) == ["a\n"]
}

test "a subtraction has to take something, and leave something" {
  expect complaint("1,2 except 'c'", text)
    == "'c': it starts on line 3, and takes nothing from what was selected"
  expect resolve("1,4 except after 1 until 2", text) fails Miss {
    reason: :nothing_subtracted(2),
    ..,
  }

  expect complaint("2 except 1,3", text) == "1,3: subtracting it leaves nothing"
}

test "a miss in any part is a miss of the whole selector" {
  expect resolve("1 and 'x'", text) fails Miss { part: "'x'", offset: 6, .. }
  expect resolve("1,6 except 5,7", text) fails Miss { part: "7", .. }
  expect syntax_error("1 and") == "5: expected a place, such as 10 or 'Setup'"
}
