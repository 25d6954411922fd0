fn all_of(text: Str) -> Span { Span { start: 0, end: text.size } }

test "matches are numbered from either end, and may overlap" {
  text = "aaa éaa"
  expect [1, 2, 3].map(n => nth(text, :literal("aa"), all_of(text), n).start) == [0, 1, 6]
  expect [1, 2, 3].map(n => nth_last(text, :literal("aa"), all_of(text), n).start) == [6, 1, 0]
  expect nth(text, :literal("aa"), all_of(text), 4) fails TooFew { found: 3 }
  expect nth_last(text, :literal("é"), all_of(text), 2) fails TooFew { found: 1 }
}

test "a match that sticks out of the region doesn't count" {
  expect only("abababa", :literal("aba"), Span { start: 1, end: 6 }) == Span { start: 2, end: 5 }
  expect nth(" \n \n", :blank_line, Span { start: 1, end: 3 }, 1) fails TooFew { found: 0 }
}

test "a unique search fails on a second match, even one that overlaps the first" {
  expect only("aaa", :literal("aa"), all_of("aaa")) fails Ambiguous { .. }
  expect only("aaa", :literal("b"), all_of("aaa")) fails TooFew { found: 0 }
}

test "a blank line may have spaces and tabs, and the end of the text isn't one" {
  text = "\na \n \t\r\n b\n"
  expect nth(text, :blank_line, all_of(text), 1) == Span { start: 0, end: 1 }
  expect nth_last(text, :blank_line, all_of(text), 1) == Span { start: 4, end: 8 }
  expect nth(text, :blank_line, all_of(text), 3) fails TooFew { found: 2 }
  expect only("a\n ", :blank_line, all_of("a\n ")) == Span { start: 2, end: 3 }
}
