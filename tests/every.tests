import addresses { Miss, Span, quote, resolve }
import ./helpers { classes, complaint, lines_of_classes, syntax_error }

test "the rest of the range is worked out from each match, and the results are joined" {
  expect resolve("every 'def run' block", classes) == lines_of_classes([(2, 4), (6, 9), (13, 14)])
  expect resolve("every 'def ' in 'class B' block", classes) == lines_of_classes([(6, 6), (10, 10)])
  expect resolve("every 'class' until 'class' or end", classes) == lines_of_classes([(1, 14)])
  expect resolve("from every 'log(' then previous 'def' to +0 and 14", classes)
    == lines_of_classes([(2, 2), (6, 6), (10, 10), (14, 14)])
  expect quote("after every blank line to +1", "a\n\nb\nc\n\nd\n") == ["b\n", "d\n"]
}

test "matches that overlap are all taken, and so are those on one line" {
  expect resolve("every text 'aa'", "aaa b") == [Span { start: 0, end: 3 }]
  expect quote("every text 'é'", "é é\né") == ["é", "é", "é"]
}

test "results may come in any order" {
  expect quote("every ':' block +1", "a:\n b:\n  c\n d\n e\nf\n") == [" d\n", "f\n"]
}

test "a subtraction only needs one of the results to take something" {
  expect resolve("'def run' block in 'class B' block except every 'log('", classes)
    == lines_of_classes([(6, 6), (8, 8)])
  expect resolve("'class B' block except every 'log(' in 'def rest' block", classes)
    == lines_of_classes([(5, 10)])
  expect complaint("'class C' block except every 'log('", classes)
    == "every 'log(': it starts on line 3, and takes nothing from what was selected"
  expect resolve("7 and 9 except every 'log('", classes) fails Miss { reason: :nothing_left, .. }
}

test "the README's method is quoted without its logging" {
  expect quote("only 'def run(' block in only 'class B' block except every 'log('", classes)
    == ["  def run():\n", "    stop()\n"]
}

test "it's the join of the results that's subtracted" {
  expect resolve("1 and after 2 until 3 except every 'x'", "ax\nx\nx\n") fails Miss {
    reason: :nothing_left,
    ..,
  }

  expect complaint("1 except after every text 'b' until text 'c'", "abcd")
    .ends_with("takes nothing from what was selected")
  expect quote("1 except after every text 'b' until text 'c'", "abc b-c") == ["abc b", "c"]
}

test "it misses if there's no match" {
  expect resolve("every 'nope'", classes) fails Miss {
    part: "every 'nope'",
    offset: 0,
    reason: :not_found(:nowhere),
    match_line: none,
  }

  expect resolve("1,4 except every 'log(' in 'class C' block", classes) fails Miss {
    reason: :not_found(:outside(3)),
    ..,
  }
}

test "it misses as the range does from the first match that misses, and names that match's line" {
  expect resolve("every 'def run' to 'log('", classes) fails Miss {
    part: "'log('",
    offset: 19,
    reason: :not_found(:outside(3)),
    match_line: 13,
  }

  expect complaint("every 'def run' to 'log('", classes)
    == "'log(': from the match on line 13, there's no match in the part that was searched, but line 3 has one"
  expect complaint("every '(' body", classes)
    == "body: from the match on line 3, nothing is indented under line 3"
  expect resolve("every 'log(' to 8", classes) fails Miss {
    reason: :reversed(9, 8),
    match_line: 9,
    ..,
  }
}

test "a match whose line sticks out of the scope isn't skipped" {
  expect resolve("every 'log(' in 3,7:8", classes) fails Miss {
    part: "every 'log('",
    offset: 0,
    reason: :outside_scope(3, 7),
    match_line: 7,
  }

  expect quote("every text 'log(' in 3,7:8", classes) == ["log(", "log("]
  expect quote("every text 'log(' in 3,7:7", classes) == ["log("]
}

test "`every` can only go on the search that begins a range's start" {
  for before in [
    "1 to ", "to ", "1 then ", "every 'y' then ", "2nd ", "only ", "first ", "last ", "every ",
    "1 in 2,",
  ] {
    expect syntax_error("{before}every 'x'")
      == "{before.size}: `every` can only begin a range's start, as in every 'x' to +1"
  }

  for before in ["1 in ", "1 in after ", "every 'y' in 2 in "] {
    expect syntax_error("{before}every 'x'")
      == "{before.size}: a scope is one span, so it can't have `every`"
  }
}

test "it takes the place of a number or `only`, and needs something to search for" {
  expect syntax_error("every last 'x'") == "0: use `every` or `last`, not both"
  for rest in ["3", "", "2nd 'x'", "first 'x'", "only 'x'", "previous 'x'", "line", "end"] {
    expect syntax_error("every {rest}")
      == "6: expected something to search for, such as 'Setup' or blank line"
  }
}
