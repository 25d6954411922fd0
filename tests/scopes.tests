import addresses { Miss, Span, quote, resolve }
import ./helpers { classes, complaint, lines_of_classes, syntax_error }

test "a search sees and counts only the matches in its scope" {
  expect resolve("only 'def run' block in only 'class B' block", classes)
    == lines_of_classes([(6, 9)])
  expect resolve("last 'log(' in 'def run' block in 'class B' block", classes)
    == lines_of_classes([(9, 9)])
  expect resolve("only 'log(' in 'class B' block", classes) fails Miss {
    reason: :not_unique(7, 9),
    ..,
  }

  expect resolve("4th 'log(' in 'class B' block", classes) fails Miss {
    reason: :too_few_matches(3),
    ..,
  }

  absent = each(
    "'def rest' in 'class A' block",
    "'stop' then previous 'class' in 6,9",
    "text 'stop' in text 'sto'",
  )
  expect resolve(absent, classes) fails Miss { reason: :not_found(:outside(_)), .. }
}

test "lines and edges are those of the scope" {
  (range, first, last) = each(
    ("2,3", 6, 7),
    ("last line", 11, 11),
    ("until 'stop'", 5, 7),
    ("after 'stop'", 9, 11),
    ("'def rest' until 'def ' or end", 10, 11),
    ("start to end", 5, 11),
    ("end -1", 11, 11),
  )

  expect resolve("{range} in 'class B' block", classes) == lines_of_classes([(first, last)])
}

test "line 1 is the first that the scope touches, even if it only has a part of it" {
  expect resolve("2 in 6:5,8:5", classes) == lines_of_classes([(7, 7)])
  expect resolve("{each("1", "last line")} in 6:5,8:5", classes) fails Miss {
    reason: :outside_scope(6, 8),
    ..,
  }
}

test "`in` binds more loosely than `to`, and more tightly than `and` and `except`" {
  expect resolve("1 and 2 in 'class C' block", classes) == lines_of_classes([(1, 1), (13, 13)])
  expect resolve("2 in 'class C' block and 1", classes) == lines_of_classes([(1, 1), (13, 13)])
  expect resolve("2 to 3 in 5 to 9 except 1 in from 7", classes) == lines_of_classes([(6, 6)])
}

test "a step that leaves the scope is a miss, and isn't cut to fit" {
  expect resolve("'def run' block in 5,8", classes) fails Miss {
    part: "block",
    offset: 10,
    reason: :outside_scope(5, 8),
    match_line: none,
  }

  (notation, part, first, last) = each(
    ("5 in 'class A' block", "5", 1, 4),
    ("'go' until +1 in 'class A' block", "+1", 1, 4),
    ("'stop' to 'log' +1 or end in 6,9", "+1", 6, 9),
    ("'top' in text 'stop()'", "'top'", 8, 8),
    ("1 -1 +1 in 6,9", "-1", 6, 9),
    ("start -1 chars in 6,9", "-1 chars", 6, 9),
    ("1 in 1 block in 5,8", "block", 5, 8),
  )

  offset = notation.find_bytes(part) else panic("each part is in its selector")
  expect resolve(notation, classes) fails Miss {
    part,
    offset,
    reason: :outside_scope(first, last),
    match_line: none,
  }

  expect quote("text 'top' in text 'stop()'", classes) == ["top"]
}

test "an empty scope has edges, but no lines" {
  (scope, at, line) = each(("start", 0, 1), ("after 1 until 2", 2, 2), ("end", 4, 2))
  expect resolve("start to end in {scope}", "a\nb\n") == [Span.at(at)]
  for place in ["1", "9", "last line"] {
    expect complaint("{place} in {scope}", "a\nb\n")
      == "{place}: it leads outside its scope, which is on line {line}"
    expect complaint("{place} in start", "") == "{place}: the text is empty"
  }
}

test "a message has the text's own line numbers" {
  expect complaint("'def run' block in 5,8", classes)
    == "block: it leads outside its scope, which is on lines 5 to 8"
  expect complaint("9 in 12,14", classes) == "9: there's no line 20, as the text has 14 lines"
  expect complaint("1:20 in 5,8", classes)
    == ":20: there's no column 20, as line 5 has 8 characters"
  expect complaint("3,1 in 5,8", classes)
    == "3,1: its end, on line 5, doesn't come after its start, on line 7"
  expect complaint("1 except 2 in 5,8", classes)
    == "2 in 5,8: it starts on line 6, and takes nothing from what was selected"
}

test "a scope's miss comes before that of the range in it" {
  expect resolve("'x' in 'y' in 'z'", classes) fails Miss { part: "'z'", offset: 14, .. }
}

test "`in` needs a range on each side" {
  expect syntax_error("1 in") == "4: expected a place, such as 10 or 'Setup'"
  expect syntax_error("in 1") == "0: expected a place, such as 10 or 'Setup'"
  expect syntax_error("1 in +1") == "5: this needs a place before it, as in end -3"
}
