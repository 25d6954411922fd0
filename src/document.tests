fn lines_of(text: Str) -> List<Text> {
  document = Document(text)
  List.filled_by(document.line_count(), index => {
    line = document.line(index + 1) else panic("the line was counted")
    copy text[line.start..line.end]
  })
}

test "a line includes its ending, and the last one needs none" {
  expect lines_of("").is_empty()
  expect lines_of("\n") == ["\n"]
  expect lines_of("a\n") == ["a\n"]
  expect lines_of("a\r\n\né\rb") == ["a\r\n", "\n", "é\rb"]
}

test "there's no line 0, and none after the last" {
  expect Document("a\nb\n").line(each(-1, 0, 3)) is none
}

test "an offset between two lines has one behind it" {
  document = Document("ab\ncd\n")
  expect List.filled_by(7, at => document.lines_ended_by(at)) == [0, 0, 0, 1, 1, 1, 2]
  expect List.filled_by(7, at => document.lines_begun_before(at)) == [0, 1, 1, 1, 2, 2, 2]
}
