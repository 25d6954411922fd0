test "a literal that's written reads back the same" (literal: Literal) {
  written = write(literal)
  var input = scan.new(written)
  expect parse(edit input) == literal and input.is_at_end()
  expect not written.chars.any(char => char.is_unsafe_to_print())
}

test "a literal is written with few escapes" {
  expect write("it's") == `"it's"`
  expect write(`'"\`) == `'\'"\\'`
  expect write("é\t\r\n\u{1b}\u{202e}") == `'é\t\r\n\u{1b}\u{202e}'`
}

test "a code point may be written in either case, and with zeros before it" {
  var input = scan.new(each(`'\u{e9}'`, `'\u{E9}'`, `'\u{0000e9}'`))
  expect parse(edit input) == "é"
}
