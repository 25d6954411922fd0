// The claims about resolving begin with a parsed selector, so a number that the parser changed
// would get past them all.

fn last_move(notation: Str) -> Move {
  steps = parse(notation)[0].range.start.steps
  steps[steps.size - 1].move
}

fn expect_number_is_kept(number: Count) {
  expect last_move("{number}") == :line(number)
  expect last_move("line 00{number}") == :line(number)
  expect last_move("1:{number}") == :column(number)
  expect last_move("1 column {number}") == :column(number)
  expect last_move("1 +{number}") == :lines_after(number)
  expect last_move("1 -{number} lines") == :lines_before(number)
  expect last_move("1 +{number} chars") == :chars_after(number)
  expect last_move("1 -{number} chars") == :chars_before(number)
  for direction in Direction.all {
    word = if direction is :next { "" } else { direction.name }
    expect last_move("1 then {number}th {word} blank line")
      == :search(Search { pattern: :blank_line, pick: :nth(number), direction, names_lines: true })
  }
}

test "any number is read as it's written" (number: Count) { expect_number_is_kept(number) }

test "so are the largest" { expect_number_is_kept(each(1 << 31, (1 << 32) + 1, 1 << 56)) }

test "a number that's too large is refused wherever it's written" {
  number = each("72057594037927937", "9223372036854775808", "18446744073709551617")
  notation = each("{number}", "1:{number}", "1,+{number}", "1 -{number} chars", "{number}th 'a'")
  expect parse(notation) fails scan.ParseError {
    message: "this number is too large for any text",
    ..,
  }
}
