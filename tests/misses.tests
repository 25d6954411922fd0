// The numbers in a miss are what its reader will go and look at.

import addresses { Miss, resolve }
import ./helpers { complaint }

const text = "# Setup\nrun a\n\n# Use\n  RUN b\n\té é\nend\n"

test "a hint's line is counted from the top, wherever the search began" {
  expect resolve("4 to 'run b'", text) fails Miss { reason: :not_found(:other_case(5)), .. }
  expect resolve("4 to 'run a'", text) fails Miss { reason: :not_found(:outside(2)), .. }
  expect resolve("2 then previous 'Use'", text) fails Miss { reason: :not_found(:outside(4)), .. }
  expect resolve("4 to 'walk'", text) fails Miss { reason: :not_found(:nowhere), .. }
}

test "a hint prefers another case in the part that was searched, and `or end` needs none" {
  letters = "a\nb\nc\nC\n"
  expect complaint("1 to 'C' in 1,3", letters)
    == "'C': there's no match, but line 3 has one in another case"
  expect complaint("1 to 'C' in 1,2", letters)
    == "'C': there's no match in the part that was searched, but line 4 has one"
  expect resolve("1 to 'C' or end in 1,2", letters) == resolve("1,2", letters)
}

test "a search counts only the matches that it could see" {
  expect resolve("3rd last '#'", text) fails Miss { reason: :too_few_matches(2), .. }
  expect resolve("1 to 2nd '#'", text) fails Miss { reason: :too_few_matches(1), .. }
  expect resolve("$ then 3rd previous 'é'", text) fails Miss { reason: :too_few_matches(2), .. }
  expect resolve("2 to only 'e'", text) fails Miss { reason: :not_unique(4, 7), .. }
}

test "an offset says how many characters there are, in either direction" {
  count = each(0..6)
  letters = "é".repeat(count)
  notation = each("start +{count + 1} chars", "end -{count + 3} chars")
  expect complaint(notation, letters)
    .ends_with("after {count.with_noun("character")} in that direction")
}

test "a range that runs backward gives the line that each end begins on" {
  expect resolve("7 to 4 block", text) fails Miss { reason: :reversed(7, 4), .. }
}

test "a block's miss gives the lines that are at fault" {
  expect resolve("'Use' +1 body", text) fails Miss { reason: :mixed_indentation(5, 6), .. }
  expect resolve("'run a' +1 block", text) fails Miss { reason: :blank_heading(3), .. }
}

test "only the first part that misses is reported" {
  expect resolve("1 and 'x' to 'y' except 99", text) fails Miss { part: "'x'", offset: 6, .. }
}

const python = "def f():\n  a\n  b\nrest"

test "a range that begins after several lines is said to start on the last of them" {
  expect complaint("after 1 block to 2", python)
    == "after 1 block to 2: its end, on line 2, doesn't come after its start, on line 3"
}

test "the end of the text isn't said to be on a line that's not there" {
  ending = each("", "\n")
  expect resolve("end to 2", python + ending) fails Miss { reason: :reversed(4, 2), .. }
  expect resolve("1 except after 4", python + ending) fails Miss {
    reason: :nothing_subtracted(4),
    ..,
  }

  expect complaint("start except end", "") == "end: the text is empty"
}

test "a heading of several lines with no body is named by all of them" {
  expect complaint("'def f' block body", python) == "body: nothing is indented under lines 1 to 3"
}
