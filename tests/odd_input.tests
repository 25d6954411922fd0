import addresses

const words: List<Text> = [
  "1", "2", "0", "72057594037927936", "2nd", "$", ",", ":", "+", "-", "'", "\"", "\\", "é", "'a'",
  "'é'", "start", "end", "line", "last", "first", "only", "previous", "text", "blank line", "then",
  "column", "chars", "block", "body", "from", "after", "to", "until", "or end", "and", "except",
  "in", "every",
]

fn expect_sound_answer(notation: Str, text: Str) {
  selector = addresses.parse(notation) catch error {
    expect notation.is_boundary(error.offset)
    return
  }

  spans = selector.resolve(text) catch miss {
    expect not miss.part.is_empty() and notation[miss.offset..].starts_with(miss.part)
    return
  }

  expect not spans.is_empty() and spans.all(span => text.slice(span.start, span.end) is not none)
}

test "any jumble of the notation's words gets spans, or an error that points into it" (
  picks: [u8],
) {
  gap = each(" ", "")
  chosen = picks.map(pick => words[pick % words.size])
  for size in 1..=min(chosen.size, 6) {
    for start in 0..=chosen.size - size {
      notation = chosen[start..start + size].join(gap)
      expect_sound_answer(notation, "a é\n a\n\né")
      expect_sound_answer(notation, "")
    }
  }
}

test "so does any text at all" (notation: Text, text: Text) { expect_sound_answer(notation, text) }
