import ./comparisons { expect_agreement, expect_agreement_as_it_grows }
import ./samples { Pairs, Piece, Pieces, sample, some_steps, text_of }
import ./selectors { End, First, Next, Place, Range, Start }

test "ranges agree with the model" (pieces: [Piece], ranges: [Range]) {
  text = text_of(pieces)
  for range in ranges { expect_agreement(text, range) }
}

test "ranges agree with the model on a text where many resolve" (ranges: [Range]) {
  for range in ranges { expect_agreement(sample, range) }
}

const block_lines: List<Text> = ["a", " a", "  a", "\ta", ")", " )", "", " "]

test "every block and body agrees with the model, wherever the text has a `)`" (picks: [u8]) {
  ending = each("\n", "\r\n")
  chosen = picks.map(pick => block_lines[pick % block_lines.size])
  for top in 0..chosen.size {
    text = chosen[top..].first_items(8).join(ending)
    for step in [Next.block, :body] {
      expect_agreement(text, :single(Place { first: :start, steps: [step] }))
      across = First.search(:nth(1), :text(:across))
      expect_agreement(text, :single(Place { first: across, steps: [step] }))
    }
  }
}

test "every step at the end of a range agrees with the model" (steps: [Next]) {
  start = Start { is_included: true, place: Place { first: :line(3), steps: [] } }
  firsts: List<First?> = [none, :start, :line(4), :last_line, :end]
  for first in firsts {
    for next in steps {
      end = End { is_included: true, first, steps: [next], or_end: false }
      expect_agreement(sample, :pair(start, end))
    }
  }
}

test "places of many steps agree with the model" (pieces: Pieces, pairs: Pairs) {
  text = text_of(pieces)
  for (start, end) in pairs { expect_agreement_as_it_grows(text, start, end) }
}

test "places of many steps agree with the model on a text where many resolve" (pairs: Pairs) {
  for (start, end) in pairs { expect_agreement_as_it_grows(sample, start, end) }
}

test "every two steps from a range's start agree with the model" {
  place = each(
    Place { first: :line(2), steps: [] },
    Place { first: :search(:nth(1), :text(:accent)), steps: [] },
    Place { first: :line(4), steps: [:down(1), :column(3)] },
  )

  start = Start { is_included: each(true, false), place }
  (is_included, or_end) = (each(true, false), each(true, false))
  for one in some_steps {
    expect_agreement(sample, :pair(start, End { is_included, first: none, steps: [one], or_end }))
    for two in some_steps {
      end = End { is_included, first: none, steps: [one, two], or_end }
      expect_agreement(sample, :pair(start, end))
    }
  }
}
