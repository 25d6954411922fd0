import ./comparisons { expect_agreement, expect_agreement_as_it_grows }
import ./model { modeled }
import ./samples { Pairs, Pieces, Scope, between_offsets, sample, some_steps, text_of }
import ./selectors { End, First, Place, Range, Start }

test "places of many steps agree with the model in a scope" (scope: Scope, pairs: Pairs) {
  for (start, end) in pairs {
    expect_agreement_as_it_grows(sample, start, end, [scope.range()])
  }
}

test "any range agrees with the model inside any others" (pieces: Pieces, ranges: [Range]) {
  text = each(text_of(pieces), sample)
  var scopes = List<Range>()
  for range in ranges {
    expect_agreement(text, range, scopes)
    if modeled(text, range, scopes) is :spans([span]) and span.end - span.start > 2 {
      scopes.insert(0, range)
    }
  }
}

const some_firsts: List<First> = [
  :start,
  :end,
  :line(1),
  :line(2),
  :last_line,
  :search(:nth(1), :lines(:a)),
  :search(:nth_last(1), :text(:across)),
  :search(:only, :blank),
]

test "every step agrees with the model in every scope of a short text" {
  (text, first) = ("a\n aa\n\na", each(some_firsts))
  for high in 0..=text.size {
    for low in 0..=high {
      for next in some_steps {
        end = End { is_included: true, first: none, steps: [next], or_end: true }
        place = Place { first, steps: [] }
        for range in [
          Range.single(Place { first, steps: [next] }),
          :pair(Start { is_included: false, place }, end),
        ] {
          expect_agreement(text, range, [between_offsets(text, low, high)])
        }
      }
    }
  }
}
