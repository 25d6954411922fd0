// Every list of spans that are apart, and end by `size`.
fn all_lists(size: Int) -> List<List<Span>> {
  var lists: List<List<Span>> = [[]]
  for end in 0..=size {
    for start in 0..=end {
      span = Span { start, end }
      lists += lists.filter(list => list.all(each => each.end < start)).map(list => list + [span])
    }
  }

  lists
}

test "combining two lists is the same as joining or subtracting one span at a time" {
  lists = all_lists(5)
  for spans in lists {
    for others in lists {
      var joined = copy spans, rest = copy spans
      for other in reverse others {
        join(edit joined, other)
        subtract(edit rest, other)
      }

      expect combine(spans, :join, others) == joined
      expect combine(spans, :subtract, others) == rest
    }
  }
}

test "an empty span overlaps nothing, and hides no overlap after it" {
  spans = [Span.at(1), Span { start: 3, end: 5 }]
  expect overlap(spans, Span { start: 0, end: 4 })
  expect not overlap(spans, each(Span { start: 0, end: 3 }, Span.at(4), Span { start: 5, end: 6 }))
}
