// Joins and subtracts spans, keeping them in the order of the text with gaps between them.

import ./spans { Span }

pub spec fn are_apart(spans: [Span]) -> Bool {
  every i in 0..spans.size, j in 0..i { spans[j].end < spans[i].start }
}

pub spec fn covers(spans: [Span], at: Int) -> Bool {
  any span in spans { span.has(at) }
}

pub spec fn has_empty(spans: [Span], at: Int) -> Bool {
  any span in spans { span.start == at == span.end }
}

// Adds a span, merging it with any that it overlaps or touches.
pub fn join(spans: [Span], added: Span) -> List<Span> {
  proved require are_apart(spans)

  claim are_apart(result) and result.size > 0
  claim if spans.is_empty() { result == [added] }
  claim every at: Int { covers(result, at) == (covers(spans, at) or added.has(at)) }
  claim every span in result { has_known_ends(span, spans, added) }
  claim every at: Int {
    has_empty(result, at)
      == ((has_empty(spans, at) or added.start == at == added.end)
        and not covers(result, at - 1)
        and not covers(result, at))
  }

  first = spans.partition_point(span => span.end < added.start)
  after = spans.partition_point(span => span.start <= added.end)
  merged = if first == after {
    added
  } else {
    Span { start: min(spans[first].start, added.start), end: max(spans[after - 1].end, added.end) }
  }

  spans[..first] + [merged] + spans[after..]
}

// Takes out a span's bytes, along with any empty span that's strictly inside it.
pub fn subtract(spans: [Span], removed: Span) -> List<Span> {
  proved require are_apart(spans), not removed.is_empty()

  claim are_apart(result)
  claim every at: Int {
    covers(result, at) == (covers(spans, at) and not removed.has(at))
  }

  claim every span in result { has_known_ends(span, spans, removed) }
  claim every at: Int {
    has_empty(result, at) == (has_empty(spans, at) and not removed.start < at < removed.end)
  }

  first = spans.partition_point(span => span.end <= removed.start)
  after = spans.partition_point(span => span.start < removed.end)
  var pieces = List<Span>()
  if first < after and spans[first].start < removed.start {
    pieces.push(Span { start: spans[first].start, end: removed.start })
  }

  if first < after and removed.end < spans[after - 1].end {
    pieces.push(Span { start: removed.end, end: spans[after - 1].end })
  }

  spans[..first] + pieces + spans[after..]
}

// Joining and subtracting make no new offsets, so they can't split a character.
pub spec fn has_known_ends(span: Span, spans: [Span], other: Span) -> Bool {
  is_an_end(span.start, spans, other) and is_an_end(span.end, spans, other)
}

pub spec fn is_an_end(at: Int, spans: [Span], other: Span) -> Bool {
  at == other.start or at == other.end or any span in spans { at == span.start or at == span.end }
}
