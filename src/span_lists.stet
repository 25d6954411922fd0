// Joins and subtracts spans, keeping them in the order of the text with gaps between them.

part proofs/span_lists

import ./spans { Span }
import ./syntax { Operation }

pub spec fn are_apart(spans: [Span]) -> Bool {
  every i in 0..spans.size, j in 0..i { spans[j].end < spans[i].start }
}

pub spec fn covers(spans: [Span], at: Int) -> Bool {
  any span in spans { span.has(at) }
}

pub spec fn has_empty(spans: [Span], at: Int) -> Bool {
  any span in spans { span.start == at == span.end }
}

// Whether `joined` has just the bytes of some spans, and their empty ones that touch none of those.
pub spec fn is_join_of(joined: [Span], spans: [Span]) -> Bool {
  (every at: Int { covers(joined, at) == covers(spans, at) }) and every at: Int {
    has_empty(joined, at)
      == (has_empty(spans, at) and not covers(spans, at - 1) and not covers(spans, at))
  }
}

// Adds a span, merging it with any that it overlaps or touches. Only the spans after it are moved.
pub fn join(edit spans: List<Span>, added: Span) {
  proved require are_apart(spans)

  claim are_apart(spans) and spans.size > 0
  claim if (old spans).is_empty() { spans == [added] }
  claim every at: Int {
    covers(spans, at) == (covers(old spans, at) or added.has(at))
  }

  claim every span in spans { has_known_ends(span, old spans, [added]) }
  claim every at: Int {
    has_empty(spans, at)
      == ((has_empty(old spans, at) or added.start == at == added.end)
        and not covers(spans, at - 1)
        and not covers(spans, at))
  }

  first = spans.partition_point(span => span.end < added.start)
  after = spans.partition_point(span => span.start <= added.end)
  merged = if first == after {
    added
  } else {
    Span { start: min(spans[first].start, added.start), end: max(spans[after - 1].end, added.end) }
  }

  spans.replace_range(first, after, [merged])
}

// Takes out a span's bytes, along with any empty span that's strictly inside it.
fn subtract(edit spans: List<Span>, removed: Span) {
  proved require are_apart(spans)

  claim are_apart(spans)
  claim every at: Int {
    covers(spans, at) == (covers(old spans, at) and not removed.has(at))
  }

  claim every span in spans { has_known_ends(span, old spans, [removed]) }
  claim every at: Int {
    has_empty(spans, at) == (has_empty(old spans, at) and not removed.start < at < removed.end)
  }

  if removed.is_empty() { return }
  first = spans.partition_point(span => span.end <= removed.start)
  after = spans.partition_point(span => span.start < removed.end)
  var pieces = List<Span>()
  if first < after and spans[first].start < removed.start {
    pieces.push(Span { start: spans[first].start, end: removed.start })
  }

  if first < after and removed.end < spans[after - 1].end {
    pieces.push(Span { start: removed.end, end: spans[after - 1].end })
  }

  spans.replace_range(first, after, pieces)
}

// Joins or subtracts each of the others. The spans are only copied as far as each one reaches, so
// it changes the end of the list, and the time doesn't grow with the square of their number.
pub fn combine(spans: [Span], operation: Operation, others: [Span]) -> List<Span> {
  proved require are_apart(spans), are_apart(others)

  claim are_apart(result)
  claim every span in result { has_known_ends(span, spans, others) }
  claim is_combination(result, spans, operation, others)
  claim if operation is :join and spans.is_empty() and others is [span] { result == [span] }

  var combined = List<Span>(), copied = 0
  combined.reserve(spans.size + others.size)
  for index, other in others {
    invariant are_apart(combined)
      and is_combination(combined, spans[..copied], operation, others[..index])
    invariant if copied < spans.size {
      end_before(combined, spans[copied].start) and end_before(others[..index], spans[copied].start)
    }

    invariant if copied > 0 {
      index > 0 and spans[copied - 1].start <= others[index - 1].end
    }

    invariant if operation is :join and spans.is_empty() and index <= 1 {
      combined == others[..index]
    }

    reached = spans.partition_point(span => span.start <= other.end)
    proof copying_keeps_combination(combined, spans, copied, reached, operation, others[..index])
    combined.extend(spans[copied..reached])
    copied = reached
    match operation {
      :join => join(edit combined, other)
      :subtract => subtract(edit combined, other)
    }
  }

  combined.extend(spans[copied..])
  combined
}

// Whether `combined` is what's left by joining or subtracting all of the others at once.
pub spec fn is_combination(
  combined: [Span],
  spans: [Span],
  operation: Operation,
  others: [Span],
) -> Bool {
  (every at: Int {
    covers(combined, at) == if covers(others, at) { operation is :join } else { covers(spans, at) }
  })
    and every at: Int {
      has_empty(combined, at) == match operation {
        :join => (has_empty(spans, at) or has_empty(others, at))
          and not covers(combined, at - 1)
          and not covers(combined, at)
        :subtract => has_empty(spans, at) and not (covers(others, at - 1) and covers(others, at))
      }
    }
}

// Whether one of the spans has a byte in common with another span.
pub fn overlap(spans: [Span], other: Span) -> Bool {
  proved require are_apart(spans)

  claim result == any span in spans { span.overlaps(other) }

  first = spans.partition_point(span => span.end <= other.start)
  after = spans.partition_point(span => span.start < other.end)
  first < after and spans[first..after].any(span => span.overlaps(other))
}

// Joining and subtracting make no new offsets, so they can't split a character.
pub spec fn has_known_ends(span: Span, spans: [Span], others: [Span]) -> Bool {
  (is_an_end(span.start, spans) or is_an_end(span.start, others))
    and (is_an_end(span.end, spans) or is_an_end(span.end, others))
}

pub spec fn is_an_end(at: Int, spans: [Span]) -> Bool {
  any span in spans { at == span.start or at == span.end }
}
