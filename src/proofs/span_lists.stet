// Why combining spans a piece at a time gives what combining them all at once would.

part of span_lists

spec fn end_before(spans: [Span], at: Int) -> Bool {
  every span in spans { span.end < at }
}

// What `join` and `subtract` claim.
pub spec fn is_joined(after: [Span], before: [Span], added: Span) -> Bool {
  (every at: Int { covers(after, at) == (covers(before, at) or added.has(at)) }) and every at: Int {
    has_empty(after, at)
      == ((has_empty(before, at) or added.start == at == added.end)
        and not covers(after, at - 1)
        and not covers(after, at))
  }
}

spec fn is_subtracted(after: [Span], before: [Span], removed: Span) -> Bool {
  (every at: Int {
    covers(after, at) == (covers(before, at) and not removed.has(at))
  })
    and every at: Int {
      has_empty(after, at) == (has_empty(before, at) and not removed.start < at < removed.end)
    }
}

// Spans that are beyond all of the others so far are left as they are.
proof fn copying_keeps_combination(
  combined: [Span],
  spans: [Span],
  low: Int,
  high: Int,
  operation: Operation,
  others: [Span],
) {
  require 0 <= low <= high <= spans.size, are_apart(spans), are_apart(combined)
  require is_combination(combined, spans[..low], operation, others)
  require if low < spans.size {
    end_before(combined, spans[low].start) and end_before(others, spans[low].start)
  }

  claim are_apart(combined + spans[low..high])
  claim is_combination(combined + spans[low..high], spans[..high], operation, others)

  more = spans[low..high]
  prove spans[..high] == spans[..low] + more
  appended(combined, more)
  appended(spans[..low], more)
  if low < high {
    edge = spans[low].start
    prove every at: Int {
      if covers(more, at) or has_empty(more, at) { at >= edge }
    }

    prove every at: Int {
      if has_empty(more, at) { not covers(more, at - 1) and not covers(more, at) }
    }

    nothing_from(combined, edge)
    nothing_from(others, edge)
    nothing_from(spans[..low], edge)
  }
}

proof fn nothing_from(spans: [Span], edge: Int) {
  require end_before(spans, edge)

  claim every at: Int {
    if covers(spans, at) { at < edge - 1 }
  }

  claim every at: Int {
    if has_empty(spans, at) { at < edge }
  }
}

proof fn appended(first: [Span], second: [Span]) {
  claim every at: Int {
    covers(first + second, at) == (covers(first, at) or covers(second, at))
  }

  claim every at: Int {
    has_empty(first + second, at) == (has_empty(first, at) or has_empty(second, at))
  }
}

proof fn one_more_is_combined(
  before: [Span],
  after: [Span],
  spans: [Span],
  operation: Operation,
  others: [Span],
  index: Int,
) {
  require 0 <= index < others.size, are_apart(others)
  require is_combination(before, spans, operation, others[..index])
  require if operation is :join {
    is_joined(after, before, others[index])
  } else {
    is_subtracted(after, before, others[index])
  }

  claim is_combination(after, spans, operation, others[..index + 1])

  prove others[..index + 1] == others[..index] + [others[index]]

  pushed(others[..index], others[index])
  nothing_from(others[..index], others[index].start)
}

proof fn pushed(spans: [Span], span: Span) {
  claim every at: Int {
    covers(spans + [span], at) == (covers(spans, at) or span.start <= at < span.end)
  }

  claim every at: Int {
    has_empty(spans + [span], at) == (has_empty(spans, at) or span.start == at == span.end)
  }
}

proof fn ends_stay_known(before: [Span], after: [Span], spans: [Span], others: [Span], index: Int) {
  require 0 <= index < others.size
  require every span in before { has_known_ends(span, spans, others) }
  require every span in after { has_known_ends(span, before, [others[index]]) }

  claim every span in after { has_known_ends(span, spans, others) }
}

pub proof fn one_more_is_joined(before: [Span], after: [Span], spans: [Span], added: Span) {
  require is_join_of(before, spans), is_joined(after, before, added)

  claim is_join_of(after, spans + [added])

  pushed(spans, added)
}
