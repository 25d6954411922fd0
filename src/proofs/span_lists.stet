// Why combining spans a piece at a time gives what combining them all at once would.

part of span_lists

spec fn end_before(spans: [Span], at: Int) -> Bool {
  every span in spans { span.end < at }
}

// Spans that are beyond all of the others so far are left as they are.
proof fn copying_keeps_combination(
  combined: [Span],
  spans: [Span],
  low: Int,
  high: Int,
  operation: Operation,
  others: [Span],
) {
  require 0 <= low <= high <= spans.size, are_apart(spans), are_apart(combined)
  require is_combination(combined, spans[..low], operation, others)
  require if low < spans.size {
    end_before(combined, spans[low].start) and end_before(others, spans[low].start)
  }

  claim are_apart(combined + spans[low..high])
  claim is_combination(combined + spans[low..high], spans[..high], operation, others)
}
