import addresses { Miss, Span }
import ./comparisons { resolved }
import ./model { Selection, line_at, matches, model_scoped, modeled, modeled_every }
import ./samples { Pieces, Scope, sample, some_steps, text_of }
import ./selectors { End, Range, Repeated, Steps, Target, write_range }

// It gives the join of the numbered ranges, or misses for the reason that the first of them does.
fn expect_same_as_numbers(text: Str, repeated: Repeated, scope: Span, suffix: Str) {
  found = matches(text, repeated.target, scope.start, scope.end)
  notation = repeated.write("every") + suffix
  numbered = List.filled_by(max(found.size, 1), index => repeated.write("{index + 1}th") + suffix)
  for index, one in numbered {
    selector = addresses.parse(one)
    _ = selector.resolve(text) catch miss {
      (reason, match_line) = (miss.reason, found.get(index).map(span => line_at(text, span.start)))
      expect addresses.resolve(notation, text) fails Miss { reason, match_line, .. }
      return
    }
  }

  expect addresses.resolve(notation, text) == addresses.resolve(numbered.join(" and "), text)
}

// Tries the range by itself, and then joined to and subtracted from what `other` names.
fn expect_agreement_on_every(text: Str, repeated: Repeated, scopes: [Range], other: Range) {
  var scope = Span { start: 0, end: text.size }
  if scopes is [inner, ..] {
    scope = model_scoped(text, inner, scopes[1..]) catch _ { return }
  }

  suffix = scopes.map(each => " in {write_range(each)}").join("")
  notation = repeated.write("every") + suffix
  expected = modeled_every(repeated, text, scope)
  expect (notation, resolved(notation, text)) == (notation, expected)
  expect_same_as_numbers(text, repeated, scope, suffix)

  :spans(results) = expected else return
  :spans([span]) = modeled(text, other) else return
  var joined = Selection.new(text)
  joined.join(span)
  var rest = copy joined
  for each in results { joined.join(each) }
  expect resolved("{write_range(other)} and {notation}", text) == :spans(joined.spans())

  for each in results { _ = rest.subtract(each) }
  is_miss = rest.flags.count(flag => flag) == span.end - span.start or rest.spans().is_empty()
  expect resolved("{write_range(other)} except {notation}", text)
    == if is_miss { :missed(notation) } else { :spans(rest.spans()) }
}

test "`every` agrees with the model, and with a range for each number" (
  pieces: Pieces,
  repeated: Repeated,
  scope: Scope?,
  other: Scope,
) {
  text = each(text_of(pieces), sample)
  scopes: List<Range> = if scope is some(lines) { [lines.range()] } else { [] }
  for count in 0..=repeated.steps.size {
    shorter = Repeated { ..repeated, steps: copy repeated.steps[..count] }
    expect_agreement_on_every(text, shorter, scopes, other.range())
    expect_agreement_on_every(text, Repeated { ..shorter, rest: none }, scopes, other.range())
  }
}

test "`every` agrees with them for any one step at each end" {
  target = each(Target.lines(:a), :text(:aa), :text(:accent), :lines(:across), :blank)
  middle = Scope { first: 2, extra_lines: 4, cut_from_start: each(0, 3), cut_from_end: 0 }.range()
  scopes: List<Range> = each([], [middle])
  for index in 0..=some_steps.size {
    steps: Steps = if some_steps.get(index) is some(step) { [step] } else { [] }
    expect_agreement_on_every(sample, Repeated { target, steps, rest: none }, scopes, middle)
    for next in some_steps {
      for is_included in [true, false] {
        end = End { is_included, first: none, steps: [next], or_end: true }
        expect_agreement_on_every(
          sample,
          Repeated { target, steps, rest: (is_included, end) },
          scopes,
          middle,
        )
      }
    }
  }
}
