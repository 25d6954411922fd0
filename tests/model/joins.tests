import addresses { Span }
import ./comparisons { resolved }
import ./model { Selection, modeled }
import ./samples { between_offsets, sample }
import ./selectors { Range, write_range }

type Index = Int where 0 <= it <= 6

test "joins and subtractions of columns agree with the model" (parts: [(Bool, Index, Index)]) {
  text = "abcdefg"
  var notation = "1:4", selection = Selection.new(text)
  selection.join(Span { start: 3, end: 4 })
  for (is_join, a, b) in parts {
    span = Span { start: min(a, b), end: max(a, b) + 1 }
    part = "1:{span.start + 1},1:{span.end}"
    notation += " {if is_join { "and" } else { "except" }} {part}"
    expected = selection.apply(is_join, span, part)
    expect (notation, resolved(notation, text)) == (notation, expected)
    if expected is not :spans(_) { return }
  }
}

data Part { is_join: Bool, range: Range }

// Joins or subtracts each part in turn. As with steps, one that misses is tried and then left out.
fn expect_agreement_on_parts(text: Str, parts: [Part]) {
  var notation = "", selection = Selection.new(text)
  for part in parts {
    is_join = part.is_join or notation.is_empty()
    operation = if notation.is_empty() { "" } else if is_join { " and " } else { " except " }
    longer = "{notation}{operation}{write_range(part.range)}"
    var next = copy selection
    var expected = modeled(text, part.range)
    if expected is :spans([span]) {
      expected = next.apply(is_join, span, write_range(part.range))
    }

    expect (longer, resolved(longer, text)) == (longer, expected)
    if expected is :spans(_) { (notation, selection) = (longer, next) }
  }
}

test "every three joins and subtractions agree with the model, empty ones included" {
  var choices = List<Part>()
  for high in 0..=4 {
    for low in 0..=high {
      for is_join in [true, false] {
        choices.push(Part { is_join, range: between_offsets("abcd", low, high) })
      }
    }
  }

  for one in choices.filter(part => part.is_join) {
    for two in choices {
      for three in choices { expect_agreement_on_parts("abcd", [one, two, three]) }
    }
  }
}

type Gap = Int where 0 <= it <= 4

type Cuts = List<(Bool, Gap, Gap)> where it.size <= 24
type Parts = List<Part> where it.size <= 24

test "longer runs of them agree with the model" (cuts: Cuts) {
  parts = cuts.map(((is_join, a, b)) => Part { is_join, range: between_offsets("abcd", a, b) })
  expect_agreement_on_parts("abcd", parts)
}

test "joins and subtractions of any ranges agree with the model" (parts: Parts) {
  expect_agreement_on_parts(sample, parts)
}
