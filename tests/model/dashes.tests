import ../helpers { syntax_error }
import ./comparisons { resolved }
import ./samples { sample }
import ./selectors { Place, Small, write_place }

fn ends_in_position(place: Place) -> Bool {
  if place.steps.last() is some(next) { next is :column(_) } else { place.first is :line(_) }
}

const gaps: List<Text> = ["", " ", "  ", "\t", "\n", "\r\n", "\u{c}"]

// People write ranges with a dash, so one that's read as an offset would quote the wrong text.
test "after a line's or a column's number, an offset has whitespace before its dash and not after" (
  place: Place,
  count: Small,
) {
  opening = each("", "after ", "1,", "until ", "1 and ")
  written = opening + write_place(place.first, place.steps).replace(":", each(":", "column "))
  amount = "{count}{each("", " lines", " chars", ":2")}"
  expected = resolved("{written} -{amount}", sample)
  for before in gaps {
    for after in gaps {
      notation = "{written}{before}-{after}{amount}"
      if ends_in_position(place) and (before.is_empty() or not after.is_empty()) {
        expect syntax_error(notation).starts_with("{written.size + before.size}: write a range of")
      } else if expected is :spans(_) {
        expect resolved(notation, sample) == expected
      } else {
        expect resolved(notation, sample) is :missed(_)
      }
    }
  }
}
