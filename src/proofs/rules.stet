// Why the rules follow from what a selector means.

part of rules

proof fn hold_of_range(document: Document, range: Range) {
  require span_of(document, range) is not none

  claim seeks_end_after_start(document, range)
  claim only_matches_once(document, range)
  claim clips_nothing(document, range)

  hold_of_steps(document, range.start.steps, Span.at(0), false)
  if start_of(document, range) is some(start) and range.end is some(bound) {
    hold_of_steps(document, bound.steps, start, bound.or_end)
    prove every index, step in bound.steps {
      if step.move is :search(search)
          and place_of(document, bound.steps[..index + 1], start) is some(reached) {
        any at in max(start.end, reached.start)..reached.end {
          patterns.matches_at(
            document.text,
            search.pattern,
            Span { start: 0, end: reached.end },
            at,
          )
        }
      }
    } by {
      if place_of(document, bound.steps[..index], start) is some(place)
          and step.move is :search(wanted) {
        holds_its_match(document, wanted, place, start.end)
      }
    }
  }
}

proof fn holds_its_match(document: Document, search: Search, place: Span, floor: Size) {
  require place.fits(document.text), document.text.is_boundary(floor)

  claim if meaning.found(document, search, place, floor) is some(reached) {
    any at in max(floor, reached.start)..reached.end {
      patterns.matches_at(document.text, search.pattern, Span { start: 0, end: reached.end }, at)
    }
  }
}

proof fn hold_of_steps(document: Document, steps: [Step], origin: Span, or_end: Bool) {
  require origin.fits(document.text)
  require place_of(document, steps, origin) is not none
    or (or_end and meaning.is_out_of_matches(document, steps, origin))

  claim are_unique(document, steps, origin, or_end)
  claim if place_of(document, steps, origin) is not none { are_exact(document, steps, origin) }

  prove every index, step in steps {
    if place_of(document, steps[..index], origin) is some(place) {
      place_of(document, steps[..index + 1], origin)
          == meaning.destination(document, step.move, place, origin.end)
        and if place_of(document, steps[..index + 1], origin) is some(reached) {
          is_exact(document, step.move, place, origin.end, reached)
        } else {
          or_end
            and step.move is :search(search)
            and meaning.runs_out(document.text, search, place, origin.end)
        }
    }
  } by {
    if place_of(document, steps[..index], origin) is some(before) {
      step_is_exact(document, step.move, before, origin.end)
      if place_of(document, steps[..index + 1], origin) is none {
        meaning.first_miss_decides(document, steps, index + 1, origin)
      }
    }
  }
}

proof fn step_is_exact(document: Document, move: Move, place: Span, floor: Size) {
  require place.fits(document.text), document.text.is_boundary(floor)

  claim if meaning.destination(document, move, place, floor) is some(reached) {
    is_exact(document, move, place, floor, reached)
  }

  text = document.text
  match move {
    :chars_after(count) => counts_to(text, place.end, text.size, count - 1)
    :chars_before(count) => counts_to(text, 0, place.start, chars_in(text, 0, place.start) - count)
    :column(number) => column_is_exact(document, document.line_number_at(place.start), number)
    else => {}
  }
}

proof fn column_is_exact(document: Document, line_number: Int, number: Int) {
  claim if meaning.column(document, line_number, number) is some(reached) {
    meaning.numbered_line(document, line_number) is some(line)
      and line.start <= reached.start < reached.end <= line.end
      and chars_in(document.text, line.start, reached.start) == number - 1
  }

  if meaning.numbered_line(document, line_number) is some(line) {
    counts_to(document.text, line.start, document.without_ending(line).end, number - 1)
  }
}

proof fn counts_to(text: Str, low: Int, high: Int, index: Int) {
  decreases high - low

  claim if meaning.char_starts(text, low, high).get(index) is some(at) {
    chars_in(text, low, at) == index
  }

  if low < high { counts_to(text, low, high - 1, index) }
}
