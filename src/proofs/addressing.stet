// What it means for an address to lead to its mark, and why a counted one does.

part of addressing

pub spec fn Address.route(self) -> Route {
  search = @edge.mark.search(@pick)
  landmark = @landmark else return Route { first: :search(search), second: none }
  Route { first: :search(landmark.search(:only)), second: :search(search) }
}

// Whether an address's searches lead to its mark, when they begin at `floor`.
pub spec fn Address.finds_its_mark(self, document: Document, floor: Size) -> Bool {
  landmark = @landmark else return picks(document, @pick, @edge.mark, floor)
  picks(document, :only, landmark, floor) and picks(document, @pick, @edge.mark, landmark.place.end)
}

// Whether an address is one `only` search, which leads to a line.
pub spec fn Address.finds_unique_line(self, document: Document, line: Span) -> Bool {
  @landmark is none
    and @pick is :only
    and @finds_its_mark(document, 0)
    and @edge.mark.place == line
    and is_line(document, line)
}

spec fn is_line(document: Document, span: Span) -> Bool {
  document.line(document.line_number_at(span.start)) == span
}

// A span's first line, if it has all of that, and it isn't blank.
spec fn first_line_of_words(document: Document, span: Span) -> Span? {
  line = try document.line(document.line_number_at(span.start))
  is_blank = patterns.blank_line_at(document.text, line.start) is not none
  if span.holds(line) and not is_blank { line } else { none }
}

// Whether a search that begins at `from` picks the mark's own match.
spec fn picks(document: Document, pick: Pick, mark: Mark, from: Size) -> Bool {
  text = document.text
  mark.is_true(document)
    and text.is_boundary(from)
    and from <= mark.found.start
    and meaning.chosen(text, mark.search(pick), Span { start: from, end: text.size }) == mark.found
}

spec fn can_be_found(document: Document, mark: Mark, region: Span) -> Bool {
  mark.is_true(document) and mark.is_in(document.text, region) and region.end == document.text.size
}

pub spec fn Edge.begins(self, span: Span) -> Bool {
  if @is_included {
    @mark.place.start == span.start and not span.is_empty()
  } else {
    @mark.place.end == span.start
  }
}

pub spec fn Edge.ends(self, span: Span) -> Bool {
  if @is_included { @mark.place.end == span.end } else { @mark.place.start == span.end }
}

// The matches that end by the end of a mark are the mark's own, and those that start before it.
proof fn counted_match_is_picked(document: Document, mark: Mark, from: Size) {
  require mark.is_true(document), document.text.is_boundary(from), from <= mark.found.start

  spec text = document.text
  spec near = Span { start: from, end: mark.found.end }
  spec number = patterns.total(text, mark.pattern, near)
  claim 1 <= number <= text.size and picks(document, :nth(number), mark, from)

  region = Span { start: from, end: text.size }
  prove every at in from..mark.found.end {
    patterns.matches_at(text, mark.pattern, near, at)
      == (at <= mark.found.start and patterns.matches_at(text, mark.pattern, region, at))
  }

  meaning.position_of(
    from,
    mark.found.start,
    near.end,
    at => patterns.matches_at(text, mark.pattern, near, at),
  )
  meaning.position_of(
    from,
    mark.found.start,
    region.end,
    at => patterns.matches_at(text, mark.pattern, region, at),
  )
  prove patterns.count(text, mark.pattern, near, mark.found.start + 1, near.end) == 0
  prove patterns.count(text, mark.pattern, near, from, mark.found.start)
    == patterns.count(text, mark.pattern, region, from, mark.found.start)
}
