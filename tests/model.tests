// Compares the package with a slow model, which shares none of its code.
// The model lists every line, character and match, and picks from those lists.

import addresses { Span }

type Piece = a | b | accent | space | tab | lf | crlf | indented_line
type Small = Int where 1 <= it <= 4
type Offset = Int where 0 <= it <= 2

table Word | text: Str | written: Str {
  a        | "a"       | "'a'"
  aa       | "aa"      | "'aa'"
  accent   | "é"       | "'é'"
  across   | "\na"     | `'\na'`
}

type Target = lines(Word) | text(Word) | blank
type Pick = nth(Small) | nth_last(Small) | only
type First = start | end | line(Small) | last_line | search(Pick, Target)

type Next =
  | column(Small)
  | down(Offset)
  | up(Offset)
  | right(Small)
  | left(Small)
  | search(Pick, Target)
  | previous(Small, Target)
  | only_previous(Target)
  | block
  | body

data Place { first: First, next: Next? }
type End = place(Place) | relative(Offset) | search_or_end(Pick, Target)
type Range = single(Place) | pair(includes_start: Bool, Place, includes_end: Bool, End)

fn text_of(pieces: [Piece]) -> Text {
  pieces
    .map(piece => match piece {
      :a => "a"
      :b => "b"
      :accent => "é"
      :space => " "
      :tab => "\t"
      :lf => "\n"
      :crlf => "\r\n"
      :indented_line => "\n a"
    })
    .join("")
}

fn write_target(target: Target) -> Text {
  match target {
    :lines(word) => copy word.written
    :text(word) => "text {word.written}"
    :blank => "blank line"
  }
}

fn ordinal(n: Small) -> Str { ["1st", "2nd", "3rd", "4th"][n - 1] }

fn write_search(pick: Pick, target: Target) -> Text {
  match pick {
    :nth(n) => "{ordinal(n)} {write_target(target)}"
    :nth_last(n) => "{ordinal(n)} last {write_target(target)}"
    :only => "only {write_target(target)}"
  }
}

fn write_place(place: Place) -> Text {
  first: Text = match place.first {
    :start => "start"
    :end => "end"
    :line(n) => "{n}"
    :last_line => "last line"
    :search(pick, target) => write_search(pick, target)
  }

  match place.next else return first {
    :column(n) => "{first}:{n}"
    :down(n) => "{first} +{n}"
    :up(n) => "{first} -{n}"
    :right(n) => "{first} +{n} chars"
    :left(n) => "{first} -{n} chars"
    :search(pick, target) => "{first} then {write_search(pick, target)}"
    :previous(n, target) => "{first} then {ordinal(n)} previous {write_target(target)}"
    :only_previous(target) => "{first} then only previous {write_target(target)}"
    :block => "{first} block"
    :body => "{first} body"
  }
}

fn write_range(range: Range) -> Text {
  match range {
    :single(place) => write_place(place)
    :pair(includes_start, start, includes_end, end) => {
      opening = if includes_start { "from" } else { "after" }
      closing = if includes_end { "to" } else { "until" }
      written = match end {
        :place(place) => write_place(place)
        :relative(n) => "+{n}"
        :search_or_end(pick, target) => "{write_search(pick, target)} or end"
      }

      "{opening} {write_place(start)} {closing} {written}"
    }
  }
}

fn spans_of(sizes: [Int]) -> List<Span> {
  List.filled_by(sizes.size, i => Span { start: sizes[..i].sum(), end: sizes[..i + 1].sum() })
}

fn lines(text: Str) -> List<Span> { spans_of(text.split_inclusive('\n').map(line => line.size)) }

fn chars(text: Str) -> List<Span> {
  spans_of(text.char_list().map(char => Int(char.utf8_size())))
}

fn is_blank(text: Str, line: Span) -> Bool { text[line.start..line.end].is_blank() }

fn lines_touched(text: Str, span: Span) -> Span? {
  end = max(span.end, span.start + 1)
  touched = lines(text).filter(line => line.end > span.start and line.start < end)
  Span { start: (try touched.first()).start, end: (try touched.last()).end }
}

// What each match between two offsets names.
fn matches(text: Str, target: Target, low: Int, high: Int) -> List<Span> {
  var found = List<Span>()
  match target {
    :blank => found = lines(text).filter(line => is_blank(text, line))
    :lines(word) | :text(word) => {
      for start in 0..text.size {
        if text.bytes[start..].starts_with(word.text) {
          found.push(Span { start, end: start + word.text.size })
        }
      }
    }
  }

  found.retain(span => low <= span.start and span.end <= high)
  if target is :lines(_) { found.filter_map(span => lines_touched(text, span)) } else { found }
}

fn choose(pick: Pick, found: [Span]) -> Span? {
  match pick {
    :nth(n) => found.get(n - 1)
    :nth_last(n) => found.get(found.size - n)
    :only => if found.size == 1 { found[0] } else { none }
  }
}

fn column(text: Str, place: Span, number: Int) -> Span? {
  line = try lines_touched(text, Span.at(place.start))
  var columns = chars(text).filter(char => line.start <= char.start < line.end)
  if text[line.start..line.end].ends_with("\r\n") {
    columns.truncate(columns.size - 2)
    columns.push(Span { start: line.end - 2, end: line.end })
  }

  columns.get(number - 1)
}

fn indentation(text: Str, line: Span) -> Str {
  whole = text[line.start..line.end]
  whole[..whole.size - whole.trim_start().size]
}

fn block(text: Str, place: Span) -> Span? {
  if is_blank(text, try lines_touched(text, Span.at(place.start))) { return none }
  heading = try lines_touched(text, place)
  outer = indentation(text, heading)
  below = lines(text).filter(line => line.start >= heading.end and not is_blank(text, line))
  count = below.find_where(line => outer.starts_with(indentation(text, line))) else below.size
  if not below[..count].all(line => indentation(text, line).starts_with(outer)) { return none }
  Span { start: heading.start, end: below[..count].last()?.end else heading.end }
}

fn follow(text: Str, next: Next, place: Span, floor: Int) -> Span? {
  all = lines(text)
  match next {
    :column(n) => column(text, place, n)
    :down(0) => all.filter(line => line.start < place.end).last()
    :down(n) => all.filter(line => line.start >= place.end).get(n - 1)
    :up(0) => all.filter(line => line.end > place.start).first()
    :up(n) => choose(:nth_last(n), all.filter(line => line.end <= place.start))
    :right(n) => chars(text).filter(char => char.start >= place.end).get(n - 1)
    :left(n) => choose(:nth_last(n), chars(text).filter(char => char.end <= place.start))
    :search(pick, target) => choose(pick, matches(text, target, max(place.end, floor), text.size))
    :previous(n, target) => choose(:nth_last(n), matches(text, target, floor, place.start))
    :only_previous(target) => choose(:only, matches(text, target, floor, place.start))
    :block => block(text, place)
    :body => {
      start = (try lines_touched(text, place)).end
      end = (try block(text, place)).end
      if start < end { Span { start, end } } else { none }
    }
  }
}

fn locate(text: Str, place: Place, floor: Int) -> Span? {
  first = match place.first {
    :start => Span.at(0)
    :end => Span.at(text.size)
    :line(n) => try lines(text).get(n - 1)
    :last_line => try lines(text).last()
    :search(pick, target) => try choose(pick, matches(text, target, floor, text.size))
  }

  if place.next is some(next) { follow(text, next, first, floor) } else { first }
}

fn model(text: Str, range: Range) -> Span? {
  match range {
    :single(place) => locate(text, place, 0)
    :pair(includes_start, start, includes_end, end) =>
      pair(text, includes_start, start, includes_end, end)
  }
}

fn pair(
  text: Str,
  includes_start: Bool,
  place: Place,
  includes_end: Bool,
  written_end: End,
) -> Span? {
  start = try locate(text, place, 0)
  end = match written_end {
    :place(end_place) => try locate(text, end_place, start.end)
    :relative(n) => try follow(text, :down(n), start, start.end)
    :search_or_end(pick, target) => {
      found = matches(text, target, start.end, text.size)
      if pick is :only and found.size > 1 { return none }
      choose(pick, found) else Span.at(text.size)
    }
  }

  low = if includes_start { start.start } else { start.end }
  high = if includes_end { end.end } else { end.start }
  if includes_start and start.start < start.end and high <= start.start { return none }
  if includes_end and end.start < end.end and end.end <= low { return none }
  if low <= high { Span { start: low, end: high } } else { none }
}

// A syntax error fails the test.
fn resolved(notation: Str, text: Str) -> List<Span>? {
  selector = addresses.parse(notation)
  selector.resolve(text) catch _ { return none }
}

fn expect_agreement(text: Str, range: Range) {
  expected: List<Span>? = if model(text, range) is some(span) { [span] } else { none }
  expect (write_range(range), resolved(write_range(range), text)) == (write_range(range), expected)
}

test "ranges agree with the model" (pieces: [Piece], ranges: [Range]) {
  text = text_of(pieces)
  for range in ranges { expect_agreement(text, range) }
}

// Most searches of a short random text miss, so this one has something for every kind of step.
const sample = "a\n  é aaa\r\n \n    b\n  a\n\n\taa é\n a\nab"

test "ranges agree with the model on a text where many resolve" (ranges: [Range]) {
  for range in ranges { expect_agreement(sample, range) }
}

test "every step at the end of a range agrees with the model" (steps: [Next]) {
  start = Place { first: :line(3), next: none }
  firsts: List<First> = [:start, :line(4), :last_line, :end]
  for first in firsts {
    for next in steps {
      expect_agreement(sample, :pair(true, start, true, :place(Place { first, next })))
    }
  }
}

type Index = Int where 0 <= it <= 6

test "joins and subtractions agree with a flag for each byte" (parts: [(Bool, Index, Index)]) {
  var notation = "1:4", flags = List.filled_by(7, at => at == 3)
  for (is_join, a, b) in parts {
    (low, high) = (min(a, b), max(a, b))
    notation += " {if is_join { "and" } else { "except" }} 1:{low + 1},1:{high + 1}"
    takes_something = flags[low..high + 1].has(true)
    flags[low..high + 1].fill(is_join)
    found = resolved(notation, "abcdefg")
    if not is_join and not (takes_something and flags.has(true)) {
      expect found is none
      return
    }

    runs = spans_of(flags.chunks_by(flag => flag).map(run => run.size))
    expect found == runs.filter(run => flags[run.start])
  }
}
