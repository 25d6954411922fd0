// Compares the package with a slow model, which shares none of its code.
// The model lists every line, character and match, and picks from those lists.

import addresses { Miss, Reason, Span }
import ./helpers { syntax_error }

type Piece = a | b | accent | space | tab | lf | crlf | indented_line
type Small = Int where 1 <= it <= 4
type Offset = Int where 0 <= it <= 2

table Word | text: Str | written: Str {
  a        | "a"       | "'a'"
  aa       | "aa"      | "'aa'"
  accent   | "é"       | "'é'"
  across   | "\na"     | `'\na'`
}

type Target = lines(Word) | text(Word) | blank
type Pick = nth(Small) | nth_last(Small) | only
type First = start | end | line(Small) | last_line | search(Pick, Target)

type Next =
  | column(Small)
  | down(Offset)
  | up(Offset)
  | right(Small)
  | left(Small)
  | search(Pick, Target)
  | previous(Small, Target)
  | only_previous(Target)
  | block
  | body

type Steps = List<Next> where it.size <= 8
data Place { first: First, steps: Steps }
data Start { is_included: Bool, place: Place }

// Without a `first`, an end's steps are taken from the start of its range.
data End { is_included: Bool, first: First?, steps: Steps, or_end: Bool }
  where first is not none or steps.size > 0

type Range = single(Place) | onward(Start) | up_to(End) | pair(Start, End)

// The part of a selector that's to blame, whether it's a search that had too few matches, and any
// scope that it led out of.
data Missed { part: Text, ran_out: Bool = false, left: Span? = none }

fn text_of(pieces: [Piece]) -> Text {
  pieces
    .map(piece => match piece {
      :a => "a"
      :b => "b"
      :accent => "é"
      :space => " "
      :tab => "\t"
      :lf => "\n"
      :crlf => "\r\n"
      :indented_line => "\n a"
    })
    .join("")
}

fn write_target(target: Target) -> Text {
  match target {
    :lines(word) => copy word.written
    :text(word) => "text {word.written}"
    :blank => "blank line"
  }
}

fn ordinal(n: Small) -> Str { ["1st", "2nd", "3rd", "4th"][n - 1] }

fn write_search(pick: Pick, target: Target) -> Text {
  match pick {
    :nth(n) => "{ordinal(n)} {write_target(target)}"
    :nth_last(n) => "{ordinal(n)} last {write_target(target)}"
    :only => "only {write_target(target)}"
  }
}

fn write_first(first: First) -> Text {
  match first {
    :start => "start"
    :end => "end"
    :line(n) => "{n}"
    :last_line => "last line"
    :search(pick, target) => write_search(pick, target)
  }
}

fn write_next(next: Next) -> Text {
  match next {
    :column(n) => ":{n}"
    :down(n) => "+{n}"
    :up(n) => "-{n}"
    :right(n) => "+{n} chars"
    :left(n) => "-{n} chars"
    :search(pick, target) => "then {write_search(pick, target)}"
    :previous(n, target) => "then {ordinal(n)} previous {write_target(target)}"
    :only_previous(target) => "then only previous {write_target(target)}"
    :block => "block"
    :body => "body"
  }
}

fn write_place(first: First?, steps: [Next]) -> Text {
  var words = steps.map(write_next)
  if first is some(anchor) { words.insert(0, write_first(anchor)) }
  words.join(" ")
}

fn write_start(start: Start) -> Text {
  opening = if start.is_included { "from" } else { "after" }
  "{opening} {write_place(start.place.first, start.place.steps)}"
}

// `or end` is a syntax error without a search, so it's only written where there is one.
fn write_end(end: End) -> Text {
  has_search = end.first is some(:search(_, _))
    or end.steps.any(next => next is :search(_, _) | :previous(_, _) | :only_previous(_))

  closing = if end.is_included { "to" } else { "until" }
  excuse = if end.or_end and has_search { " or end" } else { "" }
  "{closing} {write_place(end.first, end.steps)}{excuse}"
}

fn write_range(range: Range) -> Text {
  match range {
    :single(place) => write_place(place.first, place.steps)
    :onward(start) => write_start(start)
    :up_to(end) => write_end(end)
    :pair(start, end) => "{write_start(start)} {write_end(end)}"
  }
}

fn spans_of(sizes: [Int]) -> List<Span> {
  List.filled_by(sizes.size, i => Span { start: sizes[..i].sum(), end: sizes[..i + 1].sum() })
}

fn lines(text: Str) -> List<Span> { spans_of(text.split_inclusive('\n').map(line => line.size)) }

fn chars(text: Str) -> List<Span> {
  spans_of(text.char_list().map(char => Int(char.utf8_size())))
}

fn line_at(text: Str, offset: Int) -> Int { lines(text).count(line => line.start <= offset) }

fn is_blank(text: Str, line: Span) -> Bool { text[line.start..line.end].is_blank() }

fn lines_touched(text: Str, span: Span) -> Span? {
  end = max(span.end, span.start + 1)
  touched = lines(text).filter(line => line.end > span.start and line.start < end)
  Span { start: (try touched.first()).start, end: (try touched.last()).end }
}

// What each match between two offsets names.
fn matches(text: Str, target: Target, low: Int, high: Int) -> List<Span> {
  var found = List<Span>()
  match target {
    :blank => found = lines(text).filter(line => is_blank(text, line))
    :lines(word) | :text(word) => {
      for start in 0..text.size {
        if text.bytes[start..].starts_with(word.text) {
          found.push(Span { start, end: start + word.text.size })
        }
      }
    }
  }

  found.retain(span => low <= span.start and span.end <= high)
  if target is :lines(_) { found.filter_map(span => lines_touched(text, span)) } else { found }
}

fn choose(pick: Pick, found: [Span]) -> Span? {
  match pick {
    :nth(n) => found.get(n - 1)
    :nth_last(n) => found.get(found.size - n)
    :only => if found.size == 1 { found[0] } else { none }
  }
}

fn column(text: Str, place: Span, number: Int) -> Span? {
  line = try lines_touched(text, Span.at(place.start))
  var columns = chars(text).filter(char => line.start <= char.start < line.end)
  if text[line.start..line.end].ends_with("\r\n") {
    columns.truncate(columns.size - 2)
    columns.push(Span { start: line.end - 2, end: line.end })
  }

  columns.get(number - 1)
}

fn indentation(text: Str, line: Span) -> Str {
  whole = text[line.start..line.end]
  whole[..whole.size - whole.trim_start().size]
}

// The lines under a heading, as far as the last that's indented further. If a `)` with more lines
// under it comes next, it's what's under that instead.
fn under(text: Str, heading: Span) -> Span? {
  outer = indentation(text, heading)
  below = lines(text).filter(line => line.start >= heading.end and not is_blank(text, line))
  count = below.find_where(line => outer.starts_with(indentation(text, line))) else below.size
  if not below[..count].all(line => indentation(text, line).starts_with(outer)) { return none }
  if below[count..] is [bracket, next, ..]
      and text[bracket.start..].starts_with("{outer})")
      and ["{outer} ", "{outer}\t"].any(deeper => text[next.start..].starts_with(deeper)) {
    return under(text, bracket)
  }

  Span { start: heading.end, end: below[..count].last()?.end else heading.end }
}

fn block(text: Str, place: Span) -> Span? {
  if is_blank(text, try lines_touched(text, Span.at(place.start))) { return none }
  heading = try lines_touched(text, place)
  Span { start: heading.start, end: (try under(text, heading)).end }
}

fn body(text: Str, place: Span) -> Span? {
  _ = try block(text, place)
  found = try under(text, try lines_touched(text, place))
  if found.start < found.end { found } else { none }
}

fn search(pick: Pick, found: [Span], part: Str) -> Span {
  choose(pick, found) else fail Missed { part, ran_out: pick is not :only or found.is_empty() }
}

fn inside(scope: Span, reached: Span?, part: Str) -> Span {
  span = reached else fail Missed { part }
  if span.start < scope.start or span.end > scope.end { fail Missed { part, left: scope } }
  span
}

fn follow(text: Str, scope: Span, next: Next, place: Span, floor: Int) -> Span {
  all = lines(text)
  part = write_next(next)
  reached: Span? = match next {
    :column(n) => column(text, place, n)
    :down(0) => all.filter(line => line.start < place.end).last()
    :down(n) => all.filter(line => line.start >= place.end).get(n - 1)
    :up(0) => all.filter(line => line.end > place.start).first()
    :up(n) => choose(:nth_last(n), all.filter(line => line.end <= place.start))
    :right(n) => chars(text).filter(char => char.start >= place.end).get(n - 1)
    :left(n) => choose(:nth_last(n), chars(text).filter(char => char.end <= place.start))
    :search(pick, target) =>
      search(pick, matches(text, target, max(place.end, floor), scope.end), part)
    :previous(n, target) => search(:nth_last(n), matches(text, target, floor, place.start), part)
    :only_previous(target) => search(:only, matches(text, target, floor, place.start), part)
    :block => block(text, place)
    :body => body(text, place)
  }

  inside(scope, reached, part)
}

fn begin(text: Str, scope: Span, first: First, floor: Int) -> Span {
  part = write_first(first)
  if first is :line(_) | :last_line and scope.start == scope.end and not text.is_empty() {
    fail Missed { part, left: scope }
  }

  reached: Span? = match first {
    :start => Span.at(scope.start)
    :end => Span.at(scope.end)
    :line(n) => lines(text).filter(line => line.end > scope.start).get(n - 1)
    :last_line => lines(text).last_where(line => line.start < scope.end)
    :search(pick, target) => search(pick, matches(text, target, floor, scope.end), part)
  }

  inside(scope, reached, part)
}

fn locate(text: Str, scope: Span, first: First?, steps: [Next], origin: Span) -> Span {
  var place = if first is some(anchor) { begin(text, scope, anchor, origin.end) } else { origin }
  for next in steps { place = follow(text, scope, next, place, origin.end) }
  place
}

const from_the_top = Start { is_included: true, place: Place { first: :start, steps: [] } }
const to_the_bottom = End { is_included: true, first: :end, steps: [], or_end: false }

fn model(text: Str, scope: Span, range: Range) -> Span {
  span: Span? = match range {
    :single(place) => locate(text, scope, place.first, place.steps, Span.at(scope.start))
    :onward(start) => pair(text, scope, start, to_the_bottom)
    :up_to(end) => pair(text, scope, from_the_top, end)
    :pair(start, end) => pair(text, scope, start, end)
  }

  span else fail Missed { part: write_range(range) }
}

fn pair(text: Str, scope: Span, opening: Start, closing: End) -> Span? {
  start = locate(text, scope, opening.place.first, opening.place.steps, Span.at(scope.start))
  pair_from(text, scope, start, opening.is_included, closing)
}

fn pair_from(text: Str, scope: Span, start: Span, includes_start: Bool, closing: End) -> Span? {
  end = locate(text, scope, closing.first, closing.steps, start) catch missed {
    if not (closing.or_end and missed.ran_out) { fail missed }
    Span.at(scope.end)
  }

  low = if includes_start { start.start } else { start.end }
  high = if closing.is_included { end.end } else { end.start }
  if includes_start and start.start < start.end and high <= start.start { return none }
  if closing.is_included and end.start < end.end and end.end <= low { return none }
  if low <= high { Span { start: low, end: high } } else { none }
}

// Whether what a miss says of the text is so, as its reader would check it.
fn is_true_of(text: Str, reason: Reason) -> Bool {
  all = lines(text)
  match reason {
    :no_such_line(line, line_count) => line_count == all.size and all.get(line - 1) is none
    :no_such_column(line, number, char_count) => all.get(line - 1) is some(span)
      and column(text, span, number) is none
      and text.lines()[line - 1].char_count() == char_count
    :too_few_chars(available) => 0 <= available <= chars(text).size
    :not_found(:nowhere) => true
    :not_found(:other_case(line) | :outside(line)) => 1 <= line <= all.size
    :too_few_matches(found) => 1 <= found <= text.size
    :not_unique(first, second) => 1 <= first <= second <= all.size
    :blank_heading(line) => all.get(line - 1) is some(span) and is_blank(text, span)
    :no_body(first, last) => 1 <= first <= last <= all.size
      and body(text, Span { start: all[first - 1].start, end: all[last - 1].end }) is none
    :mixed_indentation(heading, line) => 1 <= heading < line <= all.size
      and not indentation(text, all[heading - 1]).starts_with(indentation(text, all[line - 1]))
      and not indentation(text, all[line - 1]).starts_with(indentation(text, all[heading - 1]))
    :outside_scope(first, last) => 1 <= first <= last <= all.size
    :reversed(start_line, end_line) => 1 <= end_line <= start_line <= all.size
    :nothing_subtracted(line) => min(1, all.size) <= line <= all.size
    :nothing_left => true
    :no_text(_) => false  // Only `quote` gives this reason.
  }
}

type Outcome =
  | spans(List<Span>)
  | missed(part: Text)
  | left_scope(part: Text, first: Int, last: Int)

// A syntax error fails the test, and so does a miss that says something false.
fn resolved(notation: Str, text: Str) -> Outcome {
  selector = addresses.parse(notation)
  found = selector.resolve(text) catch miss {
    expect ("{miss}", is_true_of(text, miss.reason)) == ("{miss}", true)
    if miss.reason is :outside_scope(first, last) { return :left_scope(miss.part, first, last) }
    return :missed(miss.part)
  }

  expect_quote_of(notation, text, found)
  :spans(found)
}

// A quote has the text of each span, unless that's no text at all.
fn expect_quote_of(notation: Str, text: Str, found: [Span]) {
  pieces = found.map(span => copy text[span.start..span.end])
  if pieces.join("").is_empty() {
    line = line_at(text, found[0].start)
    expect addresses.quote(notation, text) fails Miss {
      part: notation,
      offset: 0,
      reason: :no_text(line),
      match_line: none,
    }
  } else {
    expect addresses.quote(notation, text) == pieces
  }
}

fn outcome_of(text: Str, missed: Missed) -> Outcome {
  scope = missed.left else return :missed(missed.part)
  :left_scope(
    missed.part,
    line_at(text, scope.start),
    line_at(text, max(scope.start, scope.end - 1)),
  )
}

fn write_scoped(range: Range, scopes: [Range]) -> Text {
  write_range(range) + scopes.map(scope => " in {write_range(scope)}").join("")
}

fn model_scoped(text: Str, range: Range, scopes: [Range]) -> Span {
  [inner, ..] = scopes else return model(text, Span { start: 0, end: text.size }, range)
  model(text, model_scoped(text, inner, scopes[1..]), range)
}

fn modeled(text: Str, range: Range, scopes: [Range] = []) -> Outcome {
  :spans([model_scoped(text, range, scopes) catch missed { return outcome_of(text, missed) }])
}

fn expect_agreement(text: Str, range: Range, scopes: [Range] = []) {
  notation = write_scoped(range, scopes)
  expect (notation, resolved(notation, text)) == (notation, modeled(text, range, scopes))
}

test "ranges agree with the model" (pieces: [Piece], ranges: [Range]) {
  text = text_of(pieces)
  for range in ranges { expect_agreement(text, range) }
}

// Most searches of a short random text miss, so this one has something for every kind of step.
const sample = "a\n  é aaa\r\n \n    b\n  a\n\n\taa é\n a\nab"

test "ranges agree with the model on a text where many resolve" (ranges: [Range]) {
  for range in ranges { expect_agreement(sample, range) }
}

const block_lines: List<Text> = ["a", " a", "  a", "\ta", ")", " )", "", " "]

test "every block and body agrees with the model, wherever the text has a `)`" (picks: [u8]) {
  ending = each("\n", "\r\n")
  chosen = picks.map(pick => block_lines[pick % block_lines.size])
  for top in 0..chosen.size {
    text = chosen[top..].first_items(8).join(ending)
    for step in [Next.block, :body] {
      expect_agreement(text, :single(Place { first: :start, steps: [step] }))
      across = First.search(:nth(1), :text(:across))
      expect_agreement(text, :single(Place { first: across, steps: [step] }))
    }
  }
}

test "every step at the end of a range agrees with the model" (steps: [Next]) {
  start = Start { is_included: true, place: Place { first: :line(3), steps: [] } }
  firsts: List<First?> = [none, :start, :line(4), :last_line, :end]
  for first in firsts {
    for next in steps {
      end = End { is_included: true, first, steps: [next], or_end: false }
      expect_agreement(sample, :pair(start, end))
    }
  }
}

// A long place of random steps nearly always misses at an early one. So each step is tried, and
// only kept for the next to follow if it resolves.
fn expect_agreement_as_it_grows(text: Str, opening: Start, closing: End, scopes: [Range] = []) {
  var start = Start { ..opening, place: Place { first: opening.place.first, steps: [] } }
  expect_agreement(text, :single(start.place), scopes)
  if modeled(text, :single(start.place), scopes) is not :spans(_) { start.place.first = :start }
  for next in opening.place.steps {
    start.place.steps.push(next)
    expect_agreement(text, :single(start.place), scopes)
    expect_agreement(text, :onward(start), scopes)
    if modeled(text, :single(start.place), scopes) is not :spans(_) { _ = start.place.steps.pop() }
  }

  if closing.first is not none {
    expect_agreement(text, :pair(start, End { ..closing, steps: [] }), scopes)
  }

  var kept = List<Next>()
  for next in closing.steps {
    end = End { ..closing, steps: kept + [next] }
    expect_agreement(text, :pair(start, end), scopes)
    expect_agreement(text, :up_to(end), scopes)
    if modeled(text, :pair(start, End { ..end, or_end: false }), scopes) is :spans(_) {
      kept.push(next)
    }
  }
}

type Pieces = List<Piece> where it.size <= 64
type Pairs = List<(Start, End)> where it.size <= 24

test "places of many steps agree with the model" (pieces: Pieces, pairs: Pairs) {
  text = text_of(pieces)
  for (start, end) in pairs { expect_agreement_as_it_grows(text, start, end) }
}

test "places of many steps agree with the model on a text where many resolve" (pairs: Pairs) {
  for (start, end) in pairs { expect_agreement_as_it_grows(sample, start, end) }
}

const some_steps: List<Next> = [
  :column(2),
  :down(0),
  :down(1),
  :up(0),
  :up(1),
  :right(2),
  :left(2),
  :block,
  :body,
  :search(:nth(1), :lines(:a)),
  :search(:nth_last(2), :text(:aa)),
  :search(:only, :text(:accent)),
  :search(:nth(2), :blank),
  :previous(1, :text(:a)),
  :only_previous(:blank),
]

test "every two steps from a range's start agree with the model" {
  place = each(
    Place { first: :line(2), steps: [] },
    Place { first: :search(:nth(1), :text(:accent)), steps: [] },
    Place { first: :line(4), steps: [:down(1), :column(3)] },
  )

  start = Start { is_included: each(true, false), place }
  (is_included, or_end) = (each(true, false), each(true, false))
  for one in some_steps {
    expect_agreement(sample, :pair(start, End { is_included, first: none, steps: [one], or_end }))
    for two in some_steps {
      end = End { is_included, first: none, steps: [one, two], or_end }
      expect_agreement(sample, :pair(start, end))
    }
  }
}

// Most random ranges miss, so these are simple ones that may begin or end anywhere in a line.
type Cut = Int where 0 <= it <= 3

data Scope {
  first: Small,
  extra_lines: Int where 0 <= it <= 5,
  cut_from_start: Cut,
  cut_from_end: Cut,
}

fn Scope.range(self) -> Range {
  var opening: Steps = [], closing: Steps = []
  if @cut_from_start > 0 { opening.push(:column(@cut_from_start + 1)) }
  for _ in 0..@extra_lines { closing.push(:down(1)) }
  closing.push(if @cut_from_end > 0 { :column(@cut_from_end) } else { :down(0) })
  :pair(
    Start { is_included: true, place: Place { first: :line(@first), steps: opening } },
    End { is_included: true, first: none, steps: closing, or_end: false },
  )
}

test "places of many steps agree with the model in a scope" (scope: Scope, pairs: Pairs) {
  for (start, end) in pairs {
    expect_agreement_as_it_grows(sample, start, end, [scope.range()])
  }
}

test "any range agrees with the model inside any others" (pieces: Pieces, ranges: [Range]) {
  text = each(text_of(pieces), sample)
  var scopes = List<Range>()
  for range in ranges {
    expect_agreement(text, range, scopes)
    if modeled(text, range, scopes) is :spans([span]) and span.end - span.start > 2 {
      scopes.insert(0, range)
    }
  }
}

const some_firsts: List<First> = [
  :start,
  :end,
  :line(1),
  :line(2),
  :last_line,
  :search(:nth(1), :lines(:a)),
  :search(:nth_last(1), :text(:across)),
  :search(:only, :blank),
]

// The range between two offsets of an ASCII text of up to 8 bytes. It's empty if they're the same.
fn between_offsets(text: Str, a: Int, b: Int) -> Range {
  right: Steps = List.filled(min(a, b), :right(1))
  left: Steps = List.filled(text.size - max(a, b), :left(1))
  :pair(
    Start { is_included: false, place: Place { first: :start, steps: right } },
    End { is_included: false, first: :end, steps: left, or_end: false },
  )
}

test "every step agrees with the model in every scope of a short text" {
  (text, first) = ("a\n aa\n\na", each(some_firsts))
  for high in 0..=text.size {
    for low in 0..=high {
      for next in some_steps {
        end = End { is_included: true, first: none, steps: [next], or_end: true }
        place = Place { first, steps: [] }
        for range in [
          Range.single(Place { first, steps: [next] }),
          :pair(Start { is_included: false, place }, end),
        ] {
          expect_agreement(text, range, [between_offsets(text, low, high)])
        }
      }
    }
  }
}

fn ends_in_position(place: Place) -> Bool {
  if place.steps.last() is some(next) { next is :column(_) } else { place.first is :line(_) }
}

const gaps: List<Text> = ["", " ", "  ", "\t", "\n", "\r\n", "\u{c}"]

// People write ranges with a dash, so one that's read as an offset would quote the wrong text.
test "after a line's or a column's number, an offset has whitespace before its dash and not after" (
  place: Place,
  count: Small,
) {
  opening = each("", "after ", "1,", "until ", "1 and ")
  written = opening + write_place(place.first, place.steps).replace(":", each(":", "column "))
  amount = "{count}{each("", " lines", " chars", ":2")}"
  expected = resolved("{written} -{amount}", sample)
  for before in gaps {
    for after in gaps {
      notation = "{written}{before}-{after}{amount}"
      if ends_in_position(place) and (before.is_empty() or not after.is_empty()) {
        expect syntax_error(notation).starts_with("{written.size + before.size}: write a range of")
      } else if expected is :spans(_) {
        expect resolved(notation, sample) == expected
      } else {
        expect resolved(notation, sample) is :missed(_)
      }
    }
  }
}

// What's selected so far: a flag for each byte, and the offsets of the empty spans.
data Selection { flags: List<Bool>, points: List<Int> = [] }

fn Selection.new(text: Str) -> Selection { Selection { flags: List.filled(text.size, false) } }

fn Selection.spans(self) -> List<Span> {
  runs = spans_of(@flags.chunks_by(flag => flag).map(run => run.size))
  all = runs.filter(run => @flags[run.start]) + @points.map(at => Span.at(at))
  all.sorted_by(span => span.start)
}

fn Selection.join(edit self, span: Span) {
  @flags[span.start..span.end].fill(true)
  if span.start == span.end { _ = @points.push_unique(span.start) }
  @points.retain(at => @flags.get(at - 1) != true and @flags.get(at) != true)
}

// Returns whether it took something, and left something.
fn Selection.subtract(edit self, span: Span) -> Bool {
  takes_something = @flags[span.start..span.end].has(true)
  @flags[span.start..span.end].fill(false)
  @points.retain(at => at <= span.start or at >= span.end)
  takes_something and not @spans().is_empty()
}

// Joins or subtracts the span that a part names, and returns what the selector then comes to.
fn Selection.apply(edit self, is_join: Bool, span: Span, part: Str) -> Outcome {
  if is_join { @join(span) } else if not @subtract(span) { return :missed(part) }
  :spans(@spans())
}

type Index = Int where 0 <= it <= 6

test "joins and subtractions of columns agree with the model" (parts: [(Bool, Index, Index)]) {
  text = "abcdefg"
  var notation = "1:4", selection = Selection.new(text)
  selection.join(Span { start: 3, end: 4 })
  for (is_join, a, b) in parts {
    span = Span { start: min(a, b), end: max(a, b) + 1 }
    part = "1:{span.start + 1},1:{span.end}"
    notation += " {if is_join { "and" } else { "except" }} {part}"
    expected = selection.apply(is_join, span, part)
    expect (notation, resolved(notation, text)) == (notation, expected)
    if expected is not :spans(_) { return }
  }
}

data Part { is_join: Bool, range: Range }

// Joins or subtracts each part in turn. As with steps, one that misses is tried and then left out.
fn expect_agreement_on_parts(text: Str, parts: [Part]) {
  var notation = "", selection = Selection.new(text)
  for part in parts {
    is_join = part.is_join or notation.is_empty()
    operation = if notation.is_empty() { "" } else if is_join { " and " } else { " except " }
    longer = "{notation}{operation}{write_range(part.range)}"
    var next = copy selection
    var expected = modeled(text, part.range)
    if expected is :spans([span]) {
      expected = next.apply(is_join, span, write_range(part.range))
    }

    expect (longer, resolved(longer, text)) == (longer, expected)
    if expected is :spans(_) { (notation, selection) = (longer, next) }
  }
}

type Gap = Int where 0 <= it <= 4

test "every three joins and subtractions agree with the model, empty ones included" {
  var choices = List<Part>()
  for high in 0..=4 {
    for low in 0..=high {
      for is_join in [true, false] {
        choices.push(Part { is_join, range: between_offsets("abcd", low, high) })
      }
    }
  }

  for one in choices.filter(part => part.is_join) {
    for two in choices {
      for three in choices { expect_agreement_on_parts("abcd", [one, two, three]) }
    }
  }
}

type Cuts = List<(Bool, Gap, Gap)> where it.size <= 24
type Parts = List<Part> where it.size <= 24

test "longer runs of them agree with the model" (cuts: Cuts) {
  parts = cuts.map(((is_join, a, b)) => Part { is_join, range: between_offsets("abcd", a, b) })
  expect_agreement_on_parts("abcd", parts)
}

test "joins and subtractions of any ranges agree with the model" (parts: Parts) {
  expect_agreement_on_parts(sample, parts)
}

// A range that begins with `every`. If it has an end, the Bool says whether its start is included.
data Repeated { target: Target, steps: Steps, rest: (Bool, End)? }

// `pick` is `every`, or the number to write in its place.
fn Repeated.write(self, pick: Str) -> Text {
  place = (["{pick} {write_target(@target)}"] + @steps.map(write_next)).join(" ")
  (is_included, end) = @rest else return place
  "{if is_included { "from" } else { "after" }} {place} {write_end(end)}"
}

fn Repeated.model_from(self, text: Str, scope: Span, first: Span) -> Span {
  var place = inside(scope, first, "every {write_target(@target)}")
  for next in @steps { place = follow(text, scope, next, place, scope.start) }
  (is_included, end) = @rest else return place
  pair_from(text, scope, place, is_included, end) else fail Missed { part: @write("every") }
}

fn Repeated.modeled(self, text: Str, scope: Span) -> Outcome {
  found = matches(text, @target, scope.start, scope.end)
  if found.is_empty() { return :missed("every {write_target(@target)}") }
  var selection = Selection.new(text)
  for first in found {
    selection.join(@model_from(text, scope, first) catch missed { return outcome_of(text, missed) })
  }

  :spans(selection.spans())
}

// It gives the join of the numbered ranges, or misses for the reason that the first of them does.
fn expect_same_as_numbers(text: Str, repeated: Repeated, scope: Span, suffix: Str) {
  found = matches(text, repeated.target, scope.start, scope.end)
  notation = repeated.write("every") + suffix
  numbered = List.filled_by(max(found.size, 1), index => repeated.write("{index + 1}th") + suffix)
  for index, one in numbered {
    selector = addresses.parse(one)
    _ = selector.resolve(text) catch miss {
      (reason, match_line) = (miss.reason, found.get(index).map(span => line_at(text, span.start)))
      expect addresses.resolve(notation, text) fails Miss { reason, match_line, .. }
      return
    }
  }

  expect addresses.resolve(notation, text) == addresses.resolve(numbered.join(" and "), text)
}

// Tries the range by itself, and then joined to and subtracted from what `other` names.
fn expect_agreement_on_every(text: Str, repeated: Repeated, scopes: [Range], other: Range) {
  var scope = Span { start: 0, end: text.size }
  if scopes is [inner, ..] {
    scope = model_scoped(text, inner, scopes[1..]) catch _ { return }
  }

  suffix = scopes.map(each => " in {write_range(each)}").join("")
  notation = repeated.write("every") + suffix
  expected = repeated.modeled(text, scope)
  expect (notation, resolved(notation, text)) == (notation, expected)
  expect_same_as_numbers(text, repeated, scope, suffix)

  :spans(results) = expected else return
  :spans([span]) = modeled(text, other) else return
  var joined = Selection.new(text)
  joined.join(span)
  var rest = copy joined
  for each in results { joined.join(each) }
  expect resolved("{write_range(other)} and {notation}", text) == :spans(joined.spans())

  for each in results { _ = rest.subtract(each) }
  is_miss = rest.flags.count(flag => flag) == span.end - span.start or rest.spans().is_empty()
  expect resolved("{write_range(other)} except {notation}", text)
    == if is_miss { :missed(notation) } else { :spans(rest.spans()) }
}

test "`every` agrees with the model, and with a range for each number" (
  pieces: Pieces,
  repeated: Repeated,
  scope: Scope?,
  other: Scope,
) {
  text = each(text_of(pieces), sample)
  scopes: List<Range> = if scope is some(lines) { [lines.range()] } else { [] }
  for count in 0..=repeated.steps.size {
    shorter = Repeated { ..repeated, steps: copy repeated.steps[..count] }
    expect_agreement_on_every(text, shorter, scopes, other.range())
    expect_agreement_on_every(text, Repeated { ..shorter, rest: none }, scopes, other.range())
  }
}

test "`every` agrees with them for any one step at each end" {
  target = each(Target.lines(:a), :text(:aa), :text(:accent), :lines(:across), :blank)
  middle = Scope { first: 2, extra_lines: 4, cut_from_start: each(0, 3), cut_from_end: 0 }.range()
  scopes: List<Range> = each([], [middle])
  for index in 0..=some_steps.size {
    steps: Steps = if some_steps.get(index) is some(step) { [step] } else { [] }
    expect_agreement_on_every(sample, Repeated { target, steps, rest: none }, scopes, middle)
    for next in some_steps {
      for is_included in [true, false] {
        end = End { is_included, first: none, steps: [next], or_end: true }
        expect_agreement_on_every(
          sample,
          Repeated { target, steps, rest: (is_included, end) },
          scopes,
          middle,
        )
      }
    }
  }
}
