// A slow model of the notation, which shares none of the package's code.
// It lists every line, character and match, and picks from those lists.

import addresses { Span }
import ./selectors {
  End, First, Next, Pick, Place, Range, Repeated, Start, Target, write_first, write_next,
  write_range, write_target,
}

pub type Outcome =
  | spans(List<Span>)
  | missed(part: Text)
  | left_scope(part: Text, first: Int, last: Int)

// The part of a selector that's to blame, whether it's a search that had too few matches, and any
// scope that it led out of.
data Missed { part: Text, ran_out: Bool = false, left: Span? = none }

fn spans_of(sizes: [Int]) -> List<Span> {
  List.filled_by(sizes.size, i => Span { start: sizes[..i].sum(), end: sizes[..i + 1].sum() })
}

pub fn lines(text: Str) -> List<Span> {
  spans_of(text.split_inclusive('\n').map(line => line.size))
}

pub fn chars(text: Str) -> List<Span> {
  spans_of(text.char_list().map(char => Int(char.utf8_size())))
}

pub fn line_at(text: Str, offset: Int) -> Int { lines(text).count(line => line.start <= offset) }

pub fn is_blank(text: Str, line: Span) -> Bool { text[line.start..line.end].is_blank() }

fn lines_touched(text: Str, span: Span) -> Span? {
  end = max(span.end, span.start + 1)
  touched = lines(text).filter(line => line.end > span.start and line.start < end)
  Span { start: (try touched.first()).start, end: (try touched.last()).end }
}

// What each match between two offsets names.
pub fn matches(text: Str, target: Target, low: Int, high: Int) -> List<Span> {
  var found = List<Span>()
  match target {
    :blank => found = lines(text).filter(line => is_blank(text, line))
    :lines(word) | :text(word) => {
      for start in 0..text.size {
        if text.bytes[start..].starts_with(word.text) {
          found.push(Span { start, end: start + word.text.size })
        }
      }
    }
  }

  found.retain(span => low <= span.start and span.end <= high)
  if target is :lines(_) { found.filter_map(span => lines_touched(text, span)) } else { found }
}

fn choose(pick: Pick, found: [Span]) -> Span? {
  match pick {
    :nth(n) => found.get(n - 1)
    :nth_last(n) => found.get(found.size - n)
    :only => if found.size == 1 { found[0] } else { none }
  }
}

pub fn column(text: Str, place: Span, number: Int) -> Span? {
  line = try lines_touched(text, Span.at(place.start))
  var columns = chars(text).filter(char => line.start <= char.start < line.end)
  if text[line.start..line.end].ends_with("\r\n") {
    columns.truncate(columns.size - 2)
    columns.push(Span { start: line.end - 2, end: line.end })
  }

  columns.get(number - 1)
}

pub fn indentation(text: Str, line: Span) -> Str {
  whole = text[line.start..line.end]
  whole[..whole.size - whole.trim_start().size]
}

// The lines under a heading, as far as the last that's indented further. If a `)` with more lines
// under it comes next, it's what's under that instead.
fn under(text: Str, heading: Span) -> Span? {
  outer = indentation(text, heading)
  below = lines(text).filter(line => line.start >= heading.end and not is_blank(text, line))
  count = below.find_where(line => outer.starts_with(indentation(text, line))) else below.size
  if not below[..count].all(line => indentation(text, line).starts_with(outer)) { return none }
  if below[count..] is [bracket, next, ..]
      and text[bracket.start..].starts_with("{outer})")
      and ["{outer} ", "{outer}\t"].any(deeper => text[next.start..].starts_with(deeper)) {
    return under(text, bracket)
  }

  Span { start: heading.end, end: below[..count].last()?.end else heading.end }
}

fn block(text: Str, place: Span) -> Span? {
  if is_blank(text, try lines_touched(text, Span.at(place.start))) { return none }
  heading = try lines_touched(text, place)
  Span { start: heading.start, end: (try under(text, heading)).end }
}

pub fn body(text: Str, place: Span) -> Span? {
  _ = try block(text, place)
  found = try under(text, try lines_touched(text, place))
  if found.start < found.end { found } else { none }
}

fn search(pick: Pick, found: [Span], part: Str) -> Span {
  choose(pick, found) else fail Missed { part, ran_out: pick is not :only or found.is_empty() }
}

fn inside(scope: Span, reached: Span?, part: Str) -> Span {
  span = reached else fail Missed { part }
  if span.start < scope.start or span.end > scope.end { fail Missed { part, left: scope } }
  span
}

fn follow(text: Str, scope: Span, next: Next, place: Span, floor: Int) -> Span {
  all = lines(text)
  part = write_next(next)
  reached: Span? = match next {
    :column(n) => column(text, place, n)
    :down(0) => all.filter(line => line.start < place.end).last()
    :down(n) => all.filter(line => line.start >= place.end).get(n - 1)
    :up(0) => all.filter(line => line.end > place.start).first()
    :up(n) => choose(:nth_last(n), all.filter(line => line.end <= place.start))
    :right(n) => chars(text).filter(char => char.start >= place.end).get(n - 1)
    :left(n) => choose(:nth_last(n), chars(text).filter(char => char.end <= place.start))
    :search(pick, target) =>
      search(pick, matches(text, target, max(place.end, floor), scope.end), part)
    :previous(n, target) => search(:nth_last(n), matches(text, target, floor, place.start), part)
    :only_previous(target) => search(:only, matches(text, target, floor, place.start), part)
    :block => block(text, place)
    :body => body(text, place)
  }

  inside(scope, reached, part)
}

fn begin(text: Str, scope: Span, first: First, floor: Int) -> Span {
  part = write_first(first)
  if first is :line(_) | :last_line and scope.start == scope.end and not text.is_empty() {
    fail Missed { part, left: scope }
  }

  reached: Span? = match first {
    :start => Span.at(scope.start)
    :end => Span.at(scope.end)
    :line(n) => lines(text).filter(line => line.end > scope.start).get(n - 1)
    :last_line => lines(text).last_where(line => line.start < scope.end)
    :search(pick, target) => search(pick, matches(text, target, floor, scope.end), part)
  }

  inside(scope, reached, part)
}

fn locate(text: Str, scope: Span, first: First?, steps: [Next], origin: Span) -> Span {
  var place = if first is some(anchor) { begin(text, scope, anchor, origin.end) } else { origin }
  for next in steps { place = follow(text, scope, next, place, origin.end) }
  place
}

const from_the_top = Start { is_included: true, place: Place { first: :start, steps: [] } }
const to_the_bottom = End { is_included: true, first: :end, steps: [], or_end: false }

fn model(text: Str, scope: Span, range: Range) -> Span {
  span: Span? = match range {
    :single(place) => locate(text, scope, place.first, place.steps, Span.at(scope.start))
    :onward(start) => pair(text, scope, start, to_the_bottom)
    :up_to(end) => pair(text, scope, from_the_top, end)
    :pair(start, end) => pair(text, scope, start, end)
  }

  span else fail Missed { part: write_range(range) }
}

fn pair(text: Str, scope: Span, opening: Start, closing: End) -> Span? {
  start = locate(text, scope, opening.place.first, opening.place.steps, Span.at(scope.start))
  pair_from(text, scope, start, opening.is_included, closing)
}

fn pair_from(text: Str, scope: Span, start: Span, includes_start: Bool, closing: End) -> Span? {
  end = locate(text, scope, closing.first, closing.steps, start) catch missed {
    if not (closing.or_end and missed.ran_out) { fail missed }
    Span.at(scope.end)
  }

  low = if includes_start { start.start } else { start.end }
  high = if closing.is_included { end.end } else { end.start }
  if includes_start and start.start < start.end and high <= start.start { return none }
  if closing.is_included and end.start < end.end and end.end <= low { return none }
  if low <= high { Span { start: low, end: high } } else { none }
}

fn outcome_of(text: Str, missed: Missed) -> Outcome {
  scope = missed.left else return :missed(missed.part)
  :left_scope(
    missed.part,
    line_at(text, scope.start),
    line_at(text, max(scope.start, scope.end - 1)),
  )
}

pub fn model_scoped(text: Str, range: Range, scopes: [Range]) -> Span {
  [inner, ..] = scopes else return model(text, Span { start: 0, end: text.size }, range)
  model(text, model_scoped(text, inner, scopes[1..]), range)
}

pub fn modeled(text: Str, range: Range, scopes: [Range] = []) -> Outcome {
  :spans([model_scoped(text, range, scopes) catch missed { return outcome_of(text, missed) }])
}

// What's selected so far: a flag for each byte, and the offsets of the empty spans.
pub data Selection { flags: List<Bool>, points: List<Int> = [] }

pub fn Selection.new(text: Str) -> Selection { Selection { flags: List.filled(text.size, false) } }

pub fn Selection.spans(self) -> List<Span> {
  runs = spans_of(@flags.chunks_by(flag => flag).map(run => run.size))
  all = runs.filter(run => @flags[run.start]) + @points.map(at => Span.at(at))
  all.sorted_by(span => span.start)
}

pub fn Selection.join(edit self, span: Span) {
  @flags[span.start..span.end].fill(true)
  if span.start == span.end { _ = @points.push_unique(span.start) }
  @points.retain(at => @flags.get(at - 1) != true and @flags.get(at) != true)
}

// Returns whether it took something, and left something.
pub fn Selection.subtract(edit self, span: Span) -> Bool {
  takes_something = @flags[span.start..span.end].has(true)
  @flags[span.start..span.end].fill(false)
  @points.retain(at => at <= span.start or at >= span.end)
  takes_something and not @spans().is_empty()
}

// Joins or subtracts the span that a part names, and returns what the selector then comes to.
pub fn Selection.apply(edit self, is_join: Bool, span: Span, part: Str) -> Outcome {
  if is_join { @join(span) } else if not @subtract(span) { return :missed(part) }
  :spans(@spans())
}

fn model_from(repeated: Repeated, text: Str, scope: Span, first: Span) -> Span {
  var place = inside(scope, first, "every {write_target(repeated.target)}")
  for next in repeated.steps { place = follow(text, scope, next, place, scope.start) }
  (is_included, end) = repeated.rest else return place
  pair_from(text, scope, place, is_included, end) else fail Missed { part: repeated.write("every") }
}

pub fn modeled_every(repeated: Repeated, text: Str, scope: Span) -> Outcome {
  found = matches(text, repeated.target, scope.start, scope.end)
  if found.is_empty() { return :missed("every {write_target(repeated.target)}") }
  var selection = Selection.new(text)
  for first in found {
    selection.join(model_from(repeated, text, scope, first) catch missed {
      return outcome_of(text, missed)
    })
  }

  :spans(selection.spans())
}
