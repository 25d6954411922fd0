// Selectors as data that tests can generate, and how they're written.

pub type Small = Int where 1 <= it <= 4
pub type Offset = Int where 0 <= it <= 2

pub table Word | text: Str | written: Str {
  a            | "a"       | "'a'"
  aa           | "aa"      | "'aa'"
  accent       | "é"       | "'é'"
  across       | "\na"     | `'\na'`
}

pub type Target = lines(Word) | text(Word) | blank
pub type Pick = nth(Small) | nth_last(Small) | only
pub type First = start | end | line(Small) | last_line | search(Pick, Target)

pub type Next =
  | column(Small)
  | down(Offset)
  | up(Offset)
  | right(Small)
  | left(Small)
  | search(Pick, Target)
  | previous(Small, Target)
  | only_previous(Target)
  | block
  | body

pub type Steps = List<Next> where it.size <= 8
pub data Place { first: First, steps: Steps }
pub data Start { is_included: Bool, place: Place }

// Without a `first`, an end's steps are taken from the start of its range.
pub data End { is_included: Bool, first: First?, steps: Steps, or_end: Bool }
  where first is not none or steps.size > 0

pub type Range = single(Place) | onward(Start) | up_to(End) | pair(Start, End)

// A range that begins with `every`. If it has an end, the Bool says whether its start is included.
pub data Repeated { target: Target, steps: Steps, rest: (Bool, End)? }

pub fn write_target(target: Target) -> Text {
  match target {
    :lines(word) => copy word.written
    :text(word) => "text {word.written}"
    :blank => "blank line"
  }
}

fn ordinal(n: Small) -> Str { ["1st", "2nd", "3rd", "4th"][n - 1] }

fn write_search(pick: Pick, target: Target) -> Text {
  match pick {
    :nth(n) => "{ordinal(n)} {write_target(target)}"
    :nth_last(n) => "{ordinal(n)} last {write_target(target)}"
    :only => "only {write_target(target)}"
  }
}

pub fn write_first(first: First) -> Text {
  match first {
    :start => "start"
    :end => "end"
    :line(n) => "{n}"
    :last_line => "last line"
    :search(pick, target) => write_search(pick, target)
  }
}

pub fn write_next(next: Next) -> Text {
  match next {
    :column(n) => ":{n}"
    :down(n) => "+{n}"
    :up(n) => "-{n}"
    :right(n) => "+{n} chars"
    :left(n) => "-{n} chars"
    :search(pick, target) => "then {write_search(pick, target)}"
    :previous(n, target) => "then {ordinal(n)} previous {write_target(target)}"
    :only_previous(target) => "then only previous {write_target(target)}"
    :block => "block"
    :body => "body"
  }
}

pub fn write_place(first: First?, steps: [Next]) -> Text {
  var words = steps.map(write_next)
  if first is some(anchor) { words.insert(0, write_first(anchor)) }
  words.join(" ")
}

fn write_start(start: Start) -> Text {
  opening = if start.is_included { "from" } else { "after" }
  "{opening} {write_place(start.place.first, start.place.steps)}"
}

// `or end` is a syntax error without a search, so it's only written where there is one.
fn write_end(end: End) -> Text {
  has_search = end.first is some(:search(_, _))
    or end.steps.any(next => next is :search(_, _) | :previous(_, _) | :only_previous(_))

  closing = if end.is_included { "to" } else { "until" }
  excuse = if end.or_end and has_search { " or end" } else { "" }
  "{closing} {write_place(end.first, end.steps)}{excuse}"
}

pub fn write_range(range: Range) -> Text {
  match range {
    :single(place) => write_place(place.first, place.steps)
    :onward(start) => write_start(start)
    :up_to(end) => write_end(end)
    :pair(start, end) => "{write_start(start)} {write_end(end)}"
  }
}

pub fn write_scoped(range: Range, scopes: [Range]) -> Text {
  write_range(range) + scopes.map(scope => " in {write_range(scope)}").join("")
}

// `pick` is `every`, or the number to write in its place.
pub fn Repeated.write(self, pick: Str) -> Text {
  place = (["{pick} {write_target(@target)}"] + @steps.map(write_next)).join(" ")
  (is_included, end) = @rest else return place
  "{if is_included { "from" } else { "after" }} {place} {write_end(end)}"
}
