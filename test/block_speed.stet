// Proposing a large block whose heading is unique should take about as long as resolving the
// proposal. A test's clock is simulated, so this is a script.

import addresses { Span, propose, resolve }

// Scripts are built without optimizing, and there a second reading of the block makes it about 200.
const max_percent = 150

// The two calls take turns, and each one's best time counts, so a busy machine doesn't matter.
const rounds = 50

// How long a proposal for a text's first block takes, as a percentage of the time to resolve it.
fn percent_of_resolving(text: Str) -> Int {
  span = resolve("1 block", text)[0]
  var proposing = List<Duration>(), resolving = List<Duration>()
  for _ in 0..rounds {
    start = Clock.monotonic()
    notation = propose(span, text)
    middle = Clock.monotonic()
    if resolve(notation, text) != [span] { panic("{notation} isn't the block") }
    resolving.push(Clock.monotonic() - middle)
    proposing.push(middle - start)
  }

  100 * proposing.sorted()[0].micros() / resolving.sorted()[0].micros()
}

fn main() -> u8 {
  body = List.filled_by(400_000, n => "    x{n} = {n}\n").join("")
  percents = [
    percent_of_resolving("class A(B):\n{body}\nend\n"),
    percent_of_resolving("def f(\n    a,\n):\n{body}\nend\n"),
    percent_of_resolving("class A(B) \{\n{body}}\nend\n"),
  ]

  Console.print("proposing took {percents} percent of resolving, and may take {max_percent}")
  if percents.all(percent => percent <= max_percent) { 0 } else { 1 }
}
