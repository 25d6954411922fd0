# addresses

A Stet package for naming part of a text, so that a documentation tool can quote it. It resolves selectors such as `10,+5` and `after 'Setup' until blank line` to exact spans, explains those that miss, and proposes a selector for a span that you pick.

Add it to a program with `stet add PATH/TO/THIS/FOLDER docs/addresses`:

```stet
import docs/addresses

fn main() {
  text = "# Setup\nUnpack it.\nRun it.\n\n# Use\n"

  // ["Unpack it.\nRun it.\n"]
  Console.print("{addresses.quote("after 'Setup' until blank line", text)}")

  // only 'Run it.'
  span = addresses.resolve("3", text)[0]
  Console.print(addresses.propose(span, text))

  // +5: there's no line 7, as the text has 5 lines
  _ = addresses.resolve("2,+5", text) catch problem { Console.print("{problem}") }
}
```

demo/main.stet is a longer example, which `stet run demo/main.stet` runs.

| Call | Returns | Fails with |
|-|-|-|
| `resolve(selector, text)` | One or more `Span { start, end }`, in order. They're byte offsets, and `end` is left out. | `SyntaxError`, `Miss` |
| `quote(selector, text)` | The text of each of those spans | `SyntaxError`, `Miss` |
| `parse(selector)` | A `Selector`, whose `resolve(text)` can be used on many texts | `SyntaxError` |
| `propose(span, text)` | A selector that resolves to exactly that span | `InvalidSpan` |

Each failure prints as a sentence. A `Miss` also has the `part` of the selector that missed, its `offset` in the selector, and a `reason` to match on, whose cases are in src/misses.stet.

## The notation
A selector is one or more ranges, and a range is one or two places.

### Places
| Write | To name |
|-|-|
| `10`, `line 10` | Line 10, with its line ending. Everything is counted from 1. |
| `last line`, `$` | The last line |
| `start`, `end` | The empty span at either edge of the text |
| `'Setup'`, `first 'Setup'` | The line that holds the first match |
| `text 'Setup'` | The match alone |
| `blank line` | The first line that has nothing but spaces and tabs |
| `2nd 'x'`, `last 'x'`, `2nd last 'x'` | Another match |
| `only 'x'` | The match, which has to be unique |

Any search can be numbered or unique, as in `3rd blank line` and `only text 'x'`. A literal is matched exactly, in single or double quotes, with the escapes `\n \r \t \\ \' \" \u{e9}`.

Any number of steps can follow a place:

| Write | To name |
|-|-|
| `10:5`, `'x' column 5` | The fifth character of that line |
| `'x' +2`, `'x' -2 lines` | The second line after it, or before it |
| `text 'x' +2 chars`, `end -2 chars` | The second character after it, or before it |
| `'class A' then 'def f'` | A search of the text after it |
| `'return' then previous 'def'` | A search backward. `2nd previous` and `only previous` work too. |
| `'def f' block` | That line, and those indented under it |
| `'def f' body` | Just those indented under it |

### Ranges
| Write | Start | End |
|-|-|-|
| `A,B`, `A to B`, `from A to B` | included | included |
| `A until B` | included | left out |
| `after A to B` | left out | included |
| `after A until B` | left out | left out |

`from A` and `after A` run to the end of the text, and `to B` and `until B` begin at its start.

- B's searches only see the text after A, so `'##' until '##'` is one section.
- B can begin with a step, which is taken from A. `10,+5` is lines 10 to 15, and `'fn f' to block +1` is a function with its closing brace.
- If B isn't found, that's a miss. To take the rest of the text instead, write `until blank line or end`.

### Joining and subtracting
`1,3 and 'def f' block except 'log('` is worked out from left to right. Each range is found in the whole text, whatever comes before it. Spans that overlap or touch are merged. An `except` that takes nothing, or leaves nothing, is a miss.

## Proposals
`propose` prefers `only` searches, which miss if an edit makes them ambiguous, and it names a block or a paragraph as one. For a line that's repeated, it counts from a unique line above, or else from the top. Such a count, or an end that isn't unique, can be moved by an edit that adds another match.

## What's proved
These hold for every text. The first four are proved of each search, step, range or operation by itself.
- The searches for the end of a range look only at the text after its start.
- An `only` search succeeds exactly when the part that it searches has one match. A numbered search succeeds exactly when it has enough.
- A line number, or an offset in lines or characters, reaches exactly what it counts to, and misses if that isn't there. A column never leaves its line. Neither end of a range is moved to make it fit.
- Each `and` adds exactly its range's bytes, and each `except` removes exactly its range's bytes.
- The spans are inside the text and in order, don't overlap or touch, and split no character.
- Every call ends, and parsing and resolving never panic.

**Checked on every call:** `propose` parses and resolves its answer before it returns it, so it can't return one for another span. It panics if it has none, and that it always has one is only tested: on every span of some awkward texts, and on generated ones.

**Only tested:** that the notation is parsed as it's described here, which lines are blank, which character a column names, where a block ends, the messages, and how well a proposal survives edits. Generated selectors are compared with a slow model, which also covers which text each search is given, and how the proved parts are put together.

## Speed
Resolving or proposing indexes the text's lines, and each search scans it. On a text of 100 MB, resolving one range took about 0.1 s or less, and so did a proposal. A proposal in 100 MB of one repeated letter took 4 s.
