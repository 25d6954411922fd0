# addresses

This Stet package is for tools that quote part of a file, such as a documentation generator. Line numbers go stale as soon as the file is edited, so it lets you name a passage by what's in it, with a *selector* such as `after 'Setup' until blank line`. It finds the exact bytes that a selector names, and if they aren't there, it says why and doesn't guess. That's called a *miss*. It can also propose a selector for a passage that you pick.

## Quoting and proposing
Add the package to a program with `stet add PATH/TO/THIS/FOLDER docs/addresses`. This program quotes a passage, has a selector proposed for another, and reports a miss:

```stet
import docs/addresses

fn main() {
  text = "# Setup\nUnpack it.\nRun it.\n\ndef greet(name):\n  print(name)\n"
  Console.print(addresses.quote("after 'Setup' until blank line", text).join(""))

  // Pick the function by its line numbers, and get a selector that doesn't depend on them.
  span = addresses.resolve("5,6", text)[0]
  selector = addresses.propose(span, text)
  Console.print(selector)

  // It still quotes the function once that has moved and changed.
  edited = "def greet(name, title):\n  print(title)\n  print(name)\n\n# Setup\n"
  Console.print(addresses.quote(selector, edited).join(""))

  _ = addresses.quote("2,+5", text) catch problem { Console.print("{problem}") }
}
```

It prints this:

```text
Unpack it.
Run it.

only 'def greet(' block
def greet(name, title):
  print(title)
  print(name)

+5: there's no line 7, as the text has 6 lines
```

To name a method of a class, find it `in` that class. It then misses once it's removed, even if other classes have one of the same name:

```text
only 'def run(' block in only 'class B' block
```

To leave out all of its logging, subtract `every` such line:

```text
only 'def run(' block in only 'class B' block except every 'log('
```

demo/main.stet is a longer example, which `stet run demo/main.stet` runs.

The package has four calls:

| Call | Returns | Fails with |
|-|-|-|
| `resolve(selector, text)` | One or more `Span { start, end }`, in order. They're byte offsets, and `end` is left out. | `SyntaxError`, `Miss` |
| `quote(selector, text)` | The text of each of those spans, with at least one character in all | `SyntaxError`, `Miss` |
| `parse(selector)` | A `Selector`, whose `resolve(text)` can be used on many texts | `SyntaxError` |
| `propose(span, text)` | A selector that resolves to exactly that span | `InvalidSpan` |

Each failure prints as a sentence. A `Miss` also has the `part` of the selector that missed, its `offset` in the selector, and a `reason` to match on, whose cases are in src/misses.stet. If a range missed from a match of `every`, `match_line` is that match's line. Building a `Span` whose start is after its end panics, so put a user's selection in order first.

An empty span is a useful position, so `resolve` returns it, but `quote` misses with the reason `no_text` if every span is empty. That's what `after 'Setup' until blank line` gives when there's a blank line under the heading, as in most Markdown. To quote the paragraph under such a heading, write `after 'Setup' then blank line until blank line`, and add `or end` if it may be the text's last.

## The notation
A selector is one or more ranges, each of which may have a scope, and a range is one or two places.

### Places
| Write | To name |
|-|-|
| `10`, `line 10` | Line 10, with its line ending. Everything is counted from 1. |
| `last line`, `$` | The last line |
| `start`, `end` | The empty span at either edge of the text |
| `'Setup'`, `first 'Setup'` | The line that holds the first match |
| `text 'Setup'` | The match alone |
| `blank line` | The first line that has nothing but spaces and tabs |
| `2nd 'x'`, `last 'x'`, `2nd last 'x'` | Another match |
| `only 'x'` | The match, which has to be unique |

Any search can be numbered or unique, as in `3rd blank line` and `only text 'x'`. A literal is matched exactly, in single or double quotes, with the escapes `\n \r \t \\ \' \" \u{e9}`.

Any number of steps can follow a place:

| Write | To name |
|-|-|
| `10:5`, `'x' column 5` | The fifth character of that line |
| `'x' +2`, `'x' -2 lines` | The second line after it, or before it |
| `text 'x' +2 chars`, `end -2 chars` | The second character after it, or before it |
| `'class A' then 'def f'` | A search of the text after it |
| `'return' then previous 'def'` | A search backward. `2nd previous` and `only previous` work too. |
| `'def f' block` | That line, and those indented under it |
| `'def f' body` | Just those indented under it |

A block goes by indentation, so even a comment at the margin ends it, with no miss. The line that it begins with is its *heading*, which may go on over several lines if its parameters are wrapped. If the line that would end a block has the heading's own indentation, begins with `)`, and has lines indented under it, the block goes on through it and those lines. That may happen more than once, and the `body` is just what's under the last such line. That rule can't be right for every layout:
- If the wrapped parameters have no `)` line of their own, they're part of the `body`.
- If nothing is indented under the `)`, as in an empty function or when `{` has its own line, the block ends above the `)`, and its `body` is the parameters.
- A heading that's closed by `]` or `>`, or whose `)` is followed by a `where` that lines up with it, ends there too.
- A call whose `)` has a chain of methods indented under it is one block, and its `body` is that chain.

Straight after a line's or a column's number, write an offset upward as `20 -5`. `20-5` and `20:1 - 5` look like ranges, so they're syntax errors.

### Ranges
| Write | Start | End |
|-|-|-|
| `A,B`, `A to B`, `from A to B` | included | included |
| `A until B` | included | left out |
| `after A to B` | left out | included |
| `after A until B` | left out | left out |

`from A` and `after A` run to the end of the text, and `to B` and `until B` begin at its start.

- B's searches only see the text after A, so `'##' until '##'` is one section.
- B can begin with a step, which is taken from A. `10,+5` is lines 10 to 15, and `'fn f' to block then '}'` is a function with its closing brace, if it has an indented body. Braces aren't matched, so `to block +1` ends on the next line, whether or not that's the closing brace.
- If B isn't found, that's a miss. To take the rest of the text instead, write `until blank line or end`. That only excuses a search that has too few matches, and not an ambiguous one or an offset.

### Scopes
`R in S` finds the range R inside the range S, its scope. `in` binds more loosely than `to` and `until`, and more tightly than `and` and `except`. `A in B in C` finds B inside C, and then A inside that.

- R's searches, in either direction, see only matches that are wholly inside the scope. Numbers, `last` and `only` count just those.
- In R, `start`, `end`, `or end` and an omitted start or end mean the scope's edges. Line 1 is the first line that the scope touches, and `last line` is the last. An empty scope has no lines.
- Lines, columns, offsets and blocks are otherwise the text's own, and so are the line numbers in messages.
- Nothing is cut to fit. A step that leads to a place that isn't wholly inside the scope misses as `outside_scope`, even with `or end`. So `'top' in text 'stop()'` misses, as its line sticks out, and `text 'top' in text 'stop()'` doesn't.

### Every match
`every` goes where a number or `only` would, on the search that begins a range's start, as in `every 'log('`, `every text 'x'` and `after every blank line to +1`. It can't go anywhere else, in a scope, or with `last`.

The rest of the range is worked out from each match, and the results are joined as by `and`. It misses if there's no match. If the range misses from any match, the selector misses as it does from the first of those, and the message names that match's line.

### Joining and subtracting
`1,3 and 'def f' block except 'log('` is worked out from left to right. Each range is found in its own scope, or else in the whole text, whatever comes before it. Spans that overlap or touch are merged. So `except 'log('` takes out the text's first such line, and leaves any others. `except every 'log('` subtracts the join of them all, so it's enough that one takes something. An `except` that takes nothing, or leaves nothing, is a miss.

## Proposals
Use `propose` when someone selects a passage, and you want to save a reference to it that outlasts later edits. The selector always resolves to exactly that span in the text that it was made for. It's made of searches and not line numbers, so it usually finds the same passage after lines are added or removed around it. It prefers `only` searches, so an edit that makes one ambiguous gives you a miss and not the wrong passage.

### What you get
| If you pick | The proposal is like |
|-|-|
| A line or a phrase | `only 'total = 0'`, `only text '4 * side'` |
| A line that's repeated | `only 'total = 0' then 'return total'`, `2nd 'return total'` |
| A block | `only 'def load(' block` |
| A block and its closing bracket | `only 'fn load(' to block then '}'` |
| A body, with or without that bracket | `only 'fn load(' body to '}'`, `only 'def load(' body` |
| A block whose heading is repeated | `only 'def run(' block in only 'class Step(' block` |
| A paragraph | `only '# Setup' until blank line` |
| Any other lines | `only 'open()' to only 'close()'` |

**A whole block, body or paragraph is named as one, so the quote grows with it.** That needs a pick of several lines. A whole paragraph has no blank line inside, and a blank line or the text's edge on each side. Blank lines and comments at the margin can be added above a closing bracket, since that's found by a search from the end of the block.

**Other whole lines don't grow at the bottom.** If the last of them isn't blank, the proposal ends on it, so lines that are added below it are never quoted. If that line is repeated, it's counted from a unique line close above it inside the span, or else from the span's start. A first line that's repeated is counted from a unique line above it, or else from the top.

**A function's parameters are free to change.** A block, a body or a scope is named by the first line of its heading. If that's found with `only`, the literal stops just after the first `(` that comes straight after an ASCII letter, a digit, `_` or `>`, and has a space or a tab somewhere before it, indentation aside. That `(` has to be within the line's first 200 bytes. So `only 'def load(' block` still quotes its function after you add, rename or remove a parameter on that line, or wrap them with the `)` beginning a line at the heading's indentation and lines indented under it.

**A method is named inside its class.** If you pick a whole block whose heading is repeated, with or without its closing bracket, its scope is the nearest block around it that has a unique heading. The proposal then misses once your block is removed, and doesn't quote another of the same name.

**You can pick a block by dragging.** If you drag to the end of its closing bracket's line, the pick has no line ending, and may have no indentation before its heading. It's still named as that block, as in `only 'fn a(' until block then text '}' then text '\n'`, and grows as the whole lines would. Without the indentation, it begins with `text`, so words that are added before the heading aren't quoted.

### Limits
A proposal goes by the layout of the text, and doesn't know its language. It's only sure to be right for the text that it was made for.

**Some picks are counted.** Adding or removing a match moves a count, or an end that isn't unique, with no miss.
- A line is counted if its text is part of another, as `port: 80` is of `admin_port: 8080`, or if it's only unique after 200 bytes.
- A copy of a span's last line that's added inside it may cut the quote short. Another line that has the same text in it counts as a copy.
- A method's body gets no scope. It's counted from its class if its heading is repeated, so it quotes the next class's once the method is removed.
- A block whose heading is repeated is counted if no block around it has a unique heading, or if its heading is repeated there too. A counted heading keeps its parameters, so changing them may move the count.
- A comment at the margin ends a class's block, so the class can't be the scope of a method below that comment. If the comment is unique, it becomes the scope, as in `only 'def run(' block in only '# old' block`, which also misses once the comment is removed. Otherwise the method is counted.
- If a comment above a closing bracket has that bracket in it, the closing one is counted from a unique comment above it, or else from the block's end, as in `to block then 2nd '}'`. Removing a comment that was counted makes the quote run on to a later bracket.

**These edits also change the quote with no miss:**
- A blank line that's added inside a paragraph ends it there. A function that's picked with a decorator or with the comment above it isn't one block, so it may be named as a paragraph. So may a fenced block, a function with `{` on its own line, and one with another heading of several lines that blocks don't follow.
- A line at the margin that's added among a block's indented lines ends it there, or at the next closing bracket if the proposal has one. It may be a comment, a label or part of a long string.
- A comment that's added above a closing bracket ends the quote if it has that bracket in it.
- A block that's later put on one line takes in the code below, up to the next such bracket, if it was picked with its closing bracket.
- If lines come to be indented under a closing `)`, the block goes on through them, and `to block then ')'` runs on to a later bracket.
- Wrapping a heading in one of the layouts that blocks don't follow may add the parameters to a body, or leave out the body. So may wrapping a call whose last argument is the block, as in `x = on(a, () => {`, and that quote may run on to a later brace.
- A span that begins or ends with a blank line, or in the middle of a line, may have an edge named by the text next to it, as in `until only 'fn next'` or `until blank line`. Anything that's added between the two is then quoted too.
- A literal that stops at a `(` is matched by any line that has the same text, and that `(` needn't begin any parameters. `if len(a) > 1:` is cut at `len(`, so `only 'if len('` quotes a different `if` that replaces yours. In the same way, `test('calls f(x)', () => {` is cut at `f(`, and `export default memo(function Page() {` at `memo(`.
- A long heading that isn't cut at a `(` is named by its first 40 bytes or fewer, if those are unique. They may leave out its name, and so match a function that replaces it.
- Proposals that an earlier version saved as `after only 'fn f(' to block then '}'` take in the parameters once they're wrapped. Propose them again, to get `only 'fn f(' body to '}'`.

**These edits cause a miss, and you then have to propose again:**
- An edit makes a second match for a literal that has to be unique.
- You change what's before the `(` that a literal stops at, such as a receiver in Go.
- You change parameters that are in a unique literal. A heading keeps them if it isn't unique without them, as with an overload. It also keeps them if it has no `(` to stop at, so `pub(crate) fn f(a) {` is cut at `f(`, but `render(a) {` and `test('adds', () => {` aren't cut. The proposals for one line, a paragraph and part of a block keep them too.
- A comment is added at the margin inside a proposal's scope, either above your block or just above its closing bracket.
- You convert between LF and CR LF after dragging over a block, since that proposal names the line ending.

## What's proved
These hold for every text, and for every selector once it's parsed. Parsing itself is mostly only tested. The claims are on the public calls in addresses.stet.
- **The search for the end of a range begins after its start.** That covers `to`, `until` and `or end`, and every search among the end's steps.
- **An `only` search has exactly one match** in the part that it searches, or the selector misses. With `or end` it may have none, but never two.
- **Nothing is clipped.** A line, a column, an offset or an occurrence is the very one that was counted to, in the direction that was asked for, and it's a miss if that isn't there. Neither end of a range is moved to make it fit. Only `or end` excuses a miss, and only that of a search with too few matches.
- **`R in S` never gives anything outside S, and never cuts anything to fit S.** A line that a step leads to is whole, and a block is the same as in the whole text. That holds for each scope in a chain too.
- **`every` skips no match.** It gives the join of the same range for the 1st match, the 2nd and so on to the last, and misses if there's no match or if any of those misses.
- **A selector gives just what it names, and misses only when the notation says that it should.** That includes `last line`, blank lines, where a block ends, where its body begins if its heading is wrapped, and which bytes and empty spans are left by `and` and `except`.
- There's at least one span. The spans are inside the text and in order, don't overlap or touch, and split no character.
- **If `quote` succeeds, you get at least one character.** It returns the text of each span, and only refuses a selector that resolves if all of its spans are empty.
- **Every span of a text gets a proposal.** `propose` fails only for a span that runs past the end or splits a character.
- **A proposal resolves to exactly your span,** in the text that it was made for. That's proved outright for an edge of the text, a line or a phrase, a whole block whose first line is found with `only`, and the range between two searches that `propose` falls back on. Any other form, such as one with a closing bracket or a scope, is checked on every call, and only returned if it passes. Nothing is proved about what a proposal quotes after an edit.
- Every call ends, and none panics.

One more claim, in src/proposer.stet, is about speed. If you pick just a block of several lines, and its first line is found with `only`, `propose` works out where a block ends no more than once.

**Where the proofs stop:**
- The proofs take the meaning of the notation from src/meaning.stet, and a reader has to judge whether that agrees with this page. In case it has a mistake, src/rules.stet states the first four rules separately, and the fifth for a selector whose last range is a plain `every 'x'`.
- Parsing is only proved right for the forms that `propose` doesn't check: `start`, `end`, a search with its `block`, or one range of forward searches, spelled as `propose` spells them.
- The proofs don't cover running out of memory, or how long a call takes.

## What's only tested
- Tests check that the rest of the notation, including `in` and `every`, is parsed as it's described here, with its numbers unchanged, and that anything else is a syntax error.
- They check which part a miss blames, its reason, the lines that it names and its message, and which match of `every` it's reported for.
- They check that a proposal is made of searches, which one is preferred, and how well it survives edits. That includes leaving out lines that are added below it, keeping its closing bracket with or without that line's ending, keeping a function's name but leaving out its parameters so that they can change or be wrapped, and using a scope so that it misses once its block is removed.
- test/block_speed.stet checks that proposing a large block whose heading is unique takes at most half as long again as resolving the proposal.

Generated selectors are also compared with a slow model, in tests/model, that shares no code with the package or with src/meaning.stet, from the notation to the spans or the part that missed. The model also checks that the lines a miss names fit its reason.

## Speed
Resolving or proposing indexes the text's lines, and each search scans it. On a text of 100 MB, resolving one range took about 0.1 s or less, and a proposal took 0.1 to 0.4 s. Proposing a whole block whose heading is unique, without a closing bracket, takes about as long as resolving it. A proposal for nearly all of 100 MB took 2 s if that was one repeated line, and 14 s if it was one repeated letter. The time to join ranges grows with the square of their number: 10,000 took 0.03 s, and 100,000 took 2 s.

That doesn't apply to the results of `every`. On 20 MB, joining or subtracting 600,000 separate lines took 0.2 s, and 50 million matches in 100 MB took 6.5 s. But the rest of the range is worked out afresh from each match. So if that takes a long search each time, as `every 'a' until 'b' or end` does in a text with no `b`, the time is the number of matches times the size of the text. In a scope it's the scope's size that counts: `every 'request' until blank line or end in 1,2000` took about 0.1 s on a log of those lines, and hardly longer on one of 200,000.
