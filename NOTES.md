# Notes

## Open questions about the spec
- Should rule 13 cover a call whose last argument is the block, as in `x = on(a, () => {`? Today it doesn't. Wrapping that call moves the block among the arguments, and leaves nothing under the `)`, so `to block then '}'` runs on to a later brace with no miss. Not cutting a heading whose `(` is still open at the end of its line would make that a miss, but the ticket's rule cuts it.

## Rules that must always hold
1. The search for the end of a range begins after its start.
2. A search that has to be unique fails if it matches twice.
3. Nothing is clipped to fit. If I ask for a line, a column, an offset or an occurrence that isn't there, or for a range that runs backward, I'm told so.
4. A proposed selector resolves to exactly the span that it was made for, and I can get one for any span of the text.
5. A join has all of its ranges and nothing else, and what I subtract is gone.
6. I get at least one span. The spans are inside the text and in order, don't overlap, and never split a character.
7. If I pick whole lines, the last not blank, that aren't a whole paragraph, block or body, then lines added just below them are never silently quoted too. A miss is acceptable.
8. If `quote` succeeds, I get at least one character.
9. `R in S` never gives anything outside S, and never cuts anything to fit S.
10. `every` skips no match. It gives just what I'd get by joining the same range for the 1st match, the 2nd and so on to the last, and misses if that would.
11. If I pick a whole block of several lines whose heading is repeated, but unique inside an enclosing block with a unique heading, the proposal misses once my block is removed.
12. A proposal that stops at a heading's `(` still quotes my block after I add, rename or remove a parameter on that line. That gives way, by a miss, to a change before the cut, and to an edit that makes a second match for one of its literals.
13. Such a proposal still quotes my whole block or body after its parameters are wrapped, with the `)` beginning a line at the heading's indentation.
14. A proposal for a block and its closing bracket never silently loses the bracket when blank lines are added inside, with or without the last line's ending.

## Other rules that a user would notice
- A line ends at LF or CR LF. A text that ends with one has no empty line after it, and an empty text has no lines.
- A character is a Unicode code point, so a tab is one column, and so is a byte order mark.
- A line's ending is one more column, even if it's CR LF. To an offset in characters and to a literal, CR LF is two characters.
- A carriage return doesn't stop a line from being blank.
- Matches may overlap, and each one counts, so `only 'aa'` fails on `aaa`. Two on one line count as two.
- After a search that names a line, the next search begins on the following line.
- `+0` is the last line that a place touches, and `-0` is the first.
- A range that includes a line or a character can't be empty, so `5,4` and `5 until 5` are misses.
- A range may end inside its start, so `2 until 2:4` is the first three characters of line 2. Only a search's match has to come after the start.
- A subtracted range may stick out, so `1,10 except from 8` gives lines 1 to 7. It still has to fit the text.
- An empty span stays in a join unless it touches another span, or is inside one that's subtracted.
- A block has the blank lines between its lines, but not those after them. A line with nothing under it is a block of one line, and asking for its `body` is a miss.
- Apart from a wrapped heading's `)`, `block` and `body` go by indentation alone. So a comment at the margin ends one, and `to block +1` is the next line whether or not that's the closing brace. Neither is a miss.
- A `)` has lines indented under it if the next line that isn't blank is plainly indented further. If that one mixes tabs and spaces, the block ends above the `)`, with no miss.
- A wrapped heading's `)` line still has a block of its own if I ask for it, or pick just that.
- A block is a miss if its heading is blank, or if tabs and spaces are mixed so that neither line's indentation begins with the other's.
- `or end` only excuses a search that has too few matches. It doesn't excuse an ambiguous one, or an offset.
- In a scope, a step to a line or a character that the text doesn't have misses as it would anywhere else, so `9 in 12,14` says that there's no line 20. A step to one that's there, but outside the scope, misses as `outside_scope`.
- A line's number or `last line` in an empty scope misses as `outside_scope`, unless the whole text is empty.
- A match of `every` whose line sticks out of the scope is a miss, and isn't passed over. A match of several lines is said to be on its first.
- `except every` takes out an empty span that's between two results that touch, since their join has it inside. A result that's empty takes nothing.
- `10-20`, `10 - 20` and `10:1 - 5` are syntax errors, since they look like ranges. Straight after a line's or a column's number, a dash is an offset only if it has whitespace before it and none after it. The error points at the dash.
- An empty literal and an unknown escape are syntax errors.
- Only the first part of a selector that misses is reported. A scope is found before the range that's in it, so its miss comes first.
- A range that runs backward is blamed without its scopes, and an `except` that takes or leaves nothing is blamed with them.
- A quote with no text blames the whole selector, and names the line of its first span, or says that the text is empty.
- A miss says that `after A` starts on the last line of A, and that the end of the text is on its last line.
- To a proposal, a line that begins with `}`, `)` or `]` closes a block if only blank lines and comments at the margin come between them. A comment is a line that begins with one of `/ # - ; %`. A block with no body has to open that bracket in its heading.
- A body with its closing bracket is proposed as `H body to '}'` if its heading is wrapped or stops at its `(`, and otherwise as `after H to block then '}'`.
- The proposal for one line names that line, even if it's a whole paragraph or body. Lines that are both a block and the body of the line above are proposed as the block, and a block is preferred to a paragraph.
- To a proposal, a heading is repeated if its text, without the indentation, is anywhere in another line. So `elif x:` repeats `if x:`.
- A proposal's scope is the nearest block that has a unique heading and holds all of the pick, however far above it begins. It's that block's `body` if that holds the pick, and any line of its heading has the picked heading's literal in it, as `dry_run:` has `run:`. If the scope's literal stops at a `(`, the picked one is compared without its parameters, even if it keeps them. A comment at the margin ends a block, so nothing below one is enclosed by what's above it.
- Whether a literal is still unique when it's cut at its `(` is decided for a block's heading and its scope's separately.
- A heading that keeps its parameters to be unique gets no scope for that. One is only used for a heading that's repeated in full.
- A long heading's literal is its first 40 bytes or fewer, if those are unique and it has no `(` to stop at in its first 200. Those bytes are counted from the end of its indentation.
- A pick that begins inside its heading's line is part of a block, so its literal keeps the parameters and it gets no scope. The exception is one that leaves out just the indentation, and ends with its closing bracket's line but for the ending.
- A body, or a block that's picked from inside its heading, also grows if it has its closing bracket's line but for the ending.
- A proposal looks up to 40 lines above a repeated line for a unique one to count from.
- The proposal for an empty span at an edge of the text is `start` or `end`, and not a search.
