# Notes

## Rules that must always hold
1. The search for the end of a range begins after its start.
2. A search that has to be unique fails if it matches twice.
3. Nothing is clipped to fit. If I ask for a line, a column, an offset or an occurrence that isn't there, or for a range that runs backward, I'm told so.
4. A proposed selector resolves to exactly the span that it was made for, and I can get one for any span of the text.
5. A join has all of its ranges and nothing else, and what I subtract is gone.
6. I get at least one span. The spans are inside the text and in order, don't overlap, and never split a character.
7. If I pick whole lines, the last not blank, that aren't a whole paragraph, block or body, then lines added just below them are never silently quoted too. A miss is acceptable.
8. If `quote` succeeds, I get at least one character.
9. `R in S` never gives anything outside S, and never cuts anything to fit S.
10. `every` skips no match. It gives just what I'd get by joining the same range for the 1st match, the 2nd and so on to the last, and misses if that would.
11. If I pick a whole block of several lines whose heading is repeated, but unique inside an enclosing block with a unique heading, the proposal misses once my block is removed.
12. A proposal that stops at a heading's `(` still quotes my whole block or body after I add, rename or remove a parameter on that line, or wrap the parameters with the `)` beginning a line at the heading's indentation and lines indented under it. That gives way, by a miss, to a change before the cut, and to an edit that makes a second match for one of its literals. It doesn't cover the layouts that blocks don't follow, which README.md gives as limits, such as a `where` under the `)`. Nor does it cover wrapping a call whose last argument is the block, as in `x = on(a, () => {`.
13. A proposal for a block and its closing bracket never silently loses the bracket when blank lines are added inside, with or without the last line's ending.

## Other rules that a user would notice

### Lines and characters
- A line ends at LF or CR LF. A text that ends with one has no empty line after it, and an empty text has no lines.
- A character is a Unicode code point, so a tab is one column, and so is a byte order mark.
- A line's ending is one more column, even if it's CR LF. To an offset in characters and to a literal, CR LF is two characters.
- A carriage return doesn't stop a line from being blank.

### Searches and ranges
- Matches may overlap, and each one counts, so `only 'aa'` fails on `aaa`. Two on one line count as two.
- After a search that names a line, the next search begins on the following line.
- `+0` is the last line that a place touches, and `-0` is the first.
- A range that includes a line or a character can't be empty, so `5,4` and `5 until 5` are misses.
- A range may end inside its start, so `2 until 2:4` is the first three characters of line 2. Only a search's match has to come after the start.
- A subtracted range may stick out, so `1,10 except from 8` gives lines 1 to 7. It still has to fit the text.
- An empty span stays in a join unless it touches another span, or is inside what's subtracted. For `except every` that's the join of the results, so an empty span goes if it's between two that touch. Subtracting an empty span takes nothing.

### Blocks
- A block has the blank lines between its lines, but not those after them. A line with nothing under it is a block of one line, and asking for its `body` is a miss.
- A block is a miss if its heading is blank, or if tabs and spaces are mixed so that neither line's indentation begins with the other's.
- A `)` has lines indented under it if the next line that isn't blank is plainly indented further. If that one mixes tabs and spaces, the block ends above the `)`, with no miss.

### Errors and misses
- Straight after a line's or a column's number, a dash is an offset only if it has whitespace before it and none after it. Otherwise it's a syntax error, which points at the dash.
- An empty literal and an unknown escape are syntax errors.
- Only the first part of a selector that misses is reported. A scope is found before the range that's in it, so its miss comes first.
- A step misses as `outside_scope` only if the text has the place that it leads to, so `9 in 12,14` says that there's no line 20 if the text is shorter. In an empty scope, any line's number or `last line` misses as `outside_scope`, unless the whole text is empty.
- A match of `every` whose line sticks out of the scope is a miss, and isn't passed over. A match of several lines is said to be on its first.
- A range that runs backward is blamed without its scopes, and an `except` that takes or leaves nothing is blamed with them.
- A quote with no text blames the whole selector, and names the line of its first span, or says that the text is empty.
- A miss says that `after A` starts on the last line of A, and that the end of the text is on its last line.

### Proposals
- The proposal for one line names that line, even if it's a whole paragraph or body. A block is preferred to the body of the line above, and either is preferred to a paragraph.
- The proposal for an empty span at an edge of the text is `start` or `end`, and not a search.
- A proposal looks up to 40 lines above a repeated line for a unique one to count from.
- A line that begins with `}`, `)` or `]` closes a block if only blank lines and comments at the margin come between them. A comment is a line that begins with one of `/ # - ; %`. A block with no body has to open that bracket in its heading.
- A body with its closing bracket is proposed as `H body to '}'` if its heading is wrapped or stops at its `(`, and otherwise as `after H to block then '}'`.
- A pick that begins inside its heading's first line is part of a block, so its literal keeps the parameters and it gets no scope. The exception is one that leaves out just the indentation, and ends with its closing bracket's line but for the ending. A body or part of a block also grows if it ends like that.
- The 40 and 200 bytes of a heading are counted from the end of its indentation.
- A block only gets a scope if all of its heading's first line, without the indentation, is somewhere in another line, as `if x:` is in `elif x:`. The scope is the nearest block that has a unique heading and holds all of the pick, however far above it begins. Each of the two literals stops at its `(` if it's still unique that way, whether or not the other does.
- That scope is the outer block's `body` if the body holds the pick, and any line of the outer heading has the picked heading's literal in it, as `dry_run:` has `run:`. If the scope's literal stops at a `(`, the picked one is compared without its parameters, even if it keeps them.
