# Notes

## Open questions about the spec
- **Does `'Setup'` name the word, or the line that holds it?** The spec doesn't say. Here it names the line, as in sed, so that `after 'Setup' until blank line` doesn't begin with the rest of a heading. `text 'Setup'` names the word alone.
- **Is a range with nothing in it a miss?** Here it isn't. If a blank line comes straight after the heading, `after 'Setup' until blank line` gives one empty span.
- **Is subtracting a range that sticks out "clipping"?** Here it isn't, so `1,10 except from 8` gives lines 1 to 7. Each range still has to fit the text, and one that subtracts nothing is a miss.

## Rules that must always hold
1. The search for the end of a range begins after its start.
2. A search that has to be unique fails if it matches twice.
3. Nothing is clipped to fit. If I ask for a line, a column, an offset or an occurrence that isn't there, or for a range that runs backward, I'm told so.
4. A proposed selector resolves to exactly the span that it was made for, and I can get one for any span of the text.
5. A join has all of its ranges and nothing else, and what I subtract is gone.
6. The spans that I get are inside the text and in order, don't overlap, and never split a character.
