# Reviews

## 2027-01-09, at 8f11818
Two small bugs. Neither gives a wrong span. What's likeliest to hurt a user is the first item under "For the owner to decide".

### What I tried
All of it went through a separate program that added the package with `stet add`.
- About 120 odd or malformed selectors, an empty text, and README.md's first example.
- 809 real Python, Go and C files, some with CR LF or a byte order mark, against an independent check. That was 25,321 blocks, each then removed (rule 11), 5,680 added parameters (rule 12), 39,943 other picks of whole lines with lines added below (rule 7), and 24,270 arbitrary spans. No rule was broken.
- Everyday edits under a proposal: wrapping a heading, replacing a function, and adding a line at the margin.
- Texts of 100 MB, lines of 1 MB, 3,000 levels of nesting, and selectors of 200,000 steps, scopes or parts.

### Bugs
**1. `every … or end` in a small scope takes minutes if the rest of the text is large.**
- Input: `every 'request' until blank line or end in 1,2000`, on a log of 2,000,000 lines (103 MB), where line N is like `request N took 5 ms, and its status was 200`.
- Right: lines 1 to 2,000, in well under a second. The searches see only the scope, which is 97 KB. Those lines alone take 0.18 s, and `every 'request' in 1,2000` on the whole log takes 0.03 s. README.md only warns of a long search from each match, and these are short.
- Got: the right span, after 115 s. With `'Traceback'` for `blank line`, it took 5 s.

**2. A comment at the margin is proposed as a scope, where README.md says that the block is counted.**
- Input: propose lines 3 and 4 of `class A:\n# old\n  def run(self):\n    a()\nclass B:\n  def run(self):\n    b()\n`.
- Right, by README.md: a counted heading, since "a block below that comment is counted too".
- Got: `only 'def run(' block in only '# old' block`, which misses once the comment is deleted. It also misses once the method is removed, which is safer than a count, so it may be README.md that should change.

### For the owner to decide
Each of these follows a ticket or a stated rule. All but the last quote the wrong text with no miss.
1. **Wrapping a heading's parameters now loses the function's body.** Pick `def load(path):` with its body, and get `only 'def load(' block`. Add a parameter, and let a formatter wrap it as `def load(\n    path,\n    strict,\n):`. The quote is now just the first three of those lines, and a `body` proposal quotes just the parameters. The older `only 'def load(path):' block` missed here. It happened to all 3,499 Python functions that I wrapped. In Go, `to block then '}'` stops at the body's first `}`. The last ticket asks for this proposal, and for selectors to resolve as before, so one of those would have to give. Should a block carry on past a `)` that closes its heading?
2. **A literal that's cut at its `(` may no longer say which block it is.** `pub(crate) fn load() {` gets `only 'pub('`, and quotes `save` once `pub(crate)` moves there. A file's one `test('adds', () => {` gets `only 'test('`, and quotes any test that replaces it. `render() {` gets `only 'render('`. If that method is replaced by `// render() moved to View`, it quotes the comment and the next method.
3. **Any line at the margin ends a block, not just a comment.** Add a string of several lines to a Python function, and its quote stops at the opening `"""`. Add a label to a Go function, and it stops at the next `}`.
4. **A method's body isn't protected as the whole method is.** With `def run(self):` in classes A and B, A's body gets `only 'class A:' then 'def run(self):' body`. Remove A's method, and it quotes B's. The last ticket's case 6 asks for this form.
5. **A line that's only unique after its first 200 bytes is counted.** Of two such headings, remove the first with its block, and its proposal quotes the second. Neither is repeated as NOTES.md defines that, and no page gives this limit.
6. **A function that's picked with its decorator is named as a paragraph.** It gets `only '@cache' until blank line`, so a blank line that's added to its body cuts the quote short.
7. **`every … or end` is quadratic if the end is never found,** as README.md warns. `every 'ERROR' until blank line or end` took 0.4 s on a log of 1 MB, and 9 s on one of 5 MB.

### What's called proved
One slip gets past the claims. The code and the claims both ask `Range.repeated_search` whether a range is repeated. In a copy, I made it say no for a range that has an end. `every 'a' to +1` then gave only its first match, and every claim of addresses.stet was still proved. The committed code is right, and the claims do pin down a plain `every 'x'`. I found no such slip for the other rules.
