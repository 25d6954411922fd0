# Reviews

## 2027-01-09, at 8f11818
Two small bugs. Neither gives a wrong span. What's likeliest to hurt a user is the first item under "For the owner to decide".

### What I tried
All of it went through a separate program that added the package with `stet add`.
- About 120 odd or malformed selectors, an empty text, and README.md's first example.
- 809 real Python, Go and C files, some with CR LF or a byte order mark, against an independent check. That was 25,321 blocks, each then removed (rule 11), 5,680 added parameters (rule 12), 39,943 other picks of whole lines with lines added below (rule 7), and 24,270 arbitrary spans. No rule was broken.
- Everyday edits under a proposal: wrapping a heading, replacing a function, and adding a line at the margin.
- Texts of 100 MB, lines of 1 MB, 3,000 levels of nesting, and selectors of 200,000 steps, scopes or parts.

### Bugs
**1. `every … or end` in a small scope takes minutes if the rest of the text is large.**
- Input: `every 'request' until blank line or end in 1,2000`, on a log of 2,000,000 lines (103 MB), where line N is like `request N took 5 ms, and its status was 200`.
- Right: lines 1 to 2,000, in well under a second. The searches see only the scope, which is 97 KB. Those lines alone take 0.18 s, and `every 'request' in 1,2000` on the whole log takes 0.03 s. README.md only warns of a long search from each match, and these are short.
- Got: the right span, after 115 s. With `'Traceback'` for `blank line`, it took 5 s.

**2. A comment at the margin is proposed as a scope, where README.md says that the block is counted.**
- Input: propose lines 3 and 4 of `class A:\n# old\n  def run(self):\n    a()\nclass B:\n  def run(self):\n    b()\n`.
- Right, by README.md: a counted heading, since "a block below that comment is counted too".
- Got: `only 'def run(' block in only '# old' block`, which misses once the comment is deleted. It also misses once the method is removed, which is safer than a count, so it may be README.md that should change.

### For the owner to decide
Each of these follows a ticket or a stated rule. All but the last quote the wrong text with no miss.
1. **Wrapping a heading's parameters now loses the function's body.** Pick `def load(path):` with its body, and get `only 'def load(' block`. Add a parameter, and let a formatter wrap it as `def load(\n    path,\n    strict,\n):`. The quote is now just the first three of those lines, and a `body` proposal quotes just the parameters. The older `only 'def load(path):' block` missed here. It happened to all 3,499 Python functions that I wrapped. In Go, `to block then '}'` stops at the body's first `}`. The last ticket asks for this proposal, and for selectors to resolve as before, so one of those would have to give. Should a block carry on past a `)` that closes its heading?
2. **A literal that's cut at its `(` may no longer say which block it is.** `pub(crate) fn load() {` gets `only 'pub('`, and quotes `save` once `pub(crate)` moves there. A file's one `test('adds', () => {` gets `only 'test('`, and quotes any test that replaces it. `render() {` gets `only 'render('`. If that method is replaced by `// render() moved to View`, it quotes the comment and the next method.
3. **Any line at the margin ends a block, not just a comment.** Add a string of several lines to a Python function, and its quote stops at the opening `"""`. Add a label to a Go function, and it stops at the next `}`.
4. **A method's body isn't protected as the whole method is.** With `def run(self):` in classes A and B, A's body gets `only 'class A:' then 'def run(self):' body`. Remove A's method, and it quotes B's. The last ticket's case 6 asks for this form.
5. **A line that's only unique after its first 200 bytes is counted.** Of two such headings, remove the first with its block, and its proposal quotes the second. Neither is repeated as NOTES.md defines that, and no page gives this limit.
6. **A function that's picked with its decorator is named as a paragraph.** It gets `only '@cache' until blank line`, so a blank line that's added to its body cuts the quote short.
7. **`every … or end` is quadratic if the end is never found,** as README.md warns. `every 'ERROR' until blank line or end` took 0.4 s on a log of 1 MB, and 9 s on one of 5 MB.

### What's called proved
One slip gets past the claims. The code and the claims both ask `Range.repeated_search` whether a range is repeated. In a copy, I made it say no for a range that has an end. `every 'a' to +1` then gave only its first match, and every claim of addresses.stet was still proved. The committed code is right, and the claims do pin down a plain `every 'x'`. I found no such slip for the other rules.

## 2027-01-09, a second review, at f78f2f8
Two more bugs, both on uncommon input. The first gives a wrong quote with no miss. What's likeliest to hurt a user is the first item under "For the owner to decide". The code hasn't changed since the review above, so all of that still stands.

### What I tried
All of it went through a separate program that added the package with `stet add`. I didn't look at the proofs again.
- 964 real files of about 20 kinds, among them Markdown, YAML, JSON, HTML, Perl, C++ and assembly. I added lines above a closing bracket 22,666 times, inside a block or a body 22,718 times, and inside a paragraph 6,488 times. None gave a wrong quote, and the only misses were the stated ones for a comment in a scope.
- 9,269 arbitrary spans of those files, with a line added at the top. Three moved, as a count is said to.
- 1.7 million picks in 49,786 small generated texts, with tabs, form feeds, CR LF, stray brackets, and headings that have each other's text in them. Rules 7, 11 and 12 held. Only bug 1 turned up.
- Picks as an editor makes them, without the last line's ending, and edits to settings files.
- About 40 misses and syntax errors on text that isn't ASCII, and a caller that matches on reasons, hints and offsets.
- Literals of 10 KB that nearly match everywhere, in both directions, and `every` on JSON that's all on one line.

### Bugs
**1. A proposal loses its closing bracket if a comment at the margin above it has the same bracket.**
- Input: propose lines 1 to 4 of `fn a() {\n  start()\n// if x { stop() }\n}\n\nfn b() {\n  y()\n}\n`. Then add a blank line below line 3.
- Right: all five lines of the function, or at worst a miss. By NOTES.md, line 4 closes the block, as only a comment at the margin comes between them. The ticket in 18a1336 says that a proposal for a block and its closing bracket must keep the bracket when blank lines are added just above it. Its exception, and README.md's, is for a comment that's added later.
- Got: `only 'fn a() {' until blank line`, which then quotes lines 1 to 3, without the brace. With the blank line added below line 2, it quotes lines 1 and 2. `xs = (\n  1,\n# f(2),\n)\n\nys = 2\n` loses its `)` in the same way.
- It's rare. 22,203 real files had 29 such blocks, and two lost their bracket. One is a `sub empty` in Perl's Tie::File.

**2. `every` with a column takes minutes on a long line.**
- Input: `every 'token':1 to column 80`, for the first 80 characters of each line that matches. The text is a JSON array on one line of 16 MB, with 300,000 items like `{"id": 1, "name": "user 1", "token": "abc"}`.
- Right: bytes 0 to 80, in a second or so. `every 'token'` takes 0.01 s, and `'token':1 to column 80` takes less. README.md only warns of a long search from each match, and this goes just 80 characters.
- Got: the right span, after 426 s. With 100,000 items (5 MB), it took 37 s.

### For the owner to decide
Each of these follows a stated rule, and quotes the wrong text with no miss.
1. **A function that's picked without its last line's ending isn't named as a block.** That's what an editor gives if you drag from `fn` to just after `}`. In `fn a() {\n  start()\n}\nfn b() {\n  y()\n}\n`, the first function then gets `only 'fn a() {' to text '}'`. Add an `if` with braces, and the quote stops at the `if`'s. That edit silently cut 127 of 579 real Go functions that were picked this way, and none that were picked as whole lines. Should such a pick be treated as its block?
2. **A block that's put on one line takes in the code below it.** `const xs = [\n  1,\n  2,\n];\n` gets `only 'const xs = [' to block then ']'`. Remove an item, and let a formatter write `const xs = [1];`. The quote now runs to the next line that has a `]`, however far down that is. README.md's list of silent edits doesn't name this one.
3. **A long heading's literal may leave out the function's name.** `export async function fetchUserProfile(id) {` gets `only 'export async function'` if it's the file's only such function, although its `(` is within the first 40 bytes. It quotes any async function that's exported in its place, and misses once another is added. NOTES.md allows this, but README.md says that a heading stops at its `(`. It happened to 2 of 660 real functions.
4. **A line is counted if its text is part of another line.** In `port: 80\nadmin_port: 8080\n`, line 1 gets `'port: 80'`. Change that port to 443, and it quotes `admin_port: 8080`. No line there is repeated, and a new value is an everyday edit to a settings file.
5. **A function whose `{` is on its own line, or a fenced block of Markdown, is named as a paragraph** if it has no blank line yet. `int f(void)\n{\n\ta();\n}\n\n` gets `only 'int f(void)' until blank line`. A blank line that's added inside cuts off the rest, with the closing brace or fence. This is the sixth item of the review above, for two commoner layouts.
