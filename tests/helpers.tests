import addresses

// What a user is told about a selector that doesn't resolve.
pub fn complaint(notation: Str, text: Str) -> Text {
  _ = addresses.resolve(notation, text) catch e { return "{e}" }
  "it resolved"
}

// Where and why a selector doesn't parse.
pub fn syntax_error(notation: Str) -> Text {
  _ = addresses.parse(notation) catch e { return "{e.offset}: {e.message}" }
  "it parsed"
}

// The pieces of a quote, or none if it misses.
pub fn quote_or_none(notation: Str, text: Str) -> List<Text>? {
  addresses.quote(notation, text) catch _ { return none }
}

// A proposal for the one span that another selector names.
pub fn proposal(notation: Str, text: Str) -> Text {
  addresses.propose(addresses.resolve(notation, text)[0], text)
}

// The text of some lines. Each has the ending, and each that isn't empty has the margin.
pub fn join_lines(lines: [Text], ending: Str, margin: Str = "") -> Text {
  lines.map(line => if line.is_empty() { copy ending } else { margin + line + ending }).join("")
}

// The text with some lines added below one of its own.
pub fn with_added(text: Str, below: Int, added: Str) -> Text {
  lines = text.split_inclusive('\n')
  lines[..below].join("") + added + lines[below..].join("")
}

// Three classes that each have a method of the same name.
pub const classes = """
  class A:
    def run():
      log(1)
      go()
  class B:
    def run():
      log(2)
      stop()
      log(3)
    def rest():
      log(4)
  class C:
    def run():
      wait()

  """

// Headings that are wrapped over several lines.
pub const wrapped_python =
  "def load(\n    path,\n    strict,\n):\n    read(path)\n    check()\n\ndef save():\n    pass\n"

pub const wrapped_go =
  "func load(\n\tp string,\n) (\n\tint,\n) \{\n\tif p \{\n\t\ta()\n\t}\n\tb()\n}\n"

pub const wrapped_chain = "xs = f(\n  1,\n)\n  .map(g)\nys = 2\n"

// The spans of some runs of whole lines in `classes`, each given by its first and last.
pub fn lines_of_classes(runs: [(Int, Int)]) -> List<addresses.Span> {
  sizes = classes.split_inclusive('\n').map(line => line.size)
  runs.map(((first, last)) => addresses.Span {
    start: sizes[..first - 1].sum(),
    end: sizes[..last].sum(),
  })
}
