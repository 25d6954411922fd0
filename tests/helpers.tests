import addresses

// What a user is told about a selector that doesn't resolve.
pub fn complaint(notation: Str, text: Str) -> Text {
  _ = addresses.resolve(notation, text) catch e { return "{e}" }
  "it resolved"
}

// Where and why a selector doesn't parse.
pub fn syntax_error(notation: Str) -> Text {
  _ = addresses.parse(notation) catch e { return "{e.offset}: {e.message}" }
  "it parsed"
}

// Three classes that each have a method of the same name.
pub const classes = """
  class A:
    def run():
      log(1)
      go()
  class B:
    def run():
      log(2)
      stop()
      log(3)
    def rest():
      log(4)
  class C:
    def run():
      wait()

  """

// The spans of some runs of whole lines in `classes`, each given by its first and last.
pub fn lines(runs: [(Int, Int)]) -> List<addresses.Span> {
  sizes = classes.split_inclusive('\n').map(line => line.size)
  runs.map(((first, last)) => addresses.Span {
    start: sizes[..first - 1].sum(),
    end: sizes[..last].sum(),
  })
}
