// A proposal leaves the parameters out of a heading.

import addresses { Miss, quote, resolve }
import ../helpers { proposal }

const source = """
  def load(path):
    read(path)
    check()
  class Job(Task):
    def run(self):
      go()
  class Step(Task):
    def run(self):
      stop()
      wait()
  func (s *Server) Start(port int) \{
    listen(port)
  }
  if (ready) \{
    begin()
  }
  fn first<T>(items: [T]) \{
    items[0]
  }

  """

test "a block's heading stops at its parameters, so they may change but its name may not" {
  notation = proposal("1,3", source)
  expect notation == "only 'def load(' block"

  edited = source.replace("def load(path):", "def load(path, strict):")
  expect quote(notation, edited) == quote("1,3", edited)
  expect resolve(notation, source.replace("def load(", "def load_all(")) fails Miss {
    reason: :not_found(_),
    ..,
  }
}

test "so does a body's, even if it begins with a blank line" {
  expect proposal("2,3", source) == "only 'def load(' body"
  expect proposal("2,3", "def load(path):\n\n  check()\n") == "only 'def load(' body"
}

test "so does the heading of a block or a body with its closing bracket" {
  expect proposal("11,13", source) == "only 'func (s *Server) Start(' to block then '}'"
  expect proposal("12,13", source) == "only 'func (s *Server) Start(' body to '}'"
  expect proposal("17,19", source) == "only 'fn first<T>(' to block then '}'"
}

test "so do a scope's heading and the one that's inside it" {
  notation = proposal("8,10", source)
  expect notation == "only 'def run(' block in only 'class Step(' block"

  edited =
    source.replace("Step(Task):\n  def run(self):", "Step(Task, Logged):\n  def run(self, fast):")
  expect quote(notation, edited) == ["  def run(self, fast):\n    stop()\n    wait()\n"]
}

test "it stops at the first bracket after an ASCII letter, a digit, `_` or `>`" {
  ending = each("a", "z", "A", "Z", "0", "9", "_", ">")
  expect proposal("1,2", "(é) f{ending}(g(x)):\n  y\n") == "only '(é) f{ending}(' block"
}

test "a bracket with no space or tab before it is passed over, so the function's name is kept" {
  notation = proposal("1,3", "pub(crate) fn f(a) \{\n  x\n}\nfn g() \{\n  y\n}\n")
  expect notation == "only 'pub(crate) fn f(' to block then '}'"
  expect resolve(notation, "pub(crate) fn g() \{\n  y\n}\n") fails Miss {
    reason: :not_found(_),
    ..,
  }

  expect proposal("1,2", "int\tf(a):\n  x\n") == `only 'int\tf(' block`
}

test "a heading that has no other is whole, even if it's indented" {
  expect proposal("1,3", "test('adds', () => \{\n  x\n})\n")
    == `only "test('adds', () => {" to block then '}'`
  expect proposal("1,3", "  render() \{\n    x\n  }\n") == "only 'render() \{' to block then '}'"
}

test "a long name is kept too" {
  heading = "pub(crate) fn load_configuration_from_disk("
  expect proposal("1,3", "{heading}a) \{\n  x\n}\nfn g() \{\n  y\n}\n")
    == "only '{heading}' to block then '}'"
}

test "a heading with no such bracket is whole" {
  expect proposal("14,16", source) == "only 'if (ready) \{' to block then '}'"

  heading = each("(x):", "f (x):", "é(x):", "f[T](x):", "f!(x):", "f$(x):", "f-(x):", "f[x]:")
  expect proposal("1,2", "fn {heading}\n  y\n") == "only 'fn {heading}' block"
}

test "a long heading reaches a bracket in its first 200 bytes, even if less would be unique" {
  (margin, word) = (each("", "    "), "w{"x".repeat(119)}")
  (name, rest) = ("{word} {"y".repeat(78)}", each("", "{word} other(path):\n"))
  expect proposal("1,2", "{margin}{name}(path):\n{margin}  z\n{rest}") == "only '{name}(' block"
  expect proposal("1,2", "{margin}{name}y(path):\n{margin}  z\n") == "only '{word[..40]}' block"
}

test "a scoped heading reaches one further on if it needs that much to be unique" {
  name = "fn {"x".repeat(200)}"
  text = "A:\n {name}f(a):\n  1\n {name}g(a):\nB:\n {name}f(a):\n"
  expect proposal("2,3", text) == "only '{name}f(' block in only 'A:' block"
}

test "a heading keeps its parameters if it isn't unique without them" {
  other = each("fn load(url) \{\n}", "pub fn load(1)", "// See fn load().")
  text = "fn load(path) \{\n  x\n  y\n}\n{other}\n"
  expect proposal("1,3", text) == "only 'fn load(path) \{' block"
  expect proposal("2,3", text) == "only 'fn load(path) \{' body"
  expect proposal("1,4", text) == "only 'fn load(path) \{' to block then '}'"
  expect proposal("2,4", text) == "after only 'fn load(path) \{' to block then '}'"
  expect proposal("1,2", "fn f(fn f(x)):\n  y\n") == "only 'fn f(fn f(x)):' block"
}

test "either heading of a scoped proposal may keep them, and it still misses once it's removed" {
  (added, expected) = each(
    (" fn f(b):\n", "only 'fn f(a):' block in only 'class B(' block"),
    ("class B(y):\n", "only 'fn f(' block in only 'class B(x):' block"),
    (" fn f(b):\nclass B(y):\n", "only 'fn f(a):' block in only 'class B(x):' block"),
  )

  below = "{added}class C(x):\n fn f(a):\n  2\n"
  expect proposal("2,3", "class B(x):\n fn f(a):\n  1\n{below}") == expected
  expect resolve(expected, "class B(x):\n{below}") fails Miss { reason: :not_found(_), .. }
}

test "a scope leaves out its own heading if the shorter literal would match that too" {
  text = "async def run(a):\n def run(b):\n  x\nother:\n def run(b):\n"
  notation = proposal("2,3", text)
  expect notation == "only 'def run(' block in only 'async def run(' body"
  expect quote(notation, text.replace("(a)", "(b)")) == [" def run(b):\n  x\n"]
}

test "a change of parameters that makes a second match for a literal is a miss" {
  (text, expected, changed, replacement) = each(
    (
      "fn f():\nfn f(a):\n fn f():\n  x\n",
      "only 'fn f(' block in only 'fn f(a):' body",
      " fn f()",
      " fn f(a)",
    ),
    (
      "try:\nfn f():\n try:\n  x\n",
      "only 'try:' block in only 'fn f(' block",
      "f()",
      "f(retry: int)",
    ),
  )

  expect proposal("3,4", text) == expected
  expect resolve(expected, text.replace(changed, replacement)) fails Miss {
    reason: :not_unique(2, 3),
    ..,
  }
}

test "a line, a paragraph, part of a block and a counted heading keep their parameters" {
  expect proposal("1", source) == "only 'def load(path):'"
  expect proposal("1,2", "x = open(a)\nread(a)\n\nexit()\n")
    == "only 'x = open(a)' until blank line"
  expect proposal("1,2", source) == "only 'def load(path):' to only 'read(path)'"
  expect proposal("17:4,19", source) == "only text 'first<T>(items: [T]) \{' to block then '}'"
  expect proposal("9,10", source) == "only 'class Step(Task):' then 'def run(self):' body"
  expect proposal("3,4", "fn f(a):\n  x\nfn f(a):\n  x\n") == "2nd 'fn f(a):' block"
}

type Modifier = visible | exported | asynchronous | annotated | receiver
type Modifiers = List<Modifier> where it.size <= 4
type NameSize = Int where 0 <= it <= 120

table write_modifier(modifier: Modifier) -> Str {
  :visible      => "pub "
  :exported     => "export default\t"
  :asynchronous => "async "
  :annotated    => "[[nodiscard]] "
  :receiver     => "(s *Sérver) "
}

test "a proposal misses once another function takes the place of its own" (
  modifiers: Modifiers,
  size: NameSize,
) {
  margin = each("", "\t")
  opening = each("", "pub(crate) ", "@Test(1) ") + modifiers.map(write_modifier).join("")
  heading = "{margin}{opening}fn {"n".repeat(size)}NAME(a, b) \{\n"
  function = "{heading}{margin}  x\n{margin}  y\n{margin}}\n"
  for picked in ["1,3", "1,4", "2,3", "2,4"] { expect_miss_once_replaced(picked, function) }

  // So does one whose scope it was.
  expect_miss_once_replaced("2,3", "{heading}{margin}  x\n{margin}   y\nother:\n  x\n   y\n")
}

fn expect_miss_once_replaced(picked: Str, text: Str) {
  notation = proposal(picked, text.replace("NAME", "f"))
  expect resolve(notation, text.replace("NAME", "g")) fails Miss { reason: :not_found(_), .. }
}

// There are few names and parameters, so that many headings are repeated or overloaded. One name
// ends with another.
table Name   | written: Str {
  run        | "fn run"
  public_run | "pub fn run"
  load       | "fn load"
  save       | "fn save"
  stop       | "fn stop"
}

type Parameter = path | url | typed | called
type Parameters = List<Parameter> where it.size <= 2
type Depth = Int where 0 <= it <= 2
data Function { depth: Depth, name: Name, parameters: Parameters, is_closed: Bool }
type Functions = List<Function> where it.size <= 7

table write_parameter(parameter: Parameter) -> Str {
  :path   => "path"
  :url    => "url"
  :typed  => "items: List<T>"
  :called => "at = now()"
}

fn write_heading(function: Function) -> Text {
  parameters = function.parameters.map(parameter => write_parameter(parameter)).join(", ")
  "{" ".repeat(function.depth)}{function.name.written}({parameters}) \{\n"
}

fn write_function(function: Function) -> Text {
  margin = " ".repeat(function.depth)
  closing = if function.is_closed { "{margin}}\n" } else { "" }
  "{write_heading(function)}{margin}   x\n{margin}   y\n{closing}"
}

fn write_functions(functions: [Function]) -> Text {
  functions.map(function => write_function(function)).join("")
}

// Checks that a proposal quotes the picked lines, whatever parameters one function is given, unless
// they make it a second match for a scope's heading that had to keep its own.
fn expect_to_survive(notation: Str, picked: Str, functions: [Function], changed: Int) {
  scope = notation.cut_text(" in only '").1?.cut('\'').0
  var edited = copy functions
  for size in 0..=2 {
    for parameter in Parameter.all {
      edited[changed].parameters = List.filled(size, parameter)
      text = write_functions(edited)
      heading = write_heading(edited[changed]).trim()
      if scope is some(literal) and not literal.ends_with("(") and heading.contains(literal) {
        expect resolve(notation, text) fails Miss { reason: :not_unique(_, _), .. }
      } else {
        expect (notation, quote(notation, text)) == (notation, quote(picked, text))
      }
    }
  }
}

fn expect_cuts_to_survive(functions: [Function]) {
  text = write_functions(functions)
  for index, function in functions {
    line = write_functions(functions[..index]).count("\n") + 1
    literal = "{function.name.written}("
    var picks: List<Text> = ["{line} block", "{line} body"]
    if function.is_closed { picks += ["{line} to block +1", "after {line} to block +1"] }
    for picked in picks {
      notation = proposal(picked, text)
      is_cut = notation.trim_prefix("after ").starts_with("only '{literal}' ")
      if text.count(literal) == 1 { expect (notation, is_cut) == (notation, true) }
      if is_cut { expect_to_survive(notation, picked, functions, index) }
      for above, outer in functions[..index] {
        if notation.contains(" in only '{outer.name.written}(' ") {
          expect_to_survive(notation, picked, functions, above)
        }
      }
    }
  }
}

test "a proposal that stops at a bracket survives any change to the parameters there" (
  functions: Functions,
) {
  expect_cuts_to_survive(functions)
}

test "so does one whose scope's name ends with that of an overloaded function" {
  outer = Function { depth: 0, name: :public_run, parameters: [], is_closed: false }
  inner = Function { depth: 1, name: :run, parameters: [:path], is_closed: false }
  overload = Function { ..inner, parameters: [:url] }
  expect_cuts_to_survive([outer, inner, overload, Function { ..outer, name: :load }, inner])
}
