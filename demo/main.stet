// Quotes parts of a guide, explains a selector that misses, and replaces a selector made of line
// numbers with one that survives an edit.

import addresses

const guide = """
  # Setup
  Unpack the archive.
  Run the installer.

  # Example
  def greet(name):
      log("greeting")
      print("Hello,", name)

  """

fn show(selector: Str, text: Str) {
  Console.print("> {selector}")
  pieces = addresses.quote(selector, text) catch problem {
    Console.print("missed: {problem}\n")
    return
  }

  Console.print(pieces.join(""))
}

fn main() {
  show("after 'Setup' until blank line", guide)
  show("'def greet' block except 'log('", guide)
  show("every 'name' in 'def greet' body", guide)
  show("only '# '", guide)
  show("6,+5", guide)

  span = addresses.resolve("6,+2", guide)[0]
  selector = addresses.propose(span, guide)
  show(selector, "A new introduction moves every line down.\n\n{guide}")
}
