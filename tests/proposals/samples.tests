// Texts that several files of tests pick from.

pub const code = """
  // Shapes
  fn area(side) \{
    total = side * side
    return total
  }

  fn perimeter(side) \{
    total = 4 * side
    return total
  }

  // That's all.

  """

pub const functions = "fn a() \{\n  start()\n  x = 1\n}\nfn b() \{\n  y = 2\n}\n"
