import addresses

// What a user is told about a selector that doesn't resolve.
pub fn complaint(notation: Str, text: Str) -> Text {
  _ = addresses.resolve(notation, text) catch e { return "{e}" }
  "it resolved"
}

// Where and why a selector doesn't parse.
pub fn syntax_error(notation: Str) -> Text {
  _ = addresses.parse(notation) catch e { return "{e.offset}: {e.message}" }
  "it parsed"
}
