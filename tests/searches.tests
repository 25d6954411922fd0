import addresses { Miss, Span, quote, resolve }
import ./helpers { complaint, syntax_error }

const text = "# Setup guide\nrun a\nrun b\n\n# Use\nrun c, run d\n"

test "a search names the lines that hold its match, or with `text` the match alone" {
  expect quote(each("'Setup'", `"Setup"`, "first 'Setup'"), text) == ["# Setup guide\n"]
  expect quote("text 'Setup'", text) == ["Setup"]
  expect quote(`'a\nrun'`, text) == ["run a\nrun b\n"]
  expect quote("after 'Setup' until blank line", text) == ["run a\nrun b\n"]
}

test "occurrences are numbered from either end" {
  expect quote(each("2nd 'run'", "3rd last 'run'", "'run' then 'run'"), text) == ["run b\n"]
  expect resolve(each("4th text 'run'", "last text 'run'"), text) == [Span { start: 40, end: 43 }]
  expect complaint("5th 'run'", text) == "5th 'run': the search found only 4 matches"
}

test "a search can go backward from a place" {
  expect quote("'run c' then previous '#'", text) == ["# Use\n"]
  expect quote("'run c' then 2nd previous '#'", text) == ["# Setup guide\n"]
  expect quote("after end then previous blank line", text) == ["# Use\nrun c, run d\n"]
}

test "the search for the end of a range begins after its start" {
  expect quote("'#' until '#'", text) == ["# Setup guide\nrun a\nrun b\n\n"]
  expect quote("'run b' to text 'run'", text) == ["run b\n\n# Use\nrun"]
  expect quote("after text '#' until text '#'", "a#b#c#") == ["b"]
  expect quote("text 'aa' to text 'aa'", "aaaa") == ["aaaa"]
  expect resolve("text 'aa' to text 'aa'", "aaa") fails Miss { reason: :not_found(_), .. }
}

test "no step of a range's end can search before its start" {
  end = each("'Setup'", "last 'Setup'", "1 then 'run a'", "end then previous 'run a'")
  expect resolve("3 to {end}", text) fails Miss { reason: :not_found(:outside(_)), .. }
}

test "a unique search fails if it matches twice, even on one line" {
  expect quote("only 'Use'", text) == ["# Use\n"]
  expect complaint("only '#'", text)
    == "only '#': it has to be unique, but matches on line 1 and again on line 5"
  expect resolve("5 then only 'run'", text) fails Miss { reason: :not_unique(6, 6), .. }
}

test "the end of a range only has to be unique after its start" {
  expect quote("2 until only '#'", text) == ["run a\nrun b\n\n"]
}

test "a search that misses says what came close" {
  expect complaint("'Install'", text) == "'Install': the text has no match"
  expect complaint("'USE'", text) == "'USE': there's no match, but line 5 has one in another case"
  expect complaint("'Use' until blank line", text)
    == "blank line: there's no match in the part that was searched, but line 4 has one"
}

test "`or end` lets a range run out of text, and excuses nothing else" {
  expect quote("after 'Use' until blank line or end", text) == ["run c, run d\n"]
  expect quote("after 'Setup' until blank line or end", text) == ["run a\nrun b\n"]
  expect quote("'Use' to 3rd 'run' or end", text) == ["# Use\nrun c, run d\n"]
  expect resolve("'Use' to only 'run' or end", text) fails Miss { reason: :not_unique(_, _), .. }
  expect resolve("'Use' to 'run' +1 or end", text) fails Miss { reason: :no_such_line(7, 6), .. }
  expect resolve("'Install' to 'run' or end", text) fails Miss { part: "'Install'", .. }
  expect syntax_error("1,+9 or end") == "5: `or end` can only follow a search"
}

test "a literal has escapes, and the notation's words mean nothing in it" {
  expect quote(`text '\'\"\\\t\r\n\u{e9}"'`, "a'\"\\\t\r\né\"b") == ["'\"\\\t\r\né\""]
  expect quote("text ' to 1,'", "up to 1,2") == [" to 1,"]
}

test "a malformed search is refused" {
  expect syntax_error("1,'a") == "2: this quote is never closed"
  expect syntax_error("''") == "0: there's nothing between these quotes"
  expect syntax_error(each(`'\d'`, `'\`, `'\u{d800}'`, `'\u{}'`, `'\u{fffffffffffffffffff}'`))
    == `2: after a backslash, write n, r, t, \, ', " or u{hex}`
  expect syntax_error("0th 'a'") == "0: matches are counted from 1"
  expect syntax_error("only last 'a'") == "0: use `only` or `last`, not both"
  expect syntax_error(each("1 then 5", "3rd    line"))
    == "7: expected something to search for, such as 'Setup' or blank line"
  expect syntax_error("1 to previous 'a'")
    == "5: `previous` needs a place before it, as in 10 then previous 'x'"
}
