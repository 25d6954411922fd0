import addresses { Miss, quote, resolve }
import ./helpers { complaint, syntax_error }

const text = "one\nt€o\r\nthree\nfour"

test "a column names one character" {
  expect quote(each("2:2", "line 2 column 2"), text) == ["€"]
  expect quote("1:2,2:2", text) == ["ne\nt€"]
  expect quote("after 3:1 until :5", text) == ["hre"]
}

test "a line's ending is one more column" {
  expect quote("1:4", text) == ["\n"]
  expect quote("2:4", text) == ["\r\n"]
  expect quote("2 until 2:4", text) == ["t€o"]
}

test "a byte order mark, a tab and CR LF are a column each, but CR LF is two characters" {
  marked = "\u{feff}a\tb\r\nc"
  expect quote("1:2", marked) == ["a"]
  expect quote("1:4", marked) == ["b"]
  expect quote("1:5", marked) == ["\r\n"]
  expect quote("1:4 +1 chars", marked) == ["\r"]
  expect complaint("1:6", marked) == ":6: there's no column 6, as line 1 has 4 characters"
}

test "a column past the end of its line is a miss" {
  expect complaint("2:5", text) == ":5: there's no column 5, as line 2 has 3 characters"
  expect resolve("4:5", text) fails Miss { reason: :no_such_column(4, 5, 4), .. }
}

test "an offset at the end of a range counts from its start" {
  numbered = List.filled_by(20, index => "{index + 1}\n").join("")
  expect quote("10,+5", numbered) == ["10\n11\n12\n13\n14\n15\n"]
  expect quote("after 10 until +3 lines", numbered) == ["11\n12\n"]
  expect quote("10,+0", numbered) == ["10\n"]
  expect quote("to +2", numbered) == ["1\n2\n"]
  expect quote("end -2 to end", numbered) == ["19\n20\n"]
}

test "an offset in lines names a whole line, from anywhere in another" {
  expect quote(each("1+2", "1:2 +2", "4:3 -1 line", "3:2 +0", "3:2 -0", "1 +3 -1"), text)
    == ["three\n"]
}

test "an offset in characters counts them, and not bytes" {
  expect quote(each("1 +2 chars", "2:3 -1 char", "end -14 chars"), text) == ["€"]
  expect quote("2:1,+2 chars", text) == ["t€o"]
}

test "an offset that leaves the text is a miss, even if a later one would come back" {
  expect complaint("2,+5", text) == "+5: there's no line 7, as the text has 4 lines"
  expect resolve("2 -2 +2", text) fails Miss { part: "-2", reason: :no_such_line(0, 4), .. }
  expect complaint("3 +5 chars", text)
    == "+5 chars: the text runs out after 4 characters in that direction"
  expect resolve("1:2 -2 chars", text) fails Miss { reason: :too_few_chars(1), .. }
  expect resolve("4 +72057594037927936", text) fails Miss { reason: :no_such_line(_, 4), .. }
}

test "an offset needs somewhere to count from" {
  expect syntax_error(each("+5", "-3,$", ":2")) == "0: this needs a place before it, as in end -3"
  expect syntax_error("10-20") == "2: write a range of lines as 10,20"
  expect syntax_error("1:0") == "2: columns are counted from 1"
  expect syntax_error("1 +0 chars") == "3: characters are counted from 1"
  expect syntax_error("1,+") == "3: expected a number"
}

test "a range of columns with a dash is refused, and isn't read as lines to go up" {
  expect syntax_error(each("3:1-2", "1,3:1-2", "line 3 column 1-2", "'three':1-2", "3:1-2:2"))
    .ends_with(": write a range of columns as 10:1,10:5")
}

test "a dash with a space after it is refused too, after a line's or a column's number" {
  expect syntax_error("20:1 - 5") == "5: write a range of columns as 10:1,10:5"
  expect syntax_error(each("20 - 5", "20 - 5 lines")) == "3: write a range of lines as 10,20"
  expect syntax_error("10,20 - 5") == "6: write a range of lines as 10,20"
}

test "a dash that touches just its own number, or that follows a search, is an offset" {
  numbered = List.filled_by(30, index => "line number {index + 1}\n").join("")
  expect quote(each("20 -5", "20:1 -5", "'number 20' - 5"), numbered) == ["line number 15\n"]
}
