// Names parts of a text with selectors such as `10,+5` and `after 'Setup' until blank line`.
// README.md describes the notation.

pub module

must only panic explicitly

import scan
import ./src/document { Document }
import ./src/meaning
import ./src/misses
import ./src/parser
import ./src/proposer
import ./src/resolver
import ./src/rules
import ./src/span_lists
import ./src/spans
import ./src/syntax

// Byte offsets into a text, from `start` up to but not including `end`.
pub type Span = spans.Span

// What's wrong with a selector's notation, and where.
pub type SyntaxError = scan.ParseError

// Which part of a selector doesn't fit a text, and why. Printing one gives a sentence.
pub type Miss = misses.Miss
pub type Reason = misses.Reason
pub type Hint = misses.Hint

// A parsed selector, which can be resolved against any number of texts.
pub type Selector { parts: List<syntax.Part> }
  claim @parts.size > 0

pub fn parse(notation: Str) -> Selector fails SyntaxError {
  claim never panics
  claim terminates

  Selector { parts: parser.parse(notation) }
}

// Returns the spans that the selector names, in the order of the text. There's at least one, and
// no two of them overlap or touch.
pub fn Selector.resolve(self, text: Str) -> List<Span> fails Miss {
  claim never panics
  claim terminates
  claim if succeeds {
    result.size > 0 and span_lists.are_apart(result) and every span in result { span.fits(text) }
  }

  // It returns just what the selector names, and misses only if that isn't there.
  spec document = Document(text)
  claim succeeds == meaning.resolves(document, @parts)
  claim if succeeds { meaning.is_selection(document, @parts, result) }

  // In each of its ranges and scopes, the search for the end begins after the start, a unique
  // search has one match, nothing is clipped to fit, and nothing is outside the scope around it.
  claim if succeeds {
    every part in @parts { rules.are_kept_by_part(document, part) }
  } by {
    rules.hold_when_resolved(document, @parts)
  }

  // `R in S` gives nothing outside S, and `every` skips no match.
  claim if succeeds and @parts is [part] { rules.is_inside_scope(document, part, result) } by {
    rules.selection_is_inside_scope(document, @parts, result)
  }

  claim if succeeds and @parts.last() is some(part) {
    rules.skips_no_match(document, part, result)
  } by {
    rules.selection_skips_no_match(document, @parts, result)
  }

  resolver.resolve(Document(text), @parts)
}

// Parses a selector and resolves it.
pub fn resolve(notation: Str, text: Str) -> List<Span> fails SyntaxError | Miss {
  claim never panics
  claim terminates

  // It gives the answer of `Selector.resolve`, so all that's claimed there holds here too.
  claim if parse(notation) returns selector {
    if selector.resolve(text) returns found { succeeds and result == found } else { fails Miss }
  } else {
    fails SyntaxError
  }

  parse(notation).resolve(text)
}

// Returns the text of each span that a selector names. It's a miss if they're all empty.
pub fn quote(notation: Str, text: Str) -> List<Text> fails SyntaxError | Miss {
  claim never panics
  claim terminates
  claim if succeeds {
    any piece in result { not piece.is_empty() }
  }

  claim succeeds
    == (resolve(notation, text) returns found and any span in found { span.start < span.end })
  claim if fails and resolve(notation, text) succeeds {
    fails Miss { offset: 0, reason: :no_text(_), .. }
  }

  claim if succeeds and resolve(notation, text) returns found {
    result.size == found.size
      and every index, span in found { result[index] == text[span.start..span.end] }
  }

  selected = resolve(notation, text)
  if selected.all(span => span.is_empty()) {
    line = Document(text).first_line_of(selected[0])
    fail Miss { part: notation, offset: 0, reason: :no_text(line) }
  }

  selected.map(span => copy text[span.start..span.end])
}

// A span that runs past the end of its text, or splits a character.
pub data InvalidSpan { span: Span, text_size: Size }

InvalidSpan is Shown {
  fn text(self) -> Text {
    problem = if @span.end > @text_size {
      "run past the end of the text"
    } else {
      "split a character"
    }

    "bytes {@span.start} to {@span.end} {problem}"
  }
}

// Returns a selector that resolves to exactly this span. It names the span by searches, so that it
// usually finds the same passage after the text is edited.
pub fn propose(span: Span, text: Str) -> Text fails InvalidSpan {
  claim never panics
  claim terminates
  claim fails == not span.fits(text)

  // The code calls `fits` too, so this says it without: any span that can be quoted is accepted.
  claim succeeds == (text.slice(span.start, span.end) is not none)
  claim if succeeds { resolve(result, text) == [span] }

  if not span.fits(text) { fail InvalidSpan { span, text_size: text.size } }
  proposer.propose(Document(text), span)
}
