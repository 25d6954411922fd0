// How much of a text the steps of a place can use.

import ./spans { Span }

// Every step has to lead somewhere inside `scope`, and a search only sees it from `floor` on.
pub data Limits { scope: Span, floor: Size }

// The limits for the start of a range.
pub fn Limits.of(scope: Span) -> Limits { Limits { scope, floor: scope.start } }

// The limits for the end of a range, whose searches begin after its start.
pub fn Limits.after(start: Span, scope: Span) -> Limits { Limits { scope, floor: start.end } }

// Whether the limits fit the text, and have a place of it inside them.
pub fn Limits.allow(self, text: Str, place: Span) -> Bool {
  @scope.fits(text)
    and text.is_boundary(@floor)
    and @scope.start <= @floor <= @scope.end
    and place.fits(text)
    and @scope.holds(place)
}
