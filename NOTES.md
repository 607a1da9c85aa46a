# Notes

## Open questions
None.

## Rules that must always hold
1. The robot is flushed exactly when a wetted field differs, however deep in the recipes it's marked: old paint never meets new, and no solvent is wasted. A program that could miss a flush doesn't build, except under a limit that README.md states.
2. Every field that differs is in exactly one step, under one name, and an unchanged field is in none.
3. The flush comes before the refill, and both come before any parameter change.
4. A flushed robot is never left empty: a refill follows.
5. Comparing a recipe with itself gives no steps.
6. A sheet has exactly the changeover's steps, in their order. Each refill or adjustment has at least one change, and the flush has none.
7. Everything that differs is in exactly one change, under its own field's step, and no unchanged place is listed.
8. A change's old and new values never read alike, unless a closed value is what differs.
9. Every float on a sheet is right to at least six significant digits.
10. Rounding only changes how values are written, and never the steps or the places that are listed.
11. A text on a sheet is escaped as README.md says, and reads back as JSON to exactly the recipe's text.

## Other rules
- The refill names the wetted fields that differ. The flush is of the whole path, and names no field.
- Every flush is followed by a refill, even if only hardware such as the hose set changes.
- Each parameter that differs has a step of its own, so that each can be timed.
- A type's own `equals` is never believed, since it may leave out a tint. So a collection from another package that has one can't be a field, apart from those that README.md lists.
- A field differs if any part of it does. Floats have no tolerance, 0.0 is the same as -0.0, and a NaN is the same as a NaN.
- A NaN in a closed record that's accepted counts as a change, since calling it unchanged could miss a flush. The owner accepts that those are compared by `==`, though what they hold can break rules 1, 2 and 5 (README.md).
- The order of a Map's or a Set's entries doesn't count.
- A field of a refined or distinct type, a Box, a Frozen or a `read T` isn't itself a recipe, even if that's all it holds. So if it holds one, it needs a mark.
- On a sheet, an optional whose value would read as `none` is `some(none)`, and so on for `some(some(none))`, to keep rule 8.
- A sheet's lines never break. So any line break in what a closed value prints is escaped as it is in a text. Nothing else in there is.
- Stet's dates, times and durations are shown as they print and are never opened, even those whose fields are public. So are its UUIDs, IP addresses and big whole numbers, though a record that holds one, such as an `addr.Endpoint`, is opened. A Url can't be printed, so it's `(hidden)`.
- A vendor's record that skips a field, and has no `is Shown` line, is `(hidden)`.
- A float on a sheet is rounded to six significant digits, or to a whole number if it has more than six before the point. The digits that it prints with are what's rounded, and a half goes away from zero.
- If a change's two sides would then read alike, the floats that differ between them aren't rounded, to keep rule 8. Any other float in that change still is, and so is every float in a whole value that reads differently anyway.
- A Decimal is shown with all of its places, and an index as its number. A Decimal's or a wrapper's own way of printing isn't used.
- A key counts as an integer if it's an integer, an index or a wrapper of one. A Decimal, a big whole number or an optional doesn't.
- Closed keys that read alike go in the order of their values or changes, so the order that they were put in never shows.
- A variant's values are shown without their names. An empty record is `Idle {}`, and an empty set or map is `{}`.
- A printed sheet has no line break after its last line.
