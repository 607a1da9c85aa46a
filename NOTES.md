# Notes

## Open questions
None.

## Rules that must always hold
1. The robot is flushed exactly when a wetted field differs, however deep in the recipes it's marked: old paint never meets new, and no solvent is wasted. A program that could miss a flush doesn't build.
2. Every field that differs is in exactly one step, under one name, and an unchanged field is in none. So comparing a recipe with itself gives no steps.
3. A flushed robot is never left empty: a refill follows, even if only hardware such as the hose set changes. Both come before any parameter change.
4. A sheet has exactly the changeover's steps, in their order. Each refill or adjustment has at least one change, and the flush has none.
5. Everything that differs is in exactly one change, under its own field's step, and no unchanged place is listed.
6. A change's old and new values never read alike, unless a closed value is what differs.
7. Every float on a sheet is right to at least six significant digits. Rounding only changes how values are written, and never the steps or the places that are listed.
8. A text on a sheet is escaped as README.md says, and reads back as JSON to exactly the recipe's text.

The only exceptions are the limits that README.md states. The owner accepts that a closed record is compared by `==`, though what it holds can break rules 1 and 2.

## Other rules
- A field differs if any part of it does, and the order of a Map's or a Set's entries doesn't count. A lent record's own `equals` isn't asked, since it may leave out a tint.
- A field of a refined or distinct type, a Box, a Frozen or a `read T` isn't itself a recipe, even if that's all it holds. So if it holds one, it needs a mark.
- On a sheet, an optional whose value would read as `none` is `some(none)`, and so on for `some(some(none))`, to keep rule 6.
- A sheet's lines never break. So any line break in what a closed value prints is escaped as it is in a text. Nothing else in there is.
- A duration is one value, as a date is. A record that merely holds such a standard value, such as an `addr.Endpoint`, is opened. A Url can't be printed, so it's `(hidden)`.
- A Decimal is shown with all of its places, and an index as its number. A Decimal's or a wrapper's own way of printing isn't used.
- A key counts as an integer if it's an integer, an index or a wrapper of one. A Decimal, a big whole number or an optional doesn't.
- Closed keys that read alike go in the order of their values or changes, so the order that they were put in never shows.
- A variant's values are shown without their names. An empty record is `Idle {}`, and an empty set or map is `{}`.
- A printed sheet has no line break after its last line.
