# Notes

## Open questions
None.

## Rules that must always hold
1. The robot is flushed exactly when a wetted field differs, however deep in the recipes it's marked: old paint never meets new, and no solvent is wasted.
2. Every field that differs is in exactly one step, under one name, and an unchanged field is in none.
3. The flush comes before the refill, and both come before any parameter change.
4. A flushed robot is never left empty: a refill follows.
5. Comparing a recipe with itself gives no steps.

## Other rules
- The refill names the wetted fields that differ. The flush is of the whole path, and names no field.
- Every flush is followed by a refill, even if only hardware such as the hose set changes.
- Each parameter that differs has a step of its own, so that each can be timed.
- A type's own `equals` is never believed, since it may leave out a tint. So a collection from another package that has one can't be a field, apart from those that README.md lists.
- A field differs if any part of it does. Floats have no tolerance, 0.0 is the same as -0.0, and a NaN is the same as a NaN.
- A NaN in a closed record that's accepted counts as a change, since calling it unchanged could miss a flush. The owner accepts that those are compared by `==`, though what they hold can break rules 1, 2 and 5 (README.md).
- The order of a Map's or a Set's entries doesn't count.
- A field of a refined or distinct type, a Box, a Frozen or a `read T` isn't itself a recipe, even if that's all it holds. So if it holds one, it needs a mark.
