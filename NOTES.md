# Notes

## Open questions
- **Which step names a changed wetted field?** Both the flush and the refill are there because of it, but SPEC.md lets it appear in only one step. The refill names it, since that's where the new value goes in. The flush is of the whole path, and names no field.
- **Is there a refill when only hardware changes, such as the hose set?** Yes. A flush leaves no paint in the path, so every flush is followed by a refill.
- **Are the parameter changes one step or several?** There's one for each field, so that each can be timed.
- **Should a type's own `equals` be believed?** No. It may leave out a cache, but it may as well leave out a tint, and a missed flush costs more than a refused build. So a collection from another package that has one can't be a field, apart from those that README.md lists.

## Rules that must always hold
1. The robot is flushed exactly when a wetted field differs, however deep in the recipes it's marked: old paint never meets new, and no solvent is wasted.
2. Every field that differs is in exactly one step, under one name, and an unchanged field is in none.
3. The flush comes before the refill, and both come before any parameter change.
4. A flushed robot is never left empty: a refill follows.
5. Comparing a recipe with itself gives no steps.

## Other rules
- A field differs if any part of it does. Floats have no tolerance, 0.0 is the same as -0.0, and a NaN is the same as a NaN.
- A NaN in a closed record that's accepted counts as a change, since calling it unchanged could miss a flush. The owner accepts that those are compared by `==`, though what they hold can break rules 1, 2 and 5 (README.md).
- The order of a Map's or a Set's entries doesn't count.
- A field of a refined or distinct type, a Box, a Frozen or a `read T` isn't itself a recipe, even if that's all it holds. So if it holds one, it needs a mark.
