# changeover

A Stet package that compares two robot paint recipes field by field, and lists the steps that take a robot from one to the other. A recipe is a record of your own design, in which you mark the fields that touch the paint path.

Add it to your project with `stet add PATH shop/changeover`, where PATH is this folder. It needs no permissions.

```stet
import shop/changeover { Recipe }

data Basecoat { color: Text, flow_rate: F64, bell_speed: Int, hose_set: Int }

Basecoat is Recipe {
  may read  // Lets the package read the fields, even private ones.
  color as :wetted, hose_set as :wetted
}

fn main() {
  white = Basecoat { color: "white", flow_rate: 320.0, bell_speed: 45_000, hose_set: 1 }
  red = Basecoat { ..white, color: "red", flow_rate: 260.0 }
  for step in changeover.steps(white, red) { Console.print("{step}") }
}
```

That prints:

    full flush
    refill: color
    adjust: flow_rate

`steps(current, next)` returns a `List<Step>`. Each step has an `action`, and the names of the `fields` that it covers.

| `action`, in order | When | `fields` |
|-|-|-|
| `:flush` | Once, if any wetted field differs | None, since it's of the whole path |
| `:refill` | Straight after the flush | The wetted fields that differ |
| `:adjust` | Once for each other field that differs | That field |

Fields come in the order that they're declared.

## A sheet for the supervisor
`sheet(current, next)` has the same steps, each with what it changes. It works for any recipe that `steps` does. Above, `Console.print("{changeover.sheet(white, red)}")` would print:

    full flush
    refill: color
      color: "white" -> "red"
    adjust: flow_rate
      flow_rate: 320 -> 260

A `Sheet` has `steps`, and each of those has a `step` and its `changes`. A `Change` has three texts: `place`, `old_value` and `new_value`. The flush has no changes, and a sheet with no steps prints as empty text. demo/main.stet prints and times the sheets for a shift. Build it with `stet build demo/main.stet -o tmp/demo`.

A place begins with the field's name as the step gives it, and goes down to what differs, in a wetted field too.

| What differs | Its place | Shown whole as |
|-|-|-|
| A record | By field, in declared order: `air.heat` | `Brush { flow: 200, air: 300 }` |
| A list, an array or a deque | By position, from 0: `brushes[17].flow`. Rows aren't matched up after an insertion | `[1, 2]` |
| A map | By key: `zones["hood"]` | `{"a": 1}` |
| An optional | Opened if both recipes have a value, and adds nothing | `none`, or its value |
| A wrapper, such as a distinct type or a Box | Opened, and adds nothing | What it holds |
| An integer, a Decimal or a Bool | One value | As a program prints it, never rounded |
| A float | One value | Rounded (below): `0.333333` |
| A text or a character | One value | Quoted and escaped as in JSON |
| A tuple, a set or a variant | One value | `(3, 0.5)`, `{1, 2}`, `narrow`, `mixed(0.5, "H1")` |
| A closed value (below), such as a date | One value | As it prints, or `(hidden)` if it can't be printed |

A position or a key that only one recipe has is one change, whose other side is `(absent)`. Keys and a set's members go in rising order if they're integers, and otherwise by the bytes of their shown text. NOTES.md has the finer points.

- **Lent private fields are shown like any other,** so whoever reads a sheet sees them. A record's or a variant's own way of printing isn't used, since it may leave out a tint.
- **A closed value is listed whenever it differs, even if both sides read alike,** as in `key: (hidden) -> (hidden)`. The same goes for a whole value that holds one, and two closed keys can give the same place. A closed record counts as printable only if it has an `is Shown` line.
- In a record that holds itself, memory grows with the square of the depth. A chain of 10,000 takes about 240 MB.

### How floats are rounded
An F64 or an F32 is rounded to six significant digits wherever it's shown, even inside a whole value, but not inside a closed one. A `Change` has the same texts that are printed. Floats are still compared exactly, so rounding never adds or removes a step or a change.

| Rule | Float | Shown as |
|-|-|-|
| The digits that it prints with are rounded, and a half goes away from zero | 1.000025, -45000.25 | `1.00003`, `-45000.3` |
| Digits before the point are never dropped. With more than six, it's rounded to a whole number | 1234567.8, 1.2345678e21 | `1234568`, `1.2345678e+21` |
| It's written as a float prints, with no trailing zeros, and an exponent if it's very small or large | 99.99996, 1.23456789e-7 | `100`, `1.23457e-7` |
| A NaN or an infinity is as it prints | | `NaN`, `-Infinity` |

**If rounding would make a change's two sides read alike, the floats that differ are shown in full,** as in `flow: 198 -> 198.00000000000003`. Any other float in that change is still rounded. So is every float in a whole value that reads differently anyway, where a change past the sixth digit may not show: (1.0000001, 1) to (1.0000002, 2) is `(1, 1) -> (1, 2)`.

## Writing a recipe
A field can hold anything that has `==`, including floats, optionals, lists and other records, unless it's refused below. **A field with no mark is a parameter, and never causes a flush, unless it's a recipe itself.** NOTES.md says how floats are compared. In a generic recipe, each type parameter has to be a `Value`, even a key's.

To group settings, make one recipe a field of another, to any depth:

```stet
data Bell { speed: F64, hose_set: Int }
data Coat { flow: Int, bell: Bell, color: Text }

Bell is Recipe { may read; hose_set as :wetted }
Coat is Recipe { may read; color as :wetted }
```

Since `bell` has no mark, Bell's fields are compared in its place, each by its own mark, and steps name them by their paths. A new speed is just `adjust: bell.speed`, and a new hose set is a flush and `refill: bell.hose_set`. There's still one flush and one refill at most. A field that's marked is wetted as a whole, under its own name, whatever it holds. A record that isn't a recipe is one field.

An inner recipe needs no `is Value` line. If it has private fields and is held in another module, its line has to begin with `pub`, even where it's in a marked field.

Your program won't build if a recipe, or one inside it, could hide a change, which is when:
- it's given to `steps` and has no `is Recipe` line. If nothing in it is wetted, write a line with no marks.
- its line says `skip` of a field, or the `is Value` line of a record inside it does.
- an `is Value` line gives its own `is_same`.
- a record of yours inside it doesn't lend its fields. A `data` record needs no line, unless it skips a field for another library such as Json. Any other needs `Paint is Value { may read }`. A `foreign type` of yours can't be lent, so keep its name or number in the recipe.
- another package's record inside it has its own `equals`. Map, Set, Deque, SortedMap, SortedSet and BitSet are accepted.
- it holds a stored function, or another package's closed record (below) that takes a type, such as a `Slot<Bell>`. That's so whether or not the field is marked, and whatever they hold. Keep the values themselves in the recipe.
- a field with no mark holds a recipe in some other way, such as in a list, an optional or a record that isn't a recipe. Its marks would be ignored there.

A generic recipe is only checked where `steps` is called on it, or another recipe holds it. So if you publish one in a package, call `steps` on it in a test.

**Another package's record is *closed*** if it has private or skipped fields that its package doesn't lend. One that takes no type, such as a Url, a date or a vendor's color code, is accepted, and so is one that takes only sizes. That's a limit of this package, since it can only compare them with `==`:
- a type in there that has its own `equals` isn't refused, and can hide a change.
- a recipe in there isn't refused, and its marks are ignored.
- a NaN in there counts as a change, even from a recipe to itself.

## What's proved
For any number of fields, whichever of them are found to be wetted and to differ:
- There's one full flush if a wetted field differs, and none otherwise.
- Each field that differs is named in exactly one step, and nothing else is named. The refill names the wetted ones, and each other one has an adjustment to itself.
- A refill always comes straight after a flush, a flush is always followed by a refill, and adjustments come last.
- The refill's names and the adjustments keep the order that the fields were found in.
- If no field differs, there are no steps.

Of when two values are the same (values.stet):
- Two F64s, or two F32s, are the same just when they're the same number or are both NaN. 0.0 and -0.0 are one number.
- Two lists or two Deques are the same just when they have the same size, and the same item at each position. Two Maps are the same just when they have the same keys, and the same value for each. These are proved for a stand-in type of item, and take the comparison of the items as it's given.

Reading a record's marks and finding which fields differ is proved for three recipes (proved.stet). For each, there's a flush just when a wetted field differs, each field is named once if it differs and otherwise never, and comparing a recipe with itself gives no steps. What "differs" means there is written out by hand from the fields' own values.
- Basecoat has a text, an F64, an integer, a variant and an optional. It's also proved that a new color only comes in after a flush, and that the refill's names and the adjustments come in the order that their fields are declared.
- Topcoat has an inner record with an F32, a list of those, a variant that holds values, a Map, a Set, an array, a Deque, an optional of a distinct type and a tuple.
- Robot holds one recipe two deep with no mark, and another in a marked field. It's also proved that steps give no names but its fields' paths, and that the inner fields are found in their holder's place.

Of a sheet, for any recipe:
- It has exactly the changeover's steps, in their order.
- Each step has the changes that were found in the fields that it names, in the order of its names, and no others. So the flush has none.
- Two lists, Deques or Maps have no changes just when they have the same positions or keys, and no changes at any of them. That's for a stand-in type of item, as above.

Of rounding a float's digits, taken as a whole number with no sign and a count of places (rounding.stet):
- Six are kept, or all that come before the point if there are more. The result is the nearest such number, and a half goes up.
- It's never off by more than 5 parts in a million.

Finding the changes is proved for the same three recipes:
- For each, every refill or adjustment has at least one change.
- For Robot, each setting that differs is in exactly one change, under its own field, at the right place and with its old and new values the right way round. Nothing else is listed. How a value is written is only tested.

The proofs are about calls that return, and rely on the claims of Stet's own library. To prove a rule for a recipe of your own, put a claim on your function that calls `steps`.

## What's only tested
- Reading the marks, the order of the fields and finding the differences in other types of recipe, and so that such a recipe has no steps to itself. The known exceptions are all in closed records, above.
- Comparing a recipe with private fields inside a marked field, a Box, a Frozen, a `read T`, a SortedMap, a SortedSet, a BitSet, a Decimal, an index, a closed record or a type that holds itself.
- The recipes that are refused. Those checks run as your program is built, and nothing is checked at run time.
- For other types of recipe, that each refill or adjustment on a sheet has a change. For all but Robot, the changes' places, values and order, and that each difference is listed just once. One recipe with lists, a map, a set and optionals is compared with a plain model on generated values.
- How values are shown, and that an old and a new value never read alike unless a closed value differs.
- Getting a float's digits, and writing the rounded ones with their sign. That's compared with rounding by hand, on generated floats and at every scale. Which floats are shown in full is only tested too.
- How steps and sheets print.
