# changeover

A paint shop switches its robots between recipes many times a shift, and each switch costs solvent and minutes. This Stet package compares two recipes field by field, and lists the steps that take a robot from one to the other. It asks for a full flush just when a *wetted* field differs, which is one that touches the paint path. It can also print a sheet of the changes for a supervisor to review.

Before you rely on it, read [where a flush can still be missed](#where-a-flush-can-still-be-missed).

## Getting started
Make a program and add the package to it, where PATH is the full path of this folder. The package needs no permissions, and **it only builds under the name `shop/changeover`.**

```sh
stet new booth tool empty
cd booth
stet add PATH shop/changeover
```

A recipe is a record of your own design, with an `is Recipe` line that marks its wetted fields. Put this in src/main.stet:

```stet
import shop/changeover { Recipe }

data Basecoat { color: Text, flow_rate: F64, bell_speed: Int, hose_set: Int }

Basecoat is Recipe {
  may read  // Lets the package read the fields, even private ones.
  color as :wetted, hose_set as :wetted
}

fn main() {
  white = Basecoat { color: "white", flow_rate: 320.0, bell_speed: 45_000, hose_set: 1 }
  red = Basecoat { ..white, color: "red", flow_rate: 260.0 }

  for step in changeover.steps(white, red) { Console.print("{step}") }
  Console.print("\n{changeover.sheet(white, red)}")
}
```

Then `stet run src/main.stet` prints the steps, followed by the sheet:

```text
full flush
refill: color
adjust: flow_rate

full flush
refill: color
  color: "white" -> "red"
adjust: flow_rate
  flow_rate: 320 -> 260
```

For a longer example, run `stet run demo/main.stet` in this folder. It prints and times the sheets for a shift.

## The steps
`steps(current, next)` returns a `List<Step>`. Each step has an `action`, and the names of the `fields` that it covers. Fields come in the order that they're declared.

| `action`, in order | When | `fields` |
|-|-|-|
| `:flush` | Once, if any wetted field differs | None, since it's of the whole path |
| `:refill` | Straight after the flush | The wetted fields that differ |
| `:adjust` | Once for each other field that differs | That field |

Values are compared exactly, with no tolerance. Among floats, 0.0 is the same as -0.0, and a NaN is the same as a NaN.

## Writing a recipe
A field can hold anything that has `==`, including floats, optionals, lists and other records, unless it's refused below. **A field with no mark is a parameter, and never causes a flush, unless it's a recipe itself.** In a generic recipe, each type parameter has to be a `Value`, even a key's.

### Lent and closed records
To compare a record, the package has to read its fields. It can read those of a `data` record, since they're public. Any other record has to *lend* them, which means that its own module has a line that says `may read`. A recipe does that in its `is Recipe` line, and a record inside a recipe does it with a line such as `Paint is Value { may read }`.

Another package's record is *closed* if it has private or skipped fields that its package doesn't lend. A Url, a timestamp and a vendor's color code are examples, and so is another package's safe string. You can't lend those fields yourself, so this package accepts most closed values, and compares them with `==`. That has two costs. What a closed value holds can [hide a flush](#where-a-flush-can-still-be-missed), and a NaN in one counts as a change, even from a recipe to itself.

### Recipes inside recipes
To group settings, make one recipe a field of another, to any depth:

```stet
data Bell { speed: F64, hose_set: Int }
data Coat { flow: Int, bell: Bell, color: Text }

Bell is Recipe { may read; hose_set as :wetted }
Coat is Recipe { may read; color as :wetted }
```

Since `bell` has no mark, Bell's fields are compared in its place, each by its own mark, and steps name them by their paths. A new speed is just `adjust: bell.speed`, and a new hose set is a flush and `refill: bell.hose_set`. There's still one flush and one refill at most. A field that's marked is wetted as a whole, under its own name, whatever it holds. A record that isn't a recipe is one field.

An inner recipe needs no `is Value` line. If it has private fields and is held in another module, its line has to begin with `pub`, even where it's in a marked field.

### What's refused
Your program won't build if a recipe, or one inside it, could hide a change. That's so in each of these cases:
- It's given to `steps` and has no `is Recipe` line. If nothing in it is wetted, write a line with no marks.
- Its line says `skip` of a field, or the `is Value` line of a record inside it does.
- An `is Value` line gives its own `is_same`.
- A record of yours inside it doesn't lend its fields, even in a `restricted` folder. A `data` record has to lend them too if it skips a field for another library, such as Json. A `foreign type` of yours can't be lent, so keep its name or number in the recipe.
- It holds another module's `pub data` record that has a private variant, until that module lends the variant with a line such as `pub Grade is Value`. For a vendor's type, only the vendor can add that line.
- It holds a safe string of your own, lent or not, since a sheet couldn't show its text. Keep the text itself in the recipe.
- Another package's record inside it has its own `equals`. Map, Set, Deque, SortedMap, SortedSet and BitSet are accepted.
- It holds a stored function, or a closed record that takes a type, such as a `Slot<Bell>`. That's so whether or not the field is marked, and whatever they hold. Keep the values themselves in the recipe. A closed record that takes only sizes is accepted.
- It holds a closed record from one of Stet's libraries that isn't listed in full_names.stet.
- A field with no mark holds a recipe in some other way than directly, such as in a list, an optional or a record that isn't a recipe. Its marks would be ignored there.

A generic recipe is only checked where `steps` is called on it, or another recipe holds it. So if you publish one in a package, call `steps` on it in a test.

### A vendor's recipes
A vendor's marks are only seen if you both use one copy of this package. That's so if you both added it as `shop/changeover`, even in different versions. A copy under any other name stops the build, and so does the second copy that `stet add --with-its` makes. The vendor is told what to do at its recipe's line. You only see that the file `must_be_added_as/shop/changeover.stet` was refused. Ask the vendor to add the package again under that name, or leave out `--with-its`.

## Where a flush can still be missed
The package only knows that a field is wetted if it's marked. These are all the known ways for a marked value to change with no flush, in a program that builds.

1. **A closed record holds a recipe.** That recipe's marks are ignored. Mark the field that holds the closed record as wetted, or ask its vendor to lend its fields.
2. **A closed record holds a type that has its own `equals`.** A change that this leaves out, such as a tint, isn't seen at all, even in a wetted field. Ask its vendor to lend the fields of both.
3. **A record or a safe string of yours is in a subfolder of a `restricted` folder.** Stet names it just as it names another package's. So if it doesn't lend its fields, it's taken to be closed, and 1 and 2 apply to it. Declare such types at the top of the restricted folder, where they're checked.
4. **A vendor's generic recipe was never checked.** A record of the vendor's in it that doesn't lend its fields was then never refused. To you it's closed, so 1 and 2 apply. You can't tell whether the recipe was ever checked, so ask the vendor whether a test calls `steps` on it.
5. **There's a second copy of this package that wasn't refused,** since each copy can only check its own name. A vendor's marks are then ignored. Check that your package.stet lists this package just once, as `shop/changeover`. It can happen in three ways:
   - The vendor's copy has another name, and is too old to check it.
   - You've pasted these source files into the top of your project.
   - The vendor's recipe is generic, and its copy is named `author/changeover`, which `stet publish` needs for its trial.

## A sheet for the supervisor
`sheet(current, next)` has the same steps, each with what it changes. It works for any recipe that `steps` does.

A `Sheet` has `steps`, and each of those has a `step` and its `changes`. A `Change` has three texts: `place`, `old_value` and `new_value`. The flush has no changes, and a sheet with no steps prints as empty text.

A place begins with the field's name as the step gives it, and goes down to what differs, in a wetted field too.

| What differs | Its place | Shown whole as |
|-|-|-|
| A record | By field, in declared order: `air.heat` | `Brush { flow: 200, air: 300 }` |
| A list, an array or a deque | By position, from 0: `brushes[17].flow`. Rows aren't matched up after an insertion | `[1, 2]` |
| A map | By key: `zones["hood"]` | `{"a": 1}` |
| An optional | Opened if both recipes have a value, and adds nothing | `none`, or its value |
| A wrapper, such as a distinct type or a Box | Opened, and adds nothing | What it holds |
| An integer, a Decimal or a Bool | One value | As a program prints it, never rounded |
| A float | One value | Rounded (below): `0.333333` |
| A text or a character | One value | Quoted and escaped as in JSON (below) |
| A tuple, a set or a variant | One value | `(3, 0.5)`, `{1, 2}`, `narrow`, `mixed(0.5, "H1")` |
| A date, a time, a local date and time, a UUID, an IP address, a `big.Nat` or a `big.Integer` | One value | As it prints |
| A closed value, such as a Url | One value | As it prints, or `(hidden)` if it can't be printed |

A position or a key that only one recipe has is one change, whose other side is `(absent)`. Keys and a set's members go in rising order if they're integers, and otherwise by the bytes of their shown text. NOTES.md has the finer points.

- **Lent private fields are shown like any other,** so whoever reads a sheet sees them. A record's or a variant's own way of printing isn't used, since it may leave out a tint.
- **A closed value is listed whenever it differs, even if both sides read alike,** as in `key: (hidden) -> (hidden)`. The same goes for a whole value that holds one, and two closed keys can give the same place. A closed record counts as printable only if it has an `is Shown` line.
- In a record that holds itself, memory grows with the square of the depth. A chain of 10,000 takes about 240 MB.
- A sheet takes seconds to minutes for a chain of thousands of stages that have private fields, or are linked through a map. An `is Value { may read }` line on the stage cures the first.

### How texts are escaped
Texts are compared exactly, so a pasted hard space costs a flush. A sheet shows why: `"RAL 9010" -> "RAL\u00a09010"`. A text or a character is escaped wherever it's shown, even in a key or a whole value, but not inside a closed one. It reads back as JSON to exactly the recipe's text.

- JSON's own escapes, such as `\n` and `\"`, come first.
- Any other character is escaped unless it's a letter, a mark, a number, punctuation, a symbol or the ordinary space. So is any that Unicode calls default ignorable.
- If a text isn't in Unicode's composed form (NFC), all of its characters outside ASCII are escaped: `"café" -> "cafe\u0301"`.
- Those escapes are `\u` and four lowercase hex digits, and there are two for a character above U+FFFF.

**Letters that merely resemble each other aren't escaped,** so a change from a Latin A to a Cyrillic one still looks like no change.

### How floats are rounded
An F64 or an F32 is rounded to six significant digits wherever it's shown, even inside a whole value, but not inside a closed one. A `Change` has the same texts that are printed. Floats are still compared exactly, so rounding never adds or removes a step or a change.

| Rule | Float | Shown as |
|-|-|-|
| The digits that it prints with are rounded, and a half goes away from zero | 1.000025, -45000.25 | `1.00003`, `-45000.3` |
| Digits before the point are never dropped. With more than six, it's rounded to a whole number | 1234567.8, 1.2345678e21 | `1234568`, `1.2345678e+21` |
| It's written as a float prints, with no trailing zeros, and an exponent if it's very small or large | 99.99996, 1.23456789e-7 | `100`, `1.23457e-7` |
| A NaN or an infinity is as it prints | | `NaN`, `-Infinity` |

**If rounding would make a change's two sides read alike, the floats that differ are shown in full,** as in `flow: 198 -> 198.00000000000003`. Any other float in that change is still rounded. So is every float in a whole value that reads differently anyway, where a change past the sixth digit may not show: (1.0000001, 1) to (1.0000002, 2) is `(1, 1) -> (1, 2)`.

## What's proved
The package first finds which fields are wetted and what differs in them, and then builds the steps and the sheet from what it found. The building is proved for every recipe. **The finding is proved for three sample recipes, and is only tested for yours.** To prove a rule for a recipe of your own, put a claim on your function that calls `steps`.

The proofs don't rule out a panic or running out of memory, and they rely on the claims of Stet's own library.

### For every recipe, given what was found
- There's one full flush if a wetted field differs, and none otherwise.
- Each field that differs is named in exactly one step, and nothing else is named. The refill names the wetted ones, and each other one has its own adjustment.
- A refill always comes straight after a flush, a flush is always followed by a refill, and adjustments come last.
- The refill's names and the adjustments keep the order that the fields were found in.
- If no field differs, there are no steps.
- A sheet has exactly the changeover's steps, in their order.
- Each step on a sheet has the changes of the fields that it names, in that order, and no others. So the flush has none.

### For the three sample recipes (proved.stet)
- There's a flush just when a wetted field differs.
- Each field is named once if it differs, and otherwise never.
- Comparing a recipe with itself gives no steps.
- On a sheet, every refill or adjustment has at least one change.

| Sample | What it holds | Also proved of it |
|-|-|-|
| Basecoat | A text, an F64, an integer, a variant and an optional | A new color only comes in after a flush. The refill's names and the adjustments come in the order that their fields are declared |
| Topcoat | An inner record with an F32, a list of those, a variant that holds values, a Map, a Set, an array, a Deque, an optional of a distinct type and a tuple | |
| Robot | One recipe two deep with no mark, and another in a marked field | Steps name only its fields' paths, and inner fields come in their holder's place. On a sheet, each setting that differs is listed once, under its own field and at the right place, and nothing else is listed |

Robot has no list or map, so a place such as `brushes[17].flow` is only tested. So is the text of every old and new value.

### For comparing values (values.stet and values/)
- Two F64s, or two F32s, are the same just when they're the same number or are both NaN. 0.0 and -0.0 are one number.
- Two lists or two Deques are the same just when they have the same size, and the same item at each position. Two Maps are the same just when they have the same keys, and the same value for each.
- A sheet lists no change in a list, a Deque or a Map just when both have the same positions or keys, and no item has a change.

The last two take the comparison of each item on trust.

### For rounding (rounding.stet)
- Six digits are kept, or all that come before the point if there are more. The result is the nearest such number, and a half goes up.
- Rounding never moves a number by more than 5 parts in a million.

That's just the arithmetic on the digits. Getting them from the float, and writing the result with its point and sign, are only tested.

## What's only tested
These parts have tests, but no proof:
- Reading the marks, the order of the fields and finding the differences in other types of recipe, and so that such a recipe has no steps to itself. The known exceptions are the [missed flushes](#where-a-flush-can-still-be-missed) above, and a NaN in a closed record.
- Comparing a recipe with private fields inside a marked field, a Box, a Frozen, a `read T`, a SortedMap, a SortedSet, a BitSet, a Decimal, an index, a closed record or a type that holds itself.
- The recipes that are refused. Those checks run as your program is built, and nothing is checked at run time.
- For other types of recipe, that each refill or adjustment on a sheet has a change. For all but Robot, the changes' places and order, and that each difference is listed just once. One recipe with lists, a map, a set and optionals is compared with a plain model on generated values.
- How values are shown, and that an old and a new value never read alike unless a closed value differs.
- A text's escapes, and that it reads back as JSON. Those are compared with a plain model for every character, and on generated texts.
- A float's rounded text, which is compared with rounding by hand on generated floats and at every scale, and which floats are shown in full.
- How steps and sheets print.

## Working on the package
Run `stet prove` for the proofs, and `stet test --scripts` for the tests. Each script in test/ builds small programs against the package, and can be run alone, as in `sh test/lending.sh`. slow/publish.sh takes minutes, and is only run by hand. NOTES.md has the rules that must always hold.

| File | What it's for |
|-|-|
| changeover.stet | Everything that a user calls or names |
| fields.stet | Going through a recipe's fields |
| plan.stet, sheets.stet | Building the steps and the sheet from what was found |
| values.stet, values/ | Comparing, showing and opening each kind of value |
| shown.stet, rounding.stet | The forms that values are written in |
| refusals.stet | What's refused, and how a refusal stops the build |
| full_names.stet, must_be_added_as/ | Whose a type is, and what this package was added as |
| proved.stet | The laws about three sample recipes |
