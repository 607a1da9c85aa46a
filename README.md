# changeover

A Stet package that compares two robot paint recipes field by field, and lists the steps that take a robot from one to the other. A recipe is a record of your own design, in which you mark the fields that touch the paint path.

Add it to your project with `stet add PATH shop/changeover`, where PATH is this folder. It needs no permissions.

```stet
import shop/changeover { Recipe }

data Basecoat { color: Text, flow_rate: F64, bell_speed: Int, hose_set: Int }

Basecoat is Recipe {
  may read  // Lets the package read the fields, even private ones.
  color as :wetted, hose_set as :wetted
}

fn main() {
  white = Basecoat { color: "white", flow_rate: 320.0, bell_speed: 45_000, hose_set: 1 }
  red = Basecoat { ..white, color: "red", flow_rate: 260.0 }
  for step in changeover.steps(white, red) { Console.print("{step}") }
}
```

That prints:

    full flush
    refill: color
    adjust: flow_rate

`steps(current, next)` returns a `List<Step>`. Each step has an `action`, and the names of the `fields` that it covers.

| `action`, in order | When | `fields` |
|-|-|-|
| `:flush` | Once, if any wetted field differs | None, since it's of the whole path |
| `:refill` | Straight after the flush | The wetted fields that differ |
| `:adjust` | Once for each other field that differs | That field |

Fields come in the order that they're declared. demo/main.stet lists and times the changeovers in a shift. Build it with `stet build demo/main.stet -o tmp/demo`.

## Writing a recipe
A field can hold anything that has `==`, including floats, optionals, lists and other records. **A field with no mark is a parameter, and never causes a flush.** NOTES.md says how floats and nested records are compared.

Your program won't build if a recipe could hide a change, which is when:
- it has no `is Recipe` line. If nothing in it is wetted, write a line with no marks.
- its line says `skip` of a field, or the `is Value` line of a record inside it does.
- an `is Value` line gives its own `is_same`.
- a record inside it has its own `equals`, and doesn't lend its fields with `is Value { may read }`. Map, Set, Deque, SortedMap, SortedSet and BitSet are accepted.
- a field with no mark holds another recipe, whose own marks would be ignored. The package can't see one that's in a record's private field.

## What's proved
For any number of fields, whichever of them are found to be wetted and to differ:
- There's one full flush if a wetted field differs, and none otherwise.
- Each field that differs is named in exactly one step, and nothing else is named. The refill names the wetted ones, and each other one has an adjustment to itself.
- A refill always comes straight after a flush, a flush is always followed by a refill, and adjustments come last.
- If no field differs, there are no steps.

Reading a record's marks and finding which fields differ is proved too for one typical recipe, with a text, a float, an integer, a variant and an optional (proved.stet). For that recipe, the flush and the named fields follow from the fields' own values, a new color only comes in after a flush, and comparing a recipe with itself gives no steps.

## What's only tested
- Reading the marks and finding the differences in other types of recipe, and so that such a recipe has no steps to itself. NOTES.md has the one known exception, which is a NaN in a nested record's private field.
- The recipes that are refused.
- How steps print.
