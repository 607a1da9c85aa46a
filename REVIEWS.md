# Reviews

## 2027-01-07, of 6c71c0f
Tried from a separate program that added the package with `stet add`:
- 200,000 F64s and F32s, with halves and carries at many scales, against Python's decimal rounding. All agreed. Changes past the sixth digit also showed inside tuples, lists, maps, deques and nested optionals.
- Ways to hide a mark: generic, bounded and refined recipes, private types, variants, a vendor's package, and plain, trusted and restricted folders. Only bug 1 and the known gap below got through.
- Stet's own types as fields, safe strings, odd text, and an importer's own claim about `steps`, which was proved.
- Collections of 500,000 changed floats each, which took under 2 s in all.

### Bugs, worst first
**1. A record of your own in a restricted folder can hide a flush.** The program's package.stet has `folder plant restricted`, and its own plant/plant.stet is:

```stet
pub module
import shop/changeover { Recipe }
pub data Bell { hose_set: Int }
pub Bell is Recipe { may read; hose_set as :wetted }
pub type Head { bell: Bell }
Head is Equal
pub data Coat { head: Head }
pub Coat is Recipe { may read }
pub fn coat(hose_set: Int) -> Coat { Coat { head: Head { bell: Bell { hose_set } } } }
```

- Input: main has `import plant`, and prints `changeover.sheet(plant.coat(1), plant.coat(2))`.
- Right: the build is refused with "Head doesn't lend its contents", as it is in a plain or a trusted folder. README.md says so of "a record of yours", and a changed hose set needs a flush (rule 1). Stet's manual does call such a folder a package. But this is the program's own source, which it could lend, and a real package with such a recipe is refused where it's written. Here nothing ever refuses it.
- Seen: `stet check` and `stet build` pass. The sheet is `adjust: head` and `head: (hidden) -> (hidden)`, with no flush. It's the same without `Head is Equal`.
- Also seen there: a wetted `Mix` has a private `Paint`, whose own `equals` leaves out its tint. A new tint gives no steps at all.

**2. A safe string of your own reads alike on both sides of a change.**

```stet
type ColorCode { text: Text }
ColorCode is SafeString
data Coat { color: ColorCode }
Coat is Recipe { may read; color as :wetted }
```

- Input: a sheet for a color that goes from "white" to "red".
- Right: two values that read differently (rule 8), or a refused build. README.md only calls another package's record closed, and says that one of yours either lends its fields or doesn't build.
- Seen: the steps are right, but the change is `color: (hidden) -> (hidden)`. Adding `ColorCode is Value { may read }` builds and changes nothing. With an `is Shown` line that leaves out the tint, "R1-3" to "R1-4" is `R1 -> R1`, though README.md says that a record's own way of printing isn't used.

**3. A `zone.LocalTime` is opened.** This one is only a matter of form.
- Input: a sheet for a field `value` of that type, from 22:00 on 2027-01-07 to 06:00 on the next day.
- Right: the one change `value: 2027-01-07T22:00:00 -> 2027-01-08T06:00:00`. NOTES.md says that Stet's dates and times "are shown as they print and are never opened, even those whose fields are public".
- Seen: the two changes `value.date: 2027-01-07 -> 2027-01-08` and `value.time: 22:00:00 -> 06:00:00`. As an optional, it's `none -> LocalTime { date: 2027-01-08, time: 06:00:00 }`.

### For the owner to decide
Each of these was seen, and is as README.md or NOTES.md says.
- **Rounding can hide part of a change.** `mixed(0.5000001, "H1")` to `mixed(0.5000004, "H2")` is `mixed(0.5, "H1") -> mixed(0.5, "H2")`, so the ratio looks unchanged. That's the second open question in NOTES.md.
- **A vendor's closed record can hide a flush,** which you've accepted. A new hose set inside one gave only `adjust: head`, a new tint behind its own `equals` gave no steps, and a NaN flushed a recipe to itself.
- **Texts can differ and still look alike,** since only JSON's escapes and line breaks are escaped. A pasted "red" with a zero-width space after it costs a flush, and looks like `"red" -> "red"`. So does "café" in its two Unicode spellings.
- **Some of Stet's own values are shown by their insides.** A Uuid is `value.high: 1 -> 3` and `value.low: 2 -> 4`, an IP address is `v4(3232235777)`, and a `big.Nat` is listed by its limbs. A supervisor couldn't check a batch's Uuid against its label.
- **A record that holds itself takes much memory.** One change at the end of a chain of 20,000 took 960 MB. A real recipe is unlikely to be that deep.
