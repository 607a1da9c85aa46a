# Reviews

## 2027-01-07, of 6c71c0f
Tried from a separate program that added the package with `stet add`:
- 200,000 F64s and F32s, with halves and carries at many scales, against Python's decimal rounding. All agreed. Changes past the sixth digit also showed inside tuples, lists, maps, deques and nested optionals.
- Ways to hide a mark: generic, bounded and refined recipes, private types, variants, a vendor's package, and plain, trusted and restricted folders. Only bug 1 and the known gap below got through.
- Stet's own types as fields, safe strings, odd text, and an importer's own claim about `steps`, which was proved.
- Collections of 500,000 changed floats each, which took under 2 s in all.

### Bugs, worst first
**1. A record of your own in a restricted folder can hide a flush.** The program's package.stet has `folder plant restricted`, and its own plant/plant.stet is:

```stet
pub module
import shop/changeover { Recipe }
pub data Bell { hose_set: Int }
pub Bell is Recipe { may read; hose_set as :wetted }
pub type Head { bell: Bell }
Head is Equal
pub data Coat { head: Head }
pub Coat is Recipe { may read }
pub fn coat(hose_set: Int) -> Coat { Coat { head: Head { bell: Bell { hose_set } } } }
```

- Input: main has `import plant`, and prints `changeover.sheet(plant.coat(1), plant.coat(2))`.
- Right: the build is refused with "Head doesn't lend its contents", as it is in a plain or a trusted folder. README.md says so of "a record of yours", and a changed hose set needs a flush (rule 1). Stet's manual does call such a folder a package. But this is the program's own source, which it could lend, and a real package with such a recipe is refused where it's written. Here nothing ever refuses it.
- Seen: `stet check` and `stet build` pass. The sheet is `adjust: head` and `head: (hidden) -> (hidden)`, with no flush. It's the same without `Head is Equal`.
- Also seen there: a wetted `Mix` has a private `Paint`, whose own `equals` leaves out its tint. A new tint gives no steps at all.

**2. A safe string of your own reads alike on both sides of a change.**

```stet
type ColorCode { text: Text }
ColorCode is SafeString
data Coat { color: ColorCode }
Coat is Recipe { may read; color as :wetted }
```

- Input: a sheet for a color that goes from "white" to "red".
- Right: two values that read differently (rule 8), or a refused build. README.md only calls another package's record closed, and says that one of yours either lends its fields or doesn't build.
- Seen: the steps are right, but the change is `color: (hidden) -> (hidden)`. Adding `ColorCode is Value { may read }` builds and changes nothing. With an `is Shown` line that leaves out the tint, "R1-3" to "R1-4" is `R1 -> R1`, though README.md says that a record's own way of printing isn't used.

**3. A `zone.LocalTime` is opened.** This one is only a matter of form.
- Input: a sheet for a field `value` of that type, from 22:00 on 2027-01-07 to 06:00 on the next day.
- Right: the one change `value: 2027-01-07T22:00:00 -> 2027-01-08T06:00:00`. NOTES.md says that Stet's dates and times "are shown as they print and are never opened, even those whose fields are public".
- Seen: the two changes `value.date: 2027-01-07 -> 2027-01-08` and `value.time: 22:00:00 -> 06:00:00`. As an optional, it's `none -> LocalTime { date: 2027-01-08, time: 06:00:00 }`.

### For the owner to decide
Each of these was seen, and is as README.md or NOTES.md says.
- **Rounding can hide part of a change.** `mixed(0.5000001, "H1")` to `mixed(0.5000004, "H2")` is `mixed(0.5, "H1") -> mixed(0.5, "H2")`, so the ratio looks unchanged. That's the second open question in NOTES.md.
- **A vendor's closed record can hide a flush,** which you've accepted. A new hose set inside one gave only `adjust: head`, a new tint behind its own `equals` gave no steps, and a NaN flushed a recipe to itself.
- **Texts can differ and still look alike,** since only JSON's escapes and line breaks are escaped. A pasted "red" with a zero-width space after it costs a flush, and looks like `"red" -> "red"`. So does "café" in its two Unicode spellings.
- **Some of Stet's own values are shown by their insides.** A Uuid is `value.high: 1 -> 3` and `value.low: 2 -> 4`, an IP address is `v4(3232235777)`, and a `big.Nat` is listed by its limbs. A supervisor couldn't check a batch's Uuid against its label.
- **A record that holds itself takes much memory.** One change at the end of a chain of 20,000 took 960 MB. A real recipe is unlikely to be that deep.

## 2027-01-07, of 5a01c26
A second review of the same code, so the three bugs above still stand. Tried from separate programs that added the package with `stet add`:
- 600 random recipe *types*, nested five deep, with 3,000 pairs of values full of near ties and NaNs. Every sheet agreed with a model in Python.
- Recipes shared between packages: under one name and under two, built on an older version, exported by an alias, and holding a private type.
- More ways to hide a mark or a field, all refused: `skip` or a mark on a variant or a wrapper, a lent holder, types that hold each other, and a recipe under 300 lists.
- One sheet of many kinds of field as a release, as JavaScript and as WebAssembly. All three were the same.
- Times of `data` against `type` recipes, a release with 1,000 fields, large arrays, and extreme durations and moments.

### Bugs, worst first
**1. A vendor's marks are ignored if the vendor added this package under another name.** The vendor runs `stet add PATH paint/changeover`, and its bells.stet is:

```stet
pub module
import paint/changeover { Recipe }
pub data Bell { speed: Int, hose_set: Int }
pub Bell is Recipe { may read; hose_set as :wetted }
```

The program runs `stet add PATH shop/changeover`, with the same PATH, and adds the vendor's package as `vendor/bells`:

```stet
import shop/changeover { Recipe }
import vendor/bells { Bell }
data Coat { bell: Bell }
Coat is Recipe { may read }
fn coat(hose_set: Int) -> Coat { Coat { bell: Bell { speed: 1, hose_set } } }
```

- Input: `changeover.sheet(coat(1), coat(2))`.
- Right: `full flush` and `refill: bell.hose_set`, or a refused build. A wetted field differs (rule 1). Bell isn't closed, so this is outside the limit that the owner accepted. README.md's command does use the name `shop/changeover`, but nothing says that a flush depends on it, and `stet add` lets each project choose.
- Seen: `adjust: bell` and `bell.hose_set: 1 -> 2`, with no flush. `stet check` and `stet release` pass. `stet add` only notes that `paint/changeover` came with the vendor's package, and package.stet has the same hash for both names.
- Also seen: an unmarked `List<Bell>` is accepted and gives no flush, where README.md says that it's refused. If the vendor uses the name `shop/changeover`, the flush is there, even if it built on an older version.

**2. A sheet takes minutes for a long chain of stages with private fields.** A real recipe is unlikely to be this deep, but README.md gives a chain of 10,000 as its example, and only warns of memory.

```stet
type Stage { flow: Int, next: Stage? }
Stage is Recipe { may read; next as :wetted }
```

- Input: a sheet for two chains of the same length, where every stage's flow goes from 1 to 2. Built by `stet build`.
- Right: about the time that it takes with `data Stage`, which lists as many changes. README.md says that an inner recipe needs no `is Value` line.
- Seen: the times below, and 57 s for 5,000 in a release. `steps` is instant. With `Stage is Value { may read }` as well, 5,000 take 0.12 s.

| Stages | 1,000 | 2,000 | 5,000 | 10,000 |
|-|-|-|-|-|
| `data Stage` | 0.01 s | 0.03 s | 0.12 s | 0.54 s |
| `type Stage` | 0.29 s | 3.1 s | 53 s | Stopped after 5 minutes |
| `data Stage`, with `next: Map<Int, Stage>` | 0.43 s | 5.8 s | Not run | Not run |

### For the owner to decide
- **A package's own generic recipe can hide a flush.** A package has `pub type Head { bell: Bell }` with `Head is Equal`, and the recipe `Coat<T> { flow: T, head: Head }`. Both it and its importer build, and a new wetted hose set in the Bell gives only `adjust: head`. README.md tells its author to call `steps` in a test, but nothing tells an importer whether they did.
- **A variant's named values lose their names,** as NOTES.md says. With `on(flow: Int, air: Int, kv: Int)`, swapping the flow and the air is `spray: on(200, 300, 60) -> on(300, 200, 60)`, and a supervisor can't tell which setting is which.
- **One refusal isn't in README.md.** It says that a `data` record needs no line. But if another module's `pub data Filter { grade: Grade }` has a private variant, the build stops until that module says `pub Grade is Value`. The error says so, but for a vendor's type only the vendor can add the line.
