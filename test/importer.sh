#!/bin/sh
# Adds the package to a new program, as its users do, to see which recipe types build there.
set -e
. test/helpers.sh

# A recipe's private fields are compared if its line lends them.
expect_steps 'flush,refill color,adjust flow' 'Coat { flow: 1, color: 1 }' 'Coat { flow: 2, color: 2 }' <<'END'
pub type Coat { flow: Int, color: Int }
Coat is changeover.Recipe { may read; color as :wetted }
END

# So are those of a record in a field, and then a NaN among them is no change.
expect_steps '' 'Coat { mix: Mix { ratio: 0.0 / 0.0 } }' 'Coat { mix: Mix { ratio: 0.0 / 0.0 } }' <<'END'
pub type Mix { ratio: F64 }
Mix is changeover.Value { may read }
data Coat { mix: Mix }
Coat is changeover.Recipe { may read; mix as :wetted }
END

# A record that isn't `data` can't hide a change of tint, an inner recipe's marks or a NaN.
expect_refusal "Mix doesn't lend its contents" 'Coat { mix: Mix {} }' <<END
$blind_paint
type Mix { paint: Paint = Paint {} }
data Coat { mix: Mix }
Coat is changeover.Recipe { may read; mix as :wetted }
END

expect_refusal "Head doesn't lend its contents" 'Coat { head: Head {} }' <<'END'
data Bell { hose_set: Int }
Bell is changeover.Recipe { may read; hose_set as :wetted }
type Head { bell: Bell = Bell { hose_set: 1 } }
data Coat { head: Head }
Coat is changeover.Recipe { may read }
END

expect_refusal "Mix doesn't lend its contents" 'Coat { mix: Mix { ratio: 0.0 / 0.0 } }' <<'END'
type Mix { ratio: F64 }
data Coat { mix: Mix }
Coat is changeover.Recipe { may read; mix as :wetted }
END

expect_refusal_wherever_held "Mix doesn't lend its contents" Mix <<'END'
type Mix { ratio: Int }
Mix is Ordered
END

# However a record of the program's own is closed to the package, it's refused. With the line that
# the refusal asks for, its fields are compared as any others are.
for mix in 'type Mix { ratio: F64 }' 'pub type Mix { ratio: F64 }' \
  'pub type Mix { pub ratio: F64, lot: Int = 0 }' 'type Mix { ratio: F64 }
Mix is Equal' 'type Mix { ratio: F64 }
Mix is Ordered' 'import json { Json }
data Mix { ratio: F64 = 0.0 }
Mix is Json { skip ratio }'; do
  closed="$mix
data Coat { mix: Mix }
Coat is changeover.Recipe { may read; mix as :wetted }
fn coat(ratio: F64) -> Coat { Coat { mix: Mix { ratio } } }"
  lent="$closed
Mix is changeover.Value { may read }"

  echo "$closed" | expect_refusal "Mix doesn't lend its contents" 'coat(1.0)'
  echo "$lent" | expect_steps '' 'coat(0.0 / 0.0)' 'coat(0.0 / 0.0)'
  echo "$lent" | expect_steps 'flush,refill mix' 'coat(1.0)' 'coat(2.0)'
done

# A line lends nothing unless it says `may read`.
expect_refusal "Mix doesn't lend its contents" 'Coat { mix: Mix { ratio: 1.0 } }' <<'END'
type Mix<T> { ratio: T }
Mix<T: Equal> is changeover.Value
data Coat { mix: Mix<F64> }
Coat is changeover.Recipe { may read; mix as :wetted }
END

# Only another package can lend its own types, so they're compared by `==`. A bare `is Equal` or
# `is Ordered` hides nothing.
write_vendor paints shop/changeover <<END
import json { Json }

pub type Mix { ratio: F64 }
Mix is Equal
pub fn Mix.new(ratio: F64) -> Mix { Mix { ratio } }

pub type Code { number: Int }
Code is Ordered
pub fn Code.new(number: Int) -> Code { Code { number } }

pub type Slot<T> { item: T }
Slot is Ordered
pub fn Slot.new(take item: T) -> Slot<T> { Slot { item } }

pub type IntSlot = Slot<Int>
pub type Preset = distinct Slot<Int>
pub data Shelf { slot: Slot<Int> }
pub type Ticket<T> { number: Int }
Ticket is Equal
pub type Ring<n, T> { items: [T; n] }
Ring is Equal
pub type Tray<T, n> { items: [T; n] }
Tray is Equal
pub type Bin<T = Int> { item: T }
Bin is Equal
pub type Vault<T> { item: T }
pub type Bag<T> { item: T }
Bag<T> is Equal { fn equals(self, _other: Self) -> Bool { true } }

pub data Pair<T> { item: T }
pub type Id<T> = distinct Int
pub type Lent<T> { item: T }
pub Lent<T: changeover.Value> is changeover.Value { may read }
pub fn Lent.new(take item: T) -> Lent<T> { Lent { item } }
pub type Digits<rows, columns> { number: Int }
Digits is Equal
pub fn digits(number: Int) -> Digits<2, 10> { Digits { number } }

pub type Ral { number: Int, batch: Int }
Ral is Equal
Ral is Shown { fn text(self) -> Text { "RAL {@number}" } }
pub fn Ral.new(number: Int, batch: Int = 0) -> Ral { Ral { number, batch } }

pub type Note { words: Text }
Note is Equal
Note is Shown { fn text(self) -> Text { @words } }
pub fn Note.new(words: Str) -> Note { Note { words } }

pub type Share { part: F64 }
Share is Equal
Share is Shown { fn text(self) -> Text { "{@part}" } }
pub fn Share.new(part: F64) -> Share { Share { part } }

pub data Lot { number: Int, cache: Int = 0 }
Lot is Json { skip cache }

$blind_paint
END
stet add "$vendor" vendor/paints > /dev/null

coat='import vendor/paints { Code, Mix }
data Coat { mix: Mix, code: Code }
Coat is changeover.Recipe { may read; mix as :wetted }
fn coat(ratio: F64, code: Int) -> Coat { Coat { mix: Mix(ratio), code: Code(code) } }'

echo "$coat" | expect_steps '' 'coat(1.0, 1)' 'coat(1.0, 1)'
echo "$coat" | expect_steps 'flush,refill mix,adjust code' 'coat(1.0, 1)' 'coat(2.0, 2)'

# A NaN in one counts as a change, since it could hide one.
echo "$coat" | expect_steps 'flush,refill mix' 'coat(0.0 / 0.0, 1)' 'coat(0.0 / 0.0, 1)'

expect_refusal 'Paint has its own `equals`' 'coat()' <<'END'
import vendor/paints { Paint }
data Coat { paint: Paint }
Coat is changeover.Recipe { may read; paint as :wetted }
fn coat() -> Coat { panic("never built") }
END

# One that takes a type could hold anything of the program's, and so could a stored function.
slot_refusal="Slot is another package's closed record"
function_refusal='A stored function'
way_out='Keep the values themselves in the recipe'

expect_refusal "$slot_refusal" 'Coat { slot: Slot(Bell { hose_set: 1 }) }' <<'END'
import vendor/paints { Slot }
data Bell { hose_set: Int }
Bell is changeover.Recipe { may read; hose_set as :wetted }
data Coat { slot: Slot<Bell> }
Coat is changeover.Recipe { may read }
END

expect_refusal "$slot_refusal" 'Coat { slot: Slot(Paint {}) }' <<END
import vendor/paints { Slot }
$blind_paint
data Coat { slot: Slot<Paint> }
Coat is changeover.Recipe { may read; slot as :wetted }
END

expect_refusal "$function_refusal" 'Coat { dose: dose_of(_, Paint {}) }' <<END
$blind_paint
fn dose_of(area: Int, paint: Paint) -> Int { area * paint.tint }
data Coat { dose: fn(Int) -> Int }
Coat is changeover.Recipe { may read; dose as :wetted }
END

# Both are refused whatever they hold, however they're held, and whether or not they're marked.
for mark in '' :wetted; do
  expect_refusal_of_each "$slot_refusal" "$(
    holders_of 'Slot<Int>'
    printf '%s\n' 'Slot<Int>' 'Slot<()>' 'Slot<[Int; 2]>' IntSlot Preset Shelf 'Pair<Slot<Int>>' \
      'Lent<Slot<Int>>' Tool Arm
  )" $mark <<'END'
import vendor/paints { IntSlot, Lent, Pair, Preset, Shelf, Slot }
type Tool = gun | changer(Slot<Int>)
data Arm { slot: Slot<Int> }
END

  # A stored function can't be a key.
  expect_refusal_of_each "$function_refusal" "$(
    holders_of Curve | grep -v -e Set -e 'Map<Curve'
    printf '%s\n' Curve 'fn()' 'fn(edit Text, Int) -> Bool fails Jam' Preset Tool Arm
  )" $mark <<'END'
type Curve = fn(Int) -> Int
type Jam {}
type Preset = distinct Curve
type Tool = gun | ramp(Curve)
data Arm { curve: Curve }
END
done

# The message names the record and gives the way out, however the record takes its type, and
# whether it has `==`, its own `equals` or neither.
for closed in 'Slot<Int>' 'Ticket<Int>' 'Ring<2, Int>' 'Tray<Int, 2>' Bin 'Vault<Int>' 'Bag<Int>'; do
  echo 'import vendor/paints' | expect_refusal_of_each "$way_out" "paints.$closed"
  grep -F "$way_out" build.log | grep -qF "${closed%%<*}" || { cat build.log; exit 1; }
done

expect_refusal_of_each "$way_out" 'fn(Int) -> Int' < /dev/null

# A holder whose contents can be read is still accepted, and so is a closed record that takes only
# sizes, or nothing.
coat='import time
import vendor/paints { Code, Digits, Id, Lent, Pair }
data Coat { code: Code, digits: Digits<2, 10>, id: Id<Text>, pair: Pair<F64>, lent: Lent<F64>,
  sheet: Url, mixed_on: time.Date? = none }
Coat is changeover.Recipe { may read; code as :wetted }
fn coat(code: Int, number: Int, ratio: F64) -> Coat {
  Coat { code: Code(code), digits: paints.digits(number), id: Id<Text>(number),
    pair: Pair { item: ratio }, lent: Lent(ratio), sheet: "https://example.com/{number}" }
}'

echo "$coat" | expect_steps '' 'coat(1, 1, 0.0 / 0.0)' 'coat(1, 1, 0.0 / 0.0)'
echo "$coat" | expect_steps 'flush,refill code' 'coat(1, 1, 1.0)' 'coat(2, 1, 1.0)'
echo "$coat" | expect_steps 'adjust digits,adjust id,adjust pair,adjust lent,adjust sheet' \
  'coat(1, 1, 1.0)' 'coat(1, 2, 2.0)'

# On a sheet, a closed value is shown as it prints, or is hidden if it can't be printed.
expect_sheet 'full flush
refill: code
  code: RAL 9010 -> RAL 3020
adjust: key
  key: (hidden) -> (hidden)' 'Coat { code: Ral(9010), key: Code(1) }' \
  'Coat { code: Ral(3020), key: Code(2) }' <<'END'
import vendor/paints { Code, Ral }
data Coat { code: Ral, key: Code }
Coat is changeover.Recipe { may read; code as :wetted }
END

# It's listed whenever it differs, even if it reads alike, and it never breaks a line.
expect_sheet 'adjust: code
  code: RAL 9010 -> RAL 9010
adjust: pair
  pair: (RAL 1, (hidden)) -> (RAL 2, (hidden))
adjust: note
  note: stir\r\n1 -> stir\r\n2
adjust: remark
  remark: none -> some(none)
adjust: link
  link: (hidden) -> (hidden)
adjust: lot
  lot: (hidden) -> (hidden)' 'coat(1)' 'coat(2)' <<'END'
import vendor/paints { Code, Lot, Note, Ral }
data Coat { code: Ral, same: Ral, pair: (Ral, Code), note: Note, remark: Note?, link: Url, lot: Lot }
Coat is changeover.Recipe { may read }
fn coat(n: Int) -> Coat {
  Coat { code: Ral(9010, n), same: Ral(1), pair: (Ral(n), Code(0)), note: Note("stir\r\n{n}"),
    remark: if n == 2 { Note("none") } else { none }, link: "https://example.com/{n}",
    lot: Lot { number: n } }
}
END

# Each of Unicode's line breaks is escaped in what it prints, and a quote or a hard space isn't.
hard_space=$(printf '\302\240')

expect_sheet 'adjust: label
  label: a\u2028b\u0085c -> a\fb\u000b"c"'"$hard_space" \
  'Coat { label: Note("a\u{2028}b\u{85}c") }' \
  'Coat { label: Note("a\u{c}b\u{b}\"c\"\u{a0}") }' <<'END'
import vendor/paints { Note }
data Coat { label: Note }
Coat is changeover.Recipe { may read }
END

# Closed keys that read alike are each listed, and the order that they were put in doesn't show.
for order in '[1, 2]' '[2, 1]'; do
  expect_sheet 'adjust: doses
  doses[(hidden)]: 1 -> 10
  doses[(hidden)]: 2 -> 20
adjust: whole
  whole: (1, {(hidden): 1, (hidden): 2}) -> (10, {(hidden): 10, (hidden): 20})' 'coat(1)' 'coat(10)' <<END
import vendor/paints { Code }
data Coat { doses: Map<Code, Int>, whole: (Int, Map<Code, Int>) }
Coat is changeover.Recipe { may read }
fn coat(scale: Int) -> Coat {
  doses = Map.of($order, n => (Code(n), n * scale))
  Coat { doses, whole: (scale, doses) }
}
END
done

# A closed value isn't rounded, and a float beside one that differs still is. Under closed keys that
# read alike, rounding can't make two floats seem only to have changed places.
expect_sheet 'adjust: share
  share: 0.3333333333333333 -> 0.6666666666666666
adjust: pair
  pair: (RAL 1, 0.333333) -> (RAL 1, 0.333333)
adjust: doses
  doses: (0, {(hidden): 1, (hidden): 2.0000001}) -> (0, {(hidden): 1.0000001, (hidden): 2})' \
  'coat(1, 1.0, 2.0000001)' 'coat(2, 2.0, 1.0000001)' <<'END'
import vendor/paints { Code, Ral, Share }
data Coat { share: Share, pair: (Ral, F64), doses: (Int, Map<Code, F64>) }
Coat is changeover.Recipe { may read }
fn coat(n: Int, first: F64, second: F64) -> Coat {
  Coat { share: Share(F64(n) / 3.0), pair: (Ral(1, n), 1.0 / 3.0),
    doses: (0, Map.of_pairs([(Code(1), first), (Code(2), second)])) }
}
END

# Lent private fields are shown like any other, whether a Value's line or a Recipe's lends them.
expect_sheet 'full flush
refill: bell.hose_set, spares
  bell.hose_set: 1 -> 2
  spares[0].lent.item: "1" -> "2"
  spares[0].hose_set: 1 -> 2
  spares[1]: (absent) -> Bell { lent: Lent { item: "2" }, hose_set: 2 }
adjust: bell.lent
  bell.lent.item: "1" -> "2"' 'coat(1)' 'coat(2)' <<'END'
import vendor/paints { Lent }
type Bell { lent: Lent<Text>, hose_set: Int }
Bell is Shown { fn text(self) -> Text { "a bell" } }
Bell is changeover.Recipe { may read; hose_set as :wetted }
type Coat { bell: Bell, spares: List<Bell> }
Coat is changeover.Recipe { may read; spares as :wetted }
fn coat(n: Int) -> Coat {
  bell = Bell { lent: Lent("{n}"), hose_set: n }
  Coat { bell, spares: List.filled(n, bell) }
}
END

# Each of these checks a package that has the recipes on standard input, and never calls `steps`.
expect_library_passes() {
  write_vendor recipes shop/changeover
  check_vendor || { cat build.log; exit 1; }
}

expect_library_refusal() {
  write_vendor recipes shop/changeover
  expect_failure "$1" check_vendor
}

# Its importers would take its closed records on trust, so it's refused where it's written.
expect_library_refusal "Mix doesn't lend its contents" <<'END'
pub type Mix { ratio: F64 }
Mix is Equal
pub data Coat { mix: Mix }
pub Coat is changeover.Recipe { may read; mix as :wetted }
END

# So is each other kind of recipe that a program couldn't use, and a sound one passes.
recipes='pub data Bell { hose_set: Int = 0 }
pub Bell is changeover.Recipe { may read; hose_set as :wetted }
pub data Coat { bells: Set<Bell>, flow: Int = 0 }'

expect_library_passes <<END
$recipes
pub Coat is changeover.Recipe { may read; bells as :wetted }
END

expect_library_refusal 'Coat.bells holds another recipe' <<END
$recipes
pub Coat is changeover.Recipe { may read }
END

expect_library_refusal 'Coat skips flow' <<END
$recipes
pub Coat is changeover.Recipe { may read; bells as :wetted; skip flow }
END

expect_library_refusal 'Bell skips hose_set' <<END
$recipes
pub Coat is changeover.Recipe { may read; bells as :wetted }
pub Bell is changeover.Value { may read; skip hose_set }
END

expect_library_refusal 'Paint has its own `equals`' <<END
$blind_paint
pub data Coat { paint: Paint }
pub Coat is changeover.Recipe { may read; paint as :wetted }
END

expect_library_refusal "$function_refusal" <<'END'
pub data Coat { curve: fn(Int) -> Int }
pub Coat is changeover.Recipe { may read }
END

# Another package's recipe has its own marks too, if its line is `pub`.
expect_library_passes <<'END'
pub type Bell<T> { speed: T, hose_set: Int }
pub Bell<T: changeover.Value> is changeover.Recipe { may read; hose_set as :wetted }
pub fn Bell.new(take speed: T, hose_set: Int) -> Bell<T> { Bell { speed, hose_set } }

pub type Gun { hose_set: Int }
Gun is changeover.Recipe { may read; hose_set as :wetted }
END
stet add "$vendor" plant/recipes > /dev/null

expect_steps 'flush,refill bell.hose_set,adjust bell.speed' 'coat(1)' 'coat(2)' <<'END'
import plant/recipes { Bell }
data Coat { bell: Bell<Int> }
Coat is changeover.Recipe { may read }
fn coat(number: Int) -> Coat { Coat { bell: Bell(number, number) } }
END

expect_refusal 'Mark the line `pub`' 'coat()' <<'END'
import plant/recipes { Gun }
data Coat { gun: Gun }
Coat is changeover.Recipe { may read }
fn coat() -> Coat { panic("never built") }
END

