#!/bin/sh
# Another package's closed record that takes a type could hold anything of the program's, and so
# could a stored function. Both are refused.
set -e
. test/helpers.sh

write_vendor paints shop/changeover <<'END'
pub type Slot<T> { item: T }
Slot is Ordered
pub fn Slot.new(take item: T) -> Slot<T> { Slot { item } }

pub type IntSlot = Slot<Int>
pub type Preset = distinct Slot<Int>
pub data Shelf { slot: Slot<Int> }
pub type Ticket<T> { number: Int }
Ticket is Equal
pub type Ring<n, T> { items: [T; n] }
Ring is Equal
pub type Tray<T, n> { items: [T; n] }
Tray is Equal
pub type Bin<T = Int> { item: T }
Bin is Equal
pub type Vault<T> { item: T }
pub type Bag<T> { item: T }
Bag<T> is Equal { fn equals(self, _other: Self) -> Bool { true } }

pub data Pair<T> { item: T }

pub type Lent<T> { item: T }
pub Lent<T: changeover.Value> is changeover.Value { may read }
pub fn Lent.new(take item: T) -> Lent<T> { Lent { item } }
END
stet add "$vendor" vendor/paints > /dev/null

slot_refusal="Slot is another package's closed record"
function_refusal='A stored function'
way_out='Keep the values themselves in the recipe'

expect_refusal "$slot_refusal" 'Coat { slot: Slot(Bell { hose_set: 1 }) }' <<'END'
import vendor/paints { Slot }
data Bell { hose_set: Int }
Bell is changeover.Recipe { may read; hose_set as :wetted }
data Coat { slot: Slot<Bell> }
Coat is changeover.Recipe { may read }
END

expect_refusal "$slot_refusal" 'Coat { slot: Slot(Paint {}) }' <<END
import vendor/paints { Slot }
$blind_paint
data Coat { slot: Slot<Paint> }
Coat is changeover.Recipe { may read; slot as :wetted }
END

expect_refusal "$function_refusal" 'Coat { dose: dose_of(_, Paint {}) }' <<END
$blind_paint
fn dose_of(area: Int, paint: Paint) -> Int { area * paint.tint }
data Coat { dose: fn(Int) -> Int }
Coat is changeover.Recipe { may read; dose as :wetted }
END

# Both are refused whatever they hold, however they're held, and whether or not they're marked.
for mark in '' :wetted; do
  expect_refusal_of_each "$slot_refusal" "$(
    holders_of 'Slot<Int>'
    printf '%s\n' 'Slot<Int>' 'Slot<()>' 'Slot<[Int; 2]>' IntSlot Preset Shelf 'Pair<Slot<Int>>' \
      'Lent<Slot<Int>>' Tool Arm
  )" $mark <<'END'
import vendor/paints { IntSlot, Lent, Pair, Preset, Shelf, Slot }
type Tool = gun | changer(Slot<Int>)
data Arm { slot: Slot<Int> }
END

  # A stored function can't be a key.
  expect_refusal_of_each "$function_refusal" "$(
    holders_of Curve | grep -v -e Set -e 'Map<Curve'
    printf '%s\n' Curve 'fn()' 'fn(edit Text, Int) -> Bool fails Jam' Preset Tool Arm
  )" $mark <<'END'
type Curve = fn(Int) -> Int
type Jam {}
type Preset = distinct Curve
type Tool = gun | ramp(Curve)
data Arm { curve: Curve }
END
done

# The message names the record and gives the way out, however the record takes its type, and
# whether it has `==`, its own `equals` or neither.
for closed in 'Slot<Int>' 'Ticket<Int>' 'Ring<2, Int>' 'Tray<Int, 2>' Bin 'Vault<Int>' 'Bag<Int>'; do
  echo 'import vendor/paints' | expect_refusal_of_each "$way_out" "paints.$closed"
  grep -F "$way_out" build.log | grep -qF "${closed%%<*}" || { cat build.log; exit 1; }
done

expect_refusal_of_each "$way_out" 'fn(Int) -> Int' < /dev/null
