// How a sheet writes floats. rounding.tests checks the rounding itself.

import changeover { Change, Recipe, Value }
import ./helpers { Wetted, printed, sorted_map }

const third = 1.0 / 3.0

type Hardener = without | mixed(F64, Text)
type Liters = Decimal(8)

data Brush { flow: F64, air: F64 = 300.0 }
data Job { ratio: F64, brushes: List<Brush> }
data Coat { hardener: Hardener, primer: Brush? }
data Trimmed { trims: List<F64> }
data Charge { kv: F32 }
data Batch { lot: Int, liters: Liters, note: Text }

Job is Recipe { ratio as :wetted }
Coat is Recipe { hardener as :wetted }
Trimmed is Recipe {}
Charge is Recipe {}
Batch is Recipe {}

test "a winter trim leaves no tails" {
  flows = [180.0, 195.0, 240.0]
  current = Job { ratio: 0.25, brushes: flows.map(flow => Brush { flow }) }
  next = Job { ratio: third, brushes: flows.map(flow => Brush { flow: flow * 1.1 }) }

  expect printed(current, next) == `
    full flush
    refill: ratio
      ratio: 0.25 -> 0.333333
    adjust: brushes
      brushes[0].flow: 180 -> 198
      brushes[1].flow: 195 -> 214.5
      brushes[2].flow: 240 -> 264
    `
  expect changeover.sheet(current, next).steps[1].changes
    == [Change { place: "ratio", old_value: "0.25", new_value: "0.333333" }]
}

test "a half goes away from zero" {
  next = Trimmed { trims: [-2.0 / 3.0, 1.000025, -45000.25, 99.99996] }

  expect printed(Trimmed { trims: [1.0, 2.0, 3.0, 4.0] }, next) == `
    adjust: trims
      trims[0]: 1 -> -0.666667
      trims[1]: 2 -> 1.00003
      trims[2]: 3 -> -45000.3
      trims[3]: 4 -> 100
    `
}

test "large, small and special floats keep their forms" {
  current = Trimmed { trims: [1234567.8, 0.000123456789, F64.nan()] }

  expect printed(current, Trimmed { trims: [1e21, 1.23456789e-7, F64.infinity()] }) == `
    adjust: trims
      trims[0]: 1234568 -> 1e+21
      trims[1]: 0.000123457 -> 1.23457e-7
      trims[2]: NaN -> Infinity
    `
}

test "a float is rounded inside a whole value" {
  next = Coat { hardener: :mixed(third, "H1"), primer: Brush { flow: 0.1 + 0.2, air: 2.0 / 3.0 } }

  expect printed(Coat { hardener: :without, primer: none }, next) == `
    full flush
    refill: hardener
      hardener: without -> mixed(0.333333, "H1")
    adjust: primer
      primer: none -> Brush { flow: 0.3, air: 0.666667 }
    `
}

test "a 32-bit float is rounded from the digits that it prints with" {
  expect printed(Charge { kv: 0.1 }, Charge { kv: 1.0 / 3.0 })
    == "adjust: kv\n  kv: 0.1 -> 0.333333"

  // These are stored as 1.00004494… and 123456790528.
  expect printed(Charge { kv: 1.000045 }, Charge { kv: 123456790000.0 })
    == "adjust: kv\n  kv: 1.00005 -> 123456790000"
}

test "an integer, a decimal or a text isn't rounded" {
  current = Batch { lot: 123456789, liters: 0.12345678, note: "" }
  next = Batch { lot: 987654321, liters: 0.87654321, note: "0.30000000000000004" }

  expect printed(current, next) == `
    adjust: lot
      lot: 123456789 -> 987654321
    adjust: liters
      liters: 0.12345678 -> 0.87654321
    adjust: note
      note: "" -> "0.30000000000000004"
    `
}

test "only a change that rounding would hide is shown in full" {
  current = Trimmed { trims: [198.0, third, 1234567.8, 1.0000049] }
  next = Trimmed { trims: [180.0 * 1.1, 0.3333334, 1234567.9, 1.000005, third] }

  expect printed(current, next) == `
    adjust: trims
      trims[0]: 198 -> 198.00000000000003
      trims[1]: 0.3333333333333333 -> 0.3333334
      trims[2]: 1234567.8 -> 1234567.9
      trims[3]: 1 -> 1.00001
      trims[4]: (absent) -> 0.333333
    `
  expect printed(Charge { kv: 0.1 }, Charge { kv: 0.10000001 })
    == "adjust: kv\n  kv: 0.1 -> 0.10000001"
}

fn only_change<T: Value>(take current: T, take next: T) -> Change {
  [_, refill] = changeover.sheet(Wetted { value: current }, Wetted { value: next }).steps
    else panic("there should be a flush and a refill")
  [change] = refill.changes else panic("there should be one change")
  change
}

test "a whole value that reads differently anyway is rounded" {
  expect "{only_change((1.0000001, 1), (1.0000002, 2))}" == "value: (1, 1) -> (1, 2)"
}

// `hold` puts a float in a value, which should be shown as `form` with that float in place of its
// X. The tuple makes it a whole value, and its third never changes, so that's always rounded.
fn expect_shown_as<T: Value>(form: Str, hold: fn(F64) -> T) {
  for (next, old_text, new_text) in [(2.0000001, "1", "2"), (1.0000002, "1.0000001", "1.0000002")] {
    change = only_change((third, hold(1.0000001)), (third, hold(next)))
    expect change.old_value == "(0.333333, {form.replace("X", old_text)})"
    expect change.new_value == "(0.333333, {form.replace("X", new_text)})"
  }
}

type Volts = distinct F64
data Held { number: read F64 }

test "in any whole value, only the floats whose change would be hidden are shown in full" {
  expect_shown_as("[0.333333, X]", number => [third, number])
  expect_shown_as("[0.333333, X]", number => [third, number].list())
  expect_shown_as("[0.333333, X]", number => Deque.of([third, number]))
  expect_shown_as(`{1: 0.333333, 2: X}`, number => Map.of_pairs([(2, number), (1, third)]))
  expect_shown_as(`{1: 0.333333, 2: X}`, number => sorted_map([(1, third), (2, number)]))
  expect_shown_as(`Brush { flow: X, air: 0.333333 }`, flow => Brush { flow, air: third })
  expect_shown_as(`Job { ratio: X, brushes: [] }`, ratio => Job { ratio, brushes: [] })
  expect_shown_as(`mixed(X, "H1")`, number => Hardener.mixed(number, "H1"))
  expect_shown_as<F64??>("X", number => some(some(number)))
  expect_shown_as("X", number => Box.of(Frozen.of(Volts(number))))
  expect_shown_as("X", number => F32(number))
}

test "that goes for a borrowed float too" {
  (current, next) = ([third, 1.0], [third, 1.0000001])

  expect "{only_change((0, current[..]), (0, next[..]))}"
    == "value: (0, [0.333333, 1]) -> (0, [0.333333, 1.0000001])"
  expect "{only_change((0, Held { number: current[1] }), (0, Held { number: next[1] }))}"
    == `value: (0, Held { number: 1 }) -> (0, Held { number: 1.0000001 })`
}

test "two floats never read alike, however close, and each is right to six digits" (
  number: F64,
  bits: u64,
  gap: u32,
) {
  for current in [number, F64.from_bits(bits)] {
    for next in [current.nextafter(0.0), F64.from_bits(current.bits() +% u64(gap))] {
      if not (current.is_finite() and next.is_finite()) or current == next { continue }

      change = only_change(current, next)
      expect change.old_value != change.new_value
      expect is_close(change.old_value, current) and is_close(change.new_value, next)
    }
  }
}

test "nor do two 32-bit floats" (bits: u32, gap: u8) {
  (current, next) = (F32.from_bits(bits), F32.from_bits(bits +% u32(gap)))
  if not (current.is_finite() and next.is_finite()) or current == next { return }

  change = only_change(current, next)
  expect change.old_value != change.new_value
  expect is_close(change.old_value, current.shortest_f64())
  expect is_close(change.new_value, next.shortest_f64())
}

// Half of a sixth digit is at most 5 parts in a million, and the rest allows for a float's last
// bit.
fn is_close(text: Str, number: F64) -> Bool {
  text.to_float() is some(shown) and (shown - number).abs() <= number.abs() * 5.000001e-6 + 5e-324
}
