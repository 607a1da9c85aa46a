import bitset { BitSet }
import changeover { Recipe, Value }
import sorted { SortedMap, SortedSet }
import time
import ./helpers { Wetted, nan, sorted_map }

fn differs<R: Recipe>(current: R, next: R) -> Bool {
  not changeover.steps(current, next).is_empty()
}

test "a NaN is the same as a NaN, and differs from any number" {
  expect not differs(Wetted { value: nan }, Wetted { value: nan })
  expect not differs(Wetted { value: F32(nan) }, Wetted { value: F32(nan) })
  expect differs(Wetted { value: nan }, Wetted { value: 1.0 })
  expect differs(Wetted { value: 1.0 }, Wetted { value: nan })
  expect differs(Wetted { value: F32(nan) }, Wetted { value: F32(1.0) })
}

test "floats have no tolerance, but the two zeros are the same" {
  expect differs(Wetted { value: 1.0 }, Wetted { value: 1.0 + F64.epsilon() })
  expect not differs(Wetted { value: 0.0 }, Wetted { value: -0.0 })
}

// The floats in a row are the same as each other, and differ from those in every other row.
const f64_rows: List<List<F64>> = [
  [0.0, -0.0],
  [nan, F64.from_bits(0x7ff8_0000_0000_0001), F64.from_bits(0xfff0_0000_0000_0001)],
  [F64.from_bits(1)],
  [1.0],
  [1.0 + F64.epsilon()],
  [-1.0],
  [F64.max_value()],
  [F64.infinity()],
  [-F64.infinity()],
]

const f32_rows: List<List<F32>> = [
  [0.0, -0.0],
  [F32(nan), F32.from_bits(0x7fc0_0001), F32.from_bits(0xff80_0001)],
  [F32.from_bits(1)],
  [1.0],
  [1.0 + F32.epsilon()],
  [-1.0],
  [F32.max_value()],
  [F32.infinity()],
  [-F32.infinity()],
]

fn expect_same_within_rows<T: Value + Plain>(rows: [List<T>]) {
  for at, row in rows {
    for other_at, other_row in rows {
      for a in row {
        for b in other_row {
          expect differs(Wetted { value: a }, Wetted { value: b }) == (at != other_at)
        }
      }
    }
  }
}

test "every pair of awkward F64s is compared rightly" { expect_same_within_rows(f64_rows) }
test "every pair of awkward F32s is compared rightly" { expect_same_within_rows(f32_rows) }

type Ratio = distinct F64
type Hardener = without | mixed(F64, Text)
data Mix { ratio: F64, pot_life: Duration }

data Nested {
  list: List<F64>,
  array: [F64; 2],
  queue: Deque<F64>,
  map: Map<Text, F64>,
  optional: F64?,
  tuple: (F64, Int),
  variant: Hardener,
  record: Mix,
  wrapped: Ratio,
  boxed: Box<F64>,
  frozen: Frozen<F64>,
}

Nested is Recipe {}

fn nested(number: F64) -> Nested {
  Nested {
    list: [number, 1.0],
    array: [number, 1.0],
    queue: Deque.of([number, 1.0]),
    map: Map.of_pairs([("base", number), ("tint", 1.0)]),
    optional: number,
    tuple: (number, 1),
    variant: :mixed(number, "fast"),
    record: Mix { ratio: number, pot_life: 2h },
    wrapped: Ratio(number),
    boxed: Box.of(number),
    frozen: Frozen.of(number),
  }
}

test "a NaN inside a field doesn't make a recipe differ from itself" {
  expect changeover.steps(nested(nan), nested(nan)).is_empty()
  expect changeover.steps(nested(nan), nested(1.0)).size == 11
}

test "a NaN doesn't hide a change beside it" {
  next = Nested {
    ..nested(nan),
    list: [nan, 2.0],
    array: [nan, 2.0],
    queue: Deque.of([nan, 2.0]),
    map: Map.of_pairs([("base", nan), ("tint", 2.0)]),
    tuple: (nan, 2),
    variant: :mixed(nan, "slow"),
    record: Mix { ratio: nan, pot_life: 3h },
  }

  expect changeover.steps(nested(nan), next).flat_map(step => step.fields)
    == ["list", "array", "queue", "map", "tuple", "variant", "record"]
}

data Borrowed { color: Str, flows: [F64] }

Borrowed is Recipe { color as :wetted }

test "a recipe may borrow its values" {
  flows = [nan, 1.0, 2.0]
  current = Borrowed { color: "red", flows: flows[..2] }

  expect not differs(current, current)
  expect differs(current, Borrowed { color: "red", flows: flows[..] })
  expect differs(current, Borrowed { color: "red", flows: flows[1..] })
  expect differs(current, Borrowed { color: "blue", flows: flows[..2] })
}

data Lent { mix: read Mix }

Lent is Recipe { mix as :wetted }

test "a NaN in a borrowed record is no change, and hides none" {
  slow = Mix { ratio: nan, pot_life: 3h }
  fast = Mix { ratio: nan, pot_life: 2h }

  expect not differs(Lent { mix: slow }, Lent { mix: slow })
  expect differs(Lent { mix: slow }, Lent { mix: fast })
}

test "a map's order doesn't count, but its keys and its size do" {
  base = Wetted { value: Map<Text, Int>.of_pairs([("a", 1), ("b", 2)]) }
  reordered = Wetted { value: Map<Text, Int>.of_pairs([("b", 2), ("a", 1)]) }
  renamed = Wetted { value: Map<Text, Int>.of_pairs([("a", 1), ("c", 2)]) }
  shorter = Wetted { value: Map<Text, Int>.of_pairs([("a", 1)]) }

  expect not differs(base, reordered)
  expect differs(base, renamed) and differs(base, shorter) and differs(shorter, base)
}

type Percent = Int where 0 <= it <= 100
type Liters = Decimal(2)
type Route = bell | splitter(List<Route>) | valve(Bool, Bool)

// None of these can hold a NaN, so `==` is the right answer for each.
data Plain {
  text: Text,
  percent: Percent,
  liters: Liters,
  date: time.Date,
  delay: Duration,
  valves: Set<Bool>,
  queue: Deque<Bool>,
  list: List<Bool?>,
  array: [Bool; 2],
  map: Map<Bool, Bool>,
  route: Route,
}

Plain is Recipe {}

test "without a NaN, a field differs just when it isn't equal" (a: Plain, b: Plain) {
  expected = [
    ("text", a.text != b.text),
    ("percent", a.percent != b.percent),
    ("liters", a.liters != b.liters),
    ("date", a.date != b.date),
    ("delay", a.delay != b.delay),
    ("valves", a.valves != b.valves),
    ("queue", a.queue != b.queue),
    ("list", a.list != b.list),
    ("array", a.array != b.array),
    ("map", a.map != b.map),
    ("route", a.route != b.route),
  ].filter(((_, is_changed)) => is_changed)

  expect changeover.steps(a, b).flat_map(step => step.fields)
    == expected.map(((name, _)) => copy name)
  expect changeover.steps(a, a).is_empty()
}

type Nozzle = Int where 0 <= it <= 2  // With only three, two collections are often the same.

fn flows_of(entries: [(Nozzle, Bool)]) -> Wetted<SortedMap<Int, F64>> {
  Wetted {
    value: sorted_map<Int, F64>(
      entries.map(((at, is_known)) => (at, if is_known { 1.0 } else { nan }))
    ),
  }
}

test "a sorted map differs just when its entries do" (
  a: List<(Nozzle, Bool)>,
  b: List<(Nozzle, Bool)>,
) {
  expect differs(flows_of(a), flows_of(b)) == (Map.of_pairs(a) != Map.of_pairs(b))
  expect not differs(flows_of(a), flows_of(a))
}

fn bit_set(nozzles: [Nozzle]) -> Wetted<BitSet> {
  var bits = BitSet.new()
  for nozzle in nozzles { _ = bits.add(nozzle) }
  Wetted { value: bits }
}

test "a sorted set or a bit set differs just when its members do" (
  a: List<Nozzle>,
  b: List<Nozzle>,
) {
  is_changed = Set.of(a) != Set.of(b)

  expect differs(Wetted { value: SortedSet.of(a) }, Wetted { value: SortedSet.of(b) }) == is_changed
  expect differs(bit_set(a), bit_set(b)) == is_changed
}

data Blend { base: Int, tint: Int, flake: Int, solvent: Int }
type Dose = skipped | dosed(Int, Int, Int, Int)

test "a change to any one part of a record or a case is seen" {
  var parts = [0; 4]
  parts[each(0..4)] = 1
  [base, tint, flake, solvent] = parts

  plain = Blend { base: 0, tint: 0, flake: 0, solvent: 0 }
  expect differs(Wetted { value: plain }, Wetted { value: Blend { base, tint, flake, solvent } })
  expect differs(
    Wetted { value: Dose.dosed(0, 0, 0, 0) },
    Wetted { value: Dose.dosed(base, tint, flake, solvent) },
  )
}

type Line = outlet(F32) | manifold(List<Line>)

// The flow is `depth` manifolds down, and there's a NaN beside it at each level.
fn line(depth: Int, flow: F32) -> Wetted<Line> {
  var value = Line.outlet(flow)
  for _ in 0..depth { value = :manifold([:outlet(F32(nan)), value]) }
  Wetted { value }
}

test "a type that holds itself is compared all the way down" {
  depth = each(0, 1, 2, 200)

  expect not differs(line(depth, 1.0), line(depth, 1.0))
  expect differs(line(depth, 1.0), line(depth, 2.0))
  expect differs(line(depth, 1.0), line(depth + 1, 1.0))
}

type Rack { cans: List<Text> }
type CanId = index of Rack.cans

test "an index and a standard safe string need no line" {
  (a, b) = (each(1, 2), each(1, 2))
  is_changed = a != b

  expect differs(Wetted { value: CanId(a) }, Wetted { value: CanId(b) }) == is_changed
  expect differs(Wetted<Url> { value: "/manuals/{a}" }, Wetted<Url> { value: "/manuals/{b}" })
    == is_changed
}
