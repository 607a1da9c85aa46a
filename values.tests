// How values are shown and opened. Texts, floats and standard values such as dates have files of
// their own in tests/.

import ./tests/helpers { nan, sorted_map, text_of }

data Brush { flow: Int, air: Int }
data Idle {}
data Pair<T> { left: T, right: T }
type Nozzle = narrow | mixed(F64, Text) | fan(width: Int)

test "numbers and truth values are shown as they print, and only floats are rounded" {
  expect text_of(320.0) == "320"
  expect text_of(0.1 + 0.2) == "0.3"
  expect text_of(F32(0.1)) == "0.1"
  expect text_of((0.0 / 0.0, -F64.infinity(), -0.0)) == "(NaN, -Infinity, 0)"
  expect text_of((u8(65), u64.max_value(), i8(-1), true)) == "(65, 18446744073709551615, -1, true)"
}

test "records, tuples, lists and variants have the usual forms" {
  expect text_of(Brush { flow: 200, air: 300 }) == `Brush { flow: 200, air: 300 }`
  expect text_of(Pair { left: Idle {}, right: Idle {} }) == `Pair { left: Idle {}, right: Idle {} }`
  expect text_of((3, 0.5, ())) == "(3, 0.5, ())"
  expect text_of(([1, 2], [1, 2].list(), [1, 2][..], Deque.of([1, 2]), List<u8>()))
    == "([1, 2], [1, 2], [1, 2], [1, 2], [])"
  expect text_of([Nozzle.narrow, :mixed(0.5, "H1"), :fan(width: 3)])
    == `[narrow, mixed(0.5, "H1"), fan(3)]`
}

test "an optional is none or its value, and nested ones never read alike" {
  values: List<Int???> = [none, some(none), some(some(none)), some(some(some(1)))]
  expect text_of(values) == "[none, some(none), some(some(none)), 1]"
}

type Volts = distinct F64
type Valve = distinct Int
type Percent = Int where 0 <= it <= 100
type Liters = Decimal(2)
type Drops = Decimal(0)
type Share = Decimal(18)
type Rack { cans: List<Text> }
type CanId = index of Rack.cans

test "a wrapper is what it holds" {
  percent: Percent = 5
  expect text_of((Volts(1.5), percent, Box.of(Text("a")), Frozen.of(2), CanId(3)))
    == `(1.5, 5, "a", 2, 3)`
}

test "a decimal is shown as it prints" (liters: Liters, drops: Drops, share: Share) {
  expect text_of((liters, drops, share)) == "({liters}, {drops}, {share})"
}

expect text_of(Liters.units(-5)) == "-0.05"
expect text_of(Share.units(Int.min_value())) == "-9.223372036854775808"

data Paint { code: Text, tint: Int }
type Finish = gloss(Int)
type Bar = distinct F64
type Kilos = Decimal(3)
type Low = Kilos where it < 10

Paint is Shown {
  fn text(self) -> Text { @code }
}

Finish is Shown {
  fn text(self) -> Text { "gloss" }
}

Bar is Shown {
  fn text(self) -> Text { F64(self).to_fixed(0) }
}

Kilos is Shown {
  fn text(self) -> Text { "some kilos" }
}

test "a type's own way of printing isn't used" {
  low: Low = 2.5

  expect text_of(Paint { code: "R1", tint: 3 }) == `Paint { code: "R1", tint: 3 }`
  expect text_of((Finish.gloss(3), Bar(1.25), Kilos.units(1), low))
    == "(gloss(3), 1.25, 0.001, 2.500)"
}

test "integer keys and members rise, whatever their type" {
  expect text_of(Set.of([10, -2, 9, -10])) == `{-10, -2, 9, 10}`
  expect text_of(Set<u64>.of([u64.max_value(), 9])) == `{9, 18446744073709551615}`
  expect text_of(Map<Valve, Bool>.of_pairs([(Valve(10), true), (Valve(9), false)]))
    == `{9: false, 10: true}`

  for text in [
    text_of(Set<u8>.of([10, 9])),
    text_of(Set<u16>.of([10, 9])),
    text_of(Set<u32>.of([10, 9])),
    text_of(Set<i8>.of([10, 9])),
    text_of(Set<i16>.of([10, 9])),
    text_of(Set<i32>.of([10, 9])),
    text_of(Set<i128>.of([10, 9])),
    text_of(Set<Percent>.of([10, 9])),
    text_of(Set.of([Box.of(10), Box.of(9)])),
    text_of(Set.of([CanId(10), CanId(9)])),
    text_of(SortedSet.of([10, 9])),
    text_of(BitSet.of([10, 9])),
  ] {
    expect text == `{9, 10}`
  }
}

test "other keys and members go by the bytes of their shown text" {
  by_name = sorted_map<Text, Int>([("a", 0), ("a b", 1), ("B", 2)])

  expect text_of(by_name) == `{"B": 2, "a b": 1, "a": 0}`
  expect text_of(Set.of(["9", "10"])) == `{"10", "9"}`
  expect text_of(SortedSet.of([(9, 0), (10, 0)])) == `{(10, 0), (9, 0)}`
  expect text_of((Set<Int>(), Map<Int, Int>())) == `({}, {})`
}

fn changes_of<T: Value>(current: T, next: T) -> List<Text> {
  current.sheet_changes(next, "x").map(change => "{change}")
}

test "a record is opened by field, in declared order" {
  current = Pair { left: Brush { flow: 1, air: 2 }, right: Brush { flow: 3, air: 4 } }
  next = Pair { left: Brush { flow: 5, air: 6 }, right: Brush { flow: 3, air: 7 } }

  expect changes_of(current, next)
    == ["x.left.flow: 1 -> 5", "x.left.air: 2 -> 6", "x.right.air: 4 -> 7"]
}

test "a list, a slice, a deque or an array is opened by position" {
  (short, long) = ([nan, 1.0].list(), [nan, 2.0, 1.0].list())
  expected: List<Text> = ["x[1]: 1 -> 2", "x[2]: (absent) -> 1"]

  var queue = Deque.of([1.0])
  queue.push_front(nan)

  expect changes_of(short, long) == expected
  expect changes_of(short[..], long[..]) == expected
  expect changes_of(queue, Deque.of(long)) == expected
  expect changes_of(Deque.of(long), queue) == ["x[1]: 2 -> 1", "x[2]: 1 -> (absent)"]
  expect changes_of([[0, 0], [0, 0]], [[0, 0], [1, 0]]) == ["x[1][0]: 0 -> 1"]
}

test "a map is opened by key, in the keys' order" {
  current = [(10, 1.0), (7, nan), (-1, 1.0)]
  next = [(7, nan), (10, 2.0), (9, 3.0)]
  expected: List<Text> = ["x[-1]: 1 -> (absent)", "x[9]: (absent) -> 3", "x[10]: 1 -> 2"]

  expect changes_of(Map.of_pairs(current), Map.of_pairs(next)) == expected
  expect changes_of(sorted_map(current), sorted_map(next)) == expected
  expect changes_of(Map<Text, Int>(), Map<Text, Int>.of_pairs([("a", 1), ("a b", 2)]))
    == [`x["a b"]: (absent) -> 2`, `x["a"]: (absent) -> 1`]
}

type Spare = distinct Brush
type Fine = Brush where it.flow < 10
data Held { brush: read Brush }

test "an optional with both values, or a wrapper, adds nothing to the place" {
  (a, b) = (Brush { flow: 1, air: 2 }, Brush { flow: 1, air: 3 })
  expected: List<Text> = ["x.air: 2 -> 3"]

  expect changes_of<Brush??>(some(some(a)), some(some(b))) == expected
  expect changes_of(Box.of(a), Box.of(b)) == expected
  expect changes_of(Frozen.of(a), Frozen.of(b)) == expected
  expect changes_of(Spare(a), Spare(b)) == expected
  expect changes_of<Fine>(a, b) == expected
  expect changes_of(Held { brush: a }, Held { brush: b }) == ["x.brush.air: 2 -> 3"]
}

test "a missing value, an inner one and a missing position are told apart" {
  expect changes_of<Int??>(none, some(none)) == ["x: none -> some(none)"]
  expect changes_of<Int??>(some(none), some(some(1))) == ["x: none -> 1"]
  expect changes_of<List<Int?>>([], [none]) == ["x[0]: (absent) -> none"]
  expect changes_of<Map<Int, Int?>>(Map.of_pairs([(1, none)]), Map()) == ["x[1]: none -> (absent)"]
}

test "a tuple, a set or a variant is one value" {
  expect changes_of((1, [2]), (1, [3])) == ["x: (1, [2]) -> (1, [3])"]
  expect changes_of(Set.of([1, 2]), Set.of([3, 1])) == [`x: {1, 2} -> {1, 3}`]
  expect changes_of(Nozzle.fan(1), Nozzle.fan(2)) == ["x: fan(1) -> fan(2)"]
}

data Stage { flow: Int, next: Stage? }

test "a type that holds itself is opened all the way down" {
  var current = Stage { flow: 1, next: none }, next = Stage { flow: 2, next: none }
  for _ in 0..200 {
    current = Stage { flow: 0, next: current }
    next = Stage { flow: 0, next }
  }

  expect changes_of(current, next) == ["x{".next".repeat(200)}.flow: 1 -> 2"]
}
