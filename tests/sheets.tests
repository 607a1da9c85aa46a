import big { Nat }
import changeover { Change, Recipe }
import sorted { SortedMap }
import ./helpers { nan, printed, sorted_map }

data Brush { flow: Int, air: Int }
data Job { brushes: List<Brush> = [], color: Text = "white", rate: F64 = 320.0 }

Job is Recipe { color as :wetted }

fn brush(flow: Int, air: Int) -> Brush { Brush { flow, air } }

test "a mistyped flow stands out among forty brushes" {
  current = Job { brushes: List.filled_by(40, at => brush(200 + at, 300)) }
  var next = Job { ..current, color: "red", rate: 260.5 }
  next.brushes[17].flow = 2170

  expect printed(current, next) == """
    full flush
    refill: color
      color: "white" -> "red"
    adjust: brushes
      brushes[17].flow: 217 -> 2170
    adjust: rate
      rate: 320 -> 260.5
    """

  sheet = changeover.sheet(current, next)
  expect sheet.steps.map(entry => entry.step) == changeover.steps(current, next)
  expect sheet.steps[0].changes.is_empty()
  expect sheet.steps[1].changes
    == [Change { place: "color", old_value: `"white"`, new_value: `"red"` }]
}

test "rows aren't matched up after an insertion" {
  two = Job { brushes: [brush(200, 300), brush(210, 310)] }
  three = Job { brushes: [brush(200, 300), brush(205, 305), brush(210, 310)] }

  expect printed(two, three) == `
    adjust: brushes
      brushes[1].flow: 210 -> 205
      brushes[1].air: 310 -> 305
      brushes[2]: (absent) -> Brush { flow: 210, air: 310 }
    `
  expect printed(three, two) == `
    adjust: brushes
      brushes[1].flow: 205 -> 210
      brushes[1].air: 305 -> 310
      brushes[2]: Brush { flow: 210, air: 310 } -> (absent)
    `
}

test "a stray space and a line break show, and a NaN in both isn't listed" {
  expect printed(Job { color: "red", rate: nan }, Job { color: "red \n", rate: nan }) == `
    full flush
    refill: color
      color: "red" -> "red \n"
    `
}

data Bell { speed: F64 = 45.0, hose_set: Int = 1 }
data Coat { bell: Bell = Bell {}, spare: Bell = Bell {}, primer: Brush? = none }

Bell is Recipe { hose_set as :wetted }
Coat is Recipe { spare as :wetted }

test "inner recipes' changes go under their own steps, and a wetted field is opened too" {
  next = Coat {
    bell: Bell { speed: 50.0, hose_set: 2 },
    spare: Bell { speed: 40.0 },
    primer: brush(100, 150),
  }

  expect printed(Coat { spare: Bell { speed: nan } }, next) == `
    full flush
    refill: bell.hose_set, spare
      bell.hose_set: 1 -> 2
      spare.speed: NaN -> 40
    adjust: bell.speed
      bell.speed: 45 -> 50
    adjust: primer
      primer: none -> Brush { flow: 100, air: 150 }
    `
}

test "an optional that has a value in both recipes is opened" {
  expect printed(Coat { primer: brush(100, 150) }, Coat { primer: brush(100, 160) })
    == "adjust: primer\n  primer.air: 150 -> 160"
}

type Hardener = without | mixed(F64, Text)
data Mix { tints: Map<Int, F64>, hardener: Hardener, valves: Set<Int>, zones: Map<Text, Brush> }

Mix is Recipe { tints as :wetted, hardener as :wetted }

fn first_mix() -> Mix {
  Mix {
    tints: Map.of_pairs([(10, 0.5), (9, 0.25), (2, 0.0), (7, nan)]),
    hardener: :without,
    valves: Set.of([10, 2]),
    zones: Map.of_pairs([("roof", brush(1, 1)), ("hood", brush(2, 2))]),
  }
}

test "keys and members are in order, however they were put in" {
  next = Mix {
    tints: Map.of_pairs([(7, nan), (2, -0.0), (100, 1.0), (10, 0.75)]),
    hardener: :mixed(0.5, "H1"),
    valves: Set.of([10, 9, 2]),
    zones: Map.of_pairs([("hood", brush(2, 3)), ("roof", brush(4, 1))]),
  }

  expect printed(first_mix(), next) == `
    full flush
    refill: tints, hardener
      tints[9]: 0.25 -> (absent)
      tints[10]: 0.5 -> 0.75
      tints[100]: (absent) -> 1
      hardener: without -> mixed(0.5, "H1")
    adjust: valves
      valves: {2, 10} -> {2, 9, 10}
    adjust: zones
      zones["hood"].air: 2 -> 3
      zones["roof"].flow: 1 -> 4
    `
}

type Dose = Decimal(1)
data Stock { lots: Set<Nat> = Set(), doses: Set<Dose> = Set(), valves: Set<Int?> = Set() }

Stock is Recipe {}

test "big numbers, decimals and optionals don't count as integers, and go by their text" {
  next = Stock {
    lots: Set.of([Nat.from_u64(9), Nat.from_u64(10)]),
    doses: Set<Dose>.of([9.5, 10]),
    valves: Set<Int?>.of([none, 9, 10]),
  }

  expect printed(Stock {}, next) == `
    adjust: lots
      lots: {} -> {10, 9}
    adjust: doses
      doses: {} -> {10.0, 9.5}
    adjust: valves
      valves: {} -> {10, 9, none}
    `
}

data Zoned { zones: SortedMap<Text, F64> }

Zoned is Recipe { zones as :wetted }

test "a sorted map's keys go by their escaped text, and not in its own order" {
  current = Zoned { zones: sorted_map<Text, F64>([("hoods", 1.0), ("roof", 0.3)]) }
  next = Zoned { zones: sorted_map<Text, F64>([("hood\u{a0}", 2.0 / 3.0), ("roof", 0.1 + 0.2)]) }

  expect printed(current, next) == `
    full flush
    refill: zones
      zones["hood\u00a0"]: (absent) -> 0.666667
      zones["hoods"]: 1 -> (absent)
      zones["roof"]: 0.3 -> 0.30000000000000004
    `
}

test "a sheet with no steps prints as empty text" {
  reversed = Mix {
    tints: Map.of_pairs([(7, nan), (2, 0.0), (9, 0.25), (10, 0.5)]),
    hardener: :without,
    valves: Set.of([2, 10]),
    zones: Map.of_pairs([("hood", brush(2, 2)), ("roof", brush(1, 1))]),
  }

  expect changeover.sheet(first_mix(), reversed).steps.is_empty()
  expect printed(first_mix(), reversed) == ""
}

data Paint { code: Text, tint: Int }
data Cup { paint: Paint? }

Paint is Shown {
  fn text(self) -> Text { @code }
}

Cup is Recipe { paint as :wetted }

test "a record's own way of printing can't leave out a tint" {
  expect printed(Cup { paint: none }, Cup { paint: Paint { code: "R1", tint: 3 } }) == `
    full flush
    refill: paint
      paint: none -> Paint { code: "R1", tint: 3 }
    `
}
