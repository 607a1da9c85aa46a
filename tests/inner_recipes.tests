import changeover { Recipe, Value }
import ./helpers { nan }

data Bell { speed: F64 = 45.0, hose_set: Int = 1, shaping_air: Int = 200 }
data Coat { flow: Int = 300, bell: Bell = Bell {}, color: Text = "white", fan_air: Int = 280 }
data Arm { reach: Int = 2, bell: Bell = Bell {} }
data Cell { left: Arm = Arm {}, right: Arm = Arm {} }

Bell is Recipe { hose_set as :wetted }
Coat is Recipe { color as :wetted }
Arm is Recipe {}
Cell is Recipe {}

fn printed_steps<R: Recipe>(current: R, next: R) -> List<Text> {
  changeover.steps(current, next).map(step => "{step}")
}

test "a new bell speed is adjusted without a flush" {
  expect printed_steps(Coat {}, Coat { bell: Bell { speed: 50.0 } }) == ["adjust: bell.speed"]
}

test "inner fields stand where their holder is declared, and share one flush" {
  bell = Bell { speed: 50.0, hose_set: 2, shaping_air: 220 }

  expect printed_steps(Coat {}, Coat { flow: 320, bell, color: "red", fan_air: 240 }) == [
    "full flush",
    "refill: bell.hose_set, color",
    "adjust: flow",
    "adjust: bell.speed",
    "adjust: bell.shaping_air",
    "adjust: fan_air",
  ]
}

test "two recipes of one type are told apart by their paths" {
  next = Cell {
    left: Arm { bell: Bell { speed: 50.0 } },
    right: Arm { bell: Bell { hose_set: 2 } },
  }

  expect printed_steps(Cell {}, next)
    == ["full flush", "refill: right.bell.hose_set", "adjust: left.bell.speed"]
}

test "a NaN in an inner recipe is no change" {
  cell = Cell { left: Arm { bell: Bell { speed: nan } } }
  expect printed_steps(cell, cell).is_empty()
}

data WetCoat { flow: Int = 300, bell: Bell = Bell {}, color: Text = "white", fan_air: Int = 280 }

WetCoat is Recipe { bell as :wetted, color as :wetted }

test "a marked field is wetted as a whole, though it's a recipe" {
  expect printed_steps(WetCoat {}, WetCoat { bell: Bell { speed: 50.0 } })
    == ["full flush", "refill: bell"]
}

// Booth has each kind of field inside an inner recipe: a parameter, a wetted one, a recipe with and
// without a mark, a generic recipe, an empty one, and a record that isn't a recipe.
data Booth { station: Station<Arm>, color: Int, idle: Idle }
data Station<T> { air: Air, tool: T, spare: Bell }
data Air { heat: Int, humidity: Int }
data Idle {}

Booth is Recipe { color as :wetted }
Station<T: Value> is Recipe { spare as :wetted }
Idle is Recipe {}

// Booth's settings in the order that they're declared, each with the name that covers it and
// whether that's wetted.
const settings: List<(Text, Bool)> = [
  ("station.air", false),
  ("station.air", false),
  ("station.tool.reach", false),
  ("station.tool.bell.speed", false),
  ("station.tool.bell.hose_set", true),
  ("station.tool.bell.shaping_air", false),
  ("station.spare", true),
  ("station.spare", true),
  ("station.spare", true),
  ("color", true),
]

fn bell_of(speed: Int, hose_set: Int, shaping_air: Int) -> Bell {
  Bell { speed: if speed == 0 { nan } else { 45.0 }, hose_set, shaping_air }
}

fn booth_of(values: [Int; 10]) -> Booth {
  station = Station {
    air: Air { heat: values[0], humidity: values[1] },
    tool: Arm { reach: values[2], bell: bell_of(values[3], values[4], values[5]) },
    spare: bell_of(values[6], values[7], values[8]),
  }

  Booth { station, color: values[9], idle: Idle {} }
}

test "every combination of inner changes gets the steps that its marks ask for" {
  for changes in 0..1 << settings.size {
    var values = [0; 10], wetted = List<Text>(), adjustments = List<Text>()
    for at, (name, is_wetted) in settings {
      values[at] = (changes >> at) & 1
      if values[at] == 0 { continue }
      if is_wetted { wetted.push_unique(name) } else { adjustments.push_unique("adjust: {name}") }
    }

    var expected = List<Text>()
    if not wetted.is_empty() { expected = ["full flush", "refill: {wetted.join(", ")}"] }
    expected += adjustments

    expect printed_steps(booth_of([0; 10]), booth_of(values)) == expected
    expect printed_steps(booth_of(values), booth_of([0; 10])) == expected
    expect printed_steps(booth_of(values), booth_of(values)).is_empty()
  }
}
