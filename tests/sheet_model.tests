// Checks sheets of generated recipes against a plain model, which is written from the rules and
// shares nothing with the package.

import changeover { Change, Recipe, Value }
import ./helpers { Unmarked }

// These have so few values that two recipes often agree in part.
type Small = Int where 0 <= it <= 1
type Zone = Int where 8 <= it <= 11

data Brush { flow: Small, air: Small? }
data Bell { speed: Small, hose_set: Small }

data Coat {
  brushes: List<Brush>,
  bell: Bell,
  zones: Map<Zone, List<Small>>,
  spare: Bell?,
  valves: Set<Zone>,
}

Bell is Recipe { hose_set as :wetted }
Coat is Recipe { zones as :wetted, spare as :wetted }

// A place in a recipe, with its value, and the place that holds it.
data Spot { place: Text, holder: Text, text: Text, is_opened: Bool = false }

fn air_text(brush: Brush) -> Text { brush.air.map(air => "{air}") else "none" }

fn brush_spots(place: Str, brush: Brush) -> List<Spot> {
  text = "Brush \{ flow: {brush.flow}, air: {air_text(brush)} }"
  [
    Spot { place, holder: "brushes", text, is_opened: true },
    Spot { place: "{place}.flow", holder: place, text: "{brush.flow}" },
    Spot { place: "{place}.air", holder: place, text: air_text(brush) },
  ]
}

// Lists every place in a recipe. A field's holder is "".
fn spots(coat: Coat) -> Map<Text, Spot> {
  valves = coat.valves.keys().sorted().map(valve => "{valve}").join(", ")
  var all: List<Spot> = [
    Spot { place: "brushes", holder: "", text: "", is_opened: true },
    Spot { place: "bell.speed", holder: "", text: "{coat.bell.speed}" },
    Spot { place: "bell.hose_set", holder: "", text: "{coat.bell.hose_set}" },
    Spot { place: "zones", holder: "", text: "", is_opened: true },
    Spot { place: "valves", holder: "", text: "\{{valves}}" },
  ]

  for at, brush in coat.brushes { all += brush_spots("brushes[{at}]", brush) }
  for zone, doses in coat.zones {
    place = "zones[{zone}]"
    all.push(Spot { place, holder: "zones", text: "{doses}", is_opened: true })
    for at, dose in doses {
      all.push(Spot { place: "{place}[{at}]", holder: place, text: "{dose}" })
    }
  }

  if coat.spare is some(bell) {
    all.push(Spot { place: "spare", holder: "", text: "{bell}", is_opened: true })
    all.push(Spot { place: "spare.speed", holder: "spare", text: "{bell.speed}" })
    all.push(Spot { place: "spare.hose_set", holder: "spare", text: "{bell.hose_set}" })
  } else {
    all.push(Spot { place: "spare", holder: "", text: "none" })
  }

  Map.of(all, spot => (spot.place, spot))
}

// Every place that the field `name` could have, in the order of a sheet.
fn places_in(name: Str, most_items: Int) -> List<Text> {
  var places: List<Text> = [name, "{name}.speed", "{name}.hose_set"]
  for at in 0..max(most_items, 12) {
    places += ["{name}[{at}]", "{name}[{at}].flow", "{name}[{at}].air"]
    for inner in 0..most_items { places.push("{name}[{at}][{inner}]") }
  }

  places
}

fn expected_changes(current: Coat, next: Coat, name: Str) -> List<Change> {
  (before, after) = (spots(current), spots(next))
  is_opened = Set.of(before.keys().filter(place => {
    before[place].is_opened and after.get(place) is some(spot) and spot.is_opened
  }))

  var most_items = max(current.brushes.size, next.brushes.size), changes = List<Change>()
  for doses in current.zones.values() + next.zones.values() {
    most_items = max(most_items, doses.size)
  }

  for place in places_in(name, most_items) {
    spot = before.get(place) else after.get(place) else continue
    if is_opened.has(place) or not (spot.holder == "" or is_opened.has(spot.holder)) { continue }

    old_value = before.get(place)?.text else "(absent)"
    new_value = after.get(place)?.text else "(absent)"
    if old_value != new_value { changes.push(Change { place, old_value, new_value }) }
  }

  changes
}

test "a sheet lists just what the model finds, each under its own step" (
  current: Coat,
  next: Coat,
) {
  sheet = changeover.sheet(current, next)
  expect sheet.steps.map(entry => entry.step) == changeover.steps(current, next)

  for entry in sheet.steps {
    expect entry.changes.is_empty() == (entry.step.action == :flush)
    expect entry.changes
      == entry.step.fields.flat_map(name => expected_changes(current, next, name))
  }

  for name in ["brushes", "bell.speed", "bell.hose_set", "zones", "spare", "valves"] {
    is_named = sheet.steps.any(entry => entry.step.fields.has(name))
    expect is_named or expected_changes(current, next, name).is_empty()
  }
}

// A variant is one value, so all of this is shown whole.
type Knot =
  | bare
  | number(F64)
  | words(Text, Char)
  | maybe(Knot???)
  | items(List<Knot?>)
  | members(Set<(Small??, Text)>)
  | entries(Map<Bool??, Knot>)

// Two values that differ are each one side of a change, so this compares every pair's texts.
fn expect_none_read_alike<T: Value + Copy>(values: [T]) {
  for a in values {
    for b in values {
      for entry in changeover.sheet(Unmarked { value: a }, Unmarked { value: b }).steps {
        expect not entry.changes.is_empty()
        expect entry.changes.all(change => change.old_value != change.new_value)
        expect "{entry}".lines().size == 1 + entry.changes.size
      }
    }
  }
}

test "old and new values never read alike" (knots: [Knot; 4]) { expect_none_read_alike(knots) }

test "nor do values that only differ in how they're put together" {
  expect_none_read_alike<Knot>([
    :maybe(none),
    :maybe(some(none)),
    :maybe(some(some(none))),
    :maybe(some(some(some(:maybe(none))))),
    :items([]),
    :items([none]),
    :items([:items([])]),
    :members(Set.of([(none, "")])),
    :members(Set.of([(some(none), "")])),
    :members(Set.of([(none, "a"), (none, "b")])),
    :members(Set.of([(none, `a"), (none, "b`)])),
    :entries(Map.of_pairs([(none, :bare)])),
    :entries(Map.of_pairs([(some(none), :bare)])),
    :words("\n", 'a'),
    :words(`\n`, 'a'),
    :words("\u{2028}", 'a'),
    :words(`\u2028`, 'a'),
    :number(1.0),
    :number(1.0 + F64.epsilon()),
  ])
}
