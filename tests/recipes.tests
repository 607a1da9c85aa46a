import changeover { Recipe, Step }

type Color = white | red | blue
type HoseSet = a | b

data Basecoat { flow_rate: u16, color: Color, bell_speed: u16, hose_set: HoseSet, fan_air: u16 }

Basecoat is Recipe { color as :wetted, hose_set as :wetted }

const white = Basecoat { flow_rate: 300, color: :white, bell_speed: 45, hose_set: :a, fan_air: 280 }

fn flush() -> Step { Step { action: :flush, fields: [] } }
fn refill(take fields: List<Text>) -> Step { Step { action: :refill, fields } }
fn adjust(field: Str) -> Step { Step { action: :adjust, fields: [field] } }

test "a new color takes a flush and a refill" {
  expect changeover.steps(white, Basecoat { ..white, color: :red }) == [flush(), refill(["color"])]
}

test "a new hose set is refilled too, though the color is the same" {
  next = Basecoat { ..white, hose_set: :b }
  expect changeover.steps(white, next) == [flush(), refill(["hose_set"])]
}

test "parameters are adjusted without a flush" {
  next = Basecoat { ..white, fan_air: 300, flow_rate: 320 }
  expect changeover.steps(white, next) == [adjust("flow_rate"), adjust("fan_air")]
}

test "a recipe needs no steps to become itself" (recipe: Basecoat) {
  expect changeover.steps(recipe, recipe).is_empty()
}

test "every combination of changes gets the steps that the spec asks for" {
  next = Basecoat {
    flow_rate: each(300, 320),
    color: each(Color.all),
    bell_speed: each(45, 50),
    hose_set: each(HoseSet.all),
    fan_air: each(280, 0),
  }

  var wetted = List<Text>(), expected = List<Step>()
  if next.color != :white { wetted.push("color") }
  if next.hose_set != :a { wetted.push("hose_set") }
  if not wetted.is_empty() { expected = [flush(), refill(wetted)] }
  if next.flow_rate != 300 { expected.push(adjust("flow_rate")) }
  if next.bell_speed != 45 { expected.push(adjust("bell_speed")) }
  if next.fan_air != 280 { expected.push(adjust("fan_air")) }

  expect changeover.steps(white, next) == expected
  expect changeover.steps(next, white) == expected
}

// This has a field called color too, but its engineer hasn't marked it.
type Clearcoat { lacquer: Text, color: Color }

Clearcoat is Recipe { lacquer as :wetted }

test "each type of recipe has its own marks" {
  gloss = Clearcoat { lacquer: "gloss", color: :white }
  expect changeover.steps(gloss, Clearcoat { ..gloss, color: :red }) == [adjust("color")]
  expect changeover.steps(gloss, Clearcoat { ..gloss, lacquer: "matte" })
    == [flush(), refill(["lacquer"])]
}
