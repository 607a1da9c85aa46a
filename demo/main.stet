// Prints a sheet for each changeover in one robot's shift, and times it.
import changeover { Action, Recipe }

type HoseSet = narrow | wide

data Basecoat { color: Text, flow_rate: F64, bell_speed: Int, fan_air: Int, hose_set: HoseSet }

Basecoat is Recipe {
  may read
  color as :wetted, hose_set as :wetted
}

// How long a step takes is up to the plant.
table seconds_for(action: Action) -> Int {
  :flush  => 45
  :refill => 20
  :adjust => 2
}

fn print_changeover(title: Str, current: Basecoat, next: Basecoat) {
  sheet = changeover.sheet(current, next)
  Console.print("{title} ({sheet.steps.sum(entry => seconds_for(entry.step.action))} s)")
  if not sheet.steps.is_empty() { Console.print("{sheet}\n") }
}

fn main() {
  white_hood = Basecoat {
    color: "arctic white",
    flow_rate: 320.0,
    bell_speed: 45_000,
    fan_air: 280,
    hose_set: :narrow,
  }

  white_door = Basecoat { ..white_hood, flow_rate: 260.0, fan_air: 240 }
  red_door = Basecoat { ..white_door, color: "signal red", bell_speed: 50_000, hose_set: :wide }

  print_changeover("White hood to white door", white_hood, white_door)
  print_changeover("White door to red door", white_door, red_door)
  print_changeover("Red door to red door", red_door, red_door)
}
