import changeover { Recipe }

data Bell { speed: F64 = 45.0, hose_set: Int = 1, shaping_air: Int = 200 }
data Coat { flow: Int = 300, bell: Bell = Bell {}, color: Text = "white", fan_air: Int = 280 }

Bell is Recipe { hose_set as :wetted }
Coat is Recipe { color as :wetted }

fn printed_steps<R: Recipe>(current: R, next: R) -> List<Text> {
  changeover.steps(current, next).map(step => "{step}")
}

test "a new bell speed is adjusted without a flush" {
  expect printed_steps(Coat {}, Coat { bell: Bell { speed: 50.0 } }) == ["adjust: bell.speed"]
}
