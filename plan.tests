fn wetted(name: Str, differs: Bool) -> Field { Field { name, is_wetted: true, differs } }
fn dry(name: Str, differs: Bool) -> Field { Field { name, is_wetted: false, differs } }

test "nothing is done when nothing differs" {
  expect steps_for([]).is_empty()
  expect steps_for([wetted("color", false), dry("fan_air", false)]).is_empty()
}

test "each changed parameter has a step, and there's no flush" {
  expect steps_for([dry("flow_rate", true), wetted("color", false), dry("fan_air", true)]) == [
    Step { action: :adjust, fields: ["flow_rate"] },
    Step { action: :adjust, fields: ["fan_air"] },
  ]
}

test "wetted changes share one flush and one refill, which come first" {
  expect steps_for([dry("fan_air", true), wetted("color", true), wetted("hose_set", true)]) == [
    Step { action: :flush, fields: [] },
    Step { action: :refill, fields: ["color", "hose_set"] },
    Step { action: :adjust, fields: ["fan_air"] },
  ]
}

expect "{Step { action: :flush, fields: [] }}" == "full flush"
expect "{Step { action: :refill, fields: ["color", "hose_set"] }}" == "refill: color, hose_set"
expect "{Step { action: :adjust, fields: ["fan_air"] }}" == "adjust: fan_air"
