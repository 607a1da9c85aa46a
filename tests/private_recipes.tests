// A recipe with private fields and no `is Value` line is compared and shown by way of its
// `is Recipe` line, which is a path of its own through the package.

import changeover { Recipe }
import ./helpers { printed }

type Bell { speed: F64, hose_set: Int }
data Rack { spares: Deque<Bell?> }
data Stand { spare: (Int, Bell) }

Bell is Recipe { hose_set as :wetted }
Rack is Recipe { spares as :wetted }
Stand is Recipe { spare as :wetted }

fn bell(speed: F64, hose_set: Int) -> Bell { Bell { speed, hose_set } }

test "in a deque, one is opened where both sides have it, and is otherwise shown whole" {
  current = Rack { spares: Deque<Bell?>.of([bell(0.3, 1), none]) }
  next = Rack { spares: Deque<Bell?>.of([bell(0.1 + 0.2, 1), bell(1.0 / 3.0, 2), none]) }

  expect printed(current, next) == `
    full flush
    refill: spares
      spares[0].speed: 0.3 -> 0.30000000000000004
      spares[1]: none -> Bell { speed: 0.333333, hose_set: 2 }
      spares[2]: (absent) -> none
    `
}

test "in a tuple, rounding can't hide a change of speed" {
  (current, next) = (Stand { spare: (1, bell(0.3, 1)) }, Stand { spare: (1, bell(0.1 + 0.2, 1)) })

  expect printed(current, next) == `
    full flush
    refill: spare
      spare: (1, Bell { speed: 0.3, hose_set: 1 }) -> (1, Bell { speed: 0.30000000000000004, hose_set: 1 })
    `
}
