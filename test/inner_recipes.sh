#!/bin/sh
# A recipe inside another keeps its own marks, or else the build is refused.
set -e
. test/helpers.sh

# A recipe's marks only count if it's directly a field of another, so any other holder needs a mark.
holders=$(holders_of Bell; printf '%s\n' Head Tool Spare FastBell)

expect_refusal_of_each 'Coat.held holds another recipe' "$holders" <<'END'
data Bell { speed: Int, hose_set: Int }
Bell is Ordered
Bell is changeover.Recipe { may read; hose_set as :wetted }
data Head { bell: Bell }
type Tool = gun | bell(Bell)
type Spare = distinct Bell
type FastBell = Bell where it.speed > 50
END

grep -qF 'give it a field of its own, write an `is Recipe` line' build.log
grep -qF 'or mark held as wetted' build.log

# Once the field is marked, all of the inner recipe is wetted.
expect_steps 'flush,refill bell' 'Coat { bell: Bell { speed: 1 } }' 'Coat { bell: Bell { speed: 2 } }' <<'END'
data Bell { speed: Int }
Bell is changeover.Recipe { may read }
data Coat { bell: Bell }
Coat is changeover.Recipe { may read; bell as :wetted }
END

# An inner recipe's line is all that it needs to lend its fields, and its own `equals` isn't asked.
inner='type Bell { speed: F64 = 0.0 / 0.0, hose_set: Int = 1 }
Bell is Equal { fn equals(self, _other: Self) -> Bool { true } }
Bell is changeover.Recipe { may read; hose_set as :wetted }
data Coat { bell: Bell = Bell {}, spares: List<Bell> = [Bell {}] }
Coat is changeover.Recipe { may read; spares as :wetted }'

echo "$inner" | expect_steps '' 'Coat {}' 'Coat {}'
echo "$inner" | expect_steps 'flush,refill bell.hose_set spares' 'Coat {}' \
  'Coat { bell: Bell { hose_set: 2 }, spares: [Bell { speed: 1.0 }] }'

# Expects the refusal $1 of the recipe Arm<Int>, whether it's a field or is inside a marked one. Arm
# is generic, so it isn't checked at its own line. The declarations are on standard input.
expect_inner_refusal() {
  declarations=$(cat)
  for field in 'plain: Arm<Int>, marked: Int' 'marked: Arm<Int>' 'marked: List<Arm<Int>>'; do
    (expect_refusal "$1" 'coat()') <<END || { echo "That was for $field."; exit 1; }
$declarations
data Coat { $field }
Coat is changeover.Recipe { may read; marked as :wetted }
fn coat() -> Coat { panic("never built") }
END
  done
}

arm_line='Arm<T: changeover.Value> is changeover.Recipe'

expect_inner_refusal 'Arm skips hose_set' <<END
data Arm<T> { reach: T, hose_set: Int = 0 }
$arm_line { may read; skip hose_set }
END

expect_inner_refusal 'Arm skips hose_set' <<END
data Arm<T> { reach: T, hose_set: Int = 0 }
$arm_line { may read }
Arm<T: changeover.Value> is changeover.Value { may read; skip hose_set }
END

expect_inner_refusal 'Arm.bells holds another recipe' <<END
data Bell { hose_set: Int }
Bell is changeover.Recipe { may read; hose_set as :wetted }
data Arm<T> { reach: T, bells: List<Bell> }
$arm_line { may read }
END

expect_inner_refusal "Mix doesn't lend its contents" <<END
type Mix { ratio: F64 }
data Arm<T> { reach: T, mix: Mix }
$arm_line { may read }
END

expect_inner_refusal 'Paint has its own `equals`' <<END
$blind_paint
data Arm<T> { reach: T, paint: Paint }
$arm_line { may read }
END

expect_inner_refusal 'A stored function' <<END
data Arm<T> { reach: T, curve: fn(Int) -> Int }
$arm_line { may read }
END
