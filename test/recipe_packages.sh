#!/bin/sh
# A package of recipes is checked where it's written, and its marks count where it's imported.
set -e
. test/helpers.sh

# Each of these checks a package that has the recipes on standard input, and never calls `steps`.
expect_library_passes() {
  write_vendor recipes shop/changeover
  check_vendor || { cat build.log; exit 1; }
}

expect_library_refusal() {
  write_vendor recipes shop/changeover
  expect_failure "$1" check_vendor
}

# Its importers would take its closed records on trust, so it's refused where it's written.
expect_library_refusal "Mix doesn't lend its contents" <<'END'
pub type Mix { ratio: F64 }
Mix is Equal
pub data Coat { mix: Mix }
pub Coat is changeover.Recipe { may read; mix as :wetted }
END

# So is each other kind of recipe that a program couldn't use, and a sound one passes.
recipes='pub data Bell { hose_set: Int = 0 }
pub Bell is changeover.Recipe { may read; hose_set as :wetted }
pub data Coat { bells: Set<Bell>, flow: Int = 0 }'

expect_library_passes <<END
$recipes
pub Coat is changeover.Recipe { may read; bells as :wetted }
END

expect_library_refusal 'Coat.bells holds another recipe' <<END
$recipes
pub Coat is changeover.Recipe { may read }
END

expect_library_refusal 'Coat skips flow' <<END
$recipes
pub Coat is changeover.Recipe { may read; bells as :wetted; skip flow }
END

expect_library_refusal 'Bell skips hose_set' <<END
$recipes
pub Coat is changeover.Recipe { may read; bells as :wetted }
pub Bell is changeover.Value { may read; skip hose_set }
END

expect_library_refusal 'Paint has its own `equals`' <<END
$blind_paint
pub data Coat { paint: Paint }
pub Coat is changeover.Recipe { may read; paint as :wetted }
END

expect_library_refusal 'A stored function' <<'END'
pub data Coat { curve: fn(Int) -> Int }
pub Coat is changeover.Recipe { may read }
END

# Another package's recipe has its own marks too, if its line is `pub`.
expect_library_passes <<'END'
pub type Bell<T> { speed: T, hose_set: Int }
pub Bell<T: changeover.Value> is changeover.Recipe { may read; hose_set as :wetted }
pub fn Bell.new(take speed: T, hose_set: Int) -> Bell<T> { Bell { speed, hose_set } }

pub type Gun { hose_set: Int }
Gun is changeover.Recipe { may read; hose_set as :wetted }
END
stet add "$vendor" plant/recipes > /dev/null

expect_steps 'flush,refill bell.hose_set,adjust bell.speed' 'coat(1)' 'coat(2)' <<'END'
import plant/recipes { Bell }
data Coat { bell: Bell<Int> }
Coat is changeover.Recipe { may read }
fn coat(number: Int) -> Coat { Coat { bell: Bell(number, number) } }
END

expect_refusal 'Mark the line `pub`' 'coat()' <<'END'
import plant/recipes { Gun }
data Coat { gun: Gun }
Coat is changeover.Recipe { may read }
fn coat() -> Coat { panic("never built") }
END
