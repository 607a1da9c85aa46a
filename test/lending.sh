#!/bin/sh
# A record of the program's own has to lend its fields. folders.sh tries those outside src/.
set -e
. test/helpers.sh

# A recipe's private fields are compared if its line lends them.
expect_steps 'flush,refill color,adjust flow' 'Coat { flow: 1, color: 1 }' 'Coat { flow: 2, color: 2 }' <<'END'
pub type Coat { flow: Int, color: Int }
Coat is changeover.Recipe { may read; color as :wetted }
END

# So are those of a record in a field, and then a NaN among them is no change.
expect_steps '' 'Coat { mix: Mix { ratio: 0.0 / 0.0 } }' 'Coat { mix: Mix { ratio: 0.0 / 0.0 } }' <<'END'
pub type Mix { ratio: F64 }
Mix is changeover.Value { may read }
data Coat { mix: Mix }
Coat is changeover.Recipe { may read; mix as :wetted }
END

# A record that isn't `data` can't hide a change of tint or an inner recipe's marks.
expect_refusal "Mix doesn't lend its contents" 'Coat { mix: Mix {} }' <<END
$blind_paint
type Mix { paint: Paint = Paint {} }
data Coat { mix: Mix }
Coat is changeover.Recipe { may read; mix as :wetted }
END

expect_refusal "Head doesn't lend its contents" 'Coat { head: Head {} }' <<'END'
data Bell { hose_set: Int }
Bell is changeover.Recipe { may read; hose_set as :wetted }
type Head { bell: Bell = Bell { hose_set: 1 } }
data Coat { head: Head }
Coat is changeover.Recipe { may read }
END

# It's refused however it's held.
expect_refusal_wherever_held "Mix doesn't lend its contents" Mix <<'END'
type Mix { ratio: Int }
Mix is Ordered
END

# However a record of the program's own is closed to the package, it's refused. With the line that
# the refusal asks for, its fields are compared as any others are.
for mix in 'type Mix { ratio: F64 }' 'pub type Mix { ratio: F64 }' \
  'pub type Mix { pub ratio: F64, lot: Int = 0 }' 'type Mix { ratio: F64 }
Mix is Equal' 'type Mix { ratio: F64 }
Mix is Ordered' 'import json { Json }
data Mix { ratio: F64 = 0.0 }
Mix is Json { skip ratio }'; do
  closed="$mix
data Coat { mix: Mix }
Coat is changeover.Recipe { may read; mix as :wetted }
fn coat(ratio: F64) -> Coat { Coat { mix: Mix { ratio } } }"
  lent="$closed
Mix is changeover.Value { may read }"

  echo "$closed" | expect_refusal "Mix doesn't lend its contents" 'coat(1.0)'
  echo "$lent" | expect_steps '' 'coat(0.0 / 0.0)' 'coat(0.0 / 0.0)'
  echo "$lent" | expect_steps 'flush,refill mix' 'coat(1.0)' 'coat(2.0)'
done

# A line lends nothing unless it says `may read`.
expect_refusal "Mix doesn't lend its contents" 'Coat { mix: Mix { ratio: 1.0 } }' <<'END'
type Mix<T> { ratio: T }
Mix<T: Equal> is changeover.Value
data Coat { mix: Mix<F64> }
Coat is changeover.Recipe { may read; mix as :wetted }
END


# Another module's `data` record is refused until that module lends its private variant.
filters='type Grade = fine | coarse
pub data Filter { grade: Grade }
pub fn filter(is_fine: Bool) -> Filter { Filter { grade: if is_fine { :fine } else { :coarse } } }'

coat='import ./filters
data Coat { filter: filters.Filter }
Coat is changeover.Recipe { may read; filter as :wetted }
fn coat(is_fine: Bool) -> Coat { Coat { filter: filters.filter(is_fine) } }'

echo "$filters" | write_module src/filters
echo "$coat" | expect_refusal 'write `pub Grade is' 'coat(true)'

printf '%s\n' "$filters" 'pub Grade is Value' | write_module src/filters shop/changeover
echo "$coat" | expect_steps 'flush,refill filter' 'coat(true)' 'coat(false)'
