#!/bin/sh
# There's no limit on a recipe's size or depth.
set -e
. test/helpers.sh

# There's no limit on fields, and the last of a thousand is still compared and still marked.
expect_steps 'flush,refill last' 'Coat {}' 'Coat { last: 1 }' <<END
data Coat {
$(seq -f '  field_%g: Int = 0,' 999)
  last: Int = 0,
}
Coat is changeover.Recipe { may read; last as :wetted }
END

# Nor is there one on the fields of a record inside a recipe.
expect_steps 'flush,refill mix' 'Coat { mix: Mix {} }' 'Coat { mix: Mix { last: 1 } }' <<END
data Mix {
$(seq -f '  field_%g: Int = 0,' 999)
  last: Int = 0,
}
data Coat { mix: Mix }
Coat is changeover.Recipe { may read; mix as :wetted }
END

# Nor on how deep a mark is.
expect_steps "flush,refill $(seq 100 | sed 's/.*/inner./' | tr -d '\n')hose_set" \
  'level_100(1)' 'level_100(2)' <<END
data Level0 { hose_set: Int }
Level0 is changeover.Recipe { may read; hose_set as :wetted }
fn level_0(hose_set: Int) -> Level0 { Level0 { hose_set } }
$(for n in $(seq 100); do
  echo "data Level$n { speed: Int = 0, inner: Level$((n - 1)) }"
  echo "Level$n is changeover.Recipe { may read }"
  echo "fn level_$n(hose_set: Int) -> Level$n { Level$n { inner: level_$((n - 1))(hose_set) } }"
done)
END

# A program that asks for a sheet is left nothing to prove, even if its recipe holds itself.
expect_sheet 'full flush
refill: next
  next.flow: 1 -> 2' 'Stage { next: Stage { flow: 1 } }' 'Stage { next: Stage { flow: 2 } }' <<'END'
type Stage { flow: Int = 0, next: Stage? = none }
Stage is changeover.Recipe { may read; next as :wetted }
END
stet release > build.log 2>&1 || { cat build.log; exit 1; }
