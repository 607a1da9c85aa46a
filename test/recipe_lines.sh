#!/bin/sh
# A recipe needs a line, and no line may skip a field.
set -e
. test/helpers.sh

expect_refusal "Coat doesn't say which of its fields are wetted" 'Coat { color: 1 }' <<'END'
data Coat { color: Int }
END

expect_refusal "Coat doesn't say which of its fields are wetted" 'Coat { color: 1 }' sheet <<'END'
data Coat { color: Int }
END

expect_refusal "A tuple can't be a recipe" '(1, 2)' < /dev/null

expect_refusal 'Coat skips color' 'Coat { flow: 1 }' <<'END'
data Coat { flow: Int, color: Int = 0 }
Coat is changeover.Recipe { may read; skip color }
END

# A record inside a field can't leave out a part either, however deep it is, marked or not.
for mark in '' :wetted; do
  expect_refusal_wherever_held 'Paint skips tint' Paint $mark <<'END'
data Paint { base: Int, tint: Int = 0 }
Paint is Ordered
Paint is changeover.Value { may read; skip tint }
END
done

# Nor can a generic one.
expect_refusal 'Paint skips tint' 'Coat { paint: Paint { base: 1 } }' <<'END'
data Paint<T> { base: T, tint: Int = 0 }
Paint<T: changeover.Value> is changeover.Value { may read; skip tint }
data Coat { paint: Paint<Int> }
Coat is changeover.Recipe { may read; paint as :wetted }
END

# A key can't hide a recipe by skipping the field that holds it.
expect_refusal 'Head skips bell' 'Coat { heads: Set.of([Head {}]) }' <<'END'
data Bell { hose_set: Int }
Bell is changeover.Recipe { may read; hose_set as :wetted }
data Head { bell: Bell = Bell { hose_set: 1 } }
Head is changeover.Value { may read; skip bell }
data Coat { heads: Set<Head> }
Coat is changeover.Recipe { may read }
END

# What a record skips for another library is still compared.
expect_steps 'flush,refill paint' 'Coat { paint: Paint {} }' 'Coat { paint: Paint { tint: 1 } }' <<'END'
import json { Json }
data Paint { base: Int = 0, tint: Int = 0 }
Paint is Json { skip tint }
Paint is changeover.Value { may read }
data Coat { paint: Paint }
Coat is changeover.Recipe { may read; paint as :wetted }
END

# With a line for Value, such a record is compared by its parts, so a NaN in it is no change.
expect_steps '' 'Coat { paint: Paint {} }' 'Coat { paint: Paint {} }' <<'END'
import json { Json }
data Paint { base: F64 = 0.0 / 0.0, tint: Int = 0 }
Paint is Json { skip tint }
Paint is changeover.Value { may read }
data Coat { paint: Paint }
Coat is changeover.Recipe { may read; paint as :wetted }
END

# Of two faults, a skipped field is the one that's reported, though the other's field comes first.
expect_refusal 'Coat skips color, so a change to it would be in no step.' 'Coat {}' <<'END'
data Bell { hose_set: Int }
Bell is changeover.Recipe { may read; hose_set as :wetted }
data Coat { bells: List<Bell> = [], color: Int = 0 }
Coat is changeover.Recipe { may read; skip color }
END

# A fault in a field's type doesn't hide a missing line, or an earlier field's ignored marks.
expect_refusal "Coat doesn't say which of its fields are wetted" 'Coat {}' <<'END'
data Paint { base: Int, tint: Int = 0 }
Paint is changeover.Value { may read; skip tint }
data Coat { paint: Paint? = none }
END

expect_refusal 'Coat.bells holds another recipe' 'Coat {}' <<'END'
data Bell { hose_set: Int }
Bell is changeover.Recipe { may read; hose_set as :wetted }
type Mix { ratio: F64 }
data Coat { bells: List<Bell> = [], mix: Mix? = none }
Coat is changeover.Recipe { may read }
END
