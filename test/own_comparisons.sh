#!/bin/sh
# No type can replace the package's comparison or its checks with its own.
set -e
. test/helpers.sh

# No type can bring its own comparison, which could miss a change or make one up, or its own text
# for a sheet, either alone or together.
own_test='fn is_same(self, _other: Self) -> Bool { true }'
own_text='fn sheet_text(self, _beside: read Self?) -> Text { "paint" }'

for paint in 'data Paint { tint: Int }' 'type Paint = red | blue' 'type Paint = distinct Int'; do
  coat="$paint
data Coat { paint: Paint }
Coat is changeover.Recipe { may read; paint as :wetted }
fn coat() -> Coat { panic(\"never built\") }
Paint is changeover.Value"

  echo "$coat { $own_test }" | expect_refusal 'has nothing for `sheet_text`' 'coat()'
  echo "$coat { $own_text }" | expect_refusal 'has nothing for `is_same`' 'coat()'
  echo "$coat { $own_test; $own_text }" | expect_refusal 'This member is `internal`' 'coat()'
done

# Nor can it do that by way of `==`.
for holder in 'Paint' 'List<(Int, Paint?)>'; do
  expect_refusal 'Paint has its own `equals`' 'coat()' <<END
$blind_paint
data Coat { paint: $holder }
Coat is changeover.Recipe { may read; paint as :wetted }
fn coat() -> Coat { panic("never built") }
END
done

# Once it lends its fields, its own `equals` isn't asked.
plain_paint='pub type Paint { base: Int = 0, tint: Int = 0 }'

for paint in "$blind_paint" "$plain_paint
Paint is Equal" "$plain_paint
Paint is Ordered"; do
  expect_steps 'flush,refill paint' 'Coat { paint: Paint {} }' 'Coat { paint: Paint { tint: 1 } }' <<END
$paint
Paint is changeover.Value { may read }
data Coat { paint: Paint }
Coat is changeover.Recipe { may read; paint as :wetted }
END
done

# A recipe can't bring its own comparison or its own checks, either alone or together.
own_comparison='fn compare_fields(self, _other: Self) -> List<Int> { [] }'

expect_refusal 'has nothing for `checked`' 'Coat { color: 1 }' <<END
data Coat { color: Int }
Coat is changeover.Recipe { $own_comparison }
END

expect_refusal 'has nothing for `compare_fields`' 'Coat { color: 1 }' <<'END'
data Coat { color: Int }
Coat is changeover.Recipe { may read; checked = () }
END

expect_refusal 'This member is `internal`' 'Coat { color: 1 }' <<END
data Coat { color: Int }
Coat is changeover.Recipe {
  checked = ()
  $own_comparison
  fn changes_by_field(self, _other: Self) -> List<Int> { [] }
  fn field_texts(self, _beside: read Self?) -> List<Text> { [] }
}
END

# A recipe can't pass itself off as a plain record, whose marks would be ignored.
expect_refusal 'MaybeRecipe' 'Bell { hose_set: 1 }' <<'END'
data Bell { hose_set: Int }
Bell is changeover.Recipe { may read; hose_set as :wetted }
Bell is changeover.MaybeRecipe { is_recipe = false }
END
