#!/bin/sh
# In whichever folder the program declares a record, it's never taken for another package's.
set -e
. test/helpers.sh

# Head hides a wetted field, and Mix hides a tint.
head='pub data Bell { speed: Int = 1, hose_set: Int = 1 }
pub Bell is Recipe { may read; hose_set as :wetted }
pub type Head { bell: Bell }
Head is Equal
pub fn head(hose_set: Int) -> Head { Head { bell: Bell { hose_set } } }'

mix='type Paint { base: Int, tint: Int }
Paint is Equal { fn equals(self, other: Self) -> Bool { @base == other.base } }
pub type Mix { paint: Paint }
Mix is Equal
pub fn mix(tint: Int) -> Mix { Mix { paint: Paint { base: 1, tint } } }'

# They're refused where the recipe is in the same restricted folder.
echo 'folder plant restricted' >> package.stet

write_module plant/plant shop/changeover <<END
$head
pub data Coat { head: Head }
pub Coat is Recipe { may read }
END
echo 'import plant' | expect_refusal "Head doesn't lend its contents" \
  'plant.Coat { head: plant.head(1) }'

write_module plant/plant shop/changeover <<END
$mix
pub data Coat { mix: Mix }
pub Coat is Recipe { may read; mix as :wetted }
END
echo 'import plant' | expect_refusal "Mix doesn't lend its contents" \
  'plant.Coat { mix: plant.mix(1) }'

# Writes $head and $mix to the module $1, and lends the records that are named after it.
write_lent() (
  module=$1
  shift
  {
    printf '%s\n' "$head" "$mix"
    for name; do echo "pub $name is Value { may read }"; done
  } | write_module "$module" shop/changeover
)

# Wherever the program declares a record, it's refused until it lends its fields, and then a change
# inside it is found. Each row has the entry in package.stet, the module, and how it's imported.
while IFS='|' read -r entry module import; do
  start_program
  echo "$entry" >> package.stet

  coat="import $import as parts
data Coat { head: parts.Head, mixes: List<parts.Mix> }
Coat is changeover.Recipe { may read; head as :wetted, mixes as :wetted }
fn coat(n: Int) -> Coat { Coat { head: parts.head(n), mixes: [parts.mix(n)] } }"

  echo "Trying $module.stet, with the entry '$entry'."
  write_lent "$module" Mix Paint
  echo "$coat" | expect_refusal "Head doesn't lend its contents" 'coat(1)'
  write_lent "$module" Head
  echo "$coat" | expect_refusal "Mix doesn't lend its contents" 'coat(1)'
  write_lent "$module" Head Mix Paint
  echo "$coat" | expect_steps 'flush,refill head mixes' 'coat(1)' 'coat(2)'
done <<'END'
|plant/plant|/plant/plant
|plant/east/heads|/plant/east/heads
folder plant trusted|plant/plant|plant
folder plant restricted|plant/plant|plant
folder plant restricted|plant/heads|plant/heads
folder lines/east restricted|lines/east/east|east
folder time restricted|time/heads|time/heads
folder html restricted|html/heads|html/heads
folder htm restricted|htm/htm|htm
END
