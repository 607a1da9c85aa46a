#!/bin/sh
# A type of the program's own is never taken on trust, as another package's closed value is.
set -e
. test/helpers.sh

# Writes the module $1.stet, with the declarations on standard input.
write_module() {
  mkdir -p "$(dirname "$1")"
  { printf 'pub module\nimport shop/changeover { Recipe, Value }\n'; cat; } > "$1.stet"
}

echo 'folder plant restricted' >> package.stet

head='pub data Bell { speed: Int = 1, hose_set: Int = 1 }
pub Bell is Recipe { may read; hose_set as :wetted }
pub type Head { bell: Bell }
Head is Equal
pub fn head(hose_set: Int) -> Head { Head { bell: Bell { hose_set } } }'

mix='type Paint { base: Int, tint: Int }
Paint is Equal { fn equals(self, other: Self) -> Bool { @base == other.base } }
pub type Mix { paint: Paint }
Mix is Equal
pub fn mix(tint: Int) -> Mix { Mix { paint: Paint { base: 1, tint } } }'

write_module plant/plant <<END
$head
pub data Coat { head: Head }
pub Coat is Recipe { may read }
END
echo 'import plant' | expect_refusal "Head doesn't lend its contents" 'plant.Coat { head: plant.head(1) }'

write_module plant/plant <<END
$mix
pub data Coat { mix: Mix }
pub Coat is Recipe { may read; mix as :wetted }
END
echo 'import plant' | expect_refusal "Mix doesn't lend its contents" 'plant.Coat { mix: plant.mix(1) }'
