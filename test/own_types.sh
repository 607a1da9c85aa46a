#!/bin/sh
# A type of the program's own is never taken on trust, as another package's closed value is.
set -e
. test/helpers.sh

echo 'folder plant restricted' >> package.stet

head='pub data Bell { speed: Int = 1, hose_set: Int = 1 }
pub Bell is Recipe { may read; hose_set as :wetted }
pub type Head { bell: Bell }
Head is Equal
pub fn head(hose_set: Int) -> Head { Head { bell: Bell { hose_set } } }'

mix='type Paint { base: Int, tint: Int }
Paint is Equal { fn equals(self, other: Self) -> Bool { @base == other.base } }
pub type Mix { paint: Paint }
Mix is Equal
pub fn mix(tint: Int) -> Mix { Mix { paint: Paint { base: 1, tint } } }'

write_module plant/plant shop/changeover <<END
$head
pub data Coat { head: Head }
pub Coat is Recipe { may read }
END
echo 'import plant' | expect_refusal "Head doesn't lend its contents" \
  'plant.Coat { head: plant.head(1) }'

write_module plant/plant shop/changeover <<END
$mix
pub data Coat { mix: Mix }
pub Coat is Recipe { may read; mix as :wetted }
END
echo 'import plant' | expect_refusal "Mix doesn't lend its contents" \
  'plant.Coat { mix: plant.mix(1) }'

# A safe string's text can't be read, so a sheet couldn't show it.
keep_text="ColorCode is a safe string, whose text a sheet can't show. Keep the text itself in the recipe."

expect_refusal "$keep_text" 'Coat { color: ColorCode { text: "R1-3" } }' sheet <<'END'
type ColorCode { text: Text }
ColorCode is SafeString
data Coat { color: ColorCode }
Coat is changeover.Recipe { may read; color as :wetted }
END

# However a code of the program's own is declared, a sheet shows both codes in full, or else the
# build is refused with a message that names the type.
lent='pub ColorCode is Value { may read }'
short='ColorCode is Shown { fn text(self) -> Text { "R1" } }'

for module in plant/codes src/codes; do
  for kind in '' 'ColorCode is SafeString' 'pub ColorCode is SafeString
pub ColorCode is AsStr'; do
    for lines in '' "$lent" "$short" "$lent
$short"; do
      write_module $module shop/changeover <<END
pub type ColorCode { text: Text }
ColorCode is Equal
pub fn code(text: Str) -> ColorCode { ColorCode { text } }
$kind
$lines
END

      if build '  Console.print("{changeover.sheet(coat("R1-3"), coat("R1-4"))}")' <<END
import $(echo $module | sed 's/^src/./')
data Coat { color: codes.ColorCode }
Coat is changeover.Recipe { may read; color as :wetted }
fn coat(text: Str) -> Coat { Coat { color: codes.code(text) } }
END
      then
        ./program > build.log
        grep -q 'R1-3.* -> .*R1-4' build.log
      else
        grep -q 'refused: ColorCode ' build.log
      fi || { echo 'The codes are hidden:'; cat build.log $module.stet; exit 1; }
    done
  done
done

# It's refused however it's held. A safe string has no order, so it can't be a sorted key.
holders=$(holders_of ColorCode | grep -v -e SortedSet -e 'SortedMap<ColorCode')

expect_refusal_of_each "$keep_text" "$holders" <<'END'
type ColorCode { text: Text }
ColorCode is SafeString
END

# Writes those records to the module $1, and lends the ones that are named after it.
write_lent() (
  module=$1
  shift
  {
    printf '%s\n' "$head" "$mix"
    for name; do echo "pub $name is Value { may read }"; done
  } | write_module "$module" shop/changeover
)

# Wherever the program declares a record, it's refused until it lends its fields, and then a change
# inside it is found. Each row has the entry in package.stet, the module, and how it's imported.
while IFS='|' read -r entry module import; do
  start_program
  echo "$entry" >> package.stet

  coat="import $import as parts
data Coat { head: parts.Head, mixes: List<parts.Mix> }
Coat is changeover.Recipe { may read; head as :wetted, mixes as :wetted }
fn coat(n: Int) -> Coat { Coat { head: parts.head(n), mixes: [parts.mix(n)] } }"

  echo "Trying $module.stet, with the entry '$entry'."
  write_lent "$module" Mix Paint
  echo "$coat" | expect_refusal "Head doesn't lend its contents" 'coat(1)'
  write_lent "$module" Head
  echo "$coat" | expect_refusal "Mix doesn't lend its contents" 'coat(1)'
  write_lent "$module" Head Mix Paint
  echo "$coat" | expect_steps 'flush,refill head mixes' 'coat(1)' 'coat(2)'
done <<'END'
|plant/plant|/plant/plant
|plant/east/heads|/plant/east/heads
folder plant trusted|plant/plant|plant
folder plant restricted|plant/plant|plant
folder plant restricted|plant/heads|plant/heads
folder lines/east restricted|lines/east/east|east
folder time restricted|time/heads|time/heads
folder html restricted|html/heads|html/heads
folder htm restricted|htm/htm|htm
END

