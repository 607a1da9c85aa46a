#!/bin/sh
# A safe string of the program's own is refused, since a sheet couldn't show its text.
set -e
. test/helpers.sh

keep_text="ColorCode is a safe string, whose text a sheet can't show. Keep the text itself in the recipe."

expect_refusal "$keep_text" 'Coat { color: ColorCode { text: "R1-3" } }' sheet <<'END'
type ColorCode { text: Text }
ColorCode is SafeString
data Coat { color: ColorCode }
Coat is changeover.Recipe { may read; color as :wetted }
END

# However a code of the program's own is declared, a sheet shows both codes in full, or else the
# build is refused with a message that names the type.
lent='pub ColorCode is Value { may read }'
short='ColorCode is Shown { fn text(self) -> Text { "R1" } }'
echo 'folder plant restricted' >> package.stet

for module in plant/codes src/codes; do
  for kind in '' 'ColorCode is SafeString' 'pub ColorCode is SafeString
pub ColorCode is AsStr'; do
    for lines in '' "$lent" "$short" "$lent
$short"; do
      write_module $module shop/changeover <<END
pub type ColorCode { text: Text }
ColorCode is Equal
pub fn code(text: Str) -> ColorCode { ColorCode { text } }
$kind
$lines
END

      if build '  Console.print("{changeover.sheet(coat("R1-3"), coat("R1-4"))}")' <<END
import $(echo $module | sed 's/^src/./')
data Coat { color: codes.ColorCode }
Coat is changeover.Recipe { may read; color as :wetted }
fn coat(text: Str) -> Coat { Coat { color: codes.code(text) } }
END
      then
        ./program > build.log
        grep -q 'R1-3.* -> .*R1-4' build.log
      else
        grep -q 'refused: ColorCode ' build.log
      fi || { echo 'The codes are hidden:'; cat build.log $module.stet; exit 1; }
    done
  done
done

# It's refused however it's held. A safe string has no order, so it can't be a sorted key.
holders=$(holders_of ColorCode | grep -v -e SortedSet -e 'SortedMap<ColorCode')

expect_refusal_of_each "$keep_text" "$holders" <<'END'
type ColorCode { text: Text }
ColorCode is SafeString
END
