#!/bin/sh
# A vendor's marks are only seen if it shares one copy of this package with the program. This tries
# programs that have two.
set -e
. test/helpers.sh

# `stet add` exits with 3 if it has installed a package that doesn't build. The build has to say so.
add() {
  stet add "$@" > add.log 2>&1 || [ $? = 3 ] || { cat add.log; exit 1; }
}

# Writes a vendor's package, which adds this one as $1, with the declarations on standard input.
write_vendor() (
  start_project "$vendor"
  add "$package" "$1"
  { printf 'pub module\nimport %s { Recipe, Value }\n' "$1"; cat; } > bells.stet
)

# Starts a program that adds the package in the folder $1 as $2, and the vendor's with any flags.
start_program() {
  start_project "$scratch/program"
  add "$1" "$2"
  shift 2
  add "$vendor" vendor/bells "$@"
}

bell='pub data Bell { speed: Int, hose_set: Int }
pub Bell is Recipe { may read; hose_set as :wetted }
pub fn Bell.new(hose_set: Int) -> Bell { Bell { speed: 1, hose_set } }'

coat='import vendor/bells { Bell }
data Coat { bell: Bell }
Coat is changeover.Recipe { may read }
fn coat(hose_set: Int) -> Coat { Coat { bell: bells.Bell.new(hose_set) } }'

flushed='full flush
refill: bell.hose_set
  bell.hose_set: 1 -> 2'

# Stet hides the words of a refusal that's inside a package, and only shows its file's name.
hint='must_be_added_as_shop_changeover'

echo "$bell" | write_vendor shop/changeover
start_program "$package" shop/changeover
echo "$coat" | expect_sheet "$flushed" 'coat(1)' 'coat(2)'
echo 'import vendor/bells' | expect_refusal_of_each 'holds another recipe' 'List<bells.Bell>'

echo "$bell" | write_vendor paint/changeover
start_program "$package" shop/changeover
echo "$coat" | expect_refusal "$hint" 'coat(1)'
echo 'import vendor/bells' | expect_refusal_of_each "$hint" 'List<bells.Bell>'

# The vendor is told in full, at its own recipe.
cd "$vendor"
if stet check > build.log 2>&1; then echo "the vendor's package passed"; exit 1; fi
grep '^bells.stet' build.log | grep -qF 'stet add PATH shop/changeover' || { cat build.log; exit 1; }
