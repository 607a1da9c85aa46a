#!/bin/sh
# A vendor's marks are only seen if it shares one copy of this package with the program. This tries
# programs that have two.
set -e
. test/helpers.sh

# `stet add` exits with 3 if it has installed a package that doesn't build. The build has to say so.
add() {
  stet add "$@" > add.log 2>&1 || [ $? = 3 ] || { cat add.log; exit 1; }
}

# Starts a program that adds the package in the folder $1 as $2, and the vendor's with any flags.
start_with_vendor() {
  start_project "$scratch/program"
  add "$1" "$2"
  shift 2
  add "$vendor" vendor/bells "$@"
}

bell='pub data Bell { speed: Int, hose_set: Int }
pub Bell is Recipe { may read; hose_set as :wetted }
pub fn bell(hose_set: Int) -> Bell { Bell { speed: 1, hose_set } }'

coat='import vendor/bells { Bell }
data Coat { bell: Bell }
Coat is changeover.Recipe { may read }
fn coat(hose_set: Int) -> Coat { Coat { bell: bells.bell(hose_set) } }'

flushed='full flush
refill: bell.hose_set
  bell.hose_set: 1 -> 2'

# Stet hides the words of a refusal that's inside a package, and only shows its file's path.
hint='must_be_added_as/shop/changeover'

echo "$bell" | write_vendor bells shop/changeover
start_with_vendor "$package" shop/changeover
echo "$coat" | expect_sheet "$flushed" 'coat(1)' 'coat(2)'
echo 'import vendor/bells' | expect_refusal_of_each 'holds another recipe' 'List<bells.Bell>'

echo "$bell" | write_vendor bells paint/changeover
start_with_vendor "$package" shop/changeover
echo "$coat" | expect_refusal "$hint" 'coat(1)'
echo 'import vendor/bells' | expect_refusal_of_each "$hint" 'List<bells.Bell>'

# The vendor is told in full, at its own recipe.
expect_failure 'stet add PATH shop/changeover' check_vendor
grep '^bells.stet' build.log | grep -qF 'stet add PATH shop/changeover' || { cat build.log; exit 1; }

# However the two projects came by this package, and whatever kind of recipe the vendor's is, a new
# hose set gives a flush or the build says what to do. $1 is the program's name for the package.
expect_no_missed_flush() {
  printf 'import %s as changeover\n%s\n' "$1" "$coat" > src/main.stet
  echo 'fn main() { Console.print("{changeover.sheet(coat(1), coat(2))}") }' >> src/main.stet
  if stet build src/main.stet --dev -o program > build.log 2>&1; then
    ./program > build.log
    [ "$(cat build.log)" = "$flushed" ] && return
  else
    grep -qF "$hint" build.log && return
  fi

  echo "A flush was missed, or the refusal gives no hint:"
  cat build.log package.stet "$vendor/bells.stet"
  exit 1
}

private_bell=$(echo "$bell" | sed 's/pub data/pub type/; $a Bell is Equal')

# Nothing is worked out for a generic recipe's line unless its own copy of the package is called.
generic_bell='pub data Bell<T = Int> { speed: T, hose_set: Int }
pub Bell<T: Value> is Recipe { may read; hose_set as :wetted }
pub fn bell(hose_set: Int) -> Bell<Int> { Bell { speed: 1, hose_set } }'

newer=$scratch/newer
cp -R "$scratch/program/deps/shop.changeover" "$newer"
echo '// A later version.' >> "$newer/plan.stet"

for kind in "$bell" "$private_bell" "$generic_bell"; do
  for theirs in shop/changeover paint/changeover myshop/changeover; do
    echo "$kind" | write_vendor bells $theirs
    for ours in shop/changeover plant/changeover; do
      start_with_vendor "$package" $ours
      expect_no_missed_flush $ours
    done
  done

  # With two versions under one name, the vendor shares ours, unless it's given a second copy.
  echo "$kind" | write_vendor bells shop/changeover
  start_with_vendor "$newer" shop/changeover
  echo "$coat" | expect_sheet "$flushed" 'coat(1)' 'coat(2)'

  start_with_vendor "$newer" shop/changeover --with-its shop/changeover
  expect_no_missed_flush shop/changeover
done

# `stet publish` tries this package out as author/changeover (slow/publish.sh). That has to pass,
# and yet a recipe under that name is refused.
start_project "$scratch/program"
stet add "$package" author/changeover > add.log 2>&1 || { cat add.log; exit 1; }

echo "$bell" | write_vendor bells author/changeover
start_with_vendor "$package" shop/changeover
echo "$coat" | expect_refusal 'deps/vendor.bells/bells.stet:4:1: error: refused' 'coat(1)'
