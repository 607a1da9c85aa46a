# What the scripts here share. It leaves each in a new program that has added the package, as a
# user would. Run any one alone from the project's top, as in `sh test/lending.sh`.

package=$PWD
scratch=$(mktemp -d)
vendor=$scratch/vendor
trap 'rm -rf "$scratch"' EXIT

# A record whose own `equals` can't see its tint.
blind_paint='pub type Paint { base: Int = 0, tint: Int = 0 }
Paint is Equal { fn equals(self, other: Self) -> Bool { @base == other.base } }'

# Makes an empty project in the folder $1, in place of any that's there, and goes to it.
start_project() {
  cd "$scratch"
  rm -rf "$1"
  mkdir -p "$1/src"
  cd "$1"
  head -n 1 "$package/package.stet" > package.stet
}

# Adds the package to this project under the name $1. `stet add` exits with 3 if it has installed a
# package that doesn't build, which this one only may under another name.
add_package() {
  stet add "$package" "$1" > add.log 2>&1 || { [ $? = 3 ] && [ "$1" != shop/changeover ]; } \
    || { cat add.log; exit 1; }
}

start_program() {
  start_project "$scratch/program"
  add_package shop/changeover
}

start_program

# Writes the module $1.stet, with the declarations on standard input. If $2 is given, the module
# imports the package by that name.
write_module() {
  mkdir -p "$(dirname "$1")"
  {
    echo 'pub module'
    if [ -n "$2" ]; then echo "import $2 { Recipe, Value }"; fi
    cat
  } > "$1.stet"
}

# Writes a new package in $vendor, whose one module is as for `write_module`.
write_vendor() (
  start_project "$vendor"
  if [ -n "$2" ]; then add_package "$2"; fi
  write_module "$@"
)

# Checks the vendor's package as its author would.
check_vendor() {
  (cd "$vendor" && stet check) > build.log 2>&1
}

# Builds a program whose main is $1, with the declarations on standard input.
build() {
  { echo 'import shop/changeover'; cat; printf 'fn main() {\n%s\n}\n' "$1"; } > src/main.stet
  stet build src/main.stet --dev -o program > build.log 2>&1
}

# Expects the steps $1 from $2 to $3. Any recipe that has steps has to have a sheet of them too.
expect_steps() {
  build "  steps = changeover.steps($2, $3)
  sheet = changeover.sheet($2, $3)"'
  if sheet.steps.map(entry => entry.step) != steps { panic("the sheet has other steps") }
  if sheet.steps.any(entry => entry.changes.is_empty() != (entry.step.action == :flush)) {
    panic("a step has the wrong changes")
  }
  for step in steps { Console.print("{step.action} {step.fields.join(" ")}".trim()) }' \
    || { cat build.log; exit 1; }
  ./program > output
  steps=$(paste -s -d , output)
  [ "$steps" = "$1" ] || { echo "expected the steps '$1', but got '$steps'"; exit 1; }
}

expect_sheet() {
  build "  Console.print(\"{changeover.sheet($2, $3)}\")" || { cat build.log; exit 1; }
  sheet=$(./program)
  [ "$sheet" = "$1" ] || { printf 'expected the sheet\n%s\nbut got\n%s\n' "$1" "$sheet"; exit 1; }
}

# Expects the command after $1 to fail, and to leave the words $1 in build.log.
expect_failure() {
  words=$1
  shift
  if "$@"; then echo "expected '$words', but it passed"; exit 1; fi
  grep -qF "$words" build.log || { echo "expected '$words', but got:"; cat build.log; exit 1; }
}

# Expects the refusal $1 of the recipe $2, where it's given to `steps` or to the function $3.
expect_refusal() {
  expect_failure "$1" build "  _ = changeover.${3:-steps}($2, $2)"
}

# Prints each way for a field to hold the type $1 inside another type, one to a line.
holders_of() {
  printf '%s\n' 'X?' 'List<X>' '[X]' '[X; 2]' 'Deque<X>' '(Int, X)' 'read X' 'Box<X>' \
    'Frozen<X>' 'Set<X>' 'SortedSet<X>' 'Map<X, Int>' 'Map<Int, X>' 'SortedMap<X, Int>' \
    'SortedMap<Int, X>' 'List<(Int, X?)>' 'Set<(Int, List<X>)>' | sed "s/X/$1/"
}

# Expects the refusal $1 when Coat's field `held` has each of the types in $2, which has one to a
# line. It's unmarked, unless $3 gives its mark. The declarations are on standard input.
expect_refusal_of_each() {
  declarations=$(cat)
  echo "$2" | while read -r holder; do
    (expect_refusal "$1" 'coat()') <<END || { echo "That was for $holder."; exit 1; }
import sorted { SortedMap, SortedSet }
$declarations
data Coat { held: $holder }
Coat is changeover.Recipe { may read${3:+; held as $3} }
fn coat() -> Coat { panic("never built") }
END
  done
}

# Expects the refusal $1 whether that field is of the type $2, which has to be Ordered, or holds it.
# It's unmarked, unless $3 gives its mark.
expect_refusal_wherever_held() {
  expect_refusal_of_each "$1" "$(echo "$2"; holders_of "$2")" "$3"
}
