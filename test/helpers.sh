# What the scripts here share. It leaves each in a new program that has added the package.

package=$PWD
scratch=$(mktemp -d)
vendor=$scratch/vendor
trap 'rm -rf "$scratch"' EXIT

# Makes an empty project in the folder $1, in place of any that's there, and goes to it.
start_project() {
  cd "$scratch"
  rm -rf "$1"
  mkdir -p "$1/src"
  cd "$1"
  head -n 1 "$package/package.stet" > package.stet
}

start_project "$scratch/program"
stet add "$package" shop/changeover > /dev/null

# Builds a program whose main is $1, with the declarations on standard input.
build() {
  { echo 'import shop/changeover'; cat; printf 'fn main() {\n%s\n}\n' "$1"; } > src/main.stet
  stet build src/main.stet --dev -o program > build.log 2>&1
}

# Expects the steps $1 from $2 to $3. Any recipe that has steps has to have a sheet of them too.
expect_steps() {
  build "  steps = changeover.steps($2, $3)
  sheet = changeover.sheet($2, $3)"'
  if sheet.steps.map(entry => entry.step) != steps { panic("the sheet has other steps") }
  if sheet.steps.any(entry => entry.changes.is_empty() != (entry.step.action == :flush)) {
    panic("a step has the wrong changes")
  }
  for step in steps { Console.print("{step.action} {step.fields.join(" ")}".trim()) }' \
    || { cat build.log; exit 1; }
  ./program > output
  steps=$(paste -s -d , output)
  [ "$steps" = "$1" ] || { echo "expected the steps '$1', but got '$steps'"; exit 1; }
}

expect_sheet() {
  build "  Console.print(\"{changeover.sheet($2, $3)}\")" || { cat build.log; exit 1; }
  sheet=$(./program)
  [ "$sheet" = "$1" ] || { printf 'expected the sheet\n%s\nbut got\n%s\n' "$1" "$sheet"; exit 1; }
}

# Expects the refusal $1 of the recipe $2, where it's given to `steps` or to the function $3.
expect_refusal() {
  if build "  _ = changeover.${3:-steps}($2, $2)"; then
    echo "expected '$1', but the program was built"
    exit 1
  fi
  grep -qF "$1" build.log || { echo "expected '$1', but got:"; cat build.log; exit 1; }
}

# Prints each way for a field to hold the type $1 inside another type, one to a line.
holders_of() {
  printf '%s\n' 'X?' 'List<X>' '[X]' '[X; 2]' 'Deque<X>' '(Int, X)' 'read X' 'Box<X>' \
    'Frozen<X>' 'Set<X>' 'SortedSet<X>' 'Map<X, Int>' 'Map<Int, X>' 'SortedMap<X, Int>' \
    'SortedMap<Int, X>' 'List<(Int, X?)>' 'Set<(Int, List<X>)>' | sed "s/X/$1/"
}

# Expects the refusal $1 when Coat's field `held` has each of the types in $2, which has one to a
# line. It's unmarked, unless $3 gives its mark. The declarations are on standard input.
expect_refusal_of_each() {
  declarations=$(cat)
  echo "$2" | while read -r holder; do
    (expect_refusal "$1" 'coat()') <<END || { echo "That was for $holder."; exit 1; }
import sorted { SortedMap, SortedSet }
$declarations
data Coat { held: $holder }
Coat is changeover.Recipe { may read${3:+; held as $3} }
fn coat() -> Coat { panic("never built") }
END
  done
}

# Expects the refusal $1 whether that field is of the type $2, which has to be Ordered, or holds it.
expect_refusal_wherever_held() {
  expect_refusal_of_each "$1" "$(echo "$2"; holders_of "$2")"
}
