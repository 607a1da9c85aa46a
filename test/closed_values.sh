#!/bin/sh
# Only another package can lend its own types, so those that it doesn't are compared by `==`.
set -e
. test/helpers.sh

write_vendor paints shop/changeover <<END
pub type Mix { ratio: F64 }
Mix is Equal
pub fn Mix.new(ratio: F64) -> Mix { Mix { ratio } }

pub type Code { number: Int }
Code is Ordered
pub fn Code.new(number: Int) -> Code { Code { number } }

pub data Pair<T> { item: T }

pub type Id<T> = distinct Int

pub type Lent<T> { item: T }
pub Lent<T: changeover.Value> is changeover.Value { may read }
pub fn Lent.new(take item: T) -> Lent<T> { Lent { item } }

pub type Digits<rows, columns> { number: Int }
Digits is Equal
pub fn digits(number: Int) -> Digits<2, 10> { Digits { number } }

$blind_paint
END
stet add "$vendor" vendor/paints > /dev/null

# A bare `is Equal` or `is Ordered` hides nothing.
coat='import vendor/paints { Code, Mix }
data Coat { mix: Mix, code: Code }
Coat is changeover.Recipe { may read; mix as :wetted }
fn coat(ratio: F64, code: Int) -> Coat { Coat { mix: Mix(ratio), code: Code(code) } }'

echo "$coat" | expect_steps '' 'coat(1.0, 1)' 'coat(1.0, 1)'
echo "$coat" | expect_steps 'flush,refill mix,adjust code' 'coat(1.0, 1)' 'coat(2.0, 2)'

# A NaN in one counts as a change, since it could hide one.
echo "$coat" | expect_steps 'flush,refill mix' 'coat(0.0 / 0.0, 1)' 'coat(0.0 / 0.0, 1)'

expect_refusal 'Paint has its own `equals`' 'coat()' <<'END'
import vendor/paints { Paint }
data Coat { paint: Paint }
Coat is changeover.Recipe { may read; paint as :wetted }
fn coat() -> Coat { panic("never built") }
END

# A holder whose contents can be read is still accepted, and so is a closed record that takes only
# sizes, or nothing.
holders='import time
import vendor/paints { Code, Digits, Id, Lent, Pair }
data Coat { code: Code, digits: Digits<2, 10>, id: Id<Text>, pair: Pair<F64>, lent: Lent<F64>,
  sheet: Url, mixed_on: time.Date? = none }
Coat is changeover.Recipe { may read; code as :wetted }
fn coat(code: Int, number: Int, ratio: F64) -> Coat {
  Coat { code: Code(code), digits: paints.digits(number), id: Id<Text>(number),
    pair: Pair { item: ratio }, lent: Lent(ratio), sheet: "https://example.com/{number}" }
}'

echo "$holders" | expect_steps '' 'coat(1, 1, 0.0 / 0.0)' 'coat(1, 1, 0.0 / 0.0)'
echo "$holders" | expect_steps 'flush,refill code' 'coat(1, 1, 1.0)' 'coat(2, 1, 1.0)'
echo "$holders" | expect_steps 'adjust digits,adjust id,adjust pair,adjust lent,adjust sheet' \
  'coat(1, 1, 1.0)' 'coat(1, 2, 2.0)'

# The closed records of a package, even in its subfolders, and of Stet's libraries are accepted.
write_vendor paints <<'END'
import ./inner/codes
pub type Code = codes.Code
END
mkdir "$vendor/inner"
printf 'pub type Code { number: Int }\nCode is Equal\n' > "$vendor/inner/codes.stet"
stet add "$vendor" vendor/paints > /dev/null

expect_steps '' 'Coat {}' 'Coat {}' <<'END'
import addr
import csv
import cursor/low_bits
import html
import multipart
import time
import vendor/paints
data Coat {
  code: paints.Code? = none,
  network: addr.Net? = none,
  mixed_at: time.Timestamp? = none,
  format: csv.Format? = none,
  bits: low_bits.Writer? = none,
  tag: html.Tag? = none,
  form: multipart.Fields? = none,
}
Coat is changeover.Recipe { may read }
END
