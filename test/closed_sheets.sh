#!/bin/sh
# How a sheet shows another package's values.
set -e
. test/helpers.sh

write_vendor paints shop/changeover <<'END'
import json { Json }

pub type Code { number: Int }
Code is Ordered
pub fn Code.new(number: Int) -> Code { Code { number } }

pub type Ral { number: Int, batch: Int }
Ral is Equal
Ral is Shown { fn text(self) -> Text { "RAL {@number}" } }
pub fn Ral.new(number: Int, batch: Int = 0) -> Ral { Ral { number, batch } }

pub type Note { words: Text }
Note is Equal
Note is Shown { fn text(self) -> Text { @words } }
pub fn Note.new(words: Str) -> Note { Note { words } }

pub type Share { part: F64 }
Share is Equal
Share is Shown { fn text(self) -> Text { "{@part}" } }
pub fn Share.new(part: F64) -> Share { Share { part } }

pub data Lot { number: Int, cache: Int = 0 }
Lot is Json { skip cache }

pub type Lent<T> { item: T }
pub Lent<T: changeover.Value> is changeover.Value { may read }
pub fn Lent.new(take item: T) -> Lent<T> { Lent { item } }
END
stet add "$vendor" vendor/paints > /dev/null

# On a sheet, a closed value is shown as it prints, or is hidden if it can't be printed.
expect_sheet 'full flush
refill: code
  code: RAL 9010 -> RAL 3020
adjust: key
  key: (hidden) -> (hidden)' 'Coat { code: Ral(9010), key: Code(1) }' \
  'Coat { code: Ral(3020), key: Code(2) }' <<'END'
import vendor/paints { Code, Ral }
data Coat { code: Ral, key: Code }
Coat is changeover.Recipe { may read; code as :wetted }
END

# It's listed whenever it differs, even if it reads alike, and it never breaks a line.
expect_sheet 'adjust: code
  code: RAL 9010 -> RAL 9010
adjust: pair
  pair: (RAL 1, (hidden)) -> (RAL 2, (hidden))
adjust: note
  note: stir\r\n1 -> stir\r\n2
adjust: remark
  remark: none -> some(none)
adjust: link
  link: (hidden) -> (hidden)
adjust: lot
  lot: (hidden) -> (hidden)' 'coat(1)' 'coat(2)' <<'END'
import vendor/paints { Code, Lot, Note, Ral }
data Coat { code: Ral, same: Ral, pair: (Ral, Code), note: Note, remark: Note?, link: Url, lot: Lot }
Coat is changeover.Recipe { may read }
fn coat(n: Int) -> Coat {
  Coat { code: Ral(9010, n), same: Ral(1), pair: (Ral(n), Code(0)), note: Note("stir\r\n{n}"),
    remark: if n == 2 { Note("none") } else { none }, link: "https://example.com/{n}",
    lot: Lot { number: n } }
}
END

# Each of Unicode's line breaks is escaped in what it prints, and a quote or a hard space isn't.
hard_space=$(printf '\302\240')

expect_sheet 'adjust: label
  label: a\u2028b\u0085c -> a\fb\u000b"c"'"$hard_space" \
  'Coat { label: Note("a\u{2028}b\u{85}c") }' \
  'Coat { label: Note("a\u{c}b\u{b}\"c\"\u{a0}") }' <<'END'
import vendor/paints { Note }
data Coat { label: Note }
Coat is changeover.Recipe { may read }
END

# Closed keys that read alike are each listed, and the order that they were put in doesn't show.
for order in '[1, 2]' '[2, 1]'; do
  expect_sheet 'adjust: doses
  doses[(hidden)]: 1 -> 10
  doses[(hidden)]: 2 -> 20
adjust: whole
  whole: (1, {(hidden): 1, (hidden): 2}) -> (10, {(hidden): 10, (hidden): 20})' 'coat(1)' 'coat(10)' <<END
import vendor/paints { Code }
data Coat { doses: Map<Code, Int>, whole: (Int, Map<Code, Int>) }
Coat is changeover.Recipe { may read }
fn coat(scale: Int) -> Coat {
  doses = Map.of($order, n => (Code(n), n * scale))
  Coat { doses, whole: (scale, doses) }
}
END
done

# A closed value isn't rounded, and a float beside one that differs still is. Under closed keys that
# read alike, rounding can't make two floats seem only to have changed places.
expect_sheet 'adjust: share
  share: 0.3333333333333333 -> 0.6666666666666666
adjust: pair
  pair: (RAL 1, 0.333333) -> (RAL 1, 0.333333)
adjust: doses
  doses: (0, {(hidden): 1, (hidden): 2.0000001}) -> (0, {(hidden): 1.0000001, (hidden): 2})' \
  'coat(1, 1.0, 2.0000001)' 'coat(2, 2.0, 1.0000001)' <<'END'
import vendor/paints { Code, Ral, Share }
data Coat { share: Share, pair: (Ral, F64), doses: (Int, Map<Code, F64>) }
Coat is changeover.Recipe { may read }
fn coat(n: Int, first: F64, second: F64) -> Coat {
  Coat { share: Share(F64(n) / 3.0), pair: (Ral(1, n), 1.0 / 3.0),
    doses: (0, Map.of_pairs([(Code(1), first), (Code(2), second)])) }
}
END

# Lent private fields are shown like any other, whether a Value's line or a Recipe's lends them.
expect_sheet 'full flush
refill: bell.hose_set, spares
  bell.hose_set: 1 -> 2
  spares[0].lent.item: "1" -> "2"
  spares[0].hose_set: 1 -> 2
  spares[1]: (absent) -> Bell { lent: Lent { item: "2" }, hose_set: 2 }
adjust: bell.lent
  bell.lent.item: "1" -> "2"' 'coat(1)' 'coat(2)' <<'END'
import vendor/paints { Lent }
type Bell { lent: Lent<Text>, hose_set: Int }
Bell is Shown { fn text(self) -> Text { "a bell" } }
Bell is changeover.Recipe { may read; hose_set as :wetted }
type Coat { bell: Bell, spares: List<Bell> }
Coat is changeover.Recipe { may read; spares as :wetted }
fn coat(n: Int) -> Coat {
  bell = Bell { lent: Lent("{n}"), hose_set: n }
  Coat { bell, spares: List.filled(n, bell) }
}
END

# A vendor's safe string and a Url stay closed values.
write_vendor paints <<'END'
pub type Lot { text: Text }
Lot is SafeString
Lot is Equal
Lot is Shown { fn text(self) -> Text { "lot {@text}" } }
pub fn lot(number: Int) -> Lot { Lot { text: "{number}" } }
END
stet add "$vendor" vendor/paints > /dev/null

expect_sheet 'adjust: lot
  lot: lot 1 -> lot 2
adjust: manual
  manual: (hidden) -> (hidden)' 'coat(1)' 'coat(2)' <<'END'
import vendor/paints
data Coat { lot: paints.Lot, manual: Url }
Coat is changeover.Recipe { may read }
fn coat(n: Int) -> Coat { Coat { lot: paints.lot(n), manual: "https://example.com/{n}" } }
END
