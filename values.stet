// Value is what the package needs of anything that a recipe holds: whether two are the same, how a
// sheet shows one, and what changes between two. Those are one trait so that one line of a user's
// lends a record's fields to all three.
//
// This file has the trait, floats, borrows and optionals. Its parts have the other kinds of type.
// shown.stet has the forms that values are written in, and refusals.stet says what's refused.

part values/lists, values/maps, values/shapes

import addr
import big
import bitset { BitSet }
import sorted { SortedMap, SortedSet }
import time
import type_parts { Array, Optional, Read, Slice }
import uuid
import zone
import ./changeover { MaybeRecipe, Recipe }
import ./refusals { OpaqueFacts }
import ./rounding { rounded }
import ./sheets { Change }
import ./shown { Label, Printed }

pub trait Value: MaybeRecipe reads {
  // This is internal so that an importer's line can't replace it with a test that misses a change.
  internal is_same(self, other: Self) -> Bool uses nothing

  // The whole value as a sheet shows it. A type's own way of printing could leave out a part, so
  // that's only used for a closed one. A float is rounded, unless `beside` is given and has another
  // number at the same place.
  internal sheet_text(self, beside: read Self?) -> Text uses nothing

  // Orders a map's keys and a set's members on a sheet. It's the number that an integer, an index
  // or a wrapper of one stands for. Any other type has 0, and so goes by its text.
  internal key_rank(self) -> i128 uses nothing { 0 }

  // The changes from this value to `other`, at `place` or inside it. A type that doesn't give this
  // is one value, and isn't opened. No member can have a claim, since each importer's release would
  // then have to prove it for its own types.
  internal sheet_changes(self, other: Self, place: Str) -> List<Change> uses nothing {
    whole_change(self, other, place)
  }

  // This ends the compiler's own error for a type that has no `==`, such as some closed records.
  else "It has to be Equal, or to lend its fields. Keep the values themselves in the recipe."
}

fn whole_change<T: Value>(current: T, next: T, place: Str) -> List<Change> {
  if current.is_same(next) { return [] }

  old_value = current.sheet_text(none)
  new_value = next.sheet_text(none)
  if old_value != new_value { return [Change { place, old_value, new_value }] }

  // Rounding mustn't hide the change, so the floats that differ are shown in full.
  [Change { place, old_value: current.sheet_text(next), new_value: next.sheet_text(current) }]
}

const absent = "(absent)"

// The changes at a position or a key, which either recipe may lack.
fn entry_changes<T: Value>(current: read T?, next: read T?, place: Str) -> List<Change> {
  match (current, next) {
    (some(value), some(its)) => T.sheet_changes(value, its, place)
    (some(value), none) => [
      Change { place, old_value: T.sheet_text(value, none), new_value: absent },
    ]
    (none, some(its)) => [Change { place, old_value: absent, new_value: T.sheet_text(its, none) }]
    (none, none) => []
  }
}

// Stops the build if T, or a type inside it, is refused (refusals.stet). It compares nothing.
pub fn check_type<T: Value>() { _ = are_same<T>([], []) }

// Floats are the reason that fields aren't just compared by `==`, by which a recipe that held a NaN
// would differ from itself. A NaN may be deep inside a field, beside something that did change.
F64 is Value {
  fn is_same(self, other: F64) -> Bool {
    // `identical` takes all NaNs as one value, and tells every other float apart.
    claim result == (identical(self, other) or (self == 0.0 and other == 0.0))

    self == other or (@is_nan() and other.is_nan())
  }

  fn sheet_text(self, beside: read F64?) -> Text {
    if beside is some(other) and not @is_same(other) { "{self}" } else { "{rounded(self)}" }
  }
}

F32 is Value {
  fn is_same(self, other: F32) -> Bool {
    claim result == (identical(self, other) or (self == 0.0 and other == 0.0))

    self == other or (@is_nan() and other.is_nan())
  }

  // `F64(self)` would have digits that this doesn't print with.
  fn sheet_text(self, beside: read F32?) -> Text {
    @shortest_f64().sheet_text(beside?.shortest_f64())
  }
}

Read<T: Value> is Value {
  fn is_same(self, other: Self) -> Bool { T.is_same(self, other) }
  fn sheet_text(self, beside: read Self?) -> Text { T.sheet_text(self, beside) }
  fn key_rank(self) -> i128 { T.key_rank(self) }

  fn sheet_changes(self, other: Self, place: Str) -> List<Change> {
    T.sheet_changes(self, other, place)
  }
}

Optional<T: Value> is Value {
  fn is_same(self, other: Self) -> Bool {
    value = self else return other is none
    other is some(its) and value.is_same(its)
  }

  fn sheet_text(self, beside: read Self?) -> Text {
    value = self else return "none"
    shown.present(value.sheet_text(if beside is some(some(its)) { its } else { none }))
  }

  fn sheet_changes(self, other: Self, place: Str) -> List<Change> {
    if self is some(value) and other is some(its) { return value.sheet_changes(its, place) }
    whole_change(self, other, place)
  }
}
