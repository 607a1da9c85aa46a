// Decides whether a field has the same value in two recipes, and finds its changes for a sheet.
//
// Being the same is `==`, except that a NaN is the same as a NaN. By `==`, a recipe that held one
// would differ from itself. The NaN may be deep inside a field, beside something that really did
// change, so this goes through the field's parts.

import addr
import big
import bitset { BitSet }
import sorted { SortedMap, SortedSet }
import time
import type_parts { Array, Optional, Read, Slice }
import uuid
import zone
import ./changeover { MaybeRecipe, Recipe }
import ./refusals { OpaqueFacts }
import ./rounding { rounded }
import ./sheets { Change }
import ./shown { Label, Printed }

pub trait Value: MaybeRecipe reads {
  // This is internal so that an importer's line can't replace it with a test that misses a change.
  internal is_same(self, other: Self) -> Bool uses nothing

  // The whole value as a sheet shows it. A type's own way of printing could leave out a part, so
  // that's only used for a closed one. A float is rounded, unless `beside` is given and has another
  // number at the same place.
  internal sheet_text(self, beside: read Self?) -> Text uses nothing

  // An integer's value, and 0 for any other type. See `Label`.
  internal key_rank(self) -> i128 uses nothing { 0 }

  // The changes from this value to `other`, at `place` or inside it. A type that doesn't give this
  // is one value, and isn't opened. No member can have a claim, since each importer's release would
  // then have to prove it for its own types.
  internal sheet_changes(self, other: Self, place: Str) -> List<Change> uses nothing {
    whole_change(self, other, place)
  }

  // This ends the compiler's own error for a type that has no `==`, such as some closed records.
  else "It has to be Equal, or to lend its fields. Keep the values themselves in the recipe."
}

fn whole_change<T: Value>(current: T, next: T, place: Str) -> List<Change> {
  if current.is_same(next) { return [] }

  old_value = current.sheet_text(none)
  new_value = next.sheet_text(none)
  if old_value != new_value { return [Change { place, old_value, new_value }] }

  // Rounding mustn't hide the change, so the floats that differ are shown in full.
  [Change { place, old_value: current.sheet_text(next), new_value: next.sheet_text(current) }]
}

const absent = "(absent)"

// The changes at a position or a key, which either recipe may lack.
fn entry_changes<T: Value>(current: read T?, next: read T?, place: Str) -> List<Change> {
  match (current, next) {
    (some(value), some(its)) => T.sheet_changes(value, its, place)
    (some(value), none) => [
      Change { place, old_value: T.sheet_text(value, none), new_value: absent },
    ]
    (none, some(its)) => [Change { place, old_value: absent, new_value: T.sheet_text(its, none) }]
    (none, none) => []
  }
}

F64 is Value {
  fn is_same(self, other: F64) -> Bool {
    // `identical` takes all NaNs as one value, and tells every other float apart.
    claim result == (identical(self, other) or (self == 0.0 and other == 0.0))

    self == other or (@is_nan() and other.is_nan())
  }

  fn sheet_text(self, beside: read F64?) -> Text {
    if beside is some(other) and not @is_same(other) { "{self}" } else { "{rounded(self)}" }
  }
}

F32 is Value {
  fn is_same(self, other: F32) -> Bool {
    claim result == (identical(self, other) or (self == 0.0 and other == 0.0))

    self == other or (@is_nan() and other.is_nan())
  }

  // `F64(self)` would have digits that this doesn't print with.
  fn sheet_text(self, beside: read F32?) -> Text {
    @shortest_f64().sheet_text(beside?.shortest_f64())
  }
}

List<T: Value> is Value {
  fn is_same(self, other: Self) -> Bool { are_same(self, other) }
  fn sheet_text(self, beside: read Self?) -> Text { items_text(self, beside) }

  fn sheet_changes(self, other: Self, place: Str) -> List<Change> {
    item_changes(self, other, place)
  }
}

Array<T: Value, n> is Value {
  fn is_same(self, other: Self) -> Bool { are_same(self, other) }
  fn sheet_text(self, beside: read Self?) -> Text { items_text(self, beside) }

  fn sheet_changes(self, other: Self, place: Str) -> List<Change> {
    item_changes(self, other, place)
  }
}

Slice<T: Value> is Value {
  fn is_same(self, other: Self) -> Bool { are_same(self, other) }
  fn sheet_text(self, beside: read Self?) -> Text { items_text(self, beside) }

  fn sheet_changes(self, other: Self, place: Str) -> List<Change> {
    item_changes(self, other, place)
  }
}

Deque<T: Value> is Value {
  fn is_same(self, other: Self) -> Bool {
    claim result
      == (@size == other.size and every at, item in @items() { item.is_same(other.items()[at]) })

    if @size != other.size { return false }
    for at, item in self {
      if not item.is_same(other[at]) { return false }
    }

    true
  }

  fn sheet_text(self, beside: read Self?) -> Text {
    var texts = List<Text>()
    for at, item in self { texts.push(item.sheet_text(beside?.get(at))) }
    shown.list(texts)
  }

  fn sheet_changes(self, other: Self, place: Str) -> List<Change> {
    claim result.is_empty()
      == (@size == other.size and every at in 0..@size {
        @items()[at].sheet_changes(other.items()[at], "{place}[{at}]").is_empty()
      })

    var changes = List<Change>()
    for at in 0..max(@size, other.size) {
      invariant changes.is_empty()
        == (at <= min(@size, other.size) and every done in 0..at {
          @items()[done].sheet_changes(other.items()[done], "{place}[{done}]").is_empty()
        })

      changes.append(entry_changes<T>(@get(at), other.get(at), "{place}[{at}]"))
    }

    changes
  }
}

Read<T: Value> is Value {
  fn is_same(self, other: Self) -> Bool { T.is_same(self, other) }
  fn sheet_text(self, beside: read Self?) -> Text { T.sheet_text(self, beside) }
  fn key_rank(self) -> i128 { T.key_rank(self) }

  fn sheet_changes(self, other: Self, place: Str) -> List<Change> {
    T.sheet_changes(self, other, place)
  }
}

Optional<T: Value> is Value {
  fn is_same(self, other: Self) -> Bool {
    value = self else return other is none
    other is some(its) and value.is_same(its)
  }

  fn sheet_text(self, beside: read Self?) -> Text {
    value = self else return "none"
    shown.present(value.sheet_text(if beside is some(some(its)) { its } else { none }))
  }

  fn sheet_changes(self, other: Self, place: Str) -> List<Change> {
    if self is some(value) and other is some(its) { return value.sheet_changes(its, place) }
    whole_change(self, other, place)
  }
}

// A key can't hold a float, so `==` is right for it. It has to be a Value all the same, and to pass
// a Value's checks, since that is how a recipe that's held in a key is found.
Set<K: Key + Value> is Value {
  fn is_same(self, other: Self) -> Bool {
    check_type<K>()
    self == other
  }

  fn sheet_text(self, _beside: read Self?) -> Text { shown.set(@map(member => label(member))) }
}

Map<K: Key + Value, V: Value> is Value {
  fn is_same(self, other: Self) -> Bool {
    claim result == every key: K {
      @has(key) == other.has(key) and if @has(key) { self[key].is_same(other[key]) }
    }

    check_type<K>()

    // Only this map's keys are visited. The sizes rule out a key that's just in the other.
    proof counts_keys(self, other)
    proof counts_keys(other, self)
    @size == other.size and @all((key, value) => other.get(key) is some(its) and value.is_same(its))
  }

  fn sheet_text(self, beside: read Self?) -> Text {
    shown.map(@map((key, value) => (label(key), value.sheet_text(beside?.get(key)))))
  }

  fn sheet_changes(self, other: Self, place: Str) -> List<Change> {
    claim result.is_empty() == every key: K {
      @has(key) == other.has(key)
        and if @has(key) {
          self[key].sheet_changes(other[key], "{place}[{key.sheet_text(none)}]").is_empty()
        }
    }

    var found = @map((key, value) => key_changes<K, V>(key, value, other.get(key), place))
    found.append(other.filter_map((key, its) => {
      if @has(key) { none } else { key_changes<K, V>(key, none, its, place) }
    }))

    in_key_order(found)
  }
}

fn label<K: Value>(key: K) -> Label { Label { rank: key.key_rank(), text: key.sheet_text(none) } }

type KeyChanges = (Label, List<Change>)

fn key_changes<K: Value, V: Value>(
  key: K,
  current: read V?,
  next: read V?,
  map: Str,
) -> KeyChanges {
  name = label(key)
  changes = entry_changes<V>(current, next, "{map}[{name.text}]")
  (name, changes)
}

// Closed keys may read alike. Their changes then decide, so that the map's own order never shows.
fn in_key_order(take found: List<KeyChanges>) -> List<Change> {
  claim result.is_empty() == every entry in old found { entry.1.is_empty() }

  found.retain(((_, changes)) => not changes.is_empty())
  found.sort()
  found.flat_map(((_, changes)) => changes)
}

proof fn counts_keys<K: Key, V>(map: Map<K, V>, larger: Map<K, V>) {
  claim if every key, _ in map { larger.has(key) } {
    map.size <= larger.size
      and if map.size == larger.size {
        every key, _ in larger { map.has(key) }
      }
  }

  if every key, _ in map { larger.has(key) } {
    pigeonhole(map.entry_list(), entry => entry.key, larger.entry_list().map(entry => entry.key))
  }
}

// These three have their own `equals`, which refusals.stet would refuse. Theirs can be trusted,
// since it only leaves out how the items are stored.
BitSet is Value {
  fn is_same(self, other: Self) -> Bool { self == other }
  fn sheet_text(self, _beside: read Self?) -> Text {
    shown.set(@list().map(member => label(member)))
  }
}

SortedSet<K: Key + Ordered + Value> is Value {
  fn is_same(self, other: Self) -> Bool {
    check_type<K>()
    self == other
  }

  fn sheet_text(self, _beside: read Self?) -> Text {
    shown.set(@iter().map(member => label(member)))
  }
}

SortedMap<K: Key + Ordered + Value, V: Value> is Value {
  fn is_same(self, other: Self) -> Bool {
    check_type<K>()
    @size == other.size
      and @iter().all((key, value) => other.get(key) is some(its) and value.is_same(its))
  }

  fn sheet_text(self, beside: read Self?) -> Text {
    shown.map(@iter().map((key, value) => (label(key), value.sheet_text(beside?.get(key)))))
  }

  fn sheet_changes(self, other: Self, place: Str) -> List<Change> {
    var found = @iter().map((key, value) => key_changes<K, V>(key, value, other.get(key), place))
    found.append(other.iter().filter_map((key, its) => {
      if @has(key) { none } else { key_changes<K, V>(key, none, its, place) }
    }))

    in_key_order(found)
  }
}

fn are_same<T: Value>(items: [T], others: [T]) -> Bool {
  claim result
    == (items.size == others.size and every at, item in items { item.is_same(others[at]) })

  if items.size != others.size { return false }
  for at, item in items {
    if not item.is_same(others[at]) { return false }
  }

  true
}

fn items_text<T: Value>(items: [T], beside: [T]?) -> Text {
  shown.list(List.filled_by(items.size, at => items[at].sheet_text(beside?.get(at))))
}

// Items are paired by position even after an insertion, as the robot calls a brush by its number.
fn item_changes<T: Value>(items: [T], others: [T], place: Str) -> List<Change> {
  claim result.is_empty()
    == (items.size == others.size
      and every at, item in items { item.sheet_changes(others[at], "{place}[{at}]").is_empty() })

  claim every at in 0..min(items.size, others.size) {
    items[at].sheet_changes(others[at], "{place}[{at}]") returns _
  }

  var changes = List<Change>()
  for at in 0..max(items.size, others.size) {
    invariant changes.is_empty()
      == (at <= min(items.size, others.size) and every done in 0..at {
        items[done].sheet_changes(others[done], "{place}[{done}]").is_empty()
      })

    invariant every done in 0..min(at, min(items.size, others.size)) {
      items[done].sheet_changes(others[done], "{place}[{done}]") returns _
    }

    changes.append(entry_changes<T>(items.get(at), others.get(at), "{place}[{at}]"))
  }

  changes
}

// Stops the build if T, or a type inside it, is refused (refusals.stet). It compares nothing.
pub fn check_type<T: Value>() { _ = are_same<T>([], []) }

// These have public parts, but a supervisor reads each as one value, and it prints in full. So this
// block has to come before those for records and variants.
every OneValue is Value {
  fn is_same(self, other: Self) -> Bool { self == other }
  fn sheet_text(self, _beside: read Self?) -> Text { "{self}" }
}

trait OneValue: Equal + Shown {}

time.Date is OneValue
time.YearMonth is OneValue
time.TimeOfDay is OneValue
time.NanoDuration is OneValue
zone.LocalTime is OneValue
uuid.Uuid is OneValue
addr.Addr is OneValue
big.Nat is OneValue
big.Integer is OneValue

every record of Value is Value {
  const skips_checked: () = refusals.check_skips(Self.facts.name, Self.facts.skipped)

  fn is_same(self, other: Self) -> Bool {
    // These stop a bad record from building (refusals.stet).
    _ = skips_checked
    _ = Self.checked_as_recipe

    for part<F> in Self {
      if not self[part].is_same(other[part]) { return false }
    }

    true
  }

  fn sheet_text(self, beside: read Self?) -> Text {
    var parts = List<Text>()
    for part<F> in Self {
      text = self[part].sheet_text(if beside is some(other) { other[part] } else { none })
      parts.push(if Self.facts.is_tuple { text } else { "{part.name}: {text}" })
    }

    if Self.facts.is_tuple { shown.tuple(parts) } else { shown.record(Self.facts.name, parts) }
  }

  fn sheet_changes(self, other: Self, place: Str) -> List<Change> {
    if Self.facts.is_tuple { return whole_change(self, other, place) }

    var changes = List<Change>()
    for part<F> in Self {
      changes.append(self[part].sheet_changes(other[part], "{place}.{part.name}"))
    }

    changes
  }
}

// A recipe with private fields has lent them by its `is Recipe` line, so it needs no other.
every Recipe is Value {
  fn is_same(self, other: Self) -> Bool {
    @compare_fields(other, "").all(field => not field.differs)
  }

  fn sheet_text(self, beside: read Self?) -> Text {
    shown.record(Self.facts.name, @field_texts(beside))
  }

  fn sheet_changes(self, other: Self, place: Str) -> List<Change> {
    @changes_by_field(other, "{place}.").flat_map(field => field.changes)
  }
}

every variant of Value is Value {
  fn is_same(self, other: Self) -> Bool {
    match self {
      for case(values) => {
        case(others) = other else return false
        for part<F> in case {
          if not values[part].is_same(others[part]) { return false }
        }

        true
      }
    }
  }

  fn sheet_text(self, beside: read Self?) -> Text {
    match self {
      for case(values) => {
        var parts = List<Text>()
        for part<F> in case {
          its: read F? = if beside is some(case(others)) { others[part] } else { none }
          parts.push(values[part].sheet_text(its))
        }

        if parts.is_empty() { case.name } else { case.name + shown.tuple(parts) }
      }
    }
  }
}

every wrapper of Value is Value {
  fn is_same(self, other: Self) -> Bool {
    for part<F> in Self {
      if not self[part].is_same(other[part]) { return false }
    }

    true
  }

  // A wrapper has just one part, which these stand for.
  fn sheet_text(self, beside: read Self?) -> Text {
    var text = ""
    for part<F> in Self {
      text = self[part].sheet_text(if beside is some(other) { other[part] } else { none })
    }

    text
  }

  fn key_rank(self) -> i128 {
    var rank: i128 = 0
    for part<F> in Self { rank = self[part].key_rank() }
    rank
  }

  fn sheet_changes(self, other: Self, place: Str) -> List<Change> {
    var changes = List<Change>()
    for part<F> in Self { changes = self[part].sheet_changes(other[part], place) }
    changes
  }
}

// A program declares these too, but each is just a number, with no fields to lend.
every Decimal is Value {
  fn is_same(self, other: Self) -> Bool { self == other }
  fn sheet_text(self, _beside: read Self?) -> Text { shown.decimal(@units, Self.places) }
}

every Index is Value {
  fn is_same(self, other: Self) -> Bool { self == other }
  fn sheet_text(self, _beside: read Self?) -> Text { "{Int(self)}" }
  fn key_rank(self) -> i128 { Int(self) }
}

// What's left has no parts to go through, such as an integer, a text or a type with private fields.
every other Comparable is Value {
  const contents_checked: () = refusals.check_opaque(OpaqueFacts {
    name: Self.facts.name,
    full_name: Self.facts.full_name,
    is_safe_string: Self.facts.has_line<SafeString>(),
    has_own_equals: Self.facts.has_line<Equal>(),  // A bare `is Equal` doesn't count as a line.
  })

  fn is_same(self, other: Self) -> Bool {
    _ = contents_checked  // This stops a bad type from building (refusals.stet).
    self == other
  }

  fn sheet_text(self, _beside: read Self?) -> Text { @printed() }
  fn key_rank(self) -> i128 { @printed_rank() }
}

// Any type that has `==`. A block can't ask for a built-in trait, so this stands for Equal.
pub trait Comparable: Equal + Printed {}

every other type is Comparable {}
