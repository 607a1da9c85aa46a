// Sets, which are one value, and maps, whose entries are paired by key.

part of values

// A key can't hold a float, so `==` is right for it. It has to be a Value all the same, and to pass
// a Value's checks, since that is how a recipe that's held in a key is found.
Set<K: Key + Value> is Value {
  fn is_same(self, other: Self) -> Bool {
    check_type<K>()
    self == other
  }

  fn sheet_text(self, _beside: read Self?) -> Text { shown.set(@map(member => label(member))) }
}

// BitSet, SortedSet and SortedMap have their own `equals`, so they'd be refused without these
// lines. Theirs can be trusted, since it only leaves out how the items are stored.
BitSet is Value {
  fn is_same(self, other: Self) -> Bool { self == other }
  fn sheet_text(self, _beside: read Self?) -> Text {
    shown.set(@list().map(member => label(member)))
  }
}

SortedSet<K: Key + Ordered + Value> is Value {
  fn is_same(self, other: Self) -> Bool {
    check_type<K>()
    self == other
  }

  fn sheet_text(self, _beside: read Self?) -> Text {
    shown.set(@iter().map(member => label(member)))
  }
}

Map<K: Key + Value, V: Value> is Value {
  fn is_same(self, other: Self) -> Bool {
    claim result == every key: K {
      @has(key) == other.has(key) and if @has(key) { self[key].is_same(other[key]) }
    }

    check_type<K>()

    // Only this map's keys are visited. The sizes rule out a key that's just in the other.
    proof counts_keys(self, other)
    proof counts_keys(other, self)
    @size == other.size and @all((key, value) => other.get(key) is some(its) and value.is_same(its))
  }

  fn sheet_text(self, beside: read Self?) -> Text {
    shown.map(@map((key, value) => (label(key), value.sheet_text(beside?.get(key)))))
  }

  fn sheet_changes(self, other: Self, place: Str) -> List<Change> {
    claim result.is_empty() == every key: K {
      @has(key) == other.has(key)
        and if @has(key) {
          self[key].sheet_changes(other[key], "{place}[{key.sheet_text(none)}]").is_empty()
        }
    }

    var found = @map((key, value) => key_changes<K, V>(key, value, other.get(key), place))
    found.append(other.filter_map((key, its) => {
      if @has(key) { none } else { key_changes<K, V>(key, none, its, place) }
    }))

    in_key_order(found)
  }
}

// This repeats Map's three methods, and has to agree with them. The two types share no trait for
// going through their entries, Map's proofs rest on its own methods, and copying this into a Map
// would be slower. So the copy is just the calls that find the entries, and the rest is below.
SortedMap<K: Key + Ordered + Value, V: Value> is Value {
  fn is_same(self, other: Self) -> Bool {
    check_type<K>()
    @size == other.size
      and @iter().all((key, value) => other.get(key) is some(its) and value.is_same(its))
  }

  fn sheet_text(self, beside: read Self?) -> Text {
    shown.map(@iter().map((key, value) => (label(key), value.sheet_text(beside?.get(key)))))
  }

  fn sheet_changes(self, other: Self, place: Str) -> List<Change> {
    var found = @iter().map((key, value) => key_changes<K, V>(key, value, other.get(key), place))
    found.append(other.iter().filter_map((key, its) => {
      if @has(key) { none } else { key_changes<K, V>(key, none, its, place) }
    }))

    in_key_order(found)
  }
}

fn label<K: Value>(key: K) -> Label { Label { rank: key.key_rank(), text: key.sheet_text(none) } }

type KeyChanges = (Label, List<Change>)

fn key_changes<K: Value, V: Value>(
  key: K,
  current: read V?,
  next: read V?,
  map: Str,
) -> KeyChanges {
  name = label(key)
  changes = entry_changes<V>(current, next, "{map}[{name.text}]")
  (name, changes)
}

// Closed keys may read alike. Their changes then decide, so that the map's own order never shows.
fn in_key_order(take found: List<KeyChanges>) -> List<Change> {
  claim result.is_empty() == every entry in old found { entry.1.is_empty() }

  found.retain(((_, changes)) => not changes.is_empty())
  found.sort()
  found.flat_map(((_, changes)) => changes)
}

proof fn counts_keys<K: Key, V>(map: Map<K, V>, larger: Map<K, V>) {
  claim if every key, _ in map { larger.has(key) } {
    map.size <= larger.size
      and if map.size == larger.size {
        every key, _ in larger { map.has(key) }
      }
  }

  if every key, _ in map { larger.has(key) } {
    pigeonhole(map.entry_list(), entry => entry.key, larger.entry_list().map(entry => entry.key))
  }
}
