// Lists, arrays, slices and deques, whose items are paired by position.

part of values

List<T: Value> is Value {
  fn is_same(self, other: Self) -> Bool { are_same(self, other) }
  fn sheet_text(self, beside: read Self?) -> Text { items_text(self, beside) }

  fn sheet_changes(self, other: Self, place: Str) -> List<Change> {
    item_changes(self, other, place)
  }
}

Array<T: Value, n> is Value {
  fn is_same(self, other: Self) -> Bool { are_same(self, other) }
  fn sheet_text(self, beside: read Self?) -> Text { items_text(self, beside) }

  fn sheet_changes(self, other: Self, place: Str) -> List<Change> {
    item_changes(self, other, place)
  }
}

Slice<T: Value> is Value {
  fn is_same(self, other: Self) -> Bool { are_same(self, other) }
  fn sheet_text(self, beside: read Self?) -> Text { items_text(self, beside) }

  fn sheet_changes(self, other: Self, place: Str) -> List<Change> {
    item_changes(self, other, place)
  }
}

fn are_same<T: Value>(items: [T], others: [T]) -> Bool {
  claim result
    == (items.size == others.size and every at, item in items { item.is_same(others[at]) })

  if items.size != others.size { return false }
  for at, item in items {
    if not item.is_same(others[at]) { return false }
  }

  true
}

fn items_text<T: Value>(items: [T], beside: [T]?) -> Text {
  shown.list(List.filled_by(items.size, at => items[at].sheet_text(beside?.get(at))))
}

// Items are paired by position even after an insertion, as the robot calls a brush by its number.
fn item_changes<T: Value>(items: [T], others: [T], place: Str) -> List<Change> {
  claim result.is_empty()
    == (items.size == others.size
      and every at, item in items { item.sheet_changes(others[at], "{place}[{at}]").is_empty() })

  claim every at in 0..min(items.size, others.size) {
    items[at].sheet_changes(others[at], "{place}[{at}]") returns _
  }

  var changes = List<Change>()
  for at in 0..max(items.size, others.size) {
    invariant changes.is_empty()
      == (at <= min(items.size, others.size) and every done in 0..at {
        items[done].sheet_changes(others[done], "{place}[{done}]").is_empty()
      })

    invariant every done in 0..min(at, min(items.size, others.size)) {
      items[done].sheet_changes(others[done], "{place}[{done}]") returns _
    }

    changes.append(entry_changes<T>(items.get(at), others.get(at), "{place}[{at}]"))
  }

  changes
}

// These repeat the three functions above, and have to agree with them. A deque's items may wrap
// round the end of its memory, so it can't be passed as a slice, and copying it would be slower.
// A trait for both can't carry the proofs, since an importer would have to prove its claims too.
Deque<T: Value> is Value {
  fn is_same(self, other: Self) -> Bool {
    claim result
      == (@size == other.size and every at, item in @items() { item.is_same(other.items()[at]) })

    if @size != other.size { return false }
    for at, item in self {
      if not item.is_same(other[at]) { return false }
    }

    true
  }

  fn sheet_text(self, beside: read Self?) -> Text {
    var texts = List<Text>()
    for at, item in self { texts.push(item.sheet_text(beside?.get(at))) }
    shown.list(texts)
  }

  fn sheet_changes(self, other: Self, place: Str) -> List<Change> {
    claim result.is_empty()
      == (@size == other.size and every at in 0..@size {
        @items()[at].sheet_changes(other.items()[at], "{place}[{at}]").is_empty()
      })

    var changes = List<Change>()
    for at in 0..max(@size, other.size) {
      invariant changes.is_empty()
        == (at <= min(@size, other.size) and every done in 0..at {
          @items()[done].sheet_changes(other.items()[done], "{place}[{done}]").is_empty()
        })

      changes.append(entry_changes<T>(@get(at), other.get(at), "{place}[{at}]"))
    }

    changes
  }
}
