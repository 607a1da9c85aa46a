// The types that have no line of their own, which go by their shape. The first block here that fits
// a type is the only one that's tried, so their order matters.

part of values

// These have public parts, but a supervisor reads each as one value, and it prints in full. So this
// block has to come before those for records and variants.
every OneValue is Value {
  fn is_same(self, other: Self) -> Bool { self == other }
  fn sheet_text(self, _beside: read Self?) -> Text { "{self}" }
}

trait OneValue: Equal + Shown {}

time.Date is OneValue
time.YearMonth is OneValue
time.TimeOfDay is OneValue
time.NanoDuration is OneValue
zone.LocalTime is OneValue
uuid.Uuid is OneValue
addr.Addr is OneValue
big.Nat is OneValue
big.Integer is OneValue

every record of Value is Value {
  const skips_checked: () = refusals.check_skips(Self.facts.name, Self.facts.skipped)

  fn is_same(self, other: Self) -> Bool {
    // These stop a bad record from building (refusals.stet).
    _ = skips_checked
    _ = Self.checked_as_recipe

    for part<F> in Self {
      if not self[part].is_same(other[part]) { return false }
    }

    true
  }

  // Recipe's `field_texts` has this loop too, and says why.
  fn sheet_text(self, beside: read Self?) -> Text {
    var parts = List<Text>()
    for part<F> in Self {
      text = self[part].sheet_text(if beside is some(other) { other[part] } else { none })
      parts.push(if Self.facts.is_tuple { text } else { shown.field(part.name, text) })
    }

    if Self.facts.is_tuple { shown.tuple(parts) } else { shown.record(Self.facts.name, parts) }
  }

  fn sheet_changes(self, other: Self, place: Str) -> List<Change> {
    if Self.facts.is_tuple { return whole_change(self, other, place) }

    var changes = List<Change>()
    for part<F> in Self {
      changes.append(self[part].sheet_changes(other[part], "{place}.{part.name}"))
    }

    changes
  }
}

// A recipe with private fields has lent them by its `is Recipe` line, so it needs no other.
every Recipe is Value {
  fn is_same(self, other: Self) -> Bool {
    @compare_fields(other, "").all(field => not field.differs)
  }

  fn sheet_text(self, beside: read Self?) -> Text {
    shown.record(Self.facts.name, @field_texts(beside))
  }

  fn sheet_changes(self, other: Self, place: Str) -> List<Change> {
    @changes_by_field(other, "{place}.").flat_map(field => field.changes)
  }
}

every variant of Value is Value {
  fn is_same(self, other: Self) -> Bool {
    match self {
      for case(values) => {
        case(others) = other else return false
        for part<F> in case {
          if not values[part].is_same(others[part]) { return false }
        }

        true
      }
    }
  }

  fn sheet_text(self, beside: read Self?) -> Text {
    match self {
      for case(values) => {
        var parts = List<Text>()
        for part<F> in case {
          its: read F? = if beside is some(case(others)) { others[part] } else { none }
          parts.push(values[part].sheet_text(its))
        }

        if parts.is_empty() { case.name } else { case.name + shown.tuple(parts) }
      }
    }
  }
}

every wrapper of Value is Value {
  fn is_same(self, other: Self) -> Bool {
    for part<F> in Self {
      if not self[part].is_same(other[part]) { return false }
    }

    true
  }

  // A wrapper has just one part, which these stand for.
  fn sheet_text(self, beside: read Self?) -> Text {
    var text = ""
    for part<F> in Self {
      text = self[part].sheet_text(if beside is some(other) { other[part] } else { none })
    }

    text
  }

  fn key_rank(self) -> i128 {
    var rank: i128 = 0
    for part<F> in Self { rank = self[part].key_rank() }
    rank
  }

  fn sheet_changes(self, other: Self, place: Str) -> List<Change> {
    var changes = List<Change>()
    for part<F> in Self { changes = self[part].sheet_changes(other[part], place) }
    changes
  }
}

// A program declares these too, but each is just a number, with no fields to lend.
every Decimal is Value {
  fn is_same(self, other: Self) -> Bool { self == other }
  fn sheet_text(self, _beside: read Self?) -> Text { shown.decimal(@units, Self.places) }
}

every Index is Value {
  fn is_same(self, other: Self) -> Bool { self == other }
  fn sheet_text(self, _beside: read Self?) -> Text { "{Int(self)}" }
  fn key_rank(self) -> i128 { Int(self) }
}

every BuiltInInteger is Value {
  fn is_same(self, other: Self) -> Bool { self == other }
  fn sheet_text(self, _beside: read Self?) -> Text { "{@widened()}" }
  fn key_rank(self) -> i128 { @widened() }
}

// No built-in trait covers these, so each has a line.
trait BuiltInInteger: Equal { widened(self) -> i128 uses nothing }

Int is BuiltInInteger {
  fn widened(self) -> i128 { self }
}

i8 is BuiltInInteger {
  fn widened(self) -> i128 { self }
}

i16 is BuiltInInteger {
  fn widened(self) -> i128 { self }
}

i32 is BuiltInInteger {
  fn widened(self) -> i128 { self }
}

i128 is BuiltInInteger {
  fn widened(self) -> i128 { self }
}

u8 is BuiltInInteger {
  fn widened(self) -> i128 { self }
}

u16 is BuiltInInteger {
  fn widened(self) -> i128 { self }
}

u32 is BuiltInInteger {
  fn widened(self) -> i128 { self }
}

u64 is BuiltInInteger {
  fn widened(self) -> i128 { self }
}

// What's left has no parts to go through, such as a text or a type with private fields.
every other Comparable is Value {
  const contents_checked: () = refusals.check_opaque(OpaqueFacts {
    name: Self.facts.name,
    full_name: Self.facts.full_name,
    is_safe_string: Self.facts.has_line<SafeString>(),
    has_own_equals: Self.facts.has_line<Equal>(),  // A bare `is Equal` doesn't count as a line.
  })

  fn is_same(self, other: Self) -> Bool {
    _ = contents_checked  // This stops a bad type from building (refusals.stet).
    self == other
  }

  fn sheet_text(self, _beside: read Self?) -> Text { @printed() }
}

// Any type that has `==`. A block can't ask for a built-in trait, so this stands for Equal.
pub trait Comparable: Equal + Printed {}

every other type is Comparable {}
