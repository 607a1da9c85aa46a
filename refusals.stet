// Says what's refused, and in what words. A type is refused if a changeover could silently leave
// out a change in it.
//
// ## What's checked, and in what order
// A recipe is refused if:
//
//     this package was added under another name    check_package_name
//     it's a tuple                                 tuple_as_recipe
//     it has no `is Recipe` line                   no_recipe_line
//     its line skips a field                       check_skips
//     a parameter holds a recipe somewhere inside  ignored_marks
//
// A record inside a recipe gets `check_skips` too, and a type that can't be opened gets
// `check_opaque`.
//
// The order never decides whether a program builds. But each type's checks stop at its first fault,
// so it does decide what the author is told. A tuple has no line either, and can't be given one.
// If several types are at fault, Stet chooses which to report.
//
// Three of the recipe's refusals are just words here, and its own `check` fails with them. Stet
// drops the code after a `fail` that it sees is certain. If a helper failed, the recipe's check
// would go on to name its fields' types, and a fault in one of those would hide the recipe's own.
//
// ## How a refusal stops the build
// Constants are worked out as a program is built, and one that fails with `Refused` stops it. So
// each check is the value of a constant of type (), and costs nothing at run time:
//
//     checked           for each recipe
//     skips_checked     for each record in a recipe
//     contents_checked  for each type in a recipe that can't be opened
//     name_checked      once, for this copy of the package
//
// Stet works out `name_checked` unasked, and `checked` for each `is Recipe` line that isn't
// generic. So a package of recipes is checked by its author, who can still lend its records. In
// every other case, a constant is only worked out if some code that's built names it. That's the
// job of these lines, which do nothing when they run. Without one, a bad recipe would build.
//
//     _ = Self.checked            in `compare_fields`, for a generic recipe or a type with no line
//     _ = Self.checked_as_recipe  in a record's `is_same`, for a generic recipe in a marked field
//     _ = skips_checked           in a record's `is_same`
//     _ = contents_checked        in the `is_same` of a type that can't be opened
//     check_type<T>()             for a key, or a recipe's field, since no other code may build
//                                 its `is_same`

import type_parts { Place, Refused }
import ./full_names
import ./must_be_added_as/shop/changeover as naming

// A program only sees this refusal's words if it comes from a recipe's own check.
pub fn check_package_name() fails Refused { naming.refuse_other_names() }

pub fn tuple_as_recipe() -> Refused {
  Refused { message: "A tuple can't be a recipe, since its fields have no names." }
}

pub fn no_recipe_line(recipe: Str) -> Refused {
  Refused {
    message: "{recipe} doesn't say which of its fields are wetted. "
      + "Write a line such as `{recipe} is Recipe \{ may read; color as :wetted }`.",
  }
}

pub fn ignored_marks(recipe: Str, field: Str, at: Place) -> Refused {
  Refused {
    message: "{recipe}.{field} holds another recipe, whose marks would be ignored. "
      + "Marks only count in a recipe that's directly a field of another. "
      + "So give it a field of its own, write an `is Recipe` line for each record that "
      + "holds it, or mark {field} as wetted.",
    at,
  }
}

// This is for a recipe's line, and for the `is Value` line of any record inside a recipe.
pub fn check_skips(name: Str, skipped: [Str]) fails Refused {
  if skipped.first() is some(field) {
    fail Refused { message: "{name} skips {field}, so a change to it would be in no step." }
  }
}

// A type with no parts that the package can go through, such as a text or a record that doesn't
// lend its fields. Only a trait's own blocks can read a type's facts, so they're passed in this.
pub data OpaqueFacts { name: Text, full_name: Text, is_safe_string: Bool, has_own_equals: Bool }

// The faults that lending wouldn't cure come first, since the last two messages advise it.
pub fn check_opaque(opaque: OpaqueFacts) fails Refused {
  name = opaque.name
  is_programs_own = full_names.is_programs_own(opaque.full_name)

  // These two can hold any type of the program's, where it can be neither checked nor lent.
  if full_names.is_stored_function(opaque.full_name) {
    fail Refused {
      message: "A stored function could hide a change in its arguments. "
        + "Keep the values themselves in the recipe.",
    }
  }

  if not is_programs_own and full_names.takes_a_type(opaque.full_name) {
    fail Refused {
      message: "{name} is another package's closed record, and its contents could hide a change. "
        + "Keep the values themselves in the recipe.",
    }
  }

  // No line can lend a safe string's text, and its own way of printing may leave out a part.
  if is_programs_own and opaque.is_safe_string {
    fail Refused {
      message: "{name} is a safe string, whose text a sheet can't show. "
        + "Keep the text itself in the recipe.",
    }
  }

  if opaque.has_own_equals {
    fail Refused {
      message: "{name} has its own `equals`, which could hide a change. "
        + "Lend its fields with `{name} is Value \{ may read }`, or keep its contents in a record.",
    }
  }

  // Nothing in here can be checked, so it could hold a recipe, a NaN or a type with its own
  // `equals`. Another package's that takes no type is let through, as a date is, since only that
  // package could lend it.
  if is_programs_own {
    fail Refused {
      message: "{name} doesn't lend its contents, which could hide a change. "
        + "Write `{name} is Value \{ may read }` in its module.",
    }
  }
}
