// Each copy of this package has a Recipe trait of its own, and can't see another copy's marks. So
// they all insist on one name, under which a program and its vendors share a copy.
//
// Stet hides the words of a refusal that's inside a package, and only shows which file it's in.
// That's why this file's path says what to do.

import type_parts { Refused }

// This stops any program that has this copy, even if all its recipes are generic (refusals.stet).
pub const name_checked: () = refuse_other_names_unless_publishing()

// `stet publish` tries the package out as author/changeover, in a program that has no recipes.
fn refuse_other_names_unless_publishing() fails Refused {
  if own_name() != "author/changeover" { refuse_other_names() }
}

pub fn refuse_other_names() fails Refused {
  if own_name() is not "shop/changeover" | "." {
    fail Refused {
      message: "This package was added as {own_name()}, so a project that has it "
        + "under another name would ignore these marks. "
        + "Add it with `stet add PATH shop/changeover`, and import it by that name.",
    }
  }
}

// This is "." in the package's own project.
fn own_name() -> Text {
  full_name_of<Here>().trim_suffix("/must_be_added_as/shop/changeover.Here")
}

data Here {}

trait Named { const full_name: Text }

every other type is Named {
  full_name = Self.facts.full_name
}

fn full_name_of<T: Named>() -> Text { T.full_name }
