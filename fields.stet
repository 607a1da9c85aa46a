// Goes through a recipe's fields, to check them, compare them and find their changes. Stet only
// lets a trait's own module do that, so this is a part of changeover.stet.

part of changeover

// Three loops here ask whether a field is wetted, in the same words. `compare_fields` and
// `changes_by_field` have to agree, which proved.stet checks. They can't share a function, since
// Stet would then build both branches for each field, and that changes which refusals are reported
// and at which line.
every record of Value is Recipe {
  checked = check()

  // refusals.stet lists these, and says why their order matters and why each `fail` is here.
  fn check() fails Refused {
    recipe = Self.facts.name
    refusals.check_package_name()
    if Self.facts.is_tuple { fail refusals.tuple_as_recipe() }
    if not Self.facts.has_line { fail refusals.no_recipe_line(recipe) }
    refusals.check_skips(recipe, Self.facts.skipped)

    for part<F> in Self {
      values.check_type<F>()
      is_wetted = part.note is some(:wetted)
      if not is_wetted and not F.is_recipe and F.facts.leads_to<Recipe>() {
        fail refusals.ignored_marks(recipe, part.name, part.place)
      }
    }
  }

  fn compare_fields(self, other: Self, prefix: Str) -> List<Field> {
    _ = Self.checked  // This stops a bad recipe from building (refusals.stet).

    var fields = List<Field>()
    for part<F> in Self {
      is_wetted = part.note is some(:wetted)
      if not is_wetted and F.is_recipe {
        fields.append(self[part].compare_inner_fields(other[part], "{prefix}{part.name}."))
      } else {
        differs = not self[part].is_same(other[part])
        fields.push(Field { name: "{prefix}{part.name}", is_wetted, differs })
      }
    }

    fields
  }

  fn changes_by_field(self, other: Self, prefix: Str) -> List<FieldChanges> {
    var fields = List<FieldChanges>()
    for part<F> in Self {
      name = "{prefix}{part.name}"
      is_wetted = part.note is some(:wetted)
      if not is_wetted and F.is_recipe {
        fields.append(self[part].changes_by_inner_field(other[part], "{name}."))
      } else {
        changes = self[part].sheet_changes(other[part], name)
        fields.push(FieldChanges { name, changes })
      }
    }

    fields
  }

  // This repeats the loop in a record's `sheet_text`. A line lends private fields to just its own
  // trait's block, so a recipe with no `is Value` line can only be read here.
  fn field_texts(self, beside: read Self?) -> List<Text> {
    var texts = List<Text>()
    for part<F> in Self {
      text = self[part].sheet_text(if beside is some(other) { other[part] } else { none })
      texts.push(shown.field(part.name, text))
    }

    texts
  }
}

// A loop over fields can't ask which type each one has, so every Value says whether it's a recipe.
internal trait MaybeRecipe {
  const is_recipe: Bool

  // These are Recipe's `checked`, `compare_fields` and `changes_by_field`. Any other type has
  // nothing for them to do.
  const checked_as_recipe: ()
  compare_inner_fields(self, other: Self, prefix: Str) -> List<Field> uses nothing
  changes_by_inner_field(self, other: Self, prefix: Str) -> List<FieldChanges> uses nothing
}

// This only fits a type that has an `is Recipe` line.
every Recipe is MaybeRecipe {
  is_recipe = true
  checked_as_recipe = Self.checked

  fn compare_inner_fields(self, other: Self, prefix: Str) -> List<Field> {
    @compare_fields(other, prefix)
  }

  fn changes_by_inner_field(self, other: Self, prefix: Str) -> List<FieldChanges> {
    @changes_by_field(other, prefix)
  }
}

every other type is MaybeRecipe {
  is_recipe = false
  checked_as_recipe = ()

  fn compare_inner_fields(self, _other: Self, _prefix: Str) -> List<Field> { [] }
  fn changes_by_inner_field(self, _other: Self, _prefix: Str) -> List<FieldChanges> { [] }
}
