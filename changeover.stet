// Compares two robot paint recipes field by field, and lists the steps that take a robot from one
// to the other. A sheet adds what each step changes, from what to what.

pub module

must be proved

import type_parts { Refused }
import ./plan { Field }
import ./refusals
import ./sheets { FieldChanges }
import ./shown
import ./values

pub type Step = plan.Step
pub type Action = plan.Action
pub type Sheet = sheets.Sheet
pub type SheetStep = sheets.SheetStep
pub type Change = sheets.Change

// What a recipe's field can hold, which is anything that has `==` and can't hide a change. Only a
// generic recipe has to name this, as in `Coat<T: Value> is Recipe`.
pub trait Value = values.Value

// Marks a field that touches the paint path, with all that it holds. A field with no mark is a
// parameter, unless it's a recipe itself. Then that recipe's own marks count.
pub type Mark = wetted

// A record becomes a recipe by a line that marks its wetted fields:
//
//     Basecoat is Recipe {
//       may read
//       color as :wetted, hose_set as :wetted
//     }
pub trait Recipe reads {
  note Mark

  // This stops the build if the recipe is refused. refusals.stet says how.
  internal const checked: ()

  // Returns an entry for each field, in the order that they're declared. An inner recipe with no
  // mark has its own fields' entries in its place, under names such as `bell.speed`. `prefix` is
  // the path to this recipe, such as "bell.", and begins each name.
  internal compare_fields(self, other: Self, prefix: Str) -> List<Field> uses nothing

  // Returns the changes in each field that `compare_fields` lists. It's a pass of its own, so that
  // plain steps don't pay for it.
  internal changes_by_field(self, other: Self, prefix: Str) -> List<FieldChanges> uses nothing

  // Returns each field as it's shown in a whole record, such as `flow: 200`. `beside` is as in
  // Value's `sheet_text`.
  internal field_texts(self, beside: read Self?) -> List<Text> uses nothing
}

// Three loops here ask whether a field is wetted, in the same words. `compare_fields` and
// `changes_by_field` have to agree, which proved.stet checks. They can't share a function, since
// Stet would then build both branches for each field, and that changes which refusals are reported
// and at which line.
every record of Value is Recipe {
  checked = check()

  // refusals.stet lists these, and says why their order matters and why each `fail` is here.
  fn check() fails Refused {
    recipe = Self.facts.name
    refusals.check_package_name()
    if Self.facts.is_tuple { fail refusals.tuple_as_recipe() }
    if not Self.facts.has_line { fail refusals.no_recipe_line(recipe) }
    refusals.check_skips(recipe, Self.facts.skipped)

    for part<F> in Self {
      values.check_type<F>()
      is_wetted = part.note is some(:wetted)
      if not is_wetted and not F.is_recipe and F.facts.leads_to<Recipe>() {
        fail refusals.ignored_marks(recipe, part.name, part.place)
      }
    }
  }

  fn compare_fields(self, other: Self, prefix: Str) -> List<Field> {
    _ = Self.checked  // This stops a bad recipe from building (refusals.stet).

    var fields = List<Field>()
    for part<F> in Self {
      is_wetted = part.note is some(:wetted)
      if not is_wetted and F.is_recipe {
        fields.append(self[part].compare_inner_fields(other[part], "{prefix}{part.name}."))
      } else {
        differs = not self[part].is_same(other[part])
        fields.push(Field { name: "{prefix}{part.name}", is_wetted, differs })
      }
    }

    fields
  }

  fn changes_by_field(self, other: Self, prefix: Str) -> List<FieldChanges> {
    var fields = List<FieldChanges>()
    for part<F> in Self {
      name = "{prefix}{part.name}"
      is_wetted = part.note is some(:wetted)
      if not is_wetted and F.is_recipe {
        fields.append(self[part].changes_by_inner_field(other[part], "{name}."))
      } else {
        changes = self[part].sheet_changes(other[part], name)
        fields.push(FieldChanges { name, changes })
      }
    }

    fields
  }

  // This repeats the loop in a record's `sheet_text`. A line lends private fields to just its own
  // trait's block, so a recipe with no `is Value` line can only be read here.
  fn field_texts(self, beside: read Self?) -> List<Text> {
    var texts = List<Text>()
    for part<F> in Self {
      text = self[part].sheet_text(if beside is some(other) { other[part] } else { none })
      texts.push(shown.field(part.name, text))
    }

    texts
  }
}

// A loop over fields can't ask which type each one has, so every Value says whether it's a recipe.
internal trait MaybeRecipe {
  const is_recipe: Bool

  // These are Recipe's `checked`, `compare_fields` and `changes_by_field`. Any other type has
  // nothing for them to do.
  const checked_as_recipe: ()
  compare_inner_fields(self, other: Self, prefix: Str) -> List<Field> uses nothing
  changes_by_inner_field(self, other: Self, prefix: Str) -> List<FieldChanges> uses nothing
}

// This only fits a type that has an `is Recipe` line.
every Recipe is MaybeRecipe {
  is_recipe = true
  checked_as_recipe = Self.checked

  fn compare_inner_fields(self, other: Self, prefix: Str) -> List<Field> {
    @compare_fields(other, prefix)
  }

  fn changes_by_inner_field(self, other: Self, prefix: Str) -> List<FieldChanges> {
    @changes_by_field(other, prefix)
  }
}

every other type is MaybeRecipe {
  is_recipe = false
  checked_as_recipe = ()

  fn compare_inner_fields(self, _other: Self, _prefix: Str) -> List<Field> { [] }
  fn changes_by_inner_field(self, _other: Self, _prefix: Str) -> List<FieldChanges> { [] }
}

// Returns the steps that take a robot from one recipe to the next. If a wetted field differs, they
// begin with a full flush and a refill. Then each other field that differs is adjusted, in the
// order that they're declared.
pub fn steps<R: Recipe>(current: R, next: R) -> List<Step> {
  spec fields = current.compare_fields(next, "")

  claim plan.flushes_when_needed(fields, result)
  claim plan.covers_each_change(fields, result)
  claim plan.names_the_right_fields(fields, result)
  claim plan.adjusts_in_field_order(fields, result)
  claim plan.is_in_order(result)
  claim if fields.all(field => not field.differs) { result.is_empty() }

  plan.steps_for(current.compare_fields(next, ""))
}

// Returns the same steps for a supervisor to review, each with the places that it changes and their
// old and new values. It shows private fields too, if their line lends them.
pub fn sheet<R: Recipe>(current: R, next: R) -> Sheet {
  spec fields = current.compare_fields(next, "")
  spec found = current.changes_by_field(next, "")

  claim result.steps.map(entry => entry.step) == steps(current, next)
  claim sheets.lists_changes_by_step(found, result)
  claim if sheets.explains(found, fields) {
    every entry in result.steps { entry.changes.is_empty() == (entry.step.action == :flush) }
  }

  plain = steps(current, next)
  reviewed = sheets.sheet_for(plain, current.changes_by_field(next, ""))
  proof sheets.leaves_no_step_empty(fields, plain, found, reviewed)
  reviewed
}
