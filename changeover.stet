// Compares two robot paint recipes field by field, and lists the steps that take a robot from one
// to the other. A sheet adds what each step changes, from what to what.

pub module

part fields

must be proved

import type_parts { Refused }
import ./plan { Field }
import ./refusals
import ./sheets { FieldChanges }
import ./shown
import ./values

// Returns the steps that take a robot from one recipe to the next. If a wetted field differs, they
// begin with a full flush and a refill. Then each other field that differs is adjusted, in the
// order that they're declared.
pub fn steps<R: Recipe>(current: R, next: R) -> List<Step> {
  spec fields = current.compare_fields(next, "")

  claim plan.flushes_when_needed(fields, result)
  claim plan.covers_each_change(fields, result)
  claim plan.names_the_right_fields(fields, result)
  claim plan.adjusts_in_field_order(fields, result)
  claim plan.is_in_order(result)
  claim if fields.all(field => not field.differs) { result.is_empty() }

  plan.steps_for(current.compare_fields(next, ""))
}

// Returns the same steps for a supervisor to review, each with the places that it changes and their
// old and new values. It shows private fields too, if their line lends them.
pub fn sheet<R: Recipe>(current: R, next: R) -> Sheet {
  spec fields = current.compare_fields(next, "")
  spec found = current.changes_by_field(next, "")

  claim result.steps.map(entry => entry.step) == steps(current, next)
  claim sheets.lists_changes_by_step(found, result)
  claim if sheets.explains(found, fields) {
    every entry in result.steps { entry.changes.is_empty() == (entry.step.action == :flush) }
  }

  plain = steps(current, next)
  reviewed = sheets.sheet_for(plain, current.changes_by_field(next, ""))
  proof sheets.leaves_no_step_empty(fields, plain, found, reviewed)
  reviewed
}

pub type Step = plan.Step
pub type Action = plan.Action
pub type Sheet = sheets.Sheet
pub type SheetStep = sheets.SheetStep
pub type Change = sheets.Change

// Marks a field that touches the paint path, with all that it holds. A field with no mark is a
// parameter, unless it's a recipe itself. Then that recipe's own marks count.
pub type Mark = wetted

// What a recipe's field can hold, which is anything that has `==` and can't hide a change. Only a
// generic recipe has to name this, as in `Coat<T: Value> is Recipe`.
pub trait Value = values.Value

// A record becomes a recipe by a line that marks its wetted fields:
//
//     Basecoat is Recipe {
//       may read
//       color as :wetted, hose_set as :wetted
//     }
pub trait Recipe reads {
  note Mark

  // The rest is the package's own, and fields.stet gives it.

  // This stops the build if the recipe is refused. refusals.stet says how.
  internal const checked: ()

  // Returns an entry for each field, in the order that they're declared. An inner recipe with no
  // mark has its own fields' entries in its place, under names such as `bell.speed`. `prefix` is
  // the path to this recipe, such as "bell.", and begins each name.
  internal compare_fields(self, other: Self, prefix: Str) -> List<Field> uses nothing

  // Returns the changes in each field that `compare_fields` lists. It's a pass of its own, so that
  // plain steps don't pay for it.
  internal changes_by_field(self, other: Self, prefix: Str) -> List<FieldChanges> uses nothing

  // Returns each field as it's shown in a whole record, such as `flow: 200`. `beside` is as in
  // Value's `sheet_text`.
  internal field_texts(self, beside: read Self?) -> List<Text> uses nothing
}
