// Puts each field's changes under the step that names it. Nothing here depends on the recipe's
// type.

import ./plan { Field, Step }

// One place that differs, such as `brushes[17].flow`, with its value in each recipe.
pub data Change { place: Text, old_value: Text, new_value: Text }

Change is Ordered

Change is Shown {
  fn text(self) -> Text { "{@place}: {@old_value} -> {@new_value}" }
}

// The changes in one field, under the name that a step gives it.
pub data FieldChanges { name: Text, changes: List<Change> }

// A step, with the changes in the fields that it names. The flush has none.
pub data SheetStep { step: Step, changes: List<Change> }

SheetStep is Shown {
  fn text(self) -> Text {
    var lines = "{@step}"
    for change in @changes { lines.add("\n  {change}") }
    lines
  }
}

pub data Sheet { steps: List<SheetStep> }

Sheet is Shown {
  fn text(self) -> Text { @steps.map(step => "{step}").join("\n") }
}

pub fn sheet_for(steps: [Step], take fields: List<FieldChanges>) -> Sheet {
  claim result.steps.map(entry => entry.step) == steps
  claim lists_changes_by_step(old fields, result)

  var by_name = Map<Text, List<Change>>()
  for at, field in take fields {
    invariant every name: Text {
      (by_name.get(name) else []) == changes_named((old fields)[..at], name)
    }

    by_name.get_or_insert(field.name, []).append(field.changes)
  }

  Sheet {
    steps: steps.map(step => SheetStep {
      step,
      changes: step.fields.flat_map(name => by_name[name]),
    }),
  }
}

// Each step has the changes of the fields that it names, in the order of its names, and no others.
pub spec fn lists_changes_by_step(fields: [FieldChanges], sheet: Sheet) -> Bool {
  every entry in sheet.steps {
    entry.changes == entry.step.fields.flat_map(name => changes_named(fields, name))
  }
}

spec fn changes_named(fields: [FieldChanges], name: Text) -> [Change] {
  fields.filter(field => field.name == name).flat_map(field => field.changes)
}

// Both passes find the same fields, and one has changes just when it differs.
pub spec fn explains(found: [FieldChanges], fields: [Field]) -> Bool {
  found.size == fields.size and every at, field in fields {
    found[at].name == field.name and found[at].changes.is_empty() != field.differs
  }
}

// The flush names no field. Any other step names one that differs, and so has a change.
pub proof fn leaves_no_step_empty(
  fields: [Field],
  steps: [Step],
  found: [FieldChanges],
  sheet: Sheet,
) {
  require plan.names_the_right_fields(fields, steps), plan.adjusts_in_field_order(fields, steps)
  require plan.flushes_when_needed(fields, steps), plan.is_in_order(steps)
  require plan.covers_each_change(fields, steps)
  require lists_changes_by_step(found, sheet)
  require sheet.steps.map(entry => entry.step) == steps
  claim if explains(found, fields) {
    every entry in sheet.steps { entry.changes.is_empty() == (entry.step.action == :flush) }
  }

  if not explains(found, fields) { return }
  prove every at, entry in sheet.steps {
    entry.changes.is_empty() == (entry.step.action == :flush)
  } by {
    prove entry.step == steps[at]
    if entry.step.action != :flush {
      prove entry.step.fields.size > 0
      spec name = entry.step.fields[0]
      prove steps[at].fields.count(named => named == name) > 0
      prove plan.times_named(steps, name) > 0
      prove any field in fields { field.differs and field.name == name }
      has_changes(fields, found, name)
    }
  }
}

proof fn has_changes(fields: [Field], found: [FieldChanges], name: Text) {
  require explains(found, fields), any field in fields { field.differs and field.name == name }
  claim changes_named(found, name).size > 0
}
