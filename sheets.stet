// Puts each field's changes under the step that names it. Nothing here depends on the recipe's
// type.

import ./plan { Step }

// One place that differs, such as `brushes[17].flow`, with its value in each recipe.
pub data Change { place: Text, old_value: Text, new_value: Text }

Change is Ordered

Change is Shown {
  fn text(self) -> Text { "{@place}: {@old_value} -> {@new_value}" }
}

// The changes in one field, under the name that a step gives it.
pub data FieldChanges { name: Text, changes: List<Change> }

// A step, with the changes in the fields that it names. The flush has none.
pub data SheetStep { step: Step, changes: List<Change> }

SheetStep is Shown {
  fn text(self) -> Text {
    var lines = "{@step}"
    for change in @changes { lines.add("\n  {change}") }
    lines
  }
}

pub data Sheet { steps: List<SheetStep> }

Sheet is Shown {
  fn text(self) -> Text { @steps.map(step => "{step}").join("\n") }
}

pub fn sheet_for(steps: [Step], take fields: List<FieldChanges>) -> Sheet {
  var by_name = Map<Text, List<Change>>()
  for field in take fields { by_name[field.name] = field.changes }

  Sheet {
    steps: steps.map(step => SheetStep {
      step,
      changes: step.fields.flat_map(name => by_name[name]),
    }),
  }
}
