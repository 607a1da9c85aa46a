// What a sheet says. Nothing here depends on the recipe's type.

// One place that differs, such as `brushes[17].flow`, with its value in each recipe.
pub data Change { place: Text, old_value: Text, new_value: Text }

Change is Ordered

Change is Shown {
  fn text(self) -> Text { "{@place}: {@old_value} -> {@new_value}" }
}

// The changes in one field, under the name that a step gives it.
pub data FieldChanges { name: Text, changes: List<Change> }
