// Turns the outcome of a field-by-field comparison into changeover steps. Nothing here depends on
// the recipe's type, so one proof covers every recipe.

// How one field compares in the two recipes.
pub data Field { name: Text, is_wetted: Bool, differs: Bool }

// What a step does. A changeover does them in this order.
pub type Action = flush | refill | adjust

// A flush is of the whole paint path, and names no field. The refill names the wetted fields that
// differ, and each adjustment names one other field that does.
pub data Step { action: Action, fields: List<Text> }

Step is Shown {
  fn text(self) -> Text {
    match @action {
      :flush => "full flush"
      :refill => "refill: {@fields.join(", ")}"
      :adjust => "adjust: {@fields.join(", ")}"
    }
  }
}

pub fn steps_for(fields: [Field]) -> List<Step> {
  claim flushes_when_needed(fields, result)
  claim covers_each_change(fields, result)
  claim names_the_right_fields(fields, result)
  claim adjusts_in_field_order(fields, result)
  claim is_in_order(result)
  claim if fields.all(field => not field.differs) { result.is_empty() }

  var wetted = List<Text>(), adjustments = List<Step>()
  for at, field in fields {
    invariant every step in adjustments { step.action == :adjust }
    invariant wetted.is_empty() == not fields[..at].any(done => done.is_wetted and done.differs)
    invariant every name: Text {
      wetted.count(named => named == name) + times_named(adjustments, name)
        == fields[..at].count(done => done.differs and done.name == name)
    }

    if not field.differs { continue }
    if field.is_wetted {
      wetted.push(field.name)
    } else {
      adjustments.push(Step { action: :adjust, fields: [field.name] })
    }
  }

  if wetted.is_empty() { return adjustments }
  [Step { action: :flush, fields: [] }, Step { action: :refill, fields: wetted }] + adjustments
}

// There's one flush if a wetted field differs, and none otherwise.
pub spec fn flushes_when_needed(fields: [Field], steps: [Step]) -> Bool {
  is_needed = any field in fields { field.is_wetted and field.differs }
  steps.count(step => step.action == :flush) == if is_needed { 1 } else { 0 }
}

// The steps give a name as often as a field of that name differs. No two fields of a record share a
// name, so that's once for a field that differs, and never for any other name.
pub spec fn covers_each_change(fields: [Field], steps: [Step]) -> Bool {
  every name: Text {
    times_named(steps, name) == fields.count(field => field.differs and field.name == name)
  }
}

pub spec fn times_named(steps: [Step], name: Text) -> Int {
  steps.sum(step => step.fields.count(named => named == name))
}

pub spec fn names_the_right_fields(fields: [Field], steps: [Step]) -> Bool {
  wetted_changes = fields.filter(field => field.is_wetted and field.differs)
  every step in steps {
    match step.action {
      :flush => step.fields.is_empty()
      :refill => step.fields == wetted_changes.map(field => field.name)
      :adjust => step.fields.size == 1
    }
  }
}

// The adjustments name the parameters that differ, one each, in the order of `fields`.
pub spec fn adjusts_in_field_order(fields: [Field], steps: [Step]) -> Bool {
  parameters = fields.filter(field => not field.is_wetted and field.differs)
  adjustments = steps.filter(step => step.action == :adjust)
  adjustments.size == parameters.size
    and every at, step in adjustments { step.fields == [parameters[at].name] }
}

// Each refill comes straight after a flush and each flush straight before a refill, so paint never
// goes into a dirty path and a robot is never left empty. Only adjustments follow an adjustment.
pub spec fn is_in_order(steps: [Step]) -> Bool {
  every at, step in steps {
    match step.action {
      :flush => at + 1 < steps.size and steps[at + 1].action == :refill
      :refill => at > 0 and steps[at - 1].action == :flush
      :adjust => every later in at..steps.size { steps[later].action == :adjust }
    }
  }
}
