// The claims on `steps` take the comparison of fields as it's given. These laws cover that part
// too, for a typical recipe, by speaking of its fields directly. Users can't import this file.

import ./changeover { Recipe, Step, steps }
import ./plan { times_named }

pub type HoseSet = narrow | wide

pub data Basecoat { flow_rate: F64, color: Text, bell_speed: Int, hose_set: HoseSet, fan_air: Int? }

Basecoat is Recipe { color as :wetted, hose_set as :wetted }

pub proof fn flushes_exactly_for_a_wetted_change(current: Basecoat, next: Basecoat) {
  claim steps(current, next).any(step => step.action == :flush)
    == (current.color != next.color or current.hose_set != next.hose_set)
}

pub proof fn names_each_change_once(current: Basecoat, next: Basecoat) {
  spec changeover = steps(current, next)
  spec has_same_flow =
    current.flow_rate == next.flow_rate or (current.flow_rate.is_nan() and next.flow_rate.is_nan())

  claim is_named_if(changeover, "flow_rate", not has_same_flow)
  claim is_named_if(changeover, "color", current.color != next.color)
  claim is_named_if(changeover, "bell_speed", current.bell_speed != next.bell_speed)
  claim is_named_if(changeover, "hose_set", current.hose_set != next.hose_set)
  claim is_named_if(changeover, "fan_air", current.fan_air != next.fan_air)
}

// The adjustments come in the order that their fields are declared, and so do the refill's names.
pub proof fn keeps_the_declared_order(current: Basecoat, next: Basecoat) {
  spec changeover = steps(current, next)
  spec adjustments = changeover.filter(step => step.action == :adjust)

  claim every at in 1..adjustments.size {
    position_of(adjustments[at - 1].fields[0]) < position_of(adjustments[at].fields[0])
  }

  claim every step in changeover {
    every at in 1..step.fields.size {
      position_of(step.fields[at - 1]) < position_of(step.fields[at])
    }
  }
}

pub proof fn needs_no_steps_to_become_itself(recipe: Basecoat) {
  claim steps(recipe, recipe).is_empty()
}

// The harm to rule out: whatever step brings in a new color, the old one has been flushed by then.
pub proof fn colors_never_mix(current: Basecoat, next: Basecoat) {
  spec changeover = steps(current, next)

  claim every at, step in changeover {
    if step.fields.has("color") { changeover[..at].any(earlier => earlier.action == :flush) }
  }

  named_is_counted(changeover, "color")
}

proof fn named_is_counted(changeover: [Step], name: Text) {
  claim if changeover.any(step => step.fields.has(name)) { times_named(changeover, name) > 0 }
}

spec fn is_named_if(changeover: [Step], name: Text, differs: Bool) -> Bool {
  times_named(changeover, name) == if differs { 1 } else { 0 }
}

// Where a field stands in Basecoat's declaration.
spec fn position_of(name: Text) -> Int {
  match name {
    "flow_rate" => 0
    "color" => 1
    "bell_speed" => 2
    "hose_set" => 3
    "fan_air" => 4
    else => 5
  }
}
