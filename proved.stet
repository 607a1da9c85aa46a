// The claims on `steps` and `sheet` take the comparison of fields as it's given. These laws cover
// that part too, by speaking of the fields of three sample recipes directly:
//
//     Basecoat  has plain fields
//     Topcoat   has fields with parts, such as lists, maps and records
//     Robot     has other recipes as fields
//
// Each has a section, with the laws about its steps, those about its sheet, and then their helpers.
// Users can't import this file.

must be proved

import ./changeover { Recipe, Sheet, Step, sheet, steps }
import ./plan { Field, times_named }
import ./sheets { Change, FieldChanges }
import ./values { Value }

// ## Basecoat

pub type HoseSet = narrow | wide

pub data Basecoat { flow_rate: F64, color: Text, bell_speed: Int, hose_set: HoseSet, fan_air: Int? }

Basecoat is Recipe { color as :wetted, hose_set as :wetted }

pub proof fn basecoat_flushes_exactly_for_a_wetted_change(current: Basecoat, next: Basecoat) {
  claim steps(current, next).any(step => step.action == :flush)
    == (current.color != next.color or current.hose_set != next.hose_set)
}

pub proof fn basecoat_names_each_change_once(current: Basecoat, next: Basecoat) {
  spec changeover = steps(current, next)
  spec has_same_flow =
    current.flow_rate == next.flow_rate or (current.flow_rate.is_nan() and next.flow_rate.is_nan())

  claim is_named_if(changeover, "flow_rate", not has_same_flow)
  claim is_named_if(changeover, "color", current.color != next.color)
  claim is_named_if(changeover, "bell_speed", current.bell_speed != next.bell_speed)
  claim is_named_if(changeover, "hose_set", current.hose_set != next.hose_set)
  claim is_named_if(changeover, "fan_air", current.fan_air != next.fan_air)
}

// The adjustments come in the order that their fields are declared, and so do the refill's names.
pub proof fn basecoat_keeps_the_declared_order(current: Basecoat, next: Basecoat) {
  spec changeover = steps(current, next)
  spec adjustments = changeover.filter(step => step.action == :adjust)

  claim every at in 1..adjustments.size {
    position_of(adjustments[at - 1].fields[0]) < position_of(adjustments[at].fields[0])
  }

  claim every step in changeover {
    every at in 1..step.fields.size {
      position_of(step.fields[at - 1]) < position_of(step.fields[at])
    }
  }
}

pub proof fn basecoat_needs_no_steps_to_become_itself(recipe: Basecoat) {
  claim steps(recipe, recipe).is_empty()
}

// The harm to rule out: whatever step brings in a new color, the old one has been flushed by then.
pub proof fn basecoat_never_mixes_colors(current: Basecoat, next: Basecoat) {
  spec changeover = steps(current, next)

  claim every at, step in changeover {
    if step.fields.has("color") { changeover[..at].any(earlier => earlier.action == :flush) }
  }

  named_is_counted(changeover, "color")
}

pub proof fn basecoat_sheet_explains_each_step(a: Basecoat, b: Basecoat) {
  claim if sheet(a, b) returns reviewed { explains_steps(reviewed, steps(a, b)) }
}

proof fn named_is_counted(changeover: [Step], name: Text) {
  claim if changeover.any(step => step.fields.has(name)) { times_named(changeover, name) > 0 }
}

// Where a field stands in Basecoat's declaration.
spec fn position_of(name: Text) -> Int {
  match name {
    "flow_rate" => 0
    "color" => 1
    "bell_speed" => 2
    "hose_set" => 3
    "fan_air" => 4
    else => 5
  }
}

// ## Topcoat

// This recipe has a field of each kind that's compared by its parts, with a float inside.
pub data Topcoat {
  pigment: Pigment,
  tints: List<Pigment>,
  hardener: Hardener,
  additives: Map<Text, F64>,
  valves: Set<Int>,
  shaping_air: [F64; 2],
  passes: Deque<F64>,
  voltage: Volts?,
  nozzle: (Int, F32),
}

pub data Pigment { code: Text, share: F32 }
pub type Hardener = without | mixed(F64, Text)
pub type Volts = distinct F64

Topcoat is Recipe {
  pigment as :wetted, tints as :wetted, hardener as :wetted, additives as :wetted
}

pub proof fn topcoat_flushes_exactly_for_a_wetted_change(current: Topcoat, next: Topcoat) {
  spec has_same_paint = same_pigment(current.pigment, next.pigment)
    and same_tints(current.tints, next.tints)
    and same_hardener(current.hardener, next.hardener)
    and same_additives(current.additives, next.additives)

  claim steps(current, next).any(step => step.action == :flush) == not has_same_paint
}

pub proof fn topcoat_compares_every_part(a: Topcoat, b: Topcoat) {
  claim Value.is_same(a.pigment, b.pigment) == same_pigment(a.pigment, b.pigment)
  claim Value.is_same(a.tints, b.tints) == same_tints(a.tints, b.tints)
  claim Value.is_same(a.hardener, b.hardener) == same_hardener(a.hardener, b.hardener)
  claim Value.is_same(a.additives, b.additives) == same_additives(a.additives, b.additives)
  claim Value.is_same(a.valves, b.valves) == (a.valves == b.valves)
  claim Value.is_same(a.shaping_air, b.shaping_air) == same_floats(a.shaping_air, b.shaping_air)
  claim Value.is_same(a.passes, b.passes) == same_floats(a.passes.items(), b.passes.items())
  claim Value.is_same(a.voltage, b.voltage) == same_voltage(a.voltage, b.voltage)
  claim Value.is_same(a.nozzle, b.nozzle)
    == (a.nozzle.0 == b.nozzle.0 and same_f32(a.nozzle.1, b.nozzle.1))
}

// Topcoat owns its values, so a slice has a law of its own.
pub proof fn compares_every_borrowed_item(a: [F64], b: [F64]) {
  claim Value.is_same(a, b) == same_floats(a, b)
}

// This takes `is_same` as it's given. `topcoat_compares_every_part` says what that is for each
// field.
pub proof fn topcoat_names_each_change_once(a: Topcoat, b: Topcoat) {
  spec changeover = steps(a, b)

  claim is_named_if(changeover, "pigment", not Value.is_same(a.pigment, b.pigment))
  claim is_named_if(changeover, "tints", not Value.is_same(a.tints, b.tints))
  claim is_named_if(changeover, "hardener", not Value.is_same(a.hardener, b.hardener))
  claim is_named_if(changeover, "additives", not Value.is_same(a.additives, b.additives))
  claim is_named_if(changeover, "valves", not Value.is_same(a.valves, b.valves))
  claim is_named_if(changeover, "shaping_air", not Value.is_same(a.shaping_air, b.shaping_air))
  claim is_named_if(changeover, "passes", not Value.is_same(a.passes, b.passes))
  claim is_named_if(changeover, "voltage", not Value.is_same(a.voltage, b.voltage))
  claim is_named_if(changeover, "nozzle", not Value.is_same(a.nozzle, b.nozzle))
}

pub proof fn topcoat_needs_no_steps_to_become_itself(recipe: Topcoat) {
  claim steps(recipe, recipe).is_empty()
}

pub proof fn topcoat_sheet_explains_each_step(a: Topcoat, b: Topcoat) {
  claim if sheet(a, b) returns reviewed { explains_steps(reviewed, steps(a, b)) }

  topcoat_finds_changes_in_just_the_fields_that_differ(a, b)
}

pub proof fn topcoat_finds_changes_in_just_the_fields_that_differ(a: Topcoat, b: Topcoat) {
  claim if Recipe.changes_by_field(a, b, "") returns found {
    sheets.explains(found, Recipe.compare_fields(a, b, ""))
  }

  opens_every_tint(a.tints, b.tints)
}

proof fn opens_every_tint(a: List<Pigment>, b: List<Pigment>) {
  claim if Value.sheet_changes(a, b, "tints") returns changes {
    changes.is_empty() == Value.is_same(a, b)
  }
}

// These say by hand when two of Topcoat's values are the same, as `same_f64` does.
spec fn same_floats(a: [F64], b: [F64]) -> Bool {
  a.size == b.size and every at in 0..a.size { same_f64(a[at], b[at]) }
}

spec fn same_pigment(a: Pigment, b: Pigment) -> Bool {
  a.code == b.code and same_f32(a.share, b.share)
}

spec fn same_tints(a: [Pigment], b: [Pigment]) -> Bool {
  a.size == b.size and every at in 0..a.size { same_pigment(a[at], b[at]) }
}

spec fn same_hardener(a: Hardener, b: Hardener) -> Bool {
  :mixed(ratio, name) = a else return b is :without
  b is :mixed(its_ratio, its_name) and same_f64(ratio, its_ratio) and name == its_name
}

spec fn same_additives(a: Map<Text, F64>, b: Map<Text, F64>) -> Bool {
  every name: Text {
    a.has(name) == b.has(name) and if a.has(name) { same_f64(a[name], b[name]) }
  }
}

spec fn same_voltage(a: Volts?, b: Volts?) -> Bool {
  volts = a else return b is none
  b is some(its) and same_f64(F64(volts), F64(its))
}

// ## Robot

// This recipe holds others: Bell is two deep in `arm`, and wetted as a whole in `spare`.
pub data Robot { flow: Int, arm: Arm, color: Text, spare: Bell }
pub data Arm { bell: Bell, reach: Int }
pub data Bell { speed: F64, hose_set: HoseSet }

Robot is Recipe { color as :wetted, spare as :wetted }
Arm is Recipe {}
Bell is Recipe { hose_set as :wetted }

pub proof fn robot_flushes_exactly_for_a_wetted_change(a: Robot, b: Robot) {
  spec has_same_path = a.arm.bell.hose_set == b.arm.bell.hose_set
    and a.color == b.color
    and same_bell(a.spare, b.spare)

  claim steps(a, b).any(step => step.action == :flush) == not has_same_path
}

// With the claims on `steps`, this gives the order of the refill's names and of the adjustments.
pub proof fn robot_lists_inner_fields_in_place(a: Robot, b: Robot) {
  spec (bell, next_bell) = (a.arm.bell, b.arm.bell)

  claim Recipe.compare_fields(a, b, "") == [
    parameter("flow", a.flow != b.flow),
    parameter("arm.bell.speed", not same_f64(bell.speed, next_bell.speed)),
    wetted("arm.bell.hose_set", bell.hose_set != next_bell.hose_set),
    parameter("arm.reach", a.arm.reach != b.arm.reach),
    wetted("color", a.color != b.color),
    wetted("spare", not same_bell(a.spare, b.spare)),
  ]
}

pub proof fn robot_names_each_change_once(a: Robot, b: Robot) {
  spec changeover = steps(a, b)
  spec (bell, next_bell) = (a.arm.bell, b.arm.bell)

  claim is_named_if(changeover, "flow", a.flow != b.flow)
  claim is_named_if(changeover, "arm.bell.speed", not same_f64(bell.speed, next_bell.speed))
  claim is_named_if(changeover, "arm.bell.hose_set", bell.hose_set != next_bell.hose_set)
  claim is_named_if(changeover, "arm.reach", a.arm.reach != b.arm.reach)
  claim is_named_if(changeover, "color", a.color != b.color)
  claim is_named_if(changeover, "spare", not same_bell(a.spare, b.spare))

  spec fields = Recipe.compare_fields(a, b, "")
  robot_lists_inner_fields_in_place(a, b)
  prove every at in 0..6 { is_named_if(changeover, fields[at].name, fields[at].differs) } by {
    counts_a_unique_name(fields, at)
  }
}

// So no holder is named beside its fields, and no field of `spare` is named beside it.
pub proof fn robot_gives_no_other_name(a: Robot, b: Robot, name: Text) {
  claim name is "flow" | "arm.bell.speed" | "arm.bell.hose_set" | "arm.reach" | "color" | "spare"
    or times_named(steps(a, b), name) == 0

  robot_lists_inner_fields_in_place(a, b)
}

pub proof fn robot_needs_no_steps_to_become_itself(recipe: Robot) {
  claim steps(recipe, recipe).is_empty()
}

pub proof fn robot_sheet_explains_each_step(a: Robot, b: Robot) {
  claim if sheet(a, b) returns reviewed { explains_steps(reviewed, steps(a, b)) }
}

// With the claims on `sheet`, this says which changes each step has.
pub proof fn robot_finds_each_change_once_at_its_place(a: Robot, b: Robot) {
  spec found = Recipe.changes_by_field(a, b, "")
  spec (bell, next_bell) = (a.arm.bell, b.arm.bell)

  claim sheets.explains(found, Recipe.compare_fields(a, b, ""))
  claim found == [
    setting("flow", a.flow != b.flow, a.flow, b.flow),
    setting(
      "arm.bell.speed",
      not same_f64(bell.speed, next_bell.speed),
      bell.speed,
      next_bell.speed,
    ),
    setting(
      "arm.bell.hose_set",
      bell.hose_set != next_bell.hose_set,
      bell.hose_set,
      next_bell.hose_set,
    ),
    setting("arm.reach", a.arm.reach != b.arm.reach, a.arm.reach, b.arm.reach),
    setting("color", a.color != b.color, a.color, b.color),
    FieldChanges { name: "spare", changes: spare_changes(a.spare, b.spare) },
  ]
}

// A field that's one value, so that its name is also the place of its change.
fn setting<T: Value>(name: Str, differs: Bool, a: T, b: T) -> FieldChanges {
  FieldChanges { name, changes: change_if(differs, name, a, b) }
}

spec fn spare_changes(a: Bell, b: Bell) -> [Change] {
  change_if(not same_f64(a.speed, b.speed), "spare.speed", a.speed, b.speed)
    + change_if(a.hose_set != b.hose_set, "spare.hose_set", a.hose_set, b.hose_set)
}

// This takes `sheet_text` as it's given.
fn change_if<T: Value>(differs: Bool, place: Str, a: T, b: T) -> List<Change> {
  if not differs {
    []
  } else if a.sheet_text(none) == b.sheet_text(none) {
    [Change { place, old_value: a.sheet_text(b), new_value: b.sheet_text(a) }]
  } else {
    [Change { place, old_value: a.sheet_text(none), new_value: b.sheet_text(none) }]
  }
}

spec fn same_bell(a: Bell, b: Bell) -> Bool {
  same_f64(a.speed, b.speed) and a.hose_set == b.hose_set
}

spec fn wetted(name: Text, differs: Bool) -> Field { Field { name, is_wetted: true, differs } }
spec fn parameter(name: Text, differs: Bool) -> Field { Field { name, is_wetted: false, differs } }

proof fn counts_a_unique_name(fields: [Field], at: Int) {
  require 0 <= at < fields.size
  require every other, field in fields { other == at or field.name != fields[at].name }
  claim fields.count(field => field.differs and field.name == fields[at].name)
    == if fields[at].differs { 1 } else { 0 }
}

// ## Terms that the recipes share

spec fn is_named_if(changeover: [Step], name: Text, differs: Bool) -> Bool {
  times_named(changeover, name) == if differs { 1 } else { 0 }
}

// The harm to rule out: a supervisor signs for a step that shows nothing, or never sees one.
spec fn explains_steps(reviewed: Sheet, changeover: [Step]) -> Bool {
  reviewed.steps.size == changeover.size and every at, entry in reviewed.steps {
    entry.step == changeover[at] and entry.changes.is_empty() == (entry.step.action == :flush)
  }
}

// These say by hand when two values are the same. They mustn't call `is_same`, which they check.
spec fn same_f64(a: F64, b: F64) -> Bool {
  if a.is_nan() { b.is_nan() } else { a == b }
}

spec fn same_f32(a: F32, b: F32) -> Bool {
  if a.is_nan() { b.is_nan() } else { a == b }
}
