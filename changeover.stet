// Compares two robot paint recipes field by field, and lists the steps that take a robot from one
// to the other.

pub module

must be proved

import ./plan

pub type Step = plan.Step
pub type Action = plan.Action
