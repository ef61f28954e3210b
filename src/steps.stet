// A morning goes by in steps, for the fish and for the trucks' clocks alike.

// The fastest fish moves about half a pace in a step, so it can't jump through anything.
pub const steps_per_second = 100

pub const step_seconds = 1.0 / F64(steps_per_second)
