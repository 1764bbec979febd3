// The shop's times as README.md states them, in ticks. The code has figures of its own, and can't
// call these, so a slip in either is caught by a proof.
import ./clock { seconds }

pub spec fn wipe_ticks() -> Int { seconds(4) }

pub spec fn clamp_ticks() -> Int { seconds(1) }

// The least time between slices of different foods, which is a wipe and a clamp.
pub spec fn food_change_ticks() -> Int { seconds(5) }

// The slicer cuts a slice every 0.8 seconds.
pub spec fn stroke_ticks() -> Int { 8 }

// A wrap takes 2.5 seconds.
pub spec fn wrap_ticks() -> Int { 25 }

// How long a slice lasts on a tray.
pub spec fn shelf_life_ticks() -> Int { seconds(25) }

// The patience that being passed over costs.
pub spec fn offense_ticks() -> Int { seconds(8) }
