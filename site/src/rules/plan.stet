// All that a technician enters for one hang, which is also what's saved.
import json { Json }
import ./field { Field }
import ./hang { Hang }
import ./rig { Gain, HookHeight, Loudness, Rig, Tenths }

// A chain's lowest corner should be this many meters above the ground.
pub const headroom = 2.5

// The heights between which a proposal may put the hook.
pub data HookRange { lowest: HookHeight? = none, highest: HookHeight? = none }
  where are_in_order(lowest, highest)

pub HookRange is Json

fn are_in_order(lowest: HookHeight?, highest: HookHeight?) -> Bool {
  (lowest else return true) <= (highest else return true)
}

// Returns none if the lowest is above the highest.
pub fn HookRange.of(lowest: HookHeight?, highest: HookHeight?) -> HookRange? {
  if are_in_order(lowest, highest) { HookRange { lowest, highest } } else { none }
}

// A range counts only once both its ends are entered.
pub fn HookRange.ends(self) -> (HookHeight, HookHeight)? { (try @lowest, try @highest) }

// `wanted_level` is for the crowd's average. It and the two after it bind only proposals.
pub data Plan is Json {
  title: Text,
  rig: Rig,
  field: Field,
  fence_limit: Loudness,
  wanted_level: Loudness? = none,
  highest_gain: Gain = 0,
  hook_range: HookRange = HookRange {},
}

// These two are in meters above the ground below the hook, which is where a crew measures from.
pub fn Plan.hook_above_ground(self) -> Tenths { @rig.hook_height - @field.ground_below_hook() }
pub fn Plan.clearance(self) -> F64 { Hang.of(@rig).lowest() - F64(@field.ground_below_hook()) }
