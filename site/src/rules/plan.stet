// All that a technician enters for one hang, which is also what's saved.
import json { Json }
import ./field { Field }
import ./hang { Hang }
import ./rig { Loudness, Rig, Tenths }

// A chain's lowest corner should be this many meters above the ground.
pub const headroom = 2.5

pub data Plan is Json { title: Text, rig: Rig, field: Field, fence_limit: Loudness }

// These two are in meters above the ground below the hook, which is where a crew measures from.
pub fn Plan.hook_above_ground(self) -> Tenths { @rig.hook_height - @field.ground_below_hook() }
pub fn Plan.clearance(self) -> F64 { Hang.of(@rig).lowest() - F64(@field.ground_below_hook()) }
