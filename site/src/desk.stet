// The plan that's being worked on, which is saved in the browser.
import storage
import ./rules/coverage { Coverage }
import ./rules/examples { Example }
import ./rules/hang { Hang }
import ./rules/sound { Sound }

live store = storage.slot("plan", Example.festival.plan())

pub live saved = @store.value
pub live plan = @saved
pub live hang = Hang.of(@plan.rig)
pub live sound = Sound.of(@plan.rig)
pub live coverage = Coverage.of(@plan)
pub live is_too_loud = @coverage.fence > @plan.fence_limit
