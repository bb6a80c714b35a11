// All that a technician enters for one hang, which is also what's saved.
import json { Json }
import ./field { Field }
import ./rig { Loudness, Rig }

pub data Plan is Json { title: Text, rig: Rig, field: Field, fence_limit: Loudness }
