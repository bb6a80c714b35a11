import json
import ./coverage { Coverage }
import ./file_name
import ./samples { mixed_plan }
import ./sheet

test "a file with any one character changed is refused, or is a plan that can be pinned" {
  set_time_limit(120s)
  saved = json.encode(mixed_plan())
  var opened = 0
  for at in 0..saved.size {
    for put in ["", "0", "9", "-", ",", "e9"] {
      plan = json.try_decode<Plan>("{saved[..at]}{put}{saved[at + 1..]}") else continue
      opened += 1
      chain = plan.rig.chain
      expect chain.hinges.all(hinge => chain.pins.has(hinge))
      expect sheet.rows(plan).size == chain.cabinets.size
      expect Coverage.of(plan).listeners.all(it => it.level.is_finite())
    }
  }

  expect opened > 0
}

test "whatever its name, a plan's file fits a disk, and reads back as the same plan" (
  start: Text,
  letter: Char,
  count: u8,
) {
  plan = Plan { ..mixed_plan(), title: start + "{letter}{letter}".repeat(count) }
  name = file_name.of(plan.title)
  expect name.size <= 205 and name.ends_with(".json") and not name.starts_with(".")
  expect json.try_decode<Plan>(json.encode(plan)) == plan
}
