// Puts an example or a file's plan in place of the one on the desk.
import widgets/toasts
import ./desk
import ./rules/examples { Example }
import ./rules/plan { Plan }

pub fn open(other: Plan) {
  // Without an answer, only an example that's unchanged is ever replaced.
  claim before desk.replace_plan(next) {
    next == other and any example: Example { old desk.plan == example.plan() }
  }

  if other == desk.plan { return }
  desk.replace_plan(other)
  toasts.show("Opened “{other.title}”. Undo brings back the plan that you had.")
}
