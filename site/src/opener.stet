// Puts an example or a file's plan in place of the one on the desk, and asks first if that would
// lose someone's work.
import json
import widgets/toasts
import ./desk
import ./rules/examples { Example }
import ./rules/file_name
import ./rules/plan { Plan }

pub type Answer = save_first | discard | cancel

// The plan that will be opened if the person agrees.
pub var waiting: Plan? = none

pub fn open(other: Plan) {
  // Without an answer, only an example that's unchanged is ever replaced.
  claim before desk.replace_plan(next) {
    next == other and any example: Example { old desk.plan == example.plan() }
  }

  if other == desk.plan { return }
  is_example = Example.all.any(example => desk.plan == example.plan())
  if is_example { start_from(other) } else { @waiting = other }
}

pub fn answer(choice: Answer) {
  // Only the plan that was asked about is opened, and never before a file that was asked for.
  claim before desk.replace_plan(next) {
    old @waiting == next and (choice == :discard or (choice == :save_first and download returned _))
  }

  // Cancelling leaves the plan and its history alone, since every step of those ends in a save.
  claim if choice == :cancel { desk.save never called }

  other = @waiting.take() else return
  if choice == :cancel { return }
  if choice == :discard { return start_from(other) }

  // The page can't know whether the download was kept, so this stays until it's dismissed.
  saved_as = download()
  desk.replace_plan(other)
  toasts.show(
    "Opened “{other.title}”. Your plan was sent to your downloads as “{saved_as}”. "
      + "Check that it's there, since Undo brings your plan back only until a reload.",
    duration: 0s,
  )
}

fn start_from(other: Plan) {
  desk.replace_plan(other)
  toasts.show("Opened “{other.title}”. Undo brings back the plan that you had.")
}

// Returns the file's name.
pub fn download() -> Text {
  name = file_name.of(desk.plan.title)
  Files.download(Files.from_bytes(name, "application/json", json.encode(desk.plan)))
  name
}
