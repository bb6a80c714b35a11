// The plan that's being worked on, which is saved in the browser, and its history.
//
// Each function in this table ends any drag, and a drag that's kept is a step of its own for Undo.
// Those that announce the hook say how high it now is, but only if the barrier's height changed.
//
//                                 The drag is            Taken back by   Announces the hook
//   change, set_…, use_proposal   kept first             Undo            yes
//   replace_plan                  kept first             Undo            no
//   go_back                       kept, and then undone  Redo            no
//   go_forward                    kept first             Undo            only for the drag
//   end_drag                      kept                   Undo            yes
//   cancel_drag                   dropped                nothing         no
//   start_afresh                  dropped                nothing         no
import storage
import extra/undo
import widgets/toasts
import ./typing
import ./rules/coverage { Coverage }
import ./rules/examples { Example }
import ./rules/hang { Hang }
import ./rules/plan { Plan }
import ./rules/proposal { Proposal, adopt, differs_only_in_setup, is_improvement }
import ./rules/rig { Gain, Loudness }
import ./rules/sound { Sound }

// A drag shows a draft, which is saved as one step when its pointer is lifted.
data Drag { pointer: Int, draft: Plan }

type News = announce_hook | say_nothing

// The area `:unsent` outlasts a crash. Until a plan is saved there, the page starts from the one
// that an earlier version of it kept in `:local`.
live earlier = storage.slot("plan", Example.festival.plan())
live store = storage.slot("plan", @earlier.value, area: :unsent, on.outside_change: start_afresh())
var history = undo.History<Plan>.new()
var drag: Drag? = none

pub live saved = @store.value
pub live plan = @drag?.draft else @saved
pub live hang = Hang.of(@plan.rig)
pub live sound = Sound.of(@plan.rig)
pub live coverage = Coverage.of(@plan)
pub live is_too_loud = @coverage.fence > @plan.fence_limit
pub live is_unreadable = @store.is_unreadable or (@store.found is none and @earlier.is_unreadable)
pub live can_undo = @history.can_undo()
pub live can_redo = @history.can_redo()

// Another tab has changed the plan, and neither Undo nor a drag should erase its work.
fn start_afresh() {
  @history.clear()
  @drag = none
}

pub fn change(make_change: fn(edit Plan)) {
  var next = copy @plan
  make_change(edit next)
  step_to(next, :announce_hook)
}

pub fn set_gain(gain: Gain) { change(plan => plan.rig.gain = gain) }
pub fn set_wanted_level(level: Loudness?) { change(plan => plan.wanted_level = level) }
pub fn set_title(title: Str) { change(plan => plan.title = title) }

// This is the only way from an example or a file into the plan.
pub fn replace_plan(other: Plan) { step_to(other, :say_nothing) }

// This is the only way from a proposal into the plan.
pub fn use_proposal(proposal: Proposal) {
  // What's saved is the plan on the screen, or a more even setup of it that keeps the limits.
  claim never uses Storage except [save]
  claim before save(next) {
    next == old @plan
      or (is_improvement(next, old @plan) and differs_only_in_setup(next, old @plan))
  }

  // Nothing but the proposal can take the plan's place, and one like that always does.
  claim before save(next) { next == old @plan or proposal.tried_on(old @plan) == next }
  claim if proposal.tried_on(old @plan) is some(tried) and is_improvement(tried, old @plan) {
    any save(next) returned _ { next == tried }
  }

  change(plan => _ = adopt(edit plan, proposal))
}

pub fn go_back() {
  // A drag is kept without a word, since it's what is undone.
  keep_drag(:say_nothing)
  var next = copy @saved
  @history.undo(edit next)
  save(next)
}

pub fn go_forward() {
  keep_drag(:announce_hook)
  var next = copy @saved
  @history.redo(edit next)
  save(next)
}

// Returns false for any button but the main one, and for a second finger. What's being typed is
// entered first, since that change would otherwise end the drag.
pub fn begin_drag(event: PointerEvent) -> Bool {
  await typing.enter()
  if event.button != 0 or (@drag is not none and not is_dragging(event)) { return false }
  @drag = Drag { pointer: event.id, draft: @saved }
  true
}

pub fn is_dragging(event: PointerEvent) -> Bool { @drag?.pointer == event.id }

// Each move starts again from the saved plan, so dragging back to the start changes nothing.
pub fn drag_to(event: PointerEvent, make_change: fn(edit Plan)) {
  if not is_dragging(event) { return }
  var draft = copy @saved
  make_change(edit draft)
  if draft != @plan { @drag = Drag { pointer: event.id, draft } }
}

pub fn end_drag(event: PointerEvent) {
  if is_dragging(event) { keep_drag(:announce_hook) }
}

pub fn cancel_drag() { @drag = none }

fn keep_drag(news: News) { step_to(copy @plan, news) }

// Every step that Undo can take back is made here. A drag's draft is recorded as one before it.
fn step_to(next: Plan, news: News) {
  if news == :announce_hook { announce_hook(next) }
  if @plan != @saved { @history.record(@saved) }
  if next != @plan { @history.record(@plan) }
  save(next)
}

// The sheet measures the hook from the ground below it, which goes up and down with the barrier.
fn announce_hook(next: Plan) {
  if next.field.ground_below_hook() == @saved.field.ground_below_hook() { return }
  height = next.hook_above_ground()
  toasts.show("The hook is now {height} m above the ground, which is level with the barrier.")
}

fn save(next: Plan) {
  @drag = none
  if next != @saved { @store.set(next) }
}
