// The plan that's being worked on, its history, and what's selected in it.
import storage
import extra/undo

import ../plan/edits { Item, items_of }
import ../plan/examples { Example }
import ../plan/plan { Plan }

// A gesture shows its changes as it goes, and makes them one step for Undo when it's finished.
pub type Gesture = in_field | on_timeline | in_room | sketching
data Draft { gesture: Gesture, plan: Plan }

live saved = storage.slot("plan", Example.twice_over.plan(), on.outside_change: start_afresh())
live settled = @saved.value
var draft: Draft? = none
var history = undo.History<Plan>.new(max_steps: 200)
pub var selected: Item? = none

pub live plan = @draft?.plan else @settled
pub live gesture = @draft?.gesture
pub live can_undo = @history.can_undo() or @plan != @settled
pub live can_redo = @history.can_redo()

// The timeline keeps its scale until a gesture is over, so that nothing slides from under a finger.
pub live length = @settled.length()

pub fn select(item: Item?) {
  keep_draft()
  @selected = item
}

// Makes a change as one step.
pub fn change(make_change: fn(edit Plan)) {
  keep_draft()
  var next = copy @settled
  make_change(edit next)
  settle(next)
}

// Makes a change that returns what to select afterward.
pub fn change_and_select(make_change: fn(edit Plan) -> Item?) {
  keep_draft()
  var next = copy @settled
  @selected = make_change(edit next)
  settle(next)
}

pub fn begin(started: Gesture) {
  if @gesture == started { return }
  keep_draft()
  @draft = Draft { gesture: started, plan: @settled }
}

// Shows a change to the plan as it was when the gesture began.
pub fn preview(make_change: fn(edit Plan)) {
  current = @gesture else return
  var next = copy @settled
  make_change(edit next)
  @draft = Draft { gesture: current, plan: next }
}

// Does nothing if something else has already ended the gesture.
pub fn finish(ended: Gesture) {
  if @gesture == ended { keep_draft() }
}

pub fn cancel() { @draft = none }

pub fn step_back() { travel((edit it) => @history.undo(edit it)) }
pub fn step_forward() { travel((edit it) => @history.redo(edit it)) }

fn travel(step: fn(edit Plan) -> Bool) {
  keep_draft()
  var next = copy @settled
  if not step(edit next) { return }

  // Items go by their positions, so if one has come or gone, the selection may mean another.
  if items_of(next) != items_of(@settled) { @selected = none }
  @saved.set(next)
}

fn keep_draft() {
  if @draft.take() is some(kept) { settle(kept.plan) }
}

fn settle(next: Plan) {
  if next == @settled { return }
  @history.record(@settled)
  @saved.set(next)
}

// Another tab has changed the plan, so Undo here would erase its work.
fn start_afresh() {
  (@draft, @selected) = (none, none)
  @history.clear()
}
