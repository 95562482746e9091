// The plan that's being worked on, its history, and what's selected in it.
import storage
import extra/undo

import ../plan/edits { Item, items_of }
import ../plan/examples { Example }
import ../plan/floor { Floor }
import ../plan/plan { Plan }

// A gesture saves its changes as it goes, and makes them one step for Undo when it's finished.
// Each field has its own, since a finger can move a slider while another field has the focus.
pub type Gesture = in_field(label: Text) | on_timeline | in_room | sketching
data Draft { gesture: Gesture, before: Plan }

live saved = storage.slot("plan", Example.twice_over.plan(), on.outside_change: start_afresh())
var draft: Draft? = none
var history = undo.History<Plan>.new(max_steps: 200)
pub var selected: Item? = none

// The plan without the gesture that's under way.
live settled = @draft?.before else @plan

pub live plan = @saved.value
pub live sitter_names = @plan.sitter_names()
pub live floor = Floor(@plan)
pub live gesture = @draft?.gesture
pub live can_undo = @history.can_undo() or @plan != @settled
pub live can_redo = @history.can_redo()

// The timeline keeps its scale until a gesture is over, so that nothing slides from under a finger.
pub live length = @settled.length()

pub fn select(item: Item?) {
  keep_draft()
  @selected = item
}

// A tab that was asleep may not have heard that another has changed the plan.
pub fn catch_up() { @saved.read_again() }

// Makes a change as one step.
pub fn change(make_change: fn(edit Plan)) {
  keep_draft()
  var next = copy @plan
  make_change(edit next)
  settle(next)
}

// Makes a change that returns what to select afterward.
pub fn change_and_select(make_change: fn(edit Plan) -> Item?) {
  keep_draft()
  var next = copy @plan
  @selected = make_change(edit next)
  settle(next)
}

pub fn begin(started: Gesture) {
  if @gesture == started { return }
  keep_draft()
  @draft = Draft { gesture: started, before: @plan }
}

// Makes a change to the plan as it was when the gesture began.
pub fn preview(make_change: fn(edit Plan)) {
  if @gesture is none { return }
  var next = copy @settled
  make_change(edit next)
  save(next)
}

// Does nothing if something else has already ended the gesture.
pub fn finish(ended: Gesture) {
  if @gesture == ended { keep_draft() }
}

pub fn cancel() {
  if @draft.take() is some(dropped) { save(dropped.before) }
}

pub fn step_back() { travel((edit it) => @history.undo(edit it)) }
pub fn step_forward() { travel((edit it) => @history.redo(edit it)) }

fn travel(step: fn(edit Plan) -> Bool) {
  keep_draft()
  var next = copy @plan
  if not step(edit next) { return }

  // Items go by their positions, so if one has come or gone, the selection may mean another.
  if items_of(next) != items_of(@plan) { @selected = none }
  save(next)
}

fn keep_draft() {
  if @draft.take() is some(kept) and kept.before != @plan { @history.record(kept.before) }
}

fn settle(next: Plan) {
  if next != @plan { @history.record(@plan) }
  save(next)
}

fn save(next: Plan) {
  if next != @plan { @saved.set(next) }
}

// Another tab has changed the plan, so Undo here would erase its work.
fn start_afresh() {
  (@draft, @selected) = (none, none)
  @history.clear()
}
