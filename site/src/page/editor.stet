// The plan that a person is working on, the one that they set aside and the one that they compare
// it with, which the browser keeps, and the undo history.
import storage
import extra/undo
import ../plan { Plan }
import ../towns { Town }

live saved = storage.slot("city", Town.ringtown.plan(), on.outside_change: follow_other_tab())
live saved_aside = storage.slot("my-city", Plan(), on.outside_change: follow_other_tabs_aside())

live saved_before =
  storage.slot<Plan?>("before", none, on.outside_change: follow_other_tabs_before())

// These are apart from what's saved, so that they last until a reload even if saving fails.
pub var plan = @saved.value
pub var my_city = @saved_aside.found
pub var before_city = @saved_before.value
var edits = undo.History<Plan>.new(100)

pub live can_undo = @edits.can_undo()
pub live can_redo = @edits.can_redo()

// Makes one step that can be undone.
pub fn change(make: fn(edit Plan)) {
  var changed = @plan
  make(edit changed)
  if changed == @plan { return }
  @edits.record(replace(edit @plan, changed))
  @saved.set(@plan)
}

// A drawing is set aside before it's saved over.
pub fn start_from(picked: Plan) {
  if towns.is_drawing(@plan) {
    @my_city = @plan
    @saved_aside.set(@plan)
  }

  change((edit draft) => { draft = picked })
}

pub fn keep_as_before() { set_before(@plan) }

pub fn forget_before() { set_before(none) }

fn set_before(plan: Plan?) {
  @before_city = plan
  @saved_before.set(plan)
}

// If it's on the screen already, a pick would replace nothing but My city.
pub fn start_from_before() {
  if @before_city is some(before) and before != @plan { start_from(before) }
}

pub fn go_back() {
  if @edits.undo(edit @plan) { @saved.set(@plan) }
}

pub fn go_forward() {
  if @edits.redo(edit @plan) { @saved.set(@plan) }
}

// The history goes, since an undo here would erase what was done there.
fn follow_other_tab() {
  @plan = @saved.value
  @edits.clear()
}

fn follow_other_tabs_aside() { @my_city = @saved_aside.found }

fn follow_other_tabs_before() { @before_city = @saved_before.value }
