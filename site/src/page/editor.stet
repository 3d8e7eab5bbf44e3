// The plan that a person is working on, which the browser keeps, and its undo history.
import storage
import extra/undo
import ../plan { Plan }
import ../towns { Town }

live saved = storage.slot("city", Town.ringtown.plan(), on.outside_change: follow_other_tab())

// This is apart from what's saved, so that a city can be edited even if saving fails.
pub var plan = @saved.value
var edits = undo.History<Plan>.new(100)

pub live can_undo = @edits.can_undo()
pub live can_redo = @edits.can_redo()

// Makes one step that can be undone.
pub fn change(make: fn(edit Plan)) {
  var changed = @plan
  make(edit changed)
  if changed == @plan { return }
  @edits.record(replace(edit @plan, changed))
  @saved.set(@plan)
}

pub fn start_from(town: Town) {
  change((edit draft) => { draft = town.plan() })
}

pub fn go_back() {
  if @edits.undo(edit @plan) { @saved.set(@plan) }
}

pub fn go_forward() {
  if @edits.redo(edit @plan) { @saved.set(@plan) }
}

// The history goes, since an undo here would erase what was done there.
fn follow_other_tab() {
  @plan = @saved.value
  @edits.clear()
}
