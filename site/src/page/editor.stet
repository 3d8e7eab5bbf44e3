// The plan that a person is working on, and its undo history.
import extra/undo
import ../plan { Plan }
import ../towns { Town }

pub var plan = Town.ringtown.plan()
var edits = undo.History<Plan>.new(100)

pub live can_undo = @edits.can_undo()
pub live can_redo = @edits.can_redo()

// Makes one step that can be undone.
pub fn change(make: fn(edit Plan)) {
  var changed = @plan
  make(edit changed)
  if changed != @plan { @edits.record(replace(edit @plan, changed)) }
}

pub fn start_from(town: Town) {
  change((edit draft) => { draft = town.plan() })
}

pub fn go_back() { @edits.undo(edit @plan) }

pub fn go_forward() { @edits.redo(edit @plan) }
