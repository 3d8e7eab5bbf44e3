// The plan that a person is working on, the one that they set aside and the one that they compare
// it with, which the browser keeps, and the undo history.
import storage
import extra/undo
import ../plan { Plan }
import ../towns { Town }

live saved = storage.slot("city", Town.ringtown.plan(), on.outside_change: follow_other_tab())

live saved_aside =
  storage.slot<Plan?>("my-city", none, on.outside_change: follow_other_tabs_aside())

live saved_before =
  storage.slot<Plan?>("before", none, on.outside_change: follow_other_tabs_before())

// Undo and Redo bring back both at once. Only a pick changes My city, so undoing anything else
// leaves that alone.
data Cities { on_screen: Plan, aside: Plan? }

// These are apart from what's saved, so that they last until a reload even if saving fails.
var cities = Cities { on_screen: @saved.value, aside: @saved_aside.value }
pub var before_city = @saved_before.value
var edits = undo.History<Cities>.new(100)

pub live plan = @cities.on_screen
pub live my_city = @cities.aside
pub live can_undo = @edits.can_undo()
pub live can_redo = @edits.can_redo()

pub fn change(make: fn(edit Plan)) {
  var changed = @cities
  make(edit changed.on_screen)
  step_to(changed)
}

pub fn start_from(picked: Plan) {
  step_to(Cities {
    on_screen: picked,
    aside: if towns.is_drawing(@plan) { @plan } else { @my_city },
  })
}

// Makes one step that can be undone.
fn step_to(take changed: Cities) {
  if changed == @cities { return }
  @edits.record(replace(edit @cities, changed))
  save()
}

// A drawing is set aside before it's saved over. After an undo, it stays there until it's been
// saved as the city again.
fn save() {
  if @my_city == @saved.value { save_aside() }
  @saved.set(@plan)
  if not @saved.has_failed { save_aside() }
}

fn save_aside() {
  if @my_city != @saved_aside.value { @saved_aside.set(@my_city) }
}

pub fn keep_as_before() { set_before(@plan) }

pub fn forget_before() { set_before(none) }

fn set_before(plan: Plan?) {
  @before_city = plan
  @saved_before.set(plan)
}

// If it's on the screen already, a pick would replace nothing but My city.
pub fn start_from_before() {
  if @before_city is some(before) and before != @plan { start_from(before) }
}

pub fn go_back() {
  if @edits.undo(edit @cities) { save() }
}

pub fn go_forward() {
  if @edits.redo(edit @cities) { save() }
}

// The history goes, since an undo here would erase what was done there.
fn follow_other_tab() {
  @cities.on_screen = @saved.value
  @edits.clear()
}

fn follow_other_tabs_aside() {
  @cities.aside = @saved_aside.value
  @edits.clear()
}

fn follow_other_tabs_before() { @before_city = @saved_before.value }
