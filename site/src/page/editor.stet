// The three plans that the browser keeps, which are the city on the screen, My city and the before,
// and the undo history.
import storage
import extra/undo
import ../plan { Plan }
import ../towns { Town }

// The browser has a slot for each, and tells this tab when another one writes to it.
live city_slot = storage.slot("city", Town.ringtown.plan(), on.outside_change: load_city())
live my_city_slot = storage.slot<Plan?>("my-city", none, on.outside_change: load_my_city())
live before_slot = storage.slot<Plan?>("before", none, on.outside_change: load_before())

// Undo and Redo bring back both at once. Only a pick changes My city, so undoing anything else
// leaves that alone.
data Cities { on_screen: Plan, my_city: Plan? }

// These are apart from what's saved, so that they last until a reload even if saving fails.
var cities = Cities { on_screen: @city_slot.value, my_city: @my_city_slot.value }
pub var before_city = @before_slot.value
var edits = undo.History<Cities>.new(100)

pub live plan = @cities.on_screen
pub live my_city = @cities.my_city
live is_my_city_unsaved = @my_city != @my_city_slot.value
pub live can_undo = @edits.can_undo()
pub live can_redo = @edits.can_redo()

pub fn change(make: fn(edit Plan)) {
  var changed = @cities
  make(edit changed.on_screen)
  step_to(changed)
}

pub fn start_from(picked: Plan) {
  step_to(Cities {
    on_screen: picked,
    my_city: if towns.is_drawing(@plan) { @plan } else { @my_city },
  })
}

// Makes one step that can be undone.
fn step_to(take changed: Cities) {
  if changed == @cities { return }
  @edits.record(replace(edit @cities, changed))
  save()
}

// A pick moves a drawing from the city's slot to My city's, and undoing the pick moves it back. Any
// write can fail, so the slot that the drawing goes to is written before the one that it leaves.
fn save() {
  back_up_replaced_drawing()
  @city_slot.set(@plan)

  // Until the city is saved, My city's slot may have its only copy. Saving it can also free the
  // room that a backup lacked.
  if not @city_slot.has_failed and @is_my_city_unsaved { @my_city_slot.set(@my_city) }
}

// Just after a pick, the only saved copy of My city is in the slot that's about to be written.
fn back_up_replaced_drawing() {
  if @is_my_city_unsaved and @my_city == @city_slot.value { @my_city_slot.set(@city_slot.value) }
}

pub fn keep_as_before() { set_before(@plan) }

pub fn forget_before() { set_before(none) }

fn set_before(plan: Plan?) {
  @before_city = plan
  @before_slot.set(plan)
}

// If it's on the screen already, a pick would replace nothing but My city.
pub fn start_from_before() {
  if @before_city is some(before) and before != @plan { start_from(before) }
}

pub fn go_back() {
  if @edits.undo(edit @cities) { save() }
}

pub fn go_forward() {
  if @edits.redo(edit @cities) { save() }
}

// Another tab's change clears the history, since an undo here would erase what was done there.
fn load_city() {
  @cities.on_screen = @city_slot.value
  @edits.clear()
}

fn load_my_city() {
  @cities.my_city = @my_city_slot.value
  @edits.clear()
}

// The before is no part of the history.
fn load_before() { @before_city = @before_slot.value }
