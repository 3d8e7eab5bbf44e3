// My city, which editor.stet sets aside when a pick replaces a drawing. A slow model comes last.
import test_tabs { BrowserTab, css, wait }
import ../dice { Dice }
import ../layout { point }
import ../meter { Target }
import ../plan { DrawnRamp, Plan }
import ../samples { village }
import ../towns { Town }
import ../viewer/readings { averages, shows, slider_readings }
import ../viewer/ringtown { northgate, tannery }
import ../viewer/saves { saved, saved_city, store }
import ../viewer/steps {
  choose_town, close_week, drag, keep_as_before, open_city, open_paused, open_week, pause_at,
  remove_ramp, set_slider, skip_to_result, tap_ramp,
}

with test_tabs

fn lists_my_city(tab: BrowserTab) -> Bool {
  tab.click("Cities")
  is_listed = tab.is_visible("My city")
  tab.press("escape")
  is_listed
}

test "a drawing is still there after a look at other cities, and a reload" {
  set_time_limit(4m)
  tab = open_paused(0)
  expect not lists_my_city(tab)
  remove_ramp(tab, tannery)
  choose_town(tab, "A quiet Sunday")
  set_slider(tab, "Meter target", 4)
  tap_ramp(tab, northgate)
  tab.click("Meter")
  choose_town(tab, "Getaway Friday")
  tab.reload()
  pause_at(tab, 0)
  expect lists_my_city(tab)

  choose_town(tab, "My city")
  skip_to_result(tab)
  expect saved_city(tab).ramps.size == 9
  expect slider_readings(tab) == ["100% of usual", "10 cars ahead", "Off"]
  expect tab.texts(css(".home")) == ["1,789 at home", "1,789 at home"]
  expect averages(tab) == ["18.3", "9.3"]
}

test "a wait limit doesn't make a drawing, but a reload and My city keep a drawing's limit" {
  set_time_limit(4m)
  tab = open_paused(0)
  set_slider(tab, "Wait limit", 4)
  choose_town(tab, "A quiet Sunday")
  tab.click("Cities")
  expect slider_readings(tab)[2] == "Off" and not tab.is_visible("My city")
  tab.press("escape")

  choose_town(tab, "Ringtown")
  set_slider(tab, "Wait limit", 4)
  remove_ramp(tab, tannery)
  tab.reload()
  pause_at(tab, 0)
  expect slider_readings(tab)[2] == "4 min"
  choose_town(tab, "A quiet Sunday")
  expect slider_readings(tab)[2] == "Off"
  choose_town(tab, "My city")
  expect slider_readings(tab)[2] == "4 min" and saved_city(tab).ramps.size == 9
}

test "Undo doesn't erase a My city that another tab has set aside" {
  tab = open_city(village(1))
  choose_town(tab, "A quiet Sunday")
  store(tab, :my_city, village(2))
  tab.press("control+z")
  expect saved(tab, :my_city) == village(2)
}

test "a drawing is still saved when there's no room to save the undoing of its pick" {
  tab = open_city(village(1))
  choose_town(tab, "Empty meadow")
  tab.set_storage_full(true)
  tab.click("Undo")
  expect tab.value("Meter target") == "2" and not lists_my_city(tab)
  expect saved(tab, :my_city) == village(1)

  // Once there's room, the next edit saves both.
  tab.set_storage_full(false)
  set_slider(tab, "Meter target", 3)
  expect saved_city(tab).uses == village(1).uses and saved(tab, :my_city) is none
}

test "undoing a pick of My city loses neither drawing" {
  set_time_limit(4m)
  tab = open_paused(50)
  remove_ramp(tab, tannery)
  nine_ramps = saved_city(tab)
  choose_town(tab, "Ringtown")
  tab.reload()
  pause_at(tab, 50)
  tab.click("Park")
  drag(tab, :metered, point(0.66, 71.5), point(0.66, 71.5))
  with_park = saved_city(tab)
  expect with_park.ramps.size == 10 and with_park.uses != nine_ramps.uses

  choose_town(tab, "My city")
  for (button, expected) in [("Undo", with_park), ("Redo", nine_ramps), ("Undo", with_park)] {
    expect saved_city(tab) != expected
    tab.click(button)
    expect saved_city(tab) == expected
  }

  tab.reload()
  choose_town(tab, "My city")
  expect saved_city(tab) == nine_ramps and nine_ramps.ramps.size == 9
}

test "undoing a pick can leave no My city, and going back to before is a pick too" {
  set_time_limit(4m)
  tab = open_paused(50)
  remove_ramp(tab, tannery)
  choose_town(tab, "A quiet Sunday")
  tab.click("Undo")
  expect saved_city(tab).ramps.size == 9 and not lists_my_city(tab)

  tab.click("Redo")
  choose_town(tab, "Ringtown")
  keep_as_before(tab)
  tab.click("Ramp")
  drag(tab, :metered, point(0.62, 140), point(0.58, 100))
  open_week(tab)
  tab.click("Go back to before")
  close_week(tab)
  expect saved_city(tab).ramps.size == 10 and saved(tab, :my_city)?.ramps.size == 11

  tab.click("Undo")
  if each(false, true) { tab.reload() }
  expect saved_city(tab).ramps.size == 11
  choose_town(tab, "My city")
  expect saved_city(tab).ramps.size == 9
}

// Ways to alter a ready-made city, and whether they make a drawing of it.
table Alteration  | is_drawing: Bool {
  switched        | false
  reordered       | false
  painted         | true
  one_ramp_more   | true
  one_ramp_moved  | true
  one_ramp_longer | true
  no_ramps        | true
}

fn Alteration.of(self, town: Town) -> Plan {
  var city = town.plan()
  ramp = copy city.ramps[0]
  (city.demand, city.target) = (80, 5 + Int(self))
  city.switch_meter(tannery, false)
  match self {
    :switched => {}
    :painted => city.set_use(0, if city.uses[0] == :park { :homes } else { :park })
    :one_ramp_more => city.add_ramp(DrawnRamp { cell: 54, foot: point(0.17, 146) })
    :no_ramps => for other in town.plan().ramps { city.remove_ramp(other.cell) }
    :reordered | :one_ramp_moved | :one_ramp_longer => {
      city.remove_ramp(ramp.cell)
      city.add_ramp(DrawnRamp {
        cell: if self == :one_ramp_moved { ramp.cell + 1 } else { ramp.cell },
        foot: if self == :one_ramp_longer { point(0.95, 146) } else { ramp.foot },
      })
    }
  }

  city
}

test "picking My city trades it for the drawing on the screen, even when neither can be saved" {
  set_time_limit(4m)
  tab = open_paused(20)
  (first, second) = (Alteration.painted.of(:ringtown), Alteration.one_ramp_more.of(:office_park))
  store(tab, :city, first)
  choose_town(tab, "Empty meadow")
  store(tab, :city, second)
  tab.set_storage_full(each(false, true))
  for expected in [first, second, first] {
    choose_town(tab, "My city")
    expect shows(tab, expected, 20)
  }

  tab.click("Undo")
  wait(2s)
  expect shows(tab, second, 20)
}

type Step =
  | alter(Alteration, is_office_park: Bool)
  | set_target(Target)
  | pick(Town)
  | pick_mine
  | pick_before
  | undo
  | redo
  | reload

fn any_step(dice: Dice) -> Step {
  match dice.below(14) {
    0 | 1 => :alter(Alteration.all[dice.of(0).below(Alteration.all.size)], dice.of(1).chance(50))
    2 => :set_target(20 + dice.of(0).below(10))
    3 | 4 => :pick(Town.all[dice.of(0).below(Town.all.size)])
    5 | 6 => :pick_mine
    7 => :pick_before
    8..=10 => :undo
    11 | 12 => :redo
    else => :reload
  }
}

// A city, and whether it's a drawing, which the model knows by how it was made.
data Known { plan: Plan, is_drawing: Bool }

// A step that can be undone, with the screen before and after it. Only a pick has My city's too.
data Done { screen: (Known, Known), my_city: (Known?, Known?)? = none }

// `done` and `undone` are the steps of the tab that changed the city last.
data Model {
  city: Known = Known { plan: Town.ringtown.plan(), is_drawing: false },
  my_city: Known? = none,
  done: List<Done> = [],
  undone: List<Done> = [],
  editing_tab: Int = 0,
}

fn Model.forget_steps(edit self) { (@done, @undone) = ([], []) }

fn Model.change(edit self, tab: Int, city: Known, is_pick: Bool) {
  if city == @city { return }
  if tab != @editing_tab { @forget_steps() }
  var step = Done { screen: (@city, city) }
  if is_pick {
    step.my_city = (@my_city, if @city.is_drawing { some(@city) } else { @my_city })
  }

  @redo(step)
  (@undone, @editing_tab) = ([], tab)
}

fn Model.undo(edit self, step: Done) {
  @city = step.screen.0
  if step.my_city is some((before, _)) { @my_city = before }
  @undone.push(step)
}

fn Model.redo(edit self, step: Done) {
  @city = step.screen.1
  if step.my_city is some((_, after)) { @my_city = after }
  @done.push(step)
}

test "in either tab, My city is the latest drawing that a pick replaced, unless that's undone" {
  set_time_limit(4m)
  first = each(Alteration.all)
  dice = Dice(u32(Int(first)))
  var steps: List<Step> = [:alter(first, false), :pick(:sunday)]
  steps.extend(List.filled_by(40, k => any_step(dice.of(k))))
  steps.push(:pick_mine)

  tabs = [open_paused(0), open_paused(0)]
  before = Known { plan: village(1), is_drawing: true }
  for tab in tabs { store(tab, :before, before.plan) }
  var model = Model {}
  for at, step in steps {
    k = dice.of(at).of(2).below(2)
    match step {
      :alter(how, is_office_park) => {
        town: Town = if is_office_park { :office_park } else { :ringtown }
        altered = Known { plan: how.of(town), is_drawing: how.is_drawing }
        for tab in tabs { store(tab, :city, altered.plan) }
        if altered != model.city { model.forget_steps() }
        model.city = altered
      }
      :set_target(target) => {
        tabs[k].type("Meter target", "{target}")
        tabs[k].press("tab")
        var edited = copy model.city
        edited.plan.target = target
        model.change(k, edited, false)
      }
      :pick(_) | :pick_mine => {
        (title, picked) = if step is :pick(town) {
          (Text(town.title), Known { plan: town.plan(), is_drawing: false })
        } else {
          ("My city", model.my_city else continue)
        }

        for control in ["Cities", title] { tabs[k].click(control) }
        model.change(k, picked, true)
      }
      :pick_before => {
        for control in ["The whole week", "Go back to before", "Done"] { tabs[k].click(control) }
        model.change(k, before, true)
      }
      :undo => {
        model.undo(model.done.pop() else continue)
        tabs[model.editing_tab].click("Undo")
      }
      :redo => {
        model.redo(model.undone.pop() else continue)
        tabs[model.editing_tab].click("Redo")
      }
      :reload => {
        tabs[k].reload()
        pause_at(tabs[k], 0)
        if k == model.editing_tab { model.forget_steps() }
      }
    }

    wait(1s)
    for tab in tabs {
      expect saved_city(tab) == model.city.plan and saved(tab, :my_city) == model.my_city?.plan
      expect tab.value("Meter target") == "{model.city.plan.target}"
      expect lists_my_city(tab) == (model.my_city is not none)
    }
  }
}
