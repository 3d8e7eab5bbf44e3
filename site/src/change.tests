import ./comparison { Spent }
import ./layout { point }
import ./plan { Plan }
import ./samples { played_to_end, village, whole_week }
import ./towns { Town }

fn change_between(before: Plan, now: Plan) -> Change {
  Change.between(whole_week(before), whole_week(now)) else panic("a week isn't whole")
}

type Edit = nothing | target | traffic | fewer_ramps | new_jobs | fewer_homes | other_village

fn edited(seed: u32, how: Edit) -> Plan {
  var plan = village(seed)
  match how {
    :nothing => {}
    :target => plan.target = 12
    :traffic => plan.demand = 70
    :fewer_ramps => for cell in [36, 72, 152, 180, 244] { plan.remove_ramp(cell) }
    :new_jobs => plan.paint(point(0.3, 50), 12, :jobs)
    :fewer_homes => for block in 0..plan.uses.size by 3 {
      if plan.uses[block] == :homes { plan.set_use(block, :park) }
    }
    :other_village => plan = village(seed + 1)
  }

  plan
}

// The slow way, which watches each rush in both cities and looks for each trip in the other's.
test "each city adds up the trips that the other city has too" {
  set_time_limit(2m)
  seed = u32(each(0..3))
  (before, now) = (village(seed), edited(seed, each(Edit.all)))
  change = change_between(before, now)
  for round in 0..10 {
    (earlier, later) =
      (played_to_end(before, round).comparison, played_to_end(now, round).comparison)
    for (sums, own, other) in [(change.before, earlier, later), (change.now, later, earlier)] {
      trips = own.scenario().trips
      shared = own.tally(
        car => other.scenario().trips
          .any(trip => (trip.person, trip.job) == (trips[car].person, trips[car].job))
      )

      expect sums.rushes[round] == shared and change.counted.size == shared.drivers
      expect sums.left_out == trips.size - shared.drivers
    }
  }
}

test "someone who has changed jobs is left out of both weeks, though they drive in both" {
  change = change_between(village(1), edited(1, :new_jobs))
  expect change.counted.size > 0 and change.before.left_out > 0 and change.now.left_out > 0
}

test "a city is no change from itself, and has no judgment beside an empty one" {
  empty = Town.meadow.plan()
  expect change_between(village(1), village(1)).judgment() == Judgment.no_change
  for (before, now) in [(empty, village(1)), (village(1), empty), (empty, empty)] {
    expect change_between(before, now).judgment() is none
  }
}

test "nothing is compared until both weeks are whole" {
  (whole, begun) = (whole_week(village(1)), Week(village(1)))
  expect Change.between(whole, begun) is none and Change.between(begun, whole) is none
}

// Each rush differs by a single tick, and would differ the other way without meters.
fn judgment_of(quicker: Size, slower: Size) -> Judgment? {
  gains = List.filled(quicker, 1) + List.filled(slower, -1) + List.filled(10 - quicker - slower, 0)
  Change {
    counted: [Person { home: 0, number: 0 }],
    before: CountedWeek { rushes: gains.map(_ => taking(50, 50)), left_out: 0 },
    now: CountedWeek { rushes: gains.map(gain => taking(50 - gain, 50 + gain)), left_out: 0 },
  }.judgment()
}

fn taking(metered: Int, unmetered: Int) -> Tally {
  Tally { drivers: 1, metered: Spent { total: metered }, unmetered: Spent { total: unmetered } }
}

test "it takes nine rushes for a judgment, and ten that are equal for no change" {
  for (many, few) in [(10, 0), (9, 1), (9, 0)] {
    expect judgment_of(many, few) == Judgment.quicker and judgment_of(few, many) == Judgment.slower
  }

  for (many, few) in [(8, 2), (8, 0), (5, 5), (1, 0)] {
    expect judgment_of(many, few) == Judgment.too_close
      and judgment_of(few, many) == Judgment.too_close
  }

  expect judgment_of(0, 0) == Judgment.no_change
}
