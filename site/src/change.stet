// Before and after: the weeks of two cities, for just those people whose commute is in both.
import ./comparison { Tally }
import ./scenario { Person }
import ./week { Outcome, Week, has_no_repeats, rush_count }

// One city's week, for just the people who count. `rushes` adds them up, and `left_out` is how many
// others take its freeway.
pub data CountedWeek { rushes: List<Tally>, left_out: Size }

pub data Change { counted: List<Person>, before: CountedWeek, now: CountedWeek }

// This is none until both weeks are whole.
pub fn Change.between(before: Week, now: Week) -> Change? {
  claim (result is none) == (before.rushes.size < 10 or now.rushes.size < 10)

  // Everyone counts who has the same commute in both cities, and nobody else does.
  claim if result is some(change) {
    every person: Person {
      change.counted.has(person) == has_same_commute(before, now, person)
    }
  }

  claim if result is some(change) { has_no_repeats(change.counted) }

  // Both weeks add up just those people's own trips, in every rush.
  claim if result is some(change) {
    adds_up(change.before, before, change.counted) and adds_up(change.now, now, change.counted)
  }

  if not before.is_whole() or not now.is_whole() { return none }
  counted = now.people().filter(person => counts(before, now, person))
  Change { counted, before: CountedWeek.of(before, counted), now: CountedWeek.of(now, counted) }
}

// A person's home block is part of who they are, so only their job can differ.
spec fn has_same_commute(before: Week, now: Week, person: Person) -> Bool {
  every round in 0..10 {
    before.rushes[round].trips.get(person) is some(earlier)
      and now.rushes[round].trips.get(person) is some(later)
      and earlier.job == later.job
  }
}

spec fn adds_up(sums: CountedWeek, week: Week, people: [Person]) -> Bool {
  sums.left_out + people.size == week.people().size
    and sums.rushes.size == 10
    and every round, tally in sums.rushes { is_sum(tally, week.rushes[round], people) }
}

spec fn is_sum(tally: Tally, rush: Outcome, people: [Person]) -> Bool {
  tally.drivers == people.size
    and tally.metered.total == people.sum(person => rush.trips[person].tally.metered.total)
    and tally.unmetered.total == people.sum(person => rush.trips[person].tally.unmetered.total)
}

fn counts(before: Week, now: Week, person: Person) -> Bool {
  require before.is_whole() and now.is_whole()
  claim result == has_same_commute(before, now, person)

  for round in 0..rush_count {
    job = before.rushes[round].trips.get(person)?.job else return false
    if now.rushes[round].trips.get(person)?.job != job { return false }
  }

  true
}

fn CountedWeek.of(week: Week, counted: [Person]) -> CountedWeek {
  require week.is_whole()
  claim adds_up(result, week, counted)

  CountedWeek {
    rushes: week.rushes.map(rush => tally_of(rush, counted)),
    left_out: week.people().size - counted.size,
  }
}

fn tally_of(rush: Outcome, people: [Person]) -> Tally {
  claim is_sum(result, rush, people)

  Tally.sum_of(people.map(person => rush.trips[person].tally))
}

// How many rushes are quicker and slower now, with meters.
pub data Score { quicker: Size, slower: Size }

pub fn Change.score(self) -> Score {
  spec rounds = range_list(0, 10)
  claim result.quicker
    == rounds.count(k => @now.rushes[k].metered.total < @before.rushes[k].metered.total)
  claim result.slower
    == rounds.count(k => @now.rushes[k].metered.total > @before.rushes[k].metered.total)

  var score = Score { quicker: 0, slower: 0 }
  for round in 0..rush_count {
    gain = @before.rushes[round].metered.total - @now.rushes[round].metered.total
    if gain > 0 { score.quicker += 1 }
    if gain < 0 { score.slower += 1 }
  }

  score
}

pub table Judgment | title: Str {
  quicker          | "Quicker"
  slower           | "Slower"
  no_change        | "No change"
  too_close        | "Too close to call"
}

// One rush is largely luck, so it takes this many to be sure.
pub const convincing_rushes = 9

pub fn Change.judgment(self) -> Judgment? {
  claim (result is none) == @counted.is_empty()
  claim if result is some(judgment) {
    (judgment == :quicker) == (@score().quicker >= 9)
      and (judgment == :slower) == (@score().slower >= 9)
  }

  claim if result is some(judgment) {
    (judgment == :no_change) == every k in 0..10 {
      @now.rushes[k].metered.total == @before.rushes[k].metered.total
    }
  }

  if @counted.is_empty() { return none }
  score = @score()
  if score.quicker >= convincing_rushes { return :quicker }
  if score.slower >= convincing_rushes { return :slower }
  if score.quicker + score.slower == 0 { :no_change } else { :too_close }
}
