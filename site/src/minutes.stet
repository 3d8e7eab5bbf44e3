// Turns ticks into minutes, and minutes into the words that the page shows.
import ./ring { ticks_per_minute }

// A difference of less than this many minutes is shown as none.
const least_shown = 0.05

// With `shared_by`, it's the average for that many drivers.
pub fn of_ticks(ticks: Int, shared_by: Size = 1) -> F64 {
  F64(ticks) / F64(max(shared_by, 1) * ticks_per_minute)
}

// Such as "2.5", for where the unit is written beside it.
pub fn figure(amount: F64) -> Text { amount.to_fixed(1) }

// Such as "2.5 min".
pub fn words(amount: F64) -> Text { "{figure(amount)} min" }

pub fn words_for_ticks(ticks: Int) -> Text { words(of_ticks(ticks)) }

pub fn is_too_small_to_show(difference: F64) -> Bool { difference.abs() < least_shown }

// What the meters do for someone, such as "saves 2.5 min".
pub fn effect(saved: F64) -> Text {
  if is_too_small_to_show(saved) { return "no change" }
  "{if saved > 0.0 { "saves" } else { "loses" }} {words(saved.abs())}"
}

expect of_ticks(25) == 2.5
  and of_ticks(25, shared_by: 2) == 1.25
  and of_ticks(0, shared_by: 0) == 0.0

expect figure(2.54) == "2.5" and words(3.0) == "3.0 min" and words_for_ticks(123) == "12.3 min"
expect [2.54, -0.3, -0.01].map(effect) == ["saves 2.5 min", "loses 0.3 min", "no change"]
