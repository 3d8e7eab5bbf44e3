// Which dialog is open, and what the rush does meanwhile. They're modal, so there's at most one.

// The study and the week hold the rush, so that it's still where it was when they close, and a
// setting that's picked plays the rush that was measured. It goes on behind the guide.
pub table Dialog | holds_rush: Bool {
  study          | true
  week           | true
  guide          | false
}

pub var current: Dialog? = none
pub live is_rush_held = @current?.holds_rush else false

pub fn open(dialog: Dialog) { @current = dialog }

pub fn close() { @current = none }
