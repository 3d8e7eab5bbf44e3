// The ramp or the driver that's being watched, and what its card says.
import ../closeup { Closeup, Subject }
import ../playback { Playback }
import ../scenario { Person }

pub var subject: Subject? = none
pub live followed: Person? = if @subject is some(:driver(person)) { person } else { none }

// Only the stage has the playback, so a new subject gets its card at the next frame.
pub var card: Closeup? = none

pub fn pick(subject: Subject?) { @subject = subject }

pub fn follow(person: Person) { @subject = :driver(person) }

pub fn stop() { (@subject, @card) = (none, none) }

pub fn update_card(playback: Playback) {
  @card = if @subject is some(subject) { subject.closeup(playback) } else { none }
}
