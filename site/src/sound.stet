// A few soft notes for the things that happen.
import storage
import ./speaker { Note, Speaker }

// A pentatonic scale, so that any number of letters makes a tune.
const scale = [523.25, 659.25, 783.99, 880.0, 1046.5, 1318.5]

// If the choice can't be saved, it still lasts for this visit, which is no reason to interrupt.
live muted = storage.slot("muted", false, shows_notice: false)
pub live is_muted = @muted.value

pub fn toggle() { @muted.set(not @is_muted) }

// The sound can be turned off in the middle of a tune, and from another tab too.
task hush_when_muted {
  run while @is_muted

  Speaker.hush()
}

// Some browsers let audio open or wake only during a press or a release, so each one calls this.
pub fn wake() {
  if Speaker.state() == :closed { Speaker.open() }
  if Speaker.state() == :asleep {
    // The notes that it slept through would otherwise all sound at once.
    Speaker.hush()
    Speaker.resume()
  }
}

pub fn play_catch() { play_note(147.0, seconds: 0.16) }

pub fn play_collapse() {
  for index, pitch in [196.0, 165.0, 123.0] {
    play_note(pitch, delay: 0.16 * F64(index), seconds: 0.5)
  }
}

pub fn play_delivery(letters: Int) {
  for index in 0..letters {
    play_note(scale[index % scale.size], delay: 0.15 * F64(index + 1))
  }
}

fn play_note(frequency: F64, delay: F64 = 0.0, seconds: F64 = 1.3) {
  if @is_muted { return }
  Speaker.play(Note { frequency, delay, seconds })
}
