// The browser's audio. It's behind a port so that tests can listen.
import browser

// The delay and the length are in seconds.
pub data Note { frequency: F64, delay: F64, seconds: F64 }

pub type State = closed | asleep | awake

pub port Speaker {
  state() readonly -> State
  // It stays closed if the browser has no audio.
  open()
  // A note is lost if the audio is closed, and waits if it's asleep.
  play(note: Note)
}

var audio: AudioContext? = none

pub data WebAudio {}

pub WebAudio is Speaker {
  fn state(self) -> State {
    context = speaker.audio else return :closed
    match context.state {
      :closed => :closed
      :suspended | :interrupted => :asleep
      :running => :awake
    }
  }

  fn open(self) {
    if window.supports("AudioContext") { speaker.audio = AudioContext() }
  }

  fn play(self, note: Note) {
    context = speaker.audio else return
    start = context.current_time + note.delay
    tone = OscillatorNode(context, frequency: note.frequency, type: :triangle)
    volume = GainNode(context)
    volume.gain.set_value_at_time(0.0, start)
    volume.gain.linear_ramp_to_value_at_time(0.16, start + 0.01)
    volume.gain.exponential_ramp_to_value_at_time(0.001, start + note.seconds)
    tone.connect(volume)
    volume.connect(context.destination)
    tone.start(start)
    tone.stop(start + note.seconds)
  }
}
