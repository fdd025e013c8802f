// The browser's audio. It's behind a port so that tests can listen.
import browser

// The delay and the length are in seconds.
pub data Note { frequency: F64, delay: F64, seconds: F64 }

pub type State = closed | asleep | awake

pub port Speaker {
  state() readonly -> State

  // It stays closed if the browser has no audio.
  open()

  // The browser takes a moment over this, and may refuse.
  resume()

  // A note is lost if the audio is closed, and waits if it's asleep.
  play(note: Note)

  // Cuts off the notes that are sounding, and those that are waiting to.
  hush()
}

var audio: AudioContext? = none

// Every note goes through this node, so unplugging it silences them all.
var output: GainNode? = none

pub data WebAudio {}

pub WebAudio is Speaker {
  fn state(self) -> State {
    context = speaker.audio else return :closed
    match context.state {
      :closed => :closed
      :suspended | :interrupted => :asleep
      :running => :awake
    }
  }

  fn open(self) {
    if not window.supports("AudioContext") { return }
    context = AudioContext() catch _ { return }
    speaker.audio = context
    plug_in(context)
  }

  fn resume(self) {
    if speaker.audio is some(context) { ask_to_resume(context) }
  }

  fn play(self, note: Note) {
    (some(context), some(node)) = (speaker.audio, speaker.output) else return
    start = context.current_time + note.delay
    tone = OscillatorNode(context, frequency: note.frequency, type: :triangle)
    volume = GainNode(context)
    volume.gain.set_value_at_time(0.0, start)
    volume.gain.linear_ramp_to_value_at_time(0.16, start + 0.01)
    volume.gain.exponential_ramp_to_value_at_time(0.001, start + note.seconds)
    tone.connect(volume)
    volume.connect(node)
    tone.start(start)
    tone.stop(start + note.seconds)
  }

  fn hush(self) {
    if speaker.audio is some(context) { plug_in(context) }
  }
}

// Puts a new output in the old one's place.
fn plug_in(context: AudioContext) {
  if @output is some(node) { node.disconnect() }
  fresh = GainNode(context)
  fresh.connect(context.destination)
  @output = fresh
}

// A browser that refuses may fail or never answer. Either way, the next press asks again.
action ask_to_resume(context: AudioContext) {
  restart if running

  await context.resume() catch _ { return }
}
