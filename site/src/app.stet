// The page: the sky, the controls around it, and the keys.
import browser
import widgets/floating
import widgets/shortcuts
import widgets/toasts
import widgets/tooltips
import ./dock { Dock }
import ./express { ExpressRoutes }
import ./game
import ./help { Help }
import ./paint/scene
import ./postcard { Postcard }
import ./sound
import ./speaker { Speaker, WebAudio }
import ./taps { Button }
import ./top_bar { TopBar }

with Speaker = WebAudio {}

// No note gets past the check of whether the sound is off.
claim never uses Speaker.play except [sound.play_note]

type Command = pause | toggle_sound | show_help

const commands = [
  shortcuts.Command { id: Command.pause, label: "Pause", keys: "p" },
  shortcuts.Command { id: Command.toggle_sound, label: "Sound on or off", keys: "m" },
  shortcuts.Command { id: Command.show_help, label: "How to fly", keys: "?" },
]

var listener = shortcuts.Listener()
var is_help_open = false

fn show_help() {
  game.pause()
  @is_help_open = true
}

fn is_anchor_key(event: KeyEvent) -> Bool {
  game.phase != :over and (event.key == " " or event.key == "ArrowDown")
}

fn press_key(event: KeyEvent) {
  sound.wake()
  if is_anchor_key(event) {
    event.prevent_default()
    if not event.repeat { game.hold(:keyboard(event.key)) }
  } else if @listener.press(event, commands) is some(command) {
    match command {
      :pause => game.pause()
      :toggle_sound => sound.toggle()
      :show_help => show_help()
    }
  }
}

fn release_key(event: KeyEvent) {
  sound.wake()

  // Some browsers would otherwise click whichever button has the focus.
  if is_anchor_key(event) { event.prevent_default() }
  game.release(:keyboard(event.key))
}

// A day that stands still isn't painted again, which spares the battery.
fn keep_painting(canvas: HTMLCanvasElement) {
  var painted = (0, 0, 0.0, 0, 0)
  loop {
    wanted: (Int, Int, F64, Int, Int) =
      (game.number, game.day.tick, game.lag, canvas.client_width, canvas.client_height)
    if wanted != painted { scene.paint(canvas, game.day, game.lag) }
    painted = wanted
    _ = await Window.next_frame()
  }
}

view Page() {
  <main
    class="light"
    on.mount={taps.watch_fingers()}
    on.keydown={press_key(event)}
    on.keyup={release_key(event)}
    on.pointerdown={sound.wake()}
    on.pointerup={sound.wake()}
  >
    // With a handler for moves, this hears the pointer go up even outside the window.
    <div
      class="field"
      on.pointerdown={if event.button == 0 { game.hold(:pointer(event.id)) }}
      on.pointermove={}
      on.pointerup={game.release(:pointer(event.id))}
      on.pointercancel={game.pause()}
      on.contextmenu.prevent={}
    >
      <canvas
        id="sky"
        role="img"
        aria-label="A black balloon among hills, under drifting clouds"
        on.mount={await keep_painting(element)}
      ></canvas>
      if game.phase != :over { <Dock/> }
      if game.phase == :ready { <Welcome/> }
      if game.phase == :paused { <Paused/> }
    </div>
    if game.phase == :over { <Postcard/> } else { <TopBar on.help={show_help()}/> }
    if @is_help_open {
      <Help on.close={@is_help_open = false}><shortcuts.Sheet commands={commands}/></Help>
    }
    <toasts.ToastList/>
    // Below a pouch, a tooltip could cover the anchor's button.
    <tooltips.Tooltips placement={floating.Placement { side: :top, align: :center }}/>
  </main>
}

view Welcome() {
  <section class="sky-card welcome airmail">
    <hgroup>
      <h1>"Mail by Sunshine"</h1>
      <p class="day-number">"Day {game.number}"</p>
    </hgroup>
    <p>
      "Sunshine lifts your black balloon, and shadow sinks it. Let go when the clouds line up, "
      "and catch the next hilltop before you cool."
    </p>
    <ExpressRoutes/>
    <p class="prompt">
      "Press and " <strong>"hold"</strong> " anywhere, or hold " <kbd>"Space"</kbd>
    </p>
  </section>
}

view Paused() {
  <section class="sky-card airmail">
    <h2>"Paused"</h2>
    <p class="prompt">"Press and " <strong>"hold"</strong> " to carry on"</p>
    // A press that reached the field would take hold and resume the day, and this card would be
    // gone before the click came.
    <Button on.pointerdown={event.stop_propagation()} on.press={game.start_again()}>
      "Start the day again"
    </Button>
  </section>
}
