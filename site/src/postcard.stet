// What the player is shown at sunset.
import browser
import icons { Icon }
import ./game
import ./paint/map { paint_panel, panel_length, panels_per_lap }
import ./records { HopLog, Letters }

table verdict(delivered: Int) -> Str {
  0       => "The post can wait until tomorrow"
  1..=5   => "A few happy doorsteps"
  6..=11  => "A fair day’s round"
  12..=17 => "The talk of the hilltops"
  else    => "Not a letter left in the bag"
}

pub view Postcard() {
  live delivered = game.day.mail.delivered_count()

  // The player may still be pressing Space, so the focus doesn't go to a button.
  <div
    class="evening"
    tabindex="-1"
    autofocus
    on.keydown.space={if event.target_is_self { event.prevent_default() }}
  >
    <article class="postcard airmail">
      <header>
        <hgroup>
          <p>"Sunset"</p>
          <h1>{verdict(@delivered)}</h1>
        </hgroup>
        <p class="stamp"><b>"{@delivered} of {game.day.mail.letters.size}"</b> " delivered"</p>
      </header>
      <HopMap/>
      <div class="row">
        <button on.click={game.start_again()}>
          <Icon name={icons.rotate_ccw}/>"Fly this day again"
        </button>
      </div>
      <Letters letters={game.day.mail.letters}/>
      <HopLog hops={game.day.logbook.hops()}/>
    </article>
  </div>
}

view HopMap() {
  live last_panel = game.day.balloon.basket.x / panel_length
  live panel_count = (@last_panel / panels_per_lap + 1) * panels_per_lap

  <figure>
    <div class="panels" role="img" aria-label="A map of the day’s hops, colored by warmth">
      for panel in 0..@panel_count {
        <canvas
          class.unvisited={panel > @last_panel}
          on.mount={keep_painted(element, panel)}
        ></canvas>
      }
    </div>
    <figcaption>
      <span>"Cold" <span class="warmth-key"></span> "Warm"</span>
      <span><Icon name={icons.mail}/>"A letter delivered"</span>
      <span><b class="cross">"✕"</b>"Came down cold"</span>
    </figcaption>
  </figure>
}

fn keep_painted(canvas: HTMLCanvasElement, panel: Int) {
  ResizeObserver(_ => paint_panel(canvas, game.day, panel)).observe(canvas)
}
