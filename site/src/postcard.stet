// What the player is shown at sunset.
import browser
import icons { Icon }
import widgets/toasts
import ./bests
import ./game
import ./paint/map { paint_panel, panel_length, panels_per_lap }
import ./records { HopLog, Letters }
import ./rules/score { Score }
import ./rules/sun { clock_time }
import ./taps { Button }

table verdict(delivered: Int) -> Str {
  0       => "The post can wait until tomorrow"
  1       => "One happy doorstep"
  2..=5   => "A few happy doorsteps"
  6..=11  => "A fair day’s round"
  12..=17 => "The talk of the hilltops"
  else    => "Not a letter left in the bag"
}

pub view Postcard() {
  live score = Score(game.day.mail)

  // The player may still be pressing Space, so the focus doesn't go to a button.
  <div
    class="evening"
    tabindex="-1"
    autofocus
    on.keydown.space={if event.target_is_self { event.prevent_default() }}
  >
    <article class="postcard airmail">
      <header>
        <hgroup>
          <p>"Sunset on day {game.number}"</p>
          <h1>{verdict(@score.delivered)}</h1>
          <p class="points">{@score.points().with_noun("point", "points")}</p>
        </hgroup>
        <p class="stamp">
          <b>"{@score.delivered} of {game.day.mail.letters.size}"</b> " delivered"
        </p>
      </header>
      <HopMap/>
      <Choices/>
      <Letters letters={game.day.mail.letters}/>
      <HopLog hops={game.day.logbook.hops()}/>
    </article>
  </div>
}

fn describe(score: Score) -> Text {
  points = score.points().with_noun("point", "points")
  if score.delivered == 0 { return "{points} with no letters" }
  letters = score.delivered.with_noun("letter", "letters")
  "{points} with {letters} by {clock_time(score.last_delivery)}"
}

action copy_result() {
  skip if running

  link = "{window.location.origin}{window.location.pathname}?day={game.number}"
  summary = "I scored {describe(Score(game.day.mail))} on day {game.number} of Mail by Sunshine."
  if await Clipboard.write("{summary} {link}") {
    toasts.show("Copied, with a link to the same sky.", kind: :success)
  } else {
    // Errors aren't limited to three at once, and could pile up over the next flight's dock.
    toasts.show("This browser wouldn’t copy it.")
  }
}

view Choices() {
  <div class="row">
    <Button class="primary" on.press={game.start_next_day()}>
      <Icon name={icons.sunrise}/>"Fly the next day"
    </Button>
    <Button on.press={game.start_again()}>
      <Icon name={icons.rotate_ccw}/>"Fly this day again"
    </Button>
    <Button on.press={copy_result()}><Icon name={icons.link}/>"Copy my result"</Button>
    if bests.for_day(game.number) is some(best) {
      <p class="best end">"Your best on this day: {describe(best)}"</p>
    }
    if bests.is_unsaved { <p class="best">"This browser wouldn’t save it."</p> }
  </div>
}

view HopMap() {
  live last_panel = game.day.balloon.basket.x / panel_length
  live panel_count = (@last_panel / panels_per_lap + 1) * panels_per_lap

  <figure>
    <div class="panels" role="img" aria-label="A map of the day’s hops, colored by warmth">
      for panel in 0..@panel_count {
        <canvas
          class.unvisited={panel > @last_panel}
          on.mount={keep_painted(element, panel)}
        ></canvas>
      }
    </div>
    <figcaption>
      <span>"Cold" <span class="warmth-key"></span> "Warm"</span>
      <span><Icon name={icons.mail}/>"A letter delivered"</span>
      <span><b class="bolt"><Icon name={icons.zap}/></b>"Express, and on time"</span>
      <span><b class="cross">"✕"</b>"Came down cold"</span>
    </figcaption>
  </figure>
}

fn keep_painted(canvas: HTMLCanvasElement, panel: Int) {
  ResizeObserver(_ => paint_panel(canvas, game.day, panel)).observe(canvas)
}
