// The time and the score, and the buttons that aren't the anchor.
import icons { Icon }
import ./game
import ./rules/score { Score }
import ./rules/sun { clock_time, sunset }
import ./sound
import ./taps { Button }

pub view TopBar(on.help) {
  <header class="top-bar">
    <Tally/>
    <div class="tools">
      if game.phase == :playing {
        <Tool label="Pause" on.press={game.pause()}><Icon name={icons.pause}/></Tool>
      }
      <Tool
        label={if sound.is_muted { "Turn the sound on" } else { "Turn the sound off" }}
        on.press={sound.toggle()}
      >
        <Icon name={if sound.is_muted { icons.volume_x } else { icons.volume_2 }}/>
      </Tool>
      <Tool label="How to fly" on.press={on.help()}><Icon name={icons.circle_question_mark}/></Tool>
    </div>
  </header>
}

view Tool(label: Str, on.press, children: view()) {
  <Button class="icon" aria-label={label} data-tip={label} on.press={on.press()}>children()</Button>
}

view Tally() {
  live time = clock_time(game.day.tick)
  live daylight_percent = (sunset - game.day.tick) * 100 / sunset
  live points = Score(game.day.mail).points()

  <p class="tally">
    <span role="timer">{@time}</span>
    <progress aria-label="Daylight left" max="100" value={@daylight_percent}></progress>
    <Icon name={icons.mail_check}/>
    <span class="sr-only">"Delivered"</span>
    <span class="delivered">
      "{game.day.mail.delivered_count()} of {game.day.mail.letters.size}"
    </span>
    <span class="points">{@points.with_noun("point", "points")}</span>
  </p>
}
