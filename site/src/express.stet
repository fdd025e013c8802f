// The express letters: the day's routes, and the clocks of those that are aboard.
import icons { Icon }
import ./game
import ./rules/mail { Deadline }
import ./rules/sun { minute_at, minute_text }

const urgent_minutes = 15

pub view ExpressRoutes() {
  <div class="routes">
    <b><Icon name={icons.zap}/>"Express letters, 3 points if on time"</b>
    <ul>
      for letter in game.day.mail.letters key letter.contents {
        if not letter.is_express { continue }
        <li>
          "{letter.from.title} to {letter.to.title} "
          <strong>{letter.hours_allowed().with_noun("hour", "hours")}</strong>
        </li>
      }
    </ul>
  </div>
}

pub view ExpressAboard() {
  live deadlines = game.day.mail.deadlines()

  <div class="express-aboard">
    if @deadlines.is_empty() {
      <p>"No express letters aboard"</p>
    } else {
      <ol aria-label="Express letters aboard">
        for index, deadline in @deadlines key index { <Countdown deadline={deadline}/> }
      </ol>
    }
  </div>
}

view Countdown(deadline: Deadline) {
  live minutes_left = deadline.due - minute_at(game.day.tick)
  live is_urgent = 0 <= @minutes_left <= urgent_minutes

  <li class.urgent={@is_urgent} class.late={@minutes_left < 0}>
    <b>
      <Icon name={if @is_urgent { icons.alarm_clock } else { icons.zap }}/>"{deadline.to.title} "
    </b>
    <span>
      <span class="wordy">"due "</span>
      "{minute_text(deadline.due)} · "
      if @minutes_left < 0 {
        <strong>"late"</strong>
      } else {
        <strong>"{@minutes_left} min"</strong>
        <span class="wordy">" left"</span>
      }
    </span>
  </li>
}
