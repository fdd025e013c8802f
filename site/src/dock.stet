// The instruments below the sky: the balloon's warmth, the button and the letters aboard.
import icons { Icon }
import ./express { ExpressAboard }
import ./game
import ./paint/color { color_of }
import ./rules/advice
import ./rules/balloon { percent, warmth_to_float }
import ./rules/sun { clock_time, sunset }
import ./rules/village { Village }

pub view Dock() {
  live tip = if game.phase == :ready {
    advice.Advice { text: "The day starts when you take hold of the anchor." }
  } else {
    advice.for_day(game.day)
  }

  <div class="dock">
    <p class="advice" class.urgent={@tip.is_urgent} aria-live="polite">{@tip.text}</p>
    <ExpressAboard/>
    <Gauge/>
    <button
      class="anchor"
      aria-pressed={game.is_holding}
      on.keydown.enter={if not event.repeat { game.hold(:keyboard(event.key)) }}
    >
      <Icon name={icons.anchor}/>
      if game.is_holding { "Let go to drift" } else { "Hold to anchor" }
    </button>
    <Mailbag/>
  </div>
}

view Gauge() {
  live warmth = percent(game.day.balloon.warmth)
  live to_float = percent(warmth_to_float(game.day.balloon.basket.y))
  live is_sunlit = game.day.is_sunlit()

  <div class="gauge" class.sunlit={@is_sunlit}>
    <p>
      <span class="sunshine">
        if @is_sunlit {
          <Icon name={icons.sun}/>
          "In sunshine"
        } else {
          <Icon name={icons.cloud}/>
          match game.shadow_end {
            none => "In shadow"
            some(end) if end == sunset => "In shadow until sunset"
            some(end) => "In shadow until {clock_time(end)}"
          }
        }
      </span>
      <span class="warmth">"{@warmth}% warm"</span>
    </p>
    <div class="scale">
      <div class="unfilled" style.width="{100 - @warmth}%"></div>
      <div class="float-mark" style.left="{@to_float}%">"floats"</div>
    </div>
  </div>
}

view Mailbag() {
  live next = advice.heading(game.day)

  <div class="mailbag">
    <p>"Letters aboard"</p>
    <ul>
      for village in Village.all { <Pouch village={village} is_next={village == @next}/> }
    </ul>
  </div>
}

view Pouch(village: Village, is_next: Bool) {
  live carried = game.day.mail.carried_for(village).size
  live waiting = game.day.mail.waiting_at(village).size

  <li
    tabindex="0"
    class.filled={@carried > 0}
    class.waiting={@waiting > 0}
    class.next={is_next}
    style.color={color_of(village)}
    aria-label="{village.title}: {@carried} to deliver, {@waiting} to collect"
    data-tip="{village.title}: {@carried} to deliver, {@waiting} to collect"
  >
    <span>"{village.initial} " <b>"{@carried}"</b></span>
  </li>
}
