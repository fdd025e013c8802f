// How to play.
import icons { Icon }
import widgets/dialog
import ./taps { Button }

// `children` is the list of keys.
pub view Help(on.close, children: view()) {
  // The page cancels a release of Space, as the anchor's key. If it heard one from here, Space
  // couldn't press the button that closes the help.
  <dialog.Dialog aria-label="How to fly" on.close={on.close()} on.keyup={event.stop_propagation()}>
    <h2 tabindex="-1" autofocus>"How to fly"</h2>
    <ul>
      <li>
        <Icon name={icons.sun}/>
        <span>
          <b>"Sunshine lifts you. "</b>
          "In the shadow of a cloud or a hill, you cool and then sink. Come down hard with no "
          "anchor, and the balloon collapses for a while."
        </span>
      </li>
      <li>
        <Icon name={icons.anchor}/>
        <span>
          <b>"Hold to trail the anchor, "</b>
          "with Space, the mouse or a finger. It catches if its rope reaches the ground. Until "
          "then, it slows you and drags you lower."
        </span>
      </li>
      <li>
        <Icon name={icons.wind}/>
        <span>
          <b>"Let go to drift. "</b>
          "The dots show your next seven seconds with the anchor up: gold for sunshine, blue for "
          "shadow, and a cross for a cold landing. Each dot allows for the shadows moving, so a "
          "gold one can lie in a shadow that will have passed by then."
        </span>
      </li>
      <li>
        <Icon name={icons.mail}/>
        <span>
          <b>"Anchor between a village’s flags "</b>
          "to deliver its letters and collect more. The six hills stand in a ring, so one that "
          "you miss comes round again. The envelopes under its name are those that you’re "
          "bringing, and the ones over its roofs are waiting for you. Miss by up to 40 m, and the "
          "villagers make your anchor fast at the nearer flag, if it’s within 125 m of the basket."
        </span>
      </li>
      <li>
        <Icon name={icons.zap}/>
        <span>
          <b>"Three letters are express, "</b>
          "and have a bolt on the envelope. From when you collect one, you have an hour for each "
          "hill to its village, up to 19:00. It’s on time all through its due minute, and a late "
          "one can still be delivered."
        </span>
      </li>
      <li>
        <Icon name={icons.trophy}/>
        <span>
          <b>"A letter scores 1 point, "</b>
          "or 3 if it’s express and on time, so a perfect day is 24. Your best has the most "
          "points, then the most letters, then the earliest last delivery."
        </span>
      </li>
      <li>
        <Icon name={icons.sunset}/>
        <span><b>"The sun sets at 19:00, "</b> "three minutes after you start."</span>
      </li>
    </ul>
    children()
    <Button class="primary" on.press={on.close()}>"Back to the balloon"</Button>
  </dialog.Dialog>
}
