// Taps on the page's buttons, with and without another finger on the screen.
import test_tabs { BrowserTab, css, open_blank_tab, role, wait }
import ./playing { clock }

with test_tabs

fn open_on_phone() -> BrowserTab {
  tab = open_blank_tab()
  tab.add_touch_screen()
  tab.resize(390, 800)
  tab.visit("/?day=8")
  tab.set_frame_rate(4)
  wait(100ms)
  tab
}

fn hold_anchor(tab: BrowserTab) { tab.finger_down(css(".anchor"), 170.0, 24.0) }

fn tap_with_second_finger(tab: BrowserTab, button: Str) {
  tab.finger_down(button, 18.0, 18.0, finger: 2)
  tab.finger_up(finger: 2)
}

fn is_day_running(tab: BrowserTab) -> Bool {
  before = clock(tab)
  wait(1s)
  clock(tab) != before
}

test "in mid-hold, a second finger turns the sound off and on, pauses, and opens the help" {
  set_time_limit(3m)
  tab = open_on_phone()
  hold_anchor(tab)
  wait(1250ms)
  expect clock(tab) == "7:05"
  for (label, next_label) in [("off", "on"), ("on", "off")] {
    tap_with_second_finger(tab, "Turn the sound {label}")
    expect is_day_running(tab) and tab.is_visible("Turn the sound {next_label}")
    expect tab.has_text(css(".advice"), "Anchored at Applegarth.")
  }

  tap_with_second_finger(tab, "Pause")
  expect not is_day_running(tab)
  tab.finger_up()
  expect not is_day_running(tab)
  hold_anchor(tab)
  expect is_day_running(tab)

  tap_with_second_finger(tab, "How to fly")
  expect not is_day_running(tab) and tab.is_visible(role(:dialog))
  tab.finger_up()
  expect not is_day_running(tab) and tab.is_visible(role(:dialog))
}

type Way = tap | click | enter | second_finger

test "every button acts once for each press, however it’s pressed" {
  set_time_limit(3m)
  way = each(Way.tap, Way.click, Way.enter, Way.second_finger)
  tab = open_on_phone()
  if way == :second_finger { hold_anchor(tab) } else { tab.key_down("down") }
  for (button, then_shown) in [
    ("Turn the sound off", "Turn the sound on"),
    ("Turn the sound on", "Turn the sound off"),
    ("Pause", "Paused"),
    ("How to fly", "Back to the balloon"),
    ("Back to the balloon", "Start the day again"),
    ("Start the day again", "Day 8"),
  ] {
    match way {
      :tap => tab.tap(button)
      :click => tab.click(button)
      :enter => tab.press_in(button, "enter")
      :second_finger => tap_with_second_finger(tab, button)
    }

    wait(1s)
    expect tab.is_visible(then_shown) and tab.is_visible(role(:dialog)) == (button == "How to fly")
  }
}

test "a tap counts once, whichever finger comes down first and whichever lifts first" {
  set_time_limit(3m)
  tab = open_on_phone()
  sound = css("button[aria-label^='Turn the sound']")
  var is_off = false
  for is_hold_first in [true, false] {
    for lifts in [[1, 2], [2, 1]] {
      if is_hold_first { hold_anchor(tab) }
      tab.finger_down(sound, 18.0, 18.0, finger: 2)
      if not is_hold_first { hold_anchor(tab) }
      for finger in lifts { tab.finger_up(finger: finger) }
      wait(500ms)
      is_off = not is_off
      expect tab.is_visible("Turn the sound on") == is_off
    }
  }
}

test "a second finger may wobble on a button, but one that slides off or is interrupted is no tap" {
  set_time_limit(3m)
  ending = each("wobble", "slide off", "call")
  tab = open_on_phone()
  hold_anchor(tab)
  tab.finger_down("Turn the sound off", 8.0, 18.0, finger: 2)
  if ending == "call" {
    tab.cancel_touch()
  } else {
    (x, y) = if ending == "wobble" { (28.0, 18.0) } else { (60.0, 18.0) }
    tab.finger_move("Turn the sound off", x, y, finger: 2)
    tab.finger_up(finger: 2)
  }

  expect tab.is_visible("Turn the sound on") == (ending == "wobble")
  expect is_day_running(tab) == (ending != "call")
}

test "a finger that’s still down from before sunset doesn’t block the postcard’s buttons" {
  set_time_limit(3m)
  tab = open_on_phone()
  hold_anchor(tab)
  wait(183s)
  tap_with_second_finger(tab, "Fly the next day")
  wait(1s)
  expect tab.is_visible("Day 9")
}
