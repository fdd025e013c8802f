// Taps on the page's buttons, with and without another finger on the screen.
import test_tabs { BrowserTab, css, open_blank_tab, role, wait }
import ./playing { clock }

with test_tabs

fn open_on_phone() -> BrowserTab {
  tab = open_blank_tab()
  tab.add_touch_screen()
  tab.resize(390, 800)
  tab.visit("/?day=8")
  tab.set_frame_rate(4)
  wait(100ms)
  tab
}

fn hold_anchor(tab: BrowserTab) { tab.finger_down(css(".anchor"), 170.0, 24.0) }

fn tap_with_second_finger(tab: BrowserTab, button: Str) {
  tab.finger_down(button, 18.0, 18.0, finger: 2)
  tab.finger_up(finger: 2)
}

fn is_day_running(tab: BrowserTab) -> Bool {
  before = clock(tab)
  wait(1s)
  clock(tab) != before
}

test "in mid-hold, a second finger turns the sound off and on, pauses, and opens the help" {
  set_time_limit(3m)
  tab = open_on_phone()
  hold_anchor(tab)
  wait(1250ms)
  expect clock(tab) == "7:05"
  for (label, next_label) in [("off", "on"), ("on", "off")] {
    tap_with_second_finger(tab, "Turn the sound {label}")
    expect is_day_running(tab) and tab.is_visible("Turn the sound {next_label}")
    expect tab.has_text(css(".advice"), "Anchored at Applegarth.")
  }

  tap_with_second_finger(tab, "Pause")
  expect not is_day_running(tab)
  tab.finger_up()
  expect not is_day_running(tab)
  hold_anchor(tab)
  expect is_day_running(tab)

  tap_with_second_finger(tab, "How to fly")
  expect not is_day_running(tab) and tab.is_visible(role(:dialog))
  tab.finger_up()
  expect not is_day_running(tab) and tab.is_visible(role(:dialog))
}
