import test_tabs { BrowserTab, css, open_blank_tab, role, wait }
import ./playing { clock, open_game }

with test_tabs

fn is_holding(tab: BrowserTab) -> Bool { tab.attribute(css(".anchor"), "aria-pressed") == "true" }

test "the page paints a blue sky over green hills" {
  tab = open_game()
  (sky, hill) = (tab.color_at(css("#sky"), 5.0, 5.0), tab.color_at(css("#sky"), 450.0, 640.0))
  expect sky.b > sky.g > sky.r and hill.g > max(hill.r, hill.b)
}

test "the day waits for the first hold, and then four minutes pass each second" {
  tab = open_game()
  wait(2s)
  expect clock(tab) == "7:00" and tab.is_visible("Mail by Sunshine")
  tab.key_down("space")
  wait(2150ms)
  expect clock(tab) == "7:08" and not tab.is_visible("Mail by Sunshine")
}

test "a right click doesn’t start the day" {
  tab = open_game(address: "/?day=8")
  expect tab.texts(css(".advice")) == ["The day starts when you take hold of the anchor."]
  tab.right_click(css("#sky"))
  wait(2s)
  expect clock(tab) == "7:00" and tab.is_visible(css(".welcome"))
}

test "the anchor trails until the last key or finger is lifted" {
  tab = open_game()
  tab.key_down("down")
  tab.finger_down(css("#sky"), 100.0, 500.0, finger: 1)
  tab.finger_down(css("#sky"), 200.0, 500.0, finger: 2)
  tab.key_up("down")
  tab.finger_up(finger: 1)
  expect is_holding(tab)
  tab.finger_up(finger: 2)
  expect not is_holding(tab)
}

test "Enter holds the anchor's button for as long as it's down" {
  tab = open_game()
  tab.focus(css(".anchor"))
  tab.key_down("enter")
  expect is_holding(tab) and not tab.is_visible("Mail by Sunshine")
  tab.key_up("enter")
  expect not is_holding(tab)
}

test "a stalled frame moves the day on by only a quarter of a second" {
  tab = open_game()
  tab.set_frame_rate(1)
  tab.key_down("space")
  wait(5s)
  expect clock(tab) == "7:05"
}

test "a press that starts on the welcome card ends wherever it's let go" {
  tab = open_game()
  tab.point_at(css(".field"), 640.0, 200.0)
  tab.pointer_down()
  expect is_holding(tab)
  tab.point_at("Pause", 10.0, 10.0)
  tab.pointer_up()
  expect not is_holding(tab) and not tab.is_visible("Paused")
}

test "an interruption pauses the day until the next hold" {
  set_time_limit(3m)
  tab = open_game()
  tab.finger_down(css("#sky"), 100.0, 500.0)
  wait(1s)
  match each("key", "call", "other tab") {
    "key" => tab.press("p")
    "call" => tab.cancel_touch()
    else => {
      tab.hide()
      tab.show()
    }
  }

  paused_at = clock(tab)
  wait(2s)
  expect tab.is_visible("Paused") and clock(tab) == paused_at and not is_holding(tab)
  tab.key_down("space")
  wait(1s)
  expect not tab.is_visible("Paused") and clock(tab) != paused_at
}

test "a key that's still down doesn't undo a pause, and a paused day can be started again" {
  tab = open_game()
  tab.key_down("space")
  wait(1s)
  tab.click("Pause")
  tab.key_repeat("space")
  expect tab.is_visible("Paused")
  tab.click("Start the day again")
  expect clock(tab) == "7:00" and tab.is_visible("Mail by Sunshine")
}

test "the sound stays off after a reload, and Space doesn't press its button" {
  tab = open_game()
  tab.click("Turn the sound off")
  expect tab.is_visible("Mail by Sunshine")
  tab.press("space")
  tab.reload()
  expect tab.is_visible("Turn the sound on")
  tab.press("m")
  expect tab.is_visible("Turn the sound off")
}

// A test's date is the first of March 2027.
test "a link chooses the day, and without a good one it's today" {
  (query, title) = each(
    ("?day=123", "Day 123"),
    ("", "Day 60"),
    ("?day=0", "Day 60"),
    ("?day=1000000", "Day 60"),
    ("?day=x", "Day 60"),
  )
  expect open_game(address: "/{query}").is_visible(title)
}

test "today is the date where the player is" {
  // At 9:00 in Greenwich, it's still the evening before in Honolulu.
  tab = open_blank_tab()
  tab.set_time_zone("Pacific/Honolulu")
  tab.visit("/")
  expect tab.is_visible("Day 59")
}

test "? opens the help" {
  tab = open_game()
  tab.press("?")
  expect tab.is_visible("Back to the balloon")
}

test "the help explains express letters, the points and the gold dots that lie in shadow" {
  tab = open_game()
  tab.press("?")
  for words in ["an hour for each hill", "3 if it’s express and on time", "the shadows moving"] {
    expect tab.has_text(role(:dialog), words)
  }
}

test "the help says that the villagers take the anchor after a near miss" {
  tab = open_game()
  tab.press("?")
  expect tab.has_text(role(:dialog), "40 m, and the villagers make your anchor fast")
  expect tab.has_text(role(:dialog), "if it’s within 125 m of the basket")
}

test "the day stands still while the help is open, and Space can close it" {
  tab = open_game()
  tab.key_down("space")
  tab.click("How to fly")
  tab.key_up("space")
  wait(2s)
  tab.press_in("Back to the balloon", "space")
  expect not tab.is_visible("Back to the balloon") and tab.is_visible("Paused")
  expect clock(tab) == "7:00"
}

test "Tab brings up every tooltip on the page, whether or not the day is under way" {
  tab = open_game()
  keys = each("", "space", "space p")
  for key in keys.words() { tab.press(key) }

  // Tabbing out of the page pauses the day, and that takes the Pause button away.
  count = tab.count(css("[data-tip]"))
  var tips = Set<Text>()
  for _ in 0..15 {
    tab.press("tab")
    wait(500ms)
    for tip in tab.texts(role(:tooltip)) { tips.add(tip) }
  }

  expect tips.size == count > 0
}

test "random use doesn't break the page" {
  set_time_limit(3m)
  open_game().run_random_steps(40)
}
