import test_tabs { css, wait }
import ./playing { Session, clock, open_game }
import ./rules/day { Day }
import ./rules/pilots { Masher, Pilot }
import ./rules/sun { clock_time }
import ./speaker { State }

// What a test can do to the audio, and hear of it.
port Phone {
  take_call()
  heard() readonly -> List<F64>

  // Notes last half a second or more, and this takes each to last until it's cut off.
  is_sounding() readonly -> Bool
}

type FakePhone {
  has_audio: Bool = true,
  state: State = :closed,
  waiting: List<F64> = [],
  heard: List<F64> = [],
  is_sounding: Bool = false,
}

FakePhone is Speaker {
  fn state(self) -> State { @state }

  fn open(edit self) {
    if @has_audio { @state = :awake }
  }

  fn resume(edit self) {
    @state = :awake
    @heard.append(replace(edit @waiting, []))
  }

  fn hush(edit self) {
    @waiting.clear()
    @is_sounding = false
  }

  fn play(edit self, note: Note) {
    @is_sounding = true
    if @state == :awake { @heard.push(note.frequency) }
    if @state == :asleep { @waiting.push(note.frequency) }
  }
}

FakePhone is Phone {
  fn take_call(edit self) { @state = :asleep }

  fn heard(self) -> List<F64> { @heard }

  fn is_sounding(self) -> Bool { @is_sounding }
}

with test_tabs, Speaker, Phone = FakePhone {}

const low_note = 147.0
const falling_notes = [196.0, 165.0, 123.0]
const letter_notes = [523.25, 659.25, 783.99, 880.0, 1046.5]

fn notes() -> List<Note> { Speaker.play.calls.map(call => call.args.note) }

fn pitches() -> List<F64> { notes().map(note => note.frequency) }

// On day 8, these presses catch Bellcombe at 7:40, with one letter for it.
fn catch_bellcombe(edit session: Session) {
  session.follow("7:01 7:37", until: "7:41")
  expect session.day.anchored_at() == :bellcombe and session.day.mail.delivered_count() == 1
}

// On day 1, a balloon that's let go at 7:01 comes down cold at 7:32.
fn come_down_cold(edit session: Session) {
  session.follow("7:01", until: "7:33")
  expect session.day.balloon.collapsed_for > 0
}

// Lets go of the ground for a moment, and catches it again.
fn catch_again(edit session: Session) {
  session.follow("{session.time_in(0)} {session.time_in(1)}", until: session.time_in(5))
  expect session.day.balloon.grip is not none
}

test "a catch has one low note, and its one letter has one more" {
  var session = Session(8, "7:01", until: "7:37")
  expect pitches() == []
  catch_bellcombe(edit session)
  session.hold_until("7:53")
  expect pitches() == [low_note, letter_notes[0]]
}

test "a cold landing has three falling notes, one after another" {
  var session = Session(1, "7:01", until: "7:31")
  expect pitches() == []
  come_down_cold(edit session)
  session.follow("7:01", until: "7:45")
  expect pitches() == falling_notes
  expect notes()[0].delay < notes()[1].delay < notes()[2].delay
}

test "after M no note starts, and after another M the next catch is heard" {
  number = each(8, 1)
  var session = Session(number)
  session.tab.press("m")
  if number == 8 { catch_bellcombe(edit session) } else { come_down_cold(edit session) }
  expect pitches() == []
  session.tab.press("m")
  catch_again(edit session)
  expect pitches() == [low_note]
}

test "M in the middle of a cold landing’s notes cuts off the rest" {
  var session = Session(1)
  come_down_cold(edit session)
  expect Phone.is_sounding()
  session.tab.press("m")
  expect not Phone.is_sounding()
}

test "however the sound is turned off, nothing sounds until it’s on again" {
  set_time_limit(3m)
  way = each("key", "button", "other tab")
  var session = Session(1)
  come_down_cold(edit session)
  for is_off in [true, false, true, false] {
    match way {
      "key" => session.tab.press("m")
      "button" => session.tab.click(css("button[aria-label^='Turn the sound']"))
      else => session.tab.store(:local, "muted", "{is_off}")
    }

    expect not Phone.is_sounding()
    catch_again(edit session)
    expect Phone.is_sounding() == not is_off
  }
}

// The notes that a tick calls for.
fn notes_due(was: Day, day: Day) -> List<F64> {
  var due = List<F64>()
  if was.balloon.grip is none and day.balloon.grip is not none { due.push(low_note) }
  if day.balloon.collapsed_for > was.balloon.collapsed_for { due.extend(falling_notes) }
  due.extend(letter_notes[..day.mail.delivered_count() - was.mail.delivered_count()])
  due
}

test "through a long flight, each catch, fall and letter has its notes, and there are no others" {
  set_time_limit(5m)
  is_random = each(false, true)
  var session = Session(87), masher = Masher(4)
  var was = copy session.day, due = List<F64>()
  session.play_and_watch(
    day => if is_random { masher.holds() } else { Pilot.patient.holds(day) },
    day => clock_time(day.tick) == "12:00",
    day => {
      due.extend(notes_due(was, day))
      was = copy day
    },
  )

  expect pitches() == due
  expect due.has(if is_random { falling_notes[0] } else { letter_notes[2] })
}

test "the first press opens the audio, and after a call the next one wakes it" {
  var session = Session(8, "7:01", until: "7:02")
  expect Speaker.state() == :awake and pitches() == []

  Phone.take_call()
  session.tab.press("space")
  expect Speaker.state() == :awake
  catch_bellcombe(edit session)
  expect Phone.heard() == [low_note, letter_notes[0]]
}

// Browsers differ in which half of a press lets sound start, so each half has to try.
test "every press and every release leaves the audio awake, and nothing else opens it" {
  tab = open_game()
  wait(1s)
  expect Speaker.state() == :closed
  way = each("space", "down", "enter", "m", "finger", "mouse", "sound button")
  tab.focus(css(".anchor"))
  if way == "mouse" { tab.hover(css(".anchor")) }
  if way == "sound button" { tab.hover("Turn the sound off") }
  for is_down in [true, false, true, false] {
    match way {
      "finger" => if is_down { tab.finger_down(css("#sky"), 100.0, 500.0) } else { tab.finger_up() }
      "mouse" | "sound button" => if is_down { tab.pointer_down() } else { tab.pointer_up() }
      else => if is_down { tab.key_down(way) } else { tab.key_up(way) }
    }

    expect Speaker.state() == :awake and Speaker.open.calls.size == 1
    Phone.take_call()
  }
}

test "the notes that were due while the audio slept aren’t heard when it wakes" {
  var session = Session(1, "7:01", until: "7:02")
  Phone.take_call()
  come_down_cold(edit session)
  catch_again(edit session)
  expect Phone.heard() == [low_note]
}

test "a browser with no audio plays on in silence"
    with Speaker, Phone = FakePhone { has_audio: false } {
  var session = Session(8)
  catch_bellcombe(edit session)
  expect session.tab.texts(css(".delivered")) == ["1 of 18"] and Phone.heard() == []
}

test "an express letter has one note, whether it’s on time or late" {
  set_time_limit(3m)
  _ = Session(1, each("7:12 7:38", "7:12 7:35"), until: "8:10")
  expect pitches() == [low_note, letter_notes[0]]
}

test "a near miss has the notes of any other catch, and a wider one has only the low note" {
  set_time_limit(3m)
  (times, due) = each(("7:01 7:33", 2), ("7:01 7:29", 1))
  _ = Session(8, times, until: "7:50")
  expect pitches() == [low_note, letter_notes[0]][..due]
}

test "with storage full, the sound goes off with no notice, and the anchor’s button still works" {
  set_time_limit(5m)
  (width, height, is_touch) = each((390, 800, true), (844, 390, true), (1280, 800, false))
  tab = open_game(address: "/?day=8")
  tab.resize(width, height)
  tab.set_storage_full(true)
  wait(100ms)
  for (is_down, until) in [(true, "7:01"), (false, "7:37"), (true, "7:41")] {
    button = tab.bounding_box(css(".anchor"))
    (x, y) = (button.width / 2.0, button.height / 2.0)
    if is_touch {
      if is_down { tab.finger_down(css(".anchor"), x, y) } else { tab.finger_up() }
    } else {
      tab.point_at(css(".anchor"), x, y)
      if is_down { tab.pointer_down() } else { tab.pointer_up() }
    }

    while clock(tab) != until {
      wait(250ms)
      if clock(tab) != "7:10" { continue }
      if is_touch { tab.tap("Turn the sound off") } else { tab.press("m") }
      expect tab.is_visible("Turn the sound on") and not tab.screen().contains("save")
    }
  }

  expect tab.texts(css(".delivered, .points")) == ["1 of 18", "1 point"] and pitches() == []
  tab.resize(320, 480)
  wait(3m)
  expect tab.texts(css(".best"))
    == ["Your best on this day: 1 point with 1 letter by 7:40", "This browser wouldn’t save it."]
}

test "a choice of sound that can’t be saved lasts for the visit, whichever was saved before" {
  set_time_limit(3m)
  was_muted = each(false, true)
  tab = open_game()
  tab.store(:local, "muted", "{was_muted}")
  tab.set_storage_full(true)
  for is_muted in [not was_muted, was_muted, not was_muted] {
    tab.press("m")
    tab.hide()
    tab.show()
    wait(1s)
    expect tab.is_visible("Turn the sound on") == is_muted and not tab.screen().contains("save")
  }
}
