import random
import ./score { Score }
import ./sun { minute_text }

test "a letter has to be collected first, is carried past other villages, and is delivered once" {
  var mail = Mail([Letter { contents: "A key", from: :bellcombe, to: :dovecote }])
  mail.call_at(:dovecote, 1)
  expect mail.waiting_at(:bellcombe).size == 1 and mail.carried_for(:dovecote).size == 0
  mail.call_at(:bellcombe, 2)
  mail.call_at(:castle_crag, 3)
  expect mail.waiting_at(:bellcombe).size == 0 and mail.carried_for(:dovecote).size == 1
  expect mail.delivered_count() == 0
  for village in [Village.dovecote, :bellcombe, :dovecote] {
    mail.call_at(village, 4 + mail.delivered_count())
  }

  expect mail.letters[0].stage == :delivered(:dovecote, 4) and mail.delivered_count() == 1
}

test "ten hops with no miss deliver all 18 letters" (seed: u32) {
  var rng = random.new(seed)
  var mail = Mail.generate(edit rng, seed)
  expect mail.letters.all(letter => letter.from != letter.to)
  expect Set.of(mail.letters.map(letter => copy letter.contents)).size == 18
  for hop in 0..=10 { mail.call_at(home.downwind(hop), hop) }
  expect mail.is_all_delivered() and mail.delivered_count() == 18 and Score(mail).points() == 24
}

test "a near, a middle and a far letter are express, and their senders move a hill a day" (
  seed: u32,
  days_later: u16,
) {
  var rng = random.new(seed)
  mail = Mail.generate(edit rng, 1 + Int(days_later))
  express = mail.letters.filter(it => it.is_express).sorted_by(it => it.hours_allowed())
  var senders: List<Village> = [:applegarth, :castle_crag, :evenstar]
  for _ in 0..days_later % 6 { senders = senders.map(sender => sender.downwind(1)) }
  expect express.map(letter => letter.from) == senders
  expect express.map(letter => letter.hours_allowed() / 2) == [0, 1, 2]
}

// Day 1's library reminder, in a bag that has called at Evenstar.
fn reminder_collected_at(tick: Tick) -> Mail {
  var mail =
    Mail([Letter { contents: "A reminder", from: :evenstar, to: :dovecote, is_express: true }])
  mail.call_at(:evenstar, tick)
  mail
}

test "a letter is due five hours after its minute if it has five hills to go, or else at 19:00" {
  (tick, due) = each(
    (2060, "15:26"),
    (2069, "15:26"),
    (4199, "18:59"),
    (4200, "19:00"),
    (4430, "19:00"),
    (7200, "19:00"),
  )
  expect reminder_collected_at(tick).letters[0].due.map(minute => minute_text(minute)) == due
}

test "an express letter scores nothing in the bag, and can be on time at the moment of sunset" {
  var mail = reminder_collected_at(4430)
  expect Score(mail).points() == 0
  mail.call_at(:dovecote, 7200)
  expect Score(mail).points() == 3
}

test "the deadlines are soonest first, whichever letter was written or collected first" {
  var mail = Mail([
    Letter { contents: "Far", from: :applegarth, to: :four_sails, is_express: true },
    Letter { contents: "Plain", from: :applegarth, to: :castle_crag },
    Letter { contents: "Near", from: :bellcombe, to: :castle_crag, is_express: true },
    Letter { contents: "Waiting", from: :dovecote, to: :evenstar, is_express: true },
  ])
  mail.call_at(:applegarth, 0)
  mail.call_at(:bellcombe, 500)
  expect mail.deadlines()
    == [Deadline { to: :castle_crag, due: 110 }, Deadline { to: :four_sails, due: 300 }]
}
