import random
import ./village { home }

test "a letter has to be collected first, is carried past other villages, and is delivered once" {
  var mail = Mail([Letter { contents: "A key", from: :bellcombe, to: :dovecote }])
  mail.call_at(:dovecote, 1)
  expect mail.waiting_at(:bellcombe) == 1 and mail.carried_for(:dovecote) == 0
  mail.call_at(:bellcombe, 2)
  mail.call_at(:castle_crag, 3)
  expect mail.waiting_at(:bellcombe) == 0 and mail.carried_for(:dovecote) == 1
  expect mail.delivered_count() == 0
  for village in [Village.dovecote, :bellcombe, :dovecote] {
    mail.call_at(village, 4 + mail.delivered_count())
  }

  expect mail.letters[0].stage == :delivered(:dovecote, 4) and mail.delivered_count() == 1
}

test "ten hops with no miss deliver all 18 letters" (seed: u32) {
  var rng = random.new(seed)
  var mail = Mail.generate(edit rng)
  expect mail.letters.all(letter => letter.from != letter.to)
  expect Set.of(mail.letters.map(letter => copy letter.contents)).size == 18
  for hop in 0..=10 { mail.call_at(home.downwind(hop), hop) }
  expect mail.is_all_delivered() and mail.delivered_count() == 18
}
