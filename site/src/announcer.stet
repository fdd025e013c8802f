// Tells the player what has just happened, with notes and with a delivery's message.
import widgets/toasts
import ./rules/events { Events }
import ./rules/mail { Letter, Mail }
import ./rules/village { Village }
import ./sound

pub fn announce(happened: Events, post: Mail) {
  if happened.has_caught { sound.play_catch() }
  if happened.has_fallen { sound.play_collapse() }
  if happened.arrival is some(arrival) {
    announce_delivery(arrival.village, post.delivered_at(arrival.village, arrival.tick))
  }
}

fn announce_delivery(village: Village, letters: [Letter]) {
  if letters.is_empty() { return }
  sound.play_delivery(letters.size)
  contents = letters.map(letter => mention(letter)).join(", ")
  toasts.show("Delivered to {village.title}: {contents}.", kind: :success)
}

fn mention(letter: Letter) -> Text {
  contents = letter.contents.lower_ascii()
  if not letter.is_express { return contents }
  "{contents} (express, {if letter.came_on_time() { "on time" } else { "late" }})"
}
