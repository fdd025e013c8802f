// The best score of each day, which is kept in the browser.
import json { Json }
import storage
import ./rules/calendar { DayNumber }
import ./rules/score { Score }

data Scores { best_by_day: Map<Int, Score> = Map() }
Scores is Json

// The notice of a failed save would interrupt the flight, so the postcard says it instead.
live scores = storage.slot("scores", Scores {}, shows_notice: false)
pub live is_unsaved = @scores.has_failed

pub fn for_day(number: DayNumber) -> Score? { @scores.value.best_by_day.get(number) }

// Saves a score, unless that day already has one that's as good.
pub fn keep(number: DayNumber, score: Score) {
  @scores.change(it => {
    edit saved = it.best_by_day.get_or_insert(number, score)
    if score.beats(saved) { saved = score }
  })
}
