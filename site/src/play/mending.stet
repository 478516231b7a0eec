// Reads a save, and mends it if it's damaged. A part that can't be read takes nothing else with it.
import json { Json }
import ./attempt { Attempt, SavedCard, has_lost_showing }
import ./hints { Hinting, Hints }
import ./medal { Medal }
import ./progress { Progress }
import ./puzzle { Puzzle }

// It's none if nothing can be made of the text. Mending goes over each part several times, so it's
// kept for a save that needs it.
pub fn read_save(text: Str) -> Progress? {
  if json.try_decode<Progress>(text) is some(progress) and is_whole(progress) { return progress }
  mended(text)
}

// JSON passes over a name that has been spoiled, and fills in that field's default.
fn is_whole(progress: Progress) -> Bool {
  not progress.attempts.is_empty()
    and progress.attempts.all((id, attempt) => names_a_puzzle(id) and attempt.is_whole())
}

fn names_a_puzzle(id: Str) -> Bool { Puzzle.from_id(id) is not none }

// An object's members, each still to be read.
type Parts = Map<Text, json.RawJson>

fn read_part<T: Json + Owned>(parts: Parts, name: Str) -> T? {
  json.try_decode<T>((try parts.get(name)).text())
}

// Losing a star, a tick or a record of hints is reported, and losing cards isn't.
fn mended(text: Str) -> Progress? {
  save = try json.try_decode<Parts>(text)
  var attempts = Map<Text, Attempt>(), has_loss_to_report = false
  for id, written in try read_part<Parts>(save, "attempts") {
    if not names_a_puzzle(id) {
      has_loss_to_report = true
      continue
    }

    parts = json.try_decode<Parts>(written.text()) else Parts()
    (medal, hinting) = (read_part<Medal>(parts, "medal"), read_hinting(parts))
    if medal is none or hinting is none { has_loss_to_report = true }
    attempts[id] = Attempt(
      read_part<List<SavedCard>>(parts, "cards") else [],
      medal else :unsolved,
      hinting else hinting_after_damage(parts),
    )
  }

  Progress.salvaged(attempts, read_part<Text>(save, "last_played") else "", has_loss_to_report)
}

// It's none if any of its three fields is spoiled.
fn read_hinting(parts: Parts) -> Hinting? {
  taken = try read_part<Hints>(parts, "hints")
  var showing: Hints? = none, fresh_starts: Size = 0
  if parts.has("showing") { showing = try read_part<Hints>(parts, "showing") }
  if parts.has("fresh_starts") { fresh_starts = try read_part<Size>(parts, "fresh_starts") }
  if has_lost_showing(showing, fresh_starts) { return none }
  Hinting(taken, showing, fresh_starts)
}

// A record that can't be read counts as a hint taken, and shows only what it can be read to show.
fn hinting_after_damage(parts: Parts) -> Hinting {
  claim result.taken != :unused

  Hinting(
    Hints.counts.or_further(read_part<Hints>(parts, "hints") else :unused),
    showing: read_part<Hints>(parts, "showing") else :unused,
    fresh_starts: read_part<Size>(parts, "fresh_starts") else 0,
  )
}
