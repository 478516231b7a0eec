// What's kept between visits: how each challenge's cards were left, and whether it was ever solved.
import json { Json }
import ../rules/campaign { Number, last_number }
import ../rules/geometry { Pose }
import ../rules/judge { Counts, solves }
import ../rules/layout { Layout, is_same_game }
import ../rules/mat { mat_radius }
import ../rules/stacking { Stacking }
import ./hints { Hinting, Hints }
import ./puzzle { Puzzle }

// There's no end to the fresh deals, and every move writes the whole save. Homemade challenges
// count as deals.
const deals_kept = 50

// These are in order, from the worst to the best.
pub table Medal | label: Str {
  unsolved      | "not solved"
  helped        | "solved"
  unaided       | "solved without a hint"
}

pub Medal is Json

// `under` lists the cards that are over this one.
pub data SavedCard is Json { x: F64, y: F64, degrees: F64, under: List<Int> }

// `hints` are those that were ever taken. An older save has no `showing`, and shows them all.
pub data Attempt is Json {
  cards: List<SavedCard>,
  hints: Hints,
  medal: Medal,
  showing: Hints? = none,
  fresh_starts: Size = 0,
}

// A puzzle is known here by its id.
pub type Progress {
  attempts: Map<Text, Attempt> = Map(),
  last_played: Text = "",
  // A star, a tick or a record of hints couldn't be read, and the player hasn't been told. It's
  // part of the save, so that clearing it is a change, which writes over the damaged text.
  pub readonly has_loss_to_report: Bool = false,
}
  claim every method {
    every number: Number { keeps_the_record(:numbered(number), old self, self) }
  }

pub Progress is Json

// No medal is taken away, no hint is forgotten, and no star is given once there's been a hint.
spec fn keeps_the_record(puzzle: Puzzle, before: Progress, after: Progress) -> Bool {
  (before.medal(puzzle) == :unsolved or after.medal(puzzle) != :unsolved)
    and (before.medal(puzzle) != :unaided or after.medal(puzzle) == :unaided)
    and Int(after.hints(puzzle)) >= Int(before.hints(puzzle))
    and (before.medal(puzzle) == :unaided
      or after.medal(puzzle) != :unaided
      or after.hints(puzzle) == :unused)
}

pub fn Progress.new() -> Progress {
  claim every puzzle: Puzzle {
    result.medal(puzzle) == :unsolved and result.hints(puzzle) == :unused
  }

  Progress {}
}

// A part that can't be read takes nothing else with it.
pub fn Progress.from_text(text: Str) -> Progress? {
  if json.try_decode<Progress>(text) is some(whole) and whole.looks_whole() { return whole }

  save = try json.try_decode<Parts>(text)
  var attempts = Map<Text, Attempt>(), has_loss_to_report = false
  for id, attempt in try read_part<Parts>(save, "attempts") {
    parts = json.try_decode<Parts>(attempt.text()) else Parts()
    (medal, hinting) = (read_part<Medal>(parts, "medal"), read_hinting(parts))
    is_known = Puzzle.from_id(id) is not none
    if medal is none or hinting is none or not is_known { has_loss_to_report = true }
    if not is_known { continue }

    kept = hinting else hinting_after_damage(parts)
    attempts[id] = Attempt {
      cards: read_part<List<SavedCard>>(parts, "cards") else [],
      hints: kept.taken,
      medal: medal else :unsolved,
      showing: kept.showing,
      fresh_starts: kept.fresh_starts,
    }
  }

  last_played = read_part<Text>(save, "last_played") else ""
  Progress { attempts, last_played, has_loss_to_report }
}

// JSON passes over a name that has been spoiled, and fills in that field's default.
fn Progress.looks_whole(self) -> Bool {
  not @attempts.is_empty() and @attempts.all((id, attempt) => {
    Puzzle.from_id(id) is not none and (attempt.showing is not none or attempt.fresh_starts == 0)
  })
}

// Only hints that were never put away can do without `showing`.
fn read_hinting(parts: Parts) -> Hinting? {
  taken = try read_part<Hints>(parts, "hints")
  fresh_starts = if parts.has("fresh_starts") {
    try read_part<Size>(parts, "fresh_starts")
  } else {
    0
  }

  if not parts.has("showing") and fresh_starts == 0 { return Hinting(taken) }
  Hinting(taken, showing: try read_part<Hints>(parts, "showing"), fresh_starts: fresh_starts)
}

// A record that can't be read counts as a hint taken, and shows only what it can be read to show.
fn hinting_after_damage(parts: Parts) -> Hinting {
  claim result.taken != :unused

  Hinting(
    Hints.counts.or_further(read_part<Hints>(parts, "hints") else :unused),
    showing: read_part<Hints>(parts, "showing") else :unused,
    fresh_starts: read_part<Size>(parts, "fresh_starts") else 0,
  )
}

type Parts = Map<Text, json.RawJson>

fn read_part<T: Json + Owned>(parts: Parts, name: Str) -> T? {
  json.try_decode<T>((try parts.get(name)).text())
}

// `known` is what this tab knows of the hints. Another tab may have taken more, or put them away.
pub fn Progress.record(edit self, puzzle: Puzzle, layout: Layout, goal: Counts, known: Hinting) {
  spec had_no_hint = known.taken == :unused and old @hints(puzzle) == :unused
  claim (@medal(puzzle) == :unaided)
    == (old @medal(puzzle) == :unaided or (solves(layout, goal) and had_no_hint))
  claim (@medal(puzzle) != :unsolved) == (old @medal(puzzle) != :unsolved or solves(layout, goal))
  claim Int(@hints(puzzle)) == max(Int(known.taken), Int(old @hints(puzzle)))

  // What's showing comes from the side that has heard of more fresh starts, or else has more hints.
  spec saved = old @hinting(puzzle)
  claim @hinting(puzzle).fresh_starts == max(known.fresh_starts, saved.fresh_starts)
  claim if known.fresh_starts == saved.fresh_starts {
    Int(@hinting(puzzle).showing) == max(Int(known.showing), Int(saved.showing))
  } else {
    @hinting(puzzle).showing
      == if known.fresh_starts > saved.fresh_starts { known.showing } else { saved.showing }
  }

  claim every number: Number {
    other = Puzzle.numbered(number)
    other == puzzle or identical(@attempts.get(other.id()), (old @attempts).get(other.id()))
  }

  // Nor is another deal touched, unless this one is new and 50 have been played.
  claim if (old @attempts).has(puzzle.id()) or (old @attempts).keys().count(is_deal) < 50 {
    every other: Text {
      other == puzzle.id() or identical(@attempts.get(other), (old @attempts).get(other))
    }
  }

  id = puzzle.id()
  Hinting { taken, showing, fresh_starts } = known.merged(@hinting(puzzle))
  medal = better(@medal(puzzle), earned(taken, solves(layout, goal)))
  deals = @attempts.keys().filter(is_deal)
  is_one_too_many = is_deal(id) and not @attempts.has(id) and deals.size >= deals_kept

  // The puzzle is put back at the end, so the first deal is the one that was played longest ago.
  @attempts.retain((other, _) => other != id and not (is_one_too_many and other == deals[0]))
  @attempts[id] = Attempt { cards: saved_cards(layout), hints: taken, medal, showing, fresh_starts }
  @last_played = id
}

pub fn Progress.resume_at(edit self, puzzle: Puzzle) {
  claim identical(@attempts, old @attempts)

  @last_played = puzzle.id()
}

pub fn Progress.note_loss_reported(edit self) {
  claim identical(self, Progress { ..old self, has_loss_to_report: false })

  @has_loss_to_report = false
}

fn is_deal(id: Text) -> Bool { id.has('-') }

fn earned(hints: Hints, is_solved: Bool) -> Medal {
  if not is_solved { return :unsolved }
  if hints == :unused { :unaided } else { :helped }
}

fn better(a: Medal, b: Medal) -> Medal {
  if Int(a) >= Int(b) { a } else { b }
}

fn saved_cards(layout: Layout) -> List<SavedCard> {
  layout.positions().map(card => {
    Pose { center, degrees } = layout.poses[card]
    SavedCard { x: center.x, y: center.y, degrees, under: layout.cards_over(card) }
  })
}

pub fn Progress.medal(self, puzzle: Puzzle) -> Medal {
  @attempts.get(puzzle.id())?.medal else :unsolved
}

pub fn Progress.hinting(self, puzzle: Puzzle) -> Hinting {
  attempt = @attempts.get(puzzle.id()) else return Hinting(:unused)
  Hinting(attempt.hints, showing: attempt.showing, fresh_starts: attempt.fresh_starts)
}

// The hints that were ever taken, whether or not they're showing.
fn Progress.hints(self, puzzle: Puzzle) -> Hints { @hinting(puzzle).taken }

// What a tab knows of a puzzle's hints, once it has heard of this save.
pub fn Progress.caught_up(self, puzzle: Puzzle, known: Hinting) -> Hinting {
  claim Int(result.taken) >= Int(known.taken)
  claim if @attempts.has(puzzle.id()) {
    result == known.merged(@hinting(puzzle))
  } else {
    result.showing == known.showing
  }

  if @attempts.has(puzzle.id()) { return known.merged(@hinting(puzzle)) }

  // Other tabs count a forgotten deal's fresh starts from 0 again, and mustn't seem to be behind.
  Hinting(known.taken, showing: known.showing)
}

pub fn Progress.solved_count(self) -> Int {
  numbered_puzzles().count(puzzle => @medal(puzzle) != :unsolved)
}

fn numbered_puzzles() -> List<Puzzle> { List.filled_by(last_number, at => Puzzle.numbered(at + 1)) }

// The puzzle that was left unfinished, or else the first that's still to do.
pub fn Progress.where_to_resume(self) -> Puzzle {
  if Puzzle.from_id(@last_played) is some(last) and @medal(last) == :unsolved {
    // Any code makes an id, so a damaged one has to be passed over here.
    if last is not :homemade(_) or last.challenge() is not none { return last }
  }

  numbered_puzzles().first_where(puzzle => @medal(puzzle) == :unsolved) else :numbered(last_number)
}

// Anyone can edit what's saved, so it's none unless the player could have left the cards like that.
pub fn Progress.layout(self, puzzle: Puzzle, start: Layout) -> Layout? {
  claim if result is some(layout) { is_same_game(layout, start) }

  cards = (try @attempts.get(puzzle.id())).cards
  poses = cards.map(card => Pose.at(card.x, card.y).spun(card.degrees))
  if not poses.all(pose => pose.center.length() <= mat_radius + 1.0) { return none }

  var stacking = Stacking()
  for lower, card in cards {
    for upper in card.under {
      if upper == lower { return none }
      stacking.put_over(upper, lower)
    }
  }

  start.rearranged(poses, stacking)
}
