// What's kept between visits: how each challenge's cards were left, and whether it was ever solved.
import json { Json }
import ../rules/campaign { last_number }
import ../rules/geometry { Pose }
import ../rules/layout { Layout }
import ../rules/mat { mat_radius }
import ../rules/stacking { Stacking }
import ./hints { Hints }
import ./puzzle { Puzzle }

// These are in order, from the worst to the best.
pub table Medal | label: Str {
  unsolved      | "not solved"
  helped        | "solved"
  unaided       | "solved without a hint"
}

pub Medal is Json

// `under` lists the cards that are over this one.
pub data SavedCard is Json { x: F64, y: F64, degrees: F64, under: List<Int> }
pub data Attempt is Json { cards: List<SavedCard>, hints: Hints, medal: Medal }

// Both fields know a puzzle by its id.
pub data Progress is Json { attempts: Map<Text, Attempt> = Map(), last_played: Text = "" }

pub fn Progress.record(edit self, puzzle: Puzzle, layout: Layout, hints: Hints, is_solved: Bool) {
  id = puzzle.id()
  medal = better(@medal(puzzle), earned(hints, is_solved))
  @attempts[id] = Attempt { cards: saved_cards(layout), hints, medal }
  @last_played = id

  // There's no end to the fresh deals, so only the latest is kept.
  if puzzle is :dealt(_, _) {
    @attempts.retain((other, _) => other == id or not other.has('-'))
  }
}

fn earned(hints: Hints, is_solved: Bool) -> Medal {
  if not is_solved { return :unsolved }
  if hints == :unused { :unaided } else { :helped }
}

fn better(a: Medal, b: Medal) -> Medal {
  if Int(a) >= Int(b) { a } else { b }
}

fn saved_cards(layout: Layout) -> List<SavedCard> {
  layout.positions().map(card => {
    Pose { center, degrees } = layout.poses[card]
    SavedCard { x: center.x, y: center.y, degrees, under: layout.cards_over(card) }
  })
}

pub fn Progress.medal(self, puzzle: Puzzle) -> Medal {
  @attempts.get(puzzle.id())?.medal else :unsolved
}

pub fn Progress.hints(self, puzzle: Puzzle) -> Hints {
  @attempts.get(puzzle.id())?.hints else :unused
}

pub fn Progress.solved_count(self) -> Int {
  numbered_puzzles().count(puzzle => @medal(puzzle) != :unsolved)
}

fn numbered_puzzles() -> List<Puzzle> { List.filled_by(last_number, at => Puzzle.numbered(at + 1)) }

// The puzzle that was left unfinished, or else the first that's still to do.
pub fn Progress.where_to_resume(self) -> Puzzle {
  if Puzzle.from_id(@last_played) is some(last) and @medal(last) == :unsolved { return last }
  numbered_puzzles().first_where(puzzle => @medal(puzzle) == :unsolved) else :numbered(last_number)
}

// Anyone can edit what's saved, so it's none unless the player could have left the cards like that.
pub fn Progress.layout(self, puzzle: Puzzle, start: Layout) -> Layout? {
  claim if result is some(layout) {
    layout.cards == start.cards and layout.allows_tucks == start.allows_tucks
  }

  cards = (try @attempts.get(puzzle.id())).cards
  poses = cards.map(card => Pose.at(card.x, card.y).spun(card.degrees))
  if not poses.all(pose => pose.center.length() <= mat_radius + 1.0) { return none }

  var stacking = Stacking()
  for lower, card in cards {
    for upper in card.under {
      if upper == lower { return none }
      stacking.put_over(upper, lower)
    }
  }

  start.rearranged(poses, stacking)
}
