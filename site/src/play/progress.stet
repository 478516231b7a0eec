// What's kept between visits: how each challenge's cards were left, and whether it was ever solved.
import json { Json }
import ../rules/campaign { Number, last_number }
import ../rules/judge { Counts, solves }
import ../rules/layout { Layout, is_same_game }
import ./attempt { Attempt, saved_cards }
import ./hints { Hinting, Hints }
import ./medal { Medal, better, earned }
import ./puzzle { Puzzle, is_deal }

// There's no end to the fresh deals, and every move writes the whole save. Homemade challenges
// count as deals.
const deals_kept = 50

// A puzzle is known here by its id.
pub type Progress {
  pub readonly attempts: Map<Text, Attempt> = Map(),
  last_played: Text = "",
  // A star, a tick or a record of hints couldn't be read, and the player hasn't been told.
  pub readonly has_loss_to_report: Bool = false,
}
  claim every method {
    every number: Number { keeps_the_record(:numbered(number), old self, self) }
  }

pub Progress is Json

// No medal is taken away, no hint is forgotten, and no star is given once there's been a hint.
spec fn keeps_the_record(puzzle: Puzzle, before: Progress, after: Progress) -> Bool {
  (before.medal(puzzle) == :unsolved or after.medal(puzzle) != :unsolved)
    and (before.medal(puzzle) != :unaided or after.medal(puzzle) == :unaided)
    and Int(after.hints_taken(puzzle)) >= Int(before.hints_taken(puzzle))
    and (before.medal(puzzle) == :unaided
      or after.medal(puzzle) != :unaided
      or after.hints_taken(puzzle) == :unused)
}

pub fn Progress.new() -> Progress {
  claim every puzzle: Puzzle {
    result.medal(puzzle) == :unsolved and result.hints_taken(puzzle) == :unused
  }

  Progress {}
}

// What mending.stet could make of a damaged save.
pub fn Progress.salvaged(
  take attempts: Map<Text, Attempt>,
  take last_played: Text,
  has_loss_to_report: Bool,
) -> Progress {
  Progress { attempts, last_played, has_loss_to_report }
}

// `known` is what this tab knows of the hints. Another tab may have taken more, or put them away.
pub fn Progress.record(edit self, puzzle: Puzzle, layout: Layout, goal: Counts, known: Hinting) {
  spec had_no_hint = known.taken == :unused and old @hints_taken(puzzle) == :unused
  claim (@medal(puzzle) == :unaided)
    == (old @medal(puzzle) == :unaided or (solves(layout, goal) and had_no_hint))
  claim (@medal(puzzle) != :unsolved) == (old @medal(puzzle) != :unsolved or solves(layout, goal))
  claim Int(@hints_taken(puzzle)) == max(Int(known.taken), Int(old @hints_taken(puzzle)))

  // What's showing comes from the side that has heard of more fresh starts, or else has more hints.
  spec saved = old @hinting(puzzle)
  claim @hinting(puzzle).fresh_starts == max(known.fresh_starts, saved.fresh_starts)
  claim if known.fresh_starts == saved.fresh_starts {
    Int(@hinting(puzzle).showing) == max(Int(known.showing), Int(saved.showing))
  } else {
    @hinting(puzzle).showing
      == if known.fresh_starts > saved.fresh_starts { known.showing } else { saved.showing }
  }

  claim every number: Number {
    other = Puzzle.numbered(number)
    other == puzzle or identical(@attempts.get(other.id()), (old @attempts).get(other.id()))
  }

  // Nor is another deal touched, unless this one is new and 50 have been played.
  claim if (old @attempts).has(puzzle.id()) or (old @attempts).keys().count(is_deal) < 50 {
    every other: Text {
      other == puzzle.id() or identical(@attempts.get(other), (old @attempts).get(other))
    }
  }

  id = puzzle.id()
  hinting = known.merged(@hinting(puzzle))
  medal = better(@medal(puzzle), earned(hinting.taken, solves(layout, goal)))
  deals = @attempts.keys().filter(is_deal)
  is_one_too_many = is_deal(id) and not @attempts.has(id) and deals.size >= deals_kept

  // The puzzle is put back at the end, so the first deal is the one that was played longest ago.
  @attempts.retain((other, _) => other != id and not (is_one_too_many and other == deals[0]))
  @attempts[id] = Attempt(saved_cards(layout), medal, hinting)
  @last_played = id
}

// Storage writes over damaged text only when the save changes, so this changes both a mended save
// and the new one that stands in for an unreadable one. That would resume at challenge 1 anyway.
pub fn Progress.note_loss_reported(edit self) {
  claim identical(@attempts, old @attempts) and not @has_loss_to_report
  claim old @last_played == "" or @last_played == old @last_played

  @has_loss_to_report = false
  if @last_played == "" { @last_played = Puzzle.numbered(1).id() }
}

pub fn Progress.medal(self, puzzle: Puzzle) -> Medal {
  @attempts.get(puzzle.id())?.medal else :unsolved
}

pub fn Progress.hinting(self, puzzle: Puzzle) -> Hinting {
  @attempts.get(puzzle.id())?.hinting() else Hinting(:unused)
}

fn Progress.hints_taken(self, puzzle: Puzzle) -> Hints { @hinting(puzzle).taken }

// What a tab knows of a puzzle's hints, once it has heard of this save.
pub fn Progress.caught_up(self, puzzle: Puzzle, known: Hinting) -> Hinting {
  claim Int(result.taken) >= Int(known.taken)
  claim if @attempts.has(puzzle.id()) {
    result == known.merged(@hinting(puzzle))
  } else {
    result.showing == known.showing
  }

  if @attempts.has(puzzle.id()) { return known.merged(@hinting(puzzle)) }

  // Other tabs count a forgotten deal's fresh starts from 0 again, and mustn't seem to be behind.
  Hinting(known.taken, showing: known.showing)
}

pub fn Progress.solved_count(self) -> Int {
  numbered_puzzles().count(puzzle => @medal(puzzle) != :unsolved)
}

fn numbered_puzzles() -> List<Puzzle> { List.filled_by(last_number, at => Puzzle.numbered(at + 1)) }

// The puzzle that was left unfinished, or else the first that's still to do.
pub fn Progress.where_to_resume(self) -> Puzzle {
  if Puzzle.from_id(@last_played) is some(last) and @medal(last) == :unsolved {
    // Any code makes an id, so a damaged one has to be passed over here.
    if last is not :homemade(_) or last.challenge() is not none { return last }
  }

  numbered_puzzles().first_where(puzzle => @medal(puzzle) == :unsolved) else :numbered(last_number)
}

// How a puzzle's cards were left, if they were saved and can be read.
pub fn Progress.layout(self, puzzle: Puzzle, start: Layout) -> Layout? {
  claim if result is some(layout) { is_same_game(layout, start) }

  (try @attempts.get(puzzle.id())).layout(start)
}
