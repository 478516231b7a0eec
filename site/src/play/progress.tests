import random
import ../rules/campaign
import ../rules/code
import ../rules/samples { draft_a }

fn answer(number: campaign.Number) -> Layout { campaign.numbered(number).answer }
fn goal(number: Number) -> Counts { campaign.numbered(number).goal }

const unmet = Counts { hearts: 99 }

test "a layout reads back as it was left, tucks and all" {
  number = each(1..=last_number)
  var progress = Progress {}
  progress.record(:numbered(number), answer(number), goal(number), Hinting(:unused))
  read_back = json.decode<Progress>(json.encode(progress))
  blank = Layout(answer(number).cards, List.filled(answer(number).size(), Pose {}), number > 12)
  expect read_back.layout(:numbered(number), blank) == answer(number)
}

test "a saved layout is refused if nobody could have made it" {
  var progress = Progress {}
  progress.record(:numbered(1), answer(1), unmet, Hinting(:unused))
  edit cards = (progress.attempts.get("1") else panic("nothing was recorded")).cards
  match each("lost", "far", "itself", "loop") {
    "lost" => cards.truncate(4)
    "far" => cards[0].x = 1e300
    "itself" => cards[0].under.push(0)
    else => cards[4].under.push(0)
  }

  expect progress.layout(:numbered(1), answer(1)) is none
}

test "a medal is never taken away" {
  var progress = Progress {}
  progress.record(:numbered(1), answer(1), goal(1), Hinting(:unused))
  progress.record(:numbered(1), answer(1), unmet, Hinting(:picture))
  progress.record(:numbered(1), answer(1), goal(1), Hinting(:picture))
  progress.record(:numbered(2), answer(2), goal(2), Hinting(:counts))
  expect progress.medal(:numbered(1)) == :unaided and progress.medal(:numbered(2)) == :helped
  expect progress.solved_count() == 2 and progress.where_to_resume() == :numbered(3)
}

test "a hint isn't forgotten when a tab that never saw it saves" {
  var progress = Progress {}
  progress.record(:numbered(1), answer(1), unmet, Hinting(:picture))
  progress.record(:numbered(1), answer(1), goal(1), Hinting(:unused))
  expect progress.hints(:numbered(1)) == :picture and progress.medal(:numbered(1)) == :helped
}

test "hints that were put away still cost the star, and no tab that's behind brings them back" {
  var progress = Progress()
  behind = Hinting(:picture)
  progress.record(:numbered(1), answer(1), unmet, behind.put_away())
  progress.record(:numbered(1), answer(1), goal(1), each(behind, Hinting(:unused)))
  expect progress.hinting(:numbered(1)).showing == :unused
  expect progress.medal(:numbered(1)) == :helped

  progress.record(:numbered(1), answer(1), unmet, behind.put_away().next())
  read_back = Progress.from_text(json.encode(progress)) else panic("the save was refused")
  expect read_back.caught_up(:numbered(1), behind).showing == :counts
}

test "a tab whose deal has been forgotten keeps its hints, and still follows other tabs" {
  var progress = Progress()
  puzzle = Puzzle.dealt(:sharp, 5)
  kept = progress.caught_up(puzzle, Hinting(:counts).put_away().next())
  expect kept.showing == :counts
  progress.record(puzzle, answer(1), unmet, Hinting(:counts).put_away())
  expect progress.caught_up(puzzle, kept).showing == :unused
}

test "a save from before hints could be put away shows all that were taken" {
  hints = each(Hints.unused, Hints.counts, Hints.picture)
  cards = each("[]", `"damaged"`)
  save = `{"attempts":{"1":{"cards":` + cards + `,"hints":"` + hints.name + `","medal":"helped"}}}`
  expect Progress.from_text(save)?.hinting(:numbered(1)).showing == hints
}

test "fresh deals are resumed, but aren't counted among the solved" {
  var progress = Progress {}
  progress.record(:numbered(1), answer(1), goal(1), Hinting(:unused))
  progress.record(:dealt(:sharp, 5), answer(1), goal(1), Hinting(:unused))
  progress.record(:dealt(:woven, 6), answer(1), unmet, Hinting(:unused))
  expect progress.attempts.keys() == ["1", "sharp-5", "woven-6"]
  expect progress.solved_count() == 1 and progress.where_to_resume() == :dealt(:woven, 6)
}

// The model lists every puzzle that has been played, with the latest last.
test "every numbered challenge is remembered, and the 50 deals that were played last" (seed: u32) {
  var rng = random.new(seed), progress = Progress(), played = List<Puzzle>()
  layout = Layout([], [], false)
  for _ in 0..150 {
    puzzle: Puzzle = if rng.chance(0.2) {
      :numbered(rng.between(1, 24))
    } else {
      :dealt(:sharp, rng.below(80))
    }

    progress.record(puzzle, layout, unmet, Hinting(:counts))
    played.retain(other => other != puzzle)
    played.push(puzzle)
    if rng.chance(0.05) { progress = json.decode<Progress>(json.encode(progress)) }
  }

  for at, puzzle in played {
    is_kept = puzzle is :numbered(_) or played[at..].count(later => later is :dealt(_, _)) <= 50
    expect (progress.hints(puzzle) == :counts) == is_kept
  }
}

table Part    | path: Str {
  last_played | "last_played"
  attempt     | "attempts 2"
  medal       | "attempts 2 medal"
  hints       | "attempts 2 hints"
  showing     | "attempts 2 showing"
  starts      | "attempts 2 fresh_starts"
  cards       | "attempts 2 cards"
  card        | "attempts 2 cards 3"
  angle       | "attempts 2 cards 3 degrees"
  covers      | "attempts 2 cards 3 under"
}

test "whatever becomes of one part of a save, the rest is still read" (
  part: Part,
  replacement: json.Sample?,
) {
  var before = Progress()
  before.record(:numbered(1), answer(1), goal(1), Hinting(:unused))
  before.record(:numbered(2), answer(2), goal(2), Hinting(:counts).put_away())
  before.record(:dealt(:sharp, 5), answer(7), unmet, Hinting(:picture))

  var tree = json.parse(json.encode(before)).tree()
  path = part.path.words().list()
  match replacement {
    some(value) => expect tree.put_at(path, value.tree())
    none => expect tree.remove_at(path) is not none
  }

  after = Progress.from_text(tree.json()) else panic("the whole save was refused")
  expect ["1", "sharp-5"].all(id => after.attempts.get(id) == before.attempts.get(id))
  expect part == :last_played or after.last_played == "sharp-5"

  // Nothing tells a record that has gone whole from none, or another word for hints from the truth.
  is_forged = match replacement {
    some(value) => json.try_decode<Hints>(value.tree().json()) is not none
    none => part == :attempt
  }

  if not is_forged {
    var solved = copy after
    solved.record(:numbered(2), answer(2), goal(2), after.hinting(:numbered(2)))
    expect solved.medal(:numbered(2)) == better(after.medal(:numbered(2)), :helped)
    expect after.hinting(:numbered(2)).showing == :unused
  }

  if part == :attempt { return }
  expect part == :medal or after.medal(:numbered(2)) == :helped
  expect part == :hints or after.hints(:numbered(2)) == :counts
  expect part == :showing or after.hinting(:numbered(2)).showing == :unused
  expect part.path.contains("cards") or after.layout(:numbered(2), answer(2)) == answer(2)
}

test "damage to what's showing doesn't bring back the hints that were put away" {
  save = `{"attempts":{"1":{"cards":[],"hints":"picture","medal":"helped","showing":"unu"}}}`
  expect Progress.from_text(save)?.hinting(:numbered(1)) == Hinting(:picture, showing: :unused)
}

test "a homemade challenge is resumed, unless its code has been damaged" {
  whole = code.write(draft_a())
  (written, is_resumed) = each((whole, true), (whole + "A", false))
  var progress = Progress()
  progress.record(:homemade(written), draft_a(), unmet, Hinting(:unused))
  expect progress.where_to_resume() == if is_resumed { :homemade(written) } else { :numbered(1) }
}
