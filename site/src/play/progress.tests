import random
import ../rules/code
import ../rules/geometry { Pose }
import ../testing/samples { answer_of, draft_a, goal_of, unmet }
import ./mending { read_save }

test "a layout reads back as it was left, tucks and all" {
  number = each(1..=last_number)
  var progress = Progress {}
  progress.record(:numbered(number), answer_of(number), goal_of(number), Hinting(:unused))
  read_back = json.decode<Progress>(json.encode(progress))
  blank =
    Layout(answer_of(number).cards, List.filled(answer_of(number).size(), Pose {}), number > 12)
  expect read_back.layout(:numbered(number), blank) == answer_of(number)
}

test "a medal is never taken away" {
  var progress = Progress {}
  progress.record(:numbered(1), answer_of(1), goal_of(1), Hinting(:unused))
  progress.record(:numbered(1), answer_of(1), unmet, Hinting(:picture))
  progress.record(:numbered(1), answer_of(1), goal_of(1), Hinting(:picture))
  progress.record(:numbered(2), answer_of(2), goal_of(2), Hinting(:counts))
  expect progress.medal(:numbered(1)) == :unaided and progress.medal(:numbered(2)) == :helped
  expect progress.solved_count() == 2 and progress.where_to_resume() == :numbered(3)
}

test "a hint isn't forgotten when a tab that never saw it saves" {
  var progress = Progress {}
  progress.record(:numbered(1), answer_of(1), unmet, Hinting(:picture))
  progress.record(:numbered(1), answer_of(1), goal_of(1), Hinting(:unused))
  expect progress.hints_taken(:numbered(1)) == :picture and progress.medal(:numbered(1)) == :helped
}

test "hints that were put away still cost the star, and no tab that's behind brings them back" {
  var progress = Progress()
  behind = Hinting(:picture)
  progress.record(:numbered(1), answer_of(1), unmet, behind.put_away())
  progress.record(:numbered(1), answer_of(1), goal_of(1), each(behind, Hinting(:unused)))
  expect progress.hinting(:numbered(1)).showing == :unused
  expect progress.medal(:numbered(1)) == :helped

  progress.record(:numbered(1), answer_of(1), unmet, behind.put_away().next())
  read_back = read_save(json.encode(progress)) else panic("the save was refused")
  expect read_back.caught_up(:numbered(1), behind).showing == :counts
}

test "a tab whose deal has been forgotten keeps its hints, and still follows other tabs" {
  var progress = Progress()
  puzzle = Puzzle.dealt(:sharp, 5)
  kept = progress.caught_up(puzzle, Hinting(:counts).put_away().next())
  expect kept.showing == :counts
  progress.record(puzzle, answer_of(1), unmet, Hinting(:counts).put_away())
  expect progress.caught_up(puzzle, kept).showing == :unused
}

test "fresh deals are resumed, but aren't counted among the solved" {
  var progress = Progress {}
  progress.record(:numbered(1), answer_of(1), goal_of(1), Hinting(:unused))
  progress.record(:dealt(:sharp, 5), answer_of(1), goal_of(1), Hinting(:unused))
  progress.record(:dealt(:woven, 6), answer_of(1), unmet, Hinting(:unused))
  expect progress.attempts.keys() == ["1", "sharp-5", "woven-6"]
  expect progress.solved_count() == 1 and progress.where_to_resume() == :dealt(:woven, 6)
}

// The model lists every puzzle that has been played, with the latest last.
test "every numbered challenge is remembered, and the 50 deals that were played last" (seed: u32) {
  var rng = random.new(seed), progress = Progress(), played = List<Puzzle>()
  layout = Layout([], [], allows_tucks: false)
  for _ in 0..150 {
    puzzle: Puzzle = if rng.chance(0.2) {
      :numbered(rng.between(1, 24))
    } else {
      :dealt(:sharp, rng.below(80))
    }

    progress.record(puzzle, layout, unmet, Hinting(:counts))
    played.retain(other => other != puzzle)
    played.push(puzzle)
    if rng.chance(0.05) { progress = json.decode<Progress>(json.encode(progress)) }
  }

  for at, puzzle in played {
    is_kept = puzzle is :numbered(_) or played[at..].count(later => later is :dealt(_, _)) <= 50
    expect (progress.hints_taken(puzzle) == :counts) == is_kept
  }
}

test "a homemade challenge is resumed, unless its code has been damaged" {
  whole = code.write(draft_a())
  (written, is_resumed) = each((whole, true), (whole + "A", false))
  var progress = Progress()
  progress.record(:homemade(written), draft_a(), unmet, Hinting(:unused))
  expect progress.where_to_resume() == if is_resumed { :homemade(written) } else { :numbered(1) }
}

test "noting a loss changes a new save, and never where a save resumes" {
  var progress = Progress.salvaged(Map(), each("", "7"), has_loss_to_report: false)
  if each(false, true) {
    progress.attempts["1"] = Attempt([], :helped, Hinting(:counts))
  }

  before = copy progress
  progress.note_loss_reported()
  expect progress != Progress() and progress.where_to_resume() == before.where_to_resume()
}
