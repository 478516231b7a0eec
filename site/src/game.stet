// The page's state. Every move that's made in this tab goes through `act`.
import router
import storage
import widgets/toasts
import ./play/commands { Action }
import ./play/hints { Hints }
import ./play/play { Play }
import ./play/progress { Progress }
import ./play/puzzle { Puzzle, seed_count }
import ./rules/campaign { Number }
import ./rules/dealer { Style }
import ./rules/judge

pub var current = Puzzle.numbered(1)
pub var play = Play(campaign.numbered(1))
pub var hints = Hints.unused

live saved = storage.slot(
  "only-these-pips",
  Progress(),
  from_text: Progress.from_text,
  on.outside_change: catch_up(),
)

pub live progress = @saved.value

pub live layout = @play.shown()
pub live survey = judge.survey(@layout)
pub live is_solved = @play.is_solved()

pub fn act(change: fn(edit Play)) {
  claim if @play.layout != old @play.layout { save called }

  before = copy @play.layout
  change(edit @play)
  if @play.layout != before { save() }
}

pub fn run(action: Action) { act(it => commands.apply(edit it, action)) }

pub fn take_hint() {
  claim save called

  @hints = @hints.next()
  save()
}

pub fn save() {
  claim Progress.record called

  (puzzle, table, goal, used) = (@current, @play.layout, @play.challenge.goal, @hints)
  @saved.change(it => it.record(puzzle, table, goal, used))
}

task report_lost_save {
  run while @saved.is_unreadable

  toasts.show("Your saved progress couldn't be read, so it starts afresh.", :warning, 0s)
  set_aside()
}

// Any real change moves a slot's unreadable text to another key, so the next visit has nothing to
// report.
pub fn set_aside() { @saved.change(it => it.resume_at(:numbered(1))) }

// A tab that fell behind would save its old layout over the newer one.
fn catch_up() {
  (newest, puzzle) = (@progress, @current)
  @hints = @hints.or_further(newest.hints(puzzle))
  edit go = @play
  if newest.layout(puzzle, go.challenge.start) is some(left) { go.catch_up(left) }
}

// The address says which challenge is open, so Back works, and a link can be sent to a friend.
pub fn go_to(puzzle: Puzzle) { router.push("?challenge={puzzle.id()}") }

pub fn deal(style: Style) { go_to(:dealt(style, Random.below(seed_count))) }

// After the last numbered challenge, the deals go on in the same style.
pub fn go_on() {
  if @current is :numbered(number) and Number.of(number + 1) is some(next) {
    go_to(:numbered(next))
  } else if @current.style() is some(style) {
    deal(style)
  }
}

live requested_id = router.query("challenge")

task follow_address {
  restart on @requested_id

  if @requested_id is some(id) {
    if Puzzle.from_id(id) is some(puzzle) and open(puzzle) { return }
    toasts.show("There's no such challenge, so here's another.", kind: :warning)
  }

  router.replace("?challenge={@progress.where_to_resume().id()}")
}

fn open(puzzle: Puzzle) -> Bool {
  challenge = puzzle.challenge() else return false
  @play = Play(challenge, resumed: @progress.layout(puzzle, challenge.start))
  @current = puzzle
  @hints = @progress.hints(puzzle)
  true
}

// A button that's let go in another window is never reported.
task drop_card_on_blur {
  loop {
    await Window.wait_for(["blur"])
    @play.cancel()
  }
}
