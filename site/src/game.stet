// The page's state. Every move that's made in this tab goes through `act`.
import json
import router
import storage
import widgets/toasts
import ./play/commands { Action }
import ./play/hints { Hinting }
import ./play/mending { read_save }
import ./play/play { Play }
import ./play/progress { Progress }
import ./play/puzzle { Puzzle, seed_count }
import ./rules/campaign { Number }
import ./rules/code
import ./rules/dealer { Style }
import ./rules/draft
import ./rules/fairness
import ./rules/judge

// It's none while the draft is open.
pub var current: Puzzle? = :numbered(1)
pub var play = Play(campaign.numbered(1))
pub var hinting = Hinting(:unused)

live saved =
  storage.slot("only-these-pips", Progress(), from_text: read_save, on.outside_change: catch_up())

// The draft has a slot of its own, so that it never touches the progress.
live saved_draft =
  storage.slot("only-these-pips-draft", "", from_text: read_draft, on.outside_change: catch_up())

fn read_draft(text: Str) -> Text? {
  written = try json.try_decode<Text>(text)
  if draft.from_code(written) is none { none } else { written }
}

pub live progress = @saved.value

pub live hints_showing = @hinting.showing
pub live layout = @play.shown()
pub live survey = judge.survey(@layout)
pub live review = if @play.is_draft() { some(fairness.review(@layout)) } else { none }

// What the draft would be sent as. There's nothing to send while one of its cards is being dragged.
pub live offered = if @play.is_draft() and not @play.is_moving() {
  Puzzle.from_draft(@layout)
} else {
  none
}

pub live title = @current?.title() else "Your draft"
pub live is_solved = @play.is_solved()

pub fn act(change: fn(edit Play)) {
  claim if @play.layout != old @play.layout { save called }

  before = copy @play.layout
  change(edit @play)
  if @play.layout != before { save() }
}

pub fn run(action: Action) { act(it => commands.apply(edit it, action)) }

pub fn take_hint() {
  claim save called

  @hinting = @hinting.next()
  save()
}

pub fn play_afresh() {
  claim save called

  @hinting = @hinting.put_away()
  @play.tidy_up()
  run(:start_over)

  // If the cards were already in the fan, that was no move, and saved nothing.
  save()
}

pub fn save() {
  claim if old @current is not none and not old @play.is_draft() { Progress.record called }

  (table, known) = (@play.layout, @hinting)
  if (@current, @play.challenge?.goal) is (some(puzzle), some(goal)) {
    @saved.change(it => it.record(puzzle, table, goal, known))
  } else {
    @saved_draft.set(code.write(table))
  }
}

task report_lost_save {
  run while @saved.is_unreadable or @saved_draft.is_unreadable or @progress.has_loss_to_report

  if @saved.is_unreadable {
    warn("Your saved progress couldn't be read, so it starts afresh.")
  }

  if @saved_draft.is_unreadable { warn("Your draft couldn't be read, so it starts afresh.") }
  if @progress.has_loss_to_report {
    warn("Part of your saved progress couldn't be read. The rest has been kept.")
  }

  set_aside()
}

fn warn(text: Str) { toasts.show(text, kind: :warning, duration: 0s) }

// Any real change moves a slot's unreadable text to another key, so the next visit has nothing to
// report.
pub fn set_aside() {
  if @saved.is_unreadable or @progress.has_loss_to_report {
    @saved.change(it => it.note_loss_reported())
  }

  if @saved_draft.is_unreadable { @saved_draft.set(code.write(draft.first_draft())) }
}

// A tab that fell behind would save its old layout over the newer one.
fn catch_up() {
  (newest, newest_draft, open_puzzle) = (@progress, @saved_draft.value, @current)
  if open_puzzle is some(puzzle) {
    heard = newest.caught_up(puzzle, @hinting)
    if heard.fresh_starts > @hinting.fresh_starts { @play.tidy_up() }
    @hinting = heard
  }

  edit go = @play
  left = match go.challenge {
    some(challenge) => newest.layout(open_puzzle else return, challenge.start)
    none => draft.from_code(newest_draft)
  }

  if left is some(table) { go.catch_up(table) }
}

// The address says which challenge is open, so Back works, and a link can be sent to a friend.
pub fn go_to(puzzle: Puzzle) { router.push("?challenge={puzzle.id()}") }

pub fn go_to_draft() { router.push("?draft") }

pub fn deal(style: Style) { go_to(:dealt(style, Random.below(seed_count))) }

// After the last numbered challenge, the deals go on in the same style.
pub fn go_on() {
  if @current is some(:numbered(number)) and Number.of(number + 1) is some(next) {
    go_to(:numbered(next))
  } else if @current?.style() is some(style) {
    deal(style)
  }
}

live requested_id = router.query("challenge")
live wants_draft = router.query("draft") is not none

task follow_address {
  restart on @requested_id, @wants_draft

  if @wants_draft and @requested_id is none { return open_draft() }
  if @requested_id is some(id) {
    if Puzzle.from_id(id) is some(puzzle) and open(puzzle) { return }
    toasts.show("There's no such challenge, so here's another.", kind: :warning)
  }

  router.replace("?challenge={@progress.where_to_resume().id()}")
}

fn open(puzzle: Puzzle) -> Bool {
  challenge = puzzle.challenge() else return false
  @play = Play(challenge, resumed: @progress.layout(puzzle, challenge.start))
  @current = puzzle
  @hinting = @progress.hinting(puzzle)
  true
}

fn open_draft() {
  @play = Play.drafting(draft.from_code(@saved_draft.value) else draft.first_draft())
  @current = none
  @hinting = Hinting(:unused)
}

// A button that's let go in another window is never reported.
task drop_card_on_blur {
  loop {
    await Window.wait_for(["blur"])
    @play.cancel()
  }
}
