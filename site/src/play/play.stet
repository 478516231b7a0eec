// One go at a challenge, or at making one: the layout so far, the card that's selected, and the way
// back.
import extra/undo
import ../rules/challenge { Challenge, is_hand }
import ../rules/draft
import ../rules/geometry { Point, Pose }
import ../rules/judge { solves }
import ../rules/layout { Layout, is_same_game, moves_only }
import ../rules/stacking { Way }
import ../rules/weave { straightened }
import ./grip { Grip, Hold, held_by_rim, knob_reach, spin_knobs, spun_in_place }
import ./moves { ForcedPass, Origin, Outcome, Revision, both_passes }

// A card that's being held. Its origin advances as it's dragged.
data Drag { grip: Grip, origin: Origin }

// Changes that are undone all at once: small steps by one card, or moves in another tab.
type Run = steps(card: Int) | elsewhere

pub type Play {
  // A draft has none.
  pub readonly challenge: Challenge?,
  // A card that's being held isn't moved here until it's let go.
  pub readonly layout: Layout,
  pub readonly selected: Int? = none,
  pub readonly forced_pass: ForcedPass? = none,
  held: Drag? = none,
  history: undo.History<Layout> = undo.History<Layout>.new(),
  run: Run? = none,
}
  claim is_layout_for(@challenge, @layout)
  claim every method { identical(@challenge, old @challenge) }
  claim if @selected is some(card) { 0 <= card < @layout.size() }
  claim if @held is some(drag) { @selected == drag.grip.card }
  claim if @held is some(drag) {
    is_same_game(drag.origin.layout, @layout)
      and moves_only(drag.grip.card, straightened(@layout), drag.origin.layout)
  }

// The layout has the challenge's own cards, and its leave to tuck. A draft can have any hand.
pub spec fn is_layout_for(challenge: Challenge?, layout: Layout) -> Bool {
  start = challenge?.start else return is_hand(layout.cards)
  is_same_game(layout, start)
}

fn wins(challenge: Challenge?, layout: Layout) -> Bool {
  challenge is some(set) and solves(layout, set.goal)
}

pub fn Play.new(take challenge: Challenge, take resumed: Layout? = none) -> Play {
  proved require if resumed is some(layout) { is_layout_for(challenge, layout) }
  claim identical(result.challenge, some(challenge))
  claim identical(result.layout, resumed else challenge.start)

  Play { layout: resumed else challenge.start, challenge }
}

pub fn Play.drafting(take layout: Layout) -> Play {
  proved require is_hand(layout.cards)
  claim result.challenge is none and identical(result.layout, layout)

  Play { layout, challenge: none }
}

pub fn Play.is_draft(self) -> Bool { @challenge is none }

// How the cards lie before any move.
pub fn Play.start(self) -> Layout { @challenge?.start else draft.fanned_out(@layout) }

fn Play.origin(self) -> Origin { Origin(@layout) }

// Where a card comes to rest, if a move takes it to this pose.
fn Play.resting(self, pose: Pose) -> Pose {
  if @is_draft() { draft.settled(pose) } else { pose }
}

// What's on the table at this moment.
pub fn Play.shown(self) -> Layout {
  claim moves_only_selected(self, result) and is_same_game(result, @layout)

  if @dropped() is some(outcome) { outcome.layout } else { @layout }
}

// What would come of letting go now. It's none unless a card is held, and has been moved.
fn Play.dropped(self) -> Outcome? {
  Drag { grip, origin } = try @held
  if grip.has_moved { origin.place(grip.card, @resting(grip.pose())) } else { none }
}

fn Play.follow_grip(edit self) {
  grip = @held?.grip else return
  if not grip.has_moved { return }
  (card, pose) = (grip.card, @resting(grip.pose()))
  if edit @held is some(drag) { drag.origin.advance(card, pose) }
}

// This names `straightened` itself, so that the claims hold each Origin to it.
spec fn moves_only_selected(before: Play, after: Layout) -> Bool {
  identical(after, before.layout)
    or (before.selected is some(card) and moves_only(card, straightened(before.layout), after))
}

// A card stays selected while it's moved, until a move turns an unsolved layout into a solved one.
spec fn keeps_selection(before: Play, after: Play) -> Bool {
  goal = before.challenge?.goal else return after.selected == before.selected
  after.selected == before.selected
    or (solves(after.layout, goal) and not solves(before.layout, goal))
}

pub fn Play.is_holding(self) -> Bool { @held is not none }
pub fn Play.is_moving(self) -> Bool { @held?.grip.has_moved else false }

// Sweeping a card past the right place doesn't count. It has to be put down there.
pub fn Play.is_solved(self) -> Bool {
  spec is_met = @challenge is some(challenge) and solves(@layout, challenge.goal)
  claim if result { is_met and identical(@shown(), @layout) }
  claim if not @is_holding() { result == is_met }

  not @is_moving() and wins(@challenge, @layout)
}

pub fn Play.select(edit self, card: Int?) {
  claim identical(@layout, old @layout)

  if @is_holding() or not (0 <= (card else 0) < @layout.size()) { return }
  @selected = card
}

// A selected card whose middle is covered has a knob there, to slide it by.
pub fn has_slide_knob(layout: Layout, card: Int) -> Bool {
  layout.card_at(layout.poses[card].center) != card
}

pub fn Play.press(edit self, pointer: Int, at: Point) {
  claim identical(@layout, old @layout)

  if edit @held is some(drag) { return drag.grip.add_pointer(pointer, at) }
  target = @target_at(at)
  @selected = target.map(((card, _)) => card)
  (card, hold) = target else return
  @held = Drag { grip: Grip(card, @layout.poses[card], hold, pointer, at), origin: @origin() }
}

fn Play.target_at(self, at: Point) -> (Int, Hold)? {
  if @selected is some(card) {
    local = @layout.poses[card].to_local(at)
    if spin_knobs.any(knob => (local - knob).length() <= knob_reach) { return (card, :spin) }
    if local.length() <= knob_reach and has_slide_knob(@layout, card) { return (card, :slide) }
  }

  (try @layout.card_at(at), :slide)
}

pub fn Play.drag(edit self, pointer: Int, to: Point) {
  claim identical(@layout, old @layout)

  if edit @held is some(drag) { drag.grip.move_pointer(pointer, to) }
  @follow_grip()
}

pub fn Play.release(edit self, pointer: Int) {
  claim moves_only_selected(old self, @layout)
  claim keeps_selection(old self, self)

  edit drag = @held else return
  if not drag.grip.remove_pointer(pointer) { return }
  outcome = @dropped()
  @held = none
  @commit(outcome else return)
}

// Puts a held card back where it was.
pub fn Play.cancel(edit self) {
  claim identical(@shown(), old @layout)

  @held = none
}

pub fn Play.nudge(edit self, offset: Point) {
  claim moves_only_selected(old self, @layout)
  claim keeps_selection(old self, self)

  card = @free_card() else return
  @step(card, held_by_rim(@layout.poses[card].shifted(offset)))
}

pub fn Play.spin(edit self, degrees: F64) {
  claim moves_only_selected(old self, @layout)
  claim keeps_selection(old self, self)

  if edit @held is some(drag) {
    drag.grip.spin(degrees)
    return @follow_grip()
  }

  card = @selected else return
  @step(card, spun_in_place(@layout.poses[card], degrees))
}

pub fn Play.restack(edit self, way: Way) {
  claim moves_only_selected(old self, @layout)
  claim keeps_selection(old self, self)
  claim if old @free_card() is some(card) {
    every other in 0..@layout.size() { other == card or @layout.stacking.is_past(card, way, other) }
  }

  card = @free_card() else return
  @commit(@origin().restack(card, way))
}

// Tucks the selected card under or over one that it touches.
pub fn Play.tuck(edit self, other: Int) {
  claim moves_only_selected(old self, @layout)
  claim keeps_selection(old self, self)

  card = @free_card() else return
  if not (0 <= other < @layout.size()) or not @layout.are_touching(card, other) { return }
  @commit(@origin().tuck(card, other))
}

pub fn Play.start_over(edit self) {
  @cancel()
  @selected = none
  @commit(Outcome { layout: @start() })
}

// Leaves no card held or selected, and no forced pass to report, as when a challenge is opened.
pub fn Play.tidy_up(edit self) {
  claim identical(@layout, old @layout)

  (@held, @selected, @forced_pass) = (none, none, none)
}

pub fn Play.revise(edit self, revision: Revision) {
  claim if not old @is_draft() { identical(self, old self) }

  if not @is_draft() or @is_holding() { return }
  @commit(@origin().revise(@selected, revision) else return)
  if revision is :add(face) | :swap(face) { @selected = @layout.cards.find(face) }
}

// Takes over a layout that was made in another tab. Undo brings this tab's own back.
pub fn Play.catch_up(edit self, take layout: Layout) {
  proved require is_layout_for(@challenge, layout)

  if layout == @layout { return }
  @cancel()
  @commit(Outcome { layout }, run: :elsewhere)
}

pub fn Play.can_undo(self) -> Bool { @history.can_undo() }
pub fn Play.can_redo(self) -> Bool { @history.can_redo() }

pub fn Play.undo(edit self) {
  if @is_holding() { return }
  var earlier = copy @layout
  @history.undo(edit earlier)
  @return_to(earlier)
}

pub fn Play.redo(edit self) {
  if @is_holding() { return }
  var later = copy @layout
  @history.redo(edit later)
  @return_to(later)
}

fn Play.return_to(edit self, take remembered: Layout) {
  proved require not @is_holding()

  // This is `is_layout_for`, checked as the page runs, since no claim covers what's in the history.
  fits = if @is_draft() {
    is_hand(remembered.cards)
  } else {
    remembered.cards == @layout.cards and remembered.allows_tucks == @layout.allows_tucks
  }

  if not fits {
    panic("the history holds only layouts that were on this table")
  }

  (@run, @forced_pass) = (none, none)
  @selected = selection_in(remembered, @layout, @selected)
  @layout = remembered
}

// A draft's hand can change, and the selection follows its card.
fn selection_in(after: Layout, before: Layout, selected: Int?) -> Int? {
  if after.cards == before.cards { selected } else { after.cards.find(before.cards[try selected]) }
}

// The selected card, unless a pointer has hold of it.
fn Play.free_card(self) -> Int? {
  if @is_holding() { none } else { @selected }
}

fn Play.step(edit self, card: Int, pose: Pose) {
  proved require @free_card() == card

  @commit(@origin().place(card, @resting(pose)), run: :steps(card))
}

fn Play.commit(edit self, take outcome: Outcome, run: Run? = none) {
  proved require is_layout_for(@challenge, outcome.layout) and not @is_holding()

  Outcome { layout: next, forced_pass } = take outcome
  if next == @layout { return }
  is_win = wins(@challenge, next) and not wins(@challenge, @layout)
  @selected = selection_in(next, @layout, @selected)
  before = replace(edit @layout, next)
  if run is not none and run == @run {
    @forced_pass = both_passes(@forced_pass, forced_pass)
  } else {
    @history.record(before)
    (@run, @forced_pass) = (run, forced_pass)
  }

  // The knobs are put away, so that the finished layout can be admired, and Undo will stop at it.
  if is_win { (@selected, @run) = (none, none) }
}
