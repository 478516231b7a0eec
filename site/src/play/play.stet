// One go at a challenge: the layout so far, the card that's selected, and the way back.
import extra/undo
import ../rules/challenge { Challenge }
import ../rules/geometry { Point, Pose }
import ../rules/judge { solves }
import ../rules/layout { Layout, Way }
import ./grip { Grip, Hold, held_by_rim, knob_reach, spin_knobs, spun_in_place }

// A card that had to pass others, unasked, because real cards can't go through each other.
pub data Slip { card: Int, way: Way, past: List<Int> }

pub type Play {
  pub readonly challenge: Challenge,
  // A card that's being held isn't moved here until it's let go.
  pub readonly layout: Layout,
  pub readonly selected: Int? = none,
  pub readonly last_slip: Slip? = none,
  grip: Grip? = none,
  history: undo.History<Layout> = undo.History<Layout>.new(),
  // A run of small steps by one card is undone all at once.
  stepping_card: Int? = none,
}

pub fn Play.new(take challenge: Challenge, take resumed: Layout? = none) -> Play {
  Play { layout: resumed else challenge.start, challenge }
}

// What's on the table at this moment.
pub fn Play.shown(self) -> Layout {
  var shown = @layout
  if @grip is some(grip) and grip.has_moved { shown.place(grip.card, grip.pose()) }
  shown
}

pub fn Play.is_holding(self) -> Bool { @grip is not none }
pub fn Play.is_moving(self) -> Bool { @grip?.has_moved else false }

// Sweeping a card past the right place doesn't count. It has to be put down there.
pub fn Play.is_solved(self) -> Bool {
  claim if result {
    solves(@layout, @challenge.goal) and identical(@shown(), @layout)
  }

  claim if not @is_holding() { result == solves(@layout, @challenge.goal) }

  not @is_moving() and solves(@layout, @challenge.goal)
}

pub fn Play.select(edit self, card: Int?) {
  if @is_holding() or (card else 0) >= @layout.size() { return }
  @selected = card
}

// A selected card whose middle is covered has a knob there, to slide it by.
pub fn has_slide_knob(layout: Layout, card: Int) -> Bool {
  layout.card_at(layout.poses[card].center) != card
}

pub fn Play.press(edit self, pointer: Int, at: Point) {
  if edit @grip is some(grip) { return grip.add_pointer(pointer, at) }
  target = @target_at(at)
  @selected = target.map(((card, _)) => card)
  @grip = target.map(((card, hold)) => Grip(card, @layout.poses[card], hold, pointer, at))
}

fn Play.target_at(self, at: Point) -> (Int, Hold)? {
  if @selected is some(card) {
    local = @layout.poses[card].to_local(at)
    if spin_knobs.any(knob => (local - knob).length() <= knob_reach) { return (card, :spin) }
    if local.length() <= knob_reach and has_slide_knob(@layout, card) { return (card, :slide) }
  }

  (try @layout.card_at(at), :slide)
}

pub fn Play.drag(edit self, pointer: Int, to: Point) {
  if edit @grip is some(grip) { grip.move_pointer(pointer, to) }
}

pub fn Play.release(edit self, pointer: Int) {
  edit grip = @grip else return
  if not grip.remove_pointer(pointer) { return }
  card = grip.card
  dropped = @shown()
  @grip = none
  @commit(dropped, slip: slip_between(@layout, dropped, card, :down))
}

// Puts a held card back where it was.
pub fn Play.cancel(edit self) { @grip = none }

pub fn Play.nudge(edit self, offset: Point) {
  card = @free_card() else return
  @step(card, held_by_rim(@layout.poses[card].shifted(offset)))
}

pub fn Play.spin(edit self, degrees: F64) {
  if edit @grip is some(grip) { return grip.spin(degrees) }
  card = @selected else return
  @step(card, spun_in_place(@layout.poses[card], degrees))
}

pub fn Play.restack(edit self, way: Way) {
  card = @free_card() else return
  var next = @layout
  next.restack(card, way)
  @commit(next)
}

// Tucks the selected card under one that it's over, or brings it over one that it's under.
pub fn Play.tuck(edit self, other: Int) {
  card = @free_card() else return
  if not @layout.are_touching(card, other) { return }
  way: Way = if @layout.is_over(card, other) { :down } else { :up }
  var next = @layout
  next.tuck(card, way, other)
  @commit(next, slip: slip_between(@layout, next, card, way, asked: other))
}

fn slip_between(before: Layout, after: Layout, card: Int, way: Way, asked: Int? = none) -> Slip? {
  past = after.positions().filter(other => {
    asked != other and after.is_over(card, other) != before.is_over(card, other)
  })

  if past.is_empty() { none } else { Slip { card, way, past } }
}

pub fn Play.start_over(edit self) {
  @cancel()
  @selected = none
  @commit(@challenge.start)
}

pub fn Play.can_undo(self) -> Bool { @history.can_undo() }
pub fn Play.can_redo(self) -> Bool { @history.can_redo() }

pub fn Play.undo(edit self) {
  if @is_holding() { return }
  (@stepping_card, @last_slip) = (none, none)
  @history.undo(edit @layout)
}

pub fn Play.redo(edit self) {
  if @is_holding() { return }
  (@stepping_card, @last_slip) = (none, none)
  @history.redo(edit @layout)
}

// The selected card, unless a pointer has hold of it.
fn Play.free_card(self) -> Int? {
  if @is_holding() { none } else { @selected }
}

fn Play.step(edit self, card: Int, pose: Pose) {
  var next = @layout
  next.place(card, pose)
  if next == @layout { return }
  slip = slip_between(@layout, next, card, :down)
  @commit(next, slip: slip, joins_last_move: @stepping_card == card)
  @stepping_card = card
}

fn Play.commit(
  edit self,
  take next: Layout,
  take slip: Slip? = none,
  joins_last_move: Bool = false,
) {
  if next == @layout { return }
  before = replace(edit @layout, next)
  if not joins_last_move { @history.record(before) }
  @stepping_card = none
  @last_slip = slip

  // The knobs are put away, so that the finished layout can be admired.
  if @is_solved() { @selected = none }
}
