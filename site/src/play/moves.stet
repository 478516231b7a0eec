// What each move does to the cards, and what it has to tell the player.
import ../rules/cards { Card }
import ../rules/draft
import ../rules/geometry { Pose }
import ../rules/layout { Layout }
import ../rules/stacking { Way }
import ../rules/weave { straightened }

// A card that had to pass others, unasked, because real cards can't go through each other.
pub data ForcedPass { card: Int, way: Way, past: List<Int> }

// What there is to report of two moves that count as one.
pub fn both_passes(take earlier: ForcedPass?, take later: ForcedPass?) -> ForcedPass? {
  first = earlier else return later
  second = later else return first
  more = second.past.filter(other => not first.past.has(other))
  ForcedPass { ..second, past: (first.past + more).sorted() }
}

pub data Outcome { layout: Layout, forced_pass: ForcedPass? = none }

// The layout that a move starts from. It's the one on the table, straightened, so that a plain
// stack moves as one. Every move is a method of this type, so none can leave that out.
pub type Origin { pub readonly layout: Layout }

pub fn Origin.new(table: Layout) -> Origin { Origin { layout: straightened(table) } }

pub fn Origin.place(self, card: Int, pose: Pose) -> Outcome {
  var layout = @layout
  layout.place(card, pose)
  Outcome { forced_pass: @forced_pass_in(layout, card, :down), layout }
}

// A drag goes on from each place that it reaches, so that the card stays over or under those that
// it has met on the way. It doesn't go on from one that closes a hole, so the hole can open again.
pub fn Origin.advance(edit self, card: Int, pose: Pose) {
  Outcome { layout, forced_pass } = take @place(card, pose)
  if forced_pass is none { @layout = layout }
}

pub fn Origin.restack(self, card: Int, way: Way) -> Outcome {
  var layout = @layout
  layout.restack(card, way)
  Outcome { layout }
}

// A tuck takes a card under one that it's over, or over one that it's under.
pub fn Origin.way_to_tuck(self, card: Int, other: Int) -> Way {
  if @layout.is_over(card, other) { :down } else { :up }
}

pub fn Origin.tuck(self, card: Int, other: Int) -> Outcome {
  way = @way_to_tuck(card, other)
  var layout = @layout
  layout.tuck(card, way, other)
  Outcome { forced_pass: @forced_pass_in(layout, card, way, asked: other), layout }
}

// What a maker can do to a draft's hand. A swap or a removal is of the selected card.
pub type Revision = add(Card) | swap(Card) | remove | allow_tucks(Bool)

// It's none if the revision is refused.
pub fn Origin.revise(self, selected: Int?, revision: Revision) -> Outcome? {
  layout = try match revision {
    :add(face) => draft.added(@layout, face)
    :swap(face) => draft.swapped(@layout, try selected, face)
    :remove => draft.removed(@layout, try selected)
    :allow_tucks(is_allowed) => draft.with_tucks(@layout, is_allowed)
  }

  Outcome { layout }
}

// There's nothing to report if the card only met others, and passed none that it overlapped.
fn Origin.forced_pass_in(
  self,
  after: Layout,
  card: Int,
  way: Way,
  asked: Int? = none,
) -> ForcedPass? {
  past = after.positions().filter(other => {
    asked != other
      and after.stacking.is_past(card, way, other)
      and not @layout.stacking.is_past(card, way, other)
  })

  if not past.any(other => @layout.are_touching(card, other)) { return none }
  ForcedPass { card, way, past }
}
