// The cards as they lie on the table, and the moves that a player can make with them.
import ./cards { Card }
import ./footprint { Footprint, share_ground }
import ./geometry { Point, Pose }
import ./knots { find_knot, has_no_knot, is_untied, new_knots_have_the_card, untie }
import ./sliding { fit_in, passes_nothing }
import ./stacking { Stacking, Way, has_no_loop, keeps_other_pairs, never_turns_back }

// A card is known by its position in `cards`, which no move changes.
pub type Layout {
  pub readonly cards: List<Card>,
  pub readonly poses: List<Pose>,
  pub readonly stacking: Stacking,
  pub readonly allows_tucks: Bool,
}
  claim @poses.size == @cards.size
  claim can_lie(@poses, @stacking, @allows_tucks)

// Real cards could lie like this, since none passes through another. Where tucks aren't allowed,
// they're a plain stack.
spec fn can_lie(poses: [Pose], stacking: Stacking, allows_tucks: Bool) -> Bool {
  if allows_tucks { has_no_knot(poses, stacking) } else { has_no_loop(poses.size, stacking) }
}

// This says what a knot is without knots.stet, so that a mistake there breaks the proof.
pub proof fn no_card_passes_through_another(layout: Layout, a: Int, b: Int, c: Int) {
  require 0 <= a < b < c < layout.size()

  spec is_loop =
    layout.is_over(a, b) == layout.is_over(b, c) and layout.is_over(b, c) == layout.is_over(c, a)

  claim if is_loop { layout.allows_tucks }
  claim if is_loop {
    not share_ground([
      Footprint { pose: layout.poses[a] },
      Footprint { pose: layout.poses[b] },
      Footprint { pose: layout.poses[c] },
    ])
  }
}

// Lays each card on top of those before it.
pub fn Layout.new(take cards: List<Card>, take poses: List<Pose>, allows_tucks: Bool) -> Layout {
  require poses.size == cards.size
  claim result.cards == cards and identical(result.poses, poses)
  claim result.allows_tucks == allows_tucks
  claim every a in 0..cards.size, b in 0..cards.size { result.is_over(a, b) == (a > b) }

  Layout { cards, poses, stacking: Stacking(), allows_tucks }
}

// The same cards under the same rules, lying another way. It's none if they couldn't lie like that.
pub fn Layout.rearranged(self, take poses: List<Pose>, take stacking: Stacking) -> Layout? {
  claim if result is some(other) {
    is_same_game(other, self)
      and identical(other.poses, poses)
      and identical(other.stacking, stacking)
  }

  claim (result is not none) == (poses.size == @size() and can_lie(poses, stacking, @allows_tucks))

  Layout.checked(copy @cards, poses, stacking, @allows_tucks)
}

// It's none if the cards couldn't lie like that.
pub fn Layout.checked(
  take cards: List<Card>,
  take poses: List<Pose>,
  take stacking: Stacking,
  allows_tucks: Bool,
) -> Layout? {
  claim if result is some(layout) {
    layout.cards == cards
      and layout.allows_tucks == allows_tucks
      and identical(layout.poses, poses)
      and identical(layout.stacking, stacking)
  }

  claim (result is not none)
    == (poses.size == cards.size and can_lie(poses, stacking, allows_tucks))

  if poses.size != cards.size { return none }
  if allows_tucks {
    for card in 0..poses.size {
      if find_knot(poses, stacking, card) is not none { return none }
    }
  } else if stacking.has_loop(poses.size) {
    return none
  }

  Layout { cards, poses, stacking, allows_tucks }
}

pub fn Layout.size(self) -> Size { @cards.size }
pub fn Layout.positions(self) -> List<Int> { List.filled_by(@size(), card => card) }
pub fn Layout.is_over(self, upper: Int, lower: Int) -> Bool { @stacking.is_over(upper, lower) }

// The cards that are over this one wherever they overlap it.
pub fn Layout.cards_over(self, card: Int) -> List<Int> {
  @positions().filter(other => @is_over(other, card))
}

// The ground that a card covers, if it were larger by `margin` all round.
pub fn Layout.footprint(self, card: Int, margin: F64 = 0.0) -> Footprint {
  Footprint { pose: @poses[card], margin }
}

pub fn Layout.footprints(self, cards: [Int], margin: F64 = 0.0) -> List<Footprint> {
  cards.map(card => @footprint(card, margin))
}

// The cards are taken in a fixed order, so that rounding can't make the answer depend on it.
pub fn Layout.are_touching(self, a: Int, b: Int) -> Bool {
  a != b and share_ground([@footprint(min(a, b)), @footprint(max(a, b))])
}

// The card that shows at this spot.
pub fn Layout.card_at(self, point: Point) -> Int? {
  var top: Int? = none
  for card in 0..@size() {
    if @footprint(card).distance_to(point) > 0.0 { continue }
    if top.map(other => @is_over(card, other)) else true { top = card }
  }

  top
}

// They have the same cards, and the same leave to tuck.
pub spec fn is_same_game(a: Layout, b: Layout) -> Bool {
  a.cards == b.cards and a.allows_tucks == b.allows_tucks
}

// A move leaves the hand and the rules alone, and changes nothing about the other cards.
pub spec fn moves_only(card: Int, before: Layout, after: Layout) -> Bool {
  is_same_game(after, before)
    and (every other in 0..before.size() {
      other == card or identical(after.poses[other], before.poses[other])
    })
    and keeps_other_pairs(card, before.stacking, after.stacking)
}

// The card is on the same side of each that it overlapped, and the others are stacked as they were.
spec fn keeps_overlaps(before: Layout, card: Int, after: Stacking) -> Bool {
  require 0 <= card < before.size()

  keeps_other_pairs(card, before.stacking, after) and every other in 0..before.size() {
    not before.are_touching(card, other)
      or after.is_over(card, other) == before.is_over(card, other)
  }
}

// Slides and spins a card. If that closes the hole in a loop, the card is forced under its
// neighbor.
pub fn Layout.place(edit self, card: Int, pose: Pose) {
  require 0 <= card < @size()
  claim moves_only(card, old self, self) and identical(@poses[card], pose)
  claim if not @allows_tucks { identical(@stacking, old @stacking) }

  // It keeps its place in the stack unless it can't, and never rises past a card that it
  // overlapped.
  claim if can_lie(@poses, old @stacking, @allows_tucks) { identical(@stacking, old @stacking) }
  claim every other in 0..@size() {
    if (old self).are_touching(card, other) and (old self).is_over(other, card) {
      @is_over(other, card)
    }
  }

  // It passes no card that it overlapped, if any way of meeting the others would avoid that.
  claim every choice: Stacking {
    if keeps_overlaps(old self, card, choice) and has_no_knot(@poses, choice) {
      keeps_overlaps(old self, card, @stacking)
    }
  }

  was_apart = List.filled_by(@size(), other => other != card and not @are_touching(card, other))
  @poses[card] = pose
  if not @allows_tucks { return }
  fit_in(@poses, edit @stacking, card, was_apart)
  prove every choice: Stacking {
    keeps_overlaps(old self, card, choice) == passes_nothing(card, was_apart, old @stacking, choice)
  }

  prove every choice: Stacking {
    if has_no_knot(@poses, choice) { is_untied(@poses, choice, card) }
  }

  proof new_knots_have_the_card(card, old @poses, old @stacking, @poses, @stacking)
}

// Takes a card out, and puts it back on top of all the others, or beneath them.
pub fn Layout.restack(edit self, card: Int, way: Way) {
  require 0 <= card < @size()
  claim moves_only(card, old self, self) and identical(@poses, old @poses)
  claim every other in 0..@size() { other == card or @stacking.is_past(card, way, other) }

  for other in 0..@cards.size {
    invariant keeps_other_pairs(card, old @stacking, @stacking)
    invariant every done in 0..other { done == card or @stacking.is_past(card, way, done) }

    if other != card { @stacking.put_past(card, way, other) }
  }

  proof if @allows_tucks {
    new_knots_have_the_card(card, old @poses, old @stacking, @poses, @stacking)
  }
}

// Moves a card over or under one other, and leaves it between the rest. It also passes any card
// that's in the way. Without leave to tuck, nothing happens.
pub fn Layout.tuck(edit self, card: Int, way: Way, other: Int) {
  require 0 <= card < @size() and 0 <= other < @size() and card != other
  claim moves_only(card, old self, self) and identical(@poses, old @poses)
  claim if @allows_tucks { @stacking.is_past(card, way, other) }
  claim if not @allows_tucks { identical(self, old self) }

  // It passes no other card unless it has to, and never one that's behind it.
  claim if @allows_tucks and has_no_knot(@poses, as_asked(old @stacking, card, way, other)) {
    identical(@stacking, as_asked(old @stacking, card, way, other))
  }

  claim never_turns_back(card, way, old @stacking, @stacking)

  if not @allows_tucks { return }
  @stacking.put_past(card, way, other)
  untie(@poses, edit @stacking, card, way)
  proof new_knots_have_the_card(card, old @poses, old @stacking, @poses, @stacking)
}

// For the claims: the stacking with the one pair changed that a tuck asks for, and no other.
fn as_asked(stacking: Stacking, card: Int, way: Way, other: Int) -> Stacking {
  var after = stacking
  after.put_past(card, way, other)
  after
}
