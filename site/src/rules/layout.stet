// The cards as they lie on the table, and the moves that a player can make with them.
import ./cards { Card }
import ./footprint { Footprint, share_ground }
import ./geometry { Point, Pose }
import ./stacking { Stacking, Way, keeps_other_pairs, never_turns_back }

// A card is known by its position in `cards`, which no move changes.
pub type Layout {
  pub readonly cards: List<Card>,
  pub readonly poses: List<Pose>,
  pub readonly stacking: Stacking,
  pub readonly allows_tucks: Bool,
}
  claim @poses.size == @cards.size
  // Real cards could lie like this, since none passes through another. Where tucks aren't allowed,
  // they're a plain stack.
  claim every a in 0..@poses.size, b in 0..@poses.size, c in 0..@poses.size {
    not is_knot(@poses, @stacking, @allows_tucks, a, b, c)
  }

spec fn can_lie(poses: [Pose], stacking: Stacking, allows_tucks: Bool) -> Bool {
  every a in 0..poses.size, b in 0..poses.size, c in 0..poses.size {
    not is_knot(poses, stacking, allows_tucks, a, b, c)
  }
}

// A knot is a loop of three cards that can't be made. A loop needs a tuck, and even then its cards
// have to go round a hole, because at any one spot some card is on top.
fn is_knot(poses: [Pose], stacking: Stacking, allows_tucks: Bool, a: Int, b: Int, c: Int) -> Bool {
  stacking.is_loop(a, b, c) and (not allows_tucks or all_meet(poses, a, b, c))
}

// The cards are taken in a fixed order, so that rounding can't make the answer depend on it.
fn all_meet(poses: [Pose], a: Int, b: Int, c: Int) -> Bool {
  (first, last) = (min(a, min(b, c)), max(a, max(b, c)))
  poses_meet(poses[first], poses[a + b + c - first - last], poses[last])
}

fn poses_meet(a: Pose, b: Pose, c: Pose) -> Bool {
  share_ground([Footprint { pose: a }, Footprint { pose: b }, Footprint { pose: c }])
}

// This says what a knot is without `is_knot`, so that a slip there breaks the proof.
pub proof fn no_card_passes_through_another(layout: Layout, a: Int, b: Int, c: Int) {
  require 0 <= a < b < c < layout.size()

  spec is_loop =
    layout.is_over(a, b) == layout.is_over(b, c) and layout.is_over(b, c) == layout.is_over(c, a)

  claim if is_loop { layout.allows_tucks }
  claim if is_loop {
    not share_ground([
      Footprint { pose: layout.poses[a] },
      Footprint { pose: layout.poses[b] },
      Footprint { pose: layout.poses[c] },
    ])
  }
}

// Lays each card on top of those before it.
pub fn Layout.new(take cards: List<Card>, take poses: List<Pose>, allows_tucks: Bool) -> Layout {
  require poses.size == cards.size
  claim result.cards == cards and identical(result.poses, poses)
  claim result.allows_tucks == allows_tucks
  claim every a in 0..cards.size, b in 0..cards.size { result.is_over(a, b) == (a > b) }

  Layout { cards, poses, stacking: Stacking(), allows_tucks }
}

// The same cards under the same rules, lying another way. It's none if they couldn't lie like that.
pub fn Layout.rearranged(self, take poses: List<Pose>, take stacking: Stacking) -> Layout? {
  claim if result is some(other) {
    other.cards == @cards
      and other.allows_tucks == @allows_tucks
      and identical(other.poses, poses)
      and identical(other.stacking, stacking)
  }

  claim (result is not none) == (poses.size == @size() and can_lie(poses, stacking, @allows_tucks))

  Layout.checked(copy @cards, poses, stacking, @allows_tucks)
}

// It's none if the cards couldn't lie like that.
pub fn Layout.checked(
  take cards: List<Card>,
  take poses: List<Pose>,
  take stacking: Stacking,
  allows_tucks: Bool,
) -> Layout? {
  claim if result is some(layout) {
    layout.cards == cards
      and layout.allows_tucks == allows_tucks
      and identical(layout.poses, poses)
      and identical(layout.stacking, stacking)
  }

  claim (result is not none)
    == (poses.size == cards.size and can_lie(poses, stacking, allows_tucks))

  if poses.size != cards.size { return none }
  for card in 0..poses.size {
    if find_knot(stacking, poses, allows_tucks, card) is not none { return none }
  }

  Layout { cards, poses, stacking, allows_tucks }
}

pub fn Layout.size(self) -> Size { @cards.size }
pub fn Layout.positions(self) -> List<Int> { List.filled_by(@size(), card => card) }
pub fn Layout.is_over(self, upper: Int, lower: Int) -> Bool { @stacking.is_over(upper, lower) }

// The cards that are over this one wherever they overlap it.
pub fn Layout.cards_over(self, card: Int) -> List<Int> {
  @positions().filter(other => @is_over(other, card))
}

// Here too, the cards are taken in a fixed order.
pub fn Layout.are_touching(self, a: Int, b: Int) -> Bool {
  (first, last) = (@poses[min(a, b)], @poses[max(a, b)])
  a != b and share_ground([Footprint { pose: first }, Footprint { pose: last }])
}

// The card that shows at this spot.
pub fn Layout.card_at(self, point: Point) -> Int? {
  var top: Int? = none
  for card, pose in @poses {
    if (Footprint { pose }).distance_to(point) > 0.0 { continue }
    if top.map(other => @is_over(card, other)) else true { top = card }
  }

  top
}

// A move leaves the hand and the rules alone, and changes nothing about the other cards.
pub spec fn moves_only(card: Int, before: Layout, after: Layout) -> Bool {
  after.cards == before.cards
    and after.allows_tucks == before.allows_tucks
    and (every other in 0..before.size() {
      other == card or identical(after.poses[other], before.poses[other])
    })
    and keeps_other_pairs(card, before.stacking, after.stacking)
}

spec fn keeps_overlaps(before: Layout, card: Int, after: Stacking) -> Bool {
  require 0 <= card < before.size()

  every other in 0..before.size() {
    not before.are_touching(card, other)
      or after.is_over(card, other) == before.is_over(card, other)
  }
}

// Slides and spins a card. If that closes the hole in a loop, the card slips under its neighbor.
pub fn Layout.place(edit self, card: Int, pose: Pose) {
  require 0 <= card < @size()
  claim moves_only(card, old self, self) and identical(@poses[card], pose)
  claim if not @allows_tucks { identical(@stacking, old @stacking) }

  // It keeps its place in the stack unless it can't, and never rises past a card that it
  // overlapped.
  claim if can_lie(@poses, old @stacking, @allows_tucks) { identical(@stacking, old @stacking) }
  claim every other in 0..@size() {
    if (old self).are_touching(card, other) and (old self).is_over(other, card) {
      @is_over(other, card)
    }
  }

  // It passes no card that it overlapped, if any way of meeting the others would avoid that.
  claim every choice: Stacking {
    if keeps_other_pairs(card, old @stacking, choice)
        and can_lie(@poses, choice, true)
        and keeps_overlaps(old self, card, choice) {
      keeps_overlaps(old self, card, @stacking)
    }
  }

  was_apart = List.filled_by(@size(), other => other != card and not @are_touching(card, other))
  @poses[card] = pose
  if @allows_tucks { fit_in(edit @stacking, @poses, card, was_apart) }
  prove every choice: Stacking {
    (keeps_other_pairs(card, old @stacking, choice) and keeps_overlaps(old self, card, choice))
      == changes_only(card, was_apart, old @stacking, choice)
  }

  prove every choice: Stacking {
    if can_lie(@poses, choice, true) { is_untied(@poses, choice, card) }
  }

  proof new_knots_have_the_card(old self, card, @poses, @stacking)
}

// Fits a card that has been slid in among the others. It rides over whatever the cards beneath it
// lie on, even if the stacking says otherwise of a card that it was apart from. If that leaves it
// in a knot, it has closed a hole, and sinks.
fn fit_in(edit stacking: Stacking, poses: [Pose], card: Int, was_apart: [Bool]) {
  require 0 <= card < poses.size and was_apart.size == poses.size and not was_apart[card]
  claim every b in 0..poses.size, c in 0..poses.size {
    not is_knot(poses, stacking, true, card, b, c)
  }

  claim keeps_other_pairs(card, old stacking, stacking)
  claim if can_lie(poses, old stacking, true) { identical(stacking, old stacking) }
  claim every other, is_free in was_apart {
    if not is_free and (old stacking).is_over(other, card) { stacking.is_over(other, card) }
  }

  claim every choice: Stacking {
    if changes_only(card, was_apart, old stacking, choice) and is_untied(poses, choice, card) {
      changes_only(card, was_apart, old stacking, stacking)
    }
  }

  if find_knot(stacking, poses, true, card) is none { return }
  lowest = lowest_fit(stacking, poses, card, was_apart)
  for other, is_free in was_apart {
    invariant changes_only(card, was_apart, old stacking, stacking)
    invariant every done in 0..other {
      if was_apart[done] and lowest.is_over(card, done) { stacking.is_over(card, done) }
    }

    if is_free and lowest.is_over(card, other) { stacking.put_over(card, other) }
  }

  spec raised = stacking
  untie(edit stacking, poses, card, :down)
  prove if changes_only(card, was_apart, old stacking, lowest) {
    leads_to(poses.size, card, :down, raised, lowest)
  }

  prove if changes_only(card, was_apart, old stacking, lowest) {
    leads_to(poses.size, card, :down, stacking, lowest)
  }

  prove if changes_only(card, was_apart, old stacking, lowest) {
    changes_only(card, was_apart, old stacking, stacking)
  }
}

// How low a card could lie, and still be over all of those that it lay on.
fn lowest_fit(stacking: Stacking, poses: [Pose], card: Int, was_apart: [Bool]) -> Stacking {
  require 0 <= card < poses.size and was_apart.size == poses.size and not was_apart[card]
  claim is_untied(poses, result, card)
  claim every choice: Stacking {
    if changes_only(card, was_apart, stacking, choice) and is_untied(poses, choice, card) {
      changes_only(card, was_apart, stacking, result)
    }
  }

  var lowest = stacking
  for other, is_free in was_apart {
    invariant changes_only(card, was_apart, stacking, lowest)

    if is_free { lowest.put_over(other, card) }
  }

  spec sunk = lowest
  untie(edit lowest, poses, card, :up)
  prove every choice: Stacking {
    if changes_only(card, was_apart, stacking, choice) {
      leads_to(poses.size, card, :up, sunk, choice)
    }
  }

  lowest
}

// Nothing differs but the card's order with those that are marked.
spec fn changes_only(card: Int, marked: [Bool], before: Stacking, after: Stacking) -> Bool {
  keeps_other_pairs(card, before, after) and every other in 0..marked.size {
    marked[other] or after.is_over(card, other) == before.is_over(card, other)
  }
}

spec fn is_untied(poses: [Pose], stacking: Stacking, card: Int) -> Bool {
  every b in 0..poses.size, c in 0..poses.size { not is_tied(poses, stacking, card, b, c) }
}

// A knot, said in a way that needs no proof that the geometry returns.
spec fn is_tied(poses: [Pose], stacking: Stacking, a: Int, b: Int, c: Int) -> Bool {
  opaque

  stacking.is_loop(a, b, c) and all_meet(poses, a, b, c) returns _ and all_meet(poses, a, b, c)
}

// Takes a card out, and puts it back on top of all the others, or beneath them.
pub fn Layout.restack(edit self, card: Int, way: Way) {
  require 0 <= card < @size()
  claim moves_only(card, old self, self) and identical(@poses, old @poses)
  claim every other in 0..@size() { other == card or @stacking.is_past(card, way, other) }

  for other in 0..@cards.size {
    invariant keeps_other_pairs(card, old @stacking, @stacking)
    invariant every done in 0..other { done == card or @stacking.is_past(card, way, done) }

    if other != card { @stacking.put_past(card, way, other) }
  }

  proof new_knots_have_the_card(old self, card, @poses, @stacking)
}

// Moves a card over or under one other, and leaves it between the rest. It also passes any card
// that's in the way. Without leave to tuck, nothing happens.
pub fn Layout.tuck(edit self, card: Int, way: Way, other: Int) {
  require 0 <= card < @size() and 0 <= other < @size() and card != other
  claim moves_only(card, old self, self) and identical(@poses, old @poses)
  claim if @allows_tucks { @stacking.is_past(card, way, other) }
  claim if not @allows_tucks { identical(self, old self) }

  // It passes no other card unless it has to, and never one that's behind it.
  claim if @allows_tucks and can_lie(@poses, as_asked(old @stacking, card, way, other), true) {
    identical(@stacking, as_asked(old @stacking, card, way, other))
  }

  claim never_turns_back(card, way, old @stacking, @stacking)

  if not @allows_tucks { return }
  @stacking.put_past(card, way, other)
  untie(edit @stacking, @poses, card, way)
  proof new_knots_have_the_card(old self, card, @poses, @stacking)
}

// After a move, only the card that moved has to be untied. Saying so keeps the moves' proofs quick.
proof fn new_knots_have_the_card(before: Layout, card: Int, poses: [Pose], stacking: Stacking) {
  require poses.size == before.size() and 0 <= card < poses.size
  require every other in 0..poses.size {
    other == card or identical(poses[other], before.poses[other])
  }

  require keeps_other_pairs(card, before.stacking, stacking)
  require every b in 0..poses.size, c in 0..poses.size {
    not is_knot(poses, stacking, before.allows_tucks, card, b, c)
  }

  claim can_lie(poses, stacking, before.allows_tucks)
}

// For the claims: the stacking with the one pair changed that a tuck asks for, and no other.
fn as_asked(stacking: Stacking, card: Int, way: Way, other: Int) -> Stacking {
  var after = stacking
  after.put_past(card, way, other)
  after
}

// Moves a card on, past one neighbor after another, until it's in no knot. It never turns back, so
// at worst it ends up at the top or the bottom.
fn untie(edit stacking: Stacking, poses: [Pose], card: Int, way: Way) {
  require 0 <= card < poses.size
  claim every b in 0..poses.size, c in 0..poses.size {
    not is_knot(poses, stacking, true, card, b, c)
  }

  claim is_untied(poses, stacking, card)
  claim keeps_other_pairs(card, old stacking, stacking)
  claim never_turns_back(card, way, old stacking, stacking)
  claim if can_lie(poses, old stacking, true) { identical(stacking, old stacking) }
  claim goes_no_further(poses, card, way, old stacking, stacking)
  claim terminates

  while find_knot(stacking, poses, true, card) is some((below, above)) {
    invariant goes_no_further(poses, card, way, old stacking, stacking)
    decreases range_list(0, poses.size).count(other => not stacking.is_past(card, way, other))

    spec before = stacking
    next = if way == :up { above } else { below }
    prove every rival: Stacking {
      if leads_to(poses.size, card, way, before, rival) and is_untied(poses, rival, card) {
        rival.is_past(card, way, next)
      }
    } by {
      only_way_out(poses, card, way, before, rival, below, above)
    }

    stacking.put_past(card, way, next)
    proof count_differs_at(
      range_list(0, poses.size),
      next,
      other => not before.is_past(card, way, other),
      other => not stacking.is_past(card, way, other),
    )
  }
}

// Whether the card could get from one stacking to the other, by going this way.
spec fn leads_to(size: Size, card: Int, way: Way, from: Stacking, to: Stacking) -> Bool {
  keeps_other_pairs(card, from, to) and every other in 0..size {
    if from.is_past(card, way, other) { to.is_past(card, way, other) }
  }
}

// Every other way of going on, until the card is in no knot, passes all of the same cards.
spec fn goes_no_further(
  poses: [Pose],
  card: Int,
  way: Way,
  before: Stacking,
  after: Stacking,
) -> Bool {
  require 0 <= card < poses.size

  every rival: Stacking {
    if leads_to(poses.size, card, way, before, rival) and is_untied(poses, rival, card) {
      leads_to(poses.size, card, way, after, rival)
    }
  }
}

// A card that goes on one way can only leave a knot by passing the neighbor that's on that side.
proof fn only_way_out(
  poses: [Pose],
  card: Int,
  way: Way,
  before: Stacking,
  after: Stacking,
  below: Int,
  above: Int,
) {
  require 0 <= card < poses.size and 0 <= below < poses.size and 0 <= above < poses.size
  require is_tied(poses, before, card, below, above)
  claim if leads_to(poses.size, card, way, before, after) and is_untied(poses, after, card) {
    after.is_past(card, way, if way == :up { above } else { below })
  }

  if leads_to(poses.size, card, way, before, after) and is_untied(poses, after, card) {
    prove not is_tied(poses, after, card, below, above)
  }
}

// Finds two cards that make a knot with this one: the one that's below it, and the one above.
fn find_knot(stacking: Stacking, poses: [Pose], allows_tucks: Bool, card: Int) -> (Int, Int)? {
  require 0 <= card < poses.size
  claim if result is some((below, above)) {
    0 <= below < poses.size
      and 0 <= above < poses.size
      and is_knot(poses, stacking, allows_tucks, card, below, above)
  }

  claim if allows_tucks {
    match result {
      some((below, above)) => is_tied(poses, stacking, card, below, above)
      none => is_untied(poses, stacking, card)
    }
  }

  claim if result is none {
    every b in 0..poses.size, c in 0..poses.size {
      not is_knot(poses, stacking, allows_tucks, card, b, c)
    }
  }

  for below in 0..poses.size {
    for above in 0..poses.size {
      if is_knot(poses, stacking, allows_tucks, card, below, above) { return (below, above) }
    }
  }

  none
}
