// Counts what's in sight, and says whether that meets a goal.
import ./cards { Card, Suit }
import ./footprint { Footprint, Sight }
import ./layout { Layout, moves_only }
import ./mat { is_on_mat }

// A number of pips for each suit.
pub data Counts { hearts: Int = 0, clubs: Int = 0, diamonds: Int = 0, spades: Int = 0 }

pub fn Counts.get(self, suit: Suit) -> Int {
  match suit {
    :hearts => @hearts
    :clubs => @clubs
    :diamonds => @diamonds
    :spades => @spades
  }
}

pub fn Counts.total(self) -> Int { @hearts + @clubs + @diamonds + @spades }

// How one card lies. `sights` is in the order of the card's pips.
pub data Finding { card: Card, is_on_mat: Bool, sights: List<Sight> }

pub fn Finding.count(self, wanted: Sight) -> Int { @sights.count(sight => sight == wanted) }

pub fn Finding.visible(self, suit: Suit) -> Int {
  if @card.suit == suit { @count(:visible) } else { 0 }
}

// There's a finding for each card, in the layout's order.
pub data Survey { findings: List<Finding> }

pub fn survey(layout: Layout) -> Survey {
  claim result.findings.size == layout.size()
  claim every card, found in result.findings {
    found.card == layout.cards[card]
      and found.is_on_mat == is_on_mat(layout.poses[card])
      and found.sights == sights(layout, card, margin: 0.0)
  }

  findings = List.filled_by(layout.size(), card => {
    Finding {
      card: layout.cards[card],
      is_on_mat: is_on_mat(layout.poses[card]),
      sights: sights(layout, card),
    }
  })

  Survey { findings }
}

// How much shows of each of a card's pips, if the cards over it were larger by `margin`.
pub fn sights(layout: Layout, card: Int, margin: F64 = 0.0) -> List<Sight> {
  require 0 <= card < layout.size()
  claim result.size == layout.cards[card].rank

  // Each pip is judged by its own shape, at its own place, against just the cards that are over it.
  claim every at, pip in layout.cards[card].pips() {
    result[at] == footprint.sight(
      layout.cards[card].suit,
      layout.poses[card].carrying(pip),
      footprints_over(layout, card, margin),
    )
  }

  claim if is_on_top(layout, card) {
    every sight in result { sight == :visible }
  }

  (face, pose) = (layout.cards[card], layout.poses[card])
  covers = layout.footprints(layout.cards_over(card), margin)
  prove layout.positions() == range_list(0, layout.cards.size)
  prove layout.cards_over(card)
    == range_list(0, layout.cards.size).filter(other => layout.stacking.is_over(other, card))
  prove identical(covers, footprints_over(layout, card, margin))
  face.pips().map(pip => footprint.sight(face.suit, pose.carrying(pip), covers))
}

// This asks the stacking itself, so that a mistake in Layout.cards_over can't be in the claim too.
spec fn footprints_over(layout: Layout, card: Int, margin: F64) -> [Footprint] {
  range_list(0, layout.cards.size)
    .filter(other => layout.stacking.is_over(other, card))
    .map(other => Footprint { pose: layout.poses[other], margin })
}

// Nothing that's done beneath a card can hide or uncover one of its pips.
pub proof fn cards_beneath_hide_nothing(before: Layout, after: Layout, card: Int, moved: Int) {
  require 0 <= card < before.size() and moves_only(moved, before, after)
  require before.is_over(card, moved) and after.is_over(card, moved)
  claim sights(after, card) == sights(before, card)

  spec hand = range_list(0, before.cards.size)
  filter_same(
    hand,
    other => after.stacking.is_over(other, card),
    other => before.stacking.is_over(other, card),
  )
  prove identical(footprints_over(after, card, 0.0), footprints_over(before, card, 0.0))
  prove identical(after.poses[card], before.poses[card])
  prove every at in 0..before.cards[card].rank {
    sights(after, card)[at] == sights(before, card)[at]
  }
}

pub spec fn is_on_top(layout: Layout, card: Int) -> Bool {
  every other in 0..layout.size() { not layout.is_over(other, card) }
}

// A partly covered pip isn't counted.
pub fn Survey.visible(self) -> Counts {
  claim every suit: Suit {
    result.get(suit) == @findings.sum(found => found.visible(suit))
  }

  Counts {
    hearts: @visible_in(:hearts),
    clubs: @visible_in(:clubs),
    diamonds: @visible_in(:diamonds),
    spades: @visible_in(:spades),
  }
}

fn Survey.visible_in(self, suit: Suit) -> Int { @findings.sum(found => found.visible(suit)) }

pub fn Survey.partial_count(self) -> Int { @findings.sum(found => found.count(:partial)) }

pub fn Survey.has_partial(self, suit: Suit) -> Bool {
  @findings.any(found => found.card.suit == suit and found.sights.has(:partial))
}

pub fn Survey.off_mat_count(self) -> Int { @findings.count(found => not found.is_on_mat) }

// Whether the layout counts at all, whatever the goal.
pub fn Survey.is_legal(self) -> Bool {
  // The page reports these two counts, so it never refuses a layout without saying why.
  claim result == (@off_mat_count() == 0 and @partial_count() == 0)

  @findings.all(found => found.is_on_mat and not found.sights.has(:partial))
}

pub fn solves(layout: Layout, goal: Counts) -> Bool {
  spec lies_on_mat = every pose in layout.poses { is_on_mat(pose) }
  spec has_only_whole_pips = every card in 0..layout.size() {
    every sight in sights(layout, card, margin: 0.0) { sight == :visible or sight == :hidden }
  }

  spec has_exact_counts = goal.hearts == pips_in_sight(layout, :hearts)
    and goal.clubs == pips_in_sight(layout, :clubs)
    and goal.diamonds == pips_in_sight(layout, :diamonds)
    and goal.spades == pips_in_sight(layout, :spades)

  claim result == (lies_on_mat and has_only_whole_pips and has_exact_counts)

  found = survey(layout)
  found.is_legal() and found.visible() == goal
}

// This counts without the survey's own helpers, so that a mistake in one of those breaks the proof.
spec fn pips_in_sight(layout: Layout, suit: Suit) -> Int {
  survey(layout).findings.sum(found => {
    if found.card.suit == suit { found.sights.count(sight => sight == :visible) } else { 0 }
  })
}
