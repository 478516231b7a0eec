// A layout that only works to a hair's breadth can't be found by hand, so it makes no challenge.
import ./footprint { Footprint, share_ground }
import ./judge { sights }
import ./layout { Layout }
import ./mat { overhang }
import ./weave { are_woven }

// Any one card can be out of place by this many millimeters, or all of them by half as many.
pub const slack = 2.5

// The claims spell out the 2.5 mm that the player is promised, so that `slack` is held to it too.
pub fn has_slack(layout: Layout) -> Bool {
  spec is_clear_of_rim = every pose in layout.poses { overhang(pose) <= -2.5 }
  spec is_clear_of_pips = every card in 0..layout.size() {
    every at, sight in sights(layout, card, margin: 2.5) {
      sight != :partial and sight == sights(layout, card, margin: -2.5)[at]
    }
  }

  // Each loop is taken from the last of its three cards.
  spec has_roomy_holes = every a in 0..layout.size(), b in 0..a, c in 0..a {
    not is_tight_loop(layout, a, b, c)
  }

  claim result == (is_clear_of_rim and is_clear_of_pips and has_roomy_holes)

  layout.positions().all(card => {
    overhang(layout.poses[card]) <= -slack
      and pips_are_steady(layout, card)
      and loops_stay_open(layout, card)
  })
}

// What shows would still show if the cards over it were larger, and what's hidden would still be
// hidden if they were smaller.
fn pips_are_steady(layout: Layout, card: Int) -> Bool {
  crowded = sights(layout, card, margin: slack)
  not crowded.has(:partial) and crowded == sights(layout, card, margin: -slack)
}

// A weave comes undone if the hole in its middle closes.
fn loops_stay_open(layout: Layout, a: Int) -> Bool {
  require 0 <= a < layout.size()
  claim result == every b in 0..a, c in 0..a { not is_tight_loop(layout, a, b, c) }

  for b in 0..a {
    for c in 0..a {
      if has_tight_hole(layout, a, b, c) { return false }
    }
  }

  true
}

pub fn has_tight_hole(layout: Layout, a: Int, b: Int, c: Int) -> Bool {
  require 0 <= a < layout.size() and 0 <= b < layout.size() and 0 <= c < layout.size()
  claim result == is_tight_loop(layout, a, b, c)

  if not layout.stacking.is_loop(a, b, c) { return false }
  share_ground(layout.footprints([a, b, c], margin: slack)) and are_woven(layout, a, b, c)
}

pub spec fn is_tight_loop(layout: Layout, a: Int, b: Int, c: Int) -> Bool {
  opaque

  require [a, b, c].all(card => 0 <= card < layout.size())

  layout.is_over(a, b)
    and layout.is_over(b, c)
    and layout.is_over(c, a)
    and share_ground([a, b, c].map(card => Footprint { pose: layout.poses[card], margin: 2.5 }))
    and are_woven(layout, a, b, c)
}
