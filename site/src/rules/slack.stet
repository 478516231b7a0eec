// A layout that only works to a hair's breadth can't be found by hand, so it makes no challenge.
import ./footprint { Footprint, share_ground }
import ./judge { sights }
import ./layout { Layout }
import ./mat { overhang }

// Any one card can be out of place by this many millimeters, or all of them by half as many.
pub const slack = 2.5

pub fn has_slack(layout: Layout) -> Bool {
  layout.positions().all(card => {
    overhang(layout.poses[card]) <= -slack
      and pips_are_steady(layout, card)
      and loops_stay_open(layout, card)
  })
}

// What shows would still show if the cards over it were larger, and what's hidden would still be
// hidden if they were smaller.
fn pips_are_steady(layout: Layout, card: Int) -> Bool {
  crowded = sights(layout, card, margin: slack)
  not crowded.has(:partial) and crowded == sights(layout, card, margin: -slack)
}

// A loop comes undone if the hole in its middle closes.
fn loops_stay_open(layout: Layout, a: Int) -> Bool {
  for b in 0..a {
    for c in 0..a {
      if not layout.stacking.is_loop(a, b, c) { continue }
      grown = [a, b, c].map(card => Footprint { pose: layout.poses[card], margin: slack })
      if share_ground(grown) { return false }
    }
  }

  true
}
