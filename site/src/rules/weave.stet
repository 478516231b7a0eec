// Tells a real weave from a loop that's only in the stacking.
//
// The stacking has an order even for two cards that are apart, and a tuck can leave that at odds
// with the cards between them. Only cards that overlap can make a weave.
import ./layout { Layout, is_same_game }
import ./stacking { Stacking }

// Which cards rest on which, directly or by way of others.
type Chains { size: Size, pairs: Set<(Int, Int)> = Set() }

fn Chains.of(layout: Layout) -> Chains {
  var chains = Chains { size: layout.size() }
  for lower in layout.positions() {
    for upper in layout.cards_over(lower) {
      if layout.are_touching(upper, lower) { chains.add(upper, lower) }
    }
  }

  chains
}

fn Chains.has(self, upper: Int, lower: Int) -> Bool { upper == lower or @pairs.has((upper, lower)) }

fn Chains.add(edit self, upper: Int, lower: Int) {
  for top in 0..@size {
    for bottom in 0..@size {
      if @has(top, upper) and @has(lower, bottom) { @pairs.add((top, bottom)) }
    }
  }
}

// Whether each of the three rests on the next, and the last on the first.
pub fn are_woven(layout: Layout, a: Int, b: Int, c: Int) -> Bool {
  chains = Chains.of(layout)
  chains.has(a, b) and chains.has(b, c) and chains.has(c, a)
}

spec fn keeps_every_overlap(layout: Layout, stacking: Stacking) -> Bool {
  every a in 0..layout.size(), b in 0..a {
    if layout.are_touching(a, b) { stacking.is_over(a, b) == layout.is_over(a, b) }
  }
}

// The same layout, with no loop left but those in real weaves.
pub fn straightened(layout: Layout) -> Layout {
  claim is_same_game(result, layout) and identical(result.poses, layout.poses)
  claim if not layout.allows_tucks { identical(result, layout) }
  claim keeps_every_overlap(layout, result.stacking)

  if not layout.allows_tucks { return layout }
  var chains = Chains.of(layout), stacking = layout.stacking
  for a in 0..layout.size() {
    for b in 0..a {
      if layout.are_touching(a, b) { continue }
      (upper, lower) = if layout.is_over(a, b) { (a, b) } else { (b, a) }
      if chains.has(lower, upper) and not chains.has(upper, lower) {
        stacking.put_over(lower, upper)
      } else {
        chains.add(upper, lower)
      }
    }
  }

  layout.rearranged(layout.poses, stacking) else panic("straightening makes no new loop")
}
