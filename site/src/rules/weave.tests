import ../testing/samples { rests_on, scatter_or_tangle }
import ./judge

test "three cards are woven just when each rests on the next" {
  layout = scatter_or_tangle(each(0..200))
  for a in layout.positions() {
    for b in 0..a {
      for c in 0..b {
        expect are_woven(layout, a, b, c)
          == (rests_on(layout, a, b) and rests_on(layout, b, c) and rests_on(layout, c, a))
      }
    }
  }
}

test "straightening leaves just the loops that are in weaves, and changes no pip" {
  layout = scatter_or_tangle(each(0..200))
  straight = straightened(layout)
  expect judge.survey(straight) == judge.survey(layout) and straightened(straight) == straight
  for a in layout.positions() {
    for b in 0..a {
      for c in 0..a {
        expect straight.stacking.is_loop(a, b, c)
          == (layout.stacking.is_loop(a, b, c) and are_woven(layout, a, b, c))
      }
    }
  }
}
