// Says why a layout makes no challenge, for someone who's making one.
import ./challenge { Challenge, fan_of, is_hand }
import ./footprint { Footprint, share_ground }
import ./judge { sights, solves, survey }
import ./layout { Layout }
import ./mat { overhang }
import ./slack { slack }

// What's amiss with one card, beyond what its Finding says. `near_edge` is in the order of its
// pips.
pub data Flaws { is_near_rim: Bool, near_edge: List<Bool>, is_round_tight_hole: Bool }

// There are flaws for each card, in the layout's order.
pub data Review { survey: judge.Survey, flaws: List<Flaws>, is_solved_by_fan: Bool }

pub fn review(layout: Layout) -> Review {
  found = survey(layout)
  flaws = List.filled_by(layout.size(), card => {
    Flaws {
      is_near_rim: found.findings[card].is_on_mat and overhang(layout.poses[card]) > -slack,
      near_edge: near_edge(layout, card),
      is_round_tight_hole: is_round_tight_hole(layout, card),
    }
  })

  Review { survey: found, flaws, is_solved_by_fan: solves(fan_of(layout), found.visible()) }
}

// A pip that's partly covered already isn't said to be near an edge as well.
fn near_edge(layout: Layout, card: Int) -> List<Bool> {
  now = sights(layout, card)
  (crowded, eased) = (sights(layout, card, margin: slack), sights(layout, card, margin: -slack))
  List.filled_by(now.size, at => {
    now[at] != :partial and (crowded[at] == :partial or crowded[at] != eased[at])
  })
}

fn is_round_tight_hole(layout: Layout, card: Int) -> Bool {
  layout.positions().any(b => layout.positions().any(c => is_tight_loop(layout, card, b, c)))
}

// The loop is taken from the last of its cards, as `has_slack` does, so that they round alike.
fn is_tight_loop(layout: Layout, a: Int, b: Int, c: Int) -> Bool {
  loop_cards = if a > max(b, c) { [a, b, c] } else if b > c { [b, c, a] } else { [c, a, b] }
  layout.stacking.is_loop(a, b, c)
    and share_ground(loop_cards.map(card => Footprint { pose: layout.poses[card], margin: slack }))
}

pub type Reason = off_mat | near_rim | partial | near_edge | tight_hole | solved_by_fan

// How many cards or pips are at fault. The fan counts as one.
pub fn Review.count(self, reason: Reason) -> Int {
  match reason {
    :off_mat => @survey.off_mat_count()
    :near_rim => @flaws.count(card => card.is_near_rim)
    :partial => @survey.partial_count()
    :near_edge => @flaws.sum(card => card.near_edge.count(is_near => is_near))
    :tight_hole => @flaws.count(card => card.is_round_tight_hole)
    :solved_by_fan => Int(@is_solved_by_fan)
  }
}

pub fn Review.is_fair(self) -> Bool {
  // The page lists the reasons, so it never calls a draft unfair without saying why.
  claim result == every reason: Reason { @count(reason) == 0 }

  @survey.is_legal()
    and @flaws.all(card => {
      not card.is_near_rim and not card.near_edge.has(true) and not card.is_round_tight_hole
    })
    and not @is_solved_by_fan
}

// A draft is fair by the same rules as every other challenge.
pub proof fn fair_means_a_challenge(layout: Layout) {
  require is_hand(layout.cards)
  claim review(layout).is_fair() == (Challenge.from_answer(layout) is not none)
}
