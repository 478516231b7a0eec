// Says why a layout makes no challenge, for someone who's making one.
import ./challenge { Challenge, fan_of, is_hand }
import ./judge { sights, solves, survey }
import ./layout { Layout }
import ./mat { is_on_mat, overhang }
import ./slack { has_slack, has_tight_hole, is_tight_loop, slack }

// What's amiss with one card, beyond what its Finding says. `near_edge` is in the order of its
// pips.
pub data Flaws { is_near_rim: Bool, near_edge: List<Bool>, is_round_tight_hole: Bool }

// There are flaws for each card, in the layout's order.
pub data Review { survey: judge.Survey, flaws: List<Flaws>, is_solved_by_fan: Bool }

pub fn review(layout: Layout) -> Review {
  claim identical(result.survey, survey(layout)) and result.flaws.size == layout.size()
  claim every card, flaws in result.flaws {
    flaws.is_near_rim == (is_on_mat(layout.poses[card]) and overhang(layout.poses[card]) > -2.5)
      and flaws.near_edge == near_edge(layout, card)
      and flaws.is_round_tight_hole == is_round_tight_hole(layout, card)
  }

  found = survey(layout)
  flaws = List.filled_by(layout.size(), card => {
    Flaws {
      is_near_rim: found.findings[card].is_on_mat and overhang(layout.poses[card]) > -slack,
      near_edge: near_edge(layout, card),
      is_round_tight_hole: is_round_tight_hole(layout, card),
    }
  })

  Review { survey: found, flaws, is_solved_by_fan: solves(fan_of(layout), found.visible()) }
}

// A pip that's partly covered already isn't said to be near an edge as well.
fn near_edge(layout: Layout, card: Int) -> List<Bool> {
  require 0 <= card < layout.size()
  claim result.size == layout.cards[card].rank
  claim every at, is_near in result {
    larger = sights(layout, card, margin: 2.5)[at]
    is_near
      == (sights(layout, card, margin: 0.0)[at] != :partial
        and (larger == :partial or larger != sights(layout, card, margin: -2.5)[at]))
  }

  now = sights(layout, card)
  (crowded, eased) = (sights(layout, card, margin: slack), sights(layout, card, margin: -slack))
  List.filled_by(now.size, at => {
    now[at] != :partial and (crowded[at] == :partial or crowded[at] != eased[at])
  })
}

// Each loop is taken from the last of its three cards, as in `has_slack`.
fn is_round_tight_hole(layout: Layout, card: Int) -> Bool {
  claim result == any a in 0..layout.size(), b in 0..a, c in 0..a {
    (card == a or card == b or card == c) and is_tight_loop(layout, a, b, c)
  }

  for a in 0..layout.size() {
    for b in 0..a {
      invariant every y in 0..b, z in 0..a {
        not ((card == a or card == y or card == z) and is_tight_loop(layout, a, y, z))
      }

      for c in 0..a {
        if (card == a or card == b or card == c) and has_tight_hole(layout, a, b, c) { return true }
      }
    }
  }

  false
}

pub type Reason = off_mat | near_rim | partial | near_edge | tight_hole | solved_by_fan

// How many cards or pips are at fault. The fan counts as one.
pub fn Review.count(self, reason: Reason) -> Int {
  match reason {
    :off_mat => @survey.off_mat_count()
    :near_rim => @flaws.count(card => card.is_near_rim)
    :partial => @survey.partial_count()
    :near_edge => @near_edge_count()
    :tight_hole => @flaws.count(card => card.is_round_tight_hole)
    :solved_by_fan => Int(@is_solved_by_fan)
  }
}

fn Review.near_edge_count(self) -> Int {
  claim (result == 0) == @flaws.all(card => not card.near_edge.has(true))

  @flaws.sum(card => card.near_edge.count(is_near => is_near))
}

pub fn Review.has(self, reason: Reason) -> Bool { @count(reason) != 0 }

// The page lists the reasons, so it never calls a draft unfair without saying why.
pub fn Review.is_fair(self) -> Bool {
  claim result
    == (@survey.findings.all(found => found.is_on_mat and not found.sights.has(:partial))
      and @flaws.all(
        card => not card.is_near_rim
          and not card.near_edge.has(true)
          and not card.is_round_tight_hole
      )
      and not @is_solved_by_fan)

  not Reason.all.any(reason => @has(reason))
}

// A draft is fair by the same rules as every other challenge.
pub proof fn fair_means_a_challenge(layout: Layout) {
  require is_hand(layout.cards)
  claim review(layout).is_fair() == (Challenge.from_answer(layout) is not none)

  spec found = review(layout)
  spec is_legal = found.survey.findings.all(it => it.is_on_mat and not it.sights.has(:partial))
  spec is_near_rim = found.flaws.any(card => card.is_near_rim)
  spec is_near_edge = found.flaws.any(card => card.near_edge.has(true))
  spec is_tight = found.flaws.any(card => card.is_round_tight_hole)
  spec has_room = not is_near_rim and not is_near_edge and not is_tight
  prove found.is_fair() == (is_legal and has_room and not found.is_solved_by_fan)
  prove is_legal == solves(layout, survey(layout).visible())
  prove if is_legal {
    is_near_rim == not every pose in layout.poses { overhang(pose) <= -2.5 }
  }

  prove if is_legal {
    is_near_edge == not every card in 0..layout.size() {
      every at, sight in sights(layout, card, margin: 2.5) {
        sight != :partial and sight == sights(layout, card, margin: -2.5)[at]
      }
    }
  }

  prove is_tight
    == not every a in 0..layout.size(), b in 0..a, c in 0..a { not is_tight_loop(layout, a, b, c) }
}
