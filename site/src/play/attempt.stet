// How one challenge was left, in the form in which it's saved.
import json { Json }
import ../rules/geometry { Pose }
import ../rules/layout { Layout, is_same_game }
import ../rules/mat { is_in_reach }
import ../rules/stacking { Stacking }
import ./hints { Hinting, Hints }
import ./medal { Medal }

// `under` lists the cards that are over this one.
pub data SavedCard is Json { x: F64, y: F64, degrees: F64, under: List<Int> }

pub fn saved_cards(layout: Layout) -> List<SavedCard> {
  layout.positions().map(card => {
    Pose { center, degrees } = layout.poses[card]
    SavedCard { x: center.x, y: center.y, degrees, under: layout.cards_over(card) }
  })
}

// Saves have a Hinting as three fields. They're private, so that other files deal only in Hintings.
pub type Attempt {
  cards: List<SavedCard>,
  hints_taken: Hints,
  pub readonly medal: Medal,
  showing: Hints? = none,
  fresh_starts: Size = 0,
}

pub Attempt is Json { hints_taken as "hints" }

pub fn Attempt.new(take cards: List<SavedCard>, medal: Medal, hinting: Hinting) -> Attempt {
  Hinting { taken, showing, fresh_starts } = hinting
  Attempt { cards, hints_taken: taken, medal, showing, fresh_starts }
}

pub fn Attempt.hinting(self) -> Hinting {
  Hinting(@hints_taken, showing: @showing, fresh_starts: @fresh_starts)
}

// A save from before hints could be put away has no `showing`, and shows all that were taken. Once
// they've been put away, it's missing only if the save is damaged.
pub fn has_lost_showing(showing: Hints?, fresh_starts: Size) -> Bool {
  showing is none and fresh_starts > 0
}

pub fn Attempt.is_whole(self) -> Bool { not has_lost_showing(@showing, @fresh_starts) }

// Anyone can edit what's saved, so it's none unless the player could have left the cards like that.
pub fn Attempt.layout(self, start: Layout) -> Layout? {
  claim if result is some(layout) { is_same_game(layout, start) }

  poses = @cards.map(card => Pose.at(card.x, card.y).spun(card.degrees))
  if not poses.all(is_in_reach) { return none }

  var stacking = Stacking()
  for lower, card in @cards {
    for upper in card.under {
      if upper == lower { return none }
      stacking.put_over(upper, lower)
    }
  }

  start.rearranged(poses, stacking)
}
