// Layouts that several files' tests start from.
import random
import ../rules/campaign { Number }
import ../rules/cards { Card, deck }
import ../rules/geometry { Pose, direction }
import ../rules/judge { Counts }
import ../rules/layout { Layout }

pub fn card_named(name: Str) -> Card {
  deck.first_where(card => card.short_name() == name) else panic("there's no {name}")
}

pub fn answer_of(number: Number) -> Layout { campaign.numbered(number).answer }
pub fn goal_of(number: Number) -> Counts { campaign.numbered(number).goal }

// No layout meets this goal.
pub const unmet = Counts { hearts: 99 }

// Upright cards from the bottom up, each so many millimeters right of the mat's middle.
pub fn upright(cards: [(Str, F64)]) -> Layout {
  Layout(
    cards.map(((name, _)) => card_named(name)),
    cards.map(((_, x)) => Pose.at(x, 0)),
    allows_tucks: false,
  )
}

// As it comes, this is fair, and shows 3 hearts and 1 club.
pub fn draft_a(six: F64 = -16.0, ace: F64 = 16.0) -> Layout {
  upright([("2♠", 16.0), ("4♠", 16.0), ("3♦", 16.0), ("6♥", six), ("A♣", ace)])
}

// Three aces are woven round a hole, which closes when they're 31.5 mm from the middle. Two more
// cards lie right under the first.
pub fn tight_weave(distance: F64) -> Layout {
  poses = [0.0, 0.0, 0.0, 120.0, 240.0].map(degrees => {
    Pose { center: direction(degrees) * distance, degrees }
  })

  var layout = Layout(["2♠", "A♠", "A♥", "A♣", "A♦"].map(card_named), poses, allows_tucks: true)
  layout.tuck(4, :down, 2)
  layout
}

// Five or six cards round the middle of the mat, tucked at random. Many of these are woven.
pub fn tangle(seed: Int) -> Layout {
  var rng = random.new(seed)
  size: Size = if rng.chance(0.5) { 5 } else { 6 }
  var poses = List<Pose>()
  for at in 0..size {
    bearing = F64(at) * 90.0 + rng.float() * 30.0
    center =
      direction(bearing) * (if at < 4 { 36.0 + rng.float() * 8.0 } else { rng.float() * 50.0 })
    poses.push(Pose { center }.spun(bearing + rng.float() * 40.0 - 20.0))
  }

  rng.shuffle(edit poses)
  var layout = Layout(rng.sample(deck, size), poses, allows_tucks: true)
  for _ in 0..20 {
    (card, other) = (rng.below(size), rng.below(size))
    if layout.are_touching(card, other) { layout.tuck(card, :down, other) }
  }

  layout
}

// Five or six cards anywhere on the mat, tucked at random. Most of these are plain stacks, and many
// have a row whose ends don't touch.
pub fn scatter(seed: Int) -> Layout {
  var rng = random.new(seed)
  size: Size = if rng.chance(0.5) { 5 } else { 6 }
  var poses = List<Pose>()
  for _ in 0..size {
    center = direction(rng.float() * 360.0) * (25.0 + rng.float() * 20.0)
    poses.push(Pose { center }.spun(center.degrees() + rng.float() * 60.0 - 30.0))
  }

  var layout = Layout(rng.sample(deck, size), poses, allows_tucks: true)
  for _ in 0..6 {
    (card, other) = (rng.below(size), rng.below(size))
    if layout.are_touching(card, other) { layout.tuck(card, :down, other) }
  }

  layout
}

// Scatters and tangles by turns.
pub fn scatter_or_tangle(number: Int) -> Layout {
  if number % 2 == 0 { scatter(number / 2) } else { tangle(number / 2) }
}

// Whether one card lies on another, or on a card that does, and so on. One that rests on itself is
// in a weave. This tries every path, so that it shares nothing with the code that it checks.
pub fn rests_on(layout: Layout, upper: Int, lower: Int, tried: [Int] = []) -> Bool {
  layout.positions().any(next => {
    layout.is_over(upper, next)
      and not tried.has(next)
      and layout.are_touching(upper, next)
      and (next == lower or rests_on(layout, next, lower, tried: tried + [next]))
  })
}
