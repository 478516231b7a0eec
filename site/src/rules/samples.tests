// Layouts that several files' tests start from.
import random
import ./cards { Card, Suit }
import ./geometry { Pose, direction }
import ./layout { Layout }

// Five or six cards round the middle of the mat, tucked at random. Many of these are woven.
pub fn tangle(seed: Int) -> Layout {
  var rng = random.new(seed)
  size: Size = if rng.chance(0.5) { 5 } else { 6 }
  deck = List.filled_by(40, at => Card { rank: at % 10 + 1, suit: Suit.all[at / 10] })
  var poses = List<Pose>()
  for at in 0..size {
    bearing = F64(at) * 90.0 + rng.float() * 30.0
    center = direction(bearing) * (if at < 4 { 36.0 + rng.float() * 8.0 } else { rng.float() * 50.0 })
    poses.push(Pose { center }.spun(bearing + rng.float() * 40.0 - 20.0))
  }

  rng.shuffle(edit poses)
  var layout = Layout(rng.sample(deck, size), poses, true)
  for _ in 0..20 {
    (card, other) = (rng.below(size), rng.below(size))
    if layout.are_touching(card, other) { layout.tuck(card, :down, other) }
  }

  layout
}
