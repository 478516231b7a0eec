// Invents challenges. It lays cards out at random, from the top of the stack down, and leaves it to
// Challenge.from_answer to say whether the result is fair.
import random { Rng }
import ./cards { Card, Rank, Suit }
import ./challenge { Challenge }
import ./footprint { Footprint, sight }
import ./geometry { Point, Pose, direction }
import ./hardness { cuts_needed, needs_tuck }
import ./layout { Layout }
import ./mat { room_toward }
import ./slack { slack }

// `cuts` and `pips` are the fewest suits that need a cut, and the fewest pips in sight.
pub table Style | hand_size: Size | lowest: Rank | highest: Rank | cuts: Int | pips: Int
    | allows_tucks: Bool {
  gentle  | 5 | 1 | 6  | 1 | 5  | false
  sharp   | 5 | 3 | 9  | 3 | 12 | false
  crowded | 6 | 4 | 10 | 3 | 21 | true
  woven   | 6 | 5 | 10 | 3 | 12 | true
}

const hands_to_try = 5000
const poses_to_try = 60
const ring_size = 4

// A seed always gives the same challenge. It would take very bad luck to get none.
pub fn deal(style: Style, seed: Int) -> Challenge? {
  var rng = random.stream(seed, Int(style))
  for _ in 0..hands_to_try {
    answer = lay_out(draw_hand(style, edit rng), style, edit rng) else continue
    challenge = Challenge.from_answer(answer) else continue
    if style.admits(challenge) { return challenge }
  }

  none
}

pub fn Style.admits(self, challenge: Challenge) -> Bool {
  (hand, goal) = (challenge.start.cards, challenge.goal)
  challenge.start.allows_tucks == @allows_tucks
    and cuts_needed(hand, goal) >= @cuts
    and goal.total() >= @pips
    and needs_tuck(hand, goal) == (self == :woven)
}

// Every hand has all four suits, so that each number in the goal asks for something.
fn draw_hand(style: Style, edit rng: Rng) -> List<Card> {
  var hand = List<Card>()
  while hand.size < style.hand_size {
    suit = Suit.all[if hand.size < 4 { hand.size } else { rng.below(4) }]
    card = Card { rank: rng.between(style.lowest, style.highest), suit }
    if not hand.has(card) { hand.push(card) }
  }

  rng.shuffle(edit hand)
  hand
}

// The hand is given from the top down.
fn lay_out(hand: [Card], style: Style, edit rng: Rng) -> Layout? {
  var poses = if style == :woven { try weave(hand, edit rng) } else { List<Pose>() }
  while poses.size < hand.size {
    poses.push(try slide_beneath(hand[poses.size], poses, style, edit rng))
  }

  style.stack(hand.reversed(), poses.reversed())
}

// Stacks cards from the bottom up. In a weave, the top card is then tucked in to close the ring.
pub fn Style.stack(self, take cards: List<Card>, take poses: List<Pose>) -> Layout {
  var layout = Layout(cards, poses, @allows_tucks)
  if self == :woven {
    layout.tuck(layout.size() - 1, :down, layout.size() - ring_size)
  }

  layout
}

// Finds a place for a card under those that are already down. Where the style wants many pips in
// sight, it takes the best of all its tries.
fn slide_beneath(card: Card, covers: [Pose], style: Style, edit rng: Rng) -> Pose? {
  var best: Pose? = none, most = -1
  for _ in 0..poses_to_try {
    pose = random_pose(edit rng)
    showing = steady_count(card, pose, covers) else continue
    if showing > most { (best, most) = (pose, showing) }
    if style != :crowded and 0 < showing < card.rank { return pose }
  }

  best
}

// Sets the first cards round a hole, like the flaps of a box. Each hides some of the next, and the
// last hides some of the first.
fn weave(hand: [Card], edit rng: Rng) -> List<Pose>? {
  start = rng.float() * 360.0
  var ring = List<Pose>()
  for at in 0..ring_size {
    bearing = start + F64(at) * 360.0 / F64(ring_size)
    pose = try find_flap(bearing, edit rng, flap => {
      (at == 0 or is_cut(hand[at], flap, ring[at - 1]))
        and (at < ring_size - 1 or is_cut(hand[0], ring[0], flap))
    })

    ring.push(pose)
  }

  ring
}

// A flap lies against the rim with a long side toward the middle, which it has to leave bare.
fn find_flap(bearing: F64, edit rng: Rng, fits: fn(Pose) -> Bool) -> Pose? {
  for _ in 0..poses_to_try * 3 {
    own_bearing = bearing + F64(rng.between(-20, 20))
    degrees = own_bearing.round() + F64(rng.between(-40, 40) + 180 * rng.below(2))
    pose = pose_toward(own_bearing, degrees, 1.0 - rng.float() * 0.15)
    if (Footprint { pose }).distance_to(Point {}) > slack and fits(pose) { return pose }
  }

  none
}

fn is_cut(card: Card, pose: Pose, cover: Pose) -> Bool {
  0 < (steady_count(card, pose, [cover]) else 0) < card.rank
}

// Most of these are near the rim, where there's room.
fn random_pose(edit rng: Rng) -> Pose {
  pose_toward(rng.float() * 360.0, F64(rng.below(360)), 1.0 - rng.float().powi(3))
}

// A pose that's this share of the way from the middle to the rim. It's rounded to the millimeter,
// so that an answer is easy to write down.
fn pose_toward(bearing: F64, degrees: F64, share: F64) -> Pose {
  outward = direction(bearing)
  center = outward * (room_toward(outward, degrees) - slack - 1.0) * share
  Pose.at(center.x.round(), center.y.round()).spun(degrees)
}

// How many of a card's pips would show. It's none if any is near an edge.
fn steady_count(card: Card, pose: Pose, covers: [Pose]) -> Int? {
  pips = card.pips().map(spot => pose.carrying(spot))
  if pips.any(pip => is_astride_an_edge(pip, covers)) { return none }

  larger = covers.map(cover => Footprint { pose: cover, margin: slack })
  smaller = covers.map(cover => Footprint { pose: cover, margin: -slack })
  var showing = 0
  for pip in pips {
    match sight(card.suit, pip, larger) {
      :visible => showing += 1
      :hidden if sight(card.suit, pip, smaller) == :hidden => {}
      else => return none
    }
  }

  showing
}

// Most poses fail this quick test, which spares them the slow one. Every pip reaches about 4 mm
// from its center, even where it's thinnest.
fn is_astride_an_edge(pip: Pose, covers: [Pose]) -> Bool {
  nearest = covers.map(pose => (Footprint { pose }).distance_to(pip.center)).min() else return false
  nearest.abs() < slack + 4.0
}
