// The shapes that the pictures are made of. They're drawn from the rules' own measurements.
import ../rules/cards { Card, Suit }
import ../rules/footprint { card_height, card_width, corner_radius }
import ../rules/geometry { Pose }
import ../rules/pip_shapes { outline, pip_radius }

const pip_points: List<Text> = Suit.all.map(suit => {
  outline(suit).corners.map(corner => "{corner.x.to_fixed(2)},{corner.y.to_fixed(2)}").join(" ")
})

pub fn placement(pose: Pose) -> Text {
  (x, y) = (pose.center.x.to_fixed(2), pose.center.y.to_fixed(2))
  "translate({x} {y}) rotate({pose.degrees.to_fixed(2)})"
}

// The path round a card's edge, or `margin` outside it.
pub fn card_path(margin: F64 = 0.0) -> Text {
  (across, down) = (card_width - 2.0 * corner_radius, card_height - 2.0 * corner_radius)
  radius = corner_radius + margin
  arc = "a {radius} {radius} 0 0 1"
  "M {-across / 2.0} {-down / 2.0 - radius} h {across} {arc} {radius} {radius}"
    + " v {down} {arc} {-radius} {radius} h {-across} {arc} {-radius} {-radius}"
    + " v {-down} {arc} {radius} {-radius} z"
}

// With the even-odd rule, adding this to a path turns it inside out.
pub const everywhere = "M -500 -500 h 1000 v 1000 h -1000 z"

pub view Pip(suit: Suit, pose: Pose, ...polygon) {
  <polygon points={pip_points[Int(suit)]} transform={placement(pose)} .../>
}

pub view SuitIcon(suit: Suit) {
  <svg
    class="suit-icon {suit.name}"
    viewBox="{-pip_radius} {-pip_radius} {2.0 * pip_radius} {2.0 * pip_radius}"
    aria-hidden="true"
  >
    <Pip suit={suit} pose={Pose {}}/>
  </svg>
}

// The line round a card ends just where the card does.
const edge_width = 0.3

// A real card has small pips in its corners too. These don't, so that every pip in sight counts.
pub view CardFace(card: Card) {
  <g class={card.suit.name}>
    <path class="paper" d={card_path(-edge_width / 2.0)} stroke-width={edge_width}/>
    for degrees in [0, 180] {
      <text class="index" x="-26.4" y="-35.4" transform="rotate({degrees})">{card.index()}</text>
    }
    for at, pose in card.pips() key at {
      <Pip class="pip" suit={card.suit} pose={pose}/>
    }
  </g>
}
