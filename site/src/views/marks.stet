// What's drawn over the cards, to point something out.
import ../rules/cards { Card }
import ../rules/fairness { Review }
import ../rules/geometry { Pose }
import ../rules/judge { Survey }
import ../rules/layout { Layout }
import ../rules/mat { mat_radius }
import ../rules/pip_shapes { pip_radius }
import ../rules/slack { slack }
import ./shapes { Pip, card_path, everywhere, placement }

// What keeps a layout from counting.
pub view Faults(layout: Layout, survey: Survey) {
  live rim = "M {-mat_radius} 0 a {mat_radius} {mat_radius} 0 1 0 0 -0.001 z"

  <clipPath id="off-the-mat"><path d="{everywhere} {@rim}" clip-rule="evenodd"/></clipPath>
  for card, found in survey.findings key card {
    pose = layout.poses[card]
    if not found.is_on_mat {
      <g clip-path="url(#off-the-mat)">
        <path class="overhang" d={card_path()} transform={placement(pose)}/>
      </g>
    }
    for at, pip in found.card.pips() if found.sights[at] == :partial key at {
      // The outline shows which pip is meant, when only a sliver of it peeps out.
      <g class="partial" transform={placement(pose.carrying(pip))}>
        <circle r={pip_radius + 0.5}/>
        <Pip suit={found.card.suit} pose={Pose {}}/>
      </g>
    }
  }
}

// What else keeps a draft from being fair.
pub view Shortfalls(layout: Layout, review: Review) {
  live half = pip_radius + 0.5

  if review.has(:near_rim) { <circle class="rim-limit" r={mat_radius - slack}/> }
  for card, flaws in review.flaws key card {
    (face, pose) = (layout.cards[card], layout.poses[card])
    if flaws.is_round_tight_hole {
      <g class="tight-hole" transform={placement(pose)}><Edge margin={-1.5}/></g>
    }
    if flaws.is_near_rim {
      <g class="near-rim" transform={placement(pose)}><Edge margin={1.3}/></g>
    }
    for at, pip in face.pips() if flaws.near_edge[at] key at {
      // The outline shows which pip is meant, when it's a hidden one.
      <g class="near-edge" transform={placement(pose.carrying(pip))}>
        <rect x={-@half} y={-@half} width={2.0 * @half} height={2.0 * @half}/>
        <Pip suit={face.suit} pose={Pose {}}/>
      </g>
    }
  }
}

// The white line beneath makes it show on the felt too.
view Edge(margin: F64) {
  <path class="backing" d={card_path(margin)}/>
  <path d={card_path(margin)}/>
}

// Where a card could go. Its pips are there to show which way up it is, and are small and solid so
// that they can't be taken for rings.
pub view Target(card: Card, pose: Pose) {
  <g class="target" transform={placement(pose)}>
    <path class="halo" d={card_path()}/>
    <path class="place" d={card_path()}/>
    for at, pip in card.pips() key at {
      <g transform={placement(pip)}><Pip class="dot" suit={card.suit} pose={Pose {}}/></g>
    }
  </g>
}
