// The flourish for a solved challenge. It plays once, as it appears.
import ../rules/cards { Suit }
import ../rules/geometry { Point, Pose }
import ../rules/judge { Survey }
import ../rules/layout { Layout }
import ../rules/mat { mat_radius }
import ../rules/pip_shapes { pip_radius }
import ./shapes { Pip, placement }

const sparks = 28

pub view Cheer(layout: Layout, survey: Survey) {
  <g class="cheer">
    <circle class="glow" r={mat_radius}/>
    for at, pip in visible_pips(layout, survey) key at {
      <g transform={placement(pip)}>
        <circle class="ripple" r={pip_radius} style.animation-delay="{at * 45}ms"/>
      </g>
    }
    for at in 0..sparks {
      <g transform="rotate({at * 360 / sparks})">
        <g class="spark" style.animation-delay="{at * 3 % 7 * 60}ms">
          <Pip suit={Suit.all[at % 4]} pose={Pose { center: Point { y: -mat_radius } }}/>
        </g>
      </g>
    }
  </g>
}

fn visible_pips(layout: Layout, survey: Survey) -> List<Pose> {
  var pips = List<Pose>()
  for card, found in survey.findings {
    for at, pip in found.card.pips() {
      if found.sights[at] == :visible { pips.push(layout.poses[card].carrying(pip)) }
    }
  }

  pips
}
