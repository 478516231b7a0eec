// Outlines the selected card, shows a ghost of whatever part is covered, and draws its knobs.
import ../play/grip { spin_knobs }
import ../play/play { has_slide_knob }
import ../rules/footprint { card_height }
import ../rules/geometry { Pose }
import ../rules/judge { sights }
import ../rules/layout { Layout }
import ./picture { Outside }
import ./shapes { Pip, card_path, placement }

const spin_arrow = "M 2.1 -1.1 A 2.4 2.4 0 1 0 2.3 0.7 M 2.4 -2.7 v 1.7 h -1.7"

const slide_arrows = "M -2.8 0 H 2.8 M 0 -2.8 V 2.8 M -1.9 -0.9 l -0.9 0.9 l 0.9 0.9"
  + " M 1.9 -0.9 l 0.9 0.9 l -0.9 0.9 M -0.9 -1.9 l 0.9 -0.9 l 0.9 0.9 M -0.9 1.9 l 0.9 0.9 l 0.9 -0.9"

pub view Selection(layout: Layout, card: Int) {
  live face = layout.cards[card]
  live pose = layout.poses[card]
  live seen = sights(layout, card)

  <g class={@face.suit.name} transform={placement(@pose)}>
    <path class="buried-edge" d={card_path()}/>
    for at, pip in @face.pips() if @seen[at] != :visible key at {
      <Pip class="buried-pip" suit={@face.suit} pose={pip}/>
    }
  </g>
  <Outside cards={layout.cards_over(card)} name="table">
    <path class="edge" d={card_path(-0.3)} transform={placement(@pose)}/>
  </Outside>
  <g transform={placement(@pose)}>
    for at, center in spin_knobs key at {
      <line class="stem" y1={center.y.sign() * card_height / 2.0} y2={center.y}/>
      <Knob pose={Pose { center }} arrows={spin_arrow}/>
    }
    if has_slide_knob(layout, card) { <Knob pose={Pose {}} arrows={slide_arrows}/> }
  </g>
}

view Knob(pose: Pose, arrows: Str) {
  <g class="knob" transform={placement(pose)}>
    <circle r="4.6"/>
    <path d={arrows}/>
  </g>
}
