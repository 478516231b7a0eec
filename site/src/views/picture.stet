// Draws a layout on the mat.
//
// Woven cards have no order to paint them in, so each is painted only where no card is over it.
import ../rules/geometry { Point }
import ../rules/layout { Layout }
import ../rules/mat { mat_radius }
import ./shapes { CardFace, card_path, everywhere, placement }

pub view Mat() {
  <g class="mat">
    <circle class="mat-shadow" cy="2" r={mat_radius + 0.8}/>
    <circle class="binding" r={mat_radius}/>
    <circle class="felt" r={mat_radius - 3.0}/>
    <circle class="stitches" r={mat_radius - 1.5} pathLength="360"/>
    <circle class="inlay" r={mat_radius - 9.0}/>
  </g>
}

// Words that are printed round the felt, as on a casino's table.
pub view Lettering(top: Str, bottom: Str) {
  live radius = mat_radius - 16.0

  <g class="lettering">
    <path id="top-arc" d="M {-@radius} 0 a 1 1 0 0 1 {2.0 * @radius} 0"/>
    <path id="bottom-arc" d="M {-@radius - 3.0} 0 a 1 1 0 0 0 {2.0 * @radius + 6.0} 0"/>
    <text><textPath href="#top-arc" startOffset="50%">{top}</textPath></text>
    <text><textPath href="#bottom-arc" startOffset="50%">{bottom}</textPath></text>
  </g>
}

// `name` keeps the ids of one picture apart from those of another.
pub view Cards(layout: Layout, name: Literal) {
  <defs>
    for card, pose in layout.poses key card {
      <clipPath id="{name}-outside-{card}">
        <path d="{everywhere} {card_path()}" clip-rule="evenodd" transform={placement(pose)}/>
      </clipPath>
    }
  </defs>
  for card, pose in layout.poses key card {
    <Outside cards={layout.cards_over(card)} name={name}>
      <g class="face" data-card={layout.cards[card].short_name()} transform={placement(pose)}>
        <CardFace card={layout.cards[card]}/>
      </g>
    </Outside>
  }
  for card, pose in layout.poses key card {
    <Outside cards={layout.cards_over(card) + [card]} name={name}>
      // A few faint layers look like a blur, and are far quicker to move.
      <g class="shadow" transform={placement(pose.shifted(Point { y: 0.35 }))}>
        for margin in [0.3, 0.7, 1.2, 1.9] key "{margin}" { <path d={card_path(margin)}/> }
      </g>
    </Outside>
  }
}

// Shows its children only outside these cards of the picture that's called `name`.
pub view Outside(cards: [Int], name: Literal, children: view()) {
  if cards.first() is some(card) {
    <g clip-path="url(#{name}-outside-{card})">
      <Outside cards={cards[1..]} name={name}>children()</Outside>
    </g>
  } else {
    children()
  }
}
