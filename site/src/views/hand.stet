// All the cards, face up, so that even a buried one can be seen and selected.
import ../game
import ../play/hints { pips_to_show }
import ../rules/footprint { card_height, card_width }
import ../rules/judge { Finding }
import ./shapes { CardFace }

pub view Hand() {
  <div class="hand" role="group" aria-label="Your cards">
    for card, found in game.survey.findings key card { <Slot card={card} found={found}/> }
  </div>
}

view Slot(card: Int, found: Finding) {
  live is_selected = game.play.selected == card

  <div class="slot" class.faulty={not found.is_on_mat or found.sights.has(:partial)}>
    <button
      class="plain"
      aria-label={found.card.name()}
      aria-pressed={@is_selected}
      on.click={game.run(:select(card))}
    >
      <svg
        viewBox="{-card_width / 2.0} {-card_height / 2.0} {card_width} {card_height}"
        aria-hidden="true"
      >
        <CardFace card={found.card}/>
      </svg>
    </button>
    <small class="showing">"{found.count(:visible)} of {found.card.rank}"</small>
    if game.hints_showing != :unused and game.play.challenge is some(challenge) {
      <small class="aim">"aim: {pips_to_show(challenge, found.card)}"</small>
    }
  </div>
}
