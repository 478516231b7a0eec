// A button for each other card, which passes the selected one under it or over it.
import ../game
import ../play/moves { Origin }
import ../wording
import ./shapes { SuitIcon }

pub view Tucks() {
  live origin = Origin(game.layout)

  <div class="tucks" role="group" aria-label="Tuck the selected card">
    if game.play.selected is some(card) {
      <p class="lead">"Slip the {game.layout.cards[card].name()}…"</p>
      for other in game.layout.positions() if other != card {
        <Tuck origin={@origin} card={card} other={other}/>
      }
    } else {
      <p class="prompt">"Select a card to tuck it between others."</p>
    }
  </div>
  <p class="slip" role="status">
    if game.play.forced_pass is some(pass) {
      <span>{wording.forced_pass(pass, game.layout.cards)}</span>
    }
  </p>
}

view Tuck(origin: Origin, card: Int, other: Int) {
  live face = origin.layout.cards[other]
  live way = if origin.way_to_tuck(card, other) == :down { "under" } else { "over" }

  <button
    aria-label="Slip {@way} {@face.name()}"
    disabled={not origin.layout.are_touching(card, other)}
    on.click={game.run(:tuck(other))}
  >
    {@way}
    <span class="chip {@face.suit.name}">{@face.index()} <SuitIcon suit={@face.suit}/></span>
  </button>
}
