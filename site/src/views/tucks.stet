// A button for each other card, which passes the selected one under it or over it.
import ../game
import ../rules/layout { Layout }
import ../rules/weave { straightened }
import ../wording
import ./shapes { SuitIcon }

pub view Tucks() {
  live table = straightened(game.layout)

  <div class="tucks" role="group" aria-label="Tuck the selected card">
    if game.play.selected is some(card) {
      <p class="lead">"Slip the {game.layout.cards[card].name()}…"</p>
      for other in game.layout.positions() if other != card {
        <Tuck table={@table} card={card} other={other}/>
      }
    } else {
      <p class="prompt">"Select a card to tuck it between others."</p>
    }
  </div>
  <p class="slip" role="status">
    if game.play.last_slip is some(slip) { <span>{wording.slip(slip, game.layout.cards)}</span> }
  </p>
}

view Tuck(table: Layout, card: Int, other: Int) {
  live face = table.cards[other]
  live way = if table.is_over(card, other) { "under" } else { "over" }

  <button
    aria-label="Slip {@way} {@face.name()}"
    disabled={not table.are_touching(card, other)}
    on.click={game.run(:tuck(other))}
  >
    {@way}
    <span class="chip {@face.suit.name}">{@face.index()} <SuitIcon suit={@face.suit}/></span>
  </button>
}
