// The buttons that change which cards a draft has.
import icons { Icon }
import ../game
import ../rules/challenge { fewest_cards, most_cards }
import ./picker { Picker }
import ./toolbar { Tool, Toolbar }

type Picking = adding | swapping

pub view HandTools() {
  var picking: Picking? = none
  live hand = game.play.layout.cards
  live selected = game.play.selected.map(card => @hand[card])

  <Toolbar role="group" aria-label="Change the cards">
    <button
      aria-haspopup="dialog"
      disabled={@hand.size == most_cards}
      on.click={@picking = :adding}
    >
      <Icon name={icons.plus}/>
      "Add a card"
    </button>
    <button aria-haspopup="dialog" disabled={@selected is none} on.click={@picking = :swapping}>
      <Icon name={icons.replace}/>
      "Swap card"
    </button>
    <Tool
      label="Remove card"
      action={:revise(:remove)}
      disabled={@selected is none or @hand.size == fewest_cards}
    >
      <Icon name={icons.minus}/>
    </Tool>
  </Toolbar>
  if @picking is some(picking) {
    <Picker
      title={
        if picking == :adding { "Add a card" } else { "Swap the {@selected?.name() else "card"}" }
      }
      hand={@hand}
      on.pick={
        game.run(:revise(if picking == :adding { :add(value) } else { :swap(value) }))
        @picking = none
      }
      on.close={@picking = none}
    />
  }
}
