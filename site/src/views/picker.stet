// The whole deck, to pick one card from. Those that are already in the hand can't be picked again.
import icons { Icon }
import widgets/dialog
import widgets/list_keys
import ../rules/cards { Card, deck }
import ./shapes { SuitIcon }

pub view Picker(title: Str, hand: [Card], on.pick: Card, on.close) {
  live first_free = deck.find_where(face => not hand.has(face))

  <dialog.Dialog class="picker" aria-label={title} on.close={on.close()}>
    <header>
      <h2>{title}</h2>
      <button class="ghost icon" aria-label="Close" on.click={on.close()}>
        <Icon name={icons.x}/>
      </button>
    </header>
    <div class="deck">
      for at, face in deck key at {
        <button
          id="pick-{at}"
          class="plain {face.suit.name}"
          aria-label="Pick {face.name()}"
          disabled={hand.has(face)}
          autofocus={@first_free == at}
          on.click={on.pick(face)}
          on.keydown={move_focus(event, at, hand)}
        >
          {face.index()}
          <SuitIcon suit={face.suit}/>
        </button>
      }
    </div>
  </dialog.Dialog>
}

// Left and right go through the deck, and up and down through the suits of one rank.
fn move_focus(event: KeyEvent, from: Size, hand: [Card]) {
  across = list_keys.move_for(event.key, :row)
  move = across else list_keys.move_for(event.key, :column) else return
  event.prevent_default()
  next = list_keys.item_after(move, from, deck.size, :wrap, at => {
    not hand.has(deck[at]) and (across is not none or deck[at].rank == deck[from].rank)
  })

  if next is some(at) { Window.focus("pick-{at}") }
}
