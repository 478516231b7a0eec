// Passing a challenge on to a friend.
import browser
import icons { Icon }
import widgets/toasts
import ../game
import ../play/puzzle { Puzzle }

pub view Sending() {
  <div class="sending">
    <button
      class="primary"
      disabled={game.offered is none}
      on.click={if game.offered is some(puzzle) { copy_link(puzzle) }}
    >
      <Icon name={icons.link}/>
      "Copy link"
    </button>
    <button
      disabled={game.offered is none}
      on.click={if game.offered is some(puzzle) { game.go_to(puzzle) }}
    >
      <Icon name={icons.play}/>
      "Try it"
    </button>
  </div>
}

pub action copy_link(puzzle: Puzzle) {
  skip if running

  if await Clipboard.write("{window.origin}{window.location.pathname}?challenge={puzzle.id()}") {
    toasts.show("A link to this challenge is on your clipboard.", kind: :success)
  } else {
    place = if game.current == puzzle { "It's" } else { "Press Try it, and it will be" }
    toasts.show("This browser wouldn't copy the link. {place} in the address bar.", kind: :warning)
  }
}
