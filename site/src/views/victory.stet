// Where to go from a solved challenge.
import icons { Icon }
import ../game
import ../play/puzzle { Puzzle }
import ../rules/campaign { last_number }
import ../wording
import ./sending

pub view Victory(puzzle: Puzzle) {
  live has_next = puzzle is :numbered(number) and number < last_number

  <div class="victory">
    if puzzle is :numbered(_) {
      medal = game.progress.medal(puzzle)
      <p id="star" class="star" class.earned={medal == :unaided}>
        <Icon name={icons.star}/>
        {wording.star(medal, game.hinting.taken)}
      </p>
    }
    if puzzle is :homemade(_) {
      <button class="primary" autofocus on.click={sending.copy_link(puzzle)}>
        <Icon name={icons.link}/>
        "Dare a friend"
      </button>
      <button on.click={game.go_to_draft()}><Icon name={icons.pencil}/>"Make your own"</button>
    } else {
      <button class="primary" autofocus aria-describedby="star" on.click={game.go_on()}>
        if @has_next { "Next challenge" } else { "Fresh deal" }
        <Icon name={icons.arrow_right}/>
      </button>
      <button on.click={sending.copy_link(puzzle)}><Icon name={icons.link}/>"Dare a friend"</button>
    }
  </div>
}
