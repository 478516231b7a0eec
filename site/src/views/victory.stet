// Where to go from a solved challenge.
import browser
import icons { Icon }
import widgets/toasts
import ../game
import ../rules/campaign { last_number }
import ../wording

pub view Victory() {
  live has_next = game.current is :numbered(number) and number < last_number

  <div class="victory">
    if game.current is :numbered(_) {
      medal = game.progress.medal(game.current)
      <p id="star" class="star" class.earned={medal == :unaided}>
        <Icon name={icons.star}/>
        {wording.star(medal, game.hints)}
      </p>
    }
    if game.current is :homemade(_) {
      <button class="primary" autofocus on.click={copy_link()}>
        <Icon name={icons.link}/>
        "Dare a friend"
      </button>
    } else {
      <button class="primary" autofocus aria-describedby="star" on.click={game.go_on()}>
        if @has_next { "Next challenge" } else { "Fresh deal" }
        <Icon name={icons.arrow_right}/>
      </button>
      <button on.click={copy_link()}><Icon name={icons.link}/>"Dare a friend"</button>
    }
  </div>
}

action copy_link() {
  skip if running

  if await Clipboard.write(window.location.href) {
    toasts.show("A link to this challenge is on your clipboard.", kind: :success)
  } else {
    toasts.show("This browser wouldn't copy the link. It's in the address bar.", kind: :warning)
  }
}
