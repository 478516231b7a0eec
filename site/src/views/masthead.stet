// The game's name, and the way to the other challenges.
import icons { Icon }
import ../game
import ../wording
import ./chooser { Chooser }

pub view Masthead() {
  var is_choosing = false

  <header class="masthead">
    <h1>"Only These Pips"</h1>
    <button class="current" aria-haspopup="dialog" on.click={@is_choosing = true}>
      <Icon name={icons.layout_grid}/>
      <span>{game.current.title()}</span>
      <small aria-hidden="true">{wording.chapter_title(game.current.style())}</small>
    </button>
  </header>
  if @is_choosing { <Chooser on.close={@is_choosing = false}/> }
}
