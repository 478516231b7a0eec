// The game's name, and the way to its rules and its other challenges.
import icons { Icon }
import ../game
import ../wording
import ./chooser { Chooser }
import ./help { Help }

pub view Masthead() {
  var is_choosing = false
  var shows_help = false

  <header class="masthead">
    <h1>"Only These Pips"</h1>
    <button class="current" aria-haspopup="dialog" on.click={@is_choosing = true}>
      <Icon name={icons.layout_grid}/>
      <span>{game.title}</span>
      if game.current?.style() is some(style) {
        <small aria-hidden="true">{wording.chapter_title(style)}</small>
      }
    </button>
    <button
      class="icon"
      aria-label="How to play"
      aria-haspopup="dialog"
      on.click={@shows_help = true}
    >
      <Icon name={icons.circle_question_mark}/>
    </button>
  </header>
  if @shows_help { <Help on.close={@shows_help = false}/> }
  if @is_choosing { <Chooser on.close={@is_choosing = false}/> }
}
