// A row of buttons of equal width, each with an icon over its words.
import ../game
import ../play/commands { Action }

pub view Toolbar(children: view(), ...div) {<div class="toolbar" ...>children()</div>}

pub view Tool(label: Str, action: Action, children: view(), ...button) {
  <button on.click={game.run(action)} ...>children() {label}</button>
}
