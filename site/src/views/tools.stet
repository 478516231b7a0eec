// The buttons that move the selected card, and those that take moves back.
import icons { Icon }
import ../game
import ../play/commands { Action }

const spin_step = 5.0

pub view CardTools() {
  live is_off = game.play.selected is none

  <div class="toolbar card-tools" role="group" aria-label="Move the selected card">
    <Tool label="Spin left" action={:spin(-spin_step)} disabled={@is_off}>
      <Icon name={icons.rotate_ccw}/>
    </Tool>
    <Tool label="Spin right" action={:spin(spin_step)} disabled={@is_off}>
      <Icon name={icons.rotate_cw}/>
    </Tool>
    <Tool label="To top" action={:restack(:up)} disabled={@is_off}>
      <Icon name={icons.arrow_up_to_line}/>
    </Tool>
    <Tool label="To bottom" action={:restack(:down)} disabled={@is_off}>
      <Icon name={icons.arrow_down_to_line}/>
    </Tool>
  </div>
}

pub view HistoryTools() {
  live is_untouched = game.play.layout == game.play.challenge.start

  <div class="toolbar history">
    <Tool label="Undo" action={:undo} disabled={not game.play.can_undo()}>
      <Icon name={icons.undo_2}/>
    </Tool>
    <Tool label="Redo" action={:redo} disabled={not game.play.can_redo()}>
      <Icon name={icons.redo_2}/>
    </Tool>
    <Tool label="Start over" action={:start_over} disabled={@is_untouched}>
      <Icon name={icons.refresh_ccw}/>
    </Tool>
  </div>
}

view Tool(label: Str, action: Action, children: view(), ...button) {
  <button on.click={game.run(action)} ...>children() {label}</button>
}
