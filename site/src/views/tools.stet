// The buttons that move the selected card, and those that help when it goes wrong.
import icons { Icon }
import ../game
import ../play/commands { Action }

const spin_step = 5.0

pub view CardTools() {
  live is_off = game.play.selected is none

  <div class="toolbar" role="group" aria-label="Move the selected card">
    <Tool label="Spin left" action={:spin(-spin_step)} disabled={@is_off}>
      <Icon name={icons.rotate_ccw}/>
    </Tool>
    <Tool label="Spin right" action={:spin(spin_step)} disabled={@is_off}>
      <Icon name={icons.rotate_cw}/>
    </Tool>
    <Tool label="To top" action={:restack(:up)} disabled={@is_off}>
      <Icon name={icons.arrow_up_to_line}/>
    </Tool>
    <Tool label="To bottom" action={:restack(:down)} disabled={@is_off}>
      <Icon name={icons.arrow_down_to_line}/>
    </Tool>
  </div>
}

pub view HistoryTools() {
  live is_untouched = game.play.layout == game.play.start()

  <div class="toolbar history">
    <Tool label="Undo" action={:undo} disabled={not game.play.can_undo()}>
      <Icon name={icons.undo_2}/>
    </Tool>
    <Tool label="Redo" action={:redo} disabled={not game.play.can_redo()}>
      <Icon name={icons.redo_2}/>
    </Tool>
    <Tool label="Start over" action={:start_over} disabled={@is_untouched}>
      <Icon name={icons.refresh_ccw}/>
    </Tool>
    if not game.play.is_draft() {
      <button disabled={game.hints == :picture or game.is_solved} on.click={ask_for_hint(event)}>
        <Icon name={icons.lightbulb}/>
        if game.hints == :unused { "Hint" } else { "Answer" }
      </button>
    }
  </div>
}

// A double click on Hint mustn't give away the answer.
fn ask_for_hint(event: PointerEvent) {
  if event.click_count > 1 { return }
  game.take_hint()
  if game.hints == :picture { Window.scroll_into_view("coach") }
}

view Tool(label: Str, action: Action, children: view(), ...button) {
  <button on.click={game.run(action)} ...>children() {label}</button>
}
