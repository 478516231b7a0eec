// The buttons that take moves back: Undo, Redo and Start over.
import browser
import icons { Icon }
import ../game
import ../play/commands { Action }
import ./toolbar { Tool, Toolbar }

// The children are more buttons for the same row.
pub view HistoryTools(children: view()) {
  live is_untouched = game.play.layout == game.play.start()

  <Toolbar id="history" class="history">
    <button disabled={not game.play.can_undo()} on.click={run_in_place(:undo)}>
      <Icon name={icons.undo_2}/>
      "Undo"
    </button>
    <button disabled={not game.play.can_redo()} on.click={run_in_place(:redo)}>
      <Icon name={icons.redo_2}/>
      "Redo"
    </button>
    <Tool label="Start over" action={:start_over} disabled={@is_untouched}>
      <Icon name={icons.refresh_ccw}/>
    </Tool>
    children()
  </Toolbar>
}

// Undo and Redo can add or remove what's above them, such as a win's buttons on a phone. The page
// scrolls to make up for that, so that a second press lands on the same button.
action run_in_place(step: Action) {
  queue if running

  row = document.get_element_by_id("history") else return game.run(step)
  top = row.get_bounding_client_rect().top
  game.run(step)
  await next_draw()
  window.scroll_by(0, row.get_bounding_client_rect().top - top)
}
