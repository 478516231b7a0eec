// The buttons that ask for hints, and put them away.
import icons { Icon }
import ../game

pub view HintButton() {
  <button
    id="hint"
    disabled={game.hints_showing == :picture or game.is_solved}
    on.click={ask_for_hint(event)}
  >
    <Icon name={icons.lightbulb}/>
    if game.hints_showing == :unused { "Hint" } else { "Answer" }
  </button>
}

// A double click on Hint mustn't give away the answer.
fn ask_for_hint(event: PointerEvent) {
  if event.click_count > 1 { return }
  game.take_hint()
  if game.hints_showing == :picture { Window.scroll_into_view("coach") }
}

pub view AfreshButton() {
  <button class="afresh" on.click={play_afresh()}>
    <Icon name={icons.lightbulb_off}/>
    "Play it afresh"
  </button>
}

fn play_afresh() {
  game.play_afresh()
  Window.focus("hint")
}
