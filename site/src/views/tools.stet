// The buttons that move the selected card, that change a draft, and that help when it goes wrong.
import browser
import icons { Icon }
import ../game
import ../play/commands { Action }
import ../rules/plain_stack { as_plain_stack }
import ./picker { Picker }

const spin_step = 5.0

pub view CardTools() {
  live is_off = game.play.selected is none

  <div class="toolbar" role="group" aria-label="Move the selected card">
    <Tool label="Spin left" action={:spin(-spin_step)} disabled={@is_off}>
      <Icon name={icons.rotate_ccw}/>
    </Tool>
    <Tool label="Spin right" action={:spin(spin_step)} disabled={@is_off}>
      <Icon name={icons.rotate_cw}/>
    </Tool>
    <Tool label="To top" action={:restack(:up)} disabled={@is_off}>
      <Icon name={icons.arrow_up_to_line}/>
    </Tool>
    <Tool label="To bottom" action={:restack(:down)} disabled={@is_off}>
      <Icon name={icons.arrow_down_to_line}/>
    </Tool>
  </div>
}

type Picking = adding | swapping

pub view HandTools() {
  var picking: Picking? = none
  live hand = game.play.layout.cards
  live selected = game.play.selected.map(card => @hand[card])

  <div class="toolbar" role="group" aria-label="Change the cards">
    <button aria-haspopup="dialog" disabled={@hand.size == 6} on.click={@picking = :adding}>
      <Icon name={icons.plus}/>
      "Add a card"
    </button>
    <button aria-haspopup="dialog" disabled={@selected is none} on.click={@picking = :swapping}>
      <Icon name={icons.replace}/>
      "Swap card"
    </button>
    <Tool
      label="Remove card"
      action={:revise(:remove)}
      disabled={@selected is none or @hand.size == 5}
    >
      <Icon name={icons.minus}/>
    </Tool>
  </div>
  if @picking is some(picking) {
    <Picker
      title={
        if picking == :adding { "Add a card" } else { "Swap the {@selected?.name() else "card"}" }
      }
      hand={@hand}
      on.pick={
        game.run(:revise(if picking == :adding { :add(value) } else { :swap(value) }))
        @picking = none
      }
      on.close={@picking = none}
    />
  }
}

pub view TuckSwitch() {
  live table = game.play.layout
  live is_needed = @table.allows_tucks and as_plain_stack(@table) is none

  <div class="switch">
    <label>
      <input
        type="checkbox"
        aria-describedby="about-tucks"
        checked={@table.allows_tucks}
        disabled={@is_needed}
        on.change={game.run(:revise(:allow_tucks(checked)))}
      />
      "Allow tucks"
    </label>
    <p id="about-tucks" class.needed={@is_needed}>
      if @is_needed {
        "Tucks can't be turned off: no plain stack would look like this weave."
      } else {
        "A tuck slips a card between others, for you and for the player."
      }
    </p>
  </div>
}

pub view HistoryTools() {
  live is_untouched = game.play.layout == game.play.start()

  <div id="history" class="toolbar history">
    <button disabled={not game.play.can_undo()} on.click={run_in_place(:undo)}>
      <Icon name={icons.undo_2}/>
      "Undo"
    </button>
    <button disabled={not game.play.can_redo()} on.click={run_in_place(:redo)}>
      <Icon name={icons.redo_2}/>
      "Redo"
    </button>
    <Tool label="Start over" action={:start_over} disabled={@is_untouched}>
      <Icon name={icons.refresh_ccw}/>
    </Tool>
    if not game.play.is_draft() {
      <button
        id="hint"
        disabled={game.hints_showing == :picture or game.is_solved}
        on.click={ask_for_hint(event)}
      >
        <Icon name={icons.lightbulb}/>
        if game.hints_showing == :unused { "Hint" } else { "Answer" }
      </button>
    }
  </div>
  if game.hints_showing != :unused {
    <button class="afresh" on.click={play_afresh()}>
      <Icon name={icons.lightbulb_off}/>
      "Play it afresh"
    </button>
  }
}

// Undo and Redo can add or remove what's above them, such as a win's buttons on a phone. The page
// scrolls to make up for that, so that a second press lands on the same button.
action run_in_place(step: Action) {
  queue if running

  row = document.get_element_by_id("history") else return game.run(step)
  top = row.get_bounding_client_rect().top
  game.run(step)
  await next_draw()
  window.scroll_by(0, row.get_bounding_client_rect().top - top)
}

// A double click on Hint mustn't give away the answer.
fn ask_for_hint(event: PointerEvent) {
  if event.click_count > 1 { return }
  game.take_hint()
  if game.hints_showing == :picture { Window.scroll_into_view("coach") }
}

fn play_afresh() {
  game.play_afresh()
  Window.focus("hint")
}

view Tool(label: Str, action: Action, children: view(), ...button) {
  <button on.click={game.run(action)} ...>children() {label}</button>
}
