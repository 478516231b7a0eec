// Says whether a draft allows tucks, and why if that can't be changed.
import ../game
import ../rules/plain_stack { as_plain_stack }

pub view TuckSwitch() {
  live table = game.play.layout
  live is_needed = @table.allows_tucks and as_plain_stack(@table) is none

  <div class="switch">
    <label>
      <input
        type="checkbox"
        aria-describedby="about-tucks"
        checked={@table.allows_tucks}
        disabled={@is_needed}
        on.change={game.run(:revise(:allow_tucks(checked)))}
      />
      "Allow tucks"
    </label>
    <p id="about-tucks" class.needed={@is_needed}>
      if @is_needed {
        "Tucks can't be turned off: no plain stack would look like this weave."
      } else {
        "A tuck slips a card between others, for you and for the player."
      }
    </p>
  </div>
}
