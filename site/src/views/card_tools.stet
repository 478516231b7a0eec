// The buttons that spin and restack the selected card.
import icons { Icon }
import ../game
import ./toolbar { Tool, Toolbar }

const spin_step = 5.0

pub view CardTools() {
  live is_off = game.play.selected is none

  <Toolbar role="group" aria-label="Move the selected card">
    <Tool label="Spin left" action={:spin(-spin_step)} disabled={@is_off}>
      <Icon name={icons.rotate_ccw}/>
    </Tool>
    <Tool label="Spin right" action={:spin(spin_step)} disabled={@is_off}>
      <Icon name={icons.rotate_cw}/>
    </Tool>
    <Tool label="To top" action={:restack(:up)} disabled={@is_off}>
      <Icon name={icons.arrow_up_to_line}/>
    </Tool>
    <Tool label="To bottom" action={:restack(:down)} disabled={@is_off}>
      <Icon name={icons.arrow_down_to_line}/>
    </Tool>
  </Toolbar>
}
