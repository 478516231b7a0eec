// Says how the layout stands.
import ../game
import ../rules/judge { Counts }
import ../wording

pub view Verdict(goal: Counts) {
  live faults = wording.faults(game.survey)

  <div class="verdict" class.solved={game.is_solved} role="status">
    if game.is_solved {
      <strong>"Solved!"</strong>
    } else if @faults is some(faults) {
      <p class="fault">{faults}</p>
    } else if game.survey.visible() == goal {
      <p>"That's it. Let go!"</p>
    } else {
      <p>"Every pip is whole. Now match the counts."</p>
    }
  </div>
}
