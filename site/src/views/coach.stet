// A word of advice for the challenge, or the hints that have been asked for.
import ../game
import ../play/puzzle { Puzzle }
import ../rules/layout { Layout }
import ../rules/mat { mat_radius }
import ../wording
import ./picture { Cards, Mat }

pub view Coach(puzzle: Puzzle, answer: Layout) {
  live edge = mat_radius + 4.0

  <aside id="coach" class="coach" class.answer={game.hints_showing == :picture} aria-live="polite">
    match game.hints_showing {
      :unused => <p>{wording.tip(puzzle)}</p>
      :counts => <p>"Each of your cards now says how many of its pips show in one answer."</p>
      :picture => {
        <svg
          viewBox="{-@edge} {-@edge} {2.0 * @edge} {2.0 * @edge}"
          role="img"
          aria-label="One answer"
        >
          <Mat/>
          <Cards layout={answer} name="answer"/>
        </svg>
        <p>{wording.stacking(answer)} " Select a card to see its place on the mat."</p>
      }
    }
  </aside>
}
