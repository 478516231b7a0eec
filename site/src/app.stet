import ./game
import ./views/goal { Goal }
import ./views/table { Table }
import ./wording

view Page() {
  <main class="game dark">
    <header class="masthead"><h1>"Only These Pips"</h1></header>
    <section class="brief">
      <p class="request">"Show exactly {wording.goal(game.play.challenge.goal)}."</p>
      <Goal goal={game.play.challenge.goal} visible={game.survey.visible()}/>
      <p role="status">
        if game.is_solved { "Solved!" } else { {wording.faults(game.survey) else ""} }
      </p>
    </section>
    <div class="stage"><Table/></div>
  </main>
}
