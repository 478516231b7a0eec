import widgets/shortcuts
import ./game
import ./play/commands { keys_for }
import ./views/goal { Goal }
import ./views/hand { Hand }
import ./views/table { Table }
import ./views/tools { CardTools, HistoryTools }
import ./views/verdict { Verdict }
import ./wording

view Page() {
  var keys = shortcuts.Listener()
  live goal = game.play.challenge.goal

  <main
    class="game dark"
    on.keydown={if @keys.press(event, keys_for(game.play)) is some(action) { game.run(action) }}
  >
    <header class="masthead"><h1>"Only These Pips"</h1></header>
    <section class="brief" aria-label="The challenge">
      <p class="request">"Show exactly {wording.goal(@goal)}."</p>
      <Goal goal={@goal} visible={game.survey.visible()}/>
      <Verdict/>
    </section>
    <div class="stage"><Table/></div>
    <section class="tools" aria-label="Cards and moves">
      <h2>"Your cards"</h2>
      <Hand/>
      <CardTools/>
      <HistoryTools/>
    </section>
  </main>
}
