import site
import widgets/shortcuts
import widgets/toasts
import ./game
import ./play/commands { keys_for }
import ./play/mending
import ./play/progress { Progress }
import ./views/card_tools { CardTools }
import ./views/coach { Coach }
import ./views/goal { Goal, Request }
import ./views/hand { Hand }
import ./views/hand_tools { HandTools }
import ./views/hint_tools { AfreshButton, HintButton }
import ./views/history_tools { HistoryTools }
import ./views/masthead { Masthead }
import ./views/sending { Sending }
import ./views/standing { Standing }
import ./views/table { Table }
import ./views/tuck_switch { TuckSwitch }
import ./views/tucks { Tucks }
import ./views/verdict { Verdict }
import ./views/victory { Victory }

const config = site.Config { base: "./" }

// Only these two write to storage, and they mustn't start afresh from a new Progress.
claim never uses Storage.set except [game.save, game.set_aside]
claim never uses Progress.new except [game.saved]
claim never uses Progress.salvaged except [mending.read_save]

view Page() {
  var keys = shortcuts.Listener()

  <title>"{game.title} · Only These Pips"</title>
  <main
    class="game dark"
    on.keydown={if @keys.press(event, keys_for(game.play)) is some(action) { game.run(action) }}
  >
    <Masthead/>
    if game.play.challenge is some(challenge) {
      <section class="brief" aria-label="The challenge">
        <Request goal={challenge.goal}/>
        <Goal goal={challenge.goal} survey={game.survey}/>
        <Verdict goal={challenge.goal}/>
      </section>
    } else if game.review is some(review) {
      <section class="brief drafting" aria-label="The draft">
        <p class="lead-in">"Lay out your answer. What's in sight is the request:"</p>
        <Request goal={game.survey.visible()}/>
        <Standing review={review}/>
      </section>
    }
    <div class="stage"><Table/></div>
    if game.is_solved and game.current is some(puzzle) { <Victory puzzle={puzzle}/> }
    if game.play.is_draft() { <Sending/> }
    <section class="tools" aria-label="Cards and moves">
      <h2>"Your cards"</h2>
      <Hand/>
      if game.play.is_draft() { <HandTools/> }
      <CardTools/>
      if game.play.is_draft() { <TuckSwitch/> }
      if game.layout.allows_tucks { <Tucks/> }
      <HistoryTools>
        if not game.play.is_draft() { <HintButton/> }
      </HistoryTools>
      if game.hints_showing != :unused { <AfreshButton/> }
    </section>
    if not game.is_solved
        and game.current is some(puzzle)
        and game.play.challenge is some(challenge) {
      <Coach puzzle={puzzle} answer={challenge.answer}/>
    }
    <toasts.ToastList/>
  </main>
}
