import ./rules/campaign
import ./rules/judge { survey }
import ./views/goal { Goal }
import ./views/marks { Faults }
import ./views/picture { Cards, Mat }
import ./wording

view Page() {
  live challenge = campaign.numbered(1)
  live found = survey(@challenge.start)

  <main class="game dark">
    <header class="masthead"><h1>"Only These Pips"</h1></header>
    <section class="brief">
      <p class="request">"Show exactly {wording.goal(@challenge.goal)}."</p>
      <Goal goal={@challenge.goal} visible={@found.visible()}/>
      <p role="status">{wording.faults(@found) else ""}</p>
    </section>
    <div class="stage">
      <svg viewBox="-108 -108 216 216" role="img" aria-label="The mat">
        <Mat/>
        <Cards layout={@challenge.start} name="table"/>
        <Faults layout={@challenge.start} survey={@found}/>
      </svg>
    </div>
  </main>
}
