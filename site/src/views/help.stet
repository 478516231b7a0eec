// The rules, and how to move the cards.
import icons { Icon }
import widgets/dialog
import widgets/shortcuts
import ../play/commands { card_keys, history_keys }

const listed_keys = card_keys + history_keys

pub view Help(on.close) {
  <dialog.Dialog class="help" aria-label="How to play" on.close={on.close()}>
    <header>
      <h2>"How to play"</h2>
      <button class="ghost icon" aria-label="Close" on.click={on.close()}>
        <Icon name={icons.x}/>
      </button>
    </header>
    <p>
      "Pips are the suit symbols on a card. Overlap the cards until exactly the number that's asked"
      " for shows in each suit."
    </p>
    <ul>
      <li>"Every card has to lie wholly on the mat."</li>
      <li>
        "Every pip has to be wholly seen or wholly hidden. One that's partly covered is ringed."
      </li>
      <li>
        "From challenge 13, and in the deals of those chapters, you may tuck a card between others."
      </li>
    </ul>
    <h3>"Moving cards"</h3>
    <ul>
      <li><strong>"Slide"</strong> " a card by dragging it. It keeps its place in the stack."</li>
      <li>
        <strong>"Spin"</strong> " it by a knob at either end, with the wheel, or with two fingers."
      </li>
      <li><strong>"Restack"</strong> " it with To top or To bottom."</li>
      <li>
        <strong>"Tuck"</strong>
        " it under or over any card that it touches. Cards that go round a hole can each lie on the"
        " next, so that none is on top."
      </li>
      <li>
        <strong>"Find"</strong> " a buried card among your cards, and drag the knob at its middle."
      </li>
    </ul>
    <h3>"Keys"</h3>
    <p>"The keys 1 to 6 select a card. Hold Shift to slide or spin it further."</p>
    <shortcuts.Sheet class="keys" commands={listed_keys}/>
  </dialog.Dialog>
}
