// The rules, and how to move the cards.
import icons { Icon }
import widgets/dialog
import widgets/shortcuts
import ../play/commands { card_keys, history_keys }

const listed_keys = card_keys + history_keys

pub view Help(on.close) {
  <dialog.Dialog class="help" aria-label="How to play" on.close={on.close()}>
    <header>
      <h2>"How to play"</h2>
      <button class="ghost icon" aria-label="Close" on.click={on.close()}>
        <Icon name={icons.x}/>
      </button>
    </header>
    <p>
      "Pips are the suit symbols on a card. Overlap the cards until exactly the number that's asked"
      " for shows in each suit."
    </p>
    <ul>
      <li>"Every card has to lie wholly on the mat."</li>
      <li>
        "Every pip has to be wholly seen or wholly hidden. One that's partly covered is ringed."
      </li>
      <li>
        "From challenge 13, and in the deals of those chapters, you may tuck a card between others."
        " In a homemade challenge, that's up to its maker."
      </li>
    </ul>
    <h3>"Moving cards"</h3>
    <ul>
      <li><strong>"Slide"</strong> " a card by dragging it. It keeps its place in the stack."</li>
      <li>
        <strong>"Spin"</strong> " it by a knob at either end, with the wheel, or with two fingers."
      </li>
      <li><strong>"Restack"</strong> " it with To top or To bottom."</li>
      <li>
        <strong>"Tuck"</strong>
        " it under or over any card that it touches. Cards that go round a hole can each lie on the"
        " next, so that none is on top."
      </li>
      <li>
        <strong>"Find"</strong> " a buried card among your cards, and drag the knob at its middle."
      </li>
    </ul>
    <h3>"Hints"</h3>
    <p>
      "Hint says how many pips each card shows in one answer, and Answer shows that answer. Start"
      " over leaves them showing. " <strong>"Play it afresh"</strong>
      " puts the hints away and the cards back in the fan. A hint that you've put away still counts"
      " as taken, so there's no second chance at the star."
    </p>
    <h3>"Making your own"</h3>
    <p>
      "Make your own, in the list of challenges, opens your draft. There's one, and it's kept while"
      " you play other challenges. It has no win and no hints."
    </p>
    <ul>
      <li>
        <strong>"Pick"</strong>
        " five or six different cards with Add a card, Swap card and Remove card, and say whether"
        " tucks are allowed. Undo takes any of this back. Tucks can't be turned off while no"
        " plain stack would look the same."
      </li>
      <li><strong>"Lay out"</strong> " your answer. The request is whatever is in sight."</li>
      <li>
        <strong>"Make it fair."</strong>
        " Keep every card 2.5 mm inside the rim, and every pip, seen or hidden, as far from an edge."
        " A weave's hole needs the same room, and the starting fan mustn't solve it. A pip that's too"
        " near an edge is boxed in blue, and a card that's at fault is outlined."
      </li>
      <li>
        <strong>"Send"</strong>
        " a fair draft with Copy link, or play it with Try it. The link holds the whole challenge,"
        " and later changes to the draft don't affect it."
      </li>
    </ul>
    <p>
      "A homemade challenge starts in the usual fan, and any layout that solves it wins. Hint and"
      " Answer come from the maker's layout. It's remembered among your last 50 deals, and doesn't"
      " count toward the 24."
    </p>
    <h3>"Keys"</h3>
    <p>
      "The keys 1 to 6 select a card. Hold Shift to slide or spin it further. Tab reaches every"
      " button, and the arrows move through the deck when you pick a card."
    </p>
    <shortcuts.Sheet class="keys" commands={listed_keys}/>
  </dialog.Dialog>
}
