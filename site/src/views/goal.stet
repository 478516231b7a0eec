// What the challenge asks for, beside what's in sight.
import icons { Icon }
import ../rules/cards { Suit }
import ../rules/judge { Counts }
import ../wording
import ./shapes { SuitIcon }

pub view Goal(goal: Counts, visible: Counts) {
  <ul class="goal" aria-label="The goal">
    for suit in Suit.all {
      <Tally suit={suit} wanted={goal.get(suit)} visible={visible.get(suit)}/>
    }
  </ul>
}

view Tally(suit: Suit, wanted: Int, visible: Int) {
  <li class="tally {suit.name}" class.met={visible == wanted}>
    <p class="wanted">
      <strong>"{wanted}"</strong>
      <SuitIcon suit={suit}/>
      <span class="sr-only">" {suit.name} wanted"</span>
    </p>
    <p class="seen">"{visible} in sight"</p>
    <p class="advice">
      if visible == wanted { <Icon name={icons.check}/> }
      {wording.advice(wanted, visible)}
    </p>
  </li>
}
