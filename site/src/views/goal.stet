// What the challenge asks for, beside what's in sight.
import icons { Icon }
import ../rules/cards { Suit }
import ../rules/judge { Counts, Survey }
import ../wording
import ./shapes { SuitIcon }

pub view Request(goal: Counts) {
  <p class="request">
    for at, piece in wording.request(goal) key at {
      if at > 0 { " " }
      <span>{piece}</span>
    }
  </p>
}

pub view Goal(goal: Counts, survey: Survey) {
  <ul class="goal" aria-label="The goal">
    for suit in Suit.all {
      <Tally
        suit={suit}
        wanted={goal.get(suit)}
        visible={survey.visible().get(suit)}
        has_partial={survey.has_partial(suit)}
      />
    }
  </ul>
}

view Tally(suit: Suit, wanted: Int, visible: Int, has_partial: Bool) {
  live is_met = visible == wanted and not has_partial

  <li class="tally {suit.name}" class.met={@is_met}>
    <p class="wanted">
      <strong>"{wanted}"</strong>
      <SuitIcon suit={suit}/>
      <span class="sr-only">" {if wanted == 1 { suit.singular } else { suit.name }} wanted"</span>
    </p>
    <p class="seen">"{visible} in sight"</p>
    <p class="advice">
      if @is_met { <Icon name={icons.check}/> }
      {wording.advice(wanted, visible, has_partial)}
    </p>
  </li>
}
