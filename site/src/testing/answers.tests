// Following the steps that Answer gives, and homemade weaves to follow them for.
import random
import ../rules/cards
import ../rules/challenge { Challenge }
import ../rules/code
import ../rules/geometry { Pose, direction }
import ../rules/layout { Layout }
import ../rules/plain_stack { as_plain_stack }
import ../rules/steps { Contact, Pair, Steps }
import ./samples { answer_of, card_named }

// The steps as a player would take them from Answer's words.
pub fn read_steps(text: Str, answer: Layout) -> Steps {
  sentences = text.split('.').list()
  var slips = List<Pair>()
  for sentence in sentences[1..] {
    named = cards_in(sentence, answer)
    contact: Contact = if sentence.ends_with("if they touch") { :slight } else { :firm }
    for at in 1..named.size {
      slips.push(Pair { upper: named[at], lower: named[0], contact })
    }
  }

  Steps { order: cards_in(sentences[0], answer), slips }
}

fn cards_in(sentence: Str, answer: Layout) -> List<Int> {
  words = sentence.replace(",", " ").words().list().map(word => "{word}")
  names = words.filter(word => cards.deck.any(card => card.short_name() == word))
  names.map(name => answer.cards.find(card_named(name)) else panic("the answer has no {name}"))
}

// Lays the answer's cards at these poses. Each slip has to be one that the page offers just then.
pub fn follow(steps: Steps, answer: Layout, poses: [Pose]) -> Layout {
  expect steps.order.sorted() == answer.positions()
  var table = Layout(answer.cards, poses, answer.allows_tucks)
  for card in steps.order { table.restack(card, :up) }
  for slip in steps.slips {
    are_touching = table.are_touching(slip.lower, slip.upper)
    if slip.contact == :slight and not are_touching { continue }
    expect are_touching and table.is_over(slip.lower, slip.upper)
    table.tuck(slip.lower, :down, slip.upper)
  }

  table
}

pub fn layout_of(written: Str) -> Layout { code.read(written) else panic("it's no code") }

// In this weave, the 10♦ only just misses the 5♦.
pub fn near_miss() -> Layout {
  layout_of(
    "AYAR2AH7HAF3QZAACEAQMQANJBMKYBIA542PZYADEASAP7NICBUGW3AOB4ITAAZAAK6BQCYBFTXTI2SAXLEX2TI"
  )
}

// A maker tucks the cards of a weave, and slides them by up to `reach`. Each change that leaves it
// fair is kept, and makes the next of these challenges.
pub fn homemade(seed: Int, reach: F64, stays_woven: Bool) -> List<Challenge> {
  var rng = random.new(seed)
  start = if seed % 2 == 0 { near_miss() } else { answer_of(19 + seed / 2 % 6) }
  var made: List<Challenge> = [Challenge.from_answer(start) else panic("it isn't fair")]
  for _ in 0..120 {
    var next = copy made[made.size - 1].answer
    (card, other) = (rng.below(6), rng.below(6))
    if rng.chance(0.3) and next.are_touching(card, other) {
      next.tuck(card, if next.is_over(card, other) { :down } else { :up }, other)
    } else {
      shift = direction(rng.float() * 360.0) * rng.float() * reach
      next.place(card, next.poses[card].shifted(shift).spun(rng.float() * 10.0 - 5.0))
    }

    if stays_woven and as_plain_stack(next) is not none { continue }
    made.push(Challenge.from_answer(next) else continue)
  }

  made
}
