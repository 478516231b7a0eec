// Following the steps that Answer gives, word for word.
import test_tabs { css, open_tab }
import ./hands { in_sight, is_solved, lay_on_top }
import ./rules/cards { Card }
import ./rules/code
import ./rules/geometry { Point }
import ./rules/layout { Layout }
import ./rules/samples { card_named }

data SaidSlip { card: Card, under: Card }
data Said { order: List<Card>, slips: List<SaidSlip> }

fn cards_in(sentence: Str) -> List<Card> {
  words = sentence.replace(",", " ").words().list().map(word => "{word}")
  words.filter(word => cards.deck.any(card => card.short_name() == word)).map(it => card_named(it))
}

fn read_steps(text: Str) -> Said {
  sentences = text.split('.').list()
  var slips = List<SaidSlip>()
  for sentence in sentences[1..] {
    named = cards_in(sentence)
    for at in 1..named.size { slips.push(SaidSlip { card: named[0], under: named[at] }) }
  }

  Said { order: cards_in(sentences[0]), slips }
}

// In this weave, the 10♦ only just misses the 5♦.
const near_miss =
  "AYAR2AH7HAF3QZAACEAQMQANJBMKYBIA542PZYADEASAP7NICBUGW3AOB4ITAAZAAK6BQCYBFTXTI2SAXLEX2TI"

fn layout_of(written: Str) -> Layout { code.read(written) else panic("it's no code") }

test "a homemade weave is solved with one card a little too far up" with test_tabs {
  set_time_limit(2m)
  too_far = each(1.0, 0.0, 0.3, 2.0)
  answer = layout_of(near_miss)
  tab = open_tab("/?challenge=own-{near_miss}")
  for button in ["Hint", "Answer"] { tab.click(button) }
  said = read_steps(tab.texts(css(".coach p"))[0])
  for card in said.order {
    place = answer.poses[answer.cards.find(card) else panic("the answer has no such card")]
    lay_on_top(tab, card, place.shifted(Point {
      y: if card == card_named("10♦") { -too_far } else { 0.0 },
    }))
  }

  for slip in said.slips {
    tab.click(slip.card.name())
    tab.click("Slip under {slip.under.name()}")
  }

  expect is_solved(tab) and in_sight(tab) == "5 5 3 6"
}
