// Following the steps that Answer gives, word for word.
import random
import test_tabs { css, open_tab }
import ./rules/campaign
import ./rules/cards { Card }
import ./rules/challenge { Challenge }
import ./rules/code
import ./rules/dealer
import ./rules/geometry { Point, Pose, direction }
import ./rules/judge { solves }
import ./rules/layout { Layout }
import ./testing/hands { in_sight, is_solved, lay_on_top }
import ./testing/samples { card_named }
import ./wording

data SaidSlip { card: Card, under: Card, is_if_they_touch: Bool }
data Said { order: List<Card>, slips: List<SaidSlip> }

fn cards_in(sentence: Str) -> List<Card> {
  words = sentence.replace(",", " ").words().list().map(word => "{word}")
  words.filter(word => cards.deck.any(card => card.short_name() == word)).map(it => card_named(it))
}

fn read_steps(text: Str) -> Said {
  sentences = text.split('.').list()
  var slips = List<SaidSlip>()
  for sentence in sentences[1..] {
    named = cards_in(sentence)
    is_if_they_touch = sentence.ends_with("if they touch")
    for at in 1..named.size {
      slips.push(SaidSlip { card: named[0], under: named[at], is_if_they_touch })
    }
  }

  Said { order: cards_in(sentences[0]), slips }
}

// In this weave, the 10♦ only just misses the 5♦.
const near_miss =
  "AYAR2AH7HAF3QZAACEAQMQANJBMKYBIA542PZYADEASAP7NICBUGW3AOB4ITAAZAAK6BQCYBFTXTI2SAXLEX2TI"

fn layout_of(written: Str) -> Layout { code.read(written) else panic("it's no code") }

test "a homemade weave is solved with one card a little too far up" with test_tabs {
  set_time_limit(2m)
  too_far = each(1.0, 0.0, 0.3, 2.0)
  answer = layout_of(near_miss)
  tab = open_tab("/?challenge=own-{near_miss}")
  for button in ["Hint", "Answer"] { tab.click(button) }
  said = read_steps(tab.texts(css(".coach p"))[0])
  for card in said.order {
    place = answer.poses[answer.cards.find(card) else panic("the answer has no such card")]
    lay_on_top(tab, card, place.shifted(Point {
      y: if card == card_named("10♦") { -too_far } else { 0.0 },
    }))
  }

  for slip in said.slips {
    tab.click(slip.card.name())
    tab.click("Slip under {slip.under.name()}")
  }

  expect is_solved(tab) and in_sight(tab) == "5 5 3 6"
}

// Each slip has to be one that the page offers just then.
fn follow(said: Said, answer: Layout, poses: [Pose]) -> Layout {
  places = said.order.filter_map(card => answer.cards.find(card))
  var table = Layout(said.order, places.map(at => poses[at]), answer.allows_tucks)
  for slip in said.slips {
    (some(card), some(other)) = (said.order.find(slip.card), said.order.find(slip.under))
      else panic("a slip names a card that wasn't laid")
    if slip.is_if_they_touch and not table.are_touching(card, other) { continue }
    expect table.are_touching(card, other) and table.is_over(card, other)
    table.tuck(card, :down, other)
  }

  table
}

// No corner is over 53 mm from a card's center, so 2.69° moves none by more than 2.5 mm.
fn misplacings(pose: Pose) -> List<Pose> {
  shifts = List.filled_by(8, at => pose.shifted(direction(F64(at) * 45.0 + pose.degrees) * 2.499))
  shifts + [pose, pose.spun(2.69), pose.spun(-2.69)]
}

fn expect_steps_to_have_slack(challenge: Challenge) {
  answer = challenge.answer
  said = read_steps(wording.stacking(answer))
  expect said.order.size == answer.size() and answer.cards.all(card => said.order.has(card))
  for card, place in answer.poses {
    for pose in misplacings(place) {
      var poses = copy answer.poses
      poses[card] = pose
      expect solves(follow(said, answer, poses), challenge.goal)
    }
  }
}

test "the steps solve a numbered challenge or a deal with any one card 2.5 mm out" {
  expect_steps_to_have_slack(
    if each(true, false) {
      campaign.numbered(each(1..=campaign.last_number))
    } else {
      dealer.deal(:woven, each(0..8)) else panic("nothing was dealt")
    }
  )
}

// A maker tucks and nudges the cards of a weave, and keeps each change that leaves it fair.
fn homemade(seed: Int) -> Challenge {
  var rng = random.new(seed)
  start = if seed % 2 == 0 {
    layout_of(near_miss)
  } else {
    campaign.numbered(19 + seed / 2 % 6).answer
  }

  var made = Challenge.from_answer(start) else panic("it isn't fair")
  for _ in 0..120 {
    var next = copy made.answer
    (card, other) = (rng.below(6), rng.below(6))
    if rng.chance(0.3) and next.are_touching(card, other) {
      next.tuck(card, if next.is_over(card, other) { :down } else { :up }, other)
    } else {
      shift = direction(rng.float() * 360.0) * rng.float() * 8.0
      next.place(card, next.poses[card].shifted(shift).spun(rng.float() * 10.0 - 5.0))
    }

    made = Challenge.from_answer(next) else continue
  }

  made
}

test "the steps solve a homemade challenge with any one card 2.5 mm out" {
  expect_steps_to_have_slack(homemade(each(0..60)))
}

// Each of three aces overlaps the next by less than 2.5 mm, so any one slip may have nothing to do.
test "a weave that only just holds together opens, and its slip is for cards that touch" {
  answer = layout_of("AUAR6AAQMH6TSBZNDYARAYP5HEDS2AADCBQ72OIHFUFAP5WQCHTS42AUBP2GT5ILOBLRNQTMM4")
  expect wording.stacking(answer).ends_with("Then slip the A♦ under the A♥, if they touch.")
  expect_steps_to_have_slack(Challenge.from_answer(answer) else panic("it isn't fair"))
}
