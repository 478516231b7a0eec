import ../testing/samples { card_named, draft_a, tangle }
import ./cards
import ./geometry { direction }
import ./judge { Counts, survey }
import ./mat { room_toward }

test "a swapped card takes the old one's place" {
  next = swapped(draft_a(), 3, card_named("4♥")) else panic("refused")
  expect next.poses == draft_a().poses and survey(next).visible() == Counts { hearts: 2, clubs: 1 }
}

test "a hand stays five or six different cards" {
  six = added(draft_a(), card_named("9♣")) else panic("refused")
  expect added(draft_a(), card_named("4♠")) is none and added(six, card_named("10♣")) is none
  expect swapped(draft_a(), 3, card_named("4♠")) is none and removed(draft_a(), 0) is none
  expect removed(six, 5) == draft_a()
}

test "any card can be taken from a weave, and another added, and the rest lie as they did" (
  seed: u32,
) {
  before = tangle(seed)
  spare =
    cards.deck.first_where(face => not before.cards.has(face)) else panic("the deck is used up")
  after = (if before.size() == 6 { removed(before, Int(seed) % 6) } else { added(before, spare) })
    else panic("refused")
  for a, face in before.cards {
    now = after.cards.find(face) else continue
    expect after.poses[now] == before.poses[a]
    for b, other in before.cards {
      if after.cards.find(other) is some(at) {
        expect after.is_over(now, at) == before.is_over(a, b)
      }
    }
  }
}

test "a card that's only just on the mat stays on it when it's rounded" (bearing: u16, turn: u16) {
  (outward, degrees) = (direction(F64(bearing) / 7.0), F64(turn) / 7.0)
  pose = Pose { center: outward * (room_toward(outward, degrees) - 1e-6), degrees }
  expect is_on_mat(settled(pose)) and rounded(settled(pose)) == settled(pose)
  expect (settled(pose).center - pose.center).length() < 0.1
}

test "a saved draft is refused if no maker could have left it" {
  expect from_code(code.write(first_draft())) == first_draft()
  expect from_code(code.write(draft_a(six: -96.0))) == draft_a(six: -96.0)
  expect from_code(code.write(draft_a(six: -120.0))) is none
  expect from_code(code.write(Layout([], [], allows_tucks: false))) is none
}
