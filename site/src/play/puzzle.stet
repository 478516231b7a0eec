// Which challenge is meant, and how an address names it.
import ../rules/campaign { Number }
import ../rules/challenge { Challenge, most_cards }
import ../rules/code
import ../rules/dealer { Style }
import ../rules/judge { survey }
import ../rules/layout { Layout }

pub type Seed = Int where 0 <= it < seed_count
pub const seed_count = 1_000_000

// A homemade challenge is known by the code of its maker's layout.
pub type Puzzle = numbered(Number) | dealt(Style, Seed) | homemade(Text)

// Such as "7", "sharp-1234" or "own-AUAB6AAG…".
pub fn Puzzle.id(self) -> Text {
  match self {
    :numbered(number) => "{number}"
    :dealt(style, seed) => "{style.name}-{seed}"
    :homemade(written) => "own-{written}"
  }
}

// Whether an id is that of a fresh deal or a homemade challenge. Those have a hyphen, and a number
// has none. Every move asks this of every saved id, so it doesn't read the rest.
pub fn is_deal(id: Text) -> Bool { id.has('-') }

pub fn Puzzle.from_id(id: Str) -> Puzzle? {
  if id.strip_prefix("own-") is some(written) { return :homemade(written) }
  (first, rest) = id.cut('-')
  seed = rest else return :numbered(try Number.of(try first.to_int()))
  :dealt(try Style.from_name(first), try Seed.of(try seed.to_int()))
}

// The challenge that a draft makes, if it's fair. The code is read back as a friend's page would
// read it, so no link is offered that opens anything else.
pub fn Puzzle.from_draft(draft: Layout) -> Puzzle? {
  require draft.size() <= most_cards
  claim if result is some(puzzle) {
    puzzle is :homemade(_)
      and puzzle.challenge() is some(opened)
      and is_permutation(opened.start.cards, draft.cards)
      and opened.goal == survey(draft).visible()
      and opened.start.allows_tucks == draft.allows_tucks
  }

  puzzle = Puzzle.homemade(code.write(draft))
  read_back = try puzzle.challenge()
  if read_back.answer == draft and read_back.goal == survey(draft).visible() {
    puzzle
  } else {
    none
  }
}

pub fn Puzzle.challenge(self) -> Challenge? {
  match self {
    :numbered(number) => campaign.numbered(number)
    :dealt(style, seed) => dealer.deal(style, seed)
    :homemade(written) => Challenge.from_answer(try code.read(written))
  }
}

pub fn Puzzle.style(self) -> Style? {
  match self {
    :numbered(number) => campaign.style_of(number)
    :dealt(style, _) => style
    :homemade(_) => none
  }
}

pub fn Puzzle.title(self) -> Text {
  match self {
    :numbered(number) => "Challenge {number}"
    :dealt(_, seed) => "Deal {seed}"
    :homemade(_) => "Homemade challenge"
  }
}

test "an id reads back" (puzzle: Puzzle) { expect Puzzle.from_id(puzzle.id()) == puzzle }

test "every id but a numbered challenge's is a deal's" (puzzle: Puzzle) {
  expect is_deal(puzzle.id()) == (puzzle is not :numbered(_))
}

expect Puzzle.from_id(each("", "0", "25", "-1", "sharp", "sharp-", "sharp--1", "blunt-1")) is none
