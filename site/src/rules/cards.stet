// The deck: which cards there are, and where their pips are printed.
import ./geometry { Pose }

pub table Suit | singular: Str | symbol: Str {
  hearts       | "heart"       | "♥"
  clubs        | "club"        | "♣"
  diamonds     | "diamond"     | "♦"
  spades       | "spade"       | "♠"
}

// The deck has no court cards, so a rank is also a number of pips.
pub type Rank = Int where 1 <= it <= 10

pub data Card { rank: Rank, suit: Suit }

// Suit by suit, from the ace up.
pub const deck: List<Card> =
  List.filled_by(40, at => Card { rank: at % 10 + 1, suit: Suit.all[at / 10] })

// What's printed in the card's corner.
pub fn Card.index(self) -> Text {
  if @rank == 1 { "A" } else { "{@rank}" }
}

pub fn Card.short_name(self) -> Text { "{@index()}{@suit.symbol}" }

pub fn Card.name(self) -> Text {
  if @rank == 1 { "ace of {@suit.name}" } else { "{@rank} of {@suit.name}" }
}

const column = 16.0
const end_row = 30.0

// Where the pips are, from the card's center. Those in its lower half are upside down.
pub fn Card.pips(self) -> List<Pose> {
  claim result.size == @rank

  spots(@rank).map(((x, y)) => Pose.at(x * column, y * end_row, if y > 0.0 { 180 } else { 0 }))
}

// The usual patterns, on a grid that runs from -1 to 1 each way.
fn spots(rank: Rank) -> List<(F64, F64)> {
  third = 1.0 / 3.0
  four: List<(F64, F64)> = [(-1, -1), (1, -1), (-1, 1), (1, 1)]
  six = four + [(-1, 0), (1, 0)]
  two_columns = four + [(-1, -third), (1, -third), (-1, third), (1, third)]
  match rank {
    1 => [(0, 0)]
    2 => [(0, -1), (0, 1)]
    3 => [(0, -1), (0, 0), (0, 1)]
    4 => four
    5 => four + [(0, 0)]
    6 => six
    7 => six + [(0, -0.5)]
    8 => six + [(0, -0.5), (0, 0.5)]
    9 => two_columns + [(0, 0)]
    else => two_columns + [(0, -2.0 * third), (0, 2.0 * third)]
  }
}

expect Card { rank: 1, suit: :clubs }.name() == "ace of clubs"
expect Card { rank: 10, suit: :hearts }.short_name() == "10♥"
