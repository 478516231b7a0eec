// The numbered challenges. All but the first two were picked from the dealer's, and are written out
// so that they stay the same if the dealer changes. Each is given by its answer, and the build
// fails if one of those isn't fair.
import ./cards { Card, Rank, Suit }
import ./challenge { Challenge }
import ./dealer { Style }
import ./geometry { Pose }
import ./layout { Layout }

pub const chapter_size = 6
pub const last_number = 24

pub type Number = Int where 1 <= it <= last_number

const challenges: List<Challenge> = List.filled_by(last_number, at => {
  parse(answers[at], style_of(at + 1)) else panic("challenge {at + 1} isn't fair")
})

pub fn numbered(number: Number) -> Challenge { challenges[number - 1] }

// There's a chapter for each style.
pub fn style_of(number: Number) -> Style { Style.all[(number - 1) / chapter_size] }

pub fn chapter(style: Style) -> List<Number> {
  List.filled_by(chapter_size, at => Int(style) * chapter_size + at + 1)
}

// The cards are listed from the bottom up, each with its x, its y and its angle.
const answers: List<Text> = [
  "2♠ 16 0 0, 4♠ 16 0 0, 3♦ 16 0 0, 6♥ -16 0 0, A♣ 16 0 0",
  "3♥ 0 -28 90, 4♣ 0 -28 90, 6♣ 0 -28 90, 5♦ 0 18 0, 2♠ 0 -28 90",
  "A♠ 26 28 106, 3♣ -29 -12 64, 2♣ 3 0 254, 2♥ -7 -36 130, 6♦ 29 -4 147",
  "2♣ 14 -40 138, A♠ -34 18 94, A♥ 32 -21 265, 4♠ 18 35 356, 2♦ -10 -8 3",
  "2♦ 5 -38 18, 5♣ 5 42 353, 2♥ -17 15 351, 6♦ -38 -22 189, A♠ 15 0 154",
  "6♦ -20 -12 83, 5♣ 34 -18 262, A♣ 41 14 7, 3♠ -6 -9 199, 6♥ -36 27 342",

  "3♠ -47 7 161, 9♣ -3 7 86, 5♣ -17 36 186, 6♥ -7 0 228, 5♦ 35 5 233",
  "7♠ -12 8 20, 7♦ -41 -7 272, 5♣ -35 -15 137, 8♥ 4 8 242, 6♠ -30 17 7",
  "6♦ 28 1 148, 5♦ 37 14 258, 4♣ -32 -23 342, 7♠ 14 20 80, 5♥ -23 -10 73",
  "6♠ 34 34 224, 5♣ -16 23 22, 5♥ -14 -36 296, 8♥ 4 -32 209, 4♦ 2 37 349",
  "8♣ -36 12 40, 4♦ -50 1 181, 7♠ -33 28 233, 6♣ 42 -4 329, 7♥ -17 -36 145",
  "3♣ -20 25 76, 5♠ -29 31 218, 8♦ -13 9 225, 9♥ 38 7 4, 5♥ -7 -45 91",

  "7♦ -25 1 131, 4♥ -3 42 187, 6♥ 37 1 204, 4♣ -23 29 258, 7♠ 27 -29 75, 8♥ -16 -18 169",
  "6♠ 39 -7 214, 8♣ -33 -14 80, 10♠ 0 10 114, 4♥ -21 -33 5, 10♦ 30 19 22, 7♦ -40 9 58",
  "6♣ 17 -31 147, 4♣ 4 39 224, 4♦ 39 -5 100, 4♥ 26 -30 176, 9♥ -38 -28 221, 8♠ 19 34 126",
  "5♠ -28 -29 129, 6♣ 2 -6 209, 4♣ 13 -41 313, 6♦ -37 24 126, 10♦ 23 25 220, 8♥ -3 -40 40",
  "8♠ 38 -2 86, 5♦ 14 -44 296, 7♥ -38 -21 19, 5♣ 0 13 343, 10♣ -42 2 339, 10♥ 37 -3 93",
  "5♦ 43 22 22, 5♥ -8 -40 294, 4♥ 18 -40 26, 7♠ -8 18 173, 10♣ 46 -2 345, 10♦ -31 -25 258",

  "8♣ -15 41 86, 10♥ 42 -5 12, 5♣ 43 -1 187, 5♠ -1 -46 268, 5♥ -43 -4 28, 5♦ -10 43 90",
  "9♣ -3 25 265, 9♦ 10 29 262, 5♦ 2 38 65, 5♥ 40 3 159, 6♠ 10 -40 265, 5♣ -41 0 20",
  "10♦ 42 1 211, 8♣ 4 36 247, 6♥ -42 -16 16, 7♠ -7 42 286, 5♣ 47 11 15, 5♦ 12 -47 287",
  "10♠ 2 47 278, 10♥ -32 -26 215, 7♥ -9 -44 88, 8♠ -39 8 148, 7♦ -1 43 277, 5♣ 45 -7 167",
  "10♠ -38 1 19, 8♠ -41 0 188, 7♣ 37 -12 140, 6♠ -23 -38 259, 8♦ -40 8 2, 8♥ 13 48 255",
  "9♦ 34 24 195, 10♦ 38 -15 179, 5♦ -10 -47 76, 8♠ -45 4 354, 9♥ 12 42 253, 9♣ 45 -12 333",
]

fn parse(answer: Str, style: Style) -> Challenge? {
  var cards = List<Card>(), poses = List<Pose>()
  for entry in answer.split(',') {
    [name, x, y, degrees] = entry.words().list() else return none
    cards.push(try parse_card(name))
    poses.push(Pose.at(try x.to_float(), try y.to_float(), try degrees.to_float()))
  }

  Challenge.from_answer(style.stack(cards, poses))
}

fn parse_card(name: Str) -> Card? {
  suit = try Suit.all.first_where(suit => name.ends_with(suit.symbol))
  index = try name.strip_suffix(suit.symbol)
  Card { rank: try Rank.of(if index == "A" { 1 } else { try index.to_int() }), suit }
}
