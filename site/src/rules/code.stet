// Writes a layout as a short code of letters and digits, for a link.
//
// People keep their links, so this format mustn't change. It's base32 of these bytes:
// - the number of cards, and then 1 if tucks are allowed
// - for each card, its place in the deck, a bit for each earlier card that it's over, and its x, y
//   and angle in hundredths, two bytes each
// - a CRC-32 of all that, which no change of one character gets past
import codec
import crc
import ./cards { Card, deck }
import ./geometry { Pose }
import ./layout { Layout }
import ./stacking { Stacking }

const base32 = codec.Base32Options { hex: false, padded: false }
const header_size = 2
const card_size = 8
const checksum_size = 4
const most_cards = 6

// The nearest pose that a code can hold exactly.
pub fn rounded(pose: Pose) -> Pose {
  (x, y, degrees) = in_hundredths(pose)
  from_hundredths(x, y, degrees)
}

fn in_hundredths(pose: Pose) -> (i16, i16, u16) {
  turn = hundredths(pose.degrees).floor_mod(36000)
  (i16(hundredths(pose.center.x)), i16(hundredths(pose.center.y)), u16(turn))
}

fn hundredths(number: F64) -> Int {
  (number * 100.0).round().to_int() else panic("no card lies that far away")
}

fn from_hundredths(x: i16, y: i16, degrees: u16) -> Pose {
  Pose.at(F64(x) / 100.0, F64(y) / 100.0, F64(degrees) / 100.0)
}

pub fn write(layout: Layout) -> Text {
  require layout.size() <= most_cards

  var bytes: List<u8> = [u8(layout.size()), u8(Int(layout.allows_tucks))]
  for card, face in layout.cards {
    bytes.push(u8(deck.find(face) else panic("the deck has every card")))
    beneath = layout.positions()[..card].filter(earlier => layout.is_over(card, earlier))
    bytes.push(u8(beneath.sum(earlier => 1 << earlier)))
    (x, y, degrees) = in_hundredths(layout.poses[card])
    for number in [u16.wrap(x), u16.wrap(y), degrees] { bytes.put_be16(number) }
  }

  bytes.put_be32(crc.crc32(0, bytes))
  codec.base32_with(bytes, base32)
}

// It's none unless real cards could lie like that, and this is the very code that they're given.
pub fn read(code: Str) -> Layout? {
  claim if result is some(layout) { write(layout) == code }

  bytes = try codec.from_base32_exact(code, base32)
  size = Int(try bytes.first())
  if size > most_cards or bytes.size != header_size + size * card_size + checksum_size {
    return none
  }

  entries = bytes[header_size..bytes.size - checksum_size].chunks(card_size).list()
  var cards = List<Card>(), poses = List<Pose>()
  for entry in entries {
    cards.push(try deck.get(entry[0]))
    (x, y) = (i16.wrap(try entry.be16(2)), i16.wrap(try entry.be16(4)))
    poses.push(from_hundredths(x, y, try entry.be16(6)))
  }

  stacking = Stacking.from(size, (later, earlier) => (entries[later][1] >> earlier) & 1 == 1)
  layout = try Layout.checked(cards, poses, stacking, allows_tucks: bytes[1] == 1)
  if write(layout) == code { layout } else { none }
}
