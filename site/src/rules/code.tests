import ../testing/samples { draft_a, tangle }
import ./campaign

const alphabet = "ABCDEFGHIJKLMNOPQRSTUVWXYZabcdefghijklmnopqrstuvwxyz0123456789"

// This was worked out apart from the code above, from the comment that gives the format.
test "old codes still give the same layout" {
  code = "AUAB6AAGIAAAAAAAEEAQMQAAAAAAAFQDAZAAAAAAAACQP6OAAAAAAAAKB4DEAAAAAAAMPUXFBY"
  expect write(draft_a()) == code and read(code) == draft_a()
}

test "every numbered answer reads back exactly, weaves and all" {
  answer = campaign.numbered(each(1..=campaign.last_number)).answer
  expect read(write(answer)) == answer
}

test "a layout reads back exactly once its poses are rounded" (seed: u32) {
  var layout = tangle(seed)
  for card in layout.positions() { layout.place(card, rounded(layout.poses[card])) }
  expect read(write(layout)) == layout
}

test "rounding moves a card by a hair, and only once" (x: i16, y: i16, degrees: i32) {
  pose = Pose.at(F64(x) / 337.0, F64(y) / 337.0, F64(degrees) / 777.0)
  once = rounded(pose)
  expect rounded(once) == once and (once.center - pose.center).length() < 0.008
  expect ((once.degrees - pose.degrees + 180.0).floor_mod(360.0) - 180.0).abs() < 0.006
}

test "a code that's cut short, made longer or has any one character changed is refused" {
  code = write(if each(true, false) { draft_a() } else { campaign.numbered(19).answer })
  for at in 0..code.size {
    expect read(code[..at]) is none
    for letter in alphabet.chars {
      changed = "{code[..at]}{letter}{code[at + 1..]}"
      expect changed == code or read(changed) is none
      expect read("{code}{letter}") is none
    }
  }
}

test "a code that's forged with a good checksum is read or refused, and never panics" (
  changes: List<(u8, u8)>,
) {
  whole = codec.from_base32(write(campaign.numbered(19).answer)) else panic("not base32")
  var bytes: List<u8> = copy whole[..whole.size - checksum_size]
  for (at, byte) in changes { bytes[Int(at) % bytes.size] = byte }
  bytes.put_be32(crc.crc32(0, bytes))
  forged = codec.base32_with(bytes, base32)
  expect if read(forged) is some(layout) { write(layout) == forged } else { not changes.is_empty() }
}
