// Which card is over which. Cards are known here by their positions in the hand.
//
// A list from bottom to top wouldn't do, since tucked cards can form a loop, as the flaps of a box
// do. So each pair has an answer of its own.

// A later card is over an earlier one, unless the pair is in `swapped`.
pub type Stacking { swapped: Set<(Int, Int)> = Set() }

pub fn Stacking.new() -> Stacking {
  claim every a: Int, b: Int { result.is_over(a, b) == (a > b) }

  Stacking {}
}

// Asks about each pair once, with the later card first.
pub fn Stacking.from(size: Size, is_over: pure fn(Int, Int) -> Bool) -> Stacking {
  claim every later in 0..size, earlier in 0..later {
    result.is_over(later, earlier) == is_over(later, earlier)
  }

  var stacking = Stacking()
  for later in 0..size {
    invariant every a in 0..size, b in 0..a {
      stacking.is_over(a, b) == (a >= later or is_over(a, b))
    }

    for earlier in 0..later {
      invariant every a in 0..size, b in 0..a {
        stacking.is_over(a, b) == (a > later or (a == later and b >= earlier) or is_over(a, b))
      }

      if not is_over(later, earlier) { stacking.put_over(earlier, later) }
    }
  }

  stacking
}

pub fn Stacking.is_over(self, upper: Int, lower: Int) -> Bool {
  if upper > lower { return not @swapped.has((lower, upper)) }
  upper < lower and @swapped.has((upper, lower))
}

// Of two cards, exactly one is over the other.
pub proof fn one_is_over(stacking: Stacking, a: Int, b: Int) {
  claim (stacking.is_over(a, b) != stacking.is_over(b, a)) == (a != b)
  claim not stacking.is_over(a, a)
}

// Changes one pair, and no other.
pub fn Stacking.put_over(edit self, upper: Int, lower: Int) {
  require upper != lower
  claim @is_over(upper, lower)
  claim every a: Int, b: Int {
    (a == upper and b == lower)
      or (a == lower and b == upper)
      or @is_over(a, b) == (old self).is_over(a, b)
  }

  if upper < lower { @swapped.add((upper, lower)) } else { @swapped.swap_remove((lower, upper)) }
}

// Whether the first card is over the second, the second over the third, and that over the first.
pub fn Stacking.is_loop(self, a: Int, b: Int, c: Int) -> Bool {
  @is_over(a, b) and @is_over(b, c) and @is_over(c, a)
}

pub spec fn has_no_loop(size: Size, stacking: Stacking) -> Bool {
  every a in 0..size, b in 0..size, c in 0..size { not stacking.is_loop(a, b, c) }
}

pub fn Stacking.has_loop(self, size: Size) -> Bool {
  claim result == not has_no_loop(size, self)

  for a in 0..size {
    for b in 0..size {
      for c in 0..size {
        if @is_loop(a, b, c) { return true }
      }
    }
  }

  false
}

// Whether one card is earlier than the other, in a list that has both. It's the earlier if a search
// for either of them finds it, which takes one pass.
pub fn comes_before(order: [Int], card: Int, other: Int) -> Bool {
  order.first_where(it => it == card or it == other) == card
}

expect comes_before([2, 0, 1], 2, 1) and not comes_before([2, 0, 1], 1, 0)

pub type Way = up | down

// Whether a card is over the other, if the way is up, or under it, if that's down.
pub fn Stacking.is_past(self, card: Int, way: Way, other: Int) -> Bool {
  if way == :up { @is_over(card, other) } else { @is_over(other, card) }
}

pub fn Stacking.put_past(edit self, card: Int, way: Way, other: Int) {
  if way == :up { @put_over(card, other) } else { @put_over(other, card) }
}

// Every pair that this card isn't one of is stacked as it was.
pub spec fn keeps_other_pairs(card: Int, before: Stacking, after: Stacking) -> Bool {
  every a: Int, b: Int {
    a == card or b == card or after.is_over(a, b) == before.is_over(a, b)
  }
}

pub spec fn never_turns_back(card: Int, way: Way, before: Stacking, after: Stacking) -> Bool {
  every other: Int {
    if before.is_past(card, way, other) { after.is_past(card, way, other) }
  }
}
