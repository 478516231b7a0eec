import ../rules/campaign
import ../rules/cards { deck }
import ../rules/code
import ../rules/mat { mat_radius }
import ./hints { Hinting }
import ./progress { Progress }

// The first challenge's fan has the 6♥ at the left and the 4♠, which is card 4, on top at the
// right.
fn first() -> Play { Play(campaign.numbered(1)) }

const on_the_four = Point { x: 50, y: 0 }
const on_the_six = Point { x: -65, y: 0 }

fn slide(edit play: Play, from: Point, to: Point) {
  play.press(1, from)
  play.drag(1, to)
  play.release(1)
}

test "a press selects the card that shows there, and a tap is no move" {
  var play = first()
  slide(edit play, on_the_six, on_the_six)
  expect play.selected == 0 and not play.can_undo()
  slide(edit play, Point { y: 85 }, Point {})
  expect play.selected is none and play.layout == first().layout
}

test "a card that isn't in the hand can't be selected" {
  var play = first()
  play.select(2)
  play.select(each(-1, 5))
  expect play.selected == 2
}

test "a drag is one move, which can be undone and redone" {
  var play = first()
  play.press(1, on_the_four)
  play.drag(1, Point { x: 30 })
  play.drag(1, Point { x: 20 })
  expect play.layout == first().layout and play.shown() != play.layout
  play.release(1)
  moved = copy play.layout
  expect (moved.poses[4].center.x - first().layout.poses[4].center.x).is_near(-30, 1e-9)
  play.undo()
  expect play.layout == first().layout and not play.can_undo()
  play.redo()
  expect play.layout == moved
}

test "a canceled drag leaves no trace, and other moves wait until the card is let go" {
  var play = first()
  play.press(1, on_the_four)
  play.drag(1, Point {})
  play.restack(:down)
  play.nudge(Point { x: 1 })
  play.select(0)
  play.release(2)
  expect play.is_holding() and play.selected == 4
  play.cancel()
  play.release(1)
  expect play.shown() == first().layout and not play.can_undo()
}

test "a buried card is slid by the knob at its middle" {
  var play = first()
  middle = play.layout.poses[2].center
  expect play.layout.card_at(middle) == 3
  play.select(2)
  slide(edit play, middle, middle + Point { y: 20 })
  expect play.layout.poses[2].center == middle + Point { y: 20 }
}

test "a run of small steps is undone at once, but only for one card" {
  var play = first()
  play.select(2)
  play.nudge(Point { y: 1 })
  play.spin(5)
  after_first_card = copy play.layout
  play.select(1)
  play.nudge(Point { y: 1 })
  play.nudge(Point { y: 1 })
  play.undo()
  expect play.layout == after_first_card
  play.undo()
  expect play.layout == first().layout and not play.can_undo()
}

test "starting over can be undone" {
  var play = first()
  slide(edit play, on_the_four, Point {})
  moved = copy play.layout
  play.start_over()
  expect play.layout == first().layout
  play.undo()
  expect play.layout == moved
}

// Copies a challenge's answer from the bottom up, and stops if it's solved early.
fn solved(number: campaign.Number) -> Play {
  var play = Play(campaign.numbered(number))
  answer = copy campaign.numbered(number).answer
  for at, face in answer.cards {
    card = play.layout.cards.find(face) else panic("the answer has another card")
    play.select(card)
    play.restack(:up)
    play.nudge(play.layout.poses[card].center * -1.0)
    play.spin(answer.poses[at].degrees - play.layout.poses[card].degrees)
    play.nudge(answer.poses[at].center)
    if play.is_solved() { return play }
  }

  for other in answer.cards_over(answer.size() - 1) {
    play.tuck(play.layout.cards.find(answer.cards[other]) else panic("the answer has another card"))
  }

  play
}

test "every numbered challenge can be solved with the player's own moves" {
  number = each(1..=campaign.last_number)
  var play = solved(number)
  expect play.is_solved()

  // A weave's loop has to come back from the history.
  if number <= 18 { return }
  play.undo()
  expect not play.is_solved()
  play.redo()
  expect play.is_solved()
}

test "a drag that closes a weave's hole and opens it again leaves the weave as it was" {
  woven = copy campaign.numbered(19).answer
  var play = Play.drafting(woven)
  home = woven.poses[5].center
  play.press(1, home)
  for share in [0.8, 0.4, 0.0] { play.drag(1, home * share) }
  expect play.shown().is_over(4, 5)
  for share in [0.4, 0.8, 1.0] { play.drag(1, home * share) }
  play.release(1)
  expect play.layout.is_over(5, 4) and play.layout.is_over(2, 5) and play.forced_pass is none
}

type Slot = Int where 0 <= it < 6

// There are two pointers, which are told apart by a Bool.
type Input =
  | press(Bool, i8, i8)
  | drag(Bool, i16, i16)
  | release(Bool)
  | cancel
  | select(Slot)
  | nudge(i8, i8)
  | spin(i16)
  | restack(Way)
  | tuck(Slot)
  | undo
  | redo

fn give(edit play: Play, input: Input) {
  match input {
    :press(pointer, x, y) => play.press(Int(pointer), Point { x: F64(x), y: F64(y) })
    :drag(pointer, x, y) => play.drag(Int(pointer), Point { x: F64(x), y: F64(y) })
    :release(pointer) => play.release(Int(pointer))
    :cancel => play.cancel()
    :select(card) => play.select(card)
    :nudge(x, y) => play.nudge(Point { x: F64(x), y: F64(y) })
    :spin(degrees) => play.spin(F64(degrees))
    :restack(way) => play.restack(way)
    :tuck(other) => play.tuck(other)
    :undo => play.undo()
    :redo => play.redo()
  }
}

test "whatever is done, no card is lost, the table can be saved, and all of it can be undone" (
  inputs: List<Input>,
) {
  var play = Play(campaign.numbered(19))
  for input in inputs {
    give(edit play, input)
    expect play.shown().cards == campaign.numbered(19).start.cards
    expect play.shown().poses.all(pose => pose.center.length() < mat_radius + 0.01)
  }

  var saved = Progress()
  saved.record(:numbered(19), play.layout, campaign.numbered(19).goal, Hinting(:unused))
  expect saved.layout(:numbered(19), campaign.numbered(19).start) == play.layout

  play.cancel()
  while play.can_undo() { play.undo() }
  expect play.layout == campaign.numbered(19).start
}

// The model is a list of every layout so far, and a place in it. Two cards are moved in turn, since
// a run of steps by one card would be undone at once.
type Turn = slide(i8, i8) | restack(Way) | tuck(Slot) | start_over | undo | redo

test "undo and redo walk through the layouts that were on the table" (
  turns: List<Turn>,
  allows_tucks: Bool,
) {
  var play = Play(campaign.numbered(if allows_tucks { 19 } else { 7 }))
  var layouts: List<Layout> = [play.layout], at = 0
  for turn in turns {
    play.select(at % 2)
    match turn {
      :slide(x, y) => play.nudge(Point { x: F64(x), y: F64(y) })
      :restack(way) => play.restack(way)
      :tuck(other) => play.tuck(other % play.layout.size())
      :start_over => play.start_over()
      :undo => play.undo()
      :redo => play.redo()
    }

    if turn == :undo {
      at = max(at - 1, 0)
    } else if turn == :redo {
      at = min(at + 1, layouts.size - 1)
    } else if play.layout != layouts[at] {
      at += 1
      layouts.truncate(at)
      layouts.push(play.layout)
    }

    expect play.layout == layouts[at]
    expect play.can_undo() == (at > 0) and play.can_redo() == (at < layouts.size - 1)
  }
}

// A key that's held down or a wheel that's turned, which moves a card in several small steps.
data Sweep { card: Slot, x: Step, y: Step, degrees: Step, steps: Slot }
type Step = Int where -10 <= it <= 10

fn take_step(edit play: Play, sweep: Sweep) {
  play.nudge(Point { x: F64(sweep.x), y: F64(sweep.y) })
  play.spin(F64(sweep.degrees))
}

fn undone(play: Play) -> Layout {
  var earlier = play
  earlier.undo()
  earlier.layout
}

// A card that it comes upon in the same step as it passes another may be named too.
test "a slide names every card that it has gone under, until the next move" (sweeps: List<Sweep>) {
  set_time_limit(2m)
  woven = solved(19)
  var play = Play(campaign.numbered(19), resumed: woven.layout)
  var passed = Set<(Int, Int)>(), met = Set<(Int, Int)>()
  for sweep in sweeps {
    play.select(sweep.card)
    for half in 0..sweep.steps * 2 {
      before = copy play.layout
      if half % 2 == 0 {
        play.nudge(Point { x: F64(sweep.x), y: F64(sweep.y) })
      } else {
        play.spin(F64(sweep.degrees))
      }

      if undone(play) == before { (passed, met) = (Set(), Set()) }
      for upper in 0..6 {
        for lower in play.layout.cards_over(upper) {
          if not play.layout.are_touching(upper, lower) { continue }
          if not before.are_touching(upper, lower) {
            met.add((upper, lower))
          } else if before.is_over(upper, lower) {
            passed.add((upper, lower))
          }
        }

        said = if play.forced_pass is some(pass) and pass.card == upper { pass.past } else { [] }
        gone_under = before.positions().filter(lower => passed.has((upper, lower)))
        named = before.positions().filter(lower => {
          gone_under.has(lower) or (met.has((upper, lower)) and said.has(lower))
        })

        expect said == if gone_under.is_empty() { [] } else { named }
      }
    }
  }
}

test "every win can be got back by Undo" (sweeps: List<Sweep>) {
  var play = solved(1), wins = List<Layout>()
  for sweep in sweeps {
    back = Sweep { ..sweep, x: -sweep.x, y: -sweep.y, degrees: -sweep.degrees }
    for leg in [sweep, back] {
      for _ in 0..leg.steps {
        was_solved = play.is_solved()
        play.select(leg.card)
        take_step(edit play, leg)
        if play.is_solved() and not was_solved { wins.push(play.layout) }
      }
    }
  }

  var history: List<Layout> = [play.layout]
  while play.can_undo() {
    play.undo()
    history.push(play.layout)
  }

  expect wins.all(win => history.has(win))
}

type Pick = Int where 0 <= it < 40
type DraftInput = move(Input) | add(Pick) | swap(Pick) | remove | allow_tucks(Bool) | start_over

fn give_draft(edit play: Play, input: DraftInput) {
  match input {
    :move(move) => give(edit play, move)
    :add(pick) => play.revise(:add(deck[pick]))
    :swap(pick) => play.revise(:swap(deck[pick]))
    :remove => play.revise(:remove)
    :allow_tucks(is_allowed) => play.revise(:allow_tucks(is_allowed))
    :start_over => play.start_over()
  }
}

test "whatever is done to a draft, its code holds it exactly, and all of it can be undone" (
  inputs: List<DraftInput>,
  is_woven: Bool,
) {
  first_layout = if is_woven { campaign.numbered(19).answer } else { draft.first_draft() }
  var play = Play.drafting(first_layout)
  play.select(4)
  for input in inputs {
    give_draft(edit play, input)
    expect draft.from_code(code.write(play.shown())) == play.shown() and not play.is_solved()
  }

  play.cancel()
  last = copy play.layout
  var steps = 0
  while play.can_undo() {
    play.undo()
    steps += 1
  }

  expect play.layout == first_layout
  for _ in 0..steps { play.redo() }
  expect play.layout == last
}

test "the selection follows its card when a removal is undone" {
  var play = Play.drafting(campaign.numbered(19).answer)
  play.select(0)
  play.revise(:remove)
  expect play.selected is none
  play.select(4)
  play.undo()
  expect play.selected == 5
}

test "a challenge's cards can't be revised" {
  var play = Play(campaign.numbered(each(1, 19)))
  play.select(0)
  play.revise(
    each(:add(deck[39]), :swap(deck[39]), :remove, :allow_tucks(true), :allow_tucks(false))
  )
  expect play.layout == play.start() and not play.can_undo()
}

test "a tuck under a card that has been removed does nothing" {
  var play = Play.drafting(campaign.numbered(19).answer)
  play.select(0)
  play.revise(:remove)
  play.select(4)
  before = copy play.layout
  play.tuck(5)
  expect play.layout == before
}
