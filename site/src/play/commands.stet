// What the buttons and the keys can do to the cards.
import widgets/shortcuts { Command, Keys }
import ../rules/geometry { Point }
import ../rules/stacking { Way }
import ./moves { Revision }
import ./play { Play }

pub type Action =
  | select(Int)
  | let_go
  | nudge(Point)
  | spin(F64)
  | restack(Way)
  | tuck(Int)
  | undo
  | redo
  | start_over
  | revise(Revision)

pub fn apply(edit play: Play, action: Action) {
  match action {
    :select(card) => play.select(card)
    :let_go => if play.is_holding() { play.cancel() } else { play.select(none) }
    :nudge(offset) => play.nudge(offset)
    :spin(degrees) => play.spin(degrees)
    :restack(way) => play.restack(way)
    :tuck(other) => play.tuck(other)
    :undo => play.undo()
    :redo => play.redo()
    :start_over => play.start_over()
    :revise(revision) => play.revise(revision)
  }
}

fn key(keys: Keys, label: Str, take id: Action) -> Command<Action> { Command { id, label, keys } }

pub const history_keys: List<Command<Action>> = [
  key("mod+z", "Undo", :undo),
  key("mod+shift+z", "Redo", :redo),
]

pub const card_keys: List<Command<Action>> = [
  key("left", "Slide left", :nudge(Point { x: -1 })),
  key("right", "Slide right", :nudge(Point { x: 1 })),
  key("up", "Slide up", :nudge(Point { y: -1 })),
  key("down", "Slide down", :nudge(Point { y: 1 })),
  key("q", "Spin left", :spin(-1)),
  key("e", "Spin right", :spin(1)),
  key("t", "To top", :restack(:up)),
  key("b", "To bottom", :restack(:down)),
  key("escape", "Let go", :let_go),
]

// With Shift, a slide is 10 mm and a spin is 15°.
fn with_shift(command: Command<Action>) -> Command<Action>? {
  larger: Action = match command.id {
    :nudge(offset) => :nudge(offset * 10.0)
    :spin(degrees) => :spin(degrees * 15.0)
    else => return none
  }

  key("shift+{command.keys}", command.label, larger)
}

// With no card selected, the arrows are left to scroll the page.
pub fn keys_for(play: Play) -> List<Command<Action>> {
  picks = play.layout.positions().map(card => key("{card + 1}", "Select", :select(card)))
  if play.selected is none { return picks + history_keys }
  picks + history_keys + card_keys + card_keys.filter_map(with_shift)
}
