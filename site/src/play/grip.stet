// Follows the pointers that are holding a card, and says where they've taken it.
import ../rules/footprint { card_height }
import ../rules/geometry { Point, Pose }
import ../rules/mat { is_on_mat, mat_radius, overhang, pushed_onto_mat }

// The knobs that spin a card stand off its two ends.
pub const spin_knobs = [Point { y: -card_height / 2.0 - 7.5 }, Point { y: card_height / 2.0 + 7.5 }]

// A press this near to a knob's center takes the knob, in millimeters.
pub const knob_reach = 8.0

// The rim holds a card back until it has been pulled this much further.
const rim_strength = 14.0

// A press that strays less than this is a tap, and leaves the card where it is.
const tap_radius = 0.8

pub type Hold = slide | spin

data Pointer { id: Int, at: Point }

pub type Grip {
  pub readonly card: Int,
  pub readonly has_moved: Bool = false,
  hold: Hold,
  pointers: List<Pointer>,
  start: Pose,
  // Where the card would be if the mat had no rim.
  loose: Pose,
}

pub fn Grip.new(card: Int, pose: Pose, hold: Hold, id: Int, at: Point) -> Grip {
  Grip { card, hold, pointers: [Pointer { id, at }], start: pose, loose: pose }
}

pub fn Grip.pose(self) -> Pose {
  match @hold {
    :slide => held_by_rim(@loose)
    :spin => spun_in_place(@start, @loose.degrees - @start.degrees)
  }
}

pub fn Grip.has_pointer(self, id: Int) -> Bool { @pointers.any(pointer => pointer.id == id) }

// A second finger twists the card. A third is ignored.
pub fn Grip.add_pointer(edit self, id: Int, at: Point) {
  if @hold == :slide and @pointers.size == 1 and not @has_pointer(id) {
    @pointers.push(Pointer { id, at })
  }
}

// Returns true once the card has been let go.
pub fn Grip.remove_pointer(edit self, id: Int) -> Bool {
  @pointers.retain(pointer => pointer.id != id)
  @pointers.is_empty()
}

pub fn Grip.move_pointer(edit self, id: Int, to: Point) {
  moved = @pointers.find_where(pointer => pointer.id == id) else return
  from = @pointers[moved].at
  if not @has_moved and (to - from).length() < tap_radius { return }
  @has_moved = true
  @pointers[moved].at = to
  if @hold == :spin {
    @loose = @loose.spun(turn_about(@loose.center, from, to))
  } else if @pointers.size == 2 {
    @loose = @loose.shifted((to - from) / 2.0).spun(turn_about(@pointers[1 - moved].at, from, to))
  } else {
    @loose = @loose.shifted(to - from)
  }
}

// The wheel and the keys can spin a card while it's held.
pub fn Grip.spin(edit self, degrees: F64) {
  @has_moved = true
  @loose = @loose.spun(degrees)
}

fn turn_about(pivot: Point, from: Point, to: Point) -> F64 {
  (to - pivot).degrees() - (from - pivot).degrees()
}

// A card can be pulled off the mat, but not so far that it's out of reach.
pub fn held_by_rim(pose: Pose) -> Pose {
  if overhang(pose) <= rim_strength { return pushed_onto_mat(pose) }
  Pose { ..pose, center: pose.center * min(1.0, mat_radius / pose.center.length()) }
}

// Spinning a card never takes it off the mat. It slides inward to make room for its corners.
pub fn spun_in_place(from: Pose, degrees: F64) -> Pose {
  if is_on_mat(from) { pushed_onto_mat(from.spun(degrees)) } else { from.spun(degrees) }
}
