// The table that's played on. It turns pointer events into millimeters, and the rules say what
// they've touched.
import ../game
import ../play/hints { pose_in_answer }
import ../rules/geometry { Point }
import ./cheer { Cheer }
import ./marks { Faults, Shortfalls, Target }
import ./picture { Cards, Lettering, Mat }
import ./selection { Selection }

// The picture leaves room round the mat for the knobs.
const table_size = 212.0

const degrees_per_wheel_pixel = 0.03

pub view Table() {
  <svg
    class="table"
    class.moving={game.play.is_moving()}
    viewBox="{-table_size / 2.0} {-table_size / 2.0} {table_size} {table_size}"
    role="img"
    aria-label="The mat"
    on.pointerdown={if event.button == 0 { game.act(it => it.press(event.id, spot(event))) }}
    on.pointermove={if game.play.is_holding() { game.act(it => it.drag(event.id, spot(event))) }}
    on.pointerup={game.act(it => it.release(event.id))}
    on.pointercancel={game.act(it => it.cancel())}
    on.wheel={spin_by_wheel(event)}
  >
    <Mat/>
    <Lettering
      top="Every pip wholly seen or wholly hidden"
      bottom="Drag to slide · Turn a knob to spin"
    />
    <Cards layout={game.layout} name="table"/>
    if game.hints_showing == :picture
        and game.play.challenge is some(challenge)
        and game.play.selected is some(card) {
      face = game.layout.cards[card]
      <Target card={face} pose={pose_in_answer(challenge, face)}/>
    }
    <Faults layout={game.layout} survey={game.survey}/>
    if game.review is some(review) { <Shortfalls layout={game.layout} review={review}/> }
    if game.is_solved { <Cheer layout={game.layout} survey={game.survey}/> }
    if game.play.selected is some(card) { <Selection layout={game.layout} card={card}/> }
  </svg>
}

fn spot(event: PointerEvent) -> Point {
  Point { x: event.x / event.width - 0.5, y: event.y / event.height - 0.5 } * table_size
}

// With Ctrl, the wheel zooms the page as usual.
fn spin_by_wheel(event: PointerEvent) {
  if game.play.selected is none or event.ctrl { return }
  event.prevent_default()
  game.act(it => it.spin(event.dy * degrees_per_wheel_pixel))
}
