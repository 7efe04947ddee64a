// The frame through which the street is seen, and the gestures that move it.
import page
import extra/gestures
import ../rules/grid { Heading }
import ../shapes/aim { move_at }
import ../shapes/point { Point }
import ../state/player
import ../state/presses
import ../state/session
import ../state/viewport
import ./scene { Scene }

// A flick carries on as far as it would have gone in this many milliseconds.
const coasting_ms = 170.0

// With Shift held, an arrow key moves this many cells.
const stride = 5

// The crosshair shows from the first arrow key until the next press of a pointer.
var is_using_keys = false

pub fn steer(event: KeyEvent) {
  if event.ctrl or event.alt or event.meta { return }
  heading: Heading = match event.key {
    "ArrowRight" => :east
    "ArrowDown" => :south
    "ArrowLeft" => :west
    "ArrowUp" => :north
    "+" | "=" => return viewport.zoom_by(1.25)
    "-" => return viewport.zoom_by(0.8)
    else => return
  }

  event.prevent_default()
  @is_using_keys = true
  Window.focus("street")
  viewport.step(heading, if event.shift { stride } else { 1 })
}

fn touch(pressed: Point?) {
  point = pressed else return
  if move_at(session.game, session.curves, point) is some(aimed) { player.play(aimed) }
}

pub view Street() {
  var pointers = gestures.Pointers()
  var flick = gestures.Flick()
  var is_over_target = false
  live scale = viewport.camera.scale()
  live shift = viewport.camera.corner() * -@scale

  task measure {
    await page.watch_rect("#street", found => {
      if found is some(box) { viewport.resize(Point { x: box.width, y: box.height }) }
    })
  }

  fn press(event: PointerEvent) {
    if not presses.pointer_down(event) { return }
    @is_using_keys = false
    @flick = gestures.Flick()
    @pointers.press(event)
  }

  fn move(event: PointerEvent) {
    point = viewport.camera.point_under(Point { x: event.x, y: event.y })
    @is_over_target =
      @pointers.count() == 0 and move_at(session.game, session.curves, point) is not none
    motion = @pointers.move(event) else return
    @flick.add(motion, event.time_stamp)
    viewport.follow(motion)
  }

  fn lift(event: PointerEvent) {
    if @pointers.lift(event) { return touch(presses.pointer_up()) }
    (x, y) = @flick.speed(event.time_stamp) else return
    viewport.coast(Point { x, y } * coasting_ms)
  }

  <div
    id="street"
    role="application"
    aria-label="The street"
    aria-description="The arrow keys move a crosshair, and Enter touches what is under it."
    tabindex="0"
    class.over-target={@is_over_target}
    on.pointerdown={press(event)}
    on.pointermove={move(event)}
    on.pointerup={lift(event)}
    on.pointercancel={@pointers.cancel(event)}
    on.keydown.enter={if @is_using_keys { touch(presses.enter_down(event)) }}
    on.wheel.prevent={viewport.follow(gestures.wheel(event))}
  >
    <div
      class="world"
      style.width="{viewport.camera.street.x * @scale}px"
      style.height="{viewport.camera.street.y * @scale}px"
      style.transform="translate({@shift.x.round()}px, {@shift.y.round()}px)"
    >
      <Scene/>
    </div>
    if @is_using_keys {
      aimed = viewport.camera.focus * @scale + @shift
      <div class="crosshair" style.left="{aimed.x}px" style.top="{aimed.y}px"></div>
    }
  </div>
}
