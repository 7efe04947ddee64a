// The frame through which the street is seen, and the gestures that move it.
import page
import extra/gestures
import ../rules/game { Move }
import ../shapes/aim { move_at }
import ../shapes/point { Point }
import ../state/player
import ../state/session
import ../state/viewport
import ./scene { Scene }

// A flick carries on as far as it would have gone in this many milliseconds.
const coasting_ms = 170.0

pub view Street() {
  var pointers = gestures.Pointers()
  var flick = gestures.Flick()
  var taps = gestures.Taps()
  var is_over_target = false
  live scale = viewport.camera.scale()
  live shift = viewport.camera.corner() * -@scale

  task measure {
    await page.watch_rect("#street", found => {
      if found is some(box) { viewport.resize(Point { x: box.width, y: box.height }) }
    })
  }

  fn press(event: PointerEvent) {
    if event.button != 0 { return }
    viewport.hold_still()
    @flick = gestures.Flick()
    @pointers.press(event)
  }

  fn move(event: PointerEvent) {
    @is_over_target = @pointers.count() == 0 and aim(event) is not none
    motion = @pointers.move(event) else return
    @flick.add(motion, event.time_stamp)
    viewport.follow(motion)
  }

  fn lift(event: PointerEvent) {
    if @pointers.lift(event) { return click(event) }
    (x, y) = @flick.speed(event.time_stamp) else return
    viewport.go_to(viewport.camera.middle() - Point { x, y } * (coasting_ms / @scale))
  }

  fn aim(event: PointerEvent) -> Move? {
    move_at(session.game, session.curves, viewport.camera.point_under(Point {
      x: event.x,
      y: event.y,
    }))
  }

  fn click(event: PointerEvent) {
    // The second half of a double click would pull the plug that the first half had just found.
    if not @taps.is_double(event) and aim(event) is some(aimed) { player.play(aimed) }
  }

  <div
    id="street"
    role="application"
    aria-label="The street"
    tabindex="0"
    class.over-target={@is_over_target}
    on.pointerdown={press(event)}
    on.pointermove={move(event)}
    on.pointerup={lift(event)}
    on.pointercancel={@pointers.cancel(event)}
    on.wheel.prevent={viewport.follow(gestures.wheel(event))}
  >
    <div
      class="world"
      style.width="{viewport.camera.street.x * @scale}px"
      style.height="{viewport.camera.street.y * @scale}px"
      style.transform="translate({@shift.x.round()}px, {@shift.y.round()}px)"
    >
      <Scene/>
    </div>
  </div>
}
