// Where the player is looking, and the ways to move that.
import extra/gestures { Motion }
import ../rules/grid { Heading }
import ../shapes/camera { Camera, widest_zoom }
import ../shapes/point { Point, center_of, middle_of, street_size }
import ./session

const glide_ms = 550.0

// The whole street has no one level of zoom, since that changes with the frame.
type Zoom = whole_street | level(F64)

var frame = Point { x: 900.0, y: 600.0 }
var focus: Point? = none
var wanted_zoom = Zoom.level(1.0)

// Whether the latest glide came of a flick.
var was_flicked = false

// How often she has moved the view herself.
pub var times_steered = 0

live street = street_size(session.fair.ground)
live zoom_to_see_all = Camera { frame: @frame, street: @street }.zoom_to_see_all()

// Seeing more than a patch is the reward for winning. Another tab can start the fair again at any
// moment, so the limit is applied as the zoom is read.
live least_zoom = if session.game.is_won { @zoom_to_see_all } else { widest_zoom }
live zoom = max(level_of(@wanted_zoom), @least_zoom)

// She arrives at the Ferris wheel, which every fair has.
live entrance = middle_of(
  session.fair.fixtures.first_where(it => it.role == :appliance(:wheel))?.plot
    else session.fair.ground
)

pub live camera = Camera {
  frame: @frame,
  street: @street,
  focus: @focus else @entrance,
  zoom: @zoom,
}

pub live is_standing_back = @zoom < widest_zoom

fn level_of(wanted: Zoom) -> F64 {
  match wanted {
    :whole_street => @zoom_to_see_all
    :level(level) => level
  }
}

// Zooming in and out again may not come back to quite the same number.
fn zoom_at(level: F64) -> Zoom {
  if level - @zoom_to_see_all < 1e-9 { :whole_street } else { :level(level) }
}

pub fn enter() {
  glide.stop()
  @focus = none
  @wanted_zoom = :level(1.0)
}

pub fn resize(size: Point) {
  if size.x > 0.0 and size.y > 0.0 { @frame = size }
}

// She's moving the view herself.
fn take_over() {
  glide.stop()
  @times_steered += 1
}

pub fn follow(motion: Motion) {
  take_over()
  var moved = copy @camera
  moved.drag(
    Point { x: motion.x, y: motion.y },
    Point { x: motion.dx, y: motion.dy },
    motion.scale,
    @least_zoom,
  )
  @focus = moved.focus
  @wanted_zoom = zoom_at(moved.zoom)
}

// Moves the focus by whole cells, so that the keys can land it on any plug.
pub fn step(heading: Heading, cells: Int) {
  take_over()
  var moved = copy @camera
  moved.look_at(center_of(moved.focus.cell().toward(heading, steps: cells)))
  @focus = moved.focus
}

// The focus stays put, since the crosshair is on it.
pub fn zoom_by(growth: F64) {
  take_over()
  var moved = copy @camera
  moved.zoom_by(growth, @least_zoom)
  @wanted_zoom = zoom_at(moved.zoom)
}

pub fn go_to(target: Point, delay: Duration = 0s) {
  glide(target, :level(if @is_standing_back { 1.0 } else { @zoom }), delay)
}

pub fn coast(pixels: Point) {
  target = @camera.middle() - pixels / @camera.scale()
  glide(target.clamped(Point {}, @street), @wanted_zoom, 0s, is_flick: true)
}

// Stops the street if it's still sliding after a flick, and returns whether it was.
pub fn stop_coasting() -> Bool {
  if not (glide.running and @was_flicked) { return false }
  glide.stop()
  @wanted_zoom = zoom_at(@zoom)
  true
}

pub fn stand_back(delay: Duration = 0s) { glide(@street / 2.0, :whole_street, delay) }

action glide(target: Point, target_zoom: Zoom, delay: Duration, is_flick: Bool = false) {
  restart if running

  @was_flicked = is_flick
  await sleep(delay)
  (from, from_zoom) = (@camera.middle(), @zoom)
  if not Window.matches_media("(prefers-reduced-motion: reduce)") {
    start = await Window.next_frame()
    loop {
      left = 1.0 - (await Window.next_frame() - start) / glide_ms
      if left <= 0.0 { break }
      @focus = target + (from - target) * left.powi(3)
      to_zoom = level_of(target_zoom)
      @wanted_zoom = :level(to_zoom + (from_zoom - to_zoom) * left.powi(3))
    }
  }

  @focus = target
  @wanted_zoom = target_zoom
}
