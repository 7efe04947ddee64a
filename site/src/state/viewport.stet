// Where the player is looking, and the ways to move that.
import extra/gestures { Motion }
import ../rules/grid { Heading }
import ../shapes/camera { Camera, widest_zoom }
import ../shapes/point { Point, center_of, middle_of, street_size }
import ./presses
import ./session

const glide_ms = 550.0

var frame = Point { x: 900.0, y: 600.0 }
var focus: Point? = none
var wanted_zoom = 1.0

// Seeing more than a patch is the reward for winning. Another tab can start the fair again at any
// moment, so the limit is applied as the zoom is read.
live zoom = if session.game.is_won { @wanted_zoom } else { max(@wanted_zoom, widest_zoom) }

// She arrives at the Ferris wheel, which every fair has.
live entrance = middle_of(
  session.fair.fixtures.first_where(it => it.role == :appliance(:wheel))?.plot
    else session.fair.ground
)

pub live camera = Camera {
  frame: @frame,
  street: street_size(session.fair.ground),
  focus: @focus else @entrance,
  zoom: @zoom,
}

live least_zoom = if session.game.is_won { @camera.zoom_to_see_all() } else { widest_zoom }
pub live is_standing_back = @zoom < widest_zoom

pub fn enter() {
  glide.stop()
  @focus = none
  @wanted_zoom = 1.0
}

pub fn resize(size: Point) {
  if size.x > 0.0 and size.y > 0.0 { @frame = size }
}

// She's moving the view herself.
fn take_over() {
  glide.stop()
  presses.forget()
}

pub fn follow(motion: Motion) {
  take_over()
  var moved = copy @camera
  moved.drag(
    Point { x: motion.x, y: motion.y },
    Point { x: motion.dx, y: motion.dy },
    motion.scale,
    @least_zoom,
  )
  @focus = moved.focus
  @wanted_zoom = moved.zoom
}

// Moves the focus by whole cells, so that the keys can land it on any plug.
pub fn step(heading: Heading, cells: Int) {
  take_over()
  var moved = copy @camera
  moved.look_at(center_of(moved.focus.cell().toward(heading, steps: cells)))
  @focus = moved.focus
}

// The focus stays put, since the crosshair is on it.
pub fn zoom_by(growth: F64) {
  take_over()
  var moved = copy @camera
  moved.zoom_by(growth, @least_zoom)
  @wanted_zoom = moved.zoom
}

pub fn go_to(target: Point, delay: Duration = 0s) {
  glide(target, if @is_standing_back { 1.0 } else { @zoom }, delay)
}

pub fn coast(pixels: Point) {
  target = @camera.middle() - pixels / @camera.scale()
  glide(target.clamped(Point {}, @camera.street), @zoom, 0s)
}

pub fn stand_back(delay: Duration = 0s) {
  glide(@camera.street / 2.0, @camera.zoom_to_see_all(), delay)
}

action glide(target: Point, target_zoom: F64, delay: Duration) {
  restart if running

  await sleep(delay)
  (from, from_zoom) = (@camera.middle(), @zoom)
  if not Window.matches_media("(prefers-reduced-motion: reduce)") {
    start = await Window.next_frame()
    loop {
      left = 1.0 - (await Window.next_frame() - start) / glide_ms
      if left <= 0.0 { break }
      @focus = target + (from - target) * left.powi(3)
      @wanted_zoom = target_zoom + (from_zoom - target_zoom) * left.powi(3)
    }
  }

  @focus = target
  @wanted_zoom = target_zoom
}
