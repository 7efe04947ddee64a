// Opens a game in a tab, and plays it by the same gestures as a person.
import json { Json }
import test_tabs { BoundingBox, BrowserTab, css, open_blank_tab, open_tab, wait }
import ../planner/planner { plan_fair }
import ../rules/cast { Evening }
import ../rules/fair { Fair }
import ../rules/game { Move }
import ../shapes/curves { curves_of }
import ../shapes/point { Point, center_of, middle_of, street_size }
import ../state/session { first_fair_number }

pub data Guest { tab: BrowserTab, fair: Fair }

// She comes for the first time, with nothing saved.
pub fn arrive() -> Guest {
  tab = open_tab("/")
  tab.set_frame_rate(4)
  wait(1s)
  Guest { tab, fair: plan_fair(:friday, first_fair_number) }
}

// A game that was saved before there were repair calls goes on without them. A test plays today's
// game unless it says otherwise.
pub type Era = today | before_calls

fn text_of_save(evening: Evening, number: Int, moves: [Move], era: Era) -> Text {
  calls = if era == :today { `,"has_calls":true` } else { "" }
  "\{\"evening\":\"{evening.name}\",\"number\":{number},\"moves\":{json.encode(moves)}{calls}}"
}

// Saves a game, as another tab would.
pub fn save(tab: BrowserTab, evening: Evening, number: Int, moves: [Move], era: Era = :today) {
  tab.store(:local, "game", text_of_save(evening, number, moves, era))
}

// She comes back to a saved game, with motion reduced.
pub fn resume(evening: Evening, number: Int, moves: [Move], era: Era = :today) -> Guest {
  resume_exactly(text_of_save(evening, number, moves, era))
}

// The same, for a test that pins a save's text.
pub fn resume_exactly(text: Str) -> Guest {
  tab = open_blank_tab()
  tab.store(:local, "game", text)
  tab.set_reduced_motion(true)
  tab.visit("/")
  saved = json.decode<Save>(text)
  Guest { tab, fair: plan_fair(saved.evening, saved.number) }
}

data Save { evening: Evening, number: Int, moves: List<Move> }

Save is Json

pub fn Guest.resize(self, window: (Int, Int)) {
  @tab.resize(window.0, window.1)
  wait(500ms)
}

// Turns motion on, so that the street glides. With fewer frames, a test is quicker.
pub fn Guest.in_motion(self, frames_a_second: Int, window: (Int, Int)? = none) -> Guest {
  if window is some(size) { @resize(size) }
  @tab.set_reduced_motion(false)
  @tab.set_frame_rate(frames_a_second)
  self
}

// Where the street's picture is in the window, and how many pixels it has to a unit of the street.
// This is measured from the page, so that it shares no mistake with the camera.
pub data Placement { corner: Point, scale: F64 }

pub fn Guest.placement(self) -> Placement {
  world = @tab.bounding_box(css(".world"))
  scale = world.width / street_size(@fair.ground).x
  Placement { corner: Point { x: world.x, y: world.y }, scale }
}

pub fn Placement.pixel_of(self, point: Point) -> Point { @corner + point * @scale }

pub fn Placement.point_under(self, pixel: Point) -> Point { (pixel - @corner) / @scale }

// The part of the street that a box in the window covers, in the street's own units.
pub data Patch { middle: Point, size: Point }

pub fn Placement.patch_under(self, box: BoundingBox) -> Patch {
  size = Point { x: box.width, y: box.height } / @scale
  Patch { middle: @point_under(Point { x: box.x, y: box.y }) + size / 2.0, size }
}

pub fn Guest.pixel_of(self, point: Point) -> Point { @placement().pixel_of(point) }

// Scrolls a point of the street as near to a pixel as the edges allow, and says where it ends up.
pub fn Guest.scroll(self, point: Point, to: Point) -> Point {
  distance = @pixel_of(point) - to
  @tab.scroll_by("The street", distance.x, distance.y)
  @pixel_of(point)
}

pub type Pointer = mouse | finger

// Presses whatever is uppermost at this pixel of the window, and doesn't wait afterward.
pub fn Guest.press(self, pointer: Pointer, pixel: Point, lasting: Duration = 0s) {
  front = css(if @tab.count(css("dialog")) == 0 { "main" } else { "dialog" })
  box = @tab.bounding_box(front)
  (x, y) = (pixel.x - box.x, pixel.y - box.y)
  match pointer {
    :mouse => {
      @tab.point_at(front, x, y)
      @tab.pointer_down()
      wait(lasting)
      @tab.pointer_up()
    }
    :finger => {
      @tab.finger_down(front, x, y)
      wait(lasting)
      @tab.finger_up()
    }
  }
}

// This and the clicks below wait for the street to come to rest, as `choose` does.
pub fn Guest.click_pixel(self, pixel: Point, times: Int = 1) {
  for _ in 0..times { @press(:mouse, pixel) }
  wait(2s)
}

pub fn Guest.click_at(self, point: Point, times: Int = 1) {
  @click_pixel(@scroll(point, Point { x: 200.0, y: 200.0 }), times: times)
}

pub fn Guest.click_plug(self, node: Int, times: Int = 1) {
  @click_at(center_of(@fair.plug_cell(node)), times: times)
}

pub fn Guest.click_stall(self, node: Int) { @click_at(middle_of(@fair.fixtures[node].plot)) }

pub fn Guest.click_cord(self, node: Int, step: Int) {
  @click_at(curves_of(@fair)[node].point_at(step))
}

pub fn Guest.click_middle_of_cord(self, node: Int) { @click_cord(node, @fair.last_step(node) / 2) }

pub fn Guest.choose(self, button: Str) {
  @tab.click(button)
  wait(2s)
}

// The saved game, which changes with every move.
pub fn Guest.saved(self) -> Text? { @tab.stored(:local, "game") }

pub fn Guest.moves(self) -> List<Move> { json.decode<Save>(@saved() else "").moves }

pub fn Guest.wrong_plugs(self) -> Text { @tab.texts(css(".tally li"))[1] }

// The labels of the bar's buttons, in order.
pub fn Guest.buttons(self) -> List<Text> { @tab.texts(css(".bar-buttons button")) }

pub fn Guest.hears(self) -> Text { @tab.texts(css(".words"))[0] }

pub fn Guest.dark_stalls(self) -> Text {
  @tab.texts(css(".stall:not(.live) text")).sorted().join(", ")
}

pub fn Guest.sees(self, selector: Str) -> Bool {
  @tab.bounding_box(css(selector)).overlaps(@tab.bounding_box("The street"))
}

pub fn Guest.middle_pixel(self, target: Str) -> Point {
  box = @tab.bounding_box(target)
  Point { x: box.x + box.width / 2.0, y: box.y + box.height / 2.0 }
}

pub fn Guest.under_crosshair(self) -> Point {
  @placement().point_under(@middle_pixel(css(".crosshair")))
}
