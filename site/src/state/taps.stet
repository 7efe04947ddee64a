// A browser moves a tap to the nearest thing that can be pressed. In a diagram that's often a wrong
// plug, so there a tap goes by what was under the middle of the finger as it came down.
import browser

// What a finger is on, until its click comes.
var touched: Element? = none

// What the latest click was meant for, if it was moved into a diagram, out of one or within one.
var strayed_from: Element? = none

// The window hears each event before the document, and the document before any element.
task follow_taps {
  window.on_pointerdown(note_press, capture: true)
  window.on_pointercancel(_ => @touched = none, capture: true)
  window.on_click(note_click, capture: true)
  document.on_click(
    click => if @strayed_from is not none { click.stop_propagation() },
    capture: true,
  )

  // What a tap has strayed to mustn't get the focus either.
  window.on_mousedown(press => if has_strayed(press) { press.prevent_default() }, capture: true)
}

// A click's position is moved too, but not that of the press that begins it.
fn note_press(press: browser.PointerEvent) {
  @touched = if press.pointer_type == "mouse" {
    none
  } else {
    document.element_from_point(press.client_x, press.client_y)
  }
}

fn note_click(click: browser.PointerEvent) {
  @strayed_from = if has_strayed(click) { @touched } else { none }
  @touched = none
}

// A click that a key makes has a count of 0.
fn has_strayed(event: MouseEvent) -> Bool {
  meant = @touched else return false
  reached = event.target?.as<Element>() else return false
  event.detail > 0 and meant != reached and (is_in_diagram(meant) or is_in_diagram(reached))
}

fn is_in_diagram(element: Element) -> Bool { element.closest(".schematic") is not none }

// Such a click gets no further than the document, so a diagram's button has to listen there.
pub fn has_strayed_from(button: Element) -> Bool { button.contains(@strayed_from) }
