// The button that opens the whole diagram. It shows only while the notebook's is cut off.
import icons
import page
import ../rules/fair { Call }
import ../state/screen
import ./bar_button { BarButton }
import ./whole_diagram { WholeDiagram }

// This is drawn only while a call asks her to choose a plug, so the diagram closes with the call.
pub view ShowDiagram(call: Call) {
  var is_shown = false
  var diagram: page.Rect? = none
  var notebook: page.Rect? = none

  task follow_diagram {
    await page.watch_rect(".notebook .schematic", box => @diagram = box)
  }

  task follow_notebook { await page.watch_rect(".notebook", box => @notebook = box) }

  if @diagram is some(box) and @notebook is some(frame) and is_cut_off(box, frame, screen.height) {
    <BarButton label="Show the diagram" icon={icons.network} on.press={@is_shown = true}/>
  }
  if @is_shown { <WholeDiagram call={call} on.close={@is_shown = false}/> }
}

// The notebook scrolls, and in a tiny window the page does too, but neither goes sideways.
fn is_cut_off(box: page.Rect, frame: page.Rect, window_height: Int) -> Bool {
  (top, bottom) = (max(frame.y, 0.0), min(frame.y + frame.height, F64(window_height)))
  box.y < top - 1.0 or box.y + box.height > bottom + 1.0
}
