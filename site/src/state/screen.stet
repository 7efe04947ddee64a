// The size of the browser's window, and the layout that suits it.
import extra/panes { Pane }
import extra/panes/sizes { Pixels }

// These are the panes' widths, or their heights when they're stacked. A tiny window scrolls down.
table Layout | is_stacked: Bool | least_fair: Pixels | notebook: Pixels | least_notebook: Pixels {
  roomy      | false            | 340                | 360              | 280
  snug       | false            | 270                | 240              | 200
  upright    | true             | 340                | 190              | 48
  tiny       | true             | 280                | 190              | 190
}

// The panes go side by side only where their least widths fit, with the divider between.
fn layout_for_window() -> Layout {
  if Window.matches_media("(width < 720px) and (orientation: portrait)") { return :upright }
  if Window.matches_media("(width < 480px)") { return :tiny }
  if Window.matches_media("(width < 640px)") { :snug } else { :roomy }
}

fn panes_of(layout: Layout) -> List<Pane> {
  [
    Pane { label: "Fair", least: layout.least_fair },
    Pane { label: "Notebook", size: layout.notebook, least: layout.least_notebook },
  ]
}

var layout = layout_for_window()
pub live panes = panes_of(@layout)
pub live is_stacked = @layout.is_stacked
pub var height = Window.size().1

task follow_window {
  loop {
    await Window.wait_for(["resize"])
    @layout = layout_for_window()
    @height = Window.size().1
  }
}
