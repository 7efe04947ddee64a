// The size of the browser's window, and the layout that suits it.
import extra/panes/sizes { Pixels }

// These are the panes' widths, or their heights when they're stacked. A tiny window scrolls down.
pub table Layout | is_stacked: Bool | least_fair: Pixels | notebook: Pixels | least_notebook: Pixels {
  roomy          | false            | 340                | 360              | 280
  snug           | false            | 270                | 240              | 200
  upright        | true             | 340                | 190              | 48
  tiny           | true             | 280                | 190              | 190
}

// The panes go side by side only where their least widths fit, with the divider between.
fn layout_for_window() -> Layout {
  if Window.matches_media("(width < 720px) and (orientation: portrait)") { return :upright }
  if Window.matches_media("(width < 480px)") { return :tiny }
  if Window.matches_media("(width < 640px)") { :snug } else { :roomy }
}

pub var layout = layout_for_window()
pub var height = Window.size().1

task follow_window {
  loop {
    await Window.wait_for(["resize"])
    @layout = layout_for_window()
    @height = Window.size().1
  }
}
