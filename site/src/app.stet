import extra/panes { Pane, Panes }
import ./state/viewport
import ./views/finale { Finale }
import ./views/locator { Locator }
import ./views/notebook { Notebook }
import ./views/street { Street, steer }
import ./views/talk { Talk }

const narrow_screen = "(width < 720px) and (orientation: portrait)"

const side_by_side = [
  Pane { label: "Fair", least: 340 },
  Pane { label: "Notebook", size: 360, least: 280 },
]

const stacked = [
  Pane { label: "Fair", least: 340 },
  Pane { label: "Notebook", size: 190, least: 48 },
]

view Page() {
  var is_narrow = Window.matches_media(narrow_screen)

  task follow_window {
    loop {
      await Window.wait_for(["resize"])
      @is_narrow = Window.matches_media(narrow_screen)
    }
  }

  <main>
    <Panes panes={if @is_narrow { stacked } else { side_by_side }} is_stacked={@is_narrow}>
      view pane(index) {
        if index == 0 { <Stage/> } else { <Notebook/> }
      }
    </Panes>
  </main>
}

view Stage() {
  <div class="stage dark" on.keydown={steer(event)}>
    <div class="window">
      <Street/>
      if viewport.is_standing_back { <Finale/> } else { <Locator/> }
    </div>
    <Talk/>
  </div>
}
