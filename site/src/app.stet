import extra/panes { Panes }
import ./state/screen
import ./state/viewport
import ./views/finale { Finale }
import ./views/locator { Locator }
import ./views/notebook { Notebook }
import ./views/street { Street, steer }
import ./views/talk { Talk }

view Page() {
  <main>
    <Panes panes={screen.panes} is_stacked={screen.is_stacked}>
      view pane(index) {
        if index == 0 { <Stage/> } else { <Notebook/> }
      }
    </Panes>
  </main>
}

view Stage() {
  <div class="stage dark" on.keydown={steer(event)}>
    <div class="window">
      <Street/>
      if viewport.is_standing_back { <Finale/> } else { <Locator/> }
    </div>
    <div class="bar"><Talk/></div>
  </div>
}
