import extra/panes { Pane, Panes }
import ./state/screen { Layout }
import ./state/viewport
import ./views/finale { Finale }
import ./views/locator { Locator }
import ./views/notebook { Notebook }
import ./views/street { Street, steer }
import ./views/talk { Talk }

fn panes_of(layout: Layout) -> List<Pane> {
  [
    Pane { label: "Fair", least: layout.least_fair },
    Pane { label: "Notebook", size: layout.notebook, least: layout.least_notebook },
  ]
}

view Page() {
  <main>
    <Panes panes={panes_of(screen.layout)} is_stacked={screen.layout.is_stacked}>
      view pane(index) {
        if index == 0 { <Stage/> } else { <Notebook/> }
      }
    </Panes>
  </main>
}

view Stage() {
  <div class="stage dark" on.keydown={steer(event)}>
    <div class="window">
      <Street/>
      if viewport.is_standing_back { <Finale/> } else { <Locator/> }
    </div>
    <div class="bar"><Talk/></div>
  </div>
}
