// The button that goes on to the next fair. That clears her won game, so it asks first.
import icons
import page
import ../rules/cast { fair_after }
import ../state/player
import ../state/session
import ./bar_button { BarButton }
import ./dialog_beside { DialogBeside }

pub view GoingOn(is_primary: Bool) {
  var is_asking = false
  live next = fair_after(session.evening, session.number)
  live evening = @next.0
  live number = @next.1
  live label = if @evening == session.evening {
    "On to street {@number}"
  } else {
    "On to {@evening.title}"
  }

  <BarButton
    label={@label}
    icon={icons.footprints}
    is_primary={is_primary}
    on.press={@is_asking = true}
  />
  if @is_asking {
    <Question
      question="{@label}?"
      on.accept={player.start(@evening, @number)}
      on.close={@is_asking = false}
    />
  }
}

view Question(question: Str, on.accept, on.close) {
  var opener = buttons_in_view()

  <DialogBeside opener={@opener} aria-label={question} on.close={on.close()}>
    <form on.submit={on.accept()}>
      <h2>{question}</h2>
      <p>"That clears your notebook, and there's no undo."</p>
      <footer>
        // If the other button had the focus, a second Enter would clear her game.
        <button type="button" autofocus on.click={on.close()}>"Stay here"</button>
        <button class="primary">"Go on"</button>
      </footer>
    </form>
  </DialogBeside>
}

// The dialog keeps clear of all the bar's buttons. Those that have been scrolled up out of the bar
// don't count, since they could leave it no room at all.
fn buttons_in_view() -> Text {
  if page.rect(".bar-buttons") is some(buttons)
      and page.rect(".bar") is some(bar)
      and buttons.y < bar.y {
    ".bar"
  } else {
    ".bar-buttons"
  }
}
