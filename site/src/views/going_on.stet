// Asks before a won game is cleared for the next fair.
import page
import ./dialog_beside { DialogBeside }

pub view GoingOn(question: Str, on.accept, on.close) {
  var opener = buttons_in_view()

  <DialogBeside opener={@opener} aria-label={question} on.close={on.close()}>
    <form on.submit={on.accept()}>
      <h2>{question}</h2>
      <p>"That clears your notebook, and there's no undo."</p>
      <footer>
        // If the other button had the focus, a second Enter would clear her game.
        <button type="button" autofocus on.click={on.close()}>"Stay here"</button>
        <button class="primary">"Go on"</button>
      </footer>
    </form>
  </DialogBeside>
}

// The dialog keeps clear of all the bar's buttons. Those that have been scrolled up out of the bar
// don't count, since they could leave it no room at all.
fn buttons_in_view() -> Text {
  if page.rect(".bar-buttons") is some(buttons)
      and page.rect(".bar") is some(bar)
      and buttons.y < bar.y {
    ".bar"
  } else {
    ".bar-buttons"
  }
}
