// Asks before a won game is cleared for the next fair.
import ./dialog_beside { DialogBeside }

pub view GoingOn(question: Str, opener: Str, on.accept, on.close) {
  <DialogBeside opener={opener} aria-label={question} on.close={on.close()}>
    <form on.submit={on.accept()}>
      <h2>{question}</h2>
      <p>"That clears your notebook, and there's no undo."</p>
      <footer>
        // If the other button had the focus, a second Enter would clear her game.
        <button type="button" autofocus on.click={on.close()}>"Stay here"</button>
        <button class="primary">"Go on"</button>
      </footer>
    </form>
  </DialogBeside>
}
