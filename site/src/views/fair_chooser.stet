// The dialog for choosing another evening or another street.
import icons { Icon }
import ../rules/cast { Evening, fair_count }
import ../state/player
import ../state/session { FairNumber }
import ./dialog_beside { DialogBeside }

pub view FairChooser(opener: Str, on.close) {
  var evening = session.evening
  var number: FairNumber? = session.number
  live is_her_fair = @evening == session.evening and @number == session.number

  fn start_afresh() {
    player.start(@evening, @number else return)
    on.close()
  }

  // Enter would otherwise just choose the same evening again, and leave the dialog open.
  fn enter_on(choice: Evening, event: KeyEvent) {
    if not @is_her_fair or choice != @evening { return }
    event.prevent_default()
    on.close()
  }

  <DialogBeside opener={opener} aria-label="Choose a fair" on.close={on.close()}>
    <form on.submit={if @is_her_fair { on.close() } else { start_afresh() }}>
      <h2>"Choose a fair"</h2>
      <div class="evenings">
        for choice in Evening.all {
          <button
            type="button"
            aria-label={choice.title}
            aria-pressed={@evening == choice}
            autofocus={choice == session.evening}
            on.click={@evening = choice}
            on.keydown.enter={enter_on(choice, event)}
          >
            <strong>{choice.title}</strong>
            <span>"{choice.stall_count} stalls"</span>
            <span>"{choice.color_count} colors"</span>
          </button>
        }
      </div>
      <div class="numbering">
        <label>"Street number" <input inputmode="numeric" value={edit @number}/></label>
        <button type="button" on.click={@number = 1 + Random.below(fair_count)}>
          <Icon name={icons.dices}/>"Surprise me"
        </button>
      </div>
      <p class="muted">
        "Each number from 1 to {fair_count} is a different tangle, and is the same for everyone."
      </p>
      <p class="outcome" role="status">
        if @is_her_fair {
          "You're playing this fair. Opening it keeps your notebook, and starting over clears it."
        } else {
          "This isn't the fair that you're playing, so opening it clears your notebook."
        }
      </p>
      <footer>
        if @is_her_fair {
          <button type="button" class="start-over" on.click={start_afresh()}>"Start over"</button>
        }
        <button type="button" on.click={on.close()}>"Stay here"</button>
        <button class="primary" disabled={@number is none}>"Open the fair"</button>
      </footer>
    </form>
  </DialogBeside>
}
