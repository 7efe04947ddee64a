// The dialog for choosing another evening or another street.
import icons { Icon }
import widgets/dialog { Dialog }
import ../rules/cast { Evening, fair_count }
import ../state/player
import ../state/presses
import ../state/session { FairNumber }

pub view Program(on.close) {
  var evening = session.evening
  var number: FairNumber? = session.number

  fn open_fair() {
    player.start(@evening, @number else return)
    on.close()
  }

  <Dialog
    class="program"
    aria-label="Choose a fair"
    on.close={on.close()}
    on.pointerdown={presses.note_pointer(event)}
  >
    <form on.submit={open_fair()}>
      <h2>"Choose a fair"</h2>
      <div class="evenings">
        for choice in Evening.all {
          <button
            type="button"
            aria-label={choice.title}
            aria-pressed={@evening == choice}
            on.click={@evening = choice}
          >
            <strong>{choice.title}</strong>
            <span>"{choice.stall_count} stalls"</span>
            <span>"{choice.color_count} colors"</span>
          </button>
        }
      </div>
      <div class="numbering">
        <label>"Street number" <input inputmode="numeric" value={edit @number}/></label>
        <button type="button" on.click={@number = 1 + Random.below(fair_count)}>
          <Icon name={icons.dices}/>"Surprise me"
        </button>
      </div>
      <p class="muted">
        "Each number from 1 to {fair_count} is a different tangle, and is the same for everyone. "
        "Opening a fair clears your notebook."
      </p>
      <footer>
        <button type="button" on.click={on.close()}>"Stay here"</button>
        <button class="primary" disabled={@number is none}>"Open the fair"</button>
      </footer>
    </form>
  </Dialog>
}
