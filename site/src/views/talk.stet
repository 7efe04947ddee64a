// The bar below the street, where someone speaks and the player's choices are.
import icons { Icon }
import ../art/people { Person }
import ../art/stalls { Keeper }
import ../rules/cast { Evening }
import ../state/player
import ../state/session
import ../story/speech { keeper_of, next_job, speech_for }

const organizer_look = 13

pub view Talk() {
  live said = speech_for(session.game)

  <section class="talk" aria-label="Conversation">
    <Portrait speaker={@said.speaker}/>
    <div class="speech">
      <div role="status">
        <h2>{keeper_of(session.fair, @said.speaker)}</h2>
        <p class="words">{@said.words}</p>
      </div>
      <p class="hint">
        if session.game.held is none {
          "Drag to look around. Click any stall to pick up its cord."
        } else {
          "Drag to follow the cord, then click its plug. Click the cord to mark your place."
        }
      </p>
    </div>
    <div class="choices" tabindex="-1"><Choices/></div>
  </section>
}

view Portrait(speaker: Int) {
  <svg class="portrait" viewBox="-22 -76 44 44" aria-hidden="true">
    if session.fair.appliance(speaker) is some(appliance) {
      <Keeper appliance={appliance} is_live={session.power[speaker]}/>
    } else {
      <Person look={organizer_look}/>
    }
  </svg>
}

view Choices() {
  live has_pulled = not session.game.pulled_plugs().is_empty()

  if @has_pulled {
    <button class="primary" on.click={player.play(:push_all_back)}>
      <Icon name={icons.plug}/>"Plug back in"
    </button>
  }
  if session.game.held is some(held) {
    if session.game.is_at_plug() {
      <button class="primary" on.click={player.play(:touch_plug(held))}>"Try this plug"</button>
    } else {
      <button on.click={player.play(:tug)}><Icon name={icons.hand}/>"Tug for a hint"</button>
    }
    <button on.click={player.return_to_place()}><Icon name={icons.locate_fixed}/>"My place"</button>
  } else if next_job(session.game) is some((label, move)) {
    <button class.primary={not @has_pulled} on.click={player.play(move)}>
      {label}<Icon name={icons.arrow_right}/>
    </button>
  } else if not @has_pulled {
    <button on.click={player.pull_the_big_plug()}>
      <Icon name={icons.unplug}/>"Pull the big plug"
    </button>
    <Onward/>
  }
}

// After Sunday, the fair moves to the next street.
view Onward() {
  live tomorrow = Evening.all.get(Int(session.evening) + 1)
  live number = if @tomorrow is none {
    session.number % session.fair_count + 1
  } else {
    session.number
  }

  <button class="primary" on.click={player.start(@tomorrow else :sunday, @number)}>
    "On to {@tomorrow?.title else "the next street"}"<Icon name={icons.arrow_right}/>
  </button>
}
