// The player's notebook: her jobs, her diagram and her tally.
import icons { Icon }
import ../rules/wiring { socket }
import ../state/player
import ../state/session
import ../state/sound
import ../story/speech { machines_of }
import ./fair_chooser { FairChooser }
import ./schematic { Schematic }

pub view Notebook() {
  var is_choosing = false

  <aside class="notebook light" aria-label="Notebook">
    <header>
      <h1>"Follow That " <span>"Extension Cord"</span></h1>
      <button id="open-fair-chooser" class="small" on.click={@is_choosing = true}>
        "{session.evening.title} on street {session.number}"<Icon name={icons.chevron_down}/>
      </button>
      <button
        class="small icon"
        aria-label={if sound.is_muted { "Turn sound on" } else { "Turn sound off" }}
        on.click={sound.toggle()}
      >
        <Icon name={if sound.is_muted { icons.volume_x } else { icons.volume_2 }}/>
      </button>
    </header>
    if @is_choosing {
      <FairChooser opener="#open-fair-chooser" on.close={@is_choosing = false}/>
    }
    <section><h2>"Jobs"</h2><Jobs/></section>
    <section>
      <h2>"What feeds what"</h2>
      <Schematic/>
      <p class="caption">
        if session.game.traced_count() == 0 {
          "Each cord that you trace is drawn here."
        } else {
          "Click a name to go there, or a plug to pull it."
        }
        if session.game.open_call is not none {
          " Any plug but the one that Hattie wants counts as a wrong plug."
        }
      </p>
    </section>
    <Tally/>
  </aside>
}

view Jobs() {
  <ul class="jobs">
    for errand in session.fair.errands key errand.asker {
      appliance = session.fair.appliance(errand.asker) else continue
      is_done = session.game.is_done(errand)
      node = if is_done { errand.asker } else { session.game.first_untraced(errand.asker) }
      <Job is_done={is_done} on.choose={player.go_to(node)}>
        "{appliance.keeper}'s {appliance.noun}"
      </Job>
    }
    <Job
      is_done={session.game.is_reached(socket)}
      on.choose={player.go_to(session.game.lead_to_socket() else socket)}
    >
      "The one socket"
    </Job>
    for i, call in session.fair.calls key i {
      is_done = i < session.game.calls_done
      if is_done or session.game.open_call == call {
        <Job is_done={is_done} on.choose={player.go_to_call(call)}>
          "Repair {machines_of(session.fair, call)}"
        </Job>
      } else {
        <li class="to-come"><Icon name={icons.square_dashed}/>"A repair call, still to come"</li>
      }
    }
  </ul>
}

view Job(is_done: Bool, children: view(), on.choose) {
  <li class.done={is_done}>
    <button class="plain" on.click={on.choose()}>
      <Icon name={if is_done { icons.square_check_big } else { icons.square }}/>
      <span>children()</span>
      if is_done { <span class="sr-only">" (done)"</span> }
    </button>
  </li>
}

view Tally() {
  <ul class="tally">
    <li>"{session.game.traced_count()} of {session.fair.tangle.cords.size} cords"</li>
    <li>{session.game.wrong_plugs.with_noun("wrong plug", "wrong plugs")}</li>
    <li>{session.game.hints.with_noun("hint", "hints")}</li>
  </ul>
}
