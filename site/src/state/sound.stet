// A few notes for each piece of news.
import browser
import storage
import ../rules/game { Game }

// Notes are in semitones above middle C.
data Tune { notes: List<Int>, seconds_each: F64 = 0.08, voice: OscillatorType = :triangle }

const middle_c = 261.63
const fanfare: List<Int> = [0, 4, 7, 12, 16, 19, 24]
const waltz: List<Int> = [7, 12, 16, 19, 16, 12, 17, 14, 11, 7, 11, 14, 16, 12, 7, 14, 11, 7, 12]

live muting = storage.slot("muted", false)
pub live is_muted = @muting.value

// A browser allows sound only after a click or a key press, so this is made for the first note.
var audio: AudioContext? = none

pub fn toggle() { @muting.set(not @is_muted) }

pub fn announce(game: Game) {
  if @is_muted { return }
  if @audio is none and window.supports("AudioContext") { @audio = AudioContext() }
  context = @audio else return
  tune = tune_for(game)
  for i, note in tune.notes {
    ring(context, tune, note, context.current_time + F64(i) * tune.seconds_each)
  }
}

fn tune_for(game: Game) -> Tune {
  match game.news {
    :traced(_, lit) | :pushed(lit)
      if lit.any(node => game.fair.appliance(node) == :carousel) => Tune {
        notes: waltz,
        seconds_each: 0.17,
      }
    :traced(_, []) => Tune { notes: [7, 12, 16] }
    :traced(_, _) | :repaired(_, _) => Tune { notes: fanfare }
    :pushed(_) => Tune { notes: [0, 7, 12] }
    :pulled(_, _, _) => Tune { notes: [-5, -8, -12, -17], voice: :sawtooth }
    :picked_up(_) | :moved_along(_) => Tune { notes: [12] }
    :wrong_cord(_, _, _) => Tune { notes: [-3, -4] }
    :arrived | :nothing_leads_here | :already_traced(_) => Tune { notes: [] }
  }
}

fn ring(context: AudioContext, tune: Tune, note: Int, start: F64) {
  end = start + 2.5 * tune.seconds_each
  tone = OscillatorNode(context, frequency: middle_c * (F64(note) / 12.0).exp2(), type: tune.voice)
  volume = GainNode(context)
  volume.gain.set_value_at_time(0.08, start)
  volume.gain.exponential_ramp_to_value_at_time(0.001, end)
  tone.connect(volume)
  volume.connect(context.destination)
  tone.start(start)
  tone.stop(end)
}
