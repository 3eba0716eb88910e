// The engine, the town crier's bell and the band, all made by the browser as they're needed.
import browser
import storage

const bell_notes: List<F64> = [1319.0, 1047.0, 1319.0, 1047.0]
const coin_notes: List<F64> = [1568.0, 2093.0, 2637.0, 3136.0]
const fanfare_notes: List<F64> = [392.0, 523.0, 659.0, 784.0, 659.0, 784.0, 1047.0]

// The band starts out just the same for the wrong mascot, and then has its doubts.
const doubtful_notes: List<F64> = [392.0, 523.0, 659.0, 784.0, 740.0, 698.0, 622.0]

data Engine { context: AudioContext, drone: OscillatorNode, volume: GainNode }

var engine: Engine? = none

live muted = storage.slot("muted", false)
pub live is_on = not @muted.value

pub fn toggle() { @muted.set(@is_on) }

// A browser allows sound only after a click or a key press, so this waits for take-off.
pub fn start() {
  if @engine is not none or not window.supports("AudioContext") { return }
  context = AudioContext()
  drone = OscillatorNode(context, frequency: 70.0, type: :sawtooth)
  muffler = BiquadFilterNode(context, frequency: 420.0, type: :lowpass)
  volume = GainNode(context, gain: 0.0)
  drone.connect(muffler)
  muffler.connect(volume)
  volume.connect(context.destination)
  drone.start()
  @engine = Engine { context, drone, volume }
}

// The note follows the airspeed, so a pilot can hear a stall coming.
pub fn run_engine(speed: F64, loudness: F64) {
  running = @engine else return
  now = running.context.current_time
  running.drone.frequency.set_target_at_time(35.0 + speed * 0.35, now, 0.08)
  running.volume.gain.set_target_at_time(if @is_on { loudness } else { 0.0 }, now, 0.08)
}

pub fn ring_bell() { play(bell_notes, 0.13) }
pub fn jingle_coins() { play(coin_notes, 0.06) }

pub fn strike_up_band(is_right: Bool) {
  play(if is_right { fanfare_notes } else { doubtful_notes }, 0.19)
}

fn play(notes: [F64], beat: F64) {
  context = @engine?.context else return
  if not @is_on { return }
  for at, frequency in notes {
    begins = context.current_time + F64(at) * beat
    tone = OscillatorNode(context, frequency: frequency, type: :triangle)
    volume = GainNode(context)
    volume.gain.set_value_at_time(0.16, begins)
    volume.gain.exponential_ramp_to_value_at_time(0.001, begins + 0.9)
    tone.connect(volume)
    volume.connect(context.destination)
    tone.start(begins)
    tone.stop(begins + 0.9)
  }
}
