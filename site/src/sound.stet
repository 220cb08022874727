// A footstep is a thud, and then each glass rings, more softly the farther away it stands.
import browser
import storage
import ./rules/clues { Glass }
import ./rules/square { Square }

// One note for each glass, in hertz. They make a minor seventh chord.
const pitches = [880.0, 1046.5, 1318.5, 1568.0]

live setting = storage.slot("is_sound_on", true)

pub live is_on = @setting.value

// A browser allows sound only after a click or a key press, so this is made for the first footstep.
var audio: AudioContext? = none

pub fn toggle() { @setting.set(not @is_on) }

pub fn footstep(square: Square, glasses: [Glass]) {
  if not @is_on { return }
  if @audio is none and window.supports("AudioContext") { @audio = AudioContext() }
  context = @audio else return

  now = context.current_time
  thud = tone(context, 110.0, now, 0.35, 0.3)
  thud.frequency.exponential_ramp_to_value_at_time(38.0, now + 0.2)
  for index, glass in glasses {
    distance = F64(glass.square.distance_squared(square)).sqrt()
    _ = tone(context, pitches[index], now + distance * 0.06, 0.04 / distance, 0.7)
  }
}

fn tone(
  context: AudioContext,
  pitch: F64,
  start: F64,
  volume: F64,
  seconds: F64,
) -> OscillatorNode {
  source = OscillatorNode(context, frequency: pitch)
  fade = GainNode(context)
  fade.gain.set_value_at_time(volume, start)
  fade.gain.exponential_ramp_to_value_at_time(0.0001, start + seconds)
  source.connect(fade)
  fade.connect(context.destination)
  source.start(start)
  source.stop(start + seconds)
  source
}
