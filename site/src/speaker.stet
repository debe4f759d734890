import browser

import ./rules/incident { Incident }
import ./rules/tone { Tone, tones_for }

pub var is_on = true

var audio: AudioContext? = none

pub fn toggle() { @is_on = not @is_on }

// A browser allows sound only once there has been a click, so call this from one.
pub fn wake() {
  if @audio is none and window.supports("AudioContext") { @audio = AudioContext() }
}

pub fn play(news: [Incident]) {
  if not @is_on { return }
  context = @audio else return

  // The same thing happening many times in a frame shouldn't be many times as loud.
  for incident in Set.of(news) {
    for tone in tones_for(incident) { sound(context, tone) }
  }
}

fn sound(context: AudioContext, tone: Tone) {
  start = context.current_time + tone.delay
  end = start + tone.seconds
  source = OscillatorNode(context, type: :triangle)
  source.frequency.set_value_at_time(tone.pitch, start)
  source.frequency.exponential_ramp_to_value_at_time(tone.pitch * tone.bend, end)

  volume = GainNode(context)
  volume.gain.set_value_at_time(0.0, start)
  volume.gain.linear_ramp_to_value_at_time(tone.volume, start + 0.004)
  volume.gain.exponential_ramp_to_value_at_time(0.0005, end)

  source.connect(volume)
  volume.connect(context.destination)
  source.start(start)
  source.stop(end)
}
