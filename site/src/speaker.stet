// The synthesizer. It's behind a port, so that a test can listen to what the page plays.
import browser

// Times are in seconds, on the speaker's clock. `pan` runs from -1 on the left to 1 on the right.
pub data Chime { hertz: F64, start: F64, end: F64, loudness: F64, pan: F64 }

pub port Speaker {
  // Call this from a click or a key press, since a browser allows no sound before one. It returns
  // false if the browser can't make sound at all.
  wake() -> Bool
  now() -> F64
  ring(chime: Chime)

  // Has every chime that's been rung so far fade out by this time, if it hasn't ended by then.
  damp(time: F64)

  // Fades out every chime, including those that haven't started yet.
  hush()
}

// A chime is a few sine waves, of which the higher die away sooner, as they do in a celesta. `fade`
// is the time in which one falls to about a third.
table Partial   | ratio: F64 | level: F64 | fade: F64 {
  fundamental   | 1.0        | 1.0        | 0.3
  shimmer       | 1.004      | 0.2        | 0.45
  octave        | 2.0        | 0.3        | 0.16
  double_octave | 4.0        | 0.14       | 0.06
  strike        | 6.27       | 0.06       | 0.015
}

const volume = 0.25
const attack_seconds = 0.004
const damping_seconds = 0.05
const highest_hertz = 16_000.0

var context: AudioContext? = none
var output: GainNode? = none

// The chimes since the last `damp` reach the output through this.
var damper: GainNode? = none

pub data WebAudio {}

pub WebAudio is Speaker {
  fn wake(self) -> Bool { open_output() }
  fn now(self) -> F64 { current_time() }
  fn ring(self, chime: Chime) { strike(chime) }
  fn damp(self, time: F64) { close_damper(time) }
  fn hush(self) { close_output() }
}

fn current_time() -> F64 { @context?.current_time else 0.0 }

fn open_output() -> Bool {
  if @context is none and window.supports("AudioContext") { @context = AudioContext() }
  audio = @context else return false
  resume(audio)
  if @output is none {
    // The compressor keeps a thick chord from clipping.
    limiter = DynamicsCompressorNode(audio, threshold: -10, knee: 6, ratio: 16, attack: 0.001)
    limiter.connect(audio.destination)
    gain = GainNode(audio, gain: volume)
    gain.connect(limiter)
    @output = gain
  }

  true
}

// A browser may have suspended the sound, as for a phone call. If it refuses to resume, the next
// press asks again.
action resume(audio: AudioContext) {
  overlap if running

  await audio.resume() catch _ {}
}

fn close_output() {
  @damper = none
  if @output.take() is some(node) { node.gain.set_target_at_time(0, current_time(), 0.015) }
}

fn open_damper(audio: AudioContext, destination: GainNode) -> GainNode {
  if @damper is some(open) { return open }
  node = GainNode(audio)
  node.connect(destination)
  @damper = node
  node
}

fn close_damper(time: F64) {
  node = @damper.take() else return
  node.gain.set_value_at_time(1, time - damping_seconds)
  node.gain.linear_ramp_to_value_at_time(0, time)
}

fn strike(chime: Chime) {
  (some(audio), some(destination)) = (@context, @output) else return
  panner = StereoPannerNode(audio, pan: chime.pan)
  panner.connect(open_damper(audio, destination))

  envelope = GainNode(audio, gain: 0)
  envelope.gain.set_value_at_time(0, chime.start)
  envelope.gain.linear_ramp_to_value_at_time(chime.loudness, chime.start + attack_seconds)
  envelope.gain.set_value_at_time(chime.loudness, chime.end - damping_seconds)
  envelope.gain.linear_ramp_to_value_at_time(0, chime.end)
  envelope.connect(panner)

  for partial in Partial.all {
    if chime.hertz * partial.ratio > highest_hertz { continue }
    decay = GainNode(audio, gain: partial.level)
    decay.gain.set_target_at_time(0, chime.start, partial.fade)
    decay.connect(envelope)
    wave = OscillatorNode(audio, frequency: chime.hertz * partial.ratio)
    wave.connect(decay)
    wave.start(chime.start)
    wave.stop(chime.end)
  }
}
