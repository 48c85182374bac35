// Plays the loop, and says which step is sounding.
import widgets/toasts
import ./rules/echoes { Echo, Flick }
import ./rules/tones { Listening, Tone, ring_steps, tones_at }
import ./solo
import ./speaker { Chime, Speaker }
import ./studio

// Steps go to the speaker this long before they're due, so that a search can't upset the beat.
const lookahead_seconds = 0.2
const lead_in_seconds = 0.05

// Each repeat is a little softer than the one before, and on the other side.
const loudness_by_delay = [1.0, 0.8, 0.72, 0.65, 0.6]
const pan_by_delay = [0.0, -0.35, 0.35, -0.6, 0.6]

type Cue { step: Int, time: F64 }

pub var is_playing = false
pub var listening = Listening.with_echoes
pub var step: Int? = none

// The steps that have gone to the speaker, and aren't due yet.
var waiting = List<Cue>()

// Until this time, a flick may still be ringing.
var wand_rings_until = 0.0

pub fn listen(choice: Listening) { @listening = choice }

pub fn toggle_echoes() {
  @listening = if @listening == :with_echoes { :without_echoes } else { :with_echoes }
}

// A solo silences the other flicks at once, including their chimes that are ringing or queued. The
// queued steps are then sent again, so that the beat goes on.
pub fn toggle_solo(flick: Flick) {
  solo.toggle(flick)
  now = Speaker.now()
  if solo.flick is none or not @is_playing or now >= @wand_rings_until { return }
  Speaker.hush()
  _ = Speaker.wake()
  for cue in @waiting.filter(it => it.time > now) { sound(cue) }
}

// The tones of the step that's sounding.
pub live tones: List<Tone> = if @step is some(now) {
  tones_at(now, studio.plan, @listening, solo: solo.flick)
} else {
  []
}

// The flick is the one that the echo came from.
pub fn is_ringing(echo: Echo, flick: Flick) -> Bool {
  @step == echo.note.step and @listening.hears(echo.delay) and not solo.mutes(flick)
}

pub fn is_flicking(flick: Flick) -> Bool {
  @step == flick.step and @listening != :as_drawn and not solo.mutes(flick)
}

pub fn play_or_stop() {
  if @is_playing {
    (@is_playing, @step) = (false, none)
    Speaker.hush()
  } else if Speaker.wake() {
    @is_playing = true
  } else {
    toasts.show("This browser can't make sound.", kind: :error)
  }
}

task keep_time {
  run while @is_playing

  var next = Cue { step: 0, time: Speaker.now() + lead_in_seconds }
  @waiting.clear()
  loop {
    now = Speaker.now()

    // After a stall, carry on from here, and don't rush through the steps that were missed.
    if next.time < now { next.time = now + lead_in_seconds }
    while next.time < now + lookahead_seconds {
      cue = Cue { ..next, step: next.step % studio.phrase.steps }
      sound(cue)
      @waiting.push(cue)
      next = Cue { step: cue.step + 1, time: cue.time + studio.piece.step_seconds() }
    }

    if @waiting.last_where(cue => cue.time <= now) is some(cue) { @step = cue.step }
    @waiting.retain(cue => cue.time > now)
    await sleep(15ms)
  }
}

fn sound(cue: Cue) {
  // A chime is set to end at the next silence, but an edit since then may have brought one closer.
  if studio.phrase.silent_steps.has(cue.step) { Speaker.damp(cue.time) }

  due = tones_at(cue.step, studio.plan, @listening, solo: solo.flick)
  end = cue.time + F64(ring_steps(cue.step, studio.phrase)) * studio.piece.step_seconds()
  if @listening != :as_drawn { @wand_rings_until = max(@wand_rings_until, end) }

  // The tones of a thick chord share their loudness.
  share = (2.0 / F64(max(2, due.size))).sqrt()
  for tone in due { Speaker.ring(chime_of(tone, cue.time, end, share)) }
}

fn chime_of(tone: Tone, start: F64, end: F64, share: F64) -> Chime {
  delay = tone.delay else 0
  Chime {
    hertz: studio.scale.hertz_of(tone.pitch),
    start,
    end,
    loudness: share * loudness_by_delay[delay],
    pan: pan_by_delay[delay],
  }
}
