// Helpers that listen to the page.
import test_tabs { BrowserTab, wait }
import ./rules/scale { Scale }
import ./speaker { Chime, Speaker }

pub data FakeSpeaker {}

pub FakeSpeaker is Speaker {
  fn wake(self) -> Bool { true }
  fn now(self) -> F64 { F64(Clock.now().ms() % 3_600_000) / 1000.0 }
  fn ring(self, _chime: Chime) {}
  fn damp(self, _time: F64) {}
  fn hush(self) {}
}

pub fn chimes() -> List<Chime> { Speaker.ring.calls.map(call => call.args.chime) }

// The fake's clock only catches up with the page's when a wait ends, so this waits in short spells.
pub fn listen_for(time: Duration) {
  for _ in 0..time.ms() / 50 { wait(50ms) }
}

// A loop that's playing. `start` is the time of its first step.
pub data Beat { start: F64, step_seconds: F64, steps: Int }

fn number_in(tab: BrowserTab, field: Str) -> Int {
  tab.value(field).to_int() else panic("it's a number")
}

// A loop begins a twentieth of a second after Play, and Tempo counts pairs of steps in a minute.
pub fn play(tab: BrowserTab) -> Beat {
  (tempo, steps) = (number_in(tab, "Tempo"), number_in(tab, "Loop length"))
  tab.press_in("Play", "enter")
  Beat { start: Speaker.now() + 0.05, step_seconds: 30.0 / F64(tempo), steps }
}

// Steps count from 1. A chime that's off the beat fails the test.
fn Beat.step_of(self, chime: Chime) -> Int {
  elapsed = (chime.start - @start) / @step_seconds
  expect (elapsed - elapsed.round()).abs() < 0.001
  (elapsed.round().to_int() else panic("it's a number")) % @steps + 1
}

pub data Heard { beat: Beat, chimes: List<Chime> }

// As in "E4@4 G4@6", for a piece in the major scale.
pub fn Heard.names(self) -> Text {
  pitches = List.filled_by(31, at => at - 10)
  names = @chimes.map(chime => {
    pitch = pitches.first_where(it => Scale.major.hertz_of(it) == chime.hertz)
    "{Scale.major.name_of(pitch else panic("it's in the scale"))}@{@beat.step_of(chime)}"
  })

  names.join(" ")
}

// Each step and its rounded frequency, as in "4:330 6:392". This doesn't rely on the page's scales.
pub fn Heard.frequencies(self) -> Text {
  pairs = @chimes.map(chime => (@beat.step_of(chime), chime.hertz))
  pairs.sorted().map(((step, hertz)) => "{step}:{hertz.to_fixed(0)}").join(" ")
}

// Listens to the loop's next whole turn.
pub fn Beat.next_turn(self) -> Heard {
  length = F64(@steps) * @step_seconds
  from = @start + ((Speaker.now() - @start) / length).ceil() * length - 0.01
  while Speaker.now() < from + length { listen_for(50ms) }
  Heard { beat: self, chimes: chimes().filter(chime => from <= chime.start < from + length) }
}

// Plays one turn, and stops.
pub fn one_turn(tab: BrowserTab) -> Heard {
  heard = play(tab).next_turn()
  tab.press_in("Stop", "enter")
  listen_for(300ms)
  heard
}
