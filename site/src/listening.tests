// Helpers that listen to the page.
import test_tabs { wait }
import ./speaker { Chime, Speaker }

pub data FakeSpeaker {}

pub FakeSpeaker is Speaker {
  fn wake(self) -> Bool { true }
  fn now(self) -> F64 { F64(Clock.now().ms() % 3_600_000) / 1000.0 }
  fn ring(self, _chime: Chime) {}
  fn damp(self, _time: F64) {}
  fn hush(self) {}
}

pub fn chimes() -> List<Chime> { Speaker.ring.calls.map(call => call.args.chime) }

// The fake's clock only catches up with the page's when a wait ends, so this waits in short spells.
pub fn listen_for(time: Duration) {
  for _ in 0..time.ms() / 50 { wait(50ms) }
}
