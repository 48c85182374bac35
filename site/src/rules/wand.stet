// The faulty wand, which is the list of delays at which it sounds each spell.

pub const max_delays = 5
pub const longest_delay = 16
pub const widest_shift = 5

pub type DelaySteps = Int where 1 <= it <= longest_delay
pub type Shift = Int where -widest_shift <= it <= widest_shift

// Both are measured from the flick: `steps` in time, and `shift` in degrees of the scale.
pub data Delay { steps: DelaySteps, shift: Shift = 0 }

// The first delay is the spell's late release, and the others are its repeats.
pub type Wand { pub readonly delays: List<Delay> }
  claim is_wand(@delays)

// The release is at the flick's own pitch, the repeats come after it, and no two are the same.
fn is_wand(delays: [Delay]) -> Bool {
  2 <= delays.size <= max_delays
    and delays[0].shift == 0
    and delays[1..].all(repeat => repeat.steps > delays[0].steps)
    and delays.all(delay => delays.count(other => other == delay) == 1)
}

pub fn Delay.from(steps: Int, shift: Int) -> Delay? {
  Delay { steps: try DelaySteps.of(steps), shift: try Shift.of(shift) }
}

pub fn Wand.from(delays: [Delay]) -> Wand? {
  if is_wand(delays) { Wand { delays } } else { none }
}

// For delays that are known to make a wand. Each pair is a delay's steps and its shift.
pub fn wand_of(pairs: [(Int, Int)]) -> Wand {
  Wand.from(pairs.map(((steps, shift)) => Delay { steps, shift })) else panic("not a wand")
}

// How many steps after a flick its last repeat sounds.
pub fn Wand.last_delay(self) -> Int {
  @delays.map(delay => delay.steps).max() else panic("a wand has delays")
}

// Each delay and the next one, in the order that they sound.
pub fn Wand.legs(self) -> List<(Delay, Delay)> {
  sorted = @delays.sorted_by(delay => (delay.steps, delay.shift))
  List.filled_by(sorted.size - 1, index => (sorted[index], sorted[index + 1]))
}

// Each of these changes gives none if the result wouldn't be a wand.

fn Wand.with_delay_at(self, index: Int, steps: Int, shift: Int) -> Wand? {
  if index < 0 or index >= @delays.size { return none }
  var delays = copy @delays
  delays[index] = try Delay.from(steps, shift)
  Wand.from(delays)
}

pub fn Wand.nudged(self, index: Int, later: Int, higher: Int) -> Wand? {
  delay = try @delays.get(index)
  @with_delay_at(index, delay.steps + later, delay.shift + higher)
}

// Moves a delay as near to a place as the order of the release and its repeats allows.
pub fn Wand.dragged(self, index: Int, steps: Int, shift: Int) -> Wand? {
  if index > 0 {
    return @with_delay_at(index, max(steps, @delays[0].steps + 1), shift)
  }

  first_repeat = try @delays[1..].map(delay => delay.steps).min()
  @with_delay_at(0, min(steps, first_repeat - 1), 0)
}

pub fn Wand.without_repeat(self, index: Int) -> Wand? {
  if index < 1 or index >= @delays.size { return none }
  Wand.from(@delays[..index] + @delays[index + 1..])
}

pub fn Wand.with_repeat(self, repeat: Delay) -> Wand? { Wand.from(@delays + [repeat]) }

// Adds a repeat in a free place, a little after the latest one if there's room.
pub fn Wand.with_another_repeat(self) -> Wand? {
  steps = min(@last_delay() + 2, longest_delay)
  for shift in 0..=widest_shift {
    if @with_repeat(Delay { steps, shift }) is some(wand) { return wand }
  }

  none
}
