import ./wand { Delay, Wand }

// Each pair is a delay's steps and its shift.
pub fn wand_of(pairs: [(Int, Int)]) -> Wand {
  Wand.from(pairs.map(((steps, shift)) => Delay { steps, shift })) else panic("not a wand")
}
