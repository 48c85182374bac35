import ./helpers { phrase_of, with_bans, with_pins }
import ./wand { wand_of }

test "a pin rests for a silence before a ban, and for a ban before a stray" {
  (pin, wand) = (Flick { step: 4, pitch: 4 }, wand_of([(1, 0), (3, 2), (5, -5)]))
  (stray, banned, silent) =
    (Note { step: 5, pitch: 4 }, Note { step: 7, pitch: 6 }, Note { step: 1, pitch: -1 })
  var phrase = with_pins(with_bans(phrase_of(8, [], silent_steps: [1]), [(7, 6)]), [(4, 4)])
  expect why_resting(pin, wand, phrase, :no_strays) == :silent(silent)
  phrase.toggle_silence(1)
  expect why_resting(pin, wand, phrase, :no_strays) == :banned(banned)
  phrase.toggle_ban(banned)
  expect why_resting(pin, wand, phrase, :no_strays) == :stray(stray)
  expect awake_pins(phrase, wand, :fewest_misses) == [pin]
}

test "a pin is awake on a silent step and a banned cell" (aim: Aim) {
  phrase =
    with_pins(with_bans(phrase_of(8, [(1, 0), (3, 2)], silent_steps: [0]), [(0, 0)]), [(0, 0)])
  expect awake_pins(phrase, wand_of([(1, 0), (3, 2)]), aim) == [Flick { step: 0, pitch: 0 }]
}
