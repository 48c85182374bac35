#!/usr/bin/env -S python3 -B
"""Plays the built page in Chromium, and measures the samples that its synthesizer makes."""
import cmath
import json
import math
import os
import pathlib
import unittest

from chromium import open_browser

RECORDER = pathlib.Path(__file__).with_name("recorder.js").read_text()
RATE = 44_100

# These are fractions of full scale: 26 and 80 decibels below it.
AUDIBLE = 0.05
SILENT = 0.0001

HERTZ = {"C4": 261.63, "D4": 293.66, "E4": 329.63, "G4": 392.00, "A4": 440.00}


def setUpModule():
    global browser
    browser = unittest.enterModuleContext(open_browser(os.environ["SITE"], time_limit=300))


def in_page(piece, function, *arguments):
    return browser.run(f"/#{piece}", f"{RECORDER}\n{function}(...{json.dumps(arguments)})")


def record(piece, seconds, listening="With echoes", presses=()):
    return in_page(piece, "record", RATE, seconds, listening, presses)


def between(samples, start, end):
    assert 0 <= start < end <= len(samples) / RATE, "that's outside the recording"
    return samples[round(start * RATE) : round(end * RATE)]


def peak(channels, start, end):
    return max(max(map(abs, between(samples, start, end))) for samples in channels)


def first_sound(channels):
    heard = (at for at, pair in enumerate(zip(*channels)) if max(map(abs, pair)) > SILENT)
    at = next(heard, None)
    assert at is not None, "the page is mute"
    return at / RATE


def level(channels, hertz, start):
    """How strong one frequency is in the 80 ms from `start`, by a Hann window."""
    mixed = [(l + r) / 2 for l, r in zip(*(between(it, start, start + 0.08) for it in channels))]
    total = sum(
        sample * math.sin(math.pi * at / len(mixed)) ** 2 * cmath.rect(1, math.tau * hertz * at / RATE)
        for at, sample in enumerate(mixed)
    )
    return 4 * abs(total) / len(mixed)


def is_struck(channels, hertz, time):
    """Whether a note starts here, loud enough to hear and within a quarter tone of its pitch."""
    strength = level(channels, hertz, time)
    neighbors = [level(channels, hertz * 2 ** (semitones / 12), time) for semitones in (-1, 1)]
    return strength > max(AUDIBLE, 2 * level(channels, hertz, time - 0.08), *neighbors)


def two_flicks(tempo):
    """One flick sounds C4 and E4. The other sounds D4, and a stray G4 round the loop. Each silent
    step comes straight after a note, and one of them is across the end of the loop."""
    return f"1:0,3:2/_,.,0,.,2,_,.,1/pentatonic/{tempo}/every_note/any"


class Synthesizer(unittest.TestCase):
    def expect_turns(self, piece, tempo, listening, turn):
        """Listens to two turns. `turn` has a word for each step: the note that's struck, "~" if an
        earlier one rings on, or "_" if there's no sound from the step's start to its end."""
        expected, step_seconds = turn.split() * 2, 30 / tempo
        sound = record(piece, (len(expected) + 1) * step_seconds, listening)

        # A listener takes the beat from the first note.
        first_note = next(step for step, word in enumerate(expected) if word in HERTZ)
        origin = first_sound(sound) - first_note * step_seconds
        heard = []
        for step in range(len(expected)):
            start = origin + step * step_seconds
            if peak(sound, start, start + step_seconds - 0.001) < SILENT:
                heard.append("_")
            else:
                heard.append("+".join(it for it in HERTZ if is_struck(sound, HERTZ[it], start)) or "~")
        self.assertEqual(" ".join(heard), " ".join(expected))

    def test_notes_sound_on_their_steps_and_silent_steps_are_silent(self):
        for tempo in (40, 130, 200):
            with self.subTest(tempo=tempo):
                self.expect_turns(two_flicks(tempo), tempo, "With echoes", "_ G4 C4 ~ E4 _ _ D4")

    def test_without_echoes_only_the_releases_sound(self):
        self.expect_turns(two_flicks(200), 200, "Without echoes", "_ _ C4 ~ ~ _ _ D4")

    def test_as_drawn_there_is_no_stray(self):
        self.expect_turns(two_flicks(200), 200, "As drawn", "_ _ C4 ~ E4 _ _ D4")

    def test_an_awake_pin_is_heard_and_a_banned_note_is_not(self):
        # The pin at step 1 sounds D4 and G4. The one at step 5 would sound the banned A4.
        piece = "1:0,3:2/_p1,.,.,.,.p2,.,.,.x4/pentatonic/200/every_note/any"
        self.expect_turns(piece, 200, "With echoes", "_ D4 ~ G4 ~ ~ ~ ~")

    def test_every_repeat_of_a_full_wand_can_be_heard(self):
        piece = "1:0,2:1,3:2,4:3,5:4/_,0,1,2,3,4,.,./pentatonic/200/every_note/any"
        self.expect_turns(piece, 200, "With echoes", "_ C4 D4 E4 G4 A4 ~ ~")

    def test_a_note_fades_into_a_silence_without_a_click(self):
        sound = record(two_flicks(200), 1)
        silence = first_sound(sound) + 4 * 0.15
        self.assertGreater(peak(sound, silence - 0.075, silence), AUDIBLE)
        self.assertLess(peak(sound, silence - 0.004, silence), AUDIBLE)

    def test_a_ringing_note_stops_at_a_step_that_is_silenced_after_it_was_struck(self):
        piece = "1:0,2:1/0,1,.,.,0,1,.,./pentatonic/200/every_note/any"
        sound = record(piece, 1, presses=[(0.1, "Keep step 4 silent")])
        silence = first_sound(sound) + 3 * 0.15
        self.assertGreater(peak(sound, silence - 0.075, silence), AUDIBLE)
        self.assertLess(peak(sound, silence, silence + 0.149), SILENT)
        self.assertTrue(is_struck(sound, HERTZ["C4"], silence + 0.15))

    def test_a_ringing_note_stops_at_a_silence_that_a_faster_tempo_brings_forward(self):
        piece = "1:0,5:1/0,.,_,.,1,.,.,./pentatonic/60/every_note/any"
        sound = record(piece, 1.5, presses=[(0.1, "Tempo", 200)])
        silence = first_sound(sound) + 0.5 + 0.15
        self.assertLess(peak(sound, silence, silence + 0.149), SILENT)
        self.assertTrue(is_struck(sound, HERTZ["D4"], silence + 2 * 0.15))

    def test_stop_silences_queued_notes_too_and_play_sounds_again(self):
        # At 0.3 seconds, one note is ringing and the next has been queued.
        for piece in (two_flicks(200), "1:0,2:1/0,1,0,1,0,1,0,1/pentatonic/200/every_note/any"):
            with self.subTest(piece=piece):
                sound = record(piece, 2, presses=[(0.3, "Stop"), (1, "Play")])
                self.assertGreater(peak(sound, 0.25, 0.3), AUDIBLE)
                self.assertLess(peak(sound, 0.5, 1), SILENT)
                self.assertGreater(peak(sound, 1, 2), AUDIBLE)

    def test_a_solo_cuts_off_the_other_flick_at_once_and_keeps_the_beat(self):
        # At 0.55 seconds, the first flick's C4 is ringing, and its E4 is queued with the second's D4.
        piece = "1:0,3:2/.,.,0,.,12,.,3,./pentatonic/200/every_note/any"
        sound = record(piece, 2.5, presses=[(0.55, "Solo Flick 2 (D4 at step 4)")])
        start = first_sound(sound) - 2 * 0.15
        self.assertGreater(level(sound, HERTZ["C4"], 0.45), AUDIBLE)
        for name in ("C4", "E4"):
            self.assertLess(level(sound, HERTZ[name], start + 4 * 0.15), AUDIBLE / 5, name)
        heard = [
            "+".join(it for it in HERTZ if is_struck(sound, HERTZ[it], start + step * 0.15)) or "~"
            for step in range(4, 15)
        ]
        self.assertEqual(" ".join(heard), "D4 ~ G4 ~ ~ ~ ~ ~ D4 ~ G4")

    def test_a_solo_leaves_silence_where_only_other_flicks_would_sound(self):
        # At 0.3 seconds, the first flick has C4 ringing and E4 queued. The second waits for step 7.
        piece = "1:0,2:2/.,0,2,.,.,.,1,./pentatonic/200/every_note/any"
        sound = record(piece, 1.5, presses=[(0.3, "Solo Flick 2 (D4 at step 6)")])
        self.assertGreater(peak(sound, 0.2, 0.3), AUDIBLE)
        self.assertLess(peak(sound, 0.45, 0.9), SILENT)
        self.assertGreater(peak(sound, 0.9, 1.1), AUDIBLE)

    def test_thick_chords_do_not_clip(self):
        # The second is A4 and A5 on every step, whose waves pile up in phase at this tempo.
        for wand, chord in (("1:0,9:1,9:2,9:3,9:4", "0123456789a"), ("1:0,9:0", "49")):
            for listening in ("With echoes", "As drawn"):
                with self.subTest(chord=chord, listening=listening):
                    piece = f"{wand}/{','.join([chord] * 8)}/pentatonic/200/every_note/any"
                    loudest = peak(record(piece, 2, listening), 0, 2)
                    self.assertTrue(AUDIBLE < loudest < 1, loudest)

    def test_the_browsers_real_output_gets_sound(self):
        self.assertTrue(in_page(two_flicks(200), "waitForLiveSound", AUDIBLE))


unittest.main()
