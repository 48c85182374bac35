# The Wand That Fires Late

An apprentice's faulty wand releases each spell late, and then repeats it at fixed delays, higher or lower. Draw the phrase that you want to hear, and this page finds the few flicks whose echoes will play it. It synthesizes its own sound.

It's written in Stet, whose pages are experimental. It has only been tried in Chromium.

    stet run --watch    # serves the page, and prints its address
    stet test           # runs the tests, some of which need Chromium
    stet prove          # proves the claims
    stet release        # writes the site to site/dist

## Using it

- **Press Play.** "Without echoes" leaves only each flick's late release. "As drawn" plays your phrase with no wand, for comparison.
- **Draw a phrase** by clicking or dragging, or with the arrow keys and Enter. Press a step's number to keep it silent.
- **Set the wand** by dragging its release and its one to four repeats. "Fit to my phrase" looks for a better wand.
- **Read the lanes** of flicks, echoes and misses. Point at an echo to trace it, or at a miss to see why it happens.
- **Steer the search.** Aim for every note, the fewest misses or no strays, and pick a bar to use fewer flicks.
- **The Spellbook** has six pieces, and can conjure new ones. The link button shares yours.

## The rules, and what's proved

These are proved for every phrase and wand, whatever flicks the search proposes. Like any of Stet's claims, they say nothing of a call that panics.

1. **Every note that the wand sounds traces to one flick and one delay.** It's that delay's whole steps after the flick, wrapped around the loop, and shifted by that delay's pitch. Each flick has exactly one echo for each delay.
2. **Missing and stray notes are exact.** The missing notes are just those that are drawn and not sounded, and the strays are just those that are sounded and not drawn. The counts are the sizes of those two sets.
3. **No proposed flick sends an echo into a silent step.** Also, in each way of listening, a silent step is given no tones to play, and the number of steps that a tone may ring for never reaches one.

The claims are in `plan.stet`, `echoes.stet` and `tones.stet`, in site/src/rules.

These are only tested:

- **That the flicks are good ones.** The search is a beam search of up to 16 flicks, so it can miss the best answer. It's compared with trying every set of up to three flicks on small loops, and it has to cover phrases that were made from known flicks. Fitting the wand can miss the best answer too.
- **That the page draws and prints what the plan says,** and sends its tones to the synthesizer at the right times, lengths and frequencies.
- **Gestures, keys, undo, saving and links.**

No test checks the synthesizer's output. Its level was measured by hand in Chromium, where it didn't clip and fell to nothing in silent steps.

## Where the brief left a choice

- A flick makes no sound itself, so it may be made in a silent step. Several may share a step.
- A note is a step and a pitch, so an echo at the wrong pitch is a stray and leaves the note missing. Two echoes on one note both sound, and count as one note.
- Shifts count notes of the scale. An echo that's shifted off the grid still sounds, as a stray.
- "As drawn" isn't the wand's sound, so rule 1 doesn't cover it. The counts are always for the loop with its echoes.
- Marking a step silent erases its notes. A longer loop repeats the phrase, and a shorter one cuts it.
- A beat is two steps. Sound is queued a fifth of a second ahead, and an edit doesn't change a tone that's already queued.
- The browser remembers the piece that was changed last, in any tab. Opening a link doesn't replace that until you change something.

## The code

In site/src, `rules/` has plain functions with no state, `views/` has the markup and its styles, and the files at the top hold the state. `studio.stet` is the place to start.

The page uses Stet's look, icons, dialog, menus, toasts, tooltips, shortcuts and extra/undo. These parts were left:

- extra/data_table, since the phrase is a drawing surface and the wand's rows are a form, with nothing to sort or filter.
- widgets/tabs, since the rows of choices switch a setting and not a panel.
- widgets/list_keys, which moves along one axis, where the grid has two.
- extra/gestures, which is for panning and zooming.
