# The Wand That Fires Late

An apprentice's faulty wand releases each spell late, and then repeats it at fixed delays, higher or lower. Draw the phrase that you want to hear, and this page finds the few flicks whose echoes will play it. It synthesizes its own sound.

It's written in Stet, whose pages are experimental. It has only been tried in Chromium.

    stet run --watch     # serves the page, and prints its address
    stet test            # runs the tests, some of which need Chromium
    stet test --scripts  # also records the synthesizer, which needs Python 3.11 or later
    stet prove           # proves the claims
    stet release         # writes the site to site/dist

## Using it

- **Press Play.** "Without echoes" leaves only each flick's late release. "As drawn" plays your phrase with no wand, for comparison.
- **Draw a phrase** by clicking or dragging, or with the arrow keys and Enter. Press a step's number to keep it silent.
- **Set the wand** by dragging its release and its one to four repeats. Where their discs touch or overlap, a press grabs the one whose center is nearest. "Fit to my phrase" looks for a better wand.
- **Read the lanes** of flicks, echoes and misses. Echoes that share a note are stacked in a capsule. Point at or tap an echo to trace it, or a miss to see why it happens. Or Tab to a lane, and go from mark to mark with ← and →.
- **Solo a flick** by pressing its name in the Flicks lane, or Tab to the names and use ↑, ↓ and Enter. A bar at the foot of the window names it. "End solo" there, a second press on the name or S ends it.
- **Steer the search.** Aim for every note, the fewest misses or no strays, and pick a bar to use fewer flicks.
- **Overrule it.** Pick "Pin a flick" or "Ban a note" above the grid (F or B, and D to draw again), and press a cell. Or press a flick's star to pin it, or a stray in the Misses lane to ban it, which also reaches those beyond the grid. A second press unpins or lifts. On a mark, a finger's tap tells its story, and offers the rest as a button.
- **The Spellbook** has six pieces, can conjure new ones, and lists each piece that you've edited. "Clear the phrase" begins a new one. The × beside a piece removes it, and a notice offers for ten seconds to put it back, which the keyboard reaches by F8. The link button shares the piece that's on the grid.

## Your pieces

- **A piece leaves the list only when you remove it, or edit that very piece,** however alike two pieces become.
- **An edit replaces only the piece's own entry:** the one that you picked it from, or that its own edits made. When the page opens on your last piece, that counts as picking it.
- **A piece that began by Clear, by a link, by conjuring or from one of the six** has no entry until it makes one.
- **Pieces that match are shown once.** When one changes again, by an edit, Undo or Redo, the other stays listed. Picking their row picks the one that was edited last, and its × removes them all.

## Loop length

- **Lengths that you choose one after another,** by keys or by pointer, count as one choice of the last. Notes, silent steps, pins and bans come out as if you'd gone straight there, and one Undo takes back the whole run.
- **The run ends** when the focus leaves Loop length, or anything else changes the piece, including Undo, Redo and opening another.
- **A notice of what was cut** counts from before the run. A length on the way may still end a solo whose step it cuts.
- **A run that comes back to where it began** leaves Undo, Redo and the Spellbook as they were.

## Bans and pins

- **A ban** is on a note: any cell of the grid, or a stray beyond it. No flick in any plan or bar sounds it. Banning a drawn note erases it, drawing on a banned cell lifts its ban, and erasing leaves bans alone.
- **A pin** is a flick of your own: any cell of the grid, or a flick of the plan beyond it. It may sit on a silent step or a banned cell, and keeps its place whatever happens to the wand or the notes. A 17th is refused.
- **A pin rests** while it would sound in a silent step, sound a banned note or, under "No strays", sound a stray. It stays visible and says why, isn't counted, isn't heard unless it was already the solo, and wakes when the cause goes.
- **Every other pin is awake,** and is in every plan and bar. The first bar is the awake pins alone, and the search adds to them, up to 16 flicks in all. They count toward your flick limit, and if they outnumber it, the plan is just the pins.
- **"Fit to my phrase"** judges wands with your pins and bans, and never puts an awake pin to rest.
- **Both belong to the piece,** so they're saved, shared and undone with it. Clear removes them, and silencing a step doesn't. A shorter loop cuts them and says so. A longer one repeats them, and keeps the first 16 pins by step and then from low to high.

## Solo

- **Any flick in the Flicks lane can be soloed,** one at a time. That neither starts nor stops the loop, which keeps its beat.
- **Only that flick is heard,** with the wand as it's now set. What the others had ringing or queued is cut at once. "Without echoes" leaves only its release, and "As drawn" is unchanged.
- **The solo stays with its step and pitch** through edits, Undo and Redo, even if the flick is renumbered or leaves the plan. The page names it, and says if it isn't in the plan. Other flicks' marks are dimmed in the Flicks and Echoes lanes, and don't light up. A note on the grid lights up just when it's heard.
- **Silent steps and bans outrank it.** A flick that has left the plan may come to land on one. Just those notes are left out, and the page says which. The same goes for a soloed pin that comes to rest, whose other notes are still heard.
- **It ends** in one press, when a shorter loop cuts its step, and when you clear or open a piece, even if that leaves the grid as it was. An Undo or a Redo that cuts its step or brings another piece ends it too, and none brings it back.
- **It isn't part of the piece,** so it changes no plan or count, and isn't saved, shared or undone.

## The rules, and what's proved

These rules are proved for every phrase and wand, whatever flicks the search proposes. The proofs cover what the page works out, unless that panics. They don't cover how it takes your presses, or how it draws, sounds and stores the answers. A "plan" is a set of flicks, and the search's chart has a bar for each plan that has any.

1. **Every note that the wand sounds traces to one flick and one delay.** It's that delay's whole steps after the flick, wrapped around the loop, and shifted by that delay's pitch. Each flick has exactly one echo for each delay.
2. **Missing and stray notes are exact.** The missing notes are just those that are drawn and not sounded, and the strays are just those that are sounded and not drawn. "Covered" is the number of drawn notes that are sounded. A pin's echoes count like any others.
3. **No flick of a plan sends an echo into a silent step or onto a banned note,** and silences and bans rule out only the flicks that would. However you listen, no note is played in a silent step or on a ban, or is set to ring on into a silent step. An edit doesn't reach the next fifth of a second, which is already queued.
4. **Each way of listening plays just its own notes.** With no solo, "With echoes" plays every echo once, "Without echoes" plays every release once, and "As drawn" plays each of your notes once.
5. **Each bar has more flicks than those before it, and beats them.** For "Every note" that means fewer missing notes, or as many and fewer strays. For "Fewest misses" it means fewer of the two together. With "No strays", no bar has a stray, and each has fewer missing notes.
6. **The chosen plan keeps to the flick limit,** unless it's just the awake pins, and no bar within that limit beats it.
7. **Marking a step silent makes it silent,** unmarking it frees it, and neither changes another step. Drawing and erasing leave the silent steps alone. A drag that draws erases nothing, and one that erases draws nothing. A change of length keeps the notes and silences that still fit, and repeats them to fill a longer loop. That a run of lengths counts as one such change is only tested.
8. **A fitted wand is never worse.** With your aim, pins, bans and flick limit, its plan beats your own wand's, or ties with it and has fewer flicks. Every pin that was awake stays so.
9. **Saving an edit replaces at most one entry: the edited piece's own, as it was before that edit.** Every other entry stays, even one that matches it exactly. Removing a row takes off just the pieces that it shows, and putting them back adds just those that aren't there already. Knowing which piece is on the grid, telling an edit from the opening of another piece, and showing matching pieces once are only tested.
10. **A missing note gives the right reason.** It blames the silent steps just when they rule out every flick that would reach it, and your bans just when those rule out all that are left. Otherwise it suggests one more flick, whatever your aim or limit, unless the plan has 16 already. The number of strays that it quotes is only tested.
11. **Every plan has each awake pin and no resting one,** and no more than 16 flicks. The first plan is the awake pins alone. Each resting pin is listed with a true reason: a note that it would sound, which is in a silent step, banned or, under "No strays", undrawn. Putting that into words is only tested.
12. **Pins and bans change only as "Bans and pins" says,** when you draw, erase, silence a step, pin, ban or choose a new length. No note is both drawn and banned, and a pin at a cell of the grid is refused just when there are 16.
13. **A solo plays each of its flick's echoes once, and no other flick's,** whether or not it's in the plan. Only echoes in a silent step or on a ban are left out, and a flick of the plan has none of those. "Without echoes" plays just its release, and "As drawn" still plays your notes.

The claims are in site/src/rules: 1 to 4 and 13 in `echoes.stet`, `plan.stet` and `tones.stet`, 5 and 6 in `search.stet`, 7 and 12 in `phrase.stet` and `stroke.stet`, 8 in `fitting.stet`, 9 in `shelf.stet`, 10 in `words.stet`, and 11 in `pins.stet` and `search.stet`. The compiler also checks that only the function which sounds a step of the loop can ring a chime.

These are only tested:

- **That the flicks are good ones.** Rule 5 holds because a proposal that isn't an improvement is dropped, so a search that found nothing would keep it too. The search is a beam search of up to 16 flicks, and can miss the best answer. It's compared with adding every set of up to three flicks to the pins on small loops, and it has to cover phrases that were made from known flicks. On generated phrases, "Every note" has to cover all that can be reached, unless it runs out of flicks, and each flick that it proposes has to sound a drawn note that no other does. Fitting the wand can miss the best answer too, and rule 8 would hold if it never found one.
- **That the page's plan is for your phrase and wand,** keeps to "No strays" and to your flick limit as rule 6 does, and has just the pins that aren't listed as resting. `studio.stet` has these as claims that are tried after every event of every page test.
- **That the page draws and prints what the plan says,** and sends its tones to the synthesizer at the right times, lengths and frequencies. The echoes are measured in windows 1280 and 390 pixels wide, where each has to keep to its step's column and touch no other.
- **The rest of a solo:** that it cuts off what's ringing or queued, stays and ends when it should, is named and lit rightly, and leaves the piece, its plan and its counts alone.
- **The sound itself.** `test/sound.py` plays a few pieces on the built page in Chromium, and measures the samples. Notes have to be audible, on their steps and at their pitches. Silent steps have to stay 80 dB below full scale, even after an edit during play. Stop has to silence the loop, a solo has to silence the other flicks and keep the beat, and thick chords mustn't clip. The samples are rendered offline, and of the browser's live output it only checks that there's sound.
- **Gestures, keys, undo, saving and links.** That includes which cells a drag reaches, that each kind of drag is kept whole or leaves nothing behind, that the keyboard brings up every tooltip, and that work on other pieces, in two tabs, doesn't lose your own. The list of pieces, and runs of loop lengths, are also compared with plain models of their rules, over random moves.

## Where the brief left a choice

- A flick makes no sound itself, so it may be made in a silent step. Several may share a step.
- A note is a step and a pitch, so an echo at the wrong pitch is a stray and leaves the note missing. Two echoes on one note both sound, and count as one note.
- Shifts count notes of the scale. An echo that's shifted off the grid still sounds, as a stray.
- "As drawn" isn't the wand's sound, so rule 1 doesn't cover it. The counts are always for the loop with its echoes.
- The search stops at 16 flicks, since the page is about finding few. So "Every note" can leave notes missing from a long, busy tune, and each of those then says so, unless silent steps or bans put it out of reach.
- A press that pins or bans takes one cell, even if it's dragged. The choice above the grid stays until you change it, or clear or open a piece, which goes back to Draw.
- A ban may be on a silent step, where nothing can be drawn to lift it. Resting pins count toward the 16 pins, but not toward the 16 flicks or your limit. A pin with several reasons to rest names a silent step first, then a ban, and then a stray.
- A resting pin has no row in the Flicks lane, so a solo can't begin on it. A solo that's out of the plan has no row either, and only the bar names it.
- A fitted wand may wake a resting pin, even if the pins then outnumber your limit.
- A link may have a pin up to 5 notes beyond the grid, and a ban up to 10, which is as far as a flick and a stray can be. A piece with neither has the same link as it always had.
- Marking a step silent erases its notes. A longer loop repeats the phrase. A shorter one cuts its end, says how many notes went, and can be undone.
- On Scale and Loop length, while the list is closed, P, E, S, D, F and B do what the help says, and choose nothing, even with Shift. The arrows, Space, digits and other letters belong to the list.
- A beat is two steps. Sound is queued a fifth of a second ahead, and an edit doesn't reach sound that's already queued. Nor does ending a solo, but beginning one does. A note that's still ringing is damped at the next silent step that's queued.
- A drag on the grid, the wand or Tempo belongs to the pointer that began it. Until that lets go, Redo, other fingers and other edits do nothing. Undo takes back just the drag, and clearing or opening a piece drops it.
- The second click of a double click that began in the Spellbook does nothing, whatever is under the menu. For a finger, that's a tap in the same place within half a second. Two quick clicks that both land on the grid draw and then erase.
- The page opens on the piece that was last changed, picked, undone or redone, in any tab. Just opening a link doesn't count.
- The Spellbook keeps the latest version of each piece that you edit, unless it has neither notes nor pins (bans alone don't count), or is just one of the six. So removing the last of those takes it off the list, but Clear begins a new piece and leaves the list alone. If two tabs edit one piece, both versions are kept. Undo doesn't outlast a reload.
- Removing a piece leaves the grid, the sound and Undo alone. If it's the piece on the grid, it stays off the list until it's edited again, and undoing or redoing an edit counts as editing it. A piece that's put back returns to its old place.

## The code

In site/src, `rules/` has plain functions with no state, `views/` has the markup and its styles, and the files at the top hold the state. `studio.stet` is the place to start.

The page uses Stet's look, icons, dialog, menus, toasts, tooltips, shortcuts, list_keys and extra/undo. These parts were left:

- extra/data_table, since the phrase is a drawing surface and the wand's rows are a form, with nothing to sort or filter.
- widgets/tabs, since the rows of choices switch a setting and not a panel.
- widgets/toasts for the solo's bar, since that has to stay for as long as the solo does, and can't be dismissed.
- widgets/list_keys for the phrase, since it moves along one axis, where the grid has two.
- extra/gestures, which is for panning and zooming.
