# The Wand That Fires Late

An apprentice's faulty wand releases each spell late, and then repeats it. You draw the phrase that you want to hear, and this page finds a few flicks of the wand that will play it. It synthesizes its own sound.

The page is written in Stet, whose pages are experimental, and has only been tried in Chromium. To start it, run the first of these commands, and open the address that it prints.

    stet run --watch     # serves the page
    stet test            # runs the tests, some of which need Chromium
    stet test --scripts  # also drives the built page, which needs Python 3.11 or later
    stet prove           # proves the claims
    stet release         # writes the site to site/dist

## The words

- The **phrase** is what you draw on the grid. It's a loop of **steps**, and a **note** is one pitch at one step.
- A **flick** casts a spell at a step and a pitch. It makes no sound itself.
- The **release** is the spell's first sound, some steps after the flick and at the same pitch.
- A **repeat** sounds it again later, and may shift it higher or lower. The wand's **delays** are its release and its one to four repeats.
- An **echo** is the sound that one flick makes by one delay.
- A **stray** is a note that's sounded but not drawn. A drawn note is **covered** if it's sounded, and **missing** if it isn't. Strays and missing notes are both **misses**.
- A **plan** is a set of flicks that the page's search has found.
- A **pin** is a flick that you insist on, and a **ban** is a note that you never want to hear. A pin is **awake** unless it has to **rest**, as when it would sound a ban.
- A **piece** is a phrase with its wand and settings. The **Spellbook** is the menu of pieces.

## An example

1. Start the page, and add this to the end of its address:

       #1:0,3:2/.,0,.,2,.,4,.,./major/130/every_note/any

   The phrase has C4 at step 2, E4 at step 4 and G4 at step 6. The wand's release is 1 step late, and its repeat is 3 steps late and 2 notes up.
2. Look at the Flicks lane, under the grid. Flick 1 is C4 at step 1, so it sounds C4 at step 2 and E4 at step 4. Flick 2 is E4 at step 3, so it sounds that E4 too, and G4 at step 6. The search's panel says "2 flicks: 0 missing, 0 strays". Press Play to hear them.
3. Click the grid at C5, step 7. Flick 3 appears, on C5 at step 6, and the panel says "3 flicks: 0 missing, 1 stray". The stray is that flick's repeat, which wraps around the loop to E5 at step 1.
4. Press "No strays". Flick 3 goes, and the panel says "2 flicks: 1 missing, 0 strays". Point at C5 in the Misses lane, and it says "It would take one more flick, and add 1 stray."
5. Draw E5 at step 1. Flick 3 comes back, and the panel says "3 flicks: 0 missing, 0 strays".

## The rules

A point that begins with **Proved** is proved for every phrase and wand. The other points are at most tested.

### Drawing the phrase

- Click or drag on the grid to draw, or use the arrow keys and Enter. Two quick clicks draw and then erase. Press a step's number to keep that step silent.
- **Proved:** Marking a step silent erases its notes, unmarking it frees it, and neither changes another step. Drawing and erasing leave the silent steps alone. A drag that draws erases nothing, and one that erases draws nothing.

### The wand and its echoes

- Drag the release and the repeats to set them. Where their discs touch or overlap, a press grabs the one whose center is nearest.
- Shifts count notes of the scale, and an echo that's shifted off the grid still sounds, as a stray. Several flicks may share a step, even a silent one.
- **Proved:** Every note that the wand sounds traces to one flick and one delay. It comes that delay's whole steps after the flick, wrapped around the loop, and has that delay's shift. Each flick has exactly one echo for each delay.
- **Proved:** The missing, stray and covered notes are counted exactly. An echo at the wrong pitch is a stray, and leaves the note missing. Two echoes on one note count as one note.
- **Proved:** No flick of a plan sends an echo into a silent step or onto a banned note, and silences and bans rule out only the flicks that would.

### The lanes

- Point at or tap an echo to trace it, or a miss to see why it happens. Or Tab to a lane, and go from mark to mark with ← and →. Echoes that share a note are stacked in a capsule.
- **Proved:** A missing note is blamed on the silent steps just when they rule out every flick that would reach it, and on your bans just when those rule out all that are left. Otherwise one more flick is suggested, whatever your aim or limit, unless the plan has 16 already.

### The search

- Choose an aim: "Every note", "Fewest misses" or "No strays". The chart has a bar for each plan that has flicks, and picking a bar limits you to that many.
- The search stops at 16 flicks, since the page is about finding few. So "Every note" can leave notes out of a long, busy tune, and each of those says why.
- **Proved:** Each bar has more flicks than those before it, and beats them. For "Every note", it has fewer missing notes, or as many and fewer strays. For "Fewest misses", it has fewer of the two together. For "No strays", it has no stray, and fewer missing notes.
- **Proved:** The chosen plan keeps to your limit, and no bar within the limit beats it. But if the awake pins outnumber the limit, the plan is just those pins.
- "Fit to my phrase" looks for a better wand. That may wake a resting pin, even if the pins then outnumber your limit.
- **Proved:** With your aim, pins, bans and limit, a fitted wand's plan beats your own wand's, or ties with it and has fewer flicks. Every pin that was awake stays so.

### Pins and bans

- Pick "Pin a flick" or "Ban a note" above the grid, and press a cell. A press takes one cell, even if it's dragged, and a second press unpins or lifts. The choice stays until you change it, or until you clear or open a piece and so change the grid, which goes back to Draw.
- You can also press a flick's star to pin it, or a stray in the Misses lane to ban it, even beyond the grid. A finger's tap there tells the mark's story, and offers the rest as a button.
- A pin may sit on a silent step or a banned cell, and stays whatever happens to the wand. A ban may be on a silent step, where nothing can be drawn to lift it. Both are saved, shared and undone with the piece.
- **Proved:** Banning a drawn note erases it, and drawing on a banned cell lifts its ban, so no note is both. Apart from that, drawing, erasing, silencing, pinning and banning change no other pin or ban. A pin on the grid is refused just when there are 16, counting those that rest.
- **Proved:** A pin rests while it would sound in a silent step, sound a banned note or, under "No strays", sound a stray. It's then given a true reason. Every other pin is awake.
- A resting pin stays visible, and wakes when the cause goes. It names a silent step first, then a ban, and then a stray.
- **Proved:** The first plan is the awake pins alone. Every plan has each awake pin, no resting one, and at most 16 flicks in all. So only awake pins count as flicks and toward your limit, and their echoes count like any others.

### Loop length

- **Proved:** A shorter loop keeps the notes, silent steps, pins and bans that still fit. A longer one repeats them, and keeps the first 16 pins by step and then from low to high.
- Lengths that you choose one after another, by keys or by pointer, are a **run**. It comes out as if you'd gone straight to the last, and one Undo takes it all back. A notice says what was cut, counting from before the run.
- The run ends when the focus leaves Loop length, when the page is reloaded, or when anything else changes the piece, such as Undo or opening another. There's nothing to redo during a run.
- A run that comes back to where it began leaves Undo, Redo and the Spellbook as they were.

### Listening

- Press Play to hear the loop. A beat of the tempo is two steps. However you listen, the counts are for the loop with its echoes.
- **Proved:** Unless you solo a flick, "With echoes" plays every echo once, even two on one note, and "Without echoes" plays every release once. "As drawn" leaves out the wand, and plays each of your notes once, with or without a solo.
- **Proved:** No note is played in a silent step or on a ban, or is set to ring on into a silent step.
- Sound is queued a fifth of a second ahead, and an edit doesn't reach what's already queued. A note that's still ringing is damped at the next silent step that's queued.

### Solo

- Press a flick's name in the Flicks lane to hear it alone, or Tab to the names and use ↑, ↓ and Enter. There's one solo at a time. It neither starts nor stops the loop, which keeps its beat.
- Beginning a solo at once cuts what the other flicks had ringing or queued. Ending one doesn't reach what's queued.
- **Proved:** A solo plays each of its flick's echoes once, or just its release under "Without echoes", and no other flick's. Only echoes in a silent step or on a ban are left out, and a flick of the plan has none of those.
- The solo follows the wand, and stays with its step and pitch through edits, Undo and Redo. It does so even if its flick is renumbered, leaves the plan or is a pin that comes to rest. A flick that's out of the plan has no row in the lane, so a solo can't begin on it.
- A bar at the foot of the window names the solo, says if it isn't in the plan, and lists any notes that are left out. Other flicks' marks are dimmed in the Flicks and Echoes lanes, and don't light up. A note on the grid lights up just when it's heard.
- Press "End solo", or the name again, to end it. It also ends when any length cuts its step, even one that a run only passes through, and when you clear or open a piece, even if the grid stays as it was. An Undo or a Redo that cuts its step or brings another piece ends it too, and none brings it back.
- A solo isn't part of the piece, so it changes no plan or count, and isn't saved, shared or undone.

### The Spellbook and saving

- The Spellbook has six pieces, can conjure new ones, and lists the latest version of each piece that you've edited. It leaves out any that's just one of the six, or has neither notes nor pins, so erasing the last of those takes a piece off the list.
- "Clear the phrase" begins a new piece, and leaves the list alone. It removes the notes, silent steps, pins, bans and flick limit, and keeps the wand, length, scale, tempo and aim.
- A piece's own **entry** in the list is the one that you picked it from, or that its own edits made. Undoing or redoing an edit counts as editing. A piece that began by Clear, by a link, by conjuring or from one of the six has no entry until it makes one.
- **Proved:** Saving an edit replaces at most one entry, which is that piece's own as it was before the edit. Every other entry stays, even one that matches it exactly.
- So a piece leaves the list only when you remove it or edit that very piece. If two tabs edit one piece, both versions are kept.
- Pieces that match share a row, and picking it picks the one that was edited last. When one changes again, the other stays listed.
- The × on a row removes it, and a notice offers for ten seconds to put it back. Removing leaves the grid, the sound and Undo alone, and a removed piece that's on the grid stays off the list until it's edited again.
- **Proved:** Removing a row takes off just the pieces that it shows, and putting it back adds just those that aren't there already.
- A row goes back ahead of as many entries as came after it. That's its old place, unless those have changed meanwhile.
- The page opens on the piece that was last changed, picked, undone or redone, in any tab, and that counts as picking it. Just opening a link doesn't count, and nor does picking the piece that's already on the grid. Undo doesn't outlast a reload.

### Links

- "Copy a link" shares the piece that's on the grid. If the browser won't copy it, a notice gives the link, and stays.
- A link may have a pin up to 5 notes beyond the grid, and a ban up to 10, which is as far as a flick and a stray can be. A piece with neither has the same link as it always had.

### Keys, drags and double clicks

- P plays or stops, E turns the echoes off or on, and S ends a solo. D, F and B pick Draw, "Pin a flick" and "Ban a note". F8 goes to a notice's button. "How it works" lists the other keys.
- Those letters also work on Scale and Loop length while the list is closed, and choose nothing there, even with Shift. The arrows, Space, digits and other letters belong to the list.
- A drag on the grid, the wand or Tempo belongs to the pointer that began it. Until the page sees that let go, Redo, other fingers and other edits do nothing. Undo takes back just the drag, and clearing or opening a piece drops it.
- The second click of a double click that began in the Spellbook does nothing, whatever is under the menu. For a finger, that's a tap in the same place within half a second.

## Known limits

- The notice with an uncopied link runs off the window.
- The grid's cursor can hide behind the Play bar.
- Two pieces can be put back in the wrong order.
- If two tabs have made the same edit to a piece, a run that comes back can move its row down.
- Picking the piece that's on the grid, or clearing an empty grid, doesn't go back to Draw, and isn't remembered for the next visit.
- A tap near a phone's foot can dismiss its own notice.
- A drag goes on if the page misses the button's release.
- Forced colors blank most of the search's chart, and the playhead.
- Edits can break the beat on a slow device.
- The notice for a length that was only passed through stays for its five seconds.
- A shorter loop replaces the saved piece, so after a reload, what it cut is gone.
- A reload forgets a link that you haven't edited.
- Beginning a solo also cuts that flick's own ringing note.

## What's proved, and what's only tested

The proofs cover what the page works out, unless that panics, whatever flicks the search proposes. They don't cover how it takes your presses, or how it draws, sounds and stores the answers. The compiler also checks that only the function which sounds a step of the loop can ring a chime.

These are only tested:

- **The flicks are good ones.** A proposal that's no improvement is dropped, so the proofs would hold for a search that found nothing. This one is a beam search, and can miss the best answer, as can fitting the wand. It's compared with every set of up to three added flicks on small loops, and has to cover phrases that were made from known flicks. On generated phrases, "Every note" has to cover all that's in reach or run out of flicks, and each proposed flick has to sound a drawn note that no other does.
- **The page's plan is the right one.** After every event of every page test, it has to be for your phrase and wand, keep to "No strays" and your limit, and have just the pins that aren't listed as resting.
- **The page shows and plays what the plan says.** That includes the words for why a note is missing or a pin rests, the number of strays that a missing note quotes, and each tone's time, length and frequency. In windows 1280 and 390 pixels wide, each echo has to keep to its column and touch no other.
- **The sound is right.** `test/sound.py` measures samples that the built page renders offline. Notes have to be audible, on time and in tune, and silent steps 80 dB below full scale, even after an edit during play. Stop has to silence the loop, a solo has to silence the other flicks and keep the beat, and thick chords mustn't clip. Of the live output, it only checks that there's sound.
- **Gestures, keys, Undo, runs, links, saving and the rest of a solo follow their rules.** That includes which cells a drag reaches, which piece is on the grid, and whether a change is an edit or another piece. The Spellbook and runs of lengths are also compared with plain models, over random moves.

## The code

In site/src, `rules/` has plain functions and their claims, `views/` has the markup and its styles, and the files at the top hold the state. Start at `studio.stet`, which has the piece and its plan. Every change to the piece goes through `history.stet`, whether it comes from there, from a drag in `gestures.stet` or from a run in `lengths.stet`. `keeping.stet` saves it, and calls the Spellbook's list the shelf.

| The claims about | Are in `rules/` |
|-|-|
| Drawing, pinning, banning and length | `phrase.stet`, `stroke.stet` |
| Echoes and counts | `echoes.stet`, `plan.stet` |
| A missing note's reason | `misses.stet` |
| The search, resting pins and fitting | `search.stet`, `pins.stet`, `fitting.stet` |
| Listening and solos | `tones.stet` |
| The Spellbook | `shelf.stet` |

The page tests share the helpers in `tunes.tests`, `reading.tests`, `pressing.tests`, `dragging.tests`, `listening.tests` and `storing.tests`.

The page uses Stet's look, icons, dialog, menus, toasts, tooltips, shortcuts, list_keys and extra/undo. It leaves these parts:

- extra/data_table doesn't fit, since the phrase is a drawing surface and the wand's rows are a form, with nothing to sort or filter.
- widgets/tabs switches panels, and the rows of choices here switch a setting.
- widgets/toasts doesn't suit the solo's bar, which has to stay for as long as the solo does.
- widgets/list_keys moves along one axis, and the grid has two.
- extra/gestures is for panning and zooming.
