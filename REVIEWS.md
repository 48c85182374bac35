# Reviews

## 2027-01-08, after the solo ticket

I drove the built page in Chromium, by mouse, keys and an emulated finger, at 1280 and 390 pixels.

- On 44 random pieces I made 1,320 random moves: edits, pins, bans, solos, Undo and Redo. After each, I compared the echoes, counts, pins, limit and solo with a model of my own, and 80 times the notes that were played. All agreed, and nothing panicked.
- The search found a perfect spell in all 240 tries on phrases made from 3 to 16 known flicks. Pinning one of a plan's own flicks never made it worse, in 196 tries.
- I tried damaged and escaped links, two tabs, full storage (the page warns), removing a piece and putting it back, and a list of 300 pieces. On a full grid an edit took under 0.4 s, and "Fit to my phrase" under 3 s.

I found nothing that breaks the spec's three rules, or the three that a solo must hold to. I didn't try another browser, a real touch screen or a screen reader.

### Bugs, worst first

"Three" is `#1:0,3:2/.,0,.,2,.,4,.,./major/130/every_note/any`. "Ode to Joy" is `#1:0,7:-1,8:-2,9:-2,16:0/2,2,3,4,4,3,2,1,0,0,1,2,2,1,1,.,2,2,3,4,4,3,2,1,0,0,1,2,1,0,0,./major/130/every_note/any`.

1. **Choosing a loop length by keyboard garbles the phrase.**
   - Input: open Three, Tab to Loop length, and press ↓ twice, for 16 steps.
   - Right answer: the phrase twice over, since "a longer loop repeats the phrase". That's what picking 16 from the open list gives: steps 9 to 16 are `.,0,.,2,.,4,.,.`.
   - What it did: they're `.,0,.,2,.,0,.,2`, so step 14 has C4 for G4, and step 16 has an E4 that nobody drew. That's saved, with no notice. First lesson goes wrong in the same way from 16 steps to 32.
   - Also: in Ode to Joy, type "16" there. Steps 1 to 16 should stay, since they fit. But steps 13 to 16 become a copy of 1 to 4, and the notice says that 18 notes were cut, where 15 should be.
2. **P changes the scale, and doesn't play, while Scale has the focus.**
   - Input: open Ode to Joy, press Tab three times to reach Scale, and press P. Or choose a scale from its list, and press P to hear it.
   - Right answer: the loop plays, and the piece is unchanged. The help gives P as "Play or stop, while tabbing".
   - What it did: nothing played, and the piece was changed to Pentatonic and saved, with no notice.
   - Also: on Scale or Loop length, S doesn't end a solo, and F doesn't pick "Pin a flick". On Loop length, P does nothing.
3. **Picking the piece that's already on the grid, or clearing an empty grid, is half ignored.** It's a small one.
   - Input: on a first visit, pick "Ban a note", and then First lesson from the Spellbook. Or press Clear, pick "Ban a note", and press Clear again.
   - Right answer: README.md says that clearing or opening a piece "goes back to Draw".
   - What it did: "Ban a note" stayed picked.
   - Also: pick Three blind mice in one tab, Marching brooms in a second, and Three blind mice again in the first. A reload should open on the piece that was last picked, but opens on Marching brooms.

### For the owner to decide

I saw each of these. README.md names all but the last.

- **A new tune swallows a saved one that it begins with.** Clear, and draw C4, D4 and E4 at steps 1, 3 and 5. Clear again, draw the same three, and add two more. Only the longer tune is listed, with no notice. Likewise, a saved First lesson in Major goes if you reopen First lesson and arrow through the scales to Minor. Should a listed piece be replaced only if it was opened from the list?
- **A shorter loop overwrites the only saved copy.** Edit Ode to Joy, choose 8 steps, and reload. The other 24 steps are gone for good, though the notice said that Undo would bring them back. Should the longer version stay listed?
- **A step that's silenced at the last moment still sounds once.** In Three at tempo 40, I silenced step 4 a tenth of a second before it was due, and its note rang through it at full strength. Four tenths ahead, it was silent.
- **"Every note" can leave notes out of an ordinary tune.** Ode to Joy with First lesson's wand gives "16 flicks: 1 missing, 29 strays". The miss does say why.
- **Beginning a solo also cuts off that flick's own ringing note.** In Three at tempo 40, solo flick 2 just after step 4 sounds. Its E4 stops, and there's silence until step 6. README.md says only that the other flicks are cut off.

## 2027-01-08, a second look

I drove the built page in Chromium, and looked where the review above didn't. "Three" and "Ode to Joy" are its links.

- **The search on real tunes:** nine tunes with nine wands, and the short ones doubled too, under each aim. In those 324 searches, no aim's plan was beaten by a bar of another aim. Where "Every note" or "No strays" left out a note that was in reach, a search of my own found no 16 flicks that cover them all. Starting a tune at another step changed the misses in 3 of 162 tries, by two strays at most. All of 300 conjured pieces were perfect spells.
- **Live sound:** the loop kept its beat for 100 s on Ode to Joy and on a full grid, in a background tab, and during drawing and drags on the wand. It played on after Back from another page.
- **The browser around it:** Back with another tab's changes, a blocked clipboard, plain HTTP, forced colors, a slowed processor, and windows from 320 to 1920 pixels wide. Space played after each of 13 different runs of clicks.

I found nothing that breaks the spec's three rules or a solo's, and nothing panicked. Like the last reviewer, I had no other browser, real touch screen or screen reader.

### Bugs, worst first

None of these loses a piece or gives a wrong count.

1. **Dragging a repeat can move its neighbor instead.**
   - Input: open `#1:0,8:0,8:1,8:-1/.,0,.,2,.,4,.,./major/130/every_note/any`, whose three repeats make a chord. Press the very middle of repeat 1 in the wand's chart, and drag it four steps to the right.
   - Right answer: repeat 1 is 12 late, since that's the one that was pressed.
   - What it did: repeat 1 stayed, and repeat 2 became 12 late, which was saved. Only 18% of repeat 1's disc grabs it, and none of that is in the middle.
2. **When the link can't be copied, the notice that gives it runs off the window, and can't be clicked away.**
   - Input: deny the site the clipboard, open Ode to Joy, and press "Copy a link".
   - Right answer: the whole link can be read, as the notice says "here it is", and its × can be pressed.
   - What it did: the link is one line, and most of it is past the window's edge, which doesn't scroll. So is the ×, at about 1,760 pixels in a window of 1,280, and 1,000 in one of 390. The notice never times out, and each press adds another. First lesson's × is out of reach too.
3. **The grid's cursor goes out of sight behind the Play bar.**
   - Input: open Ode to Joy in a window of 1280 by 650, and scroll down 300 pixels. With the focus on C4 at step 4, press ↑ six times.
   - Right answer: the page scrolls to keep the cell in view, since that's where Enter will draw.
   - What it did: on G4, A4 and B4 the cell was hidden behind the bar. The page showed it again only at C5.
4. **Two pieces that are put back can return in the wrong order.**
   - Input: make three pieces by Clear and one note at step 1: C4, then D4, then E4. The list is E4, D4, C4. Remove D4 and then C4, and put back D4 and then C4.
   - Right answer: E4, D4, C4. README.md says that "a piece that's put back returns to its old place".
   - What it did: D4, E4, C4.
5. **A tap on a silent step can dismiss its own notice.**
   - Input: open First lesson on a phone of 390 by 560, and scroll until the grid's lowest row is about 40 pixels above the foot of the window. Tap C4 at step 16.
   - Right answer: "Step 16 is silent. Press its number to allow notes there.", as it says when the row is higher up.
   - What it did: the same tap also pressed the ×, which had come up under the finger. So there was neither a note nor a reason.

### For the owner to decide

- **A double click on a piece in the Spellbook also edits it.** Open Three, pick "Fewest misses" so that it's listed, and double-click it in the Spellbook, in a window of 1280 by 800. The second click reaches the grid under the menu, and draws G4 at step 8. That replaces the saved piece with no notice, though Undo takes it back. The lanes' marks ignore a second click. Should the grid ignore this one?
- **If the page misses a button's release, the bare pointer goes on drawing or erasing.** In Three, I pressed C4, right-clicked, and then moved over the other two notes with no button down. All three were erased, and the next click, on Play, saved that. I left out the release myself, as a context menu may, since headless Chromium has no such menu. So try it on a desktop, and with Ctrl-click on a Mac. Should a drag end when no button is down?
- **On a slow device, editing breaks the beat.** With the processor slowed four times, drawing eight notes in First lesson as it played put the loop off its beat six times. A drag on the wand did so seven times, and the ticket asks to listen while adjusting the wand. Should the page keep time on a slower phone?
- **A reload loses a friend's piece.** Open Ode to Joy's link, and reload. The page shows First lesson, and the link is in neither the address, the tab's history nor the Spellbook. A bookmark wouldn't hold it either. README.md says only that "just opening a link doesn't count". Should the address keep the link until the first edit?
- **With forced colors, as in Windows' high contrast, the search's chart is mostly blank.** Only the chosen bar is drawn, and the key has no swatches. The playhead is gone too, though the notes still show and light up.
