# Reviews

## 2027-01-08, after the solo ticket

I drove the built page in Chromium, by mouse, keys and an emulated finger, at 1280 and 390 pixels.

- On 44 random pieces I made 1,320 random moves: edits, pins, bans, solos, Undo and Redo. After each, I compared the echoes, counts, pins, limit and solo with a model of my own, and 80 times the notes that were played. All agreed, and nothing panicked.
- The search found a perfect spell in all 240 tries on phrases made from 3 to 16 known flicks. Pinning one of a plan's own flicks never made it worse, in 196 tries.
- I tried damaged and escaped links, two tabs, full storage (the page warns), removing a piece and putting it back, and a list of 300 pieces. On a full grid an edit took under 0.4 s, and "Fit to my phrase" under 3 s.

I found nothing that breaks the spec's three rules, or the three that a solo must hold to. I didn't try another browser, a real touch screen or a screen reader.

### Bugs, worst first

"Three" is `#1:0,3:2/.,0,.,2,.,4,.,./major/130/every_note/any`. "Ode to Joy" is `#1:0,7:-1,8:-2,9:-2,16:0/2,2,3,4,4,3,2,1,0,0,1,2,2,1,1,.,2,2,3,4,4,3,2,1,0,0,1,2,1,0,0,./major/130/every_note/any`.

1. **Choosing a loop length by keyboard garbles the phrase.**
   - Input: open Three, Tab to Loop length, and press ↓ twice, for 16 steps.
   - Right answer: the phrase twice over, since "a longer loop repeats the phrase". That's what picking 16 from the open list gives: steps 9 to 16 are `.,0,.,2,.,4,.,.`.
   - What it did: they're `.,0,.,2,.,0,.,2`, so step 14 has C4 for G4, and step 16 has an E4 that nobody drew. That's saved, with no notice. First lesson goes wrong in the same way from 16 steps to 32.
   - Also: in Ode to Joy, type "16" there. Steps 1 to 16 should stay, since they fit. But steps 13 to 16 become a copy of 1 to 4, and the notice says that 18 notes were cut, where 15 should be.
2. **P changes the scale, and doesn't play, while Scale has the focus.**
   - Input: open Ode to Joy, press Tab three times to reach Scale, and press P. Or choose a scale from its list, and press P to hear it.
   - Right answer: the loop plays, and the piece is unchanged. The help gives P as "Play or stop, while tabbing".
   - What it did: nothing played, and the piece was changed to Pentatonic and saved, with no notice.
   - Also: on Scale or Loop length, S doesn't end a solo, and F doesn't pick "Pin a flick". On Loop length, P does nothing.
3. **Picking the piece that's already on the grid, or clearing an empty grid, is half ignored.** It's a small one.
   - Input: on a first visit, pick "Ban a note", and then First lesson from the Spellbook. Or press Clear, pick "Ban a note", and press Clear again.
   - Right answer: README.md says that clearing or opening a piece "goes back to Draw".
   - What it did: "Ban a note" stayed picked.
   - Also: pick Three blind mice in one tab, Marching brooms in a second, and Three blind mice again in the first. A reload should open on the piece that was last picked, but opens on Marching brooms.

### For the owner to decide

I saw each of these. README.md names all but the last.

- **A new tune swallows a saved one that it begins with.** Clear, and draw C4, D4 and E4 at steps 1, 3 and 5. Clear again, draw the same three, and add two more. Only the longer tune is listed, with no notice. Likewise, a saved First lesson in Major goes if you reopen First lesson and arrow through the scales to Minor. Should a listed piece be replaced only if it was opened from the list?
- **A shorter loop overwrites the only saved copy.** Edit Ode to Joy, choose 8 steps, and reload. The other 24 steps are gone for good, though the notice said that Undo would bring them back. Should the longer version stay listed?
- **A step that's silenced at the last moment still sounds once.** In Three at tempo 40, I silenced step 4 a tenth of a second before it was due, and its note rang through it at full strength. Four tenths ahead, it was silent.
- **"Every note" can leave notes out of an ordinary tune.** Ode to Joy with First lesson's wand gives "16 flicks: 1 missing, 29 strays". The miss does say why.
- **Beginning a solo also cuts off that flick's own ringing note.** In Three at tempo 40, solo flick 2 just after step 4 sounds. Its E4 stops, and there's silence until step 6. README.md says only that the other flicks are cut off.
