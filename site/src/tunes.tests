// Pieces that several page tests open. Each is the address of its link.

// It has C4 at step 2, E4 at 4 and G4 at 6, which two flicks sound exactly.
pub const three = "/#1:0,3:2/.,0,.,2,.,4,.,./major/130/every_note/any"

// What the Spellbook calls it.
pub const three_listed = "3 notes at 130: C4 E4 G4"

// It has C4 at steps 1 and 2.
pub const two_notes = "/#1:0,2:0/0,0,.,.,.,.,.,./major/100/every_note/any"

// It has C4 at step 2, and a ban on E4 at 4. That puts its one flick and its one stray below the
// grid, on A3 at steps 7 and 8.
pub const below_grid = "/#1:0,3:2/.,0,.,.x2,.,.,.,./major/130/every_note/any"

// "Mary Had a Little Lamb", which has 26 notes in 32 steps, and takes all 16 flicks.
pub const mary =
  "/#1:0,4:0,9:0,12:0/2,1,0,1,2,2,2,.,1,1,1,.,2,4,4,.,2,1,0,1,2,2,2,2,1,1,2,1,0,.,.,."
    + "/major/130/every_note/any"

// It has 30 notes in 32 steps.
pub const ode_to_joy =
  "/#1:0,7:-1,8:-2,9:-2,16:0/2,2,3,4,4,3,2,1,0,0,1,2,2,1,1,.,2,2,3,4,4,3,2,1,0,0,1,2,1,0,0,."
    + "/major/130/every_note/any"
