// The sentences that explain a plan. People count steps and flicks from 1.
import ./echoes { Echo, Flick }
import ./misses { why_missing }
import ./phrase { Note, Phrase }
import ./piece { Piece }
import ./pins { Resting }
import ./plan { Plan }
import ./scale { Scale }
import ./search { max_flicks }
import ./tones { is_forbidden }
import ./wand { Delay }

pub fn note(note: Note, scale: Scale) -> Text {
  "{scale.name_of(note.pitch)} at step {note.step + 1}"
}

const notes_in_title = 4

// The player's own pieces have no names, so each goes by how it begins.
pub fn title(piece: Piece) -> Text {
  notes = piece.phrase.notes_in_order()
  if notes.is_empty() {
    return "{piece.phrase.pins.size.with_noun("pin", "pins")} at {piece.tempo}"
  }

  names = notes[..min(notes.size, notes_in_title)].map(it => piece.scale.name_of(it.pitch))
  "{notes.size.with_noun("note", "notes")} at {piece.tempo}: {names.join(" ")}"
    + (if notes.size > names.size { "…" } else { "" })
}

// What a loop of this many steps would cut from the phrase, if anything.
pub fn cut_off(phrase: Phrase, steps: Int) -> Text? {
  counts = [
    (phrase.notes.count(it => it.step >= steps), "note"),
    (phrase.pins.count(it => it.step >= steps), "pin"),
    (phrase.bans.count(it => it.step >= steps), "ban"),
  ]

  var parts = counts
    .filter(((count, _)) => count > 0)
    .map(((count, noun)) => count.with_noun(noun, "{noun}s"))
  last = try parts.pop()
  if parts.is_empty() { last } else { "{parts.join(", ")} and {last}" }
}

pub fn delay_name(index: Int) -> Text {
  if index == 0 { "Release" } else { "Repeat {index}" }
}

pub fn shift(degrees: Int) -> Text {
  if degrees == 0 { "same pitch" } else if degrees > 0 { "{degrees} up" } else { "{-degrees} down" }
}

pub fn delay(delay: Delay) -> Text {
  "{delay.steps.with_noun("step", "steps")} late, {shift(delay.shift)}"
}

pub fn flick(index: Int, plan: Plan, scale: Scale) -> Text {
  "Flick {index + 1} ({note(plan.flicks[index].cell(), scale)})"
}

pub fn solo(soloed: Flick, plan: Plan, scale: Scale) -> Text {
  match plan.flicks.find(soloed) {
    some(index) => "Solo: {flick(index, plan, scale)}"
    none => "Solo: {note(soloed.cell(), scale)} isn't in the plan"
  }
}

// The notes of a solo that aren't played, if there are any.
pub fn left_out(soloed: Flick, plan: Plan, scale: Scale) -> Text? {
  notes = Set.of(soloed.notes(plan.wand, plan.phrase.steps)).keys()
  parts = notes.filter(it => is_forbidden(it, plan.phrase)).map(it => {
    cause = if plan.phrase.silent_steps.has(it.step) { "silent step" } else { "banned" }
    "{note(it, scale)} ({cause})"
  })

  if parts.is_empty() { none } else { "Not played: {parts.join(", ")}" }
}

pub fn resting(resting: Resting, scale: Scale) -> Text {
  cause = match resting.reason {
    :silent(it) => "in step {it.step + 1}, which is silent"
    :banned(it) => "{note(it, scale)}, which is banned"
    :stray(it) => "{note(it, scale)}, which is a stray"
  }

  "The pin on {note(resting.pin.cell(), scale)} rests. It would sound {cause}."
}

pub fn echo(echo: Echo, plan: Plan, scale: Scale) -> Text {
  cause = plan.wand.delays[echo.delay]
  is_wrapped = plan.flicks[echo.flick].step + cause.steps >= plan.phrase.steps
  "{flick(echo.flick, plan, scale)} + {delay_name(echo.delay)} ({delay(cause)})"
    + " = {note(echo.note, scale)}{if is_wrapped { ", round the loop" } else { "" }}"
}

pub fn misses(plan: Plan) -> Text {
  "{plan.missing.size} missing, {plan.strays.size.with_noun("stray", "strays")}"
}

pub fn tally(plan: Plan) -> Text {
  "{plan.flicks.size.with_noun("flick", "flicks")}: {misses(plan)}"
}

pub fn stray(stray: Note, plan: Plan, scale: Scale) -> Text {
  "Stray: {plan.echoes_on(stray).map(it => echo(it, plan, scale)).join(". Also ")}"
}

pub fn ban(banned: Note, scale: Scale) -> Text { "Banned: {note(banned, scale)}" }

pub fn missing(missing: Note, plan: Plan, scale: Scale) -> Text {
  cause = match why_missing(missing, plan) {
    :silenced => "Every flick that reaches it would also sound in a silent step."
    :banned => "Your bans rule out the flicks that could reach it."
    :out_of_flicks => "The search stops at {max_flicks} flicks. Try “Fit to my phrase”."
    :needs_flick(0) => "It would take one more flick."
    :needs_flick(count) =>
      "It would take one more flick, and add {count.with_noun("stray", "strays")}."
  }

  "Missing: {note(missing, scale)}. {cause}"
}
