// Decides what the page says about where a dial's own shadow lands. The wording is in words.stet.
import ./engraving { Engraving }
import ./landing { ever_lands, is_no_landing_leapt, lands_at_some_minute }

// Why the shadow has left no line.
pub type Miss = only_grazes | never_lands

// The curves serve every longitude, so a slow dial's own shadow may never touch them.
pub type TrailNote = on_plate | missed(Miss)

// The note under "Reading the plate". It's none if the world is too fast to have a trail, or if the
// plate is bare. It's also none if the tip lands so briefly that only the anniversary's closer
// samples see it.
pub fn trail_note(engraving: Engraving) -> TrailNote? {
  // Nobody is pointed to a trail that isn't on the plate.
  claim (result == :on_plate) == (engraving.trail is some(curve) and curve.has_a_mark())
  claim (result is some(:missed(_)))
    == (engraving.trail is some(curve)
      and not curve.has_a_mark()
      and engraving.tally.marked > 0
      and not (engraving.anniversary is some(line) and line.curve.has_a_mark()))

  claim if result is some(:missed(miss)) { is_true_to_say(engraving, miss) }

  curve = try engraving.trail
  if curve.reaches_plate() { return :on_plate }
  if engraving.anniversary is some(line) and line.curve.reaches_plate() { return none }
  if engraving.tally.marked > 0 { :missed(miss_of(engraving)) } else { none }
}

// The notice over a bare plate. It's none if anything is marked.
pub fn why_bare(engraving: Engraving) -> Miss? {
  claim (result is none) == (engraving.tally.marked != 0)
  claim if result is some(miss) { is_true_to_say(engraving, miss) }

  if engraving.tally.marked == 0 { miss_of(engraving) } else { none }
}

// A spell's samples may catch a graze that falls between two minutes.
fn miss_of(engraving: Engraving) -> Miss {
  if engraving.has_serpent() or ever_lands(engraving.design) { :only_grazes } else { :never_lands }
}

// If the leaps are safe, the tip is said never to land just when no minute shows it on the plate,
// and no serpent does.
spec fn is_true_to_say(engraving: Engraving, miss: Miss) -> Bool {
  has_serpent = any reversal in engraving.reversals { reversal.serpent is not none }
  is_seen = lands_at_some_minute(engraving.design) or has_serpent
  if is_no_landing_leapt(engraving.design) { (miss == :never_lands) == not is_seen } else { true }
}
