// The knot of the Y-shaped cord. Toward the player and away, the whole cord swings from the beam.
// From side to side the arms of the Y hold the knot still, so only the part below it swings, and
// that shorter pendulum is quicker.

// This notch doubles the sideways rate. It has many divisors, so each simple rhythm has a notch.
const doubling_notch = 120

// The cord goes a little past the doubling, so that 2 : 1 can be put out of tune either way.
pub const lowest_notch = 126

// How many notches the knot has been slid down from the beam.
pub type Knot = Int where 0 <= it <= lowest_notch

// How many times the funnel swings sideways for each swing toward the player.
pub fn rate(knot: Knot) -> F64 { 1.0 + F64(knot) / F64(doubling_notch) }

// The share of the cord that's above the knot. A pendulum's length goes as 1 / rate².
pub fn depth(knot: Knot) -> F64 { 1.0 - 1.0 / (rate(knot) * rate(knot)) }

pub fn nearest_to_depth(share: F64) -> Knot {
  wanted_rate = 1.0 / (1.0 - share.clamp(0.0, 0.99)).sqrt()
  ((wanted_rate - 1.0) * F64(doubling_notch)).round().to_int_clamped(0, lowest_notch)
}

// The rhythms at which the funnel soon comes back to its own track, and draws a simple figure.
pub table Rhythm | sideways: Int | lengthways: Int | notch: Knot {
  unison         | 1             | 1               | 0
  third          | 5             | 4               | 30
  fourth         | 4             | 3               | 40
  fifth          | 3             | 2               | 60
  sixth          | 5             | 3               | 80
  octave         | 2             | 1               | 120
}

claim every rhythm: Rhythm {
  (doubling_notch + rhythm.notch) * rhythm.lengthways == doubling_notch * rhythm.sideways
}

pub fn Rhythm.label(self) -> Text { "{@sideways} : {@lengthways}" }

// Names the knot by the nearest rhythm, as in "3 : 2" or "2 notches below 3 : 2".
pub fn describe(knot: Knot) -> Text {
  rhythm = Rhythm.all.min_by(each => (each.notch - knot).abs()) else panic("there are rhythms")
  gap = knot - rhythm.notch
  if gap == 0 { return rhythm.label() }

  side = if gap > 0 { "below" } else { "above" }
  "{gap.abs().with_noun("notch", "notches")} {side} {rhythm.label()}"
}
