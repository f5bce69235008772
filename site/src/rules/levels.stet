// The puzzles, in order. The first twelve were chosen by hand, and each later one comes from its
// number.
import random
import ./knot { Rhythm }
import ./puzzle { Puzzle }
import ./release { Release }
import ./vector { Vector }

pub type Number = Int where 1 <= it <= 1_000_000

pub data Level { title: Text, advice: Text, release: Release, dark: Size, clear: Size }

// Every puzzle starts from this aim.
pub const first_aim = Release { pull_x: -80, pull_y: 220 }

pub const chosen: List<Level> = [
  Level {
    title: "To and Fro",
    advice: "Drag the funnel out past a dark patch, hold still, and let go.",
    release: Release { pull_x: 270, pull_y: -130 },
    dark: 2,
    clear: 2,
  },
  Level {
    title: "Halo",
    advice: "A flick opens a line into a ring. Let go while moving, or drag the arrow.",
    release: Release { pull_x: -240, flick_y: 240 },
    dark: 5,
    clear: 1,
  },
  Level {
    title: "The Bow",
    advice: "Slide the red knot down to 2 : 1, and a line bends. No flick is needed.",
    release: Release { knot: 120, pull_x: 270, pull_y: 220 },
    dark: 3,
    clear: 2,
  },
  Level {
    title: "Hourglass",
    advice: "Set 2 : 1, pull straight down, and flick sideways.",
    release: Release { knot: 120, pull_y: 235, flick_x: 540 },
    dark: 4,
    clear: 3,
  },
  Level {
    title: "The Fish",
    advice: "At 3 : 2 the funnel comes back to its track after two swings. Try it with no flick.",
    release: Release { knot: 60, pull_x: 290, pull_y: 230 },
    dark: 4,
    clear: 2,
  },
  Level {
    title: "Basket",
    advice: "A few notches from 1 : 1, the figure slowly turns as it shrinks.",
    release: Release { knot: 4, pull_x: -300, pull_y: 220 },
    dark: 4,
    clear: 3,
  },
  Level {
    title: "Over the Edge",
    advice: "Never mind what spills. Swing wide at 1 : 1, and flick hard.",
    release: Release { pull_x: 375, pull_y: 130, flick_x: -260, flick_y: 400 },
    dark: 4,
    clear: 3,
  },
  Level {
    title: "Pretzel",
    advice: "It's 3 : 2 again, with a flick. Put the clear patches in the eyes of the figure.",
    release: Release { knot: 60, pull_x: 310, flick_y: 240 },
    dark: 4,
    clear: 3,
  },
  Level {
    title: "Ribbon",
    advice: "The funnel stops dead at two corners. Start from one of them, and find the rhythm.",
    release: Release { knot: 40, pull_x: -320, pull_y: -230 },
    dark: 4,
    clear: 3,
  },
  Level {
    title: "Moth",
    advice: "It's close to 2 : 1, and not quite in tune.",
    release: Release { knot: 123, pull_x: 120, pull_y: 230, flick_x: -520 },
    dark: 5,
    clear: 3,
  },
  Level {
    title: "Lightning",
    advice: "It's one of the six rhythms, and it needs hardly any flick.",
    release: Release { knot: 80, pull_x: 320, pull_y: -235, flick_x: 40 },
    dark: 5,
    clear: 3,
  },
  Level {
    title: "The Loom",
    advice: "You're on your own. Read the corners first, and then the gaps.",
    release: Release { knot: 61, pull_x: -300, pull_y: 60, flick_x: 120, flick_y: 230 },
    dark: 5,
    clear: 3,
  },
]

pub fn level(number: Number) -> Level { chosen.get(number - 1) else wild(number) }

// slow/every_puzzle.stet shows that this doesn't panic for any number.
pub fn Level.puzzle(self) -> Puzzle {
  Puzzle(@release, @dark, @clear) catch _ { panic("every level has something to darken") }
}

// A swing at or near a simple rhythm, which fills most of the glass and stays on it.
fn wild(number: Number) -> Level {
  var rng = random.new(number)
  rhythm =
    rng.choice([Rhythm.unison, :fourth, :fifth, :sixth, :octave]) else panic("there are five")
  notch = (rhythm.notch + rng.between(-2, 2)).abs()
  across = turned(F64(rng.between(230, 290)), edit rng)
  down = turned(F64(rng.between(190, 245)), edit rng)
  release = Release { knot: notch }.pulled_to(Vector { x: across.x, y: down.x })
    .flicked(Vector { x: across.y * knot.rate(notch), y: down.y })
  Level {
    title: "Wild Swing",
    advice: "This one is within two notches of {rhythm.label()}.",
    release,
    dark: 5,
    clear: 3,
  }
}

// Shares a swing of this size between its pull, in x, and its flick, in y.
fn turned(size: F64, edit rng: random.Rng) -> Vector {
  angle = F64(rng.below(360)).to_radians()
  Vector { x: angle.cos(), y: angle.sin() } * size
}
