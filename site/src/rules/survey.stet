// Looks over a drawing for the places that say most about it: the heaps where the funnel turned,
// and the bare eyes between its lines. No rule depends on how well this chooses.
import ./glass { Spot }
import ./patch { Goal }
import ./sand { Sand }

const dark_radius = 26
const clear_radius = 20

// Samples are taken this many cells apart, and no nearer to the edge than the margin.
const pitch = 12
const margin = 36

// Patches are kept this far apart, so that they spread over the figure.
const room_between_alike = 120.0
const room_between_unlike = 62.0

// A bare place counts as enclosed on each side that has sand within this many samples of it.
const sight = 14

data Sample { spot: Spot, grains: Int }

pub fn propose(sand: Sand, dark: Size, clear: Size, stray_grains: Int) -> List<(Spot, Goal)> {
  var chosen = List<(Spot, Goal)>()
  choose(edit chosen, heaps(sand), :darken, dark)
  choose(edit chosen, eyes(sand, stray_grains), :keep_clear, clear)
  chosen
}

// Adds up to `count` of the spots, which come best first, and skips any that would be crowded.
fn choose(edit chosen: List<(Spot, Goal)>, spots: [Spot], goal: Goal, count: Size) {
  wanted = chosen.size + count
  for spot in spots {
    if chosen.size == wanted { return }
    has_room = chosen.all(((other, other_goal)) => {
      room = if other_goal == goal { room_between_alike } else { room_between_unlike }
      spot.center().distance_to(other.center()) >= room
    })

    if has_room { chosen.push((spot, goal)) }
  }
}

// Every swing dies away near the middle, so a heap that's further out tells more.
fn heaps(sand: Sand) -> List<Spot> {
  sample_grid(sand, dark_radius)
    .flat_map(row => row)
    .sorted_by(sample => -weight_of_heap(sample))
    .map(sample => sample.spot)
}

fn weight_of_heap(sample: Sample) -> Int {
  sample.grains * sample.spot.center().length().to_int_clamped(0, glass.width).pow(2)
}

// The bare places, with the most enclosed first. Each has some bare glass to spare round it.
fn eyes(sand: Sand, stray_grains: Int) -> List<Spot> {
  grid = sample_grid(sand, clear_radius + 10)
  var found = List<(Int, Spot)>()
  for down, row in grid {
    for across, sample in row {
      if sample.grains > stray_grains { continue }
      spot = Spot { ..sample.spot, radius: clear_radius }
      found.push((openness(grid, across, down, stray_grains), spot))
    }
  }

  found.sorted_by(((open, _)) => open).map(((_, spot)) => spot)
}

// It's least in the middle of an eye. Cubing the gaps prefers that to the eye's rim.
fn openness(grid: [List<Sample>], across: Int, down: Int, stray_grains: Int) -> Int {
  [(1, 0), (1, 1), (0, 1), (-1, 1), (-1, 0), (-1, -1), (0, -1), (1, -1)].sum(((x, y)) => {
    for gap in 1..sight {
      sample = grid.get(down + gap * y)?.get(across + gap * x) else break
      if sample.grains > 10 * stray_grains { return gap.pow(3) }
    }

    sight.pow(3)
  })
}

fn sample_grid(sand: Sand, radius: glass.Radius) -> List<List<Sample>> {
  List.filled_by((glass.height - 2 * margin) / pitch + 1, down => {
    List.filled_by((glass.width - 2 * margin) / pitch + 1, across => {
      spot = Spot { column: margin + across * pitch, row: margin + down * pitch, radius }
      Sample { spot, grains: sand.grains_in(spot) }
    })
  })
}
