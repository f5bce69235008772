// Makes every one of the million puzzles, and lists any that wouldn't be worth playing. It takes
// about an hour on four cores. Give it a number to stop there.
//
//     stet build slow/every_puzzle.stet -o tmp/every_puzzle && tmp/every_puzzle
import parallel
import ../site/src/rules/bench { poured }
import ../site/src/rules/levels { Number }
import ../site/src/rules/patch { Patch, are_all_met }
import ../site/src/rules/puzzle { Puzzle }
import ../site/src/rules/release { Release }
import ../site/src/rules/sand { Sand }

const batch_size = 10_000

fn main() -> u8 {
  last = Number.of((Env.args().first() else "1000000").to_int() else 0) else {
    Log.line("usage: every_puzzle [LAST], with a number from 1 to 1000000")
    return 2
  }

  // These are the releases that take no thought.
  idle = [poured(levels.first_aim), poured(Release {})]
  var faulty = 0
  for first in 1..=last by batch_size {
    count = min(batch_size, last - first + 1)
    for i, found in parallel.filled_by(count, i => fault_of(Number(first + i), idle)) {
      fault = found else continue
      Console.print("puzzle {first + i} {fault}")
      faulty += 1
    }

    Log.line("{first + count - 1} made, {faulty} faulty")
  }

  if faulty == 0 { 0 } else { 1 }
}

fn fault_of(number: Number, idle: [Sand]) -> Text? {
  level = levels.level(number)
  made = Puzzle(level.release, level.dark, level.clear) catch _ { return "has nothing to darken" }
  patches = made.patches
  dark = patches.count(patch => patch.goal == :darken)
  if dark < min(level.dark, 3) { return "has only {dark} to darken" }
  clear = patches.size - dark
  if clear < level.clear { return "has only {clear} to keep clear" }
  if not patches.all(is_on_glass) { return "has a patch over the edge" }
  for i, patch in patches {
    if patches[..i].any(other => do_touch(patch, other)) { return "has patches that touch" }
  }

  if idle.any(sand => are_all_met(patches, sand)) { return "is solved without aiming" }
  none
}

fn is_on_glass(patch: Patch) -> Bool {
  (center, radius) = (patch.spot.center(), F64(patch.spot.radius))
  center.x.abs() + radius < 360.0 and center.y.abs() + radius < 260.0
}

fn do_touch(a: Patch, b: Patch) -> Bool {
  a.spot.center().distance_to(b.spot.center()) <= F64(a.spot.radius + b.spot.radius)
}
