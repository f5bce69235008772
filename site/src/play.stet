// What's on the table, and the passing of time.
import ./hand
import ./journal
import ./quest
import ./rules/bench { Bench, measure }
import ./rules/drawing { Drawing }
import ./rules/lamp { Lamp }
import ./rules/levels
import ./rules/release { Release, ticks_a_second }
import ./rules/vector { Vector }
import ./studio

pub table Mode | label: Str {
  intro        | "Intro"
  puzzles      | "Puzzles"
  free         | "Free drawing"
  gallery      | "Gallery"
}

const first_free_aim = Release { knot: 3, pull_x: -300, pull_y: 60, flick_x: 60, flick_y: 220 }

// A mode's own table. It stays as it is while another is in use.
data Station {
  bench: Bench,
  aim: Release,
  lamp: Lamp = :amber,

  // Whether its latest swings come from a drawing that was opened, and not from the player's hand.
  is_replay: Bool = false,
}

// What the table will have drawn if it's left alone.
fn Station.drawing(self) -> Drawing { Drawing { swings: @bench.all_swings(), lamp: @lamp } }

pub var mode = Mode.intro

// A station is made when its mode is first chosen, so the one in use is always here.
var stations = Map.of([Mode.intro], first => (first, new_station(first)))

pub live bench = @stations[@mode].bench
pub live aim = @stations[@mode].aim
pub live lamp = @stations[@mode].lamp
pub live is_replay = @stations[@mode].is_replay

// The proofs about playing a puzzle, and about pouring a drawing again, need these tables.
tested claim if @mode == :puzzles { @bench.sand.total == measure and @bench.done.size <= 1 }
tested claim if @mode == :free { @bench.sand.total == drawing.measures * measure }

// The place on the glass that the funnel is over.
pub var funnel = Vector {}
var is_in_hand = false

pub live is_swinging = @bench.is_swinging()

// The handles are put away during a swing, and on the first screen.
pub live can_aim = @mode != :intro and not @is_swinging

// The free table's drawing, whether or not it's in sight.
pub live free_drawing = @stations.get(:free)?.drawing()

pub fn switch_to(next: Mode) {
  if next == @mode { return }

  hand.cancel()
  if not @stations.has(next) { @stations[next] = new_station(next) }
  @mode = next
  @funnel = @bench.spout() else Vector {}
}

fn new_station(for_mode: Mode) -> Station {
  match for_mode {
    :intro => Station { bench: Bench(2), aim: first_free_aim }
    :puzzles | :gallery => Station { bench: Bench(1), aim: levels.first_aim }
    :free => Station { bench: Bench(drawing.measures), aim: first_free_aim }
  }
}

pub fn set_aim(release: Release) { @stations[@mode].aim = release }

pub fn set_lamp(chosen: Lamp) { @stations[@mode].lamp = chosen }

// Gives the free table this lamp, if that's the very drawing on it.
pub fn relight_free_table(drawn: Drawing, chosen: Lamp) {
  if @free_drawing == drawn { @stations[:free].lamp = chosen }
}

pub fn start_over(release: Release) {
  @stations[@mode].bench.sweep()
  @stations[@mode].aim = release
}

// Starts to pour a drawing again, on clean glass.
pub fn load(saved: Drawing) {
  edit station = @stations[@mode]
  station.bench.load(saved.swings)
  station.lamp = saved.lamp
  station.aim = saved.swings.last()?.release else station.aim
  station.is_replay = true
}

// A puzzle is solved by one release, so only a free drawing keeps its earlier sand.
pub fn let_go() {
  if @mode == :free and @bench.is_empty() { studio.set_aside() }
  if @mode == :puzzles { quest.note_release() }
  @stations[@mode].bench.let_go(@aim, keeps_sand: @mode == :free)
  @stations[@mode].is_replay = false
  @funnel = @aim.pull()
}

pub fn let_go_or_skip() {
  hand.cancel()
  if @is_swinging { skip() } else { let_go() }
}

pub fn advance(ticks: Size) {
  swing_on(it => it.advance(ticks))
  @funnel = @bench.spout() else @funnel
}

pub fn skip() { swing_on(it => it.finish()) }

// When the player's own swing runs the funnel empty, whether it's waited for or skipped, a puzzle
// has a try and a free drawing saves itself. A replay saves nothing, so a friend's drawing or a
// deleted one doesn't enter the gallery unasked.
fn swing_on(pass_time: fn(edit Bench)) {
  swing = @bench.swing_under_way() else return
  pass_time(edit @stations[@mode].bench)
  if @is_replay or not @bench.is_empty() { return }

  if @mode == :free { studio.save() }
  if @mode == :puzzles {
    quest.note_solution()
    journal.note_try(swing.release)
  }
}

// Lays a try's sand at once. This isn't a release, so it's neither listed nor recorded.
pub fn bring_back(release: Release) {
  claim quest.note_solution never called and journal.note_try never called
  claim quest.note_release never called and quest.take_hint never called

  hand.cancel()
  @stations[@mode].aim = release
  @stations[@mode].bench.lay(release)
  journal.stop_comparing()
}

pub fn stop() { @stations[@mode].bench.stop() }

pub fn undo() { @stations[@mode].bench.undo() }

pub fn take_funnel() {
  @stations[@mode].bench.stop()
  @is_in_hand = true
}

pub fn carry_funnel() { @funnel = @aim.pull() }

pub fn drop_funnel() { @is_in_hand = false }

task keep_swinging {
  run while @is_swinging

  var last_frame = await Window.next_frame()
  var ticks_due = 0.0
  loop {
    now = await Window.next_frame()
    ticks_due += seconds_between(last_frame, now) * F64(ticks_a_second)
    last_frame = now
    advance(ticks_due.to_int_clamped(0, ticks_a_second))
    ticks_due -= ticks_due.floor()
  }
}

// A funnel that's neither swinging nor held sinks back to the middle.
task settle {
  run while not @is_swinging and not @is_in_hand and @funnel != Vector {}

  var last_frame = await Window.next_frame()
  while @funnel.length() > 0.5 {
    now = await Window.next_frame()
    @funnel = @funnel * (-7.0 * seconds_between(last_frame, now)).exp()
    last_frame = now
  }

  @funnel = Vector {}
}

// A hidden tab gets no frames, so a long gap counts as a short one.
fn seconds_between(last_frame: F64, now: F64) -> F64 { min(now - last_frame, 250.0) / 1000.0 }
