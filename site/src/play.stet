// What's on the table, and the passing of time.
import ./hand
import ./journal
import ./quest
import ./rules/bench { Bench, measure }
import ./rules/drawing { Drawing }
import ./rules/lamp { Lamp }
import ./rules/levels
import ./rules/release { Release, ticks_a_second }
import ./rules/vector { Vector }
import ./studio

pub table Mode | label: Str {
  intro        | "Intro"
  puzzles      | "Puzzles"
  free         | "Free drawing"
  gallery      | "Gallery"
}

const first_free_aim = Release { knot: 3, pull_x: -300, pull_y: 60, flick_x: 60, flick_y: 220 }

// A mode's own table. It stays as it is while another is in use.
pub data Station {
  bench: Bench,
  aim: Release,
  lamp: Lamp = :amber,

  // Whether its latest swings come from a drawing that was opened, and not from the player's hand.
  is_replay: Bool = false,
}

// What the table will have drawn if it's left alone.
fn Station.drawing(self) -> Drawing { Drawing { swings: @bench.all_swings(), lamp: @lamp } }

pub var mode = Mode.intro

// The station that's in use, and those of the other modes that have been visited.
pub var station = new_station(:intro)
var parked = Map<Mode, Station>()

// The bench has no such short name, since a live value would compare all its sand at each change.
pub live aim = @station.aim
pub live lamp = @station.lamp

// The proofs about playing a puzzle, and about pouring a drawing again, need these tables.
tested claim if @mode == :puzzles {
  @station.bench.sand.total == measure and @station.bench.done.size <= 1
}

tested claim if @mode == :free { @station.bench.sand.total == drawing.measures * measure }

// The place on the glass that the funnel is over.
pub var funnel = Vector {}
var is_in_hand = false

pub live is_swinging = @station.bench.is_swinging()

// The handles are put away during a swing, and on the first screen.
pub live can_aim = @mode != :intro and not @is_swinging

// The free table's drawing, whether or not it's in sight.
pub live free_drawing =
  (if @mode == :free { some(@station) } else { @parked.get(:free) })?.drawing()

pub fn switch_to(next: Mode) {
  if next == @mode { return }

  hand.cancel()
  arriving = @parked.swap_remove(next) else new_station(next)
  @parked[@mode] = replace(edit @station, arriving)
  @mode = next
  @funnel = @station.bench.spout() else Vector {}
}

fn new_station(for_mode: Mode) -> Station {
  match for_mode {
    :intro => Station { bench: Bench(2), aim: first_free_aim }
    :puzzles | :gallery => Station { bench: Bench(1), aim: levels.first_aim }
    :free => Station { bench: Bench(drawing.measures), aim: first_free_aim }
  }
}

pub fn set_aim(release: Release) { @station.aim = release }

pub fn set_lamp(chosen: Lamp) { @station.lamp = chosen }

// Gives the free table this lamp, if that's the very drawing on it.
pub fn relight_free_table(drawn: Drawing, chosen: Lamp) {
  if @free_drawing != drawn { return }

  edit free = if @mode == :free { @station } else { @parked[:free] }
  free.lamp = chosen
}

pub fn start_over(release: Release) {
  @station.bench.sweep()
  @station.aim = release
}

// Starts to pour a drawing again, on clean glass.
pub fn load(saved: Drawing) {
  @station.bench.load(saved.swings)
  @station.lamp = saved.lamp
  @station.aim = saved.swings.last()?.release else @aim
  @station.is_replay = true
}

// A puzzle is solved by one release, so only a free drawing keeps its earlier sand.
pub fn let_go() {
  if @mode == :free and @station.bench.is_empty() { studio.set_aside() }
  if @mode == :puzzles { quest.note_release() }
  @station.bench.let_go(@aim, keeps_sand: @mode == :free)
  @station.is_replay = false
  @funnel = @aim.pull()
}

pub fn let_go_or_skip() {
  hand.cancel()
  if @is_swinging { skip() } else { let_go() }
}

pub fn advance(ticks: Size) {
  swing_on(it => it.advance(ticks))
  @funnel = @station.bench.spout() else @funnel
}

pub fn skip() { swing_on(it => it.finish()) }

// When the player's own swing runs the funnel empty, whether it's waited for or skipped, a puzzle
// has a try and a free drawing saves itself. A replay saves nothing, so a friend's drawing or a
// deleted one doesn't enter the gallery unasked.
fn swing_on(pass_time: fn(edit Bench)) {
  swing = @station.bench.swing_under_way() else return
  pass_time(edit @station.bench)
  if @station.is_replay or not @station.bench.is_empty() { return }

  if @mode == :free { studio.save() }
  if @mode == :puzzles {
    quest.note_solution()
    journal.note_try(swing.release)
  }
}

// Lays a try's sand at once. This isn't a release, so it's neither listed nor recorded.
pub fn bring_back(release: Release) {
  claim quest.note_solution never called and journal.note_try never called
  claim quest.note_release never called and quest.take_hint never called

  hand.cancel()
  @station.aim = release
  @station.bench.lay(release)
  journal.stop_comparing()
}

pub fn stop() { @station.bench.stop() }

pub fn undo() { @station.bench.undo() }

pub fn take_funnel() {
  @station.bench.stop()
  @is_in_hand = true
}

pub fn carry_funnel() { @funnel = @aim.pull() }

pub fn drop_funnel() { @is_in_hand = false }

task keep_swinging {
  run while @is_swinging

  var last_frame = await Window.next_frame()
  var ticks_due = 0.0
  loop {
    now = await Window.next_frame()
    ticks_due += seconds_between(last_frame, now) * F64(ticks_a_second)
    last_frame = now
    advance(ticks_due.to_int_clamped(0, ticks_a_second))
    ticks_due -= ticks_due.floor()
  }
}

// A funnel that's neither swinging nor held sinks back to the middle.
task settle {
  run while not @is_swinging and not @is_in_hand and @funnel != Vector {}

  var last_frame = await Window.next_frame()
  while @funnel.length() > 0.5 {
    now = await Window.next_frame()
    @funnel = @funnel * (-7.0 * seconds_between(last_frame, now)).exp()
    last_frame = now
  }

  @funnel = Vector {}
}

// A hidden tab gets no frames, so a long gap counts as a short one.
fn seconds_between(last_frame: F64, now: F64) -> F64 { min(now - last_frame, 250.0) / 1000.0 }
