// Searches for a slower speed at which a run keeps time.
import parallel
import ./rehearsal { Rehearsal }
import ./setup { Setup }
import ./wire { Fps }

// A speed that's late usually shows it within this many laps.
const telling_laps = 3

fn slowed(setup: Setup, fps: Fps) -> Setup {
  setup.at_speed(fps) catch _ { panic("a lower speed takes no more laps") }
}

fn keeps_time(setup: Setup) -> Bool {
  var trial = Rehearsal.new(setup)
  while trial.next_frame() is some(change) {
    if change.late_by > 0s { return false }
  }

  true
}

// Guesses from a run's first laps whether it keeps time.
fn starts_well(setup: Setup) -> Bool {
  var trial = Rehearsal.new(setup)
  while trial.next_frame() is some(change)
      and setup.run.seams_before(change.number) < telling_laps {
    if change.late_by > 0s { return false }
  }

  true
}

// Halves the range of speeds until one passes while the next one up doesn't. Returns all that
// passed on the way, slowest first, so that one is the last.
fn speeds_that_pass(too_fast: Fps, passes: fn(Fps) -> Bool) -> List<Fps> {
  var passed = List<Fps>(), good = 0, bad = Int(too_fast)
  while bad - good > 1 {
    fps = (good + bad) / 2
    if passes(fps) {
      passed.push(fps)
      good = fps
    } else {
      bad = fps
    }
  }

  passed
}

// Guesses which speeds the search will have to rehearse to the end of a long run.
fn promising_speeds(setup: Setup) -> List<Fps> {
  if setup.run.lap_count <= telling_laps { return [] }
  speeds_that_pass(setup.fps, fps => starts_well(slowed(setup, fps)))
}

// For a setup that's too fast, finds a speed that keeps time while the next one up doesn't. The
// long rehearsals are made side by side beforehand, and a wrong guess at those costs only time.
pub fn slower_speed(setup: Setup) -> Fps? {
  rehearsed = parallel.map(promising_speeds(setup), fps => (fps, keeps_time(slowed(setup, fps))))
  known = Map.of_pairs(rehearsed)
  speeds_that_pass(setup.fps, fps => known.get(fps) else keeps_time(slowed(setup, fps))).last()
}
