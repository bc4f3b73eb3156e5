// Searches for a slower speed at which a run keeps time.
import parallel
import ./rehearsal { Rehearsal }
import ./setup { Setup }
import ./wire { Fps }

// With `lap_limit`, it stops after that many laps.
fn keeps_time_at(setup: Setup, fps: Fps, lap_limit: Int? = none) -> Bool {
  slower = setup.at_speed(fps) catch _ { panic("a lower speed takes no more laps") }
  var trial = Rehearsal.new(slower)
  while trial.next_frame() is some(change) and slower.run.seams_before(change.number) != lap_limit {
    if change.late_by > 0s { return false }
  }

  true
}

fn search_below(too_fast: Fps, keeps_time: fn(Fps) -> Bool) -> Fps? {
  var good = 0, bad = Int(too_fast)
  while bad - good > 1 {
    fps = (good + bad) / 2
    if keeps_time(fps) { good = fps } else { bad = fps }
  }

  Fps.of(good)
}

// A speed that's late usually shows it within this many laps.
const telling_laps = 3

// Guesses from a run's first laps which speeds the search will have to rehearse to the end.
fn promising_speeds(setup: Setup) -> List<Fps> {
  var speeds = List<Fps>()
  if setup.run.lap_count <= telling_laps { return speeds }
  _ = search_below(setup.fps, fps => {
    starts_well = keeps_time_at(setup, fps, telling_laps)
    if starts_well { speeds.push(fps) }
    starts_well
  })

  speeds
}

// For a setup that's too fast, finds a speed that keeps time while the next one up doesn't. The
// long rehearsals are made side by side beforehand, and a wrong guess at those costs only time.
pub fn slower_speed(setup: Setup) -> Fps? {
  known =
    Map.of_pairs(parallel.map(promising_speeds(setup), fps => (fps, keeps_time_at(setup, fps))))
  search_below(setup.fps, fps => known.get(fps) else keeps_time_at(setup, fps))
}
